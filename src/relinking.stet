// What it means for one file to be another with its functions moved. None of this is compiled.

part proofs/same_total, proofs/still_valid

import ./format { function_count, word_at }
import ./id_lists
import ./image { Id }

// Whether `after` is the program `before`, and its k-th function is that one's order[k]-th.
pub spec fn is_relinked(before: [u8], after: [u8], order: [Id]) -> Bool {
  opaque
  move = Move { from: format.function_starts(before), to: format.function_starts(after), order }
  (code_end, pointers_end) = (format.code_end(before), format.pointers_end(before))
  format.is_well_formed(before)
    and format.is_well_formed(after)
    and after.size == before.size
    and are_equal(before, after, 8, 24)
    and id_lists.has_each_once(order, function_count(before))
    and every k, id in order {
      format.name(after, k) == format.name(before, id) and move.keeps_function(k, before, after)
    }
    and move.keeps_target(format.entry(before), format.entry(after))
    and every at in code_end..pointers_end {
      if at % 4 == 0 { move.keeps_target(word_at(before, at), word_at(after, at)) }
    }
    and are_equal(before, after, pointers_end, format.constants_end(before))
}

// What's written can be read back: the readers accept just the files that are valid.
pub proof fn stays_valid(before: [u8], after: [u8], order: [Id]) {
  require format.is_valid(before), is_relinked(before, after, order)
  claim format.is_valid(after)

  move = Move { from: format.function_starts(before), to: format.function_starts(after), order }
  (count, end) = (function_count(before), format.code_end(before))
  same_counts(before, after)
  names_move(before, after, order)
  fills_the_code(before)
  target_stays_inside(move, end, format.entry(before), format.entry(after))
  code_stays_valid(before, after, move)
  symbols_stay_avoided(before, after, move)
}

// Past the words that are mended, a reference finds the byte that it did. The end of the constants
// is only a bound, with nothing there to read.
pub proof fn data_stays(before: [u8], after: [u8], order: [Id], at: Int, address: Int) {
  require format.is_valid(before), is_relinked(before, after, order)
  require format.holds_address(before, at, address), address != format.constants_end(before)
  claim if address >= format.pointers_end(before) { after.get(address) == before.get(address) }
}

// No function is lost, repeated or renamed.
pub proof fn names_move(before: [u8], after: [u8], order: [Id]) {
  require is_relinked(before, after, order)
  claim function_count(after) == function_count(before)
    and id_lists.has_each_once(order, function_count(before))
  claim every k, id in order { format.names(after)[k] == format.names(before)[id] }
}

proof fn same_counts(before: [u8], after: [u8]) {
  require are_equal(before, after, 8, 24)
  claim every at in 8..21 { word_at(after, at) == word_at(before, at) }
}

pub spec fn are_equal(a: [u8], b: [u8], from: Int, to: Int) -> Bool {
  0 <= from <= to <= min(a.size, b.size) and a[from..to] == b[from..to]
}

// The function from to[k] up to to[k + 1] used to begin at from[order[k]].
pub spec data Move { from: List<Int>, to: List<Int>, order: List<Id> }

pub spec fn Move.is_whole(self) -> Bool {
  @from.size == @order.size + 1
    and @to.size == @from.size
    and every id in @order { id < @order.size }
}

// An address in a function is at the same offset in it afterward, and any other is unchanged.
pub spec fn Move.keeps_target(self, before: Int, after: Int) -> Bool {
  opaque
  if not @is_whole() { return false }
  if not @from[0] <= before < @from[@order.size] { return after == before }
  every k, id in @order {
    if @from[id] <= before < @from[id + 1] { after - @to[k] == before - @from[id] }
  }
}

// The k-th function is as large as it was, and each of its instructions does what it did.
pub spec fn Move.keeps_function(self, k: Int, before: [u8], after: [u8]) -> Bool {
  opaque
  if not (@is_whole() and 0 <= k < @order.size) { return false }
  (from, to) = (@from[@order[k]], @to[k])
  size = @from[@order[k] + 1] - from
  @to[k + 1] - to == size and every offset in 0..size {
    if offset % 4 == 0 {
      @keeps_word(
        word_at(before, from + offset),
        from + offset,
        word_at(after, to + offset),
        to + offset,
      )
    }
  }
}

// A plain instruction is unchanged, and any other is of the same kind and has the same target.
pub spec fn Move.keeps_word(self, before: u32, from: Int, after: u32, to: Int) -> Bool {
  opaque
  if before % 4 == 0 { return after == before }
  after % 4 == before % 4 and @keeps_target(format.target(before, from), format.target(after, to))
}
