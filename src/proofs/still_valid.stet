// Why a relinked image's jumps still stay in its code, its functions still end with a return, and
// its addresses still avoid its symbols.

part of relinking

spec fn fill(starts: [Int], end: Int) -> Bool {
  starts.size > 0
    and starts[0] == 24
    and starts[starts.size - 1] == end
    and every start in starts { 24 <= start <= end and start % 4 == 0 }
    and every k in 1..starts.size { starts[k - 1] < starts[k] }
}

proof fn fills_the_code(file: [u8]) {
  require format.is_well_formed(file)
  claim fill(format.function_starts(file), format.code_end(file))
}

// The function that has an address.
spec fn function_at(starts: [Int], address: Int) -> Int {
  opaque

  decreases starts.size
  claim if starts.size > 0 and starts[0] <= address < starts[starts.size - 1] {
    0 <= result < starts.size - 1 and starts[result] <= address < starts[result + 1]
  }

  if starts.size < 2 { return 0 }
  if starts[starts.size - 2] <= address {
    starts.size - 2
  } else {
    function_at(starts[..starts.size - 1], address)
  }
}

spec fn Move.is_within(self, end: Int) -> Bool {
  @is_whole()
    and fill(@from, end)
    and fill(@to, end)
    and id_lists.has_each_once(@order, @order.size)
    and every k, id in @order { @to[k + 1] - @to[k] == @from[id + 1] - @from[id] }
}

proof fn target_stays_inside(move: Move, end: Int, before: Int, after: Int) {
  require move.is_within(end), move.keeps_target(before, after), 24 <= before < end
  claim 24 <= after < end and after % 4 == before % 4

  id = function_at(move.from, before)
  prove any k in 0..move.order.size { move.order[k] == id }
}

proof fn code_stays_valid(before: [u8], after: [u8], move: Move) {
  spec end = format.code_end(before)
  spec count = move.order.size

  require move.from == format.function_starts(before), move.to == format.function_starts(after)
  require move.is_within(end),
    format.code_end(after) == end,
    format.has_valid_code(before, 0, count)
  require every k in 0..count { move.keeps_function(k, before, after) }

  claim format.has_valid_code(after, 0, count)

  prove format.function_start(before, 0) == 24 and format.function_start(before, count) == end
  prove every k in 0..count { word_at(after, format.function_start(after, k + 1) - 4) == 0 } by {
    kept_word(before, after, move, k, move.to[k + 1] - move.to[k] - 4)
  }

  prove every at in 24..end {
    if at % 4 == 0 { format.stays_in_code(word_at(after, at), at, end) }
  } by {
    if at % 4 == 0 {
      k = function_at(move.to, at)
      from = move.from[move.order[k]] + at - move.to[k]
      kept_word(before, after, move, k, at - move.to[k])
      prove format.stays_in_code(word_at(before, from), from, end)
      if word_at(before, from) % 4 is 1 | 2 {
        target_stays_inside(
          move,
          end,
          format.target(word_at(before, from), from),
          format.target(word_at(after, at), at),
        )
      }
    }
  }
}

proof fn symbols_stay_avoided(before: [u8], after: [u8], move: Move) {
  spec end = format.code_end(before)
  spec pointers_end = format.pointers_end(before)
  spec data_end = format.constants_end(before)

  require move.is_within(end), format.avoids_symbols(before, 24, pointers_end)
  require format.code_end(after) == end,
    format.constants_end(after) == data_end,
    after.size == before.size
  require every k in 0..move.order.size { move.keeps_function(k, before, after) }
  require every at in end..pointers_end {
    if at % 4 == 0 { move.keeps_target(word_at(before, at), word_at(after, at)) }
  }

  claim format.avoids_symbols(after, 24, pointers_end)

  prove every at in 24..pointers_end {
    if at % 4 == 0 {
      not data_end < format.address_in(word_at(after, at), at, end) < after.size
    }
  } by {
    if at % 4 == 0 and at >= end {
      only_code_moves(move, end, word_at(before, at), word_at(after, at))
    } else if at % 4 == 0 and word_at(after, at) % 4 == 3 {
      k = function_at(move.to, at)
      from = move.from[move.order[k]] + at - move.to[k]
      kept_word(before, after, move, k, at - move.to[k])
      prove not data_end < format.address_in(word_at(before, from), from, end) < before.size
      only_code_moves(move, end, word_at(before, from) - 3, word_at(after, at) - 3)
    }
  }
}

proof fn only_code_moves(move: Move, end: Int, before: Int, after: Int) {
  require move.is_within(end), move.keeps_target(before, after)
  claim after < end or after == before

  if 24 <= before < end { target_stays_inside(move, end, before, after) }
}

proof fn kept_word(before: [u8], after: [u8], move: Move, k: Int, offset: Int) {
  require move.is_whole(), 0 <= k < move.order.size, move.keeps_function(k, before, after)
  require 0 <= offset < move.to[k + 1] - move.to[k], offset % 4 == 0

  spec from = move.from[move.order[k]] + offset
  spec to = move.to[k] + offset
  claim move.keeps_word(word_at(before, from), from, word_at(after, to), to)
}
