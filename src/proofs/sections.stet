// Why the sections that the linker writes make a file that's the old one, relinked.

part of linker

// What's written, apart from the constants.
spec data Sections { header: List<u8>, code: List<u8>, pointers: List<u8>, symbols: List<u8> }

spec fn is_header(move: Move, before: [u8], after: [u8]) -> Bool {
  relinking.are_equal(before, after, 0, 4)
    and move.keeps_target(word_at(before, 4), word_at(after, 4))
    and relinking.are_equal(before, after, 8, code_start)
    and after.size == code_start
}

spec fn keeps_pointers(move: Move, before: [u8], after: [u8]) -> Bool {
  opaque
  after.size == before.size and before.size % word_size == 0 and every at in 0..before.size {
    if at % word_size == 0 { move.keeps_target(word_at(before, at), word_at(after, at)) }
  }
}

proof fn pointers_join(move: Move, a: [u8], new_a: [u8], b: [u8], new_b: [u8]) {
  require keeps_pointers(move, a, new_a), keeps_pointers(move, b, new_b)
  claim keeps_pointers(move, a + b, new_a + new_b)
}

proof fn sections_make_the_file(
  before: [u8],
  after: [u8],
  written: Sections,
  parts: Layout,
  code: Move,
  symbols: Move,
) {
  spec code_end = parts.starts[parts.slots.size]
  spec constants_end = parts.symbol_starts[0]
  spec count = parts.slots.size

  require parts.describes(before), constants_end <= before.size
  require is_packing(code), code.from == parts.starts, format.are_starts(code.to)
  require is_packing(symbols), symbols.from == parts.symbol_starts, symbols.order == code.order
  require is_header(code, parts.header, written.header)
  require is_run(:code, code, before, written.code, 0, count)
  require keeps_pointers(code, before[code_end..parts.pointers_end], written.pointers)
  require is_run(:symbols, symbols, before, written.symbols, 0, count)
  require after
    == written.header
      + written.code
      + written.pointers
      + before[parts.pointers_end..constants_end]
      + written.symbols

  claim relinking.is_relinked(before, after, code.order)
    and format.function_starts(after) == code.to

  prove count == format.function_count(before) and code_end == format.code_end(before)
  prove constants_end == format.constants_end(before) and parts.symbol_starts[count] == before.size
  prove written.code.size == code_end - code_start
    and written.pointers.size == parts.pointers_end - code_end
  moved_symbols(before, after, code, symbols)

  prove every k in 0..count { code.keeps_function(k, before, after) } by {
    moved_function(before, after, code, k)
  }

  moved_pointers(code, before, after, code_end, parts.pointers_end)
}

proof fn moved_pointers(move: Move, before: [u8], after: [u8], from: Int, to: Int) {
  require 0 <= from <= to <= min(before.size, after.size), from % word_size == 0
  require keeps_pointers(move, before[from..to], after[from..to])
  claim every at in from..to {
    if at % 4 == 0 { move.keeps_target(word_at(before, at), word_at(after, at)) }
  }
}

proof fn moved_function(before: [u8], after: [u8], code: Move, k: Int) {
  spec count = code.order.size

  require is_packing(code), format.are_starts(code.to), code.to[count] <= after.size, 0 <= k < count
  require is_run(:code, code, before, after[code_start..code.to[count]], 0, count)

  claim code.keeps_function(k, before, after)

  (start, end) = (code.to[k], code.to[k + 1])
  prove is_new_body(:code, code, before, k, after[start..end])
}

// Reading the new symbols finds the functions where they were put.
proof fn moved_symbols(before: [u8], after: [u8], code: Move, symbols: Move) {
  spec count = format.function_count(before)

  require format.is_well_formed(before),
    after.size == before.size,
    relinking.are_equal(before, after, 0, 4)
  require every at in 8..21 { word_at(after, at) == word_at(before, at) }
  require is_packing(code), code.from == format.function_starts(before)
  require is_packing(symbols), symbols.order == code.order
  require every k in 0..count + 1 { symbols.from[k] == format.symbol_start(before, k) }
  require 0 <= symbols.to[0] <= after.size,
    is_run(:symbols, symbols, before, after[symbols.to[0]..], 0, count)

  claim format.is_well_formed(after), format.function_starts(after) == code.to
  claim every k, id in code.order { format.name(after, k) == format.name(before, id) }

  prove format.constants_end(after) == format.constants_end(before)
    and format.code_end(after) == format.code_end(before)
  prove every k in 0..count {
    is_same_symbol(before, symbols.from[code.order[k]], after, symbols.to[k])
  } by {
    moved_symbol(before, after, symbols, k)
  }

  prove every k in 0..count + 1 {
    format.symbol_start(after, k) == symbols.to[k] and format.function_start(after, k) == code.to[k]
  } by {
    if k > 0 {
      id = code.order[k - 1]
      unfold format.symbol_start(after, k)
      unfold format.symbol_start(before, id + 1)
      unfold format.function_start(before, id + 1)
    }
  }

  prove every k in 0..count {
    format.is_size(word_at(after, format.symbol_start(after, k)))
  } by {
    prove is_same_symbol(before, symbols.from[code.order[k]], after, symbols.to[k])
  }
}

spec fn is_same_symbol(before: [u8], from: Int, after: [u8], to: Int) -> Bool {
  word_at(after, to) == word_at(before, from)
    and word_at(after, to + 4) == word_at(before, from + 4)
    and is_copy(after, to + 8, before, from + 8, from + 8 + word_at(before, from + 4))
}

proof fn moved_symbol(before: [u8], after: [u8], symbols: Move, k: Int) {
  spec count = symbols.order.size

  require is_packing(symbols), 0 <= k < count, 0 <= symbols.to[0] <= after.size
  require every j in 0..count + 1 { symbols.from[j] == format.symbol_start(before, j) }
  require is_run(:symbols, symbols, before, after[symbols.to[0]..], 0, count)

  claim is_same_symbol(before, symbols.from[symbols.order[k]], after, symbols.to[k])

  (id, base, start, end) = (symbols.order[k], symbols.to[0], symbols.to[k], symbols.to[k + 1])
  prove is_old_body(symbols.from, before, id, after[start..end])
}
