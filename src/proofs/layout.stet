// Why walking the symbols finds the parts of a file where the format puts them.

part of layout

// Whether the symbol from `at` to `next` is that of the function from `start` to `end`. The symbols
// begin at `offset` in the file.
spec fn is_symbol(symbols: [u8], offset: Int, start: Int, end: Int, at: Int, next: Int) -> Bool {
  offset <= at <= offset + symbols.size - symbol_header_size
    and end == start + word_at(symbols, at - offset)
    and next == at + symbol_header_size + word_at(symbols, at - offset + 4)
}

proof fn walked_file(file: [u8], parts: Layout) {
  spec offset = format.constants_end(file)
  spec count = parts.slots.size

  require 24 <= offset <= min(file.size, image.memory_size), file[..4] == "WREN".bytes
  require parts.header == file[..code_start], parts.pointers_end == format.pointers_end(file)
  require count == format.function_count(file), parts.starts[count] == format.code_end(file)
  require parts.symbol_starts[0] == offset, parts.symbol_starts[count] == file.size
  require every k in 0..count {
    is_symbol(
      file[offset..],
      offset,
      parts.starts[k],
      parts.starts[k + 1],
      parts.symbol_starts[k],
      parts.symbol_starts[k + 1],
    )
  }

  claim parts.describes(file)

  prove every k in 0..count {
    is_symbol(
      file,
      0,
      parts.starts[k],
      parts.starts[k + 1],
      parts.symbol_starts[k],
      parts.symbol_starts[k + 1],
    )
  }

  prove every k in 0..count + 1 {
    parts.symbol_starts[k] == format.symbol_start(file, k)
      and parts.starts[k] == format.function_start(file, k)
  }

  prove every k in 0..count { format.is_size(word_at(file, format.symbol_start(file, k))) }
  prove format.is_well_formed(file)
  prove parts.starts == format.function_starts(file)
}

proof fn walked_names(file: [u8], parts: Layout, all: [List<u8>]) {
  spec offset = parts.symbol_starts[0]

  require parts.describes(file),
    all.size == parts.slots.size,
    parts.symbol_starts[all.size] == file.size
  require every k, name in all {
    parts.symbol_starts[k] + symbol_header_size <= parts.symbol_starts[k + 1]
      and name
        == file[offset..][
          parts.symbol_starts[k] - offset + symbol_header_size..parts.symbol_starts[k + 1] - offset
        ]
  }

  claim all == format.names(file)

  unfold parts.describes(file)
  prove every k, name in all { name == format.name(file, k) } by { unfold format.name(file, k) }
}

proof fn ascii_is_visible(name: [u8]) {
  require every byte in name { byte is '!'..='~' }
  decreases name.size
  claim is_utf8(name) and format.are_visible(utf8_chars(name))

  if name.size > 0 {
    ascii_is_visible(name[1..])
    prove format.is_visible(name[0])
    prove utf8_chars(name) == [Int(name[0])] + utf8_chars(name[1..])
  }
}
