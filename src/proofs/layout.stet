// Why walking the symbols finds the parts of a file where the format puts them.

part of layout

// Whether the symbol from `at` to `next` is that of the function from `start` to `end`. The symbols
// begin at `offset` in the file.
spec fn is_symbol(symbols: [u8], offset: Int, start: Int, end: Int, at: Int, next: Int) -> Bool {
  offset <= at <= offset + symbols.size - symbol_header_size
    and end == start + word_at(symbols, at - offset)
    and next == at + symbol_header_size + word_at(symbols, at - offset + 4)
}

// Whether these are a well-formed file's symbols, and what its header says of them.
spec fn are_symbols_of(file: [u8], symbols: [u8], offset: Int, count: Int, code_end: Int) -> Bool {
  format.is_well_formed(file)
    and offset == format.constants_end(file)
    and offset <= file.size
    and symbols == file[offset..]
    and count == format.function_count(file)
    and code_end == format.code_end(file)
}

spec fn are_starts_of(file: [u8], starts: [Int]) -> Bool {
  starts == format.function_starts(file) and starts[starts.size - 1] == format.code_end(file)
}

spec fn is_walked(file: [u8], starts: [Int], symbol_starts: [Int]) -> Bool {
  format.is_well_formed(file)
    and are_starts_of(file, starts)
    and symbol_starts.size == starts.size
    and every k, start in symbol_starts { start == format.symbol_start(file, k) }
}

proof fn walked_file(file: [u8], starts: [Int], symbol_starts: [Int]) {
  spec offset = format.constants_end(file)
  spec count = format.function_count(file)

  require 24 <= offset <= min(file.size, image.memory_size), file[..4] == "WREN".bytes
  require starts.size == count + 1,
    format.are_starts(starts),
    starts[count] == format.code_end(file)
  require symbol_starts.size == count + 1,
    symbol_starts[0] == offset,
    symbol_starts[count] == file.size
  require every k in 0..count {
    is_symbol(
      file[offset..],
      offset,
      starts[k],
      starts[k + 1],
      symbol_starts[k],
      symbol_starts[k + 1],
    )
  }

  claim is_walked(file, starts, symbol_starts)

  prove every k in 0..count {
    is_symbol(file, 0, starts[k], starts[k + 1], symbol_starts[k], symbol_starts[k + 1])
  }

  prove every k in 0..count + 1 {
    symbol_starts[k] == format.symbol_start(file, k) and starts[k] == format.function_start(file, k)
  }

  prove every k in 0..count { format.is_size(word_at(file, format.symbol_start(file, k))) }
}

proof fn walked_names(file: [u8], starts: [Int], symbol_starts: [Int], all: [List<u8>]) {
  spec offset = format.constants_end(file)

  require is_walked(file, starts, symbol_starts), all.size == starts.size - 1, offset <= file.size
  require every k, name in all {
    offset <= symbol_starts[k]
      and symbol_starts[k] + symbol_header_size <= symbol_starts[k + 1] <= file.size
      and name
        == file[offset..][
          symbol_starts[k] - offset + symbol_header_size..symbol_starts[k + 1] - offset
        ]
  }

  claim all == format.names(file)
}

spec fn is_valid_piece(code: [u8], bounds: [Int], code_end: Int) -> Bool {
  opaque
  bounds.size > 0
    and every k in 1..bounds.size { word_at(code, bounds[k] - bounds[0] - word_size) == 0 }
    and every offset in 0..code.size {
      if offset % word_size == 0 {
        format.stays_in_code(word_at(code, offset), bounds[0] + offset, code_end)
      }
    }
}

proof fn piece_of_the_file(file: [u8], starts: [Int], first: Int, end: Int) {
  require format.are_starts(starts),
    are_starts_of(file, starts),
    0 <= first < end < starts.size,
    starts[end] <= file.size
  claim is_valid_piece(
    file[starts[first]..starts[end]],
    starts[first..end + 1],
    starts[starts.size - 1],
  ) == format.has_valid_code(file, first, end)

  (from, to, bounds) = (starts[first], starts[end], starts[first..end + 1])
  format.words_of_a_part(file, from, to)
}

// Whether this is the truth about the job from `first`, in a file that has these starts.
spec fn is_verdict(file: [u8], starts: [Int], first: Int, is_valid: Bool) -> Bool {
  opaque
  not are_starts_of(file, starts)
    or first >= starts.size - 1
    or is_valid == format.has_valid_code(file, first, min(first + job_functions, starts.size - 1))
}

proof fn verdicts_join(file: [u8], starts: [Int], verdicts: [Bool], count: Int) {
  spec end = min(count * job_functions, starts.size - 1)

  require are_starts_of(file, starts),
    verdicts.size == (starts.size - 1).ceil_div(job_functions),
    0 <= count <= verdicts.size
  require every job, is_valid in verdicts {
    is_verdict(file, starts, job * job_functions, is_valid)
  }

  decreases count

  claim verdicts[..count].all(is_valid => is_valid) == format.has_valid_code(file, 0, end)

  if count > 0 {
    verdicts_join(file, starts, verdicts, count - 1)
    prove is_verdict(file, starts, (count - 1) * job_functions, verdicts[count - 1])
  }
}

proof fn ascii_is_visible(name: [u8]) {
  require every byte in name { byte is '!'..='~' }
  decreases name.size
  claim is_utf8(name) and format.are_visible(utf8_chars(name))

  if name.size > 0 { ascii_is_visible(name[1..]) }
}
