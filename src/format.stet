// What the bytes of an image's file mean, as README.md gives it. None of this is compiled: these
// are the words in which claims speak of a file. Its functions are numbered in the code's order.

part proofs/format

// The number whose lowest byte is at `at`.
pub spec fn word_at(file: [u8], at: Int) -> u32 {
  if 0 <= at <= file.size - 4 { file.load_le32(at) } else { 0 }
}

pub spec fn entry(file: [u8]) -> u32 { word_at(file, 4) }

pub spec fn code_end(file: [u8]) -> Int { 24 + 4 * Int(word_at(file, 8)) }

pub spec fn pointers_end(file: [u8]) -> Int { code_end(file) + 4 * Int(word_at(file, 12)) }

pub spec fn constants_end(file: [u8]) -> Int { pointers_end(file) + word_at(file, 16) }

pub spec fn function_count(file: [u8]) -> Int { word_at(file, 20) }

// Where the k-th symbol begins, and so where the one before it ends.
pub spec fn symbol_start(file: [u8], k: Int) -> Int {
  opaque

  decreases k

  if k <= 0 { return constants_end(file) }
  earlier = symbol_start(file, k - 1)
  earlier + 8 + word_at(file, earlier + 4)
}

// Where the k-th function begins, and so where the one before it ends.
pub spec fn function_start(file: [u8], k: Int) -> Int {
  opaque

  decreases k

  if k <= 0 { return 24 }
  function_start(file, k - 1) + word_at(file, symbol_start(file, k - 1))
}

// Where each function begins, and then where the last one ends.
pub spec fn function_starts(file: [u8]) -> List<Int> {
  opaque

  claim result.size == function_count(file) + 1
  claim every k in 0..result.size { result[k] == function_start(file, k) }

  range_list(0, function_count(file) + 1).map(k => function_start(file, k))
}

pub spec fn name(file: [u8], k: Int) -> [u8] {
  opaque
  (from, to) = (symbol_start(file, k) + 8, symbol_start(file, k + 1))
  if 0 <= from <= to <= file.size { file[from..to] } else { [] }
}

pub spec fn names(file: [u8]) -> List<List<u8>> {
  opaque

  claim result.size == function_count(file)
  claim every k in 0..result.size { result[k] == name(file, k) }

  range_list(0, function_count(file)).map(k => name(file, k))
}

// Whether a file is an image. Any other is damaged, and has to be refused.
pub spec fn is_valid(file: [u8]) -> Bool {
  opaque
  is_well_formed(file)
    and fits_the_machine(file)
    and entry(file) % 4 == 0
    and 24 <= entry(file) < code_end(file)
    and every each in names(file) { is_name(each) }
    and are_distinct(names(file))
    and has_valid_code(file, 0, function_count(file))
    and avoids_symbols(file, 24, pointers_end(file))
}

// Whether every byte has a 32-bit address, even in the symbols.
pub spec fn fits_the_machine(file: [u8]) -> Bool { file.size <= 1 << 32 }

// Whether a file has the first bytes and the size of an image.
pub spec fn looks_like_an_image(file: [u8]) -> Bool {
  file.starts_with("WREN") and fits_the_machine(file)
}

pub spec fn are_distinct(all: [List<u8>]) -> Bool {
  every j in 0..all.size {
    every i in 0..j { all[i] != all[j] }
  }
}

// Whether the functions from `first` up to `end` end with a return, and jump only within the code.
pub spec fn has_valid_code(file: [u8], first: Int, end: Int) -> Bool {
  opaque
  every k in first..end { word_at(file, function_start(file, k + 1) - 4) == 0 }
    and every at in function_start(file, first)..function_start(file, end) {
      if at % 4 == 0 { stays_in_code(word_at(file, at), at, code_end(file)) }
    }
}

pub spec fn stays_in_code(word: u32, at: Int, end: Int) -> Bool {
  word % 4 is 0 | 3 or 24 <= target(word, at) < end
}

// Whether no loaded address or pointer from `from` up to `to` leads past the end of the constants
// and into the symbols.
pub spec fn avoids_symbols(file: [u8], from: Int, to: Int) -> Bool {
  opaque
  every at in from..to {
    if at % 4 == 0 {
      not constants_end(file) < address_in(word_at(file, at), at, code_end(file)) < file.size
    }
  }
}

// The address in a pointer, or in an instruction that loads one. It's 0 for other instructions.
pub spec fn address_in(word: u32, at: Int, code_end: Int) -> Int {
  if at >= code_end { word } else if word % 4 == 3 { word - 3 } else { 0 }
}

// Whether the parts fill the file, and the functions fill the code, each with whole instructions.
pub spec fn is_well_formed(file: [u8]) -> Bool {
  opaque
  24 <= constants_end(file) <= min(file.size, (1 << 32) - 4)
    and file[..4] == "WREN".bytes
    and symbol_start(file, function_count(file)) == file.size
    and function_start(file, function_count(file)) == code_end(file)
    and every k in 0..function_count(file) { is_size(word_at(file, symbol_start(file, k))) }
}

// Where a word that's at the address `at` leads, unless it's a plain instruction.
pub spec fn target(word: u32, at: Int) -> Int {
  if word % 4 == 3 { word - 3 } else { (at + word - word % 4) % (1 << 32) }
}

// Whether the word at `at` is a pointer to this address, or an instruction that loads it.
pub spec fn holds_address(file: [u8], at: Int, address: Int) -> Bool {
  at % 4 == 0
    and if at < code_end(file) {
      at >= 24 and word_at(file, at) % 4 == 3 and address == word_at(file, at) - 3
    } else {
      at < pointers_end(file) and address == word_at(file, at)
    }
}

pub spec fn is_name(bytes: [u8]) -> Bool {
  opaque
  is_utf8(bytes) and bytes.size > 0 and bytes[0] != '#' and are_visible(utf8_chars(bytes))
}

pub spec fn are_visible(points: [Int]) -> Bool {
  every point in points { is_visible(point) }
}

pub spec fn is_visible(point: Int) -> Bool {
  0 <= point < 1 << 32
    and Char.of(u32(point)) is some(char)
    and not char.is_space()
    and not char.is_unsafe_to_print()
}

pub spec fn is_size(size: Int) -> Bool { size > 0 and size % 4 == 0 }

pub spec fn is_rising(numbers: [Int]) -> Bool {
  every j in 0..numbers.size {
    every i in 0..j { numbers[i] < numbers[j] }
  }
}

// Whether these could be where an image's functions begin, and then where the last one ends.
pub spec fn are_starts(starts: [Int]) -> Bool {
  starts.size > 0
    and starts[0] == 24
    and is_rising(starts)
    and every start in starts { 24 <= start < 1 << 32 and start % 4 == 0 }
}
