// Facts about the format that several proofs use.

part of format

pub proof fn words_of_a_part(file: [u8], from: Int, to: Int) {
  require 0 <= from <= to <= file.size
  claim every at in 0..to - from - 3 { word_at(file[from..to], at) == word_at(file, from + at) }
}

pub proof fn names_have_no_spaces(name: [u8]) {
  require is_name(name)
  claim name.size > 0 and name[0] != '#' and every byte in name { not byte.is_space() }

  prove every at, byte in name { not byte.is_space() } by {
    if byte.is_space() { utf8_chars_cut(name, at) }
  }
}

// Symbols and functions come one after another.
pub proof fn starts_rise(file: [u8], i: Int, j: Int) {
  require 0 <= i <= j
  decreases j - i
  claim symbol_start(file, i) + 8 * (j - i) <= symbol_start(file, j)
  claim function_start(file, i) <= function_start(file, j)

  if i < j { starts_rise(file, i, j - 1) }
}

// The k-th symbol and its function lie inside a well-formed file.
pub proof fn is_inside(file: [u8], k: Int) {
  spec at = symbol_start(file, k)

  require is_well_formed(file), 0 <= k < function_count(file)

  claim constants_end(file) <= at and symbol_start(file, k + 1) <= file.size
  claim symbol_start(file, k + 1) == at + 8 + word_at(file, at + 4)
  claim function_start(file, k + 1) == function_start(file, k) + word_at(file, at)
  claim is_size(word_at(file, at))
    and 24 <= function_start(file, k)
    and function_start(file, k + 1) <= code_end(file)
}

pub proof fn starts_are_aligned(file: [u8]) {
  require is_well_formed(file)
  claim every k in 0..function_count(file) + 1 { function_start(file, k) % 4 == 0 }
}
