// Facts about the format that several proofs use.

part of format

pub proof fn words_of_a_part(file: [u8], from: Int, to: Int) {
  require 0 <= from <= to <= file.size
  claim every at in 0..to - from - 3 { word_at(file[from..to], at) == word_at(file, from + at) }
}

pub proof fn names_have_no_spaces(name: [u8]) {
  require is_name(name)
  claim name.size > 0 and name[0] != '#' and every byte in name { not byte.is_space() }

  prove every at, byte in name { not byte.is_space() } by {
    if byte.is_space() {
      prove byte < 128 and not is_visible(byte)
      utf8_chars_cut(name, at)
      prove utf8_chars(name[at..])[0] == byte
      prove utf8_chars(name)[utf8_chars(name[..at]).size] == byte
    }
  }
}

// Symbols and functions come one after another.
pub proof fn starts_rise(file: [u8], i: Int, j: Int) {
  require 0 <= i <= j
  decreases j - i
  claim symbol_start(file, i) + 8 * (j - i) <= symbol_start(file, j)
  claim function_start(file, i) <= function_start(file, j)

  if i < j {
    starts_rise(file, i, j - 1)
    unfold symbol_start(file, j)
    unfold function_start(file, j)
  }
}

// The k-th symbol and its function lie inside a well-formed file.
pub proof fn is_inside(file: [u8], k: Int) {
  spec at = symbol_start(file, k)

  require is_well_formed(file), 0 <= k < function_count(file)

  claim constants_end(file) <= at and symbol_start(file, k + 1) <= file.size
  claim symbol_start(file, k + 1) == at + 8 + word_at(file, at + 4)
  claim function_start(file, k + 1) == function_start(file, k) + word_at(file, at)
  claim is_size(word_at(file, at))
    and 24 <= function_start(file, k)
    and function_start(file, k + 1) <= code_end(file)

  starts_rise(file, 0, k)
  starts_rise(file, k + 1, function_count(file))
  unfold symbol_start(file, k + 1)
  unfold function_start(file, k + 1)
}

pub proof fn valid_code_joins(file: [u8], first: Int, middle: Int, end: Int) {
  require 0 <= first <= middle <= end
  claim has_valid_code(file, first, end)
    == (has_valid_code(file, first, middle) and has_valid_code(file, middle, end))

  starts_rise(file, first, middle)
  starts_rise(file, middle, end)
}

pub proof fn starts_are_aligned(file: [u8]) {
  require is_well_formed(file)
  claim every k in 0..function_count(file) + 1 { function_start(file, k) % 4 == 0 }

  prove every k in 0..function_count(file) + 1 { function_start(file, k) % 4 == 0 } by {
    if k > 0 { is_inside(file, k - 1) }
  }
}
