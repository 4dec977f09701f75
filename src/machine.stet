// The instructions of Wren, an invented machine with 32-bit addresses.
//
// An instruction is one 32-bit word. Its low two bits give its kind, and the word with those bits
// cleared is its operand. Distances wrap around, so any instruction can reach any word in memory,
// and no order of the functions can put a target out of range.

must not panic

import ./format { word_at }

pub const word_size = 4

// The plain instruction that ends every function.
pub const return_word: u32 = 0

const kind_mask: u32 = 3

pub type Address = u32

pub table Kind | bits: u32 {
  plain        | 0  // Refers to nothing, and does the same at any address.
  call         | 1  // The operand is the distance from this instruction to its target.
  branch       | 2  // The same.
  address      | 3  // The operand is the target itself, in the code or the data.
}

pub fn kind(word: u32) -> Kind {
  claim result.bits == word % 4

  match word & kind_mask {
    0 => :plain
    1 => :call
    2 => :branch
    else => :address
  }
}

// Returns what a word refers to when it's at the address `at`, or none if it's plain.
pub fn target(word: u32, at: Address) -> Address? {
  claim if word % 4 == 0 { result is none }
  claim if word % 4 is 1 | 2 {
    result is some(to) and to == (at + word - word % 4) % (1 << 32)
  }

  claim if word % 4 == 3 { result is some(to) and to == word - 3 }

  operand = word & ~kind_mask
  match kind(word) {
    :plain => none
    :call | :branch => at +% operand
    :address => operand
  }
}

// Returns the word that refers to `to` when it's at the address `at`.
pub fn reference(of_kind: Kind, at: Address, to: Address) -> u32 {
  require of_kind is not :plain, at % word_size == 0, to % word_size == 0
  claim kind(result) == of_kind
  claim target(result, at) == to

  operand = if of_kind is :address { to } else { to -% at }
  operand + of_kind.bits
}

// Whether a word is a call or a branch. Unlike `kind`, this takes no branch, so it suits a vector.
pub inline fn is_jump(word: u32) -> Bool {
  claim result == (kind(word) is :call | :branch)

  ((word & kind_mask) == Kind.call.bits) | ((word & kind_mask) == Kind.branch.bits)
}

pub inline fn operand_of(word: u32) -> u32 {
  claim result == word - word % 4

  word & ~kind_mask
}

pub inline fn store_word(edit bytes: [u8], at: Int, word: u32) {
  require 0 <= at <= bytes.size - word_size
  proved require at % word_size == 0
  claim word_at(bytes, at) == word
  claim every other in 0..bytes.size {
    if other % word_size == 0 and other != at { word_at(bytes, other) == word_at(old bytes, other) }
  }

  bytes.store_le32(at, word)
}
