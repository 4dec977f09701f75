// What it means to carry traces from one image to another, as README.md gives it. None of this is
// compiled.

import ./format { function_count, function_start, word_at }

// The k-th function's plain instructions, and the kind of each of its references.
pub spec fn shape(file: [u8], k: Int) -> List<u32> {
  opaque
  start = function_start(file, k)
  range_list(0, (function_start(file, k + 1) - start) / 4).map(index => {
    word = word_at(file, start + 4 * index)
    if word % 4 == 0 { word } else { word % 4 }
  })
}

pub spec fn is_kept(file: [u8], k: Int, other: [u8]) -> Bool {
  format.names(other).has(format.name(file, k))
}

// Whether the k-th function isn't kept, and has a shape that no other such function has.
pub spec fn stands_out(file: [u8], k: Int, other: [u8]) -> Bool {
  not is_kept(file, k, other) and every j in 0..function_count(file) {
    j == k or is_kept(file, j, other) or shape(file, j) != shape(file, k)
  }
}

pub spec fn is_renamed(old_image: [u8], i: Int, new_image: [u8], j: Int) -> Bool {
  opaque
  stands_out(old_image, i, new_image)
    and stands_out(new_image, j, old_image)
    and shape(old_image, i) == shape(new_image, j)
}

// Whether the old image's i-th function is the new one's j-th.
pub spec fn became(old_image: [u8], i: Int, new_image: [u8], j: Int) -> Bool {
  format.name(old_image, i) == format.name(new_image, j) or is_renamed(old_image, i, new_image, j)
}

pub spec fn is_gone(old_image: [u8], i: Int, new_image: [u8]) -> Bool {
  every j in 0..function_count(new_image) { not became(old_image, i, new_image, j) }
}

pub spec fn is_added(old_image: [u8], new_image: [u8], j: Int) -> Bool {
  every i in 0..function_count(old_image) { not became(old_image, i, new_image, j) }
}

// Whether the code from `from` up to `to` calls or branches into the j-th function.
pub spec fn jumps_into(file: [u8], from: Int, to: Int, j: Int) -> Bool {
  opaque
  any at in from..to { at % 4 == 0 and is_jump_into(file, at, j) }
}

pub spec fn is_jump_into(file: [u8], at: Int, j: Int) -> Bool {
  word = word_at(file, at)
  word % 4 is 1 | 2
    and function_start(file, j) <= format.target(word, at) < function_start(file, j + 1)
}

// Whether a trace has the new image's j-th function after this many steps. `listed` says which of
// the old image's functions it had.
pub spec fn has(old_image: [u8], new_image: [u8], listed: [Bool], steps: Int, j: Int) -> Bool {
  opaque

  decreases steps

  if steps <= 0 {
    return any i in 0..listed.size { listed[i] and became(old_image, i, new_image, j) }
  }

  has(old_image, new_image, listed, steps - 1, j)
    or (is_added(old_image, new_image, j) and any k in 0..function_count(new_image) {
      has(old_image, new_image, listed, steps - 1, k)
        and jumps_into(new_image, function_start(new_image, k), function_start(new_image, k + 1), j)
    })
}

// However many steps are taken, a kept function is in a trace exactly when it was before.
pub proof fn kept_is_as_it_was(
  old_image: [u8],
  new_image: [u8],
  listed: [Bool],
  steps: Int,
  i: Int,
  j: Int,
) {
  require format.is_valid(old_image), listed.size == function_count(old_image)
  require 0 <= i < listed.size, 0 <= j < function_count(new_image)
  require format.name(old_image, i) == format.name(new_image, j)
  decreases steps
  claim has(old_image, new_image, listed, steps, j) == listed[i]

  if steps > 0 {
    kept_is_as_it_was(old_image, new_image, listed, steps - 1, i, j)
  }
}

// A trace loses nothing on the way, and only gains added functions.
pub proof fn only_added_are_gained(
  old_image: [u8],
  new_image: [u8],
  listed: [Bool],
  steps: Int,
  j: Int,
) {
  require not is_added(old_image, new_image, j)
  decreases steps
  claim has(old_image, new_image, listed, steps, j)
    == any i in 0..listed.size { listed[i] and became(old_image, i, new_image, j) }

  if steps > 0 {
    only_added_are_gained(old_image, new_image, listed, steps - 1, j)
  }
}
