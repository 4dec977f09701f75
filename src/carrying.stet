// What it means to carry traces from one image to another, as README.md gives it. None of this is
// compiled.

import ./format { function_count, function_start, word_at }

// The k-th function's plain instructions, and the kind of each of its references.
pub spec fn shape(file: [u8], k: Int) -> List<u32> {
  opaque
  start = function_start(file, k)
  range_list(0, (function_start(file, k + 1) - start) / 4).map(index => {
    word = word_at(file, start + 4 * index)
    if word % 4 == 0 { word } else { word % 4 }
  })
}

pub spec fn is_kept(file: [u8], k: Int, other: [u8]) -> Bool {
  format.names(other).has(format.name(file, k))
}

// Whether the k-th function isn't kept, and has a shape that no other such function has.
pub spec fn stands_out(file: [u8], k: Int, other: [u8]) -> Bool {
  not is_kept(file, k, other) and every j in 0..function_count(file) {
    j == k or is_kept(file, j, other) or shape(file, j) != shape(file, k)
  }
}

pub spec fn is_renamed(old_image: [u8], i: Int, new_image: [u8], j: Int) -> Bool {
  opaque
  stands_out(old_image, i, new_image)
    and stands_out(new_image, j, old_image)
    and shape(old_image, i) == shape(new_image, j)
}
