// Why mending the references that were found leaves every instruction doing what it did.

part of placement

// Where the byte of the new code at the address `at` used to be.
spec fn Placement.old_address(self, at: Int) -> Int {
  opaque
  position = range_list(0, @order.size).find_where(k => at < @starts[k + 1]) else return at
  at - @starts[position] + @old_starts[@order[position]]
}

proof fn old_addresses(placed: Placement, position: Int) {
  require 0 <= position < placed.order.size
  claim every at in Int(placed.starts[position])..placed.starts[position + 1] {
    placed.old_address(at)
      == at - placed.starts[position] + placed.old_starts[placed.order[position]]
  }
}

// Whether the word `after`, at the new address `at`, does what `before` did where it was.
spec fn Placement.keeps(self, at: Int, before: u32, after: u32) -> Bool {
  @move().keeps_word(before, @old_address(at), after, at)
}

// Whether these are references in the first `size` bytes of code that will be at `base`, in order,
// and every other word there can stay as it is.
spec fn Placement.are_references(
  self,
  found: [Reference],
  code: [u8],
  base: Int,
  size: Int,
) -> Bool {
  opaque
  every reference in found {
    reference.offset < size and @is_reference(reference, code, base)
  }
    and every j in 0..found.size {
      every i in 0..j { found[i].offset < found[j].offset }
    }
    and every offset in 0..size {
      offset % word_size != 0
        or @keeps(base + offset, word_at(code, offset), word_at(code, offset))
        or any j in 0..found.size { found[j].offset == offset }
    }
}

spec fn Placement.is_reference(self, reference: Reference, code: [u8], base: Int) -> Bool {
  word = word_at(code, reference.offset)
  reference.offset % word_size == 0
    and word % 4 != 0
    and reference.target % word_size == 0
    and reference.target == format.target(word, @old_address(base + reference.offset))
}

proof fn one_more_reference(
  placed: Placement,
  found: [Reference],
  code: [u8],
  base: Int,
  next: Reference,
) {
  require placed.are_references(found, code, base, next.offset),
    placed.is_reference(next, code, base)
  claim placed.are_references(found + [next], code, base, next.offset + word_size)
}

// Whether the function of `size` bytes at `start` in the code has a word at `offset` that may lead
// out of it.
spec fn leads_out(code: [u8], start: Int, size: u32, offset: Int) -> Bool {
  0 <= offset < size and is_outward(word_at(code, start + offset), u32(offset), size)
}

// The words `from` up to `to` after `offset`, in the function at `position`, needn't be listed if
// none leads out of it.
proof fn skipped_words(
  placed: Placement,
  found: [Reference],
  code: [u8],
  first: Int,
  position: Int,
  offset: Int,
  from: Int,
  to: Int,
) {
  require 0 <= first <= position < placed.order.size

  spec base = placed.starts[first]
  spec start = placed.starts[position] - base
  spec size = u32(placed.starts[position + 1] - placed.starts[position])

  require offset >= 0, offset % word_size == 0, 0 <= from <= to, offset + word_size * to <= size
  require placed.are_references(found, code, base, start + offset + word_size * from)
  require every k in from..to { not leads_out(code, start, size, offset + word_size * k) }

  claim placed.are_references(found, code, base, start + offset + word_size * to)

  prove every at in start + offset + word_size * from..start + offset + word_size * to {
    if at % word_size == 0 {
      placed.keeps(base + at, word_at(code, at), word_at(code, at))
    }
  } by {
    if at % word_size == 0 {
      inward_is_kept(placed, position, at - start, word_at(code, at))
    }
  }
}

proof fn inward_is_kept(placed: Placement, position: Int, offset: Int, word: u32) {
  require 0 <= position < placed.order.size

  spec start = placed.starts[position]
  spec size = u32(placed.starts[position + 1] - start)

  require 0 <= offset < size, not is_outward(word, u32(offset), size)

  claim placed.keeps(start + offset, word, word)

  old_addresses(placed, position)
}

proof fn aimed_is_kept(
  placed: Placement,
  at: Address,
  before: u32,
  target: Address,
  region: Int,
  after: u32,
) {
  require at % word_size == 0, before % 4 != 0, target % word_size == 0
  require target == format.target(before, placed.old_address(at))
  require is_region(placed.old_starts, target, region), region < placed.distances.size
  require after == aimed(before, at, target +% placed.distances[region])
  claim placed.keeps(at, before, after)

  region_moves(placed, target, region)
}
