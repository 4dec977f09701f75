// A set of slots, kept as the gaps between them, which usually take a byte each.

part proofs/gaps

import masks
import ./names { Slot }

// This byte says that the gap is in the next four.
const long_gap: u8 = 255

pub type SlotSet { gaps: List<u8> }

pub spec fn SlotSet.has(self, slot: Slot) -> Bool { reaches(@gaps, 0, slot) }

// Makes sets out of unsorted slots.
pub type Packer { marks: List<u64>, gaps: List<u8> = [] }
  claim every mark in @marks { mark == 0 }

pub fn Packer.new(slot_count: Size) -> Packer {
  Packer { marks: List.filled(slot_count.ceil_div(64), u64(0)) }
}

// Returns the set of these slots, and leaves the list empty.
pub fn Packer.pack(edit self, edit slots: List<Slot>) -> SlotSet {
  claim every slot: Slot { result.has(slot) == (old slots).has(slot) }
  claim slots.is_empty()

  @gaps.grow_to(5 * slots.size + 8, 0)

  // Sorting a few slots is quicker than scanning all the marks.
  size = if 16 * slots.size < @marks.size {
    slots.sort()
    write_sorted(slots, edit @gaps)
  } else {
    write_by_marking(slots, edit @marks, edit @gaps)
  }

  slots.clear()
  SlotSet { gaps: copy @gaps[..size] }
}

fn write_sorted(slots: [Slot], edit gaps: [u8]) -> Size {
  claim result <= gaps.size
  claim every slot: Slot { reaches(gaps[..result], 0, slot) == slots.has(slot) }

  var size: Size = 0, last: Slot = 0
  for slot in slots {
    size = write_gap(last, slot, size, edit gaps)
    last = slot
  }

  size
}

// Adds a slot to the set in the first `at` bytes, which ends with `last`. Returns its new size.
inline fn write_gap(last: Int, slot: Int, at: Size, edit gaps: [u8]) -> Size {
  proved require at <= gaps.size and ends_at(gaps[..at], 0, last)
  claim result <= gaps.size and ends_at(gaps[..result], 0, slot)
  claim every other: Slot {
    reaches(gaps[..result], 0, other) == (other == slot or reaches((old gaps)[..at], 0, other))
  }

  gap = slot - last
  if gap < long_gap {
    gaps[at] = u8(gap)
    proof one_more_gap((old gaps)[..at], gaps[..at + 1], last, slot)
    return at + 1
  }

  gaps[at] = long_gap
  gaps.store_le32(at + 1, u32(gap))
  proof one_more_gap((old gaps)[..at], gaps[..at + 5], last, slot)
  at + 5
}

simd fn write_by_marking(slots: [Slot], edit marks: [u64], edit gaps: [u8]) -> Size {
  proved require every mark in marks { mark == 0 }
  claim every mark in marks { mark == 0 }
  claim result <= gaps.size
  claim every slot: Slot { reaches(gaps[..result], 0, slot) == slots.has(slot) }

  for done, slot in slots {
    invariant every other: Slot { is_marked(marks, other) == slots[..done].has(other) }

    marks[slot / 64] |= u64(1) << Int(slot % 64)
  }

  spec marked = marks
  var size: Size = 0, last = 0
  for index in 0..marks.size {
    invariant every slot: Slot {
      reaches(gaps[..size], 0, slot) == (slot < 64 * index and is_marked(marked, slot))
    }

    bits = replace(edit marks[index], 0)
    if bits == 0 { continue }
    size = write_mark(last, 64 * index, bits, size, edit gaps)
    last = 64 * index + bits.bit_width() - 1
  }

  size
}

// Like `write_gap`, but adds the slot `first + k` for each bit k.
inline fn write_mark(last: Int, first: Int, mark: u64, at: Size, edit gaps: [u8]) -> Size {
  proved require mark != 0 and at <= gaps.size and ends_at(gaps[..at], 0, last)
  claim result <= gaps.size and ends_at(gaps[..result], 0, first + mark.bit_width() - 1)
  claim every slot: Slot {
    reaches(gaps[..result], 0, slot)
      == (has_bit(mark, slot - first) or reaches((old gaps)[..at], 0, slot))
  }

  var place = masks.first_set_bit(mark), bits = masks.clear_first_set_bit(mark)
  var size = write_gap(last, first + place, at, edit gaps)
  spec var latest = place
  proof highest_bit(mark)
  loop {
    invariant has_written((old gaps)[..at], gaps, size, first, mark, latest)
      and is_rest(mark, latest, bits)
    invariant bits == 0 or place == latest

    // Six more gaps are written whether or not there are that many, so that this seldom repeats.
    for _ in 0..6 {
      invariant has_written((old gaps)[..at], gaps, size, first, mark, latest)
        and is_rest(mark, latest, bits)

      spec earlier = gaps[..size]
      next = masks.first_set_bit(bits)
      gaps[size] = u8.wrap(next - place)
      proof if bits != 0 {
        one_more_gap(earlier, gaps[..size + 1], first + place, first + next)
      }

      spec latest = if bits != 0 { next } else { latest }
      size += Int(bits != 0)
      (place, bits) = (next, masks.clear_first_set_bit(bits))
    }

    if bits == 0 { return size }
  }
}

// Goes through a set in order. `slot` is the next one to be visited, or else is past every slot.
pub type Cursor { gaps: [u8], at: Size, pub readonly slot: Int }
  claim @at <= @gaps.size

// Whether a slot is still to be visited.
pub spec fn Cursor.has(self, slot: Slot) -> Bool {
  opaque

  claim if result { slot >= @slot }
  claim if slot == @slot { result }

  slot == @slot or reaches(@gaps[@at..], @slot, slot)
}

const no_more = 1 << 32

pub fn SlotSet.cursor(self) -> Cursor {
  claim result.slot >= 0
  claim every slot: Slot { result.has(slot) == @has(slot) }

  (slot, at) = step(@gaps, 0, 0)
  Cursor { gaps: @gaps, at, slot }
}

pub inline fn Cursor.advance(edit self) {
  claim @slot >= min(old @slot, no_more)
  claim every slot: Slot { (old self).has(slot) == (slot == old @slot or @has(slot)) }

  (@slot, @at) = step(@gaps, @at, @slot)
}

// Returns the slot after this one, and where the gap after that is.
inline fn step(gaps: [u8], at: Size, slot: Int) -> (Int, Size) {
  proved require at <= gaps.size
  claim result.1 <= gaps.size
  claim every other: Slot {
    reaches(gaps[at..], slot, other)
      == (other == result.0 or reaches(gaps[result.1..], result.0, other))
  }

  gap = gaps.get(at) else return (no_more, at)
  if gap == long_gap { return (slot + gaps.load_le32(at + 1), at + 5) }
  (slot + gap, at + 1)
}

pub fn SlotSet.is_empty(self) -> Bool {
  claim if result {
    every slot: Slot { not @has(slot) }
  }

  @gaps.is_empty()
}
