// A set of slots, kept as the gaps between them, which usually take a byte each.

import masks
import ./names { Slot }

// This byte says that the gap is in the next four.
const long_gap: u8 = 255

pub type SlotSet { gaps: List<u8> }

// Makes sets out of unsorted slots. Between calls, no bit is set in `marks`.
pub type Packer { marks: List<u64>, gaps: List<u8> = [] }

pub fn Packer.new(slot_count: Size) -> Packer {
  Packer { marks: List.filled(slot_count.ceil_div(64), u64(0)) }
}

// Returns the set of these slots, and leaves the list empty.
pub fn Packer.pack(edit self, edit slots: List<Slot>) -> SlotSet {
  @gaps.grow_to(5 * slots.size + 8, 0)

  // Sorting a few slots is quicker than scanning all the marks.
  size = if 16 * slots.size < @marks.size {
    slots.sort()
    write_sorted(slots, edit @gaps)
  } else {
    write_by_marking(slots, edit @marks, edit @gaps)
  }

  slots.clear()
  SlotSet { gaps: copy @gaps[..size] }
}

fn write_sorted(slots: [Slot], edit gaps: [u8]) -> Size {
  var size: Size = 0, last: Slot = 0
  for slot in slots {
    size = write_gap(slot - last, size, edit gaps)
    last = slot
  }

  size
}

// Returns where the next gap goes.
inline fn write_gap(gap: Int, at: Size, edit gaps: [u8]) -> Size {
  if gap < long_gap {
    gaps[at] = u8(gap)
    return at + 1
  }

  gaps[at] = long_gap
  gaps.store_le32(at + 1, u32(gap))
  at + 5
}

simd fn write_by_marking(slots: [Slot], edit marks: [u64], edit gaps: [u8]) -> Size {
  for slot in slots { marks[slot / 64] |= u64(1) << Int(slot % 64) }

  var size: Size = 0, last = 0
  for index, edit mark in marks {
    var bits = replace(edit mark, 0)
    if bits == 0 { continue }
    size = write_gap(64 * index + bits.trailing_zeros() - last, size, edit gaps)
    last = 64 * index + bits.bit_width() - 1

    // Six more gaps are written whether or not there are that many, so that this seldom repeats.
    loop {
      count = min(bits.count_ones() - 1, 6)
      var places = u64(bits.trailing_zeros())
      for k in 1..=6 {
        bits = masks.clear_first_set_bit(bits)
        places |= u64(masks.first_set_bit(bits)) << (8 * k)
      }

      gaps.store_le64(size, (places >> 8) - (places & 0xffff_ffff_ffff))
      size += count
      if masks.clear_first_set_bit(bits) == 0 { break }
    }
  }

  size
}

// Goes through a set in order. `slot` is the next one to be visited, or else is past every slot.
pub type Cursor { gaps: [u8], at: Size, slot: Int }

const no_more = 1 << 32

pub fn SlotSet.cursor(self) -> Cursor {
  (slot, at) = step(@gaps, 0, 0)
  Cursor { gaps: @gaps, at, slot }
}

// Visits the slots before `end` that are left, and returns whether there were any.
pub inline fn Cursor.visit_before(edit self, end: Int, visit: fn(Int)) -> Bool {
  require end <= no_more

  if @slot >= end { return false }
  gaps = @gaps
  var slot = @slot, at = @at
  while slot < end {
    visit(slot)
    (slot, at) = step(gaps, at, slot)
  }

  (@slot, @at) = (slot, at)
  true
}

// Returns the slot after this one, and where the gap after that is.
inline fn step(gaps: [u8], at: Size, slot: Int) -> (Int, Size) {
  gap = gaps.get(at) else return (no_more, at)
  if gap == long_gap { return (slot + gaps.load_le32(at + 1), at + 5) }
  (slot + gap, at + 1)
}

pub fn SlotSet.is_empty(self) -> Bool { @gaps.is_empty() }
