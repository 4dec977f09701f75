// A set of slots, kept as the gaps between them, which usually take a byte each.

import masks
import ./names { Slot }

// This byte says that the gap is in the next four.
const long_gap: u8 = 255

pub type SlotSet { gaps: List<u8> }

// Makes sets out of unsorted slots. Between calls, no bit is set in `marks`.
pub type Packer { marks: List<u64>, gaps: List<u8> = [] }

pub fn Packer.new(slot_count: Size) -> Packer {
  Packer { marks: List.filled(slot_count.ceil_div(64), u64(0)) }
}

// Returns the set of these slots, and leaves the list empty.
pub fn Packer.pack(edit self, edit slots: List<Slot>) -> SlotSet {
  // Sorting a few slots is quicker than scanning all the marks.
  if 16 * slots.size < @marks.size { slots.sort() } else { sort_by_marks(edit slots, edit @marks) }

  @gaps.grow_to(5 * slots.size, 0)
  size = write_gaps(slots, edit @gaps)
  slots.clear()
  SlotSet { gaps: copy @gaps[..size] }
}

// Also drops the slots that are repeated.
simd fn sort_by_marks(edit slots: List<Slot>, edit marks: [u64]) {
  for slot in slots { marks[slot / 64] |= u64(1) << Int(slot % 64) }

  slots.grow_by(8, 0)
  edit sorted = slots[..]
  var count: Size = 0
  for index, edit mark in marks {
    var bits = replace(edit mark, 0), at = count
    count += bits.count_ones()

    // Eight are written whether or not there are that many, so that the branch is predictable.
    loop {
      edit next = sorted[at..at + 8]
      for k in 0..8 {
        next[k] = Slot(64 * index + masks.first_set_bit(bits))
        bits = masks.clear_first_set_bit(bits)
      }

      if bits == 0 { break }
      at += 8
    }
  }

  slots.truncate(count)
}

fn write_gaps(sorted: [Slot], edit gaps: [u8]) -> Size {
  var size: Size = 0, last: Slot = 0
  for slot in sorted {
    gap = slot - last
    last = slot
    gaps[size] = u8(min(gap, long_gap))
    size += 1
    if gap >= long_gap {
      gaps.store_le32(size, gap)
      size += 4
    }
  }

  size
}

// Goes through a set in order. `slot` is the next one to be visited, or else is past every slot.
pub type Cursor { gaps: [u8], at: Size, slot: Int }

const no_more = 1 << 32

pub fn SlotSet.cursor(self) -> Cursor {
  (slot, at) = step(@gaps, 0, 0)
  Cursor { gaps: @gaps, at, slot }
}

// Visits the slots before `end` that are left, and returns whether there were any.
pub inline fn Cursor.visit_before(edit self, end: Int, visit: fn(Int)) -> Bool {
  require end <= no_more

  if @slot >= end { return false }
  gaps = @gaps
  var slot = @slot, at = @at
  while slot < end {
    visit(slot)
    (slot, at) = step(gaps, at, slot)
  }

  (@slot, @at) = (slot, at)
  true
}

// Returns the slot after this one, and where the gap after that is.
inline fn step(gaps: [u8], at: Size, slot: Int) -> (Int, Size) {
  gap = gaps.get(at) else return (no_more, at)
  if gap == long_gap { return (slot + gaps.load_le32(at + 1), at + 5) }
  (slot + gap, at + 1)
}

pub fn SlotSet.is_empty(self) -> Bool { @gaps.is_empty() }
