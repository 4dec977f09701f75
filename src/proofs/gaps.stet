// Which slots a row of gaps stands for, and why writing one more gap adds just one slot.

part of slot_set

// The first gap and how many bytes it takes, if it's all there.
spec fn first_gap(gaps: [u8]) -> (Int, Int)? {
  first = gaps.first() else return none
  if first != long_gap { return (Int(first), 1) }
  if gaps.size >= 5 { (Int(gaps.load_le32(1)), 5) } else { none }
}

// Whether following the gaps from `start` lands on the slot.
spec fn reaches(gaps: [u8], start: Int, slot: Int) -> Bool {
  decreases gaps.size
  claim if result { slot >= start }

  (gap, size) = first_gap(gaps) else return false
  start + gap == slot or reaches(gaps[size..], start + gap, slot)
}

// Whether the gaps are all whole, and lead from `start` to `last`.
spec fn ends_at(gaps: [u8], start: Int, last: Int) -> Bool {
  decreases gaps.size

  (gap, size) = first_gap(gaps) else return gaps.is_empty() and start == last
  ends_at(gaps[size..], start + gap, last)
}

proof fn gaps_join(gaps: [u8], start: Int, last: Int, more: [u8], slot: Int) {
  require ends_at(gaps, start, last), first_gap(more) == (slot - last, more.size)
  decreases gaps.size
  claim ends_at(gaps + more, start, slot)
  claim every other: Slot {
    reaches(gaps + more, start, other) == (other == slot or reaches(gaps, start, other))
  }

  if first_gap(gaps) is some((gap, size)) { gaps_join(gaps[size..], start + gap, last, more, slot) }
}

proof fn one_more_gap(before: [u8], after: [u8], last: Int, slot: Int) {
  require ends_at(before, 0, last), before.size < after.size, after[..before.size] == before
  require first_gap(after[before.size..]) == (slot - last, after.size - before.size)
  claim ends_at(after, 0, slot)
  claim every other: Slot {
    reaches(after, 0, other) == (other == slot or reaches(before, 0, other))
  }

  gaps_join(before, 0, last, after[before.size..], slot)
}

spec fn is_marked(marks: [u64], slot: Slot) -> Bool {
  slot / 64 < marks.size and has_bit(marks[slot / 64], slot % 64)
}

// Whether the first `size` gaps have the earlier ones' slots, and a mark's up to the bit `latest`.
spec fn has_written(
  earlier: [u8],
  gaps: [u8],
  size: Size,
  first: Int,
  mark: u64,
  latest: Int,
) -> Bool {
  size <= gaps.size and ends_at(gaps[..size], 0, first + latest) and every slot: Slot {
    reaches(gaps[..size], 0, slot)
      == (reaches(earlier, 0, slot) or (slot - first <= latest and has_bit(mark, slot - first)))
  }
}

// Whether `rest` is the bits of the mark that come after one of them.
spec fn is_rest(mark: u64, latest: Int, rest: u64) -> Bool {
  has_bit(mark, latest)
    and every k in 0..64 { has_bit(rest, k) == (k > latest and has_bit(mark, k)) }
}

proof fn highest_bit(mark: u64) {
  require mark != 0
  claim has_bit(mark, mark.bit_width() - 1)
  claim every k in mark.bit_width()..64 { not has_bit(mark, k) }
}
