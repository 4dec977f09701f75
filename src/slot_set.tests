fn visit_before(edit cursor: Cursor, end: Int, visit: fn(Int)) {
  while cursor.slot < end {
    visit(cursor.slot)
    cursor.advance()
  }
}

test "a set has the slots that it was given, in order" (drawn: List<List<u16>>, cut: u16) {
  // The larger count makes the packer sort, and the smaller makes it mark.
  slot_count = each(600, 1 << 16)
  var packer = Packer(slot_count)
  for numbers in drawn {
    var slots = numbers.map(number => Slot(Int(number) % slot_count)), visited = List<Slot>()
    expected = Set.of(slots).keys().sorted()
    set = packer.pack(edit slots)
    var cursor = set.cursor()
    had_any = cursor.slot < cut
    visit_before(edit cursor, cut, slot => visited.push_unique(Slot(slot)))
    expect visited == expected.filter(slot => slot < cut) and had_any == not visited.is_empty()
    visit_before(edit cursor, slot_count, slot => visited.push_unique(Slot(slot)))
    expect visited == expected and slots.is_empty()
  }
}

test "full words, and gaps on both sides of the longest that fits in a byte" {
  expected = List.filled_by(130, slot => Slot(slot)) + [129 + 254, 383 + 255, 638 + 256]
  var slots = expected.reversed(), packer = Packer(895), visited = List<Slot>()
  set = packer.pack(edit slots)
  var cursor = set.cursor()
  visit_before(edit cursor, 895, slot => visited.push(Slot(slot)))
  expect visited == expected
}
