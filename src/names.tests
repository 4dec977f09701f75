fn index_of(all: [Text]) -> (Names, List<Slot>) { index(all.map(name => name.bytes)) }

// Looks up each line as a reader of traces does.
fn Names.find_each(self, lines: [Text], ending: Str) -> List<Slot?> {
  text = concat([lines.map(line => line + ending).join(""), "\n".repeat(line_bounds.margin)])
  var bounds = List<Size>(), slots = List.filled(lines.size, Slot(0)), misses = List<Size>()
  line_bounds.find(text, text.size - line_bounds.margin, edit bounds)
  @find_lines(text, bounds, edit slots, edit misses)
  expect misses.all(line => @find(lines[line]) is none or @strays.has(lines[line].bytes))
  List.filled_by(lines.size, line => if misses.has(line) {
    @find(lines[line])
  } else {
    slots[line]
  })
}

test "each name has its own slot, and nothing else has one" (drawn: List<(u8, u8)>) {
  all = Set.of(drawn.map(((size, number)) => "{"n".repeat(Int(size) % 80)}{number}")).keys()
  (names, slots) = index_of(all)
  expect Set.of(slots).size == all.size and slots.all(slot => slot < names.slot_count())

  var lines = all + [""]
  for name in all {
    lines.extend(["{name}\u{0}", "{name}0", name[1..], "m{name[1..]}", " {name}"])
  }

  expected = lines.map(line => all.find(line).map(id => slots[id]))
  expect lines.map(line => names.find(line)) == expected
  expect names.find_each(lines, each("\n", "\r\n")) == expected
}

test "a table of several shards has few strays" {
  all = List.filled_by(20_000, id => "{"module.".repeat(id % 7)}f{id}")
  (names, slots) = index_of(all)
  expect names.hashed.dimensions.shards() > 1 and names.strays.size < 100
  expect Set.of(slots).size == all.size
  for id, found in names.find_each(all, "\n") { expect found == slots[id] }
}

test "names that have the same hash are still told apart" {
  // These bytes cancel half of a salt, so the next four don't affect the hash.
  prefix = (salts[0] ^ line_feeds).le_bytes()[..4].list()
  all = List.filled_by(50, id => concat([prefix, "{id}"]))
  (names, slots) = index(all.map(name => name[..]))
  expect names.strays.size == all.size and Set.of(slots).size == all.size
  for id, name in all { expect names.find(name) == slots[id] }
  expect names.find(concat([prefix, "50"])) is none
}

test "a repeated name is refused" {
  name = "f".repeat(each(1, 32, 33, 100))
  expect index_of(["a", name, "b", name]) fails Repeated {}
}
