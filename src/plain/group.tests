// The functions' sizes are 4, 8, 12, 16 and 20.
fn small_group() -> Group {
  functions = List.filled_by(5, id => Function { name: "f{id}", start: 24, end: u32(28 + 4 * id) })
  launches = [
    Trace { name: "light", weight: 1, functions: [0, 3] },
    Trace { name: "ignored", weight: 0, functions: [1, 3] },
    Trace { name: "heavy", weight: 9, functions: [4, 3] },
  ]

  Group.of_traced(functions, launches)
}

fn Group.all_uses(self) -> List<List<u32>> {
  List.filled_by(@members.size, member => copy @traces_of(member))
}

test "a group has the functions of traces that have weight, sorted by which use them" {
  group = small_group()
  expect group.ids() == [4, 3, 0] and group.bytes() == 40
  expect group.weights == [9.0, 1.0]
  expect group.all_uses() == [[0], [0, 1], [1]]
}

test "a subgroup numbers its traces again" {
  group = small_group().subgroup([0, 1], [1])
  expect group.ids() == [4, 3] and group.weights == [1.0]
  expect group.all_uses() == [[], [0]]
}
