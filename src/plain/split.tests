import ./group { Neighbors }
import /src/image { Function, Id }
import ./traces { Trace }

data Drawn { words: u8, used_by: [Bool; 4] }

// The members are in the order given. The first trace uses them all, so that none is left out.
fn group_of(drawn: [Drawn], weights: [u8; 4]) -> Group {
  functions = drawn.map(one => Function { name: "f", start: 24, end: 28 + 4 * u32(one.words) })
  ids = List.filled_by(drawn.size, id => Id(id))
  var launches = [Trace { name: "all", weight: 1, functions: ids }].list()
  for index, weight in weights {
    used = ids.filter(id => drawn[id].used_by[index])
    launches.push(Trace { name: "some", weight: Int(weight), functions: used })
  }

  sorted = Group.of_traced(functions, launches)
  members = ids.map(id => sorted.ids().find(id) else panic("every function is traced"))
  sorted.subgroup(members, List.filled_by(sorted.weights.size, trace => trace))
}

// Works out the cost from the sides alone.
fn Split.cost(self, group: Group) -> F64 {
  var cost = 0.0
  for trace, weight in group.weights {
    var counts = [0.0, 0.0]
    for member, side in @sides {
      if group.traces_of(member).has(u32(trace)) { counts[Int(side)] += 1.0 }
    }

    cost += weight * (counts[0].sqrt() + counts[1].sqrt())
  }

  cost
}

test "swapping untangles two launches whose functions are mixed" {
  pattern = "aababbaabbabaabb"
  drawn = pattern.bytes.map(c => Drawn { words: 9, used_by: [c == 'a', c == 'b', false, false] })
  group = group_of(drawn, [5, 5, 0, 0])
  split = Split.of(group)
  halves = Side.all.map(side => split.half(group, side))
  expect halves.map(half => half.ids().map(id => pattern[id])).sorted()
    == [copy "aaaaaaaa".bytes, copy "bbbbbbbb".bytes]
  expect halves.all(half => half.weights.is_empty())
}

test "the heavier trace is the one that's kept together" {
  // The light traces like the cut where it starts, and the heavy ones have to undo it. They start
  // 9 to 7, since at an exact tie no single move looks better than another.
  pattern = "aababbaabbabaababbabaabbaababbab"
  drawn = List.filled_by(32, id => {
    Drawn { words: 9, used_by: [id < 16, id >= 16, pattern[id] == 'a', pattern[id] == 'b'] }
  })

  group = group_of(drawn, [1, 1, 50, 50])
  expect Split.of(group).half(group, :left).ids().map(id => pattern[id]) == "a".repeat(16).bytes

  reweighted = group_of(drawn, [50, 50, 1, 1])
  expect Split.of(reweighted).half(reweighted, :left).ids() == group.ids()[..16]
}

test "a half goes beside the neighbor that its traces use" {
  drawn = List.filled_by(4, id => Drawn { words: 9, used_by: [id < 2, id >= 2, id == 1, false] })
  var group = group_of(drawn, [7, 6, 5, 0])
  expect Split.of(group).half(group, :left).ids() == [0, 1]

  group.neighbors[0].after = 0.5
  expect Split.of(group).half(group, :left).ids() == [2, 3]
}

test "a half learns how much of the other half each trace uses" {
  drawn = List.filled_by(8, id => {
    Drawn { words: 9, used_by: [id < 4, id >= 4, 2 <= id <= 4, false] }
  })

  group = group_of(drawn, [50, 50, 1, 0])
  split = Split.of(group)
  expect split.half(group, :left).neighbors == [Neighbors { after: 0.25 }]
  expect split.half(group, :right).neighbors == [Neighbors { before: 0.5 }]
}

test "a split has every member once, is balanced, and costs no more than it began with" (
  first: [Drawn; 2],
  more: List<Drawn>,
  weights: [u8; 4],
) {
  group = group_of(first + more, weights)
  split = Split.of(group)
  (left, right) = (split.half(group, :left), split.half(group, :right))
  expect (left.ids() + right.ids()).sorted() == group.ids()
  expect left.bytes() > 0 and right.bytes() > 0

  largest = group.members.map(member => Int(member.size)).max() else 0
  expect (left.bytes() - right.bytes()).abs() <= max(group.bytes() / 8, 2 * largest)
  expect split.cost(group) <= Split.in_the_middle(group).cost(group) + 1e-9
}
