import random
import ./cases { Case, Recipe }
import ./plain/group as plain

fn Group.traces_of(self, member: Size) -> List<u32> {
  var traces = List<u32>()
  for entry in @entries_of(member) {
    expect entry.owner == member and entry.bits != 0
    for k in 0..64 {
      if (entry.bits >> k) & 1 == 1 { traces.push(entry.band * 64 + u32(k)) }
    }
  }

  traces
}

fn expect_same(group: Group, expected: plain.Group) {
  expect group.members.map(member => (member.id, member.size))
    == expected.members.map(member => (member.id, member.size))
  expect List.filled_by(group.trace_count(), trace => group.weights[trace / 64][trace % 64])
    == expected.weights
  expect group.totals == bands.tally(group.entries, group.weights.size)
  for member in 0..group.members.size {
    expect group.traces_of(member) == expected.traces_of(member)
  }
}

test "the traced functions, and any subgroup of them, are the plain version's" (recipe: Recipe) {
  case = Case.drawn(recipe)
  group = Group.of_traced(case.parts, case.used)
  expected = plain.Group.of_traced(case.program.functions, case.launches)
  expect_same(group, expected)

  var rng = random.new(recipe.seed)
  for share in [0.02, 0.5] {
    members = List.filled_by(group.members.size, member => member).filter(_ => rng.chance(share))
    counts =
      bands.tally(members.flat_map(member => copy group.entries_of(member)), group.weights.size)
    kept = List
      .filled_by(group.trace_count(), trace => trace)
      .filter(trace => 0 < counts[trace / 64][trace % 64] < members.size)
    subgroup = group.subgroup(members.map(member => u32(member)), counts, trace => Neighbors {
      before: F64(trace),
    })

    expect_same(subgroup, expected.subgroup(members, kept))
    expect subgroup.neighbors.map(neighbors => neighbors.before) == kept.map(trace => F64(trace))
  }
}

test "an app that's sorted in several parts is sorted as the plain version sorts it" {
  case = Case.sample(6000, 140, 2)
  expect_same(
    Group.of_traced(case.parts, case.used),
    plain.Group.of_traced(case.program.functions, case.launches),
  )
}
