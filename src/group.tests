import random
import ./cases { Case, Recipe }
import ./plain/group as plain

// The band and the bit of each live trace, in order.
fn Group.live_traces(self) -> List<(Int, Int)> {
  var traces = List<(Int, Int)>()
  for index, band in @bands {
    for k in 0..64 {
      if (band.live >> k) & 1 == 1 { traces.push((index, k)) }
    }
  }

  traces
}

fn expect_same(group: Group, expected: plain.Group) {
  live = group.live_traces()
  expect group.members.map(member => (member.id, member.size))
    == expected.members.map(member => (member.id, member.size))
  expect live.map(((band, k)) => group.bands[band].weights[k]) == expected.weights
  expect group.bands.map(band => band.totals) == bands.tally(group.entries, group.bands.size)
  for member in 0..group.members.size {
    var entries = List<Entry>()
    for trace in expected.traces_of(member) {
      (band, k) = live[trace]
      had = if entries.last()?.band() == band { entries.pop()?.bits() else 0 } else { 0 }
      entries.push(Entry(had | (u64(1) << k), band, member))
    }

    expect group.entries_of(member) == entries
  }
}

test "the traced functions, and any subgroup of them, are the plain version's" (recipe: Recipe) {
  case = Case.drawn(recipe)
  group = Group.of_traced(case.parts, case.used)
  expected = plain.Group.of_traced(case.program.functions, case.launches)
  expect_same(group, expected)

  var rng = random.new(recipe.seed)
  for share in [0.02, 0.5] {
    members = List.filled_by(group.members.size, member => member).filter(_ => rng.chance(share))
    if members.size == group.members.size { continue }
    counts =
      bands.tally(members.flat_map(member => copy group.entries_of(member)), group.bands.size)
    kept = List
      .filled_by(expected.weights.size, trace => trace)
      .filter(trace => 0 < counts[trace / 64][trace % 64] < members.size)
    subgroup = group.subgroup(members.map(member => u32(member)), counts, 1)
    expect_same(subgroup, expected.subgroup(members, kept))
    for number, (band, k) in subgroup.live_traces() {
      trace = kept[number]
      others = group.bands[trace / 64].totals[trace % 64] - counts[trace / 64][trace % 64]
      expect subgroup.bands[band].shares[0][k] == 0.0
      expect subgroup.bands[band].shares[1][k]
        == F64(others) / F64(group.members.size - members.size)
    }
  }
}

test "an app that's sorted in several parts is sorted as the plain version sorts it" {
  case = Case.sample(6000, 140, 2)
  expect_same(
    Group.of_traced(case.parts, case.used),
    plain.Group.of_traced(case.program.functions, case.launches),
  )
}
