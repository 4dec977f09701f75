import random
import ./cases { Case, Recipe }

// Empties both queues, taking turns at random, and compares them with plainly sorted sums.
fn expect_sorted_queues(group: Group, seed: Int) {
  var rng = random.new(seed), candidates = Candidates(group)
  for share_on_right in [0.0, 0.01, 0.5] {
    // Tenths make many sums that are equal but for their rounding.
    var pulls = List.filled(group.bands.size, [[0.0; 64]; 2])
    for edit both in pulls {
      for edit values in both {
        for edit value in values { value = F64(rng.below(7) - 4) / 10.0 }
      }
    }

    var sides = List.filled(group.members.size.ceil_div(tile_size), [u32(0); 2])
    var queues = [List<(F64, Int)>(), List<(F64, Int)>()]
    for member in 0..group.members.size {
      side = Int(rng.chance(share_on_right))
      sides[member / tile_size][side] |= u32(1) << (member % tile_size)
      var gain = 0.0
      for entry in group.entries_of(member) {
        for k in 0..64 {
          if (entry.bits() >> k) & 1 == 1 { gain += pulls[entry.band()][side][k] }
        }
      }

      queues[side].push((gain, member))
    }

    for edit queue in queues { queue.sort_by(pair => pair.0) }
    candidates.restart(group, sides, pulls)
    while not queues.all(queue => queue.is_empty()) {
      side = rng.below(2)
      (gain, member) = queues[side].pop() else {
        expect not candidates.first(side).exists()
        continue
      }

      expect candidates.first(side) == Candidate { gain: sortable(gain), member }
      candidates.remove_first(side, group, pulls)
    }
  }
}

test "members come in the order of their gains, exactly as a plain sum rounds them" (
  recipe: Recipe,
) {
  case = Case.drawn(recipe)
  group = Group.of_traced(case.parts, case.used)
  if not group.members.is_empty() { expect_sorted_queues(group, recipe.seed) }
}

test "bounds don't change the order in a large group" {
  case = Case.sample(8000, 100, 3)
  group = Group.of_traced(case.parts, case.used)
  expect group.members.size > min_tiles_for_bounds * tile_size
  expect_sorted_queues(group, each(1, 2))
}

test "gains keep their order as Ints" {
  expect [-1e300, -1.0, -1e-300, 0.0, 1e-300, 1.0, 1e300].map(gain => sortable(gain)).is_sorted()
}
