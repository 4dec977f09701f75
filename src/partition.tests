import random
import ./cases { Case, Recipe }
import ./image { Symbol }
import ./plain/partition as plain

fn expect_plain_order(case: Case, page_size: PageSize, first: Id? = none) {
  traced = Group.of_traced(case.parts, case.used, left_out: first)
  chosen = first.map(id => Member { id, size: case.parts.size_of(id) })
  expect propose(traced, case.parts.count(), page_size, chosen)
    == plain.propose(case.program, case.launches, page_size, first)
}

test "the order is the plain version's" (recipe: Recipe) {
  case = Case.drawn(recipe)
  for page_size in [4, 256] { expect_plain_order(case, page_size) }
}

test "the order is the plain version's if any function is put first" (recipe: Recipe, number: u8) {
  case = Case.drawn(recipe)
  for page_size in [4, 256] {
    expect_plain_order(case, page_size, Id(Int(number) % case.parts.count()))
  }
}

test "the order is the plain version's for an app that's large enough for bounds and threads" {
  set_time_limit(120s)
  expect_plain_order(Case.sample(8000, each(8, 150), 3), 4096)
}

test "the order is the plain version's for a group that's too large to keep its words" {
  set_time_limit(120s)
  var rng = random.new(1), text = ""
  symbols = List.filled_by(34_000, id => Symbol { name: "f{id}", size: u32(4 + 4 * rng.below(3)) })

  // Each weight has a band of its own, which a few large traces share with many empty ones.
  for number in 0..4 * 64 {
    text.add("trace t {1 + number / 64}\n")
    if number % 16 != 0 { continue }
    for symbol in symbols {
      if rng.chance(0.35) { text.add("{symbol.name}\n") }
    }
  }

  expect_plain_order(Case.of(cases.blank_image(symbols), text), 1 << 17)
}
