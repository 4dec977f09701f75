import ./cases { Case, Recipe }
import ./plain/partition as plain

fn expect_plain_order(case: Case, page_size: PageSize) {
  expect propose(Group.of_traced(case.parts, case.used), case.parts.count(), page_size)
    == plain.propose(case.program, case.launches, page_size)
}

test "the order is the plain version's" (recipe: Recipe) {
  case = Case.drawn(recipe)
  for page_size in [4, 256] { expect_plain_order(case, page_size) }
}

test "the order is the plain version's for an app that's large enough for bounds and threads" {
  set_time_limit(120s)
  expect_plain_order(Case.sample(8000, each(8, 150), 3), 4096)
}
