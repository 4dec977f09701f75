import ./cases { Case, Recipe }
import ./plain/pages as plain

fn expect_plain_counts(case: Case, page_size: PageSize) {
  expect count(case.used, case.parts.slots, case.parts.starts, page_size)
    == plain.count(case.program, case.launches, page_size)
}

test "the counts are the plain counter's" (recipe: Recipe) {
  case = Case.drawn(recipe)
  for page_size in [4, 32, 256, 1 << 30] { expect_plain_counts(case, page_size) }
}

test "the counts are the plain counter's for an app with several blocks of slots" {
  expect_plain_counts(Case.sample(9000, 70, 1), 4096)
}
