import random
import ./cases { Case, Recipe }
import ./plain/reorder as plain

test "any order is counted, and used or not, as in the plain version" (recipe: Recipe) {
  case = Case.drawn(recipe)
  var order = copy case.program.order, rng = random.new(recipe.seed)
  rng.shuffle(edit order[..min(each(2, 256), order.size)])
  before = pages.count(case.used, case.parts.slots, case.parts.starts, 64)
  outcome = adopt_if_better(case.parts, before, order, case.used, 64)
  expected = plain.adopt_if_better(case.program, order, case.launches, 64)
  expect outcome.before == expected.before and outcome.after == expected.after
  expect (outcome.placed?.order else case.program.order) == expected.program.order
}
