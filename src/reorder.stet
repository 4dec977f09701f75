// Proposes an order, and decides whether it's used.

import parallel
import ./group { Group }
import ./image { Id }
import ./layout { Layout }
import ./pages { Counts, PageSize }
import ./partition
import ./placement { Placement }
import ./usage { Usage }

// With no placement, the original is kept, and `after` counts its pages too.
pub data Outcome { placed: Placement?, before: Counts, after: Counts }

pub fn choose(parts: Layout, used: Usage, page_size: PageSize) -> Outcome {
  var traced: Group? = Group.of_traced(parts, used)

  // The first halving leaves most cores idle, so that's when the original's pages are counted.
  (order, before) = parallel.both_complete(
    () => partition.propose(traced.take() else panic("this runs once"), parts.count(), page_size),
    () => pages.count(used, parts.slots, parts.starts, page_size),
  )

  adopt_if_better(parts, before, order, used, page_size)
}

fn adopt_if_better(
  parts: Layout,
  before: Counts,
  take order: List<Id>,
  used: Usage,
  page_size: PageSize,
) -> Outcome {
  // The original is kept unless the weighted total goes down.
  claim if result.placed is none {
    result.after == result.before
  } else {
    result.after.weighted_total < result.before.weighted_total
  }

  placed = Placement(parts, order)
  after =
    pages.count(used, parallel.map(placed.order, id => parts.slots[id]), placed.starts, page_size)
  if after.weighted_total < before.weighted_total {
    Outcome { placed, before, after }
  } else {
    Outcome { placed: none, before, after: before }
  }
}
