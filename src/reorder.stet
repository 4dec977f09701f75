// Decides whether a proposed order is used.

import ./image { Id }
import ./layout { Layout }
import ./pages { Counts, PageSize }
import ./placement { Placement }
import ./usage { Usage }

// With no placement, the original is kept, and `after` counts its pages too.
pub data Outcome { placed: Placement?, before: Counts, after: Counts }

pub fn adopt_if_better(
  parts: Layout,
  take order: List<Id>,
  used: Usage,
  page_size: PageSize,
) -> Outcome {
  // The original is kept unless the weighted total goes down.
  tested claim if result.placed is none {
    result.after == result.before
  } else {
    result.after.weighted_total < result.before.weighted_total
  }

  before = pages.count(used, parts.slots, parts.starts, page_size)
  placed = Placement(parts, order)
  after = pages.count(used, placed.order.map(id => parts.slots[id]), placed.starts, page_size)
  if after.weighted_total < before.weighted_total {
    Outcome { placed, before, after }
  } else {
    Outcome { placed: none, before, after: before }
  }
}
