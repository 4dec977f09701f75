// Proposes an order, and decides whether it's used.

import parallel
import ./group { Group, Member }
import ./id_lists
import ./image { Id }
import ./layout { Layout }
import ./names { Slot }
import ./pages { Counts, PageSize }
import ./partition
import ./placement { Placement }
import ./relinking
import ./traces { Trace }
import ./usage { Usage }

// With no placement, the original is kept, and `after` counts its pages too.
pub data Outcome { placed: Placement?, before: Counts, after: Counts }

// Whether both counts are exact, and the original is kept unless the weighted total goes down.
pub spec fn Outcome.is_right(self, parts: Layout, traces: [Trace], page_size: Int) -> Bool {
  pages.are_exact(@before, traces, parts.slots, parts.starts, page_size) and match @placed {
    none => @after == @before
    some(placed) => placed.old_starts == parts.starts
      and pages.are_exact(@after, traces, slots_in(placed.order, parts), placed.starts, page_size)
      and @after.weighted_total < @before.weighted_total
  }
}

spec fn Outcome.uses_if_better(
  self,
  order: [Id],
  parts: Layout,
  traces: [Trace],
  page_size: Int,
) -> Bool {
  total = pages.weighted_total(
    traces,
    slots_in(order, parts),
    relinking.moved_starts(parts.starts, order),
    page_size,
  )
  total >= @before.weighted_total or (@placed is some(placed) and placed.order == order)
}

pub spec fn slots_in(order: [Id], parts: Layout) -> List<Slot> {
  order.map(id => parts.slots.get(id) else 0)
}

pub fn choose(parts: Layout, used: Usage, page_size: PageSize, first: Id?) -> Outcome {
  claim result.is_right(parts, used.traces, page_size)

  claim if first is some(id) and result.placed is some(placed) { placed.order.first() == id }

  // A proposed order that lowers the weighted total is always used.
  claim any propose(_, _, _, _) returned proposal {
    result.uses_if_better(proposal.0, parts, used.traces, page_size)
  }

  (order, before) = propose(parts, used, page_size, first)
  adopt_if_better(parts, before, order, used, page_size)
}

// Also returns the original's counts, since the first halving leaves most cores idle.
fn propose(parts: Layout, used: Usage, page_size: PageSize, first: Id?) -> (List<Id>, Counts) {
  claim id_lists.has_each_once(result.0, parts.count())
  claim if first is some(id) { result.0.first() == id }
  claim pages.are_exact(result.1, used.traces, parts.slots, parts.starts, page_size)

  var traced: Group? = Group.of_traced(parts, used, left_out: first)
  chosen = first.map(id => Member { id, size: parts.size_of(id) })
  parallel.both_complete(
    () => partition.propose(
      traced.take() else panic("this runs once"),
      parts.count(),
      page_size,
      chosen,
    ),
    () => pages.count(used, parts.slots, parts.starts, page_size),
  )
}

fn adopt_if_better(
  parts: Layout,
  before: Counts,
  take order: List<Id>,
  used: Usage,
  page_size: PageSize,
) -> Outcome {
  proved require id_lists.has_each_once(order, parts.count())
  proved require pages.are_exact(before, used.traces, parts.slots, parts.starts, page_size)
  claim result.is_right(parts, used.traces, page_size)
  claim result.uses_if_better(order, parts, used.traces, page_size)
  claim if result.placed is some(placed) { placed.order == order }

  placed = Placement(parts, order)
  slots = parallel.map(placed.order, id => parts.slots[id])
  after = pages.count(used, slots, placed.starts, page_size)
  if after.weighted_total < before.weighted_total {
    Outcome { placed, before, after }
  } else {
    Outcome { placed: none, before, after: before }
  }
}
