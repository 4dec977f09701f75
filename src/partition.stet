// Proposes an order for the functions, by recursive balanced partitioning.
//
// This is a heuristic, and nothing trusts it. The order is checked to have each function once, and
// exact page counts decide whether it's used.

import parallel
import ./group { Group }
import ./image { Id }
import ./pages { PageSize }
import ./savings { Costs, Side }
import ./split { Split }

// A smaller group takes too little time to be worth another thread.
const min_parallel_members = 512

// A run of the order. It's settled if every order of its functions would touch the same pages.
type Run = settled(List<Id>) | unsettled(Group, start: Int)

// The functions that no weighted trace uses come last, in the order that they had.
pub fn propose(take traced: Group, function_count: Size, page_size: PageSize) -> List<Id> {
  costs = Costs(traced)
  bytes = traced.members.sum(member => Int(member.size))
  var order = List<Id>()
  order.reserve_exact(function_count)
  if is_settled(traced.members.size, image.code_start, bytes, page_size) {
    for member in traced.members { order.push(member.id) }
  } else {
    arrange(:unsettled(traced, image.code_start), page_size, costs, edit order)
  }

  var is_placed = List.filled(function_count, false)
  for id in order { is_placed[id] = true }
  for id, placed in is_placed {
    if not placed { order.push(Id(id)) }
  }

  order
}

// Whether these are a single function, or lie in one page.
fn is_settled(member_count: Size, start: Int, bytes: Int, page_size: PageSize) -> Bool {
  member_count < 2 or (start ^ (start + bytes - 1)) < page_size
}

// Adds a run's functions to the order.
fn arrange(take run: Run, page_size: PageSize, costs: Costs, edit order: List<Id>) {
  match take run {
    :settled(ids) => order.extend(ids)
    :unsettled(group, start) => {
      is_large = group.members.size >= min_parallel_members
      (left, right) = halves(group, start, page_size, costs)
      if is_large {
        var first = left, second = right
        (_, later) = parallel.both_complete(
          () => arrange(replace(edit first, :settled([])), page_size, costs, edit order),
          () => {
            var ids = List<Id>()
            arrange(replace(edit second, :settled([])), page_size, costs, edit ids)
            ids
          },
        )

        order.extend(later)
      } else {
        arrange(left, page_size, costs, edit order)
        arrange(right, page_size, costs, edit order)
      }
    }
  }
}

// This takes the group, so that it's freed before its halves are divided in turn.
fn halves(take group: Group, start: Int, page_size: PageSize, costs: Costs) -> (Run, Run) {
  halved = Split.of(group, costs)
  middle = start + halved.bytes[0]
  if group.members.size >= min_parallel_members {
    parallel.both_complete(
      () => half(group, halved, 0, start, page_size),
      () => half(group, halved, 1, middle, page_size),
    )
  } else {
    (half(group, halved, 0, start, page_size), half(group, halved, 1, middle, page_size))
  }
}

fn half(group: Group, halved: Split, side: Side, start: Int, page_size: PageSize) -> Run {
  members = halved.members(side)
  if not is_settled(members.size, start, halved.bytes[side], page_size) {
    subgroup = halved.half(group, side, members)
    if not subgroup.bands.is_empty() { return :unsettled(subgroup, start) }
  }

  :settled(members.map(member => group.members[member].id))
}
