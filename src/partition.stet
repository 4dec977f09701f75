// Proposes an order for the functions, by recursive balanced partitioning.
//
// This is a heuristic. The order is proved to have each function once, and
// exact page counts decide whether it's used.

import parallel
import ./group { Group, Member }
import ./id_lists
import ./image { Id }
import ./pages { PageSize }
import ./savings { Costs, Side }
import ./split { Split }

// A smaller group takes too little time to be worth another thread.
const min_parallel_members = 512

// A run of the order. It's settled if every order of its functions would touch the same pages.
type Run = settled(List<Id>) | unsettled(Group, start: Int)

spec fn Run.ids(self) -> List<Id> {
  match self {
    :settled(ids) => ids
    :unsettled(group, _) => group.ids()
  }
}

// Whether these are some of those ids, with none twice.
spec fn are_among(ids: [Id], all: [Id]) -> Bool {
  id_lists.are_different(ids) and every id in ids { all.has(id) }
}

spec fn are_apart(a: [Id], b: [Id]) -> Bool {
  every id in a { not b.has(id) }
}

// The order begins with `first`, if there is one. The other functions that no weighted trace uses
// come last, in the order that they had.
pub fn propose(
  take traced: Group,
  function_count: Size,
  page_size: PageSize,
  first: Member?,
) -> List<Id> {
  proved require if first is some(chosen) { not traced.ids().has(chosen.id) }
  claim id_lists.has_each_once(result, function_count)
  claim if first is some(chosen) { result.first() == chosen.id }

  costs = Costs(traced)
  bytes = traced.members.sum(member => Int(member.size))
  var order = List<Id>()
  order.reserve_exact(function_count)
  var start: Int = image.code_start
  if first is some(chosen) {
    order.push(chosen.id)
    start += chosen.size
  }

  run: Run = if is_settled(traced.members.size, start, bytes, page_size) {
    :settled(traced.members.map(member => member.id))
  } else {
    :unsettled(traced, start)
  }

  arrange(run, page_size, costs, edit order)
  add_the_rest(edit order, function_count)
  order
}

fn add_the_rest(edit order: List<Id>, function_count: Size) {
  proved require id_lists.are_different(order)
  claim id_lists.has_each_once(order, function_count) and (old order).is_prefix_of(order)

  var is_placed = List.filled(function_count, false)
  for done, id in order {
    invariant every other, placed in is_placed {
      not placed or any k in 0..done { order[k] == other }
    }

    is_placed[id] = true
  }

  for id, placed in is_placed {
    invariant id_lists.are_different(order)
      and every other in order { other < function_count and (other < id or is_placed[other]) }

    if not placed { order.push(Id(id)) }
  }

  proof id_lists.as_many(order, function_count)
}

// Whether these are a single function, or lie in one page.
fn is_settled(member_count: Size, start: Int, bytes: Int, page_size: PageSize) -> Bool {
  member_count < 2 or (start ^ (start + bytes - 1)) < page_size
}

// Adds a run's functions to the order.
fn arrange(take run: Run, page_size: PageSize, costs: Costs, edit order: List<Id>) {
  claim (old order).is_prefix_of(order)
  claim if id_lists.are_different(run.ids()) { are_among(order[old order.size..], run.ids()) }

  match take run {
    :settled(ids) => order.extend(ids)
    :unsettled(group, start) => {
      is_large = group.members.size >= min_parallel_members
      (left, right) = halves(group, start, page_size, costs)
      if is_large {
        var first = left, second = right
        (_, later) = parallel.both_complete(
          () => arrange(replace(edit first, :settled([])), page_size, costs, edit order),
          () => {
            var ids = List<Id>()
            arrange(replace(edit second, :settled([])), page_size, costs, edit ids)
            ids
          },
        )

        order.extend(later)
      } else {
        arrange(left, page_size, costs, edit order)
        arrange(right, page_size, costs, edit order)
      }
    }
  }
}

// This takes the group, so that it's freed before its halves are divided in turn.
fn halves(take group: Group, start: Int, page_size: PageSize, costs: Costs) -> (Run, Run) {
  claim are_among(result.0.ids(), group.ids()) and are_among(result.1.ids(), group.ids())
  claim are_apart(result.0.ids(), result.1.ids())

  halved = Split.of(group, costs)
  middle = start + halved.bytes[0]
  both = if group.members.size >= min_parallel_members {
    parallel.both_complete(
      () => half(group, halved, 0, start, page_size),
      () => half(group, halved, 1, middle, page_size),
    )
  } else {
    (half(group, halved, 0, start, page_size), half(group, halved, 1, middle, page_size))
  }

  proof split.no_member_is_on_both_sides(halved)
  both
}

fn half(group: Group, halved: Split, side: Side, start: Int, page_size: PageSize) -> Run {
  claim id_lists.are_different(result.ids())
  claim every id in result.ids() {
    any member: u32 { halved.has(side, member) and group.ids().get(member) == id }
  }

  members = halved.members(side)
  if not is_settled(members.size, start, halved.bytes[side], page_size) {
    subgroup = halved.half(group, side, members)
    if not subgroup.bands.is_empty() { return :unsettled(subgroup, start) }
  }

  :settled(members.map(member => group.members[member].id))
}
