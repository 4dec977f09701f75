// Proposes an order for the functions, by recursive balanced partitioning.
//
// This is a heuristic, and nothing trusts it. Relinking checks that the order has each function
// once, and exact page counts decide whether it's used.
//
// This is the plain version of src/partition.stet, and only the tests run it.

import parallel
import ./group { Group }
import /src/image { Id, Image }
import /src/pages as fast { PageSize }
import ./split { Split }
import ./traces { Trace }

// A smaller group takes too little time to be worth another thread.
const min_parallel_members = 512

// The order begins with `first`, if there is one. The other functions that no weighted trace uses
// come last, in the order that they had.
pub fn propose(
  program: Image,
  launches: [Trace],
  page_size: PageSize,
  first: Id? = none,
) -> List<Id> {
  var order: List<Id> = if first is some(id) { [id] } else { [] }
  start = image.code_start + order.sum(id => program.functions[id].size())
  order.append(arrange(Group.of_traced(program.functions, launches, first), start, page_size))

  var is_placed = List.filled(program.functions.size, false)
  for id in order { is_placed[id] = true }
  order.append(program.order.filter(id => not is_placed[id]))
  order
}

// Orders a group that will begin at the address `start`.
fn arrange(take group: Group, start: Int, page_size: PageSize) -> List<Id> {
  // No order of the group would touch fewer pages than another.
  is_in_one_page = start / page_size == (start + group.bytes() - 1) / page_size
  if group.members.size < 2 or group.weights.is_empty() or is_in_one_page { return group.ids() }

  is_large = group.members.size >= min_parallel_members
  (first, second) = halves(group)
  middle = start + first.bytes()
  (before, after) = if is_large {
    parallel.both_complete(
      () => arrange(first, start, page_size),
      () => arrange(second, middle, page_size),
    )
  } else {
    (arrange(first, start, page_size), arrange(second, middle, page_size))
  }

  before + after
}

fn halves(take group: Group) -> (Group, Group) {
  split = Split.of(group)
  (split.half(group, :left), split.half(group, :right))
}
