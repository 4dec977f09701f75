// A group of functions that's waiting to be ordered, and the traces that use them.
//
// A group numbers its own members and traces from 0, and keeps only the traces that tell its
// members apart. So its tables shrink with each halving, and soon fit in the processor's cache.
//
// This is the plain version of src/group.stet, and only the tests run it.

import /src/image { Function, Id }
import ./traces { Trace }

pub data Member { id: Id, size: u32 }

// The share of the functions that a trace uses, in the groups just before and after this one.
pub data Neighbors { before: F64 = 0.0, after: F64 = 0.0 }

pub type Group {
  pub readonly members: List<Member> = [],
  pub readonly weights: List<F64> = [],  // One for each trace.
  pub neighbors: List<Neighbors> = [],   // The same.

  // The traces that use member m are uses[bounds[m]..bounds[m + 1]].
  uses: List<u32> = [],
  bounds: List<Size> = [0],
}

// Returns the functions that are used by a trace with any weight, apart from `left_out`. They're
// sorted by which traces use them, heaviest first, which is a much better start for swapping than
// the image's order.
pub fn Group.of_traced(functions: [Function], launches: [Trace], left_out: Id? = none) -> Group {
  var heaviest_first = List.filled_by(launches.size, index => index)
  heaviest_first.retain(index => launches[index].weight > 0)
  heaviest_first.sort_by(index => -launches[index].weight)

  var users = List.filled(functions.size, List<u32>())
  for trace, index in heaviest_first {
    for id in launches[index].functions { users[id].push(u32(trace)) }
  }

  var traced = List.filled_by(functions.size, id => Id(id))
  traced.retain(id => not users[id].is_empty() and id != left_out)
  traced.sort_with((a, b) => users[a] < users[b])

  var group = Group {
    weights: heaviest_first.map(index => F64(launches[index].weight)),
    neighbors: heaviest_first.map(_ => Neighbors {}),
  }

  for id in traced {
    group.members.push(Member { id, size: u32(functions[id].size()) })
    group.uses.extend(users[id])
    group.bounds.push(group.uses.size)
  }

  group
}

pub fn Group.traces_of(self, member: Int) -> [u32] { @uses[@bounds[member]..@bounds[member + 1]] }

pub fn Group.ids(self) -> List<Id> { @members.map(member => member.id) }

pub fn Group.bytes(self) -> Int { @members.sum(member => Int(member.size)) }

// Returns the group of just these members and these traces, in the order that they're given.
pub fn Group.subgroup(self, members: [Int], kept_traces: [Int]) -> Group {
  var renumbered = List<u32?>.filled(@weights.size, none)
  for number, trace in kept_traces { renumbered[trace] = u32(number) }

  var group = Group {
    weights: kept_traces.map(trace => @weights[trace]),
    neighbors: kept_traces.map(trace => @neighbors[trace]),
  }

  for member in members {
    group.members.push(@members[member])
    for trace in @traces_of(member) {
      if renumbered[trace] is some(number) { group.uses.push(number) }
    }

    group.bounds.push(group.uses.size)
  }

  group
}
