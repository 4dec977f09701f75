// Divides a group into two halves of about the same number of bytes, and swaps functions between
// them so that those used together are on the same side.
//
// Pages can't be counted until the whole order is known, so a split has a cost that stands in for
// them. A trace that uses l functions on the left and r on the right costs its weight times
// sqrt(l) + sqrt(r), which is least when they're all on one side. On the sample apps, that gives
// slightly fewer pages than the usual cost, l log l + r log r.
//
// This is the plain version of src/split.stet, and only the tests run it.

import ./group { Group }

// The sample apps gain nothing from more rounds than this, or from more patience.
const max_rounds = 10
const patience = 16

// A half may be off by a sixteenth of the group, so that it needn't cut through a close cluster.
const slack_divisor = 16

pub table Side | other: Side {
  left         | :right
  right        | :left
}

pub type Split {
  sides: List<Side>,       // One for each member.
  counts: List<[u32; 2]>,  // For each trace, how many of its functions are on each side.
  bytes: [Int; 2],         // The size of each side.
  limit: Int,              // The most bytes that a side of a balanced split may have.
}

data Candidate { member: Int, gain: F64 }

// Neither half is empty.
pub fn Split.of(group: Group) -> Split {
  require group.members.size >= 2

  var split = Split.in_the_middle(group)
  steps = cost_steps(group.members.size)
  for _ in 0..max_rounds {
    if not split.improve(group, steps) { break }
  }

  if split.is_backward(group) { split.turn_around() }
  split
}

// Returns the members on one side, without the traces that use all of them or none.
pub fn Split.half(self, group: Group, side: Side) -> Group {
  var members = List<Int>(), kept_traces = List<Int>()
  for member, its_side in @sides {
    if its_side == side { members.push(member) }
  }

  for trace, count in @counts {
    if 0 < count[Int(side)] < members.size { kept_traces.push(trace) }
  }

  // The other half becomes a neighbor.
  var half = group.subgroup(members, kept_traces)
  other_size = @sides.size - members.size
  for number, trace in kept_traces {
    share = F64(@counts[trace][Int(side.other)]) / F64(other_size)
    match side {
      :left => half.neighbors[number].after = share
      :right => half.neighbors[number].before = share
    }
  }

  half
}

// Whether each half is more like the neighbor on the far side. The cost is the same either way
// round, but a half shares a page with its neighbor.
fn Split.is_backward(self, group: Group) -> Bool {
  left_size = @sides.count(side => side is :left)
  right_size = @sides.size - left_size
  var agreement = 0.0
  for trace, count in @counts {
    lean = F64(count[0]) / F64(left_size) - F64(count[1]) / F64(right_size)
    pull = group.neighbors[trace].before - group.neighbors[trace].after
    agreement += group.weights[trace] * lean * pull
  }

  agreement < 0.0
}

fn Split.turn_around(edit self) {
  for edit side in @sides { side = side.other }
  for edit count in @counts { count.reverse() }
  @bytes.reverse()
}

// Cuts the group between the two members that are nearest to its middle byte.
fn Split.in_the_middle(group: Group) -> Split {
  total = group.bytes()
  var left = Int(group.members[0].size), cut = 1
  while cut < group.members.size - 1 and 2 * left + group.members[cut].size < total {
    left += group.members[cut].size
    cut += 1
  }

  sides =
    List.filled_by(group.members.size, member => if member < cut { Side.left } else { :right })
  var counts = List.filled(group.weights.size, [u32(0); 2])
  for member, side in sides {
    for trace in group.traces_of(member) { counts[trace][Int(side)] += 1 }
  }

  // A small group needs room to move a typical function, and a huge function may leave no even cut.
  slack = total / min(slack_divisor, group.members.size)
  limit = max(min(total / 2 + slack, total - 1), max(left, total - left))
  Split { sides, counts, bytes: [left, total - left], limit }
}

// steps[n] is what a side's cost rises by, for a weight of 1, as a trace's count there passes n.
fn cost_steps(size: Size) -> List<F64> {
  List.filled_by(size, n => F64(n + 1).sqrt() - F64(n).sqrt())
}

// Makes one round of swaps, and returns whether that lowered the cost.
//
// A swap is made as separate moves, since one large function may be worth several small ones. Moves
// go on while they look promising, even at a loss, and are then undone back to the best balanced
// split. So a round never raises the cost, and functions can't trade places forever.
fn Split.improve(edit self, group: Group, steps: [F64]) -> Bool {
  var queues = @candidates(group, steps), moved = List<Int>()
  var gain = 0.0, best_gain = 0.0, best_move_count = 0, misses = 0
  while misses < patience {
    candidate = queues[Int(@side_to_move_from(queues))].pop() else break
    gain += @move(candidate.member, group, steps)
    moved.push(candidate.member)
    if not @is_balanced() { continue }

    if gain > best_gain {
      (best_gain, best_move_count, misses) = (gain, moved.size, 0)
    } else {
      misses += 1
    }
  }

  for member in moved[best_move_count..] { _ = @move(member, group, steps) }
  best_move_count > 0
}

fn Split.is_balanced(self) -> Bool { max(@bytes[0], @bytes[1]) <= @limit }

// Returns each side's members, with the one that would gain most by moving at the end.
fn Split.candidates(self, group: Group, steps: [F64]) -> [List<Candidate>; 2] {
  var queues = [List<Candidate>(), List<Candidate>()]
  for side in Side.all {
    gains = List.filled_by(@counts.size, trace => {
      count = @counts[trace]
      if count[Int(side)] == 0 { 0.0 } else { group.weights[trace] * saving(count, side, steps) }
    })

    edit queue = queues[Int(side)]
    for member, its_side in @sides {
      if its_side != side { continue }
      queue.push(Candidate { member, gain: group.traces_of(member).sum(trace => gains[trace]) })
    }

    queue.sort_by(candidate => candidate.gain)
  }

  queues
}

// The side with the better candidate moves next, unless one side is already too heavy.
fn Split.side_to_move_from(self, queues: [List<Candidate>; 2]) -> Side {
  if @is_balanced() and queues[0].last() is some(left) and queues[1].last() is some(right) {
    if left.gain > right.gain { :left } else { :right }
  } else {
    if @bytes[0] > @bytes[1] { :left } else { :right }
  }
}

// Moves a member to the other side, and returns how much the cost fell.
fn Split.move(edit self, member: Int, group: Group, steps: [F64]) -> F64 {
  from = @sides[member]
  var gain = 0.0
  for trace in group.traces_of(member) {
    edit count = @counts[trace]
    gain += group.weights[trace] * saving(count, from, steps)
    count[Int(from)] -= 1
    count[Int(from.other)] += 1
  }

  @bytes[Int(from)] -= group.members[member].size
  @bytes[Int(from.other)] += group.members[member].size
  @sides[member] = from.other
  gain
}

// How much a trace's cost falls, for a weight of 1, if one of its functions leaves a side.
fn saving(count: [u32; 2], from: Side, steps: [F64]) -> F64 {
  steps[count[Int(from)] - 1] - steps[count[Int(from.other)]]
}
