// Divides a group into two halves of about the same number of bytes, and swaps functions between
// them so that those used together are on the same side.
//
// This makes exactly the moves that plain/split.stet does, which explains the cost that they lower.
// Rounding decides between moves that would otherwise tie, so each sum has to keep its order.

import masks
import ./bands { Tally, band_size }
import ./candidates { Candidates, Pulls, tile_size }
import ./group { Group, Neighbors }

const max_rounds = 10
const patience = 16
const slack_divisor = 16

// The left side is 0, and the right is 1.
pub type Side = Int where 0 <= it <= 1

pub type Split {
  sides: List<[u32; 2]>,         // For each tile and side, a bit for each member that's there.
  counts: [List<Tally>; 2],      // For each side, how many of each trace's functions are there.
  pub readonly bytes: [Int; 2],  // The size of each side.
  limit: Int,                    // The most bytes that a side of a balanced split may have.
}

// steps[n] is what a side's cost rises by, for a weight of 1, as a trace's count there reaches n.
// They serve the group and all of its subgroups.
pub fn cost_steps(group: Group) -> List<F64> {
  most = group.totals.map(tally => tally.max() else 0).max() else 0
  List.filled_by(Int(most) + 2, n => if n == 0 { 0.0 } else { F64(n).sqrt() - F64(n - 1).sqrt() })
}

// What the rounds of one split reuse.
data Scratch { queues: Candidates, pulls: List<Pulls>, moves: List<Move> }

data Move { member: Size, from: Side }

// Neither half is empty.
pub fn Split.of(group: Group, steps: [F64]) -> Split {
  require group.members.size >= 2

  var split = Split.in_the_middle(group)
  var scratch = Scratch {
    queues: Candidates(group),
    pulls: List.filled(group.weights.size, [[0.0; band_size]; 2]),
    moves: [],
  }

  // Rounding can make a small group's sides trade places in every round. A round depends only on
  // the sides, so once they repeat, whole cycles can be skipped.
  var earlier = [u32(0); max_rounds], round = 0, end = max_rounds
  while round < end {
    if split.sides.size == 1 {
      earlier[round] = split.sides[0][0]
      if earlier[..round].find(earlier[round]) is some(first) {
        end = round + (end - round) % (round - first)
      }
    }

    if round == end or not split.improve(group, steps, edit scratch) { break }
    round += 1
  }

  if split.is_backward(group) { split.turn_around() }
  split
}

// Returns the members on one side, in order.
pub fn Split.members(self, side: Side) -> List<u32> {
  var members = List<u32>()
  members.reserve_exact(@size_of(side))
  for tile, both in @sides {
    var bits = u64(both[side])
    while bits != 0 {
      members.push(u32(tile * tile_size + masks.first_set_bit(bits)))
      bits = masks.clear_first_set_bit(bits)
    }
  }

  members
}

fn Split.size_of(self, side: Side) -> Size { @sides.sum(both => both[side].count_ones()) }

// Returns the group of one side, given its members. The other half becomes its neighbor.
pub fn Split.half(self, group: Group, side: Side, members: [u32]) -> Group {
  other_size = F64(@size_of(1 - side))
  other_counts = @counts[1 - side]
  group.subgroup(members, @counts[side], trace => {
    share = F64(other_counts[trace / band_size][trace % band_size]) / other_size
    had = group.neighbors[trace]
    if side == 0 { Neighbors { ..had, after: share } } else { Neighbors { ..had, before: share } }
  })
}

// Whether each half is more like the neighbor on the far side.
simd fn Split.is_backward(self, group: Group) -> Bool {
  (left_size, right_size) = (F64(@size_of(0)), F64(@size_of(1)))
  var agreement = 0.0, leans = [0.0; band_size]
  for band, weights in group.weights {
    (left, right) = (@counts[0][band], @counts[1][band])
    near = group.neighbors.chunk_up_to(band, band_size)
    for k in 0..min(near.size.round_up(8), band_size) {
      leans[k] = F64(left[k]) / left_size - F64(right[k]) / right_size
    }

    for k, neighbors in near {
      agreement += weights[k] * leans[k] * (neighbors.before - neighbors.after)
    }
  }

  agreement < 0.0
}

fn Split.turn_around(edit self) {
  for edit both in @sides { both.reverse() }
  @counts.reverse()
  @bytes.reverse()
}

// Cuts the group between the two members that are nearest to its middle byte.
simd fn Split.in_the_middle(group: Group) -> Split {
  size = group.members.size
  total = group.members.sum(member => Int(member.size))
  var left = Int(group.members[0].size), cut = 1
  while cut < size - 1 and 2 * left + group.members[cut].size < total {
    left += group.members[cut].size
    cut += 1
  }

  sides = List.filled_by(size.ceil_div(tile_size), tile => {
    on_left = members_before(cut, tile)
    [on_left, members_before(size, tile) & ~on_left]
  })

  left_counts = bands.tally(group.entries[..group.bounds[cut]], group.weights.size)
  var right_counts = copy group.totals
  for band, edit counts in right_counts {
    for k in 0..band_size { counts[k] -= left_counts[band][k] }
  }

  // A small group needs room to move a typical function, and a huge function may leave no even cut.
  slack = total / min(slack_divisor, size)
  limit = max(min(total / 2 + slack, total - 1), max(left, total - left))
  Split { sides, counts: [left_counts, right_counts], bytes: [left, total - left], limit }
}

// The bits of a tile's members that come before `end`.
fn members_before(end: Size, tile: Size) -> u32 {
  u32((u64(1) << (end - tile * tile_size).clamp(0, tile_size)) - 1)
}

// Makes one round of swaps, and returns whether that lowered the cost. Moves go on while they look
// promising, even at a loss, and are then undone back to the best balanced split.
simd fn Split.improve(edit self, group: Group, steps: [F64], edit scratch: Scratch) -> Bool {
  @find_pulls(group, steps, edit scratch.pulls)
  scratch.queues.restart(group, @sides, scratch.pulls)
  scratch.moves.clear()
  var gain = 0.0, best_gain = 0.0, best_move_count = 0, misses = 0
  while misses < patience {
    from = @side_to_move_from(scratch.queues)
    candidate = scratch.queues.first(from)
    if not candidate.exists() { break }
    move = Move { member: candidate.member, from }
    scratch.queues.remove_first(from, scratch.pulls)
    scratch.moves.push(move)
    gain += @saving(move, group, steps)
    @make(move, group)
    if not @is_balanced() { continue }

    if gain > best_gain {
      (best_gain, best_move_count, misses) = (gain, scratch.moves.size, 0)
    } else {
      misses += 1
    }
  }

  for move in scratch.moves[best_move_count..] {
    @make(Move { ..move, from: 1 - move.from }, group)
  }

  best_move_count > 0
}

inline fn Split.is_balanced(self) -> Bool { max(@bytes[0], @bytes[1]) <= @limit }

// A trace's pull on a side where it has no function is never used.
inline fn Split.find_pulls(self, group: Group, steps: [F64], edit pulls: [Pulls]) {
  for band, edit both in pulls {
    (left, right, weights) = (@counts[0][band], @counts[1][band], group.weights[band])
    for k in 0..min(band_size, group.trace_count() - band * band_size) {
      both[0][k] = weights[k] * (steps[left[k]] - steps[Int(right[k]) + 1])
      both[1][k] = weights[k] * (steps[right[k]] - steps[Int(left[k]) + 1])
    }
  }
}

// The side with the better candidate moves next, unless one side is already too heavy.
inline fn Split.side_to_move_from(self, queues: Candidates) -> Side {
  (left, right) = (queues.first(0), queues.first(1))
  is_free = @is_balanced() & left.exists() & right.exists()
  Int(if is_free { left.gain <= right.gain } else { @bytes[0] <= @bytes[1] })
}

// How much the cost would fall if the move were made.
inline fn Split.saving(self, move: Move, group: Group, steps: [F64]) -> F64 {
  next_steps = steps[1..]
  var saving = 0.0
  for entry in group.entries_of(move.member) {
    (here, there) = (@counts[move.from][entry.band], @counts[1 - move.from][entry.band])
    weights = group.weights[entry.band]
    var bits = entry.bits
    while bits != 0 {
      k = bits.trailing_zeros()
      saving += weights[k] * (steps[here[k]] - next_steps[there[k]])
      bits &= bits - 1
    }
  }

  saving
}

inline fn Split.make(edit self, move: Move, group: Group) {
  (from, to) = (move.from, 1 - move.from)
  for entry in group.entries_of(move.member) {
    bands.remove(edit @counts[from][entry.band], entry.bits)
    bands.add(edit @counts[to][entry.band], entry.bits, 1)
  }

  size = group.members[move.member].size
  @bytes[from] -= size
  @bytes[to] += size
  for edit bits in @sides[move.member / tile_size] { bits ^= u32(1) << (move.member % tile_size) }
}
