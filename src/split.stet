// Divides a group into two halves of about the same number of bytes, and swaps functions between
// them so that those used together are on the same side.
//
// This makes exactly the moves that plain/split.stet does, which explains the cost that they lower.
// Rounding decides between moves that would otherwise tie, so each sum has to keep its order.

import masks
import ./bands { Tally, band_size, tile_size }
import ./candidates { Candidates, Pulls }
import ./format
import ./group { Group }
import ./savings { Costs, Move, Side, Trial, batch_size }

const max_rounds = 10
const patience = 16
const slack_divisor = 16

pub type Split {
  sides: List<[u32; 2]>,         // For each tile and side, a bit for each member that's there.
  lefts: List<Tally>,            // How many of each trace's functions are on the left.
  pub readonly bytes: [Int; 2],  // The size of each side.
  limit: Int,                    // The most bytes that a side of a balanced split may have.
}
  claim every both in @sides { both[0] & both[1] == 0 }

pub spec fn Split.has(self, side: Side, member: u32) -> Bool {
  @sides.get(member / tile_size) is some(both) and has_bit(both[side], member % tile_size)
}

pub proof fn no_member_is_on_both_sides(halved: Split) {
  claim every member: u32 { not (halved.has(0, member) and halved.has(1, member)) }
}

// What the rounds of one split reuse.
data Scratch { queues: Candidates, trial: Trial, pulls: List<Pulls>, moves: List<Move> }

// Neither half is empty.
pub fn Split.of(group: Group, costs: Costs) -> Split {
  require group.members.size >= 2

  var split = Split.in_the_middle(group)
  var scratch = Scratch {
    queues: Candidates(group),
    trial: Trial(group),
    pulls: List.filled(group.bands.size, [[0.0; band_size]; 2]),
    moves: [],
  }

  // Rounding can make a small group's sides trade places in every round. A round depends only on
  // the sides, so once they repeat, whole cycles can be skipped.
  var earlier = [u32(0); max_rounds], round = 0, end = max_rounds
  while round < end {
    if split.sides.size == 1 {
      earlier[round] = split.sides[0][0]
      if earlier[..round].find(earlier[round]) is some(first) {
        end = round + (end - round) % (round - first)
      }
    }

    if round == end or not split.improve(group, costs, edit scratch) { break }
    round += 1
  }

  if split.is_backward(group) { split.turn_around(group) }
  split
}

// Returns the members on one side, in order.
pub fn Split.members(self, side: Side) -> List<u32> {
  claim format.is_rising(result) and every member in result { @has(side, member) }

  var members = List<u32>()
  members.reserve_exact(@size_of(side))
  for tile, both in @sides {
    invariant format.is_rising(members)
      and every member in members { member < tile * tile_size and @has(side, member) }

    var bits = u64(both[side])
    while bits != 0 {
      invariant every lane in 0..64 {
        if has_bit(bits, lane) { lane < tile_size and has_bit(both[side], lane) }
      }

      invariant format.is_rising(members) and every member in members {
        member < tile * tile_size + min(masks.first_set_bit(bits), tile_size) and @has(side, member)
      }

      members.push(u32(tile * tile_size + masks.first_set_bit(bits)))
      bits = masks.clear_first_set_bit(bits)
    }
  }

  members
}

fn Split.size_of(self, side: Side) -> Size { @sides.sum(both => both[side].count_ones()) }

// Returns the group of one side, given its members.
pub fn Split.half(self, group: Group, side: Side, members: [u32]) -> Group {
  proved require format.is_rising(members)
  claim result.ids() == group.ids_of(members)
    and every member in members { member < group.members.size }

  if side == 0 {
    group.subgroup(members, @lefts, 1)
  } else {
    group.subgroup(members, @rights(group), 0)
  }
}

simd fn Split.rights(self, group: Group) -> List<Tally> {
  var rights = copy @lefts
  for index, edit counts in rights {
    for k in 0..band_size { counts[k] = group.bands[index].totals[k] - counts[k] }
  }

  rights
}

// Whether each half is more like the neighbor on the far side.
simd fn Split.is_backward(self, group: Group) -> Bool {
  (left_size, right_size) = (F64(@size_of(0)), F64(@size_of(1)))
  var agreement = 0.0, terms = [0.0; band_size]
  for index, band in group.bands {
    lefts = @lefts[index]
    for k in 0..band_size {
      lean = F64(lefts[k]) / left_size - F64(band.totals[k] - lefts[k]) / right_size
      terms[k] = band.weights[k] * lean * (band.shares[0][k] - band.shares[1][k])
    }

    for k in 0..band.live.bit_width() { agreement += terms[k] }
  }

  agreement < 0.0
}

fn Split.turn_around(edit self, group: Group) {
  for edit both in @sides { both.reverse() }
  @lefts = @rights(group)
  @bytes.reverse()
}

// Cuts the group between the two members that are nearest to its middle byte.
simd fn Split.in_the_middle(group: Group) -> Split {
  size = group.members.size
  total = group.members.sum(member => Int(member.size))
  var left = Int(group.members[0].size), cut = 1
  while cut < size - 1 and 2 * left + group.members[cut].size < total {
    left += group.members[cut].size
    cut += 1
  }

  sides = List.filled_by(size.ceil_div(tile_size), tile => {
    on_left = members_before(cut, tile)
    [on_left, members_before(size, tile) & ~on_left]
  })

  lefts = bands.tally(group.entries[..group.bounds[cut]], group.bands.size)

  // A small group needs room to move a typical function, and a huge function may leave no even cut.
  slack = total / min(slack_divisor, size)
  limit = max(min(total / 2 + slack, total - 1), max(left, total - left))
  Split { sides, lefts, bytes: [left, total - left], limit }
}

// The bits of a tile's members that come before `end`.
fn members_before(end: Size, tile: Size) -> u32 {
  u32((u64(1) << (end - tile * tile_size).clamp(0, tile_size)) - 1)
}

// Makes one round of swaps, and returns whether that lowered the cost. Moves are tried while they
// look promising, even at a loss, and then those up to the best balanced split are made.
simd fn Split.improve(edit self, group: Group, costs: Costs, edit scratch: Scratch) -> Bool {
  scratch.trial.restart(group, @lefts, costs, edit scratch.pulls)
  scratch.queues.restart(group, @sides, scratch.pulls)
  scratch.moves.clear()
  var gain = 0.0, best_gain = 0.0, best_move_count = 0, misses = 0, left_bytes = @bytes[0]
  while misses < patience {
    // Which member moves next doesn't depend on what the last one saved.
    first = scratch.moves.size
    var ends_balanced = [false; batch_size]
    for lane in 0..batch_size {
      from = @side_to_move_from(left_bytes, scratch.queues)
      candidate = scratch.queues.first(from)
      if not candidate.exists() { break }
      scratch.moves.push(Move { member: candidate.member, from })
      left_bytes += (2 * from - 1) * group.members[candidate.member].size
      ends_balanced[lane] = @is_balanced(left_bytes)
      scratch.queues.remove_first(from, group, scratch.pulls)
    }

    count = scratch.moves.size - first
    if count == 0 { break }
    saved = scratch.trial.make(scratch.moves[first..], group, costs)
    for lane in 0..count {
      gain += saved[lane]
      if not ends_balanced[lane] or misses == patience { continue }

      if gain > best_gain {
        (best_gain, best_move_count, misses) = (gain, first + lane + 1, 0)
      } else {
        misses += 1
      }
    }
  }

  for move in scratch.moves[..best_move_count] { @make(move, group) }
  best_move_count > 0
}

inline fn Split.is_balanced(self, left_bytes: Int) -> Bool {
  max(left_bytes, @bytes[0] + @bytes[1] - left_bytes) <= @limit
}

// The side with the better candidate moves next, unless one side would be too heavy already.
inline fn Split.side_to_move_from(self, left_bytes: Int, queues: Candidates) -> Side {
  (left, right) = (queues.first(0), queues.first(1))
  is_free = @is_balanced(left_bytes) & left.exists() & right.exists()
  is_right_heavier = 2 * left_bytes <= @bytes[0] + @bytes[1]
  Int((is_free & (left.gain <= right.gain)) | ((not is_free) & is_right_heavier))
}

inline fn Split.make(edit self, move: Move, group: Group) {
  for entry in group.entries_of(move.member) {
    edit counts = @lefts[entry.band()]
    if move.from == 0 {
      bands.remove(edit counts, entry.bits())
    } else {
      bands.add(edit counts, entry.bits(), 1)
    }
  }

  size = group.members[move.member].size
  @bytes[move.from] -= size
  @bytes[1 - move.from] += size
  edit both = @sides[move.member / tile_size]
  bit = u32(1) << (move.member % tile_size)
  both[move.from] &= ~bit
  both[1 - move.from] |= bit
}
