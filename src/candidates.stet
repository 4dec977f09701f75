// Ranks each side's members by what they would gain from moving to the other.
//
// A member's gain is the sum, in order, of a number for each of its traces. The order matters,
// since sums that are rounded differently would lead to another split. So a vector holds the sums
// of different members: those of one tile, which is 32 members in a row. Neighbors have much the
// same traces, so few lanes are idle.
//
// In a large group only a few members move in a round. There a tile starts with a bound on its
// gains, and they're only worked out if that bound comes to the front.

import masks
import ./bands { Entry, band_size }
import ./group { Group }

pub const tile_size = 32

// In a smaller group, bounds rule out too few tiles to pay for themselves.
const min_tiles_for_bounds = 64

// A tile whose blocks would be emptier than this is summed from its entries instead.
const min_entries_per_block = 4

// A bound is loosened by this share, which is more than rounding could add over 2^32 traces.
const rounding_margin = 1.0 / 65536.0

// For each side, what each trace of a band gains if one of its functions leaves that side.
pub type Pulls = [[F64; band_size]; 2]

// One band's word for each member of a tile, and the traces that use any or all of those members.
data Block { words: [u64; tile_size], any_bits: u64, all_bits: u64, band: u32 }

// The member that's next to move. Its gain is kept as an Int that sorts as the float does.
pub data Candidate { gain: Int, member: Int }

// In place of a member, this says that the gain is only a bound on a tile's.
fn unscored(tile: Size) -> Int { -1 - tile }

const nobody = Candidate { gain: Int.min_value(), member: 0 }

pub fn Candidate.exists(self) -> Bool { @gain != nobody.gain }

data Tile {
  gains: [Int; tile_size] = [0; tile_size],
  waiting: [u32; 2] = [0, 0],  // For each side, a bit for each member that's still in its queue.
  is_scored: Bool = false,
  first_block: Size,
  end_block: Size,
}

pub type Candidates {
  tiles: List<Tile>,
  blocks: List<Block>,

  // A knockout tournament for each side. Node n has the better of nodes 2n and 2n + 1, and the
  // second half has each tile's best.
  winners: List<[Candidate; 2]>,
}

pub simd fn Candidates.new(group: Group) -> Candidates {
  tile_count = group.members.size.ceil_div(tile_size)
  var tiles = List<Tile>(), blocks = List<Block>()
  tiles.reserve_exact(tile_count)
  blocks.reserve_exact(
    min(tile_count * group.bands.size, group.entries.size / min_entries_per_block)
  )
  var is_present = List.filled(group.bands.size.ceil_div(64), [false; 64])
  var present = List.filled(is_present.size, u64(0))
  var block_of = List<Size>.filled(group.bands.size, 0)
  for tile in 0..tile_count {
    entries = entries_in(group, tile)
    for entry in entries { is_present[entry.band / 64][entry.band % 64] = true }
    for index, edit flags in is_present {
      present[index] = masks.bitmask_x64(k => flags[k])
      flags = [false; 64]
    }

    first_block = blocks.size
    if present.sum(bits => bits.count_ones()) * min_entries_per_block <= entries.size {
      for index, word in present {
        var bits = word
        while bits != 0 {
          band = 64 * index + masks.first_set_bit(bits)
          block_of[band] = blocks.size
          blocks.push(Block { words: [0; tile_size], any_bits: 0, all_bits: 0, band: u32(band) })
          bits = masks.clear_first_set_bit(bits)
        }
      }

      for entry in entries {
        blocks[block_of[entry.band]].words[entry.owner % tile_size] = entry.bits
      }

      for edit block in blocks[first_block..] { block.summarize() }
    }

    tiles.push(Tile { first_block, end_block: blocks.size })
  }

  leaf_count = 1 << (tile_count - 1).bit_width()
  Candidates { tiles, blocks, winners: List.filled(2 * leaf_count, [nobody; 2]) }
}

inline fn Block.summarize(edit self) {
  var any_bits: u64 = 0, all_bits = u64.max_value()
  for k in 0..tile_size {
    any_bits |= @words[k]
    all_bits &= @words[k]
  }

  (@any_bits, @all_bits) = (any_bits, all_bits)
}

inline fn entries_in(group: Group, tile: Size) -> [Entry] {
  group.entries[
    group.bounds[tile * tile_size]..group.bounds[min((tile + 1) * tile_size, group.members.size)]
  ]
}

// Queues every member for a new round. `sides` has a bit for each member of each tile on each side.
pub simd fn Candidates.restart(edit self, group: Group, sides: [[u32; 2]], pulls: [Pulls]) {
  leaf_count = @winners.size / 2
  for index in 0..@tiles.size {
    edit tile = @tiles[index]
    (tile.waiting, tile.is_scored) = (sides[index], false)
    blocks = @blocks[tile.first_block..tile.end_block]
    is_bounded = sides.size >= min_tiles_for_bounds and not blocks.is_empty()
    if not is_bounded { tile.score(blocks, entries_in(group, index), pulls) }
    for side in 0..2 {
      @winners[leaf_count + index][side] = if is_bounded and tile.waiting[side] != 0 {
        Candidate { gain: sortable(bound(blocks, pulls, side)), member: unscored(index) }
      } else {
        tile.best(index, side)
      }
    }
  }

  for node in reverse 1..leaf_count {
    for side in 0..2 { @play(node, side) }
  }

  for side in 0..2 { @settle(side, pulls) }
}

// Returns the member that would gain most, or the last of those that tie.
pub inline fn Candidates.first(self, side: Int) -> Candidate { @winners[1][side] }

// Removes a side's first candidate. The pulls are those that the round began with.
pub simd fn Candidates.remove_first(edit self, side: Int, pulls: [Pulls]) {
  require 0 <= side < 2

  member = Size(@first(side).member)
  @tiles[member / tile_size].waiting[side] &= ~(u32(1) << (member % tile_size))
  @replay(member / tile_size, side)
  if @first(side).member < 0 { @settle(side, pulls) }
}

// Scores tiles until a side's winner is a member and not a bound.
simd fn Candidates.settle(edit self, side: Int, pulls: [Pulls]) {
  require 0 <= side < 2

  while @first(side).member < 0 {
    index = -1 - @first(side).member
    edit tile = @tiles[index]
    if not tile.is_scored {
      tile.score(@blocks[tile.first_block..tile.end_block], [], pulls)
    }

    @replay(index, side)
  }
}

// Updates the tournament after a change to one tile.
inline fn Candidates.replay(edit self, tile: Size, side: Int) {
  var node = @winners.size / 2 + tile, best = @tiles[tile].best(tile, side)
  while node > 1 {
    @winners[node][side] = best
    rival = @winners[node ^ 1][side]

    // This picks without a branch, and the later of the two wins a tie.
    lost = -Int((rival.gain > best.gain) | ((rival.gain == best.gain) & (node % 2 == 0)))
    best = Candidate {
      gain: max(best.gain, rival.gain),
      member: (rival.member & lost) | (best.member & ~lost),
    }

    node /= 2
  }

  @winners[1][side] = best
}

inline fn Candidates.play(edit self, node: Size, side: Int) {
  is_later = @winners[2 * node + 1][side].gain >= @winners[2 * node][side].gain
  @winners[node][side] = @winners[2 * node + Int(is_later)][side]
}

inline fn Tile.best(self, index: Size, side: Int) -> Candidate {
  waiting = @waiting[side]
  if waiting == 0 { return nobody }
  var most = [nobody.gain; 8]
  for row in 0..4 {
    lanes = u64(waiting >> (8 * row))
    for k in 0..8 {
      most[k] = if lanes & (u64(1) << k) != 0 { max(most[k], @gains[8 * row + k]) } else { most[k] }
    }
  }

  var gain = nobody.gain
  for k in 0..8 { gain = max(gain, most[k]) }
  low_ties = masks.bitmask_x16(k => @gains[k] == gain)
  high_ties = masks.bitmask_x16(k => @gains[16 + k] == gain)
  ties = (u32(low_ties) | (u32(high_ties) << 16)) & waiting
  Candidate { gain, member: index * tile_size + ties.bit_width() - 1 }
}

// Works out every member's gain. This has to come before any of them leaves its queue.
simd fn Tile.score(edit self, blocks: [Block], entries: [Entry], pulls: [Pulls]) {
  on_right = @waiting[1]
  var sums = [0.0; tile_size]
  if blocks.is_empty() {
    for entry in entries {
      lane = Int(entry.owner % tile_size)
      values = pulls[entry.band][(on_right >> lane) & 1]
      var bits = entry.bits, sum = sums[lane]
      while bits != 0 {
        sum += values[masks.first_set_bit(bits)]
        bits = masks.clear_first_set_bit(bits)
      }

      sums[lane] = sum
    }
  } else if @waiting[0] == 0 or on_right == 0 {
    side = Int(on_right != 0)
    sums = sum_blocks(blocks, pulls, (both, trace, _) => both[side][trace])
  } else {
    var is_right = [u64(0); tile_size]
    for k in 0..tile_size { is_right[k] = u64(on_right) & (u64(1) << k) }
    sums = sum_blocks(blocks, pulls, (both, trace, lane) => {
      (left, right) = (both[0][trace], both[1][trace])
      if is_right[lane] != 0 { right } else { left }
    })
  }

  for k in 0..tile_size { @gains[k] = sortable(sums[k]) }
  @is_scored = true
}

inline fn sum_blocks(
  blocks: [Block],
  pulls: [Pulls],
  pull: fn(Pulls, masks.Lane64, masks.Lane32) -> F64,
) -> [F64; tile_size] {
  var sums = [[0.0; 8]; 4]
  for block in blocks {
    both = pulls[block.band]
    var words = [[u64(0); 8]; 4], remaining = block.any_bits
    for row in 0..4 {
      for k in 0..8 { words[row][k] = block.words[8 * row + k] }
    }

    while remaining != 0 {
      trace = remaining.trailing_zeros()
      rest = remaining & (remaining - 1)
      bit = remaining ^ rest
      remaining = rest
      for row in 0..4 {
        for k in 0..8 {
          value = pull(both, trace, 8 * row + k)
          sums[row][k] = if words[row][k] & bit != 0 { sums[row][k] + value } else { sums[row][k] }
        }
      }
    }
  }

  var flat = [0.0; tile_size]
  for row in 0..4 {
    for k in 0..8 { flat[8 * row + k] = sums[row][k] }
  }

  flat
}

// No member of a tile gains more than one that had every trace that helps, and only those that
// hurt which they all have.
inline fn bound(blocks: [Block], pulls: [Pulls], side: Int) -> F64 {
  var helps = [0.0; 8], hurts = [0.0; 8]
  for block in blocks {
    values = pulls[block.band][side]
    for row in 0..8 {
      (any_bits, all_bits) = (block.any_bits >> (8 * row), block.all_bits >> (8 * row))
      for k in 0..8 {
        value = values[8 * row + k]
        bit = u64(1) << k
        helps[k] = if (any_bits & bit != 0) & (value > 0.0) { helps[k] + value } else { helps[k] }
        hurts[k] = if (all_bits & bit != 0) & (value < 0.0) { hurts[k] + value } else { hurts[k] }
      }
    }
  }

  helps.sum() * (1.0 + rounding_margin) + hurts.sum() * (1.0 - rounding_margin)
}

// A sum that starts from 0.0 is never -0.0, so equal sums give equal Ints.
inline fn sortable(gain: F64) -> Int {
  bits = Int.wrap(gain.bits())
  if bits < 0 { bits ^ Int.max_value() } else { bits }
}
