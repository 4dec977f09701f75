// Ranks each side's members by what they would gain from moving to the other.
//
// A member's gain is the sum, in order, of a number for each of its traces. The order matters,
// since sums that are rounded differently would lead to another split. So a vector holds the sums
// of different members: those of one tile, which is 32 members in a row. Neighbors have much the
// same traces, so few lanes are idle.
//
// In a large group only a few members move in a round. There a tile starts with a bound on its
// gains, and they're only worked out if that bound comes to the front.

import masks
import parallel
import ./bands { Entry, band_size, tile_size }
import ./group { Group }

// In a smaller group, bounds rule out too few tiles to pay for themselves.
const min_tiles_for_bounds = 64

// A tile whose blocks would be emptier than this is summed from its entries instead.
const min_entries_per_block = 4
const min_bits_per_block = 16

// A bound is loosened by this share, which is more than rounding could add over 2^32 traces.
const rounding_margin = 1.0 / 65536.0

// For each side, what each trace of a band gains if one of its functions leaves that side.
pub type Pulls = [[F64; band_size]; 2]

// One band's word for each member of a tile.
type Words = [u64; tile_size]

// The traces of that band that use any of the tile's members, and those that use all of them.
data Block { any_bits: u64, all_bits: u64, band: u32 }

// The member that's next to move. Its gain is kept as an Int that sorts as the float does.
pub data Candidate { gain: Int, member: Int }

// In place of a member, this says that the gain is only a bound on a tile's.
fn unscored(tile: Size) -> Int { -1 - tile }

const nobody = Candidate { gain: Int.min_value(), member: 0 }

pub fn Candidate.exists(self) -> Bool { @gain != nobody.gain }

// `waiting` has a bit for each member that's still in each side's queue. The tile's blocks are
// those from `first_block` up to `end_block` in its panel.
data Tile { waiting: [u32; 2], is_scored: Bool, first_block: u32, end_block: u32 }

// The tiles of a large group are in panels of this many, which are worked on in parallel.
const panel_tiles = 256

// In a larger group few tiles are ever scored, so their words aren't worth keeping.
const max_members_to_keep_words = 32 * 1024

data Panel {
  tiles: List<Tile>,
  gains: List<[Int; tile_size]>,  // One for each tile.
  blocks: List<Block>,

  // There are words for every block, or else just room for any one tile's.
  words: List<Words>,
  keeps_words: Bool,
  block_of: List<u32>,  // Scratch space, by band.
}

pub type Candidates {
  panels: List<Panel>,

  // A knockout tournament for each side. Node n has the better of nodes 2n and 2n + 1, and the
  // second half has each tile's best.
  winners: List<[Candidate; 2]>,
}

pub fn Candidates.new(group: Group) -> Candidates {
  tile_count = group.members.size.ceil_div(tile_size)
  var panels = List<Panel>()
  if tile_count <= panel_tiles {
    panels.push(Panel(group, 0, tile_count))
  } else {
    panels = parallel.filled_by(tile_count.ceil_div(panel_tiles), index => {
      Panel(group, index * panel_tiles, min((index + 1) * panel_tiles, tile_count))
    })
  }

  leaf_count = 1 << (tile_count - 1).bit_width()
  Candidates { panels, winners: List.filled(2 * leaf_count, [nobody; 2]) }
}

simd fn Panel.new(group: Group, first_tile: Size, end_tile: Size) -> Panel {
  var tiles = List<Tile>(), blocks = List<Block>()
  tiles.reserve_exact(end_tile - first_tile)
  var is_present = List.filled(group.bands.size.ceil_div(64), [false; 64])
  for tile in first_tile..end_tile {
    entries = entries_in(group, tile)
    var bit_count = 0
    for entry in entries {
      is_present[entry.band() / 64][entry.band() % 64] = true
      bit_count += entry.bits().count_ones()
    }

    first_block = blocks.size
    for index, edit flags in is_present {
      var bits = masks.bitmask_x64(k => flags[k])
      flags = [false; 64]
      while bits != 0 {
        blocks.push(Block {
          any_bits: 0,
          all_bits: 0,
          band: u32(64 * index + bits.trailing_zeros()),
        })

        bits &= bits - 1
      }
    }

    block_count = blocks.size - first_block
    if entries.size < block_count * min_entries_per_block
        or bit_count < block_count * min_bits_per_block {
      blocks.truncate(first_block)
    }

    tiles.push(Tile {
      waiting: [0, 0],
      is_scored: false,
      first_block: u32(first_block),
      end_block: u32(blocks.size),
    })
  }

  keeps_words = group.members.size <= max_members_to_keep_words
  var panel = Panel {
    gains: List.filled(tiles.size, [0; tile_size]),
    words: List.filled(if keeps_words { blocks.size } else { 0 }, [u64(0); tile_size]),
    keeps_words,
    block_of: List.filled(group.bands.size, u32(0)),
    tiles,
    blocks,
  }

  for index in 0..panel.tiles.size {
    first = panel.set_words(index, entries_in(group, first_tile + index))
    tile = panel.tiles[index]
    for k, edit block in panel.blocks[tile.first_block..tile.end_block] {
      block.summarize(panel.words[first + k])
    }
  }

  panel
}

// Puts a tile's entries in the words of its blocks, and returns where the first of those is.
inline fn Panel.set_words(edit self, index: Size, entries: [Entry]) -> Size {
  tile = @tiles[index]
  blocks = @blocks[tile.first_block..tile.end_block]
  if blocks.is_empty() { return 0 }
  if not @keeps_words {
    @words.clear()
    @words.grow_to(blocks.size, [0; tile_size])
  }

  first: Size = if @keeps_words { tile.first_block } else { 0 }
  edit words = @words[first..first + blocks.size]
  edit block_of = @block_of[..]
  for k, block in blocks { block_of[block.band] = u32(k) }
  for entry in entries { words[block_of[entry.band()]][entry.lane()] = entry.bits() }
  first
}

inline fn Block.summarize(edit self, words: Words) {
  var any_bits: u64 = 0, all_bits = u64.max_value()
  for k in 0..tile_size {
    any_bits |= words[k]
    all_bits &= words[k]
  }

  (@any_bits, @all_bits) = (any_bits, all_bits)
}

inline fn entries_in(group: Group, tile: Size) -> [Entry] {
  group.entries[
    group.bounds[tile * tile_size]..group.bounds[min((tile + 1) * tile_size, group.members.size)]
  ]
}

// Queues every member for a new round. `sides` has a bit for each member of each tile on each side.
pub fn Candidates.restart(edit self, group: Group, sides: [[u32; 2]], pulls: [Pulls]) {
  leaf_count = @winners.size / 2
  edit leaves = @winners[leaf_count..]
  edit panels = @panels[..]
  if panels.size == 1 {
    panels[0].restart(0, group, sides, pulls, edit leaves)
  } else {
    parallel.each_index(panels.size, index => {
      panels[index].restart(
        index * panel_tiles,
        group,
        sides,
        pulls,
        edit leaves.chunk(index, panel_tiles),
      )
    })
  }

  for node in reverse 1..leaf_count {
    for side in 0..2 { @play(node, side) }
  }

  for side in 0..2 {
    if @first(side).member < 0 { @settle(side, group, pulls) }
  }
}

simd fn Panel.restart(
  edit self,
  first_tile: Size,
  group: Group,
  sides: [[u32; 2]],
  pulls: [Pulls],
  edit leaves: [[Candidate; 2]],
) {
  for index in 0..@tiles.size {
    number = first_tile + index
    (@tiles[index].waiting, @tiles[index].is_scored) = (sides[number], false)
    blocks = @blocks[@tiles[index].first_block..@tiles[index].end_block]
    if sides.size >= min_tiles_for_bounds and not blocks.is_empty() {
      for side in 0..2 {
        leaves[index][side] = if sides[number][side] == 0 {
          nobody
        } else {
          Candidate { gain: sortable(bound(blocks, pulls, side)), member: unscored(number) }
        }
      }
    } else {
      @score(index, entries_in(group, number), pulls)
      for side in 0..2 { leaves[index][side] = @best(number, side) }
    }
  }
}

// Returns the member that would gain most, or the last of those that tie.
pub inline fn Candidates.first(self, side: Int) -> Candidate { @winners[1][side] }

// Removes a side's first candidate. The pulls are those that the round began with.
pub simd fn Candidates.remove_first(edit self, side: Int, group: Group, pulls: [Pulls]) {
  require 0 <= side < 2

  member = Size(@first(side).member)
  tile = member / tile_size
  edit waiting = @panels[tile / panel_tiles].tiles[tile % panel_tiles].waiting[side]
  waiting &= ~(u32(1) << (member % tile_size))
  @replay(tile, side)
  if @first(side).member < 0 { @settle(side, group, pulls) }
}

// Scores tiles until a side's winner is a member and not a bound.
simd fn Candidates.settle(edit self, side: Int, group: Group, pulls: [Pulls]) {
  require 0 <= side < 2

  while @first(side).member < 0 {
    tile = Size(-1 - @first(side).member)
    edit panel = @panels[tile / panel_tiles]
    if not panel.tiles[tile % panel_tiles].is_scored {
      panel.score(tile % panel_tiles, entries_in(group, tile), pulls)
    }

    @replay(tile, side)
  }
}

// Updates the tournament after a change to one tile.
inline fn Candidates.replay(edit self, tile: Size, side: Int) {
  var node = @winners.size / 2 + tile, best = @panels[tile / panel_tiles].best(tile, side)
  while node > 1 {
    @winners[node][side] = best
    rival = @winners[node ^ 1][side]

    // This picks without a branch, and the later of the two wins a tie.
    lost = -Int((rival.gain > best.gain) | ((rival.gain == best.gain) & (node % 2 == 0)))
    best = Candidate {
      gain: max(best.gain, rival.gain),
      member: (rival.member & lost) | (best.member & ~lost),
    }

    node /= 2
  }

  @winners[1][side] = best
}

inline fn Candidates.play(edit self, node: Size, side: Int) {
  is_later = @winners[2 * node + 1][side].gain >= @winners[2 * node][side].gain
  @winners[node][side] = @winners[2 * node + Int(is_later)][side]
}

// `tile` is the tile's number in the whole group.
inline fn Panel.best(self, tile: Size, side: Int) -> Candidate {
  (waiting, gains) = (@tiles[tile % panel_tiles].waiting[side], @gains[tile % panel_tiles])
  if waiting == 0 { return nobody }
  var most = [nobody.gain; 8]
  for row in 0..4 {
    lanes = u64(waiting >> (8 * row))
    for k in 0..8 {
      most[k] = if lanes & (u64(1) << k) != 0 { max(most[k], gains[8 * row + k]) } else { most[k] }
    }
  }

  var gain = nobody.gain
  for k in 0..8 { gain = max(gain, most[k]) }
  low_ties = masks.bitmask_x16(k => gains[k] == gain)
  high_ties = masks.bitmask_x16(k => gains[16 + k] == gain)
  ties = (u32(low_ties) | (u32(high_ties) << 16)) & waiting
  Candidate { gain, member: tile * tile_size + ties.bit_width() - 1 }
}

// Works out every member's gain. This has to come before any of them leaves its queue.
simd fn Panel.score(edit self, index: Size, entries: [Entry], pulls: [Pulls]) {
  tile = @tiles[index]
  first: Size = if @keeps_words { tile.first_block } else { @set_words(index, entries) }
  (blocks, words) = (@blocks[tile.first_block..tile.end_block], @words[first..])
  on_right = tile.waiting[1]
  var sums = [0.0; tile_size]
  if blocks.is_empty() {
    for entry in entries {
      lane = entry.lane()
      values = pulls[entry.band()][(on_right >> lane) & 1]
      var bits = entry.bits(), sum = sums[lane]
      while bits != 0 {
        sum += values[masks.first_set_bit(bits)]
        bits = masks.clear_first_set_bit(bits)
      }

      sums[lane] = sum
    }
  } else if tile.waiting[0] == 0 or on_right == 0 {
    side = Int(on_right != 0)
    sums = sum_blocks(blocks, words, pulls, (both, trace, _) => both[side][trace])
  } else {
    var is_right = [u64(0); tile_size]
    for k in 0..tile_size { is_right[k] = u64(on_right) & (u64(1) << k) }
    sums = sum_blocks(blocks, words, pulls, (both, trace, lane) => {
      (left, right) = (both[0][trace], both[1][trace])
      if is_right[lane] != 0 { right } else { left }
    })
  }

  for k in 0..tile_size { @gains[index][k] = sortable(sums[k]) }
  @tiles[index].is_scored = true
}

inline fn sum_blocks(
  blocks: [Block],
  all_words: [Words],
  pulls: [Pulls],
  pull: fn(Pulls, masks.Lane64, masks.Lane32) -> F64,
) -> [F64; tile_size] {
  var sums = [[0.0; 8]; 4]
  for index, block in blocks {
    both = pulls[block.band]
    var words = [[u64(0); 8]; 4], remaining = block.any_bits
    for row in 0..4 {
      for k in 0..8 { words[row][k] = all_words[index][8 * row + k] }
    }

    while remaining != 0 {
      trace = remaining.trailing_zeros()
      rest = remaining & (remaining - 1)
      bit = remaining ^ rest
      remaining = rest
      for row in 0..4 {
        for k in 0..8 {
          value = pull(both, trace, 8 * row + k)
          sums[row][k] = if words[row][k] & bit != 0 { sums[row][k] + value } else { sums[row][k] }
        }
      }
    }
  }

  var flat = [0.0; tile_size]
  for row in 0..4 {
    for k in 0..8 { flat[8 * row + k] = sums[row][k] }
  }

  flat
}

// No member of a tile gains more than one that had every trace that helps, and only those that
// hurt which they all have.
inline fn bound(blocks: [Block], pulls: [Pulls], side: Int) -> F64 {
  var helps = [0.0; 8], hurts = [0.0; 8]
  for block in blocks {
    values = pulls[block.band][side]
    for row in 0..8 {
      (any_bits, all_bits) = (block.any_bits >> (8 * row), block.all_bits >> (8 * row))
      for k in 0..8 {
        value = values[8 * row + k]
        bit = u64(1) << k
        helps[k] = if (any_bits & bit != 0) & (value > 0.0) { helps[k] + value } else { helps[k] }
        hurts[k] = if (all_bits & bit != 0) & (value < 0.0) { hurts[k] + value } else { hurts[k] }
      }
    }
  }

  helps.sum() * (1.0 + rounding_margin) + hurts.sum() * (1.0 - rounding_margin)
}

// A sum that starts from 0.0 is never -0.0, so equal sums give equal Ints.
inline fn sortable(gain: F64) -> Int {
  bits = Int.wrap(gain.bits())
  if bits < 0 { bits ^ Int.max_value() } else { bits }
}
