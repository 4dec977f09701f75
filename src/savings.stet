// Works out what moves would save, exactly as plain/split.stet does.
//
// A move's saving is a sum, in order, over the traces that use the function. Each term depends on
// the moves before it, through that trace's counts. A move to the left saves just the opposite of
// what moving straight back would, so only moves to the right need a formula.

import cpu/simd
import cpu/simd512
import ./bands { Tally, band_size }
import ./candidates { Pulls }
import ./group { Band, Group }

// The left side is 0, and the right is 1.
pub type Side = Int where 0 <= it <= 1

pub data Move { member: Size, from: Side }

// Each addition waits for the one before, so this many moves are summed side by side.
pub const batch_size = 4

// If a trace uses no more functions than this, a u16 can stand for both of its counts.
const max_tabled_total = 360

pub type Costs {
  // steps[n] is what a side's cost rises by, for a weight of 1, as a trace's count there reaches n.
  steps: List<F64>,

  // What a move to the right saves, for a weight of 1, by `cell`. It's 0.0 if the left is empty.
  tabled: List<F64>,
}

// Numbers each pair of how many functions a trace uses, and how many of those are on the left.
fn cell(total: Int, left: Int) -> Int { total * (total + 1) / 2 + left }

// Returns the costs for a group and all of its subgroups.
pub fn Costs.new(group: Group) -> Costs {
  most = Int(group.largest_total())
  steps =
    List.filled_by(most + 2, n => if n == 0 { 0.0 } else { F64(n).sqrt() - F64(n - 1).sqrt() })
  var tabled = List.filled((1 << 16) + 1, 0.0)
  for total in 0..=min(most, max_tabled_total) {
    for left in 1..=total {
      tabled[cell(total, left)] = steps[left] - steps[total - left + 1]
    }
  }

  Costs { steps, tabled }
}

// The traces' counts as a round's moves would leave them.
pub type Trial = counted(lefts: List<Tally>) | tabled(List<TabledBand>)

// A band's cells, and each move's word for that band in the batch that's being tried.
data TabledBand { cells: [u16; band_size], words: [u64; batch_size] }

pub fn Trial.new(group: Group) -> Trial {
  // A batch goes through all the bands, so most members should be in a good part of them.
  is_dense = 4 * group.entries.size >= group.members.size * group.bands.size
  if is_dense
      and (group.members.size <= max_tabled_total or group.largest_total() <= max_tabled_total) {
    :tabled(List.filled(group.bands.size, TabledBand {
      cells: [0; band_size],
      words: [0; batch_size],
    }))
  } else {
    :counted(List.filled(group.bands.size, [u32(0); band_size]))
  }
}

// Starts a round from these counts on the left, and sets what a first move would save for each
// trace. A trace's pull on a side where it has no function is never used.
pub simd fn Trial.restart(
  edit self,
  group: Group,
  lefts: [Tally],
  costs: Costs,
  edit pulls: [Pulls],
) {
  simd.enable_gathers()
  simd512.enable()
  match edit self {
    :counted(counts) => {
      counts.copy_from(lefts)
      for index, band in group.bands {
        counted_pulls(band, lefts[index], costs.steps, edit pulls[index])
      }
    }
    :tabled(tabled) => for index, band in group.bands {
      edit cells = tabled[index].cells
      left = lefts[index]
      for k in 0..band_size {
        // This is `cell`, in types that are narrow enough for vectors.
        total = u32(u16(band.totals[k]))
        cells[k] = u16(total * (total + 1) / 2 + left[k])
      }

      tabled_pulls(band, cells, costs.tabled[..(1 << 16) + 1], edit pulls[index])
    }
  }
}

inline fn counted_pulls(band: Band, lefts: Tally, steps: [F64], edit pulls: Pulls) {
  for k in 0..band.live.bit_width() {
    (left, right) = (Int(lefts[k]), Int(band.totals[k] - lefts[k]))
    pulls[0][k] = band.weights[k] * (steps[left] - steps[right + 1])
    pulls[1][k] = band.weights[k] * (steps[right] - steps[left + 1])
  }
}

inline fn tabled_pulls(band: Band, cells: [u16; band_size], tabled: [F64], edit pulls: Pulls) {
  require tabled.size == (1 << 16) + 1

  for k in 0..band.live.bit_width() {
    pulls[0][k] = band.weights[k] * tabled[cells[k]]
    pulls[1][k] = -(band.weights[k] * tabled[Int(cells[k]) + 1])
  }
}

// Tries some moves in turn, and returns what each saved.
pub inline fn Trial.make(
  edit self,
  moves: [Move],
  group: Group,
  costs: Costs,
) -> [F64; batch_size] {
  require moves.size <= batch_size

  var savings = [0.0; batch_size]
  match edit self {
    :counted(lefts) => for lane, move in moves {
      savings[lane] = counted_sum(move, group, costs.steps, edit lefts)
    }
    :tabled(tabled) => savings = tabled_sums(moves, group, costs.tabled[..1 << 16], edit tabled)
  }

  for lane, move in moves { savings[lane] *= F64(1 - 2 * move.from) }
  savings
}

simd fn counted_sum(move: Move, group: Group, steps: [F64], edit lefts: [Tally]) -> F64 {
  var sum = 0.0
  for entry in group.entries_of(move.member) {
    band = group.bands[entry.band()]
    edit counts = lefts[entry.band()]
    var bits = entry.bits()
    while bits != 0 {
      k = bits.trailing_zeros()
      left = Int(counts[k]) + move.from
      sum += band.weights[k] * (steps[left] - steps[Int(band.totals[k]) + 1 - left])
      counts[k] = u32(left + move.from - 1)
      bits &= bits - 1
    }
  }

  sum
}

simd fn tabled_sums(
  moves: [Move],
  group: Group,
  tabled: [F64],
  edit states: [TabledBand],
) -> [F64; batch_size] {
  require moves.size <= batch_size, tabled.size == 1 << 16, states.size == group.bands.size

  var froms = [u16(0); batch_size]
  for lane, move in moves {
    froms[lane] = u16(move.from)
    for entry in group.entries_of(move.member) { states[entry.band()].words[lane] = entry.bits() }
  }

  // A move that lacks a trace looks up cell 0 for it, and so adds 0.0.
  var sums = [0.0; batch_size], looked_up = [[u16(0); band_size]; batch_size]
  for index, edit state in states {
    var any_bits: u64 = 0
    for lane in 0..batch_size { any_bits |= state.words[lane] }
    if any_bits == 0 { continue }

    for half in 0..2 {
      var cells = [u16(0); 32]
      for k in 0..32 { cells[k] = state.cells[32 * half + k] }
      for lane in 0..batch_size {
        bits = state.words[lane] >> (32 * half)

        // A move to the left raises its cells before the lookup. One to the right lowers them
        // after.
        var before = [froms[lane]; 32], after = [1 - froms[lane]; 32]
        for k in 0..32 {
          before[k] = if bits & (u64(1) << k) != 0 { before[k] } else { 0 }
        }

        for k in 0..32 {
          after[k] = if bits & (u64(1) << k) != 0 { after[k] } else { 0 }
        }

        for k in 0..32 { cells[k] += before[k] }
        for k in 0..32 {
          looked_up[lane][32 * half + k] = if bits & (u64(1) << k) != 0 { cells[k] } else { 0 }
        }

        for k in 0..32 { cells[k] -= after[k] }
      }

      for k in 0..32 { state.cells[32 * half + k] = cells[k] }
    }

    state.words = [0; batch_size]
    weights = group.bands[index].weights
    var a = sums[0], b = sums[1], c = sums[2], d = sums[3]
    while any_bits != 0 {
      k = any_bits.trailing_zeros()
      a += weights[k] * tabled[looked_up[0][k]]
      b += weights[k] * tabled[looked_up[1][k]]
      c += weights[k] * tabled[looked_up[2][k]]
      d += weights[k] * tabled[looked_up[3][k]]
      any_bits &= any_bits - 1
    }

    sums = [a, b, c, d]
  }

  sums
}
