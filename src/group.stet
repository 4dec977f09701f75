// A group of functions that's waiting to be ordered, and the traces that use them.
//
// A group numbers its own members and traces from 0, and keeps only the traces that tell its
// members apart. So its tables shrink with each halving, and soon fit in the processor's cache.

import masks
import parallel
import ./bands { Entry, Tally, band_size }
import ./image { Id }
import ./layout { Layout }
import ./usage { Usage }

pub data Member { id: Id, size: u32 }

// The share of the functions that a trace uses, in the groups just before and after this one.
pub data Neighbors { before: F64 = 0.0, after: F64 = 0.0 }

pub type Group {
  pub readonly members: List<Member>,
  pub neighbors: List<Neighbors>,                // One for each trace.
  pub readonly weights: List<[F64; band_size]>,  // One for each band.
  pub readonly totals: List<Tally>,              // How many members each trace uses.

  // Member m owns entries[bounds[m]..bounds[m + 1]].
  pub readonly entries: List<Entry>,
  pub readonly bounds: List<Size>,
}

pub fn Group.trace_count(self) -> Size { @neighbors.size }

pub inline fn Group.entries_of(self, member: Size) -> [Entry] {
  @entries[@bounds[member]..@bounds[member + 1]]
}

// Returns the functions that are used by a trace with any weight. They're sorted by which traces
// use them, heaviest first, which is a much better start for swapping than the image's order.
pub fn Group.of_traced(parts: Layout, used: Usage) -> Group {
  band_count = used.weights.size.ceil_div(band_size)
  ids = sorted_by_traces(parts, used, band_count)
  slots = ids.map(id => parts.slots[id])

  var weights = List.filled(band_count, [0.0; band_size])
  for trace, weight in used.weights { weights[trace / band_size][trace % band_size] = weight }

  var entries = List<Entry>(), bounds: List<Size> = [0]
  for member, slot in slots {
    used.prefetch_ahead(slots, member)
    for entry in used.entries_of(slot) {
      if entry.band < band_count { entries.push(Entry { ..entry, owner: u32(member) }) }
    }

    bounds.push(entries.size)
  }

  Group {
    members: ids.map(id => Member { id, size: parts.size_of(id) }),
    neighbors: List.filled(used.weights.size, Neighbors {}),
    weights,
    totals: bands.tally(entries, band_count),
    entries,
    bounds,
  }
}

// A function's place in the sort, as far as one of its entries decides that.
data Rank { major: u64, minor: u64, id: Id }

// Sorts the functions as a dictionary would sort their lists of traces.
fn sorted_by_traces(parts: Layout, used: Usage, band_count: Size) -> List<Id> {
  var ranks = parallel.filled_by(parts.count(), id => {
    used.prefetch_ahead(parts.slots, id)
    rank_of(Id(id), used.entries_of(parts.slots[id]), 0, band_count)
  })

  ranks.retain(rank => rank.minor != 0)
  parallel.sort_with(edit ranks, (a, b) => is_before(a, b))

  var ties: List<Int> = [0]
  for index in 1..ranks.size {
    if is_before(ranks[index - 1], ranks[index]) and index >= ties[ties.size - 1] + 1024 {
      ties.push(index)
    }
  }

  ties.push(ranks.size)
  parallel.parts(edit ranks, ties, (_, edit part) => break_ties(edit part, parts, used, band_count))
  ranks.map(rank => rank.id)
}

// Takes ranks that are sorted by their first entries, and sorts those that tie by their later ones.
fn break_ties(edit ranks: [Rank], parts: Layout, used: Usage, band_count: Size) {
  var runs = [(0, ranks.size, 0)].list()
  while runs.pop() is some((start, end, depth)) {
    var from = start
    while from < end {
      var to = from + 1
      while to < end and not is_before(ranks[from], ranks[to]) { to += 1 }
      if to - from > 1 and ranks[from].has_more() {
        for edit rank in ranks[from..to] {
          rank = rank_of(rank.id, used.entries_of(parts.slots[rank.id]), depth + 1, band_count)
        }

        ranks[from..to].sort_with((a, b) => is_before(a, b))
        runs.push((from, to, depth + 1))
      }

      from = to
    }
  }
}

// The first trace that only one of two lists has puts that list first, unless the other has ended.
// So the rank is the band, then a 0 for each trace that's in the list or after its end, and then
// the list's length. It's all zero if there's no such entry.
inline fn rank_of(id: Id, entries: [Entry], depth: Size, band_count: Size) -> Rank {
  if depth >= entries.size or entries[depth].band >= band_count {
    return Rank { major: 0, minor: 0, id }
  }

  entry = entries[depth]
  has_more = depth + 1 < entries.size and entries[depth + 1].band < band_count
  before_end = if has_more {
    u64.max_value()
  } else {
    u64.max_value() >> entry.bits.leading_zeros()
  }

  gaps = (~entry.bits & before_end).reverse_bits()
  length = u64(2 * entry.bits.count_ones() + Int(has_more))
  Rank { major: (u64(entry.band) << 32) | (gaps >> 32), minor: (gaps <<% 32) | length, id }
}

fn Rank.has_more(self) -> Bool { @minor % 2 == 1 }

inline fn is_before(a: Rank, b: Rank) -> Bool {
  (a.major < b.major) | ((a.major == b.major) & (a.minor < b.minor))
}

// Returns the group of just these members, in order, without the traces that use all or none of
// them. `counts` says how many of them each trace uses, and `neighbors_of` is given its old number.
pub fn Group.subgroup(
  self,
  members: [u32],
  counts: [Tally],
  neighbors_of: fn(Size) -> Neighbors,
) -> Group {
  var packings = List<Packing>(), trace_count: Size = 0
  packings.reserve_exact(counts.size)
  for band_counts in counts {
    kept = used_by_some(band_counts, u32(members.size))
    packings.push(Packing(kept, trace_count))
    trace_count += kept.count_ones()
  }

  band_count = trace_count.ceil_div(band_size)
  var weights = List.filled(band_count, [0.0; band_size])
  var totals = List.filled(band_count, [u32(0); band_size])
  var neighbors = List.filled(trace_count, Neighbors {}), number: Size = 0
  for band, packing in packings {
    var kept = packing.kept
    while kept != 0 {
      k = masks.first_set_bit(kept)
      weights[number / band_size][number % band_size] = @weights[band][k]
      totals[number / band_size][number % band_size] = counts[band][k]
      neighbors[number] = neighbors_of(band * band_size + k)
      number += 1
      kept = masks.clear_first_set_bit(kept)
    }
  }

  (entries, bounds) = @repacked(members, packings, band_count)
  Group {
    members: members.map(member => @members[member]),
    neighbors,
    weights,
    totals,
    entries,
    bounds,
  }
}

simd fn used_by_some(counts: Tally, member_count: u32) -> u64 {
  masks.bitmask_x64(k => (counts[k] > 0) & (counts[k] < member_count))
}

// Returns the members' entries with their traces renumbered, and the bounds of those.
simd fn Group.repacked(
  self,
  members: [u32],
  packings: [Packing],
  band_count: Size,
) -> (List<Entry>, List<Size>) {
  old_count = members.sum(member => @bounds[member + 1] - @bounds[member])
  room = min(2 * old_count, members.size * band_count) + 1
  var entries = List.filled(room, Entry { bits: 0, band: 0, owner: 0 })
  var bounds = List<Size>.filled(members.size + 1, 0), count: Size = 0
  for number, member in members {
    // This is the entry that's being filled. It's always stored, but only counted if it has a bit.
    var bits: u64 = 0, band: u32 = 0
    owner = u32(number)
    for entry in @entries_of(member) {
      packing = packings[entry.band]
      (low, high) = packing.apply(entry.bits)
      is_same = packing.low_band == band
      count += Int((not is_same) & (bits != 0))
      bits = (if is_same { bits } else { 0 }) | low
      entries[count] = Entry { bits, band: packing.low_band, owner }

      does_spill = packing.high_band != packing.low_band
      count += Int(does_spill & (bits != 0))
      (bits, band) = (if does_spill { high } else { bits }, packing.high_band)
      entries[count] = Entry { bits, band, owner }
    }

    count += Int(bits != 0)
    bounds[number + 1] = count
  }

  entries.truncate(count)
  (entries, bounds)
}

// How to close up the traces of a band that are kept, and where they then go. They may spill from
// one new band into the next.
data Packing {
  kept: u64,
  movers: [u64; 6],  // The bits that move down by 1, by 2, by 4 and so on.
  shift: Int where 0 <= it < band_size,
  low_band: u32,
  high_band: u32,
}

// This is the parallel prefix method of Hacker's Delight, section 7-4.
fn Packing.new(kept: u64, first_number: Size) -> Packing {
  var movers = [u64(0); 6], remaining = kept, holes = ~kept <<% 1
  for step in 0..6 {
    var odd = holes
    for doubling in 0..6 { odd ^= odd <<% (1 << doubling) }
    movers[step] = odd & remaining
    remaining = (remaining ^ movers[step]) | (movers[step] >> (1 << step))
    holes &= ~odd
  }

  Packing {
    kept,
    movers,
    shift: first_number % band_size,
    low_band: u32(first_number / band_size),
    high_band: u32((first_number + max(kept.count_ones() - 1, 0)) / band_size),
  }
}

// Returns the bits for the low band and for the high one.
inline fn Packing.apply(self, bits: u64) -> (u64, u64) {
  var packed = bits & @kept
  for step in 0..6 {
    moving = packed & @movers[step]
    packed = (packed ^ moving) | (moving >> (1 << step))
  }

  (packed <<% @shift, (packed >> 1) >> (63 - @shift))
}
