// A group of functions that's waiting to be ordered, and the traces that use them.
//
// A group numbers its own members and traces, and keeps only the traces that tell its
// members apart. So its tables shrink with each halving, and soon fit in the processor's cache.

part proofs/ranks

import masks
import parallel
import ./bands { Entry, Tally, band_size, no_entry }
import ./format
import ./id_lists
import ./image { Id }
import ./layout { Layout }
import ./packing { Packing }
import ./usage { Usage }

// How many functions are enough to be worth a core's attention.
const part_size = 1024

pub data Member { id: Id, size: u32 }

// What's known about each of 64 traces. One that isn't live is in no entry, and has a total of 0.
pub data Band {
  live: u64 = 0,
  weights: [F64; band_size] = [0.0; band_size],
  totals: Tally = [0; band_size],  // How many members each trace uses.

  // The share of the functions that each uses, in the groups just before and after this one.
  shares: [[F64; band_size]; 2] = [[0.0; band_size]; 2],
}

pub type Group {
  pub readonly members: List<Member>,
  pub readonly bands: List<Band>,

  // Member m owns entries[bounds[m]..bounds[m + 1]].
  pub readonly entries: List<Entry>,
  pub readonly bounds: List<Size>,
}
  claim id_lists.are_different(@ids())

pub spec fn Group.ids(self) -> List<Id> { @members.map(member => member.id) }

pub spec fn Group.ids_of(self, members: [u32]) -> List<Id> {
  members.map(member => @ids().get(member) else 0)
}

pub simd fn Group.largest_total(self) -> u32 {
  var largest: u32 = 0
  for band in @bands {
    for k in 0..band_size { largest = max(largest, band.totals[k]) }
  }

  largest
}

pub inline fn Group.entries_of(self, member: Size) -> [Entry] {
  @entries[@bounds[member]..@bounds[member + 1]]
}

// Returns the functions that are used by a trace with any weight, apart from `left_out`. They're
// sorted by which traces use them, heaviest first, which is a much better start for swapping than
// the image's order.
pub fn Group.of_traced(parts: Layout, used: Usage, left_out: Id? = none) -> Group {
  claim every id in result.ids() { id != left_out }

  band_count = used.weights.size.ceil_div(band_size)
  ranks = sorted_by_traces(parts, used, band_count, left_out)
  var bounds = List<Size>.filled(ranks.size + 1, 0)
  for member, rank in ranks { bounds[member + 1] = bounds[member] + rank.entry_count }

  var entries = List.filled(bounds[ranks.size], no_entry)
  cuts: List<Int> = List.filled_by(
    ranks.size.ceil_div(part_size) + 1,
    part => bounds[min(part * part_size, ranks.size)],
  )
  parallel.parts(edit entries, cuts, (part, edit its_entries) => {
    slots = ranks.chunk_up_to(part, part_size).map(rank => parts.slots[rank.id])
    for index, slot in slots {
      used.prefetch_ahead(slots, index)
      member = part * part_size + index
      for depth, entry in used.entries_of(slot)[..ranks[member].entry_count] {
        its_entries[bounds[member] - cuts[part] + depth] = Entry(entry.bits(), entry.band(), member)
      }
    }
  })

  var traces = bands.tally(entries, band_count).map(totals => Band { totals })
  for trace, weight in used.weights {
    edit band = traces[trace / band_size]
    band.live |= u64(1) << (trace % band_size)
    band.weights[trace % band_size] = weight
  }

  members = parallel.map(ranks, rank => Member { id: rank.id, size: parts.size_of(rank.id) })
  prove members.map(member => member.id) == ids_of(ranks)
  Group { members, bands: traces, entries, bounds }
}

// A function's place in the sort, as far as one of its entries decides that.
data Rank { major: u64, minor: u64, id: Id, entry_count: u32 }

// Sorts the traced functions as a dictionary would sort their lists of traces.
fn sorted_by_traces(parts: Layout, used: Usage, band_count: Size, left_out: Id?) -> List<Rank> {
  claim id_lists.are_different(ids_of(result))
  claim every id in ids_of(result) { id != left_out }

  var ranks = parallel.filled_by(parts.count(), id => {
    used.prefetch_ahead(parts.slots, id)
    entries = used.entries_of(parts.slots[id])
    var count = entries.size
    while count > 0 and entries[count - 1].band() >= band_count { count -= 1 }
    rank_of(Id(id), entries[..count], 0)
  })

  prove every id, rank in ranks { rank.id == id }
  ranks.retain(rank => rank.entry_count > 0 and rank.id != left_out)
  prove id_lists.are_different(ids_of(ranks))
  spec traced = ranks
  parallel.sort_with(edit ranks, (a, b) => is_before(a, b))
  proof same_ids(ranks, traced)

  var ties: List<Int> = [0]
  for index in 1..ranks.size {
    if is_before(ranks[index - 1], ranks[index]) and index >= ties[ties.size - 1] + part_size {
      ties.push(index)
    }
  }

  ties.push(ranks.size)
  spec sorted = ranks
  parallel.parts(edit ranks, ties, (number, edit part) => {
    invariant every k in 0..number { has_same_ids(ranks, sorted, ties[k], ties[k + 1]) }
    invariant every k in 0..number + 1 { ties[k] <= ties[number] }

    break_ties(edit part, parts, used)
  })

  proof parts_are_reordered(ranks, sorted, ties, ties.size - 1)
  ranks
}

// Takes ranks that are sorted by their first entries, and sorts those that tie by their later ones.
fn break_ties(edit ranks: [Rank], parts: Layout, used: Usage) {
  claim are_reordered(ranks, old ranks)

  var runs = [(0, ranks.size, 0)].list()
  while runs.pop() is some((start, end, depth)) {
    invariant is_permutation(ids_of(ranks), ids_of(old ranks))

    var from = start
    while from < end {
      var to = from + 1
      while to < end and not is_before(ranks[from], ranks[to]) { to += 1 }
      if to - from > 1 and ranks[from].has_more() {
        sort_deeper(edit ranks[from..to], depth + 1, parts, used)
        runs.push((from, to, depth + 1))
      }

      from = to
    }
  }
}

// Sorts ranks by their entries at this depth.
fn sort_deeper(edit ranks: [Rank], depth: Size, parts: Layout, used: Usage) {
  claim is_permutation(ids_of(ranks), ids_of(old ranks))

  for edit rank in ranks {
    rank = rank_of(rank.id, used.entries_of(parts.slots[rank.id])[..rank.entry_count], depth)
  }

  ranks.sort_with((a, b) => is_before(a, b))
}

// The first trace that only one of two lists has puts that list first, unless the other has ended.
// So the rank is the band, then a 0 for each trace that's in the list or after its end, and then
// the list's length. It's all zero if there's no such entry.
inline fn rank_of(id: Id, entries: [Entry], depth: Size) -> Rank {
  claim result.id == id

  entry_count = u32(entries.size)
  entry = entries.get(depth) else return Rank { major: 0, minor: 0, id, entry_count }
  has_more = depth + 1 < entries.size
  before_end = if has_more {
    u64.max_value()
  } else {
    u64.max_value() >> entry.bits().leading_zeros()
  }

  gaps = (~entry.bits() & before_end).reverse_bits()
  length = u64(2 * entry.bits().count_ones() + Int(has_more))
  Rank {
    major: (u64(entry.band()) << 32) | (gaps >> 32),
    minor: (gaps <<% 32) | length,
    id,
    entry_count,
  }
}

fn Rank.has_more(self) -> Bool { @minor % 2 == 1 }

inline fn is_before(a: Rank, b: Rank) -> Bool {
  (a.major < b.major) | ((a.major == b.major) & (a.minor < b.minor))
}

// Returns the group of just these members, in order, without the traces that use all or none of
// them. `counts` says how many of them each trace uses. The members that are left out become the
// group's neighbor: the one before it if `others` is 0, and the one after it if that's 1.
pub simd fn Group.subgroup(self, members: [u32], counts: [Tally], others: Int) -> Group {
  require 0 <= others <= 1
  proved require format.is_rising(members)
  claim result.ids() == @ids_of(members) and every member in members { member < @members.size }

  (size, other_size) = (u32(members.size), F64(@members.size - members.size))
  var traces = List<Band>(), kept_traces = List<KeptTraces>(), trace_count = 0
  traces.reserve_exact(@bands.size)
  for index, old_band in @bands {
    kept = counts[index]
    live = masks.bitmask_x64(k => (kept[k] > 0) & (kept[k] < size))
    kept_traces.push(KeptTraces { live, band: u32(traces.size) })
    if live == 0 { continue }

    trace_count += live.count_ones()
    traces.push(old_band)
    edit band = traces[traces.size - 1]
    band.live = live
    for k in 0..band_size {
      band.shares[others][k] = F64(old_band.totals[k] - kept[k]) / other_size
    }

    for k in 0..band_size {
      band.totals[k] = if kept[k] < size { kept[k] } else { 0 }
    }
  }

  // Renumbering the traces is slow, so it waits until it would save a third of the bands.
  picked = members.map(member => @members[member])
  if trace_count > 0 and 3 * trace_count.ceil_div(band_size) <= 2 * traces.size {
    (entries, bounds) = @packed_entries(members, kept_traces)
    Group { members: picked, bands: packed_bands(traces, trace_count), entries, bounds }
  } else {
    (entries, bounds) = @masked_entries(members, kept_traces)
    Group { members: picked, bands: traces, entries, bounds }
  }
}

// Which of a band's traces a subgroup keeps, and the band's number there if they aren't renumbered.
data KeptTraces { live: u64, band: u32 }

fn Group.entry_count(self, members: [u32]) -> Size {
  members.sum(member => @bounds[Int(member) + 1] - @bounds[member])
}

// Returns the members' entries without the traces that are dropped, and the bounds of those.
fn Group.masked_entries(
  self,
  members: [u32],
  kept_traces: [KeptTraces],
) -> (List<Entry>, List<Size>) {
  var entries = List<Entry>(), bounds = List<Size>.filled(members.size + 1, 0)
  entries.reserve_exact(@entry_count(members))
  for number, member in members {
    for entry in @entries_of(member) {
      kept = kept_traces[entry.band()]
      bits = entry.bits() & kept.live
      if bits != 0 { entries.push(Entry(bits, kept.band, number)) }
    }

    bounds[number + 1] = entries.size
  }

  (entries, bounds)
}

// The same, but with the traces renumbered so that there are no gaps between them.
simd fn Group.packed_entries(
  self,
  members: [u32],
  kept_traces: [KeptTraces],
) -> (List<Entry>, List<Size>) {
  var packings = List<Packing>(), trace_count: Size = 0
  for kept in kept_traces {
    packings.push(Packing(kept.live, trace_count))
    trace_count += kept.live.count_ones()
  }

  room = min(2 * @entry_count(members), members.size * trace_count.ceil_div(band_size)) + 1
  var entries = List.filled(room, no_entry)
  var bounds = List<Size>.filled(members.size + 1, 0), count: Size = 0
  for number, member in members {
    // This is the entry that's being filled. It's always stored, but only counted if it has a bit.
    var bits: u64 = 0, band: u32 = 0
    for entry in @entries_of(member) {
      packing = packings[entry.band()]
      (low, high) = packing.apply(entry.bits())
      is_same = packing.low_band == band
      count += Int((not is_same) & (bits != 0))
      bits = (if is_same { bits } else { 0 }) | low
      entries[count] = Entry(bits, packing.low_band, number)

      does_spill = packing.high_band != packing.low_band
      count += Int(does_spill & (bits != 0))
      (bits, band) = (if does_spill { high } else { bits }, packing.high_band)
      entries[count] = Entry(bits, band, number)
    }

    count += Int(bits != 0)
    bounds[number + 1] = count
  }

  entries.truncate(count)
  (entries, bounds)
}

fn packed_bands(sparse: [Band], trace_count: Size) -> List<Band> {
  var packed = List.filled(trace_count.ceil_div(band_size), Band {}), number: Size = 0
  for old_band in sparse {
    var live = old_band.live
    while live != 0 {
      (from, to) = (live.trailing_zeros(), number % band_size)
      edit band = packed[number / band_size]
      band.live |= u64(1) << to
      (band.weights[to], band.totals[to]) = (old_band.weights[from], old_band.totals[from])
      for side in 0..2 { band.shares[side][to] = old_band.shares[side][from] }
      number += 1
      live &= live - 1
    }
  }

  packed
}
