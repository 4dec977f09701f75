// Counts the pages of an image that traces touch.

part proofs/tallies

import parallel
import ./bands { Entry, Tally, band_size }
import ./format
import ./machine { Address }
import ./names { Slot }
import ./traces { Trace }
import ./usage { Usage }

pub type PageSize = Int
  where 4 <= it <= 1 << 30 and it.is_power_of_two(), "must be a power of two from 4 to 2^30"

pub const default_page_size = 4096

// How many pages each trace touches, and the sum of those times the traces' weights.
pub data Counts { by_trace: List<Size>, weighted_total: i128 }

// The k-th function of the code has the slot slots[k], and is the bytes from starts[k] to the next.
pub spec fn are_exact(
  counts: Counts,
  traces: [Trace],
  slots: [Slot],
  starts: [Int],
  page_size: Int,
) -> Bool {
  opaque
  counts.by_trace.size == traces.size
    and every index, trace in traces {
      counts.by_trace[index] == pages_touched(uses(trace, slots), starts, page_size)
    }
    and counts.weighted_total == weighted_total(traces, slots, starts, page_size)
}

pub spec fn weighted_total(traces: [Trace], slots: [Slot], starts: [Int], page_size: Int) -> Int {
  opaque
  traces.sum(trace => trace.launch.weight * pages_touched(uses(trace, slots), starts, page_size))
}

pub spec fn uses(trace: Trace, slots: [Slot]) -> List<Bool> {
  opaque

  claim result.size == slots.size and every k, slot in slots { result[k] == trace.has(slot) }

  slots.map(slot => trace.has(slot))
}

// How many of the pages, up to the end of the code, share a byte with a function that's used.
pub spec fn pages_touched(is_used: [Bool], starts: [Int], page_size: Int) -> Int {
  opaque
  if page_size <= 0 or starts.size != is_used.size + 1 { return 0 }
  all_pages = range_list(0, starts[is_used.size].ceil_div(page_size))
  all_pages.count(page => shares_a_byte(is_used, starts, page, page_size))
}

spec fn shares_a_byte(is_used: [Bool], starts: [Int], page: Int, page_size: Int) -> Bool {
  any k in 0..min(is_used.size, starts.size - 1) {
    is_used[k] and starts[k] < (page + 1) * page_size and page * page_size < starts[k + 1]
  }
}

// The pages are divided into this many runs, which are counted in parallel.
const run_count = 16

pub fn count(used: Usage, slots: [Slot], starts: [Address], page_size: PageSize) -> Counts {
  require starts.size == slots.size + 1
  proved require format.are_starts(starts)
  claim are_exact(result, used.traces, slots, starts, page_size)

  run_pages = Int(starts[slots.size]).ceil_div(page_size).ceil_div(run_count)
  runs = parallel.filled_by(run_count, run => {
    count_run(used, slots, starts, run * run_pages, (run + 1) * run_pages, page_size)
  })

  spec spans = Spans.of(starts, page_size)
  var by_trace = List<Size>(), total: i128 = 0
  for index, number in used.numbers {
    invariant by_trace.size == index
    invariant total == weighted_total(used.traces[..index], slots, starts, page_size)

    spec is_used = uses(used.traces[index], slots)
    var pages: Size = 0
    for run, tallies in runs {
      invariant pages == spans.count(is_used, slots.size, 0, run * run_pages)

      proof counts_join(spans, is_used, slots.size, run * run_pages, (run + 1) * run_pages)
      pages += tallies[number / band_size][number % band_size]
    }

    proof all_pages_counted(is_used, starts, page_size, run_count * run_pages)
    by_trace.push(pages)
    total += i128(used.launches[index].weight) * pages
  }

  Counts { by_trace, weighted_total: total }
}

// The traces of a band that are known to touch a page.
data Touch { page: Int, bits: u64 }

// Counts the pages from number `from` up to `to`.
simd fn count_run(
  used: Usage,
  slots: [Slot],
  starts: [Address],
  from: Size,
  to: Size,
  page_size: PageSize,
) -> List<Tally> {
  require starts.size == slots.size + 1, from < to
  proved require format.are_starts(starts)
  spec spans = Spans.of(starts, page_size)
  claim every index, number in used.numbers {
    if number < result.size * band_size {
      tally_of(result, number) == spans.count(uses(used.traces[index], slots), slots.size, from, to)
    }
  }

  var tallies = List.filled(used.band_count, [u32(0); band_size])
  var latest = List.filled(used.band_count, Touch { page: -1, bits: 0 })
  shift = page_size.trailing_zeros()
  proof spans_of_starts(starts, page_size)
  first = starts[1..].partition_point(end => (Int(end) - 1) >> shift < from)
  end = starts[..slots.size].partition_point(start => Int(start) >> shift < to)
  prove end == 0 or spans.firsts[end - 1] < to
  prove end == slots.size or spans.firsts[end] >= to
  prove first <= end
  prove every index, number in used.numbers {
    if number < used.band_count * band_size {
      is_counted(spans, uses(used.traces[index], slots), first, from, to, tallies, latest, number)
    }
  } by {
    none_counted_yet(spans, uses(used.traces[index], slots), first, from, to)
  }

  for k in first..end {
    // No page has been noted past the last function's, so only this one's first can be met twice.
    invariant every touch in latest {
      touch.page < from or (k > 0 and touch.page <= spans.lasts[k - 1])
    }

    invariant every index, number in used.numbers {
      if number < used.band_count * band_size {
        is_counted(spans, uses(used.traces[index], slots), k, from, to, tallies, latest, number)
      }
    }

    used.prefetch_ahead(slots, k)
    first_page = max(Int(starts[k]) >> shift, from)
    last_page = min((Int(starts[k + 1]) - 1) >> shift, to - 1)
    prove first_page == max(spans.firsts[k], from) and last_page == min(spans.lasts[k], to - 1)
    spec (old_tallies, old_latest) = (tallies, latest)
    entries = used.entries_of(slots[k])
    count_function(entries, first_page, last_page, edit tallies, edit latest)
    prove every index, number in used.numbers {
      if number < used.band_count * band_size {
        is_counted(spans, uses(used.traces[index], slots), k + 1, from, to, tallies, latest, number)
      }
    } by {
      if number < used.band_count * band_size {
        one_more_function(
          spans,
          uses(used.traces[index], slots),
          k,
          from,
          to,
          old_tallies,
          old_latest,
          tallies,
          latest,
          number,
        )
      }
    }
  }

  prove every index in 0..used.numbers.size {
    spans.count(uses(used.traces[index], slots), slots.size, from, to)
      == spans.count(uses(used.traces[index], slots), end, from, to)
  } by {
    none_left_to_count(spans, uses(used.traces[index], slots), end, from, to)
  }

  tallies
}

// Counts a function's pages for the traces that use it. Only its first can have been counted
// before.
inline fn count_function(
  entries: [Entry],
  first_page: Int,
  last_page: Int,
  edit tallies: [Tally],
  edit latest: [Touch],
) {
  proved require bands.are_in_order(entries), first_page <= last_page, tallies.size == latest.size
  proved require every touch in latest { touch.page <= first_page }
  claim every touch in latest { touch.page <= last_page }
  claim every number in 0..tallies.size * band_size {
    has_counted(
      bands.has_trace(entries, number),
      first_page,
      last_page,
      old tallies,
      old latest,
      tallies,
      latest,
      number,
    )
  }

  for done, entry in entries {
    invariant every band in 0..tallies.size {
      (tallies[band] == (old tallies)[band] and latest[band] == (old latest)[band])
        or any k in 0..done { entries[k].band() == band }
    }

    invariant every k in 0..done {
      entries[k].band() < tallies.size
        and is_added(
          entries[k].bits(),
          first_page,
          last_page,
          (old tallies)[entries[k].band()],
          (old latest)[entries[k].band()],
          tallies[entries[k].band()],
          latest[entries[k].band()],
        )
    }

    count_band(
      entry.bits(),
      first_page,
      last_page,
      edit tallies[entry.band()],
      edit latest[entry.band()],
    )
  }

  prove every number in 0..tallies.size * band_size {
    has_counted(
      bands.has_trace(entries, number),
      first_page,
      last_page,
      old tallies,
      old latest,
      tallies,
      latest,
      number,
    )
  } by {
    if entries.find_where(entry => entry.band() == number / band_size) is some(k) {
      prove bands.has_trace(entries, number) == has_bit(entries[k].bits(), number % band_size)
      unfold is_added(
        entries[k].bits(),
        first_page,
        last_page,
        (old tallies)[number / band_size],
        (old latest)[number / band_size],
        tallies[number / band_size],
        latest[number / band_size],
      )
    }
  }
}

inline fn count_band(
  bits: u64,
  first_page: Int,
  last_page: Int,
  edit tally: Tally,
  edit touch: Touch,
) {
  proved require first_page <= last_page
  claim is_added(bits, first_page, last_page, old tally, old touch, tally, touch)
    and touch.page == last_page

  counted = if touch.page == first_page { touch.bits } else { 0 }

  bands.add(edit tally, bits & ~counted, 1)
  touch = Touch { page: last_page, bits: bits | counted }
  if last_page > first_page {
    bands.add(edit tally, bits, u32(last_page - first_page))
    touch.bits = bits
  }
}
