// Counts the pages of an image that traces touch.

import parallel
import ./bands { Tally, band_size }
import ./machine { Address }
import ./names { Slot }
import ./usage { Usage }

pub type PageSize = Int
  where 4 <= it <= 1 << 30 and it.is_power_of_two(), "must be a power of two from 4 to 2^30"

// How many pages each trace touches, and the sum of those times the traces' weights.
pub data Counts { by_trace: List<Size>, weighted_total: i128 }

// The pages are divided into this many runs, which are counted in parallel.
const run_count = 16

// The k-th function of the code has the slot slots[k], and is the bytes from starts[k] to the next.
pub fn count(used: Usage, slots: [Slot], starts: [Address], page_size: PageSize) -> Counts {
  require starts.size == slots.size + 1

  run_size = Int(starts[slots.size]).ceil_div(page_size).ceil_div(run_count) * page_size
  runs = parallel.filled_by(run_count, run => {
    count_run(used, slots, starts, run * run_size, (run + 1) * run_size, page_size)
  })

  by_trace: List<Size> = used.numbers.map(number => {
    runs.sum(tallies => tallies[number / band_size][number % band_size])
  })

  var weighted_total: i128 = 0
  for index, launch in used.launches { weighted_total += i128(launch.weight) * by_trace[index] }
  Counts { by_trace, weighted_total }
}

// The traces of a band that are known to touch a page.
data Touch { page: Int, bits: u64 }

// Counts the pages from the address `from` up to `to`.
simd fn count_run(
  used: Usage,
  slots: [Slot],
  starts: [Address],
  from: Size,
  to: Size,
  page_size: PageSize,
) -> List<Tally> {
  var tallies = List.filled(used.band_count, [u32(0); band_size])
  var latest = List.filled(used.band_count, Touch { page: -1, bits: 0 })
  shift = page_size.trailing_zeros()
  first = starts[1..].partition_point(end => end <= from)
  for k in first..starts[..slots.size].partition_point(start => start < to) {
    used.prefetch_ahead(slots, k)
    first_page = max(Int(starts[k]), from) >> shift
    last_page = (min(Int(starts[k + 1]), to) - 1) >> shift
    for entry in used.entries_of(slots[k]) {
      edit touch = latest[entry.band()]
      counted = if touch.page == first_page { touch.bits } else { 0 }
      bands.add(edit tallies[entry.band()], entry.bits() & ~counted, 1)
      touch = Touch { page: last_page, bits: entry.bits() | counted }
      if last_page > first_page {
        bands.add(edit tallies[entry.band()], entry.bits(), u32(last_page - first_page))
        touch.bits = entry.bits()
      }
    }
  }

  tallies
}
