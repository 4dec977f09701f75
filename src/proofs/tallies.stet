// Why going through the functions in order, and remembering only the latest page, counts each page
// that a trace touches exactly once.

part of pages

// The pages of each function's first byte and its last.
spec data Spans { firsts: List<Int>, lasts: List<Int> }

spec fn Spans.of(starts: [Int], page_size: Int) -> Spans {
  opaque
  size = max(page_size, 1)
  ids = range_list(0, starts.size - 1)
  Spans { firsts: ids.map(k => starts[k] / size), lasts: ids.map(k => (starts[k + 1] - 1) / size) }
}

spec fn Spans.are_in_order(self) -> Bool {
  @lasts.size == @firsts.size and every k in 0..@firsts.size {
    0 <= @firsts[k] <= @lasts[k] and every j in 0..k { @lasts[j] <= @firsts[k] }
  }
}

// Whether the page is touched by one of the first `count` functions.
spec fn Spans.touch(self, is_used: [Bool], count: Int, page: Int) -> Bool {
  any k in 0..min(min(count, is_used.size), min(@firsts.size, @lasts.size)) {
    is_used[k] and @firsts[k] <= page <= @lasts[k]
  }
}

spec fn Spans.count(self, is_used: [Bool], count: Int, from: Int, to: Int) -> Int {
  opaque
  range_list(from, to).count(page => @touch(is_used, count, page))
}

proof fn spans_of_starts(starts: [Int], page_size: Int) {
  spec spans = Spans.of(starts, page_size)

  require format.are_starts(starts), page_size > 0

  claim spans.are_in_order() and spans.firsts.size == starts.size - 1
  claim every k in 0..starts.size - 1 {
    spans.firsts[k] == starts[k] / page_size and spans.lasts[k] == (starts[k + 1] - 1) / page_size
  }
}

spec fn tally_of(tallies: [Tally], number: Int) -> Int {
  if 0 <= number < tallies.size * band_size {
    tallies[number / band_size][number % band_size]
  } else {
    0
  }
}

spec fn is_noted(latest: [Touch], number: Int, page: Int) -> Bool {
  0 <= number < latest.size * band_size
    and latest[number / band_size].page == page
    and has_bit(latest[number / band_size].bits, number % band_size)
}

// Whether a trace's tally is right for the first `count` functions, and `latest` says which page it
// has touched, of those that a later function could touch too.
spec fn is_counted(
  spans: Spans,
  is_used: [Bool],
  count: Int,
  from: Int,
  to: Int,
  tallies: [Tally],
  latest: [Touch],
  number: Int,
) -> Bool {
  opaque
  tally_of(tallies, number) == spans.count(is_used, count, from, to) and every page in from..to {
    if 0 <= count < spans.firsts.size and page >= spans.firsts[count] {
      is_noted(latest, number, page) == spans.touch(is_used, count, page)
    }
  }
}

// What counting one function does for one band, and for one trace.
spec fn is_added(
  bits: u64,
  first: Int,
  last: Int,
  old_tally: Tally,
  old_touch: Touch,
  tally: Tally,
  touch: Touch,
) -> Bool {
  opaque

  claim if result { touch.page == last }

  touch.page == last and every k in 0..band_size {
    was_counted = old_touch.page == first and has_bit(old_touch.bits, k)
    tally[k]
        == old_tally[k] + (if has_bit(bits, k) { last - first + 1 - Int(was_counted) } else { 0 })
      and has_bit(touch.bits, k) == (has_bit(bits, k) or (first == last and was_counted))
  }
}

spec fn has_counted(
  is_used: Bool,
  first: Int,
  last: Int,
  old_tallies: [Tally],
  old_latest: [Touch],
  tallies: [Tally],
  latest: [Touch],
  number: Int,
) -> Bool {
  tally_of(tallies, number)
      == tally_of(old_tallies, number)
        + (if is_used { last - first + 1 - Int(is_noted(old_latest, number, first)) } else { 0 })
    and is_noted(latest, number, last) == (is_used or is_noted(old_latest, number, last))
}

proof fn one_more_function(
  spans: Spans,
  is_used: [Bool],
  k: Int,
  from: Int,
  to: Int,
  old_tallies: [Tally],
  old_latest: [Touch],
  tallies: [Tally],
  latest: [Touch],
  number: Int,
) {
  require spans.are_in_order(), is_used.size == spans.firsts.size, 0 <= k < is_used.size

  spec first = max(spans.firsts[k], from)
  spec last = min(spans.lasts[k], to - 1)

  require first <= last, every touch in latest { touch.page <= last }
  require is_counted(spans, is_used, k, from, to, old_tallies, old_latest, number)
  require has_counted(is_used[k], first, last, old_tallies, old_latest, tallies, latest, number)

  claim is_counted(spans, is_used, k + 1, from, to, tallies, latest, number)

  more_pages(spans, is_used, k, from, to)
}

proof fn more_pages(spans: Spans, is_used: [Bool], k: Int, from: Int, to: Int) {
  require spans.are_in_order(), is_used.size == spans.firsts.size, 0 <= k < is_used.size

  spec first = max(spans.firsts[k], from)
  spec last = min(spans.lasts[k], to - 1)

  decreases to - from

  claim spans.count(is_used, k + 1, from, to)
    == spans.count(is_used, k, from, to)
      + if is_used[k] and first <= last {
        last - first + 1 - Int(spans.touch(is_used, k, first))
      } else {
        0
      }

  if from < to { more_pages(spans, is_used, k, from, to - 1) }
}

proof fn none_counted_yet(spans: Spans, is_used: [Bool], count: Int, from: Int, to: Int) {
  require spans.are_in_order(),
    0 <= count <= spans.lasts.size,
    count == 0 or spans.lasts[count - 1] < from
  claim every page in from..to { not spans.touch(is_used, count, page) }
  claim spans.count(is_used, count, from, to) == 0
}

proof fn none_left_to_count(spans: Spans, is_used: [Bool], count: Int, from: Int, to: Int) {
  require spans.are_in_order(),
    0 <= count <= spans.firsts.size,
    count == spans.firsts.size or spans.firsts[count] >= to
  claim spans.count(is_used, spans.firsts.size, from, to) == spans.count(is_used, count, from, to)
}

proof fn counts_join(spans: Spans, is_used: [Bool], count: Int, middle: Int, to: Int) {
  require 0 <= middle <= to
  claim spans.count(is_used, count, 0, to)
    == spans.count(is_used, count, 0, middle) + spans.count(is_used, count, middle, to)
}

proof fn all_pages_counted(is_used: [Bool], starts: [Int], page_size: Int, to: Int) {
  require format.are_starts(starts), starts.size == is_used.size + 1, page_size > 0

  spec page_count = starts[is_used.size].ceil_div(page_size)
  spec spans = Spans.of(starts, page_size)

  require to >= page_count

  claim spans.count(is_used, is_used.size, 0, to) == pages_touched(is_used, starts, page_size)

  spans_of_starts(starts, page_size)
  prove every page in 0..to {
    spans.touch(is_used, is_used.size, page) == shares_a_byte(is_used, starts, page, page_size)
  } by {
    prove every k in 0..is_used.size {
      (spans.firsts[k] <= page) == (starts[k] < (page + 1) * page_size)
        and (page <= spans.lasts[k]) == (page * page_size < starts[k + 1])
    } by {
      page_of(starts[k], page, page_size)
    }
  }

  counts_join(spans, is_used, is_used.size, page_count, to)
}

proof fn page_of(address: Int, page: Int, page_size: Int) {
  require address >= 0, page_size > 0
  claim (address / page_size <= page) == (address < (page + 1) * page_size)
  claim (page <= address / page_size) == (page * page_size <= address)
}
