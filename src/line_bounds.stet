// Splits text into lines, 64 bytes at a time. Line i runs from bounds[i] up to bounds[i + 1].

import masks
import ./format

// How many bytes have to follow the text, since whole vectors are loaded. They may be anything.
pub const margin = 64

// Sets `bounds` to 0, and then the offset after each line feed in the first `size` bytes.
pub simd fn find(text: [u8], size: Size, edit bounds: List<Size>) {
  require size + margin <= text.size
  claim bounds.size > 0 and bounds[0] == 0 and has_every_line(text, bounds, size)
  claim are_lines(text, bounds) and every bound in bounds { bound <= size }

  bounds.clear()
  bounds.push(0)
  for row in 0..size.ceil_div(64) {
    invariant bounds.size > 0
      and bounds[0] == 0
      and has_every_line(text, bounds, min(64 * row, size))

    at = 64 * row
    var feeds = masks.bitmask_x64(k => text[at + k] == '\n')
    if size - at < 64 { feeds &= (u64(1) << (size - at)) - 1 }
    spec var next = at
    while feeds != 0 {
      invariant at <= next <= min(at + 64, size)
      invariant every k in 0..64 {
        has_bit(feeds, k) == (next <= at + k < size and text[at + k] == '\n')
      }

      feed = at + masks.first_set_bit(feeds)
      prove every skipped in next..feed {
        not has_bit(feeds, skipped - at) and text[skipped] != '\n'
      }

      bounds.push(feed + 1)
      spec next = feed + 1
      feeds = masks.clear_first_set_bit(feeds)
    }
  }
}

// Whether the text from each bound to the next is one line, with its line feed.
pub spec fn are_lines(text: [u8], bounds: [Size]) -> Bool {
  every line in 0..bounds.size - 1 { is_line(text, bounds[line], bounds[line + 1]) }
}

pub spec fn is_line(text: [u8], start: Int, next: Int) -> Bool {
  0 <= start < next <= text.size
    and text[next - 1] == '\n'
    and every at in start..next - 1 { text[at] != '\n' }
}

spec fn has_every_line(text: [u8], bounds: [Size], end: Int) -> Bool {
  are_lines(text, bounds)
    and bounds.last() is some(last)
    and last <= end <= text.size
    and every at in last..end { text[at] != '\n' }
    and format.is_rising(bounds)
}

// A line, without its LF or CR LF.
pub spec fn line_of(text: [u8], bounds: [Size], line: Int) -> [u8] {
  if not (0 <= line < bounds.size - 1 and bounds[line] < bounds[line + 1] <= text.size) {
    return []
  }

  (start, end) = (bounds[line], bounds[line + 1] - 1)
  if start < end and text[end - 1] == '\r' { text[start..end - 1] } else { text[start..end] }
}

pub inline fn line_at(text: [u8], start: Size, next: Size) -> [u8] {
  line = text[start..next - 1]
  line.strip_suffix("\r") else line
}
