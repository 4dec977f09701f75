// Reads the lists of functions that launches used.
//
//   # A line that begins with # is a comment.
//   trace cold-start 70
//   main
//   load_config
//
// A `trace` line gives a name and a weight, and each line after it names one function.
//
// The file is cut into pieces at fixed offsets, and a piece has the lines that begin in it. Each
// core reads its piece through a small buffer.

import cores
import ./input { Input }
import ./names { Names, Slot }
import ./slot_set { Packer, SlotSet }

pub type Weight = Int where it >= 0

pub data Launch { name: Text, weight: Weight }

// A trace has a part for each piece of the file that it's in. Parts may overlap.
pub data Trace { launch: Launch, parts: List<SlotSet> }

pub spec fn Trace.has(self, slot: Slot) -> Bool {
  any part in @parts { part.has(slot) }
}

pub type Problem = not_utf8 | bad_header | bad_weight | no_header | unknown_function(Text)
pub data BadLine { number: Int, problem: Problem }

BadLine is Shown {
  fn text(self) -> Text {
    reason = match @problem {
      :not_utf8 => "this isn't UTF-8"
      :bad_header => "expected one function, or `trace NAME WEIGHT`"
      :bad_weight => "a weight is a whole number from 0 to 2^63 - 1"
      :no_header => "expected `trace NAME WEIGHT` before the first function"
      :unknown_function(name) => "the image has no function named {name}"
    }

    "line {@number}: {reason}"
  }
}

// These are only parameters so that tests can make them tiny.
pub data Sizes { piece: Size = 4 << 20, buffer: Size = 128 << 10 } where piece > 0, buffer > 0

const byte_order_mark = "\u{feff}"

// What was found in a piece, up to its first mistake. Its lines are numbered from 1.
data Piece {
  line_count: Size = 0,
  launches: List<Launch> = [],

  // The first set has the functions before any header, and then there's one for each header.
  sets: List<SlotSet> = [],
  first_line_without_header: Int? = none,
  mistake: BadLine? = none,
}

pub fn read_from(file: Input, known: Names, sizes: Sizes = Sizes {}) -> List<Trace> {
  has_mark = file.bytes(0, min(byte_order_mark.size, file.size())) == byte_order_mark.bytes
  text_start = if has_mark { byte_order_mark.size } else { 0 }
  starts = List.filled_by((file.size() - text_start).ceil_div(sizes.piece), index => {
    text_start + index * sizes.piece
  })

  pieces = cores.map(starts, start => {
    end = min(start + sizes.piece, file.size())
    first_line = if start == text_start { start } else { next_line(file, start, end) }
    read_piece(file, first_line, end, known, sizes.buffer)
  })

  file.check_unchanged()
  join(pieces)
}

fn join(take pieces: List<Piece>) -> List<Trace> {
  var traces = List<Trace>(), lines_before = 0
  for piece in take pieces {
    if traces.is_empty() and piece.first_line_without_header is some(number) {
      fail BadLine { number: lines_before + number, problem: :no_header }
    }

    if piece.mistake is some(bad) { fail BadLine { ..bad, number: lines_before + bad.number } }
    lines_before += piece.line_count
    var headers_passed = 0
    for set in take piece.sets {
      if not set.is_empty() { traces[traces.size - 1].parts.push(set) }
      if piece.launches.get(headers_passed) is some(launch) {
        traces.push(Trace { launch, parts: [] })
      }

      headers_passed += 1
    }
  }

  traces
}

// Returns where the first line from `start` on begins, or else `end` if none does before that.
fn next_line(file: Input, start: Size, end: Size) -> Size {
  for at in start - 1..end by 4096 {
    if file.bytes(at, min(at + 4096, end)).find('\n') is some(distance) { return at + distance + 1 }
  }

  end
}

// Reads the lines that begin from `start`, which is the start of one, up to `end`.
fn read_piece(file: Input, start: Size, end: Size, known: Names, buffer_size: Size) -> Piece {
  var piece = Piece {}, packer = Packer(known.slot_count()), used = List<Slot>()
  var buffer = List<u8>(), bounds = List<Size>(), slots = List<Slot>(), misses = List<Size>()
  var at = start, wanted = buffer_size
  while at < end {
    var size = min(wanted, file.size() - at)
    buffer.grow_to(size + 1 + names.margin, 0)
    file.fill(at, edit buffer[..size])
    if at + size == file.size() {
      buffer[size] = '\n'
      size += 1
    }

    names.find_line_bounds(buffer, size, edit bounds)
    line_count = bounds[..bounds.size - 1].partition_point(bound => at + bound < end)
    wanted = if line_count == 0 { 2 * wanted } else { buffer_size }
    slots.grow_to(line_count, 0)
    misses.clear()
    known.find_lines(buffer, bounds[..line_count + 1], edit slots[..line_count], edit misses)

    // The lines between two misses all name functions.
    var from = 0
    for miss in misses {
      piece.add_functions(slots[from..miss], edit used)
      line = buffer[bounds[miss]..bounds[miss + 1]].trim()
      piece.add_line(line, known, edit packer, edit used) catch problem {
        piece.mistake = BadLine { number: piece.line_count + 1, problem }
        return piece
      }

      from = miss + 1
    }

    piece.add_functions(slots[from..line_count], edit used)
    at += bounds[line_count]
  }

  piece.sets.push(packer.pack(edit used))
  piece
}

// Adds a line for each slot. `used` has the functions since the latest header.
fn Piece.add_functions(edit self, slots: [Slot], edit used: List<Slot>) {
  if @launches.is_empty() and used.is_empty() and not slots.is_empty() {
    @first_line_without_header = @line_count + 1
  }

  used.extend(slots)
  @line_count += slots.size
}

fn Piece.add_line(edit self, line: [u8], known: Names, edit packer: Packer, edit used: List<Slot>)
    fails Problem {
  // No function's name has a space, so a header is never taken for one.
  if known.find(line) is some(slot) { return @add_functions([slot], edit used) }

  if not line.is_empty() and line[0] != '#' {
    @launches.push(parse_header(line))
    @sets.push(packer.pack(edit used))
  }

  @line_count += 1
}

// Reads a line that isn't the name of any function.
fn parse_header(line: [u8]) -> Launch fails Problem {
  text = line.utf8() else fail :not_utf8
  match text.words().list() {
    ["trace", name, digits] => Launch {
      name,
      weight: digits.parse_digits(10) else fail :bad_weight,
    }
    [name] => fail :unknown_function(name)
    else => fail :bad_header
  }
}
