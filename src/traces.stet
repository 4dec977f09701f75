// Reads the lists of functions that launches used.
//
//   # A line that begins with # is a comment.
//   trace cold-start 70
//   main
//   load_config
//
// A `trace` line gives a name and a weight, and each line after it names one function.
//
// The file is cut into pieces at fixed offsets, and a piece has the lines that begin in it. Each
// core reads its piece through a small buffer.

part proofs/lines, proofs/pieces

import cores
import ./format
import ./input { Input }
import ./line_bounds
import ./names { Names, Slot }
import ./slot_set { Packer, SlotSet }
import ./trace_format { headers, is_header, is_line_start, lines_between }

pub type Weight = Int where it >= 0

pub data Launch { name: Text, weight: Weight }

// A trace has a part for each piece of the file that it's in. Parts may overlap.
pub data Trace { launch: Launch, parts: List<SlotSet> }

pub spec fn Trace.has(self, slot: Slot) -> Bool {
  any part in @parts { part.has(slot) }
}

pub type Problem =
  | stray_cr
  | not_utf8
  | bad_header
  | bad_weight
  | no_header
  | unknown_function(Text)
  | no_lf

pub data BadLine { number: Int, problem: Problem }

BadLine is Shown {
  fn text(self) -> Text {
    reason = match @problem {
      :stray_cr => "there's a CR inside this line, and only LF ends one"
      :not_utf8 => "this isn't UTF-8"
      :bad_header => "expected one function, or `trace NAME WEIGHT`"
      :bad_weight => "a weight is a whole number from 0 to 2^63 - 1"
      :no_header => "expected `trace NAME WEIGHT` before the first function"
      :unknown_function(name) => "the image has no function named {name}"
      :no_lf => "the last line has no LF, so the file may be cut short"
    }

    "line {@number}: {reason}"
  }
}

pub data NoTraces {}

NoTraces is Shown {
  fn text(self) -> Text { "there are no traces in this file" }
}

// These are only parameters so that tests can make them tiny.
pub data Sizes { piece: Size = 4 << 20, buffer: Size = 128 << 10 } where piece > 0, buffer > 0

const byte_order_mark = "\u{feff}"

// What was found in a piece, up to its first mistake. Its lines are numbered from 1.
data Piece {
  line_count: Size = 0,
  launches: List<Launch> = [],

  // The first set has the functions before any header, and then there's one for each header.
  sets: List<SlotSet> = [],
  first_line_without_header: Int? = none,
  mistake: BadLine? = none,
  lines: ProofOnly<List<List<u8>>> = proof_only([]),
}

// Whether the file is whole, and these are its traces, for functions with these names and slots.
pub spec fn are_read_from(traces: [Trace], file: [u8], all: [List<u8>], slots: [Slot]) -> Bool {
  traces.size > 0
    and file.last() == '\n'
    and match_lines(traces, trace_format.lines(file), all, slots)
}

// Whether these are the traces that the lines give, for functions with these names and slots, and
// the lines have nothing else.
pub spec fn match_lines(
  traces: [Trace],
  lines: [List<u8>],
  all: [List<u8>],
  slots: [Slot],
) -> Bool {
  opaque
  traces.size == headers(lines).size
    and slots.size == all.size
    and every index, trace in traces {
      trace_format.says(headers(lines)[index], trace.launch.name.bytes, trace.launch.weight)
        and every id, name in all {
          trace.has(slots[id]) == trace_format.lists(lines, index + 1, name)
        }
    }
    and trace_format.has_only(lines, all)
    and every name in all { not trace_format.lists(lines, 0, name) }
}

pub spec fn has_function_names(known: Names) -> Bool {
  every name in known.all { format.is_name(name) }
}

pub fn read_from(file: Input, known: Names, sizes: Sizes = Sizes {}) -> List<Trace> {
  proved require has_function_names(known)
  claim never uses files except [files.read]
  claim if succeeds { result.size > 0 }
  claim every contents: List<u8> {
    if succeeds and file.holds(contents) { are_read_from(result, contents, known.all, known.slots) }
  }

  has_mark = file.bytes(0, min(byte_order_mark.size, file.size())) == byte_order_mark.bytes
  text_start = if has_mark { byte_order_mark.size } else { 0 }

  pieces = read_pieces(file, cut_evenly(text_start, file.size(), sizes.piece), known, sizes.buffer)
  file.check_unchanged()
  line_count = pieces.sum(piece => piece.line_count)
  traces = join(pieces, proof_only(known))

  // A pipe whose writer failed looks like an empty file.
  if traces.is_empty() { fail NoTraces {} }
  if file.bytes(file.size() - 1, file.size())[0] != '\n' {
    fail BadLine { number: line_count, problem: :no_lf }
  }

  traces
}

// Returns offsets that run from `start` to `end`, at most `size` apart.
fn cut_evenly(start: Size, end: Size, size: Size) -> List<Size> {
  require start <= end, size > 0
  claim result.size > 0 and result[0] == start and result[result.size - 1] == end
  claim every k in 0..result.size - 1 { start <= result[k] <= result[k + 1] }

  List.filled_by((end - start).ceil_div(size) + 1, index => min(start + index * size, end))
}

// Reads the pieces between the cuts, the first of which is the start of the text.
fn read_pieces(file: Input, cuts: [Size], known: Names, buffer_size: Size) -> List<Piece> {
  proved require has_function_names(known), cuts.size > 0
  proved require every k in 0..cuts.size - 1 { cuts[0] <= cuts[k] <= cuts[k + 1] }
  claim if succeeds {
    every piece in result { piece.mistake is not none or piece.is_finished(known) }
  }

  claim every contents: List<u8> {
    if succeeds and file.holds(contents) {
      has_all_lines(result, contents, cuts[0], cuts[cuts.size - 1])
    }
  }

  indexes: List<Size> = List.filled_by(cuts.size - 1, index => index)
  pieces = cores.map(
    indexes,
    index => read_piece(file, cuts[0], cuts[index], cuts[index + 1], known, buffer_size),
  )

  prove every contents: List<u8> {
    if file.holds(contents) {
      every k in 0..pieces.size {
        pieces[k].has_lines(contents, cuts[0], cuts[indexes[k]], cuts[indexes[k] + 1])
      }
    }
  }

  prove every contents: List<u8> {
    if file.holds(contents) {
      has_all_lines(pieces, contents, cuts[0], cuts[cuts.size - 1])
    }
  } by {
    if file.holds(contents) { pieces_have_all_lines(contents, pieces, cuts) }
  }

  pieces
}

fn join(take pieces: List<Piece>, known: ProofOnly<Names>) -> List<Trace> {
  proved require every piece in pieces { piece.mistake is not none or piece.is_finished(known) }
  claim if succeeds {
    match_lines(result, all_lines(pieces), known.all, known.slots)
      and every piece in pieces { piece.mistake is none }
  }

  spec all = pieces
  var traces = List<Trace>(), lines_before = 0
  for index, piece in take pieces {
    if traces.is_empty() and piece.first_line_without_header is some(number) {
      fail BadLine { number: lines_before + number, problem: :no_header }
    }

    if piece.mistake is some(bad) { fail BadLine { ..bad, number: lines_before + bad.number } }
    lines_before += piece.line_count
    spec before = traces
    add_piece(piece, edit traces)
    proof one_more_piece(known, before, all_lines(all[..index]), all[index], traces)
  }

  proof joined_are_the_traces(traces, known, all_lines(all))
  traces
}

fn add_piece(take piece: Piece, edit traces: List<Trace>) {
  proved require piece.sets.size == piece.launches.size + 1
  claim has_added(old traces, piece, piece.sets.size, traces)

  for index, set in take piece.sets {
    if not set.is_empty() { traces[traces.size - 1].add(set) }
    if piece.launches.get(index) is some(launch) { traces.push(Trace { launch, parts: [] }) }
  }
}

fn Trace.add(edit self, take set: SlotSet) {
  claim @launch == old @launch
  claim every slot: Slot { @has(slot) == ((old self).has(slot) or set.has(slot)) }

  @parts.push(set)
}

// Returns where the first line from `start` on begins, or else `end` if none does before that.
fn next_line(file: Input, start: Size, end: Size) -> Size {
  require 0 < start <= end <= file.size()
  claim if succeeds { start <= result <= end }
  claim every contents: List<u8> {
    if succeeds and file.holds(contents) {
      (result == end or contents[result - 1] == '\n')
        and every at in start - 1..result - 1 { contents[at] != '\n' }
    }
  }

  var at = start - 1
  while at < end {
    invariant every contents: List<u8> {
      if file.holds(contents) {
        every earlier in start - 1..at { contents[earlier] != '\n' }
      }
    }

    next = min(at + 4096, end)
    if file.bytes(at, next).find('\n') is some(distance) { return at + distance + 1 }
    at = next
  }

  end
}

// Reads the lines that begin from `start` up to `end`.
fn read_piece(
  file: Input,
  text_start: Size,
  start: Size,
  end: Size,
  known: Names,
  buffer_size: Size,
) -> Piece {
  require text_start <= start <= end <= file.size()
  proved require has_function_names(known)
  claim if succeeds { result.mistake is not none or result.is_finished(known) }
  claim every contents: List<u8> {
    if succeeds and file.holds(contents) { result.has_lines(contents, text_start, start, end) }
  }

  var piece = Piece {}, packer = Packer(known.slot_count()), used = List<Slot>()
  var buffer = List<u8>(), bounds = List<Size>(), slots = List<Slot>(), misses = List<Size>()
  var at = if start == text_start { start } else { next_line(file, start, end) }
  var wanted = buffer_size
  prove every contents: List<u8> {
    if file.holds(contents) and text_start == trace_format.text_start(contents) {
      lines_between(contents, start, at) == []
    }
  } by {
    if file.holds(contents) and text_start == trace_format.text_start(contents) {
      no_lines(contents, start, at)
    }
  }

  while at < end {
    invariant at >= start and piece.is_right(known, used)

    // Each pass ends at the start of a line, and has seen every line before that.
    invariant every contents: List<u8> {
      if file.holds(contents) and text_start == trace_format.text_start(contents) {
        (at >= end or is_line_start(contents, at))
          and piece.lines == lines_between(contents, start, min(at, end))
      }
    }

    size = load(file, at, wanted, edit buffer)
    line_bounds.find(buffer, size, edit bounds)
    line_count = bounds[..bounds.size - 1].partition_point(bound => at + bound < end)
    wanted = if line_count == 0 { 2 * wanted } else { buffer_size }
    bounds.truncate(line_count + 1)
    slots.grow_to(line_count, 0)
    misses.clear()
    known.find_lines(buffer, bounds, edit slots[..line_count], edit misses)
    piece.add_lines(
      buffer,
      bounds,
      slots[..line_count],
      misses,
      known,
      edit packer,
      edit used,
    ) catch problem {
      piece.mistake = BadLine { number: piece.line_count + 1, problem }
      return piece
    }

    spec next = at + bounds[line_count]
    prove every contents: List<u8> {
      if file.holds(contents) and text_start == trace_format.text_start(contents) {
        (next >= end or is_line_start(contents, next))
          and piece.lines == lines_between(contents, start, min(next, end))
      }
    } by {
      if file.holds(contents) and text_start == trace_format.text_start(contents) {
        buffered_lines(buffer, size, bounds, line_count, contents, at, end)
        lines_join(contents, start, at, min(next, end))
      }
    }

    at += bounds[line_count]
  }

  piece.sets.push(packer.pack(edit used))
  piece
}

// Reads up to `wanted` bytes, and then a line feed if the file ends. Returns how many that makes.
fn load(file: Input, at: Size, wanted: Size, edit buffer: List<u8>) -> Size {
  claim every contents: List<u8> {
    if succeeds and file.holds(contents) { is_loaded(buffer, result, contents, at) }
  }

  size = min(wanted, file.size() - at)
  buffer.grow_to(size + 1 + line_bounds.margin, 0)
  file.fill(at, edit buffer[..size])
  if at + size < file.size() { return size }
  buffer[size] = '\n'
  size + 1
}

// Adds lines that have been looked up. `used` has the functions since the latest header.
fn Piece.add_lines(
  edit self,
  text: [u8],
  bounds: [Size],
  slots: [Slot],
  misses: [Size],
  known: Names,
  edit packer: Packer,
  edit used: List<Slot>,
) fails Problem {
  proved require has_function_names(known), @is_right(known, used)
  proved require line_bounds.are_lines(text, bounds), bounds.size == slots.size + 1
  proved require format.is_rising(misses), every line in misses { line < slots.size }
  proved require every line in 0..slots.size {
    misses.has(line) or known.has(line_bounds.line_of(text, bounds, line), slots[line])
  }

  claim if succeeds {
    @is_right(known, used) and @lines == old @lines + trimmed_lines(text, bounds, 0, slots.size)
  }

  prove every line in 0..slots.size {
    misses.has(line) or known.has(trimmed_line(text, bounds, line), slots[line])
  } by {
    if not misses.has(line) {
      is_no_header(known, line_bounds.line_of(text, bounds, line), slots[line])
    }
  }

  // The lines between two misses all name functions.
  var from = 0
  for index, miss in misses {
    invariant from == if index == 0 { 0 } else { misses[index - 1] + 1 }
    invariant @is_right(known, used) and @lines == old @lines + trimmed_lines(text, bounds, 0, from)

    @add_functions(
      slots[from..miss],
      proof_only(trimmed_lines(text, bounds, from, miss)),
      known,
      edit used,
    )
    proof missed_line(text, bounds, miss)
    @add_line(text[bounds[miss]..bounds[miss + 1]].trim(), known, edit packer, edit used)
    from = miss + 1
  }

  @add_functions(
    slots[from..],
    proof_only(trimmed_lines(text, bounds, from, slots.size)),
    known,
    edit used,
  )
}

// Adds a line for each slot.
fn Piece.add_functions(
  edit self,
  slots: [Slot],
  lines: ProofOnly<List<List<u8>>>,
  known: Names,
  edit used: List<Slot>,
) {
  proved require has_function_names(known), @is_right(known, used)
  proved require lines.size == slots.size, every k, slot in slots { known.has(lines[k], slot) }
  claim @is_right(known, used) and @lines == old @lines + lines

  if @launches.is_empty() and used.is_empty() and not slots.is_empty() {
    @first_line_without_header = @line_count + 1
  }

  used.extend(slots)
  @line_count += slots.size
  @lines = proof_only(@lines + lines)
  proof more_functions(known, old self, old used, self, lines, slots)
}

fn Piece.add_line(edit self, line: [u8], known: Names, edit packer: Packer, edit used: List<Slot>)
    fails Problem {
  proved require has_function_names(known),
    @is_right(known, used),
    every byte in line { byte != '\n' }
  claim if succeeds { @is_right(known, used) and @lines == old @lines + [line] }

  // No function's name has a space, so a header is never taken for one.
  if known.find(line) is some(slot) {
    return @add_functions([slot], proof_only([line]), known, edit used)
  }

  // Otherwise a comment could swallow lines that end with CR alone.
  if line.has('\r') { fail :stray_cr }
  proof other_line(known, @lines, line)
  if not line.is_empty() and line[0] != '#' {
    @launches.push(parse_header(line))
    @sets.push(packer.pack(edit used))
  }

  @line_count += 1
  @lines = proof_only(@lines + [line])
}

// Reads a line that isn't the name of any function.
fn parse_header(line: [u8]) -> Launch fails Problem {
  claim if succeeds {
    trace_format.says(line, result.name.bytes, result.weight)
      and any byte in line { byte.is_space() }
  }

  text = line.utf8() else fail :not_utf8
  match text.words().list() {
    ["trace", name, digits] => Launch {
      name,
      weight: digits.parse_digits(10) else fail :bad_weight,
    }
    [name] => fail :unknown_function(name)
    else => fail :bad_header
  }
}
