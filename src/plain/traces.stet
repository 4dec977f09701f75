// Reads the lists of functions that launches used.
//
//   # A line that begins with # is a comment.
//   trace cold-start 70
//   main
//   load_config
//
// A `trace` line gives a name and a weight, and each line after it names one function.
//
// This is the plain version of src/traces.stet, and only the tests run it.

import parallel
import /src/image { Function, Id }

// Enough to keep the cores busy when some pieces are longer than others.
const piece_count = 16

pub type Weight = Int where it >= 0

// Each function is listed once, however often the file named it.
pub data Trace { name: Text, weight: Weight, functions: List<Id> }

pub type Problem =
  | stray_cr
  | not_utf8
  | bad_header
  | bad_weight
  | no_header
  | unknown_function(Text)
  | no_lf

pub data BadLine { number: Int, problem: Problem }

BadLine is Shown {
  fn text(self) -> Text {
    reason = match @problem {
      :stray_cr => "there's a CR inside this line, and only LF ends one"
      :not_utf8 => "this isn't UTF-8"
      :bad_header => "expected one function, or `trace NAME WEIGHT`"
      :bad_weight => "a weight is a whole number from 0 to 2^63 - 1"
      :no_header => "expected `trace NAME WEIGHT` before the first function"
      :unknown_function(name) => "the image has no function named {name}"
      :no_lf => "the last line has no LF, so the file may be cut short"
    }

    "line {@number}: {reason}"
  }
}

pub data NoTraces {}

NoTraces is Shown {
  fn text(self) -> Text { "there are no traces in this file" }
}

// Looking up the names is the slow part, so the file is cut into pieces that are read in parallel.
pub fn parse(file: [u8], functions: [Function]) -> List<Trace> {
  var ids = Map<[u8], Id>()
  for id, function in functions { ids[function.name.bytes] = Id(id) }

  text = file.strip_prefix("\u{feff}") else file
  cuts = cuts_between_traces(text)
  pieces = parallel.filled_by(cuts.size - 1, index => {
    parse_piece(text[cuts[index]..cuts[index + 1]], ids, functions.size) catch bad {
      lines_before = text[..cuts[index]].count(byte => byte == '\n')
      fail BadLine { ..bad, number: lines_before + bad.number }
    }
  })

  var traces = List<Trace>()
  for piece in take pieces { traces.append(piece) }
  if traces.is_empty() { fail NoTraces {} }
  if not text.ends_with("\n") {
    fail BadLine { number: text.count(byte => byte == '\n') + 1, problem: :no_lf }
  }

  traces
}

// Returns offsets that run from the start of the text to its end. The inner ones begin a header.
fn cuts_between_traces(text: [u8]) -> List<Int> {
  var cuts: List<Int> = [0], at = text.size / piece_count
  while text[at..].find_bytes("\ntrace ") is some(distance) {
    at += distance + 1

    // With no more words, the line names a function.
    if text[at..].cut('\n').0.words().count() > 1 {
      cuts.push(at)
      at = min(at + text.size / piece_count, text.size)
    }
  }

  cuts + [text.size]
}

fn parse_piece(text: [u8], ids: Map<[u8], Id>, function_count: Size) -> List<Trace> {
  // For each function, the number of the latest trace that lists it, counting from 1.
  var listed_in = List.filled(function_count, 0)
  var traces = List<Trace>(), number = 0
  for raw_line in text.split('\n') {
    number += 1
    line = raw_line.trim()
    if line.has('\r') { fail BadLine { number, problem: :stray_cr } }
    if line.is_empty() or line[0] == '#' { continue }

    // No function's name has a space, so a header is never taken for one.
    if ids.get(line) is some(id) {
      trace_number = traces.size
      edit trace = traces.last() else fail BadLine { number, problem: :no_header }
      if listed_in[id] != trace_number { trace.functions.push(id) }
      listed_in[id] = trace_number
    } else {
      traces.push(parse_header(line) catch problem { fail BadLine { number, problem } })
    }
  }

  traces
}

// Reads a line that isn't the name of any function.
fn parse_header(line: [u8]) -> Trace fails Problem {
  text = line.utf8() else fail :not_utf8
  match text.words().list() {
    ["trace", name, digits] => {
      weight = digits.parse_digits(10) else fail :bad_weight
      Trace { name, weight, functions: [] }
    }
    [name] => fail :unknown_function(name)
    else => fail :bad_header
  }
}
