// Reads the lists of functions that launches used.
//
//   # A line that begins with # is a comment.
//   trace cold-start 70
//   main
//   load_config
//
// A `trace` line gives a name and a weight, and each line after it names one function.
//
// This is the plain version of src/traces.stet, and only the tests run it.

import /src/image { Function, Id }

pub type Weight = Int where it >= 0

// Each function is listed once, however often the file named it.
pub data Trace { name: Text, weight: Weight, functions: List<Id> }

pub type Problem =
  | stray_cr
  | not_utf8
  | bad_header
  | bad_weight
  | no_header
  | unknown_function(Text)
  | no_lf

pub data BadLine { number: Int, problem: Problem }

BadLine is Shown {
  fn text(self) -> Text {
    reason = match @problem {
      :stray_cr => "there's a CR inside this line, and only LF ends one"
      :not_utf8 => "this isn't UTF-8"
      :bad_header => "expected one function, or `trace NAME WEIGHT`"
      :bad_weight => "a weight is a whole number from 0 to 2^63 - 1"
      :no_header => "expected `trace NAME WEIGHT` before the first function"
      :unknown_function(name) => "the image has no function named {name}"
      :no_lf => "the last line has no LF, so the file may be cut short"
    }

    "line {@number}: {reason}"
  }
}

pub data NoTraces {}

NoTraces is Shown {
  fn text(self) -> Text { "there are no traces in this file" }
}

pub fn parse(file: [u8], functions: [Function]) -> List<Trace> {
  var ids = Map<[u8], Id>()
  for id, function in functions { ids[function.name.bytes] = Id(id) }

  // For each function, the number of the latest trace that lists it, counting from 1.
  var listed_in = List.filled(functions.size, 0)
  var traces = List<Trace>(), number = 0
  text = file.strip_prefix("\u{feff}") else file
  for raw_line in text.split('\n') {
    number += 1
    line = raw_line.trim()
    if line.has('\r') { fail BadLine { number, problem: :stray_cr } }
    if line.is_empty() or line[0] == '#' { continue }

    // No function's name has a space, so a header is never taken for one.
    if ids.get(line) is some(id) {
      trace_number = traces.size
      edit trace = traces.last() else fail BadLine { number, problem: :no_header }
      if listed_in[id] != trace_number { trace.functions.push(id) }
      listed_in[id] = trace_number
    } else {
      traces.push(parse_header(line) catch problem { fail BadLine { number, problem } })
    }
  }

  if traces.is_empty() { fail NoTraces {} }
  if not text.ends_with("\n") { fail BadLine { number, problem: :no_lf } }
  traces
}

// Reads a line that isn't the name of any function.
fn parse_header(line: [u8]) -> Trace fails Problem {
  text = line.utf8() else fail :not_utf8
  match text.words().list() {
    ["trace", name, digits] => {
      weight = digits.parse_digits(10) else fail :bad_weight
      Trace { name, weight, functions: [] }
    }
    [name] => fail :unknown_function(name)
    else => fail :bad_header
  }
}
