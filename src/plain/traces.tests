fn parsed(text: [u8]) -> List<Trace> {
  names = ["main", "draw", "trace"]
  parse(text, names.map(name => Function { name, start: 24, end: 28 }))
}

test "traces have a name, a weight and functions" {
  expect parsed("trace cold 70\nmain\ndraw\ntrace empty 0\ntrace warm 5\ndraw\n") == [
    Trace { name: "cold", weight: 70, functions: [0, 1] },
    Trace { name: "empty", weight: 0, functions: [] },
    Trace { name: "warm", weight: 5, functions: [1] },
  ]
  expect parsed("") fails NoTraces {}
}

test "comments, blank lines, spacing, CR LF and a byte-order mark are ignored" {
  expect parsed("\u{feff}# launches\r\n\r\n trace\tcold  1 \r\n  main\r\n  # more\ndraw\n")
    == [Trace { name: "cold", weight: 1, functions: [0, 1] }]
}

test "a function that's named again is listed once in each trace" {
  expect parsed("trace a 1\ndraw\nmain\ndraw\ntrace b 1\ndraw\ndraw\n")
      .map(trace => trace.functions)
    == [[1, 0], [1]]
}

test "a function may be named trace" {
  expect parsed("trace trace 1\ntrace\n") == [Trace { name: "trace", weight: 1, functions: [2] }]
}

test "a mistake is reported with its line" {
  expect parsed("\nmain") fails BadLine { number: 2, problem: :no_header }
  expect parsed("trace a 1\n\nmian") fails BadLine { number: 3, problem: :unknown_function("mian") }
  expect parsed(each("trace a", "main draw", "trace a 1 main")) fails BadLine {
    number: 1,
    problem: :bad_header,
  }

  expect parsed([0xff]) fails BadLine { number: 1, problem: :not_utf8 }
}

test "a weight is a whole number that fits in 63 bits" {
  expect parsed("trace a 9223372036854775807\n")[0].weight == Int.max_value()
  weight = each("-1", "1.5", "x", "9223372036854775808")
  expect parsed("trace a {weight}") fails BadLine { number: 1, problem: :bad_weight }
}

table Line | text: Str {
  header   | "trace a 1"
  indented | " trace b 2"
  main     | "main"
  padded   | "trace "
  comment  | "# trace c 3"
  blank    | ""
}

test "each header begins a trace, and only the first mistake is reported" (lines: List<Line>) {
  text = "trace first 1\n" + lines.map(line => "{line.text}\n").join("")
  expect parsed(text).size == 1 + lines.count(line => line is :header | :indented)

  number = text.count("\n") + 1
  _ = parsed(text + "mian\ntrace last 1\ndarw") catch BadLine(bad) {
    expect bad == BadLine { number, problem: :unknown_function("mian") }
    return
  }

  panic("the mistake wasn't reported")
}
