import ./image { Function }
import ./plain/traces as plain

const all_names: List<Text> = [
  "main",
  "trace",
  "größe",
  "n".repeat(32),
  "n".repeat(33),
  "n".repeat(99),
]

type Reading = traces(List<(Text, Int, List<Int>)>) | refused(Text)

fn plain_reading(text: [u8]) -> Reading {
  functions = all_names.map(name => Function { name, start: 24, end: 28 })
  traces = plain.parse(text, functions) catch bad { return :refused("{bad}") }
  :traces(
    traces.map(trace => (trace.name, trace.weight, trace.functions.map(id => Int(id)).sorted()))
  )
}

fn reading(text: [u8], sizes: Sizes) -> Reading {
  (known, slots) = names.index(all_names.map(name => name.bytes))
  traces = read_from(input.in_memory(copy text), known, sizes) catch bad {
    return :refused("{bad}")
  }

  :traces(traces.map(trace => {
    var ids = List<Int>()
    for part in trace.parts {
      var cursor = part.cursor()
      while cursor.slot < known.slot_count() {
        ids.push_unique(slots.find(Slot(cursor.slot)) else panic("no function has this slot"))
        cursor.advance()
      }
    }

    (trace.launch.name, trace.launch.weight, ids.sorted())
  }))
}

type Line = header(u8) | function(u8) | padded(u8) | windows(u8) | comment | blank

fn Line.text(self) -> Text {
  match self {
    :header(weight) => "{" ".repeat(weight % 2)}trace t{weight}\t{weight}"
    :function(id) => all_names[Int(id) % all_names.size]
    :padded(id) => " {all_names[Int(id) % all_names.size]}\t"
    :windows(id) => "{all_names[Int(id) % all_names.size]}\r"
    :comment => "# trace c 3"
    :blank => ""
  }
}

const mistakes: List<List<u8>> = [
  copy "mian".bytes,
  copy "main\u{0}".bytes,
  copy "\u{feff}main".bytes,
  copy "n".repeat(34).bytes,
  copy "trace a".bytes,
  copy "trace a -1".bytes,
  copy "trace a 9223372036854775808".bytes,
  copy "# more\rtrace a 1".bytes,
  copy "trace a\r1".bytes,
  copy "main\rmain".bytes,
  [0xff],
]

test "a file is read as the plain reader reads it, wherever it's cut" (
  lines: List<Line>,
  piece: u8,
  buffer: u8,
  opening: u8,
  mistake: (u8, u8),
) {
  sizes = Sizes { piece: Int(piece) + 1, buffer: Int(buffer) + 1 }
  start = ["trace first 1\n", "\u{feff}trace first 1\r\n", "", "\u{feff}"][opening % 4]
  var texts = lines.map(line => line.text().into_bytes())
  for ending in ["\n", ""] {
    text = concat([start, texts.join("\n"), ending])
    expect reading(text, sizes) == plain_reading(text)
    expect reading(text, Sizes {}) == plain_reading(text)
  }

  texts.insert(Int(mistake.0) % (texts.size + 1), mistakes[Int(mistake.1) % mistakes.size])
  invalid = concat([start, texts.join("\n"), "\ndarw\n"])
  expect reading(invalid, sizes) == plain_reading(invalid)
}

table Ending | text: Str {
  lf         | "\n"
  cr_lf      | "\r\n"
  cr         | "\r"
}

test "however its lines end, a file is either refused or read with none of them lost" (
  lines: List<(Line, Ending)>,
  piece: u8,
  buffer: u8,
) {
  sizes = Sizes { piece: Int(piece) + 1, buffer: Int(buffer) + 1 }
  var text = "trace first 1\n", meant = "trace first 1\n"
  for (line, ending) in lines {
    text.add("{line.text()}{ending.text}")
    meant.add("{line.text()}\n")
    expect reading(text, sizes) == plain_reading(text)

    // The file itself has to end with LF.
    found = reading(if ending is :cr { "{text}\n" } else { text }, sizes)
    if found is :refused(_) {
      expect lines.any(((_, other)) => other is :cr)
      return
    }

    expect found == plain_reading(meant)
  }
}

test "wherever a file is cut inside a line, that line is refused" (
  lines: List<Line>,
  piece: u8,
  buffer: u8,
) {
  sizes = Sizes { piece: Int(piece) + 1, buffer: Int(buffer) + 1 }
  var text = copy "trace first 1\n".bytes
  for line in lines.first_items(12) {
    expect reading(text, sizes) is :traces(_)
    for byte in line.text().bytes {
      text.push(byte)
      found = reading(text, sizes)
      expect found is :refused(message)
        and message.starts_with("line {text.count(b => b == '\n') + 1}: ")
      expect found == plain_reading(text)
    }

    text.push('\n')
  }
}

test "a line may be longer than a piece, and than the search for its end" {
  text = "trace a 9223372036854775807\n#{"x".repeat(20_000)}\nmain\n{" ".repeat(9000)}trace\n"
  expect reading(text, Sizes { piece: each(5000, 30_000), buffer: 100 })
    == :traces([("a", Int.max_value(), [0, 1])])
}
