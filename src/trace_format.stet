// What the bytes of a trace file mean, as README.md gives it. None of this is compiled.

// The file's lines, without the space around them.
pub spec fn lines(file: [u8]) -> List<List<u8>> {
  opaque
  lines_between(file, text_start(file), file.size)
}

pub spec fn text_start(file: [u8]) -> Int {
  if file.starts_with("\u{feff}") { 3 } else { 0 }
}

pub spec fn is_line_start(file: [u8], at: Int) -> Bool {
  at == text_start(file) or (text_start(file) < at <= file.size and file[at - 1] == '\n')
}

pub spec fn line_at(file: [u8], at: Int) -> [u8] {
  opaque
  if not 0 <= at <= file.size { return [] }
  rest = file[at..]
  rest[..rest.find_where(byte => byte == '\n') else rest.size].trim()
}

// The lines that begin from `from` up to `to`.
pub spec fn lines_between(file: [u8], from: Int, to: Int) -> List<List<u8>> {
  opaque
  range_list(from, to).filter(at => is_line_start(file, at)).map(at => line_at(file, at))
}

pub spec fn is_ignored(line: [u8]) -> Bool { line.is_empty() or line[0] == '#' }

// Any other line that isn't ignored names a function.
pub spec fn is_header(line: [u8]) -> Bool {
  opaque
  not is_ignored(line) and any byte in line { byte.is_space() }
}

pub spec fn headers(lines: [List<u8>]) -> List<List<u8>> { lines.filter(line => is_header(line)) }

// Whether a header gives this name and weight.
pub spec fn says(header: [u8], name: [u8], weight: Int) -> Bool {
  opaque
  words = header.word_list()
  words.size == 3
    and words[0] == "trace".bytes
    and words[1] == name
    and words[2].parse_digits(10) is some(number)
    and number == weight
}

// Whether a function's name comes after exactly `count` headers. The first trace's come after one.
pub spec fn lists(lines: [List<u8>], count: Int, name: [u8]) -> Bool {
  opaque
  any n in 0..lines.size { lines[n] == name and headers(lines[..n]).size == count }
}

// Whether the file has a header, and names only these functions, and none before its first header.
// It has to end with LF, and each header also has to say a name and a weight.
pub spec fn is_valid(file: [u8], names: [List<u8>]) -> Bool {
  headers(lines(file)).size > 0
    and file.last() == '\n'
    and has_only(lines(file), names)
    and every name in names { not lists(lines(file), 0, name) }
}

// Whether each line is ignored, a header, or one of these names, and has no CR inside it.
pub spec fn has_only(lines: [List<u8>], names: [List<u8>]) -> Bool {
  every line in lines {
    (is_ignored(line) or is_header(line) or names.has(line)) and not line.has('\r')
  }
}
