// Why reading a trace file in pieces, through a small buffer, sees each of its lines once.

part of traces

spec fn trimmed_lines(text: [u8], bounds: [Size], from: Int, to: Int) -> List<List<u8>> {
  opaque

  claim result.size == max(to - from, 0)
  claim every k in 0..to - from { result[k] == trimmed_line(text, bounds, from + k) }

  range_list(from, to).map(line => trimmed_line(text, bounds, line))
}

spec fn trimmed_line(text: [u8], bounds: [Size], line: Int) -> [u8] {
  if not (0 <= line < bounds.size - 1 and bounds[line] < bounds[line + 1] <= text.size) {
    return []
  }

  text[bounds[line]..bounds[line + 1] - 1].trim()
}

proof fn missed_line(text: [u8], bounds: [Size], line: Int) {
  require line_bounds.are_lines(text, bounds), 0 <= line < bounds.size - 1
  claim text[bounds[line]..bounds[line + 1]].trim() == trimmed_line(text, bounds, line)
  claim every byte in trimmed_line(text, bounds, line) { byte != '\n' }
}

pub proof fn lines_join(file: [u8], from: Int, middle: Int, to: Int) {
  require from <= middle <= to
  claim lines_between(file, from, to)
    == lines_between(file, from, middle) + lines_between(file, middle, to)

  range_list_join(from, middle, to)
}

proof fn no_lines(file: [u8], from: Int, to: Int) {
  require every at in from..to { not is_line_start(file, at) }
  claim lines_between(file, from, to) == []
}

// Whether the buffer has the file's bytes from `at`, and then a line feed if they reach its end.
spec fn is_loaded(buffer: [u8], size: Int, file: [u8], at: Int) -> Bool {
  0 <= size <= buffer.size and 0 <= at and at + size <= file.size + 1 and every k in 0..size {
    buffer[k] == if at + k < file.size { file[at + k] } else { '\n' }
  }
}

proof fn buffered_lines(
  buffer: [u8],
  size: Int,
  bounds: [Size],
  count: Int,
  file: [u8],
  at: Int,
  end: Int,
) {
  require is_loaded(buffer, size, file, at), is_line_start(file, at), at < end <= file.size
  require line_bounds.are_lines(buffer, bounds),
    0 <= count < bounds.size,
    bounds[0] == 0,
    bounds[count] <= size
  require count == 0 or at + bounds[count - 1] < end
  decreases count
  claim at + bounds[count] >= end or is_line_start(file, at + bounds[count])
  claim lines_between(file, at, min(at + bounds[count], end))
    == trimmed_lines(buffer, bounds, 0, count)

  if count == 0 {} else {
    (from, to) = (bounds[count - 1], bounds[count])
    buffered_lines(buffer, size, bounds, count - 1, file, at, end)
    one_line(file, at + from, at + to - 1, min(at + to, end))
    lines_join(file, at, at + from, min(at + to, end))
  }
}

pub proof fn one_line(file: [u8], start: Int, feed: Int, to: Int) {
  require is_line_start(file, start), start <= feed <= file.size, start < to <= feed + 1
  require feed == file.size or file[feed] == '\n', every at in start..feed { file[at] != '\n' }
  claim lines_between(file, start, to) == [file[start..feed].trim()]

  lines_join(file, start, start + 1, to)
  no_lines(file, start + 1, to)
  prove lines_between(file, start, start + 1) == [trace_format.line_at(file, start)]
}

proof fn pieces_cover(file: [u8], pieces: [Piece], starts: [Size], count: Int) {
  require starts.size == pieces.size + 1, 0 <= count <= pieces.size
  require every k, piece in pieces {
    starts[0] <= starts[k] <= starts[k + 1]
      and piece.lines == lines_between(file, starts[k], starts[k + 1])
  }

  decreases count
  claim all_lines(pieces[..count]) == lines_between(file, starts[0], starts[count])

  if count == 0 {} else {
    pieces_cover(file, pieces, starts, count - 1)
    lines_join(file, starts[0], starts[count - 1], starts[count])
  }
}

spec fn all_lines(pieces: [Piece]) -> List<List<u8>> { pieces.flat_map(piece => piece.lines) }

// These two hold of anything if there was a mistake, or the text doesn't start where it was taken
// to.
spec fn Piece.has_lines(self, file: [u8], text_start: Int, from: Int, to: Int) -> Bool {
  opaque
  @mistake is not none
    or text_start != trace_format.text_start(file)
    or @lines == lines_between(file, from, to)
}

spec fn has_all_lines(pieces: [Piece], file: [u8], text_start: Int, end: Int) -> Bool {
  opaque
  (any piece in pieces { piece.mistake is not none })
    or text_start != trace_format.text_start(file)
    or all_lines(pieces) == lines_between(file, text_start, end)
}

proof fn pieces_have_all_lines(file: [u8], pieces: [Piece], cuts: [Size]) {
  require cuts.size == pieces.size + 1
  require every k, piece in pieces {
    cuts[0] <= cuts[k] <= cuts[k + 1] and piece.has_lines(file, cuts[0], cuts[k], cuts[k + 1])
  }

  claim has_all_lines(pieces, file, cuts[0], cuts[pieces.size])

  if cuts[0] == trace_format.text_start(file) and every piece in pieces { piece.mistake is none } {
    pieces_cover(file, pieces, cuts, pieces.size)
  }
}
