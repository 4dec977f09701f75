// Why the traces that are written read back as they were.

part of carry

pub spec fn spelled(lines: [List<u8>]) -> [u8] { lines.flat_map(line => line + ['\n']) }

spec fn header_of(launch: Launch) -> [u8] {
  "trace ".bytes + launch.name.bytes + [' '] + signed_decimal(launch.weight)
}

spec fn named(ids: [Id], all: [Name]) -> List<List<u8>> { ids.map(id => all.get(id) else []) }

pub spec fn lines_of(carried: [Listed], all: [Name]) -> List<List<u8>> {
  carried.flat_map(trace => [header_of(trace.launch)] + named(trace.functions, all))
}

pub spec fn is_word(word: [u8]) -> Bool {
  word.size > 0 and every byte in word { not byte.is_space() }
}

spec fn is_tidy(line: [u8]) -> Bool {
  line.size > 0
    and not line[0].is_space()
    and not line[line.size - 1].is_space()
    and every byte in line { byte != '\n' and byte != '\r' }
}

proof fn header_reads_back(launch: Launch) {
  spec header = header_of(launch)

  require is_word(launch.name.bytes)

  claim is_tidy(header) and is_header(header) and header[0] == 't'
  claim trace_format.says(header, launch.name.bytes, launch.weight)
}

// The file begins with the first `count` lines.
proof fn lines_read_back(file: [u8], lines: [List<u8>], count: Int) {
  spec end = spelled(lines[..count]).size

  require file == spelled(lines), trace_format.text_start(file) == 0, 0 <= count <= lines.size
  require every line in lines { is_tidy(line) }
  decreases count

  claim end <= file.size and trace_format.is_line_start(file, end)
  claim trace_format.lines_between(file, 0, end) == lines[..count]

  if count > 0 {
    (start, line) = (spelled(lines[..count - 1]).size, lines[count - 1])
    lines_read_back(file, lines, count - 1)
    prove file == spelled(lines[..count - 1]) + line + ['\n'] + spelled(lines[count..])
    traces.one_line(file, start, end - 1, end)
    traces.lines_join(file, 0, start, end)
  }
}

// Whether these lines give just these traces.
pub spec fn are_lines_of(lines: [List<u8>], carried: [Listed], all: [Name]) -> Bool {
  opaque
  headers(lines).size == carried.size
    and trace_format.has_only(lines, all)
    and every index, trace in carried {
      trace_format.says(headers(lines)[index], trace.launch.name.bytes, trace.launch.weight)
    }
    and every count in 0..carried.size + 1 {
      every id, name in all {
        trace_format.lists(lines, count, name)
          == (count > 0 and any listed in carried[count - 1].functions { listed == id })
      }
    }
}

// No list that the program builds is longer than this, but a proof's may be.
pub spec fn is_short(launch: Launch) -> Bool { header_of(launch).size <= Size.max_items() }

pub spec fn is_text_of(text: [u8], carried: [Listed], all: [Name]) -> Bool {
  opaque
  text == spelled(lines_of(carried, all)) and every trace in carried { is_short(trace.launch) }
}

pub spec fn can_be_written(carried: [Listed], all: [Name]) -> Bool {
  format.are_distinct(all)
    and every name in all { format.is_name(name) }
    and every trace in carried {
      is_word(trace.launch.name.bytes)
        and is_short(trace.launch)
        and every id in trace.functions { id < all.size }
    }
}

proof fn lists_join(a: [List<u8>], b: [List<u8>]) {
  claim every count in 0..headers(a + b).size + 1 {
    every name: List<u8> {
      trace_format.lists(a + b, count, name)
        == (trace_format.lists(a, count, name)
          or trace_format.lists(b, count - headers(a).size, name))
    }
  }

  prove every n in 0..b.size {
    (a + b)[a.size + n] == b[n]
      and headers((a + b)[..a.size + n]).size == headers(a).size + headers(b[..n]).size
  }
}

proof fn one_trace(trace: Listed, all: [Name]) {
  spec lines = [header_of(trace.launch)] + named(trace.functions, all)

  require can_be_written([trace], all)

  claim are_lines_of(lines, [trace], all)
    and every line in lines { is_tidy(line) and line.size <= Size.max_items() }
  claim lines[0][0] == 't'

  header_reads_back(trace.launch)
  prove every name in all { is_word(name) and not is_header(name) } by {
    format.names_have_no_spaces(name)
  }

  prove every n in 1..lines.size {
    lines[n] == all[trace.functions[n - 1]] and not is_header(lines[n])
  }

  prove every n in 1..lines.size + 1 { headers(lines[..n]) == [lines[0]] }
  prove every k, id in trace.functions {
    lines[k + 1] == all[id] and trace_format.lists(lines, 1, all[id])
  }
}

proof fn one_more_trace(
  lines: [List<u8>],
  carried: [Listed],
  more: [List<u8>],
  trace: Listed,
  all: [Name],
) {
  require are_lines_of(lines, carried, all), are_lines_of(more, [trace], all)
  claim are_lines_of(lines + more, carried + [trace], all)

  lists_join(lines, more)
  prove headers(lines + more) == headers(lines) + headers(more)
  prove every count in 0..carried.size + 1 {
    every name in all { not trace_format.lists(more, count - carried.size, name) }
  }

  prove every count in 0..carried.size + 1 {
    every name in all {
      trace_format.lists(lines + more, count, name) == trace_format.lists(lines, count, name)
    }
  }

  prove every name in all {
    trace_format.lists(lines + more, carried.size + 1, name) == trace_format.lists(more, 1, name)
  }
}

proof fn all_traces(carried: [Listed], all: [Name]) {
  spec lines = lines_of(carried, all)

  require can_be_written(carried, all)
  decreases carried.size

  claim are_lines_of(lines, carried, all)
    and every line in lines { is_tidy(line) and line.size <= Size.max_items() }
  claim if carried.size > 0 { lines.size > 0 and lines[0][0] == 't' }

  if carried.last() is some(last) {
    (earlier, more) =
      (carried[..carried.size - 1], [header_of(last.launch)] + named(last.functions, all))
    all_traces(earlier, all)
    one_trace(last, all)
    one_more_trace(lines_of(earlier, all), earlier, more, last, all)
  }
}

pub proof fn text_reads_back(carried: [Listed], all: [Name]) {
  spec file = spelled(lines_of(carried, all))

  require can_be_written(carried, all), carried.size > 0

  claim are_lines_of(trace_format.lines(file), carried, all) and file.last() == '\n'

  lines = lines_of(carried, all)
  all_traces(carried, all)
  prove lines == [lines[0]] + lines[1..] and file[0] == 't'
  lines_read_back(file, lines, lines.size)
}
