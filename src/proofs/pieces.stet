// What a piece of a trace file holds once some lines are read, and why pieces join into traces.

part of traces

// Whether the function that has this slot is named after exactly `count` headers.
spec fn uses(known: Names, lines: [List<u8>], count: Int, slot: Slot) -> Bool {
  opaque

  claim if result { 0 <= count <= headers(lines).size }

  any n in 0..lines.size {
    known.has(lines[n], slot) and headers(lines[..n]).size == count
  }
}

spec fn are_launches(launches: [Launch], lines: [List<u8>]) -> Bool {
  launches.size == headers(lines).size and every k, launch in launches {
    trace_format.says(headers(lines)[k], launch.name.bytes, launch.weight)
  }
}

// `used` has the functions since the latest header.
spec fn Piece.is_right(self, known: Names, used: [Slot]) -> Bool {
  opaque
  are_launches(@launches, @lines)
    and trace_format.has_only(@lines, known.all)
    and @sets.size == @launches.size
    and every k, set in @sets {
      every slot: Slot { set.has(slot) == uses(known, @lines, k, slot) }
    }
    and every slot: Slot { used.has(slot) == uses(known, @lines, @sets.size, slot) }
}

spec fn Piece.is_finished(self, known: Names) -> Bool {
  opaque
  are_launches(@launches, @lines)
    and trace_format.has_only(@lines, known.all)
    and @sets.size == @launches.size + 1
    and every k, set in @sets {
      every slot: Slot { set.has(slot) == uses(known, @lines, k, slot) }
    }
}

// Whether these are the traces of the lines, and no function comes before the first header.
spec fn are_joined(traces: [Trace], known: Names, lines: [List<u8>]) -> Bool {
  opaque
  are_launches(traces.map(trace => trace.launch), lines)
    and trace_format.has_only(lines, known.all)
    and every k, trace in traces {
      every slot: Slot { trace.has(slot) == uses(known, lines, k + 1, slot) }
    }
    and every slot: Slot { not uses(known, lines, 0, slot) }
}

proof fn uses_join(known: Names, a: [List<u8>], b: [List<u8>], count: Int) {
  claim every slot: Slot {
    uses(known, a + b, count, slot)
      == (uses(known, a, count, slot) or uses(known, b, count - headers(a).size, slot))
  }

  prove every n in 0..b.size {
    (a + b)[a.size + n] == b[n]
      and headers((a + b)[..a.size + n]).size == headers(a).size + headers(b[..n]).size
  }
}

proof fn is_no_header(known: Names, line: [u8], slot: Slot) {
  require has_function_names(known), known.has(line, slot)
  claim format.is_name(line) and known.all.has(line)
  claim not is_header(line) and not trace_format.is_ignored(line)

  format.names_have_no_spaces(line)
}

proof fn more_functions(
  known: Names,
  before: Piece,
  used: [Slot],
  after: Piece,
  lines: [List<u8>],
  slots: [Slot],
) {
  require has_function_names(known), before.is_right(known, used)
  require lines.size == slots.size, every k, slot in slots { known.has(lines[k], slot) }
  require after.launches == before.launches,
    after.sets == before.sets,
    after.lines == before.lines + lines
  claim after.is_right(known, used + slots)

  prove every k, line in lines { not is_header(line) and known.all.has(line) } by {
    is_no_header(known, line, slots[k])
  }

  prove every k, line in lines {
    every other: Slot { known.has(line, other) == (other == slots[k]) }
  }

  prove every k in 0..before.sets.size + 1 {
    every slot: Slot {
      uses(known, after.lines, k, slot)
        == (uses(known, before.lines, k, slot) or (k == before.sets.size and slots.has(slot)))
    }
  } by {
    uses_join(known, before.lines, lines, k)
  }
}

// A line that names no function changes no trace's functions.
proof fn other_line(known: Names, lines: [List<u8>], line: [u8]) {
  require not known.all.has(line)
  claim every k in 0..headers(lines).size + 2 {
    every slot: Slot {
      uses(known, lines + [line], k, slot) == uses(known, lines, k, slot)
    }
  }

  claim headers(lines + [line])
    == if is_header(line) { headers(lines) + [line] } else { headers(lines) }

  prove every k in 0..headers(lines).size + 2 {
    every slot: Slot {
      uses(known, lines + [line], k, slot) == uses(known, lines, k, slot)
    }
  }
}

// Whether `after` is the traces `before`, with the first `count` sets of a piece and their headers.
spec fn has_added(before: [Trace], piece: Piece, count: Int, after: [Trace]) -> Bool {
  0 <= count <= piece.sets.size
    and after.size == before.size + min(count, piece.launches.size)
    and every k, trace in after {
      trace.launch
        == if k < before.size { before[k].launch } else { piece.launches[k - before.size] }
    }
    and every k, trace in after {
      set = k + 1 - before.size
      every slot: Slot {
        trace.has(slot)
          == ((k < before.size and before[k].has(slot))
            or (0 <= set < count and piece.sets[set].has(slot)))
      }
    }
    and (before.size > 0 or count == 0 or every slot: Slot { not piece.sets[0].has(slot) })
}

proof fn one_more_piece(
  known: Names,
  before: [Trace],
  lines: [List<u8>],
  piece: Piece,
  after: [Trace],
) {
  require are_joined(before, known, lines),
    piece.is_finished(known),
    has_added(before, piece, piece.sets.size, after)
  claim are_joined(after, known, lines + piece.lines)

  all = lines + piece.lines
  prove every k, trace in after {
    every slot: Slot { trace.has(slot) == uses(known, all, k + 1, slot) }
  } by {
    uses_join(known, lines, piece.lines, k + 1)
  }

  uses_join(known, lines, piece.lines, 0)
}

proof fn joined_are_the_traces(traces: [Trace], known: Names, lines: [List<u8>]) {
  require are_joined(traces, known, lines)
  claim match_lines(traces, lines, known.all, known.slots)

  prove every id, name in known.all {
    every count in 0..traces.size + 1 {
      uses(known, lines, count, known.slots[id]) == trace_format.lists(lines, count, name)
    }
  }
}
