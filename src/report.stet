// Formats and prints counts of pages and functions, for people to read.

import io
import unicode
import ./carry { Summary, Changes }
import ./pages { Counts }
import ./traces { Launch }

pub data TitledCounts { title: Text, counts: Counts }

pub fn print(text: Str) { io.with_stdout(add => add(text)) }

pub fn comparison(launches: [Launch], before: Counts, after: Counts) -> Text {
  columns = [
    TitledCounts { title: "before", counts: before },
    TitledCounts { title: "after", counts: after },
  ]
  page_table(launches, columns) + verdict(before.weighted_total, after.weighted_total)
}

fn verdict(before: i128, after: i128) -> Text {
  if after >= before { return "kept the original order: no better one was found\n" }
  tenths = 1000 * (before - after) / before
  if tenths == 0 {
    return "reordered: the weighted total fell by less than 0.1%\n"
  }

  "reordered: the weighted total fell by {tenths / 10}.{tenths % 10}%\n"
}

// Returns a row for each trace and one for the weighted total, with a column for each count.
pub fn page_table(launches: [Launch], columns: [TitledCounts]) -> Text {
  var rows = [row("trace", "weight", columns.map(column => column.title))].list()
  for index, trace in launches {
    cells = columns.map(column => "{column.counts.by_trace[index]}")
    rows.push(row(trace.name, "{trace.weight}", cells))
  }

  rows.push(row("weighted total", "", columns.map(column => "{column.counts.weighted_total}")))
  lined_up(rows)
}

pub fn carried(summary: Summary) -> Text {
  var rows = [row("trace", "weight", ["kept", "renamed", "gone", "added"])].list()
  for index, trace in summary.launches {
    changes = summary.by_trace[index]
    cells = [changes.kept, changes.renamed, changes.gone, changes.added].map(count => "{count}")
    rows.push(row(trace.name, "{trace.weight}", cells))
  }

  Changes { kept, renamed, gone, added } = summary.whole
  lined_up(rows) + "functions: {kept} kept, {renamed} renamed, {gone} gone, {added} added\n"
}

fn lined_up(rows: [List<Text>]) -> Text {
  alignments = [unicode.Align.left] + List.filled(rows[0].size - 1, unicode.Align.right)
  unicode.format_table(rows, alignments)
}

fn row(name: Text, weight: Text, cells: [Text]) -> List<Text> { [name, weight] + cells }
