// Formats page counts for people to read.

import unicode
import ./plain/pages { Counts }
import ./plain/reorder { Outcome }
import ./plain/traces { Trace }

pub data Column { title: Text, counts: Counts }

pub fn comparison(launches: [Trace], outcome: Outcome) -> Text {
  columns = [
    Column { title: "before", counts: outcome.before },
    Column { title: "after", counts: outcome.after },
  ]

  page_table(launches, columns) + verdict(outcome)
}

fn verdict(outcome: Outcome) -> Text {
  if not outcome.is_improved() { return "kept the original order: no better one was found\n" }
  before = outcome.before.weighted_total
  tenths = 1000 * (before - outcome.after.weighted_total) / before
  if tenths == 0 {
    return "reordered: the weighted total fell by less than 0.1%\n"
  }

  "reordered: the weighted total fell by {tenths / 10}.{tenths % 10}%\n"
}

// Returns a row for each trace and one for the weighted total, with a column for each count.
pub fn page_table(launches: [Trace], columns: [Column]) -> Text {
  var rows = [row("trace", "weight", columns.map(column => column.title))].list()
  for index, trace in launches {
    cells = columns.map(column => "{column.counts.by_trace[index]}")
    rows.push(row(trace.name, "{trace.weight}", cells))
  }

  rows.push(row("weighted total", "", columns.map(column => "{column.counts.weighted_total}")))
  alignments = [unicode.Align.left] + List.filled(1 + columns.size, unicode.Align.right)
  unicode.format_table(rows, alignments)
}

fn row(name: Text, weight: Text, cells: [Text]) -> List<Text> { [name, weight] + cells }
