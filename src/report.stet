// Formats page counts for people to read.

import unicode
import ./pages { Counts }
import ./traces { Trace }

pub data Column { title: Text, counts: Counts }

// Returns a row for each trace and one for the weighted total, with a column for each count.
pub fn page_table(launches: [Trace], columns: [Column]) -> Text {
  var rows = [row("trace", "weight", columns.map(column => column.title))].list()
  for index, trace in launches {
    cells = columns.map(column => "{column.counts.by_trace[index]}")
    rows.push(row(trace.name, "{trace.weight}", cells))
  }

  rows.push(row("weighted total", "", columns.map(column => "{column.counts.weighted_total}")))
  alignments = [unicode.Align.left] + List.filled(1 + columns.size, unicode.Align.right)
  unicode.format_table(rows, alignments)
}

fn row(name: Text, weight: Text, cells: [Text]) -> List<Text> { [name, weight] + cells }
