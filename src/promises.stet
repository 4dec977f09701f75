// What `order` and `pages` promise, in terms of their files' bytes. None of this is compiled.

part proofs/promises

import ./format
import ./image { Id }
import ./layout { Layout }
import ./names { Slot }
import ./pages { Counts }
import ./relinking
import ./reorder { Outcome }
import ./trace_format
import ./traces { Launch, Trace }

// The numbers that `order` prints.
pub data Comparison { launches: List<Launch>, before: Counts, after: Counts }

// Whether `new_image` and the comparison are a right answer for this image and trace file.
pub spec fn is_reordered(
  old_image: [u8],
  text: [u8],
  page_size: Int,
  new_image: [u8],
  told: Comparison,
) -> Bool {
  opaque
  are_exact(told.launches, told.before, old_image, text, page_size)
    and are_exact(told.launches, told.after, new_image, text, page_size)
    and if told.after.weighted_total < told.before.weighted_total {
      any order: List<Id> { relinking.is_relinked(old_image, new_image, order) }
    } else {
      new_image == old_image
    }
}

// Whether both files are valid, and these are the launches and the pages that they touch.
pub spec fn are_exact(
  launches: [Launch],
  counts: Counts,
  file: [u8],
  text: [u8],
  page_size: Int,
) -> Bool {
  opaque
  headers = trace_format.headers(trace_format.lines(text))
  format.is_valid(file)
    and trace_format.is_valid(text, format.names(file))
    and launches.size == headers.size
    and counts.by_trace.size == headers.size
    and every index, launch in launches {
      trace_format.says(headers[index], launch.name.bytes, launch.weight)
        and counts.by_trace[index]
          == pages.pages_touched(listed(file, text, index), format.function_starts(file), page_size)
    }
    and counts.weighted_total
      == range_list(0, launches.size).sum(index => launches[index].weight * counts.by_trace[index])
}

// For each function of the image, whether a trace lists its name.
spec fn listed(file: [u8], text: [u8], index: Int) -> List<Bool> {
  format.names(file).map(name => trace_format.lists(trace_format.lines(text), index + 1, name))
}
