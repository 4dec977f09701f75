// What the commands promise, in terms of their files' bytes. None of this is compiled.

part proofs/promises, proofs/carried

import ./build
import ./carry { Inputs, Listed }
import ./carrying
import ./format
import ./image { Id }
import ./layout { Layout }
import ./matching
import ./names { Slot }
import ./pages { Counts }
import ./relinking
import ./reorder { Outcome }
import ./trace_format
import ./traces { Launch, Trace }

// The numbers that `order` prints.
pub data Comparison { launches: List<Launch>, before: Counts, after: Counts }

// Whether `new_image` and the comparison are a right answer for this image and trace file.
pub spec fn is_reordered(
  old_image: [u8],
  text: [u8],
  page_size: Int,
  new_image: [u8],
  told: Comparison,
) -> Bool {
  opaque
  are_exact(told.launches, told.before, old_image, text, page_size)
    and are_exact(told.launches, told.after, new_image, text, page_size)
    and if told.after.weighted_total < told.before.weighted_total {
      any order: List<Id> { relinking.is_relinked(old_image, new_image, order) }
    } else {
      new_image == old_image
    }
}

// Whether the old image has this function, and the new one begins with it unless they're the same.
pub spec fn is_put_first(name: [u8], old_image: [u8], new_image: [u8]) -> Bool {
  opaque
  format.names(old_image).has(name)
    and (new_image == old_image or format.names(new_image).first() == name)
}

// Whether both files are valid, and these are the launches and the pages that they touch.
pub spec fn are_exact(
  launches: [Launch],
  counts: Counts,
  file: [u8],
  text: [u8],
  page_size: Int,
) -> Bool {
  opaque
  headers = trace_format.headers(trace_format.lines(text))
  format.is_valid(file)
    and trace_format.is_valid(text, format.names(file))
    and launches.size == headers.size
    and counts.by_trace.size == headers.size
    and every index, launch in launches {
      trace_format.says(headers[index], launch.name.bytes, launch.weight)
        and counts.by_trace[index]
          == pages.pages_touched(listed(file, text, index), format.function_starts(file), page_size)
    }
    and counts.weighted_total
      == range_list(0, launches.size).sum(index => launches[index].weight * counts.by_trace[index])
}

// Whether all four files are valid, and `new_text` has the same launches as `text`, each with just
// the functions that it should.
pub spec fn is_carried(
  old_image: [u8],
  new_image: [u8],
  text: [u8],
  depth: Int,
  new_text: [u8],
  launches: [Launch],
) -> Bool {
  opaque
  format.is_valid(old_image)
    and format.is_valid(new_image)
    and has_launches(text, old_image, launches)
    and has_launches(new_text, new_image, launches)
    and every index in 0..launches.size {
      every j, is_listed in listed(new_image, new_text, index) {
        is_listed == carrying.has(old_image, new_image, listed(old_image, text, index), depth, j)
      }
    }
}

// Whether a trace file is valid for an image, and has these launches.
spec fn has_launches(text: [u8], file: [u8], launches: [Launch]) -> Bool {
  headers = trace_format.headers(trace_format.lines(text))
  trace_format.is_valid(text, format.names(file))
    and launches.size == headers.size
    and every index, launch in launches {
      trace_format.says(headers[index], launch.name.bytes, launch.weight)
    }
}

// Whether more than this percentage of the functions that any trace lists are gone.
pub spec fn is_too_different(old_image: [u8], new_image: [u8], text: [u8], max_gone: Int) -> Bool {
  opaque
  ids = range_list(0, format.function_count(old_image))
  gone =
    ids.count(id => is_traced(old_image, text, id) and carrying.is_gone(old_image, id, new_image))
  100 * gone > max_gone * ids.count(id => is_traced(old_image, text, id))
}

spec fn is_traced(file: [u8], text: [u8], id: Int) -> Bool {
  any index in 0..trace_format.headers(trace_format.lines(text)).size {
    listed(file, text, index).get(id) == true
  }
}

// For each function of the image, whether a trace lists its name.
spec fn listed(file: [u8], text: [u8], index: Int) -> List<Bool> {
  format.names(file).map(name => trace_format.lists(trace_format.lines(text), index + 1, name))
}
