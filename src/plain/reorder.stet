// Decides whether a proposed order is used.
//
// This is the plain version of src/reorder.stet, and only the tests run it.

import /src/image { Id, Image }
import /src/pages as fast { Counts, PageSize }
import ./pages
import ./traces { Trace }

// `after` counts the pages of `program`, whether or not that's a new image.
pub data Outcome { program: Image, before: Counts, after: Counts }

pub fn adopt_if_better(
  take original: Image,
  order: [Id],
  launches: [Trace],
  page_size: PageSize,
) -> Outcome {
  claim image.is_same_program(old original, result.program)
  claim pages.are_exact(result.before, old original, launches, page_size)
  claim pages.are_exact(result.after, result.program, launches, page_size)

  // The original is kept unless the weighted total goes down.
  claim result.after.weighted_total < result.before.weighted_total
    or identical(result.program, old original)

  // A better order is never passed over.
  claim if pages.count((old original).relinked(order), launches, page_size).weighted_total
      < result.before.weighted_total {
    result.program.order == order
  }

  before = pages.count(original, launches, page_size)
  relinked = original.relinked(order)
  after = pages.count(relinked, launches, page_size)
  if after.weighted_total < before.weighted_total {
    Outcome { program: relinked, before, after }
  } else {
    Outcome { program: original, before, after: before }
  }
}
