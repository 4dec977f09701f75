// Counts the pages of an image that traces touch.
//
// This is the plain version of src/pages.stet, and only the tests run it.

import parallel
import /src/image { Function, Id, Image }
import /src/pages as fast { Counts, PageSize }
import ./traces { Trace }

pub fn count(program: Image, launches: [Trace], page_size: PageSize) -> Counts {
  claim are_exact(result, program, launches, page_size)

  by_trace = parallel.map(launches, trace => count_touched(program, trace.functions, page_size))
  var weighted_total: i128 = 0
  for index, trace in launches { weighted_total += i128(trace.weight) * by_trace[index] }
  Counts { by_trace, weighted_total }
}

fn count_touched(program: Image, used: [Id], page_size: PageSize) -> Size {
  claim result == pages_touched(program, used, page_size)

  var is_touched = List.filled(program.code_end().ceil_div(page_size), false)
  for done, id in used {
    invariant every page, touched in is_touched {
      touched == touches(program.functions, used[..done], page, page_size)
    }

    function = program.functions[id]
    is_touched[Int(function.start) / page_size..(Int(function.end) - 1) / page_size + 1].fill(true)
  }

  is_touched.count(touched => touched)
}

pub spec fn are_exact(counts: Counts, program: Image, launches: [Trace], page_size: Int) -> Bool {
  counts.by_trace.size == launches.size
    and every index, trace in launches {
      counts.by_trace[index] == pages_touched(program, trace.functions, page_size)
    }
    and counts.weighted_total
      == range_list(0, launches.size).sum(index => launches[index].weight * counts.by_trace[index])
}

// How many of the pages, up to the end of the code, share a byte with a function that's used.
spec fn pages_touched(program: Image, used: [Id], page_size: Int) -> Int {
  if page_size <= 0 { return 0 }
  all_pages = range_list(0, program.code_end().ceil_div(page_size))
  all_pages.count(page => touches(program.functions, used, page, page_size))
}

spec fn touches(functions: [Function], used: [Id], page: Int, page_size: Int) -> Bool {
  any id in used {
    id < functions.size
      and functions[id].start < (page + 1) * page_size
      and page * page_size < functions[id].end
  }
}
