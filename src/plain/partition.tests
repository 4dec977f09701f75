import /src/image { Parts, Symbol }
import /src/sample
import ./pages
import ./traces

fn image_with_sizes(sizes: [u32]) -> Image {
  symbols = List.filled_by(sizes.size, id => Symbol { name: "f{id}", size: sizes[id] })
  Image(Parts { entry: 24, code: List.filled(Int(sizes.sum()) / 4, u32(0)), symbols })
}

fn total_after(program: Image, launches: [Trace], page_size: PageSize) -> i128 {
  relinked = program.relinked(propose(program, launches, page_size))
  pages.count(relinked, launches, page_size).weighted_total
}

data DrawnTrace { weight: Int where it >= 0, numbers: List<u8> }

test "every function is proposed exactly once" (words: List<u8>, drawn: List<DrawnTrace>) {
  program = image_with_sizes([u32(4)] + words.map(count => 4 + 4 * u32(count)))
  launches = drawn.map(one => {
    used = Set.of(one.numbers.map(number => Id(Int(number) % program.functions.size)))
    Trace { name: "t", weight: one.weight, functions: used.keys() }
  })

  for page_size in [4, 256] {
    expect propose(program, launches, page_size).sorted() == program.order
  }
}

test "functions that no weighted trace uses come last, in their old order" {
  program = image_with_sizes([8, 8, 8, 8, 8]).relinked([4, 0, 3, 1, 2])
  launches = [
    Trace { name: "a", weight: 1, functions: [1] },
    Trace { name: "b", weight: 0, functions: [2] },
  ]

  expect propose(program, launches, 16) == [1, 4, 0, 3, 2]
  expect propose(program, [], 16) == program.order
}

test "the chosen function comes first, whether or not a trace lists it" {
  program = image_with_sizes([8, 8, 8, 8, 8]).relinked([4, 0, 3, 1, 2])
  launches = [
    Trace { name: "a", weight: 1, functions: [1] },
    Trace { name: "b", weight: 0, functions: [2] },
  ]

  expect propose(program, launches, 16, first: 3) == [3, 1, 4, 0, 2]
  expect propose(program, launches, 16, first: 2) == [2, 1, 4, 0, 3]
  expect propose(program, launches, 16, first: 1) == [1, 4, 0, 3, 2]
  expect propose(program, [], 16, first: 0) == [0, 4, 3, 1, 2]
}

test "the others are arranged for the pages that they lie in after the chosen function" {
  // The traced functions would fit in the first page, but the last one pushes half of them out.
  program = image_with_sizes([4, 4, 4, 4, 32])
  launches = [
    Trace { name: "a", weight: 5, functions: [0, 1] },
    Trace { name: "b", weight: 4, functions: [0, 2] },
    Trace { name: "c", weight: 4, functions: [1, 3] },
  ]

  expect propose(program, launches, 64) == [0, 1, 2, 3, 4]
  relinked = program.relinked(propose(program, launches, 64, first: 4))
  expect pages.count(relinked, launches, 64).by_trace == [2, 1, 1]
}

test "launches that are dealt across the whole image are each gathered" {
  // Each launch has 4 pages of code, and the header makes it straddle one more.
  program = image_with_sizes(List.filled(512, u32(64)))
  launches = List.filled_by(8, launch => {
    Trace { name: "t", weight: 1, functions: program.order.filter(id => id % 8 == launch) }
  })

  expect pages.count(program, launches, 1024).weighted_total >= 8 * 32
  expect total_after(program, launches, 1024) == 8 * 5
}

test "a sample app gets near the fewest pages that could hold each launch" {
  made = sample.make(3000, 64, 1)
  program = made.program
  launches = traces.parse(made.traces, program.functions)
  fewest = launches.sum(trace => {
    trace.weight * trace.functions.sum(id => program.functions[id].size()).ceil_div(4096)
  })

  total = total_after(program, launches, 4096)
  expect 100 * total <= 125 * fewest

  // The swaps have to improve on the sorted order that they start from.
  traced = Group.of_traced(program.functions, launches).ids()
  sorted = program.relinked(traced + program.order.filter(id => not traced.has(id)))
  expect total < pages.count(sorted, launches, 4096).weighted_total
}
