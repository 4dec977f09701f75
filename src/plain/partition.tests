import /src/image { Parts, Symbol }
import /src/sample
import ./pages
import ./traces

fn image_with_sizes(sizes: [u32]) -> Image {
  symbols = List.filled_by(sizes.size, id => Symbol { name: "f{id}", size: sizes[id] })
  Image(Parts { entry: 24, code: List.filled(Int(sizes.sum()) / 4, u32(0)), symbols })
}

fn total_after(program: Image, launches: [Trace], page_size: PageSize) -> i128 {
  relinked = program.relinked(propose(program, launches, page_size))
  pages.count(relinked, launches, page_size).weighted_total
}

data DrawnTrace { weight: Int where it >= 0, numbers: List<u8> }

test "every function is proposed exactly once" (words: List<u8>, drawn: List<DrawnTrace>) {
  program = image_with_sizes([u32(4)] + words.map(count => 4 + 4 * u32(count)))
  launches = drawn.map(one => {
    used = Set.of(one.numbers.map(number => Id(Int(number) % program.functions.size)))
    Trace { name: "t", weight: one.weight, functions: used.keys() }
  })

  for page_size in [4, 256] {
    expect propose(program, launches, page_size).sorted() == program.order
  }
}

test "functions that no weighted trace uses come last, in their old order" {
  program = image_with_sizes([8, 8, 8, 8, 8]).relinked([4, 0, 3, 1, 2])
  launches = [
    Trace { name: "a", weight: 1, functions: [1] },
    Trace { name: "b", weight: 0, functions: [2] },
  ]

  expect propose(program, launches, 16) == [1, 4, 0, 3, 2]
  expect propose(program, [], 16) == program.order
}

test "launches that are dealt across the whole image are each gathered" {
  // Each launch has 4 pages of code, and the header makes it straddle one more.
  program = image_with_sizes(List.filled(512, u32(64)))
  launches = List.filled_by(8, launch => {
    Trace { name: "t", weight: 1, functions: program.order.filter(id => id % 8 == launch) }
  })

  expect pages.count(program, launches, 1024).weighted_total >= 8 * 32
  expect total_after(program, launches, 1024) == 8 * 5
}

test "a sample app gets near the fewest pages that could hold each launch" {
  made = sample.make(3000, 64, 1)
  program = made.program
  launches = traces.parse(made.traces, program.functions)
  fewest = launches.sum(trace => {
    trace.weight * trace.functions.sum(id => program.functions[id].size()).ceil_div(4096)
  })

  total = total_after(program, launches, 4096)
  expect 100 * total <= 125 * fewest

  // The swaps have to improve on the sorted order that they start from.
  traced = Group.of_traced(program.functions, launches).ids()
  sorted = program.relinked(traced + program.order.filter(id => not traced.has(id)))
  expect total < pages.count(sorted, launches, 4096).weighted_total
}
