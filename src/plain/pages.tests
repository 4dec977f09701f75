import /src/image { Parts, Symbol }
import /src/image_file
import /src/model

// The functions are at 24..32, 32..64, 64..68, 68..164 and 164..168.
fn five_functions() -> Image {
  sizes: [u32; 5] = [8, 32, 4, 96, 4]
  symbols = List.filled_by(5, number => Symbol { name: "f{number}", size: sizes[number] })
  Image(Parts { entry: 24, code: List.filled(36, u32(0)), symbols })
}

fn pages_of_32(used: [Id]) -> Int { count_touched(five_functions(), used, 32) }

test pages_of_32 {
  []              => 0
  [0]             => 1  // It ends where a page does.
  [1]             => 1  // It fills a page exactly.
  [3]             => 4  // It's three pages long, and straddles four.
  [4, 3, 2]       => 4  // These share its first and last pages.
  [0, 4]          => 2
  [0, 1, 2, 3, 4] => 6
}

test "the weighted total is exact for the largest weights" {
  launches = [
    Trace { name: "a", weight: Int.max_value(), functions: [3] },
    Trace { name: "b", weight: 3, functions: [0, 4] },
    Trace { name: "c", weight: 0, functions: [1] },
  ]

  expect count(five_functions(), launches, 32)
    == Counts { by_trace: [4, 2, 1], weighted_total: 4 * i128(Int.max_value()) + 6 }
}

test "counts match a count of each byte's page" (source: model.Source, numbers: List<u8>) {
  order = source.original_order()
  program = image_file.decode(source.link(order))
  used = numbers.map(number => Int(number) % order.size)
  for page_size in [4, 16, 64, 4096] {
    expect count_touched(program, used.map(id => Id(id)), page_size)
      == source.pages_touched(order, used, page_size)
  }
}
