import random
import ./image_file
import ./model
import ./output
import ./sample

fn relinked(bytes: [u8], order: [Id], sizes: Sizes) -> List<u8> {
  file = input.in_memory(copy bytes)
  (parts, _) = layout.read_from(file)
  output.in_memory(
    (edit out) => write_relinked(file, parts, Placement(parts, copy order), sizes, edit out)
  )
}

test "relinking gives what linking the source in that order would" (
  source: model.Source,
  seed: u8,
  chunk_words: u8,
) {
  var order = source.original_order(), rng = random.new(seed)
  original = source.link(order)
  rng.shuffle(edit order)
  for sizes in [Sizes {}, Sizes { chunk: 4 + 4 * Int(chunk_words), window: 0 }] {
    expect relinked(original, order.map(id => Id(id)), sizes) == source.link(order)
  }
}

test "an app of several pieces is relinked as the plain version relinks it" {
  program = sample.make(3 * piece_functions + 1, 0, 1).program
  var order = copy program.order, rng = random.new(1)
  rng.shuffle(edit order[..each(0, 700, order.size)])
  expect relinked(image_file.encode(program), order, Sizes { chunk: 4096, window: 0 })
    == image_file.encode(program.relinked(order))
}
