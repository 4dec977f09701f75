import random
import /src/image { Id, Image, Parts, Symbol }
import /src/image_file
import /src/machine
import /src/model

test "relinking, worked by hand" {
  parts = Parts {
    entry: 24,
    code: [machine.reference(:call, 24, 32), 0, 0],
    pointers: [0, 24, 29, 32, 36],
    symbols: [Symbol { name: "main", size: 8 }, Symbol { name: "helper", size: 4 }],
  }

  moved = Image(parts).relinked([1, 0])
  expect moved.functions.map(function => function.start) == [28, 24]
  expect moved.code == [0, 0xffff_fffd, 0]  // The call now goes back one word.
  expect moved.entry == 28
  expect moved.pointers == [0, 28, 33, 24, 36]
}

test "relinking gives what linking the source in that order would" (
  source: model.Source,
  seed: u8,
) {
  var order = source.original_order(), rng = random.new(seed)
  var program = image_file.decode(source.link(order))

  // The second time, the image's ids are no longer in the order of their addresses.
  for _ in 0..2 {
    rng.shuffle(edit order)
    program = program.relinked(order.map(id => Id(id)))
    expect image_file.encode(program) == source.link(order)
  }
}
