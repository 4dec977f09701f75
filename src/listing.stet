// Lists an image's functions and references.
//
// A place in the code is written as a function and an offset, so relinking changes only the
// `function` lines and the order of the rest.

import ./image { Image }
import ./machine { Address, word_size }

pub fn write<E>(program: Image, add: fn([u8]) fails E) {
  // Searching this is much quicker than searching the functions themselves.
  ends = program.order.map(id => program.functions[id].end)

  add("entry {place(program, ends, program.entry)}\n")
  for id in program.order {
    function = program.functions[id]
    add("function {function.name} {function.start} {function.size()}\n")
    for index, word in program.body(function) {
      offset = word_size * index
      target = machine.target(word, Address(function.start + offset)) else continue
      add("{machine.kind(word).name} {function.name}+{offset} {place(program, ends, target)}\n")
    }
  }

  for index, pointer in program.pointers {
    add("pointer {index} {place(program, ends, pointer)}\n")
  }
}

fn place(program: Image, ends: [Address], address: Address) -> Text {
  if not image.is_in_code(address, program.code.size) { return "{address}" }
  position = ends.partition_point(end => end <= address)
  function = program.functions[program.order[position]]
  "{function.name}+{address - function.start}"
}
