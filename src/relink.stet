// Moves an image's functions, and mends every reference to them.

part of image

// Returns the same program with its functions in the given order.
pub fn Image.relinked(self, order: [Id]) -> Image {
  require is_order_of(order, @functions.size)

  functions = moved_functions(@functions, order)
  destinations = @destinations(functions)

  var code = List<u32>()
  code.reserve_exact(@code.size)
  for id in order {
    function = @functions[id]
    for index in index_of(function.start)..index_of(function.end) {
      code.push(mended(@code[index], address_of(index), address_of(code.size), destinations))
    }
  }

  Image {
    entry: destination(@entry, destinations),
    code,
    pointers: @pointers.map(pointer => destination(pointer, destinations)),
    constants: @constants,
    functions,
    order,
  }
}

// Whether `order` has each of `count` ids exactly once.
pub fn is_order_of(order: [Id], count: Size) -> Bool {
  var is_listed = List.filled(count, false)
  for id in order {
    if id >= count or is_listed[id] { return false }
    is_listed[id] = true
  }

  is_listed.all(listed => listed)
}

// Packs the functions from the start of the code, in the given order.
fn moved_functions(functions: [Function], order: [Id]) -> List<Function> {
  var moved = copy functions, start = address_of(0)
  for id in order {
    end = Address(start + functions[id].size())
    moved[id] = Function { name: functions[id].name, start, end }
    start = end
  }

  moved
}

// Returns the new address of each instruction, so that a reference takes one lookup and no search.
fn Image.destinations(self, moved: [Function]) -> List<Address> {
  var destinations = List<Address>()
  destinations.reserve_exact(@code.size)
  for id in @order {
    function = moved[id]
    for index in index_of(function.start)..index_of(function.end) {
      destinations.push(address_of(index))
    }
  }

  destinations
}

// Returns where the byte at an address goes. Only code moves.
fn destination(address: Address, destinations: [Address]) -> Address {
  if not is_in_code(address, destinations.size) { return address }
  destinations[index_of(address)] + address % word_size
}

// Returns the word that does at the address `to` what this one does at `from`.
fn mended(word: u32, from: Address, to: Address, destinations: [Address]) -> u32 {
  target = machine.target(word, from) else return word
  machine.reference(machine.kind(word), to, destination(target, destinations))
}
