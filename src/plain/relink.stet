// Moves an image's functions, and mends every reference to them.
//
// This is the plain version of src/linker.stet, and only the tests run it. It's a part of
// src/image.stet because no other module can build an Image from its fields.

part of image

// Returns the same program with its functions in the given order.
pub fn Image.relinked(self, order: [Id]) -> Image {
  require id_lists.is_order_of(order, @functions.size)
  claim result.order == order
  claim is_same_program(self, result)

  functions = @moved_functions(order)
  destinations = @destinations(functions)
  spec move = Move { from: @functions, to: functions, code_words: @code.size }

  var code = List<u32>()
  code.reserve_exact(@code.size)
  for done, id in order {
    invariant code_start + word_size * code.size == end_of_first(done, functions, order)
    invariant every k in 0..done {
      functions[order[k]].end <= code_start + word_size * code.size
        and move.keeps_body(order[k], @code, code)
    }

    function = @functions[id]
    spec earlier = code
    for index in index_of(function.start)..index_of(function.end) {
      invariant code.size == earlier.size + index - index_of(function.start)
      invariant every j in 0..earlier.size { code[j] == earlier[j] }
      invariant every j in earlier.size..code.size {
        move.keeps_instruction(@code, j - earlier.size + index_of(function.start), code, j)
      }

      code.push(mended(@code[index], address_of(index), address_of(code.size), destinations))
    }
  }

  Image {
    entry: destination(@entry, destinations),
    code,
    pointers: @pointers.map(pointer => destination(pointer, destinations)),
    constants: @constants,
    functions,
    order,
  }
}

// Packs the functions from the start of the code, in the given order.
fn Image.moved_functions(self, order: [Id]) -> List<Function> {
  proved require id_lists.has_each_once(order, @functions.size)
  claim Move { from: @functions, to: result, code_words: @code.size }.keeps_names_and_sizes()
  claim is_packed(result, order, @code_end())
  claim every function in result { code_start <= function.start and function.end <= @code_end() }

  var moved = copy @functions, start = address_of(0)
  for done, id in order {
    invariant start == code_start + total_size(@functions, order[..done])
    invariant start == end_of_first(done, moved, order)
    invariant every k in 0..done {
      moved[order[k]].start == end_of_first(k, moved, order)
        and code_start <= moved[order[k]].start
        and moved[order[k]].end <= start
    }

    end = Address(start + @functions[id].size())
    moved[id] = Function { name: @functions[id].name, start, end }
    start = end
  }

  proof packed_size(@functions, @order, @code_end(), @order.size)
  proof same_total_size(@functions, order, @order)
  moved
}

// Returns the new address of each instruction, so that a reference takes one lookup and no search.
fn Image.destinations(self, moved: [Function]) -> List<Address> {
  proved require Move {
    from: @functions,
    to: moved,
    code_words: @code.size,
  }.keeps_names_and_sizes()

  proved require every function in moved { code_start <= function.start }
  claim result.size == @code.size
  claim every id, function in @functions { leads_to(result, function, moved[id]) }

  var destinations = List<Address>()
  destinations.reserve_exact(@code.size)
  for done, id in @order {
    invariant code_start + word_size * destinations.size == end_of_first(done, @functions, @order)
    invariant every k in 0..done {
      leads_to(destinations, @functions[@order[k]], moved[@order[k]])
    }

    function = moved[id]
    spec earlier = destinations
    for index in index_of(function.start)..index_of(function.end) {
      invariant destinations.size == earlier.size + index - index_of(function.start)
      invariant every j in earlier.size..destinations.size {
        destinations[j] == function.start + word_size * (j - earlier.size)
      }

      destinations.push(address_of(index))
    }
  }

  destinations
}

// Whether the table sends each instruction of a function to the same offset in its new place.
spec fn leads_to(destinations: [Address], from: Function, to: Function) -> Bool {
  0 <= index_of(from.start)
    and index_of(from.end) <= destinations.size
    and every j in index_of(from.start)..index_of(from.end) {
      destinations[j] == to.start + word_size * (j - index_of(from.start))
    }
}

// Returns where the byte at an address goes. Only code moves.
fn destination(address: Address, destinations: [Address]) -> Address {
  if not is_in_code(address, destinations.size) { return address }
  destinations[index_of(address)] + address % word_size
}

// Returns the word that does at the address `to` what this one does at `from`.
fn mended(word: u32, from: Address, to: Address, destinations: [Address]) -> u32 {
  target = machine.target(word, from) else return word
  machine.reference(machine.kind(word), to, destination(target, destinations))
}
