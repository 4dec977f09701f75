import ./cases
import ./model
import ./sample

// The two readers have to accept the same files, and find the same functions in them.
fn expect_same_as_decode(bytes: [u8]) {
  program = image_file.decode(bytes) catch _ {
    expect read_valid(input.in_memory(copy bytes)) fails Refused {}
    return
  }

  (layout, found) = read_from(input.in_memory(copy bytes))
  expect layout.count() == program.functions.size and layout.code_end() == program.code_end()
  expect layout.pointers_end == program.code_end() + 4 * program.pointers.size
  for id, function in program.functions {
    expect layout.starts[id] == function.start and layout.size_of(id) == function.size()
    expect bytes[layout.symbol_starts[id] + 8..layout.symbol_starts[id + 1]] == function.name.bytes
    expect found.find(function.name) == layout.slots[id]
  }
}

test "an image is read as the plain decoder reads it, whatever is changed" (
  source: model.Source,
  changes: List<(u16, u8)>,
) {
  bytes = source.link(source.original_order())
  expect_same_as_decode(bytes)
  for (position, byte) in changes {
    var changed = copy bytes
    changed[Int(position) % bytes.size] = byte
    expect_same_as_decode(changed)
  }
}

test "every cut, and each telling change to a byte, is judged as the plain decoder judges it" {
  place = model.Place { function: 1, instruction: 1 }
  bodies: List<List<model.Instruction>> = [[:call(place), :branch(place)], [:plain(1)]]
  bytes = model.Source { bodies, entry: place, pointers: [:null], constants: [7] }.link([0, 1])
  expect_same_as_decode(bytes + [0])
  for position, was in bytes {
    expect_same_as_decode(bytes[..position])
    for byte in [0, ' ', '#', 0x7f, 0xff, was +% 1, was -% 1, was +% 4, was -% 4] {
      var changed = copy bytes
      changed[position] = byte
      expect_same_as_decode(changed)
    }
  }
}

test "a mistake is found in any piece, and reported in the plain decoder's words" {
  program = sample.make(2 * piece_functions + 1, 0, 1).program
  var bytes = image_file.encode(program)
  expect_same_as_decode(bytes)

  function = program.functions[each(0, piece_functions - 1, piece_functions, 2 * piece_functions)]
  bytes.store_le32(Int(function.end) - 4, 4)
  expect read_from(input.in_memory(bytes)) fails image.Invalid.no_return(_)
}

test "a loaded address or a pointer may lead anywhere but into the symbols" {
  // The data ends at 36 plus this, and then the one symbol takes 10 bytes.
  constants = List.filled(each(0..4), u8(7))
  bodies: List<List<model.Instruction>> = [[:plain(0)]]
  entry = model.Place { function: 0, instruction: 0 }
  original = model.Source { bodies, entry, pointers: [:null], constants }.link([0])
  for address in List.filled_by(60, address => address) + [(1 << 32) - 4] {
    is_in_symbols = 36 + constants.size < address < 46 + constants.size
    words = [(32, address, is_in_symbols)].list()
      + if address % 4 == 0 { [(24, address + 3, is_in_symbols), (24, address, false)] } else { [] }
    for (at, word, is_refused) in words {
      var bytes = copy original
      bytes.store_le32(at, u32(word))
      if is_refused {
        expect read_from(input.in_memory(bytes)) fails image_file.Damaged.refers_to_symbols(_)
      } else {
        expect_same_as_decode(bytes)
        expect read_from(input.in_memory(bytes)) succeeds
      }
    }
  }
}

test "a reference to the symbols is found in any chunk" {
  size = u32(2 * addresses.chunk_size + 8)
  var bytes = image_file.encode(cases.blank_image([image.Symbol { name: "main", size }]))
  at = code_start + each(0, 1, 2) * addresses.chunk_size
  bytes.store_le32(max(at + each(-4, 0), code_start), u32(bytes.size - 4 + 3))
  expect read_from(input.in_memory(bytes)) fails image_file.Damaged.refers_to_symbols(_)
}

fn accepts(name: Str) -> Bool { is_name(name) }

test accepts {
  "Cart::größe<T>#2" => true
  ""                 => false
  "#größe"           => false
  "a\u{a0}b"         => false
  "a\u{202e}b"       => false
}
