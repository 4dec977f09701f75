// Reads and writes an image's file. Every number is 32 bits, with its lowest byte first.
//
//   header     "WREN", the entry point, and the counts of instructions, pointers, bytes of
//              constants, and functions
//   code       the instructions
//   pointers   one address each
//   constants  any bytes
//   symbols    for each function, in the code's order: its size, its name's size, and its name

import cursor
import ./image { Image, Parts, Symbol }
import ./machine { word_size }

pub const magic = "WREN"

pub type Damaged = not_an_image | truncated | name_not_utf8(Int) | trailing_bytes

Damaged is Shown {
  fn text(self) -> Text {
    match self {
      :not_an_image => "this isn't a Wren image"
      :truncated => "the image is cut short"
      :name_not_utf8(number) => "function number {number} has a name that isn't UTF-8"
      :trailing_bytes => "there's more data after the last function's name"
    }
  }
}

pub fn decode(bytes: [u8]) -> Image {
  claim never panics

  after_magic = bytes.strip_prefix(magic) else fail Damaged.not_an_image
  var input = cursor.new(after_magic)
  parts = read_parts(edit input) catch cursor.Error(_) { fail Damaged.truncated }
  if not input.is_at_end() { fail Damaged.trailing_bytes }
  Image(parts)
}

// Nothing is allocated for a count until the bytes that it counts have been found.
fn read_parts(edit input: cursor.Cursor) -> Parts {
  entry = input.le32()
  instruction_count = input.le32()
  pointer_count = input.le32()
  constants_size = input.le32()
  function_count = input.le32()

  code = read_words(edit input, instruction_count)
  pointers = read_words(edit input, pointer_count)
  constants = copy input.bytes(constants_size)
  var symbols = List<Symbol>()
  for number in 1..=Int(function_count) {
    size = input.le32()
    name_size = input.le32()
    name = input.bytes(name_size).utf8() else fail Damaged.name_not_utf8(number)
    symbols.push(Symbol { name, size })
  }

  Parts { entry, code, pointers, constants, symbols }
}

fn read_words(edit input: cursor.Cursor, count: u32) -> List<u32> {
  input.bytes(word_size * Int(count)).load_le32s(word => word)
}

pub fn encode(program: Image) -> List<u8> {
  var bytes = copy magic.bytes
  bytes.put_le32(program.entry)
  bytes.put_le32(u32(program.code.size))
  bytes.put_le32(u32(program.pointers.size))
  bytes.put_le32(u32(program.constants.size))
  bytes.put_le32(u32(program.order.size))

  bytes.put_le32s(program.code, word => word)
  bytes.put_le32s(program.pointers, pointer => pointer)
  bytes.extend(program.constants)
  for id in program.order {
    function = program.functions[id]
    bytes.put_le32(u32(function.size()))
    bytes.put_le32(u32(function.name.size))
    bytes.extend(function.name)
  }

  bytes
}
