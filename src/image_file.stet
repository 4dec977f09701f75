// Reads and writes an image's file. Every number is 32 bits, with its lowest byte first.
//
//   header     "WREN", the entry point, and the counts of instructions, pointers, bytes of
//              constants, and functions
//   code       the instructions
//   pointers   one address each
//   constants  any bytes
//   symbols    for each function, in the code's order: its size, its name's size, and its name

part proofs/decoding, proofs/encoding

import cursor
import io
import ./format { word_at }
import ./image { Function, Image, Parts, Symbol }
import ./input { Input }
import ./machine { word_size }

pub const magic = "WREN"

// The machine maps the whole file at address 0, and has 32-bit addresses.
pub const max_size = 1 << 32

pub type Damaged =
  | not_an_image
  | oversized
  | truncated
  | name_not_utf8(Int)
  | trailing_bytes
  | refers_to_symbols(Int)

Damaged is Shown {
  fn text(self) -> Text {
    match self {
      :not_an_image => "this isn't a Wren image"
      :oversized => "the image is larger than 4 GiB, so it doesn't fit in 32-bit addresses"
      :truncated => "the image is cut short"
      :name_not_utf8(number) => "function number {number} has a name that isn't UTF-8"
      :trailing_bytes => "there's more data after the last function's name"
      :refers_to_symbols(at) =>
        "the reference at address {at} leads into the symbols, which have to move"
    }
  }
}

// Whether the file has this image, with its functions in the image's order.
pub spec fn is_file_of(file: [u8], program: Image) -> Bool {
  opaque
  format.is_well_formed(file)
    and has_data(file, program.entry, program.code, program.pointers, program.constants)
    and format.function_count(file) == program.order.size
    and every k, id in program.order {
      program.functions.get(id) is some(function)
        and function.name.bytes == format.name(file, k)
        and function.start == format.function_start(file, k)
        and function.end == format.function_start(file, k + 1)
    }
}

spec fn has_data(file: [u8], entry: u32, code: [u32], pointers: [u32], constants: [u8]) -> Bool {
  format.entry(file) == entry
    and has_words(file, 24, format.code_end(file), code)
    and has_words(file, format.code_end(file), format.pointers_end(file), pointers)
    and format.constants_end(file) <= file.size
    and file[format.pointers_end(file)..format.constants_end(file)] == constants
}

spec fn has_words(file: [u8], from: Int, to: Int, words: [u32]) -> Bool {
  to == from + word_size * words.size
    and every index, word in words { word_at(file, from + word_size * index) == word }
}

// A large file isn't read through if its first bytes or its size rule it out.
pub fn open(path: Path) -> Input {
  claim never panics

  // A valid image is never called damaged.
  claim every contents: List<u8> {
    if format.is_valid(contents)
        and io.holds(path.display(), contents)
        and every io.stat(_) returned stat { stat?.size == contents.size } {
      never fails Damaged
    }
  }

  input.open(path, check_kind_and_size)
}

// Reads the whole file, unless its first bytes or its size rule it out.
pub fn load(file: Input) -> Image {
  claim never panics
  claim every contents: List<u8> {
    if succeeds and file.holds(contents) {
      format.is_valid(contents) and is_file_of(contents, result)
    }
  }

  claim every contents: List<u8> {
    if format.is_valid(contents) and file.holds(contents) { succeeds or fails io.Error }
  }

  claim every contents: List<u8> {
    if file.holds(contents) and not format.looks_like_an_image(contents) {
      every Input.bytes(_, _, to) returned _ { to <= magic.size }
    }
  }

  check_kind_and_size(file.bytes(0, min(magic.size, file.size())), file.size())
  bytes = file.bytes(0, file.size())
  file.check_unchanged()
  decode(bytes)
}

pub fn decode(bytes: [u8]) -> Image {
  claim never panics
  claim succeeds == format.is_valid(bytes)
  claim if succeeds { is_file_of(bytes, result) }

  check_kind_and_size(bytes, bytes.size)
  var input = cursor.new(bytes[magic.size..])
  parts = read_parts(edit input, proof_only(bytes)) catch cursor.Error(_) { fail Damaged.truncated }
  if not input.is_at_end() { fail Damaged.trailing_bytes }
  proof parts_of_a_file(bytes, parts)
  program = Image(parts)
  check_addresses(program, bytes)
  program
}

fn check_kind_and_size(first_bytes: [u8], file_size: Size) {
  if not first_bytes.starts_with(magic) { fail Damaged.not_an_image }
  if file_size > max_size { fail Damaged.oversized }
}

// The symbols are in the code's order, so relinking would put something else at an address in them.
fn check_addresses(program: Image, file: [u8]) {
  proved require has_data(file, program.entry, program.code, program.pointers, program.constants)
  claim never panics
  claim succeeds == format.avoids_symbols(file, 24, format.pointers_end(file))

  code_end = program.code_end()
  data_end = code_end + word_size * program.pointers.size + program.constants.size
  for index, word in program.code {
    if machine.kind(word) is :address and data_end < machine.operand_of(word) < file.size {
      fail Damaged.refers_to_symbols(image.address_of(index))
    }
  }

  for index, pointer in program.pointers {
    if data_end < pointer < file.size {
      fail Damaged.refers_to_symbols(code_end + word_size * index)
    }
  }
}

// Nothing is allocated for a count until the bytes that it counts have been found.
fn read_parts(edit input: cursor.Cursor, file: ProofOnly<List<u8>>) -> Parts {
  proved require file.size >= 4 and input.rest == file[4..]
  claim if format.is_valid(file) { succeeds }
  claim if succeeds {
    has_parts(file, result)
      and is_at(input.rest, file, format.symbol_start(file, result.symbols.size))
  }

  entry = input.le32()
  instruction_count = input.le32()
  pointer_count = input.le32()
  constants_size = input.le32()
  function_count = input.le32()

  code = read_words(edit input, instruction_count, file, proof_only(24))
  pointers = read_words(edit input, pointer_count, file, proof_only(format.code_end(file)))
  constants = copy input.bytes(constants_size)
  symbols = read_symbols(edit input, function_count, file)
  Parts { entry, code, pointers, constants, symbols }
}

fn read_symbols(edit input: cursor.Cursor, count: u32, file: ProofOnly<List<u8>>) -> List<Symbol> {
  proved require count == format.function_count(file),
    is_at(input.rest, file, format.constants_end(file))
  claim if format.is_valid(file) { succeeds }
  claim if succeeds {
    result.size == count
      and has_symbols(file, result)
      and is_at(input.rest, file, format.symbol_start(file, count))
  }

  var symbols = List<Symbol>()
  for k in 0..Int(count) {
    invariant symbols.size == k
      and has_symbols(file, symbols)
      and is_at(input.rest, file, format.symbol_start(file, k))

    spec at = format.symbol_start(file, k)
    proof if format.is_valid(file) { valid_symbol(file, k) }
    proof unfold format.symbol_start(file, k + 1)
    size = input.le32()
    name_size = input.le32()
    bytes = input.bytes(name_size)
    name = bytes.utf8() else fail Damaged.name_not_utf8(k + 1)
    symbols.push(Symbol { name, size })
  }

  symbols
}

fn read_words(
  edit input: cursor.Cursor,
  count: u32,
  file: ProofOnly<List<u8>>,
  at: ProofOnly<Int>,
) -> List<u32> {
  spec end = at + word_size * count
  proved require is_at(input.rest, file, at)
  claim succeeds == (end <= file.size)
  claim if succeeds {
    has_words(file, at, end, result) and is_at(input.rest, file, end)
  }

  input.bytes(word_size * Int(count)).load_le32s(word => word)
}

pub fn encode(program: Image) -> List<u8> {
  claim is_file_of(result, program)

  var bytes = copy magic.bytes
  bytes.put_le32(program.entry)
  bytes.put_le32(u32(program.code.size))
  bytes.put_le32(u32(program.pointers.size))
  bytes.put_le32(u32(program.constants.size))
  bytes.put_le32(u32(program.order.size))
  prove has_header(bytes, program)

  put_words(edit bytes, program.code)
  put_words(edit bytes, program.pointers)
  bytes.extend(program.constants)
  prove has_header(bytes, program)
  spec head = bytes
  spec var starts: List<Int> = [bytes.size]
  for done, id in program.order {
    invariant head.is_prefix_of(bytes)
      and starts.size == done + 1
      and starts[0] == head.size
      and starts[done] == bytes.size

    spec earlier = bytes
    put_symbol(edit bytes, program.functions[id])
    prove every k in 0..done {
      has_symbol(bytes, starts[k], starts[k + 1], program.functions[program.order[k]])
    } by {
      symbol_stays(earlier, bytes, starts[k], starts[k + 1], program.functions[program.order[k]])
    }

    spec starts = starts + [bytes.size]
  }

  proof encoded_file(head, bytes, starts, program)
  bytes
}

fn put_words(edit bytes: List<u8>, words: [u32]) {
  claim (old bytes).is_prefix_of(bytes) and has_words(bytes, old bytes.size, bytes.size, words)
  claim every at in 0..old bytes.size - 3 { word_at(bytes, at) == word_at(old bytes, at) }

  bytes.put_le32s(words, word => word)
}

fn put_symbol(edit bytes: List<u8>, function: Function) {
  claim (old bytes).is_prefix_of(bytes) and has_symbol(bytes, old bytes.size, bytes.size, function)

  bytes.put_le32(u32(function.size()))
  bytes.put_le32(u32(function.name.size))
  bytes.extend(function.name)
}
