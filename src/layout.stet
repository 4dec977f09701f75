// Checks an image's file and finds where its parts are, without keeping the code in memory.
//
// This only tells a valid image from an invalid one. For the reason, it asks image_file.decode.

part proofs/layout

import cores
import parallel
import ./format { word_at }
import ./image { code_start }
import ./image_file
import ./input { Input }
import ./machine { Address, word_size }
import ./names { Names, Slot }

// The file is read in pieces of this many functions, which usually fit in a core's cache.
pub const piece_functions = 512

// A core takes this many pieces at a time, and reads them all through one buffer.
pub const pieces_per_job = 16

const symbol_header_size = 8

// Function `id` is the bytes from starts[id] to starts[id + 1], and its symbol is found likewise.
pub type Layout {
  pub readonly header: List<u8>,
  pub readonly starts: List<Address>,
  pub readonly pointers_end: Address,
  pub readonly symbol_starts: List<Size>,
  pub readonly slots: List<Slot>,  // Each function's place in the table of names.
}
  claim @header.size == code_start
  claim @starts.size == @slots.size + 1 and format.are_starts(@starts)
  claim @symbol_starts.size == @slots.size + 1 and format.is_rising(@symbol_starts)
  claim @starts[@slots.size] <= @pointers_end <= @symbol_starts[0]
  claim @pointers_end % word_size == 0

// Whether this is where the parts of that file are.
pub spec fn Layout.describes(self, file: [u8]) -> Bool {
  opaque
  format.is_well_formed(file)
    and file.size >= code_start
    and @header == file[..code_start]
    and @starts == format.function_starts(file)
    and @pointers_end == format.pointers_end(file)
    and every k in 0..@symbol_starts.size { @symbol_starts[k] == format.symbol_start(file, k) }
}

pub fn Layout.count(self) -> Size { @slots.size }

pub fn Layout.code_end(self) -> Address { @starts[@count()] }

pub fn Layout.size_of(self, id: Int) -> u32 { @starts[id + 1] - @starts[id] }

data Refused {}

pub fn read_from(file: Input) -> (Layout, Names) {
  claim never uses files except [files.read]
  claim every contents: List<u8> {
    if succeeds and file.holds(contents) {
      result.0.describes(contents) and result.1.all == format.names(contents)
    }
  }

  claim if succeeds {
    result.1.slots == result.0.slots and every name in result.1.all { format.is_name(name) }
  }

  read_valid(file) catch Refused(_) {
    bytes = file.bytes(0, file.size())
    file.check_unchanged()
    _ = image_file.decode(bytes)
    panic("the image was refused, but it decodes")
  }
}

fn read_valid(file: Input) -> (Layout, Names) {
  claim every contents: List<u8> {
    if succeeds and file.holds(contents) {
      result.0.describes(contents) and result.1.all == format.names(contents)
    }
  }

  claim if succeeds {
    result.1.slots == result.0.slots and every name in result.1.all { format.is_name(name) }
  }

  if file.size() < code_start { fail Refused {} }
  header = file.bytes(0, code_start)
  entry = header.load_le32(4)
  code_end = code_start + word_size * Int(header.load_le32(8))
  pointers_end = code_end + word_size * Int(header.load_le32(12))
  data_end = pointers_end + header.load_le32(16)
  if not header.starts_with(image_file.magic)
      or data_end > min(file.size(), image.memory_size)
      or entry % word_size != 0
      or not code_start <= entry < code_end {
    fail Refused {}
  }

  symbols = file.bytes(data_end, file.size())
  (starts, symbol_starts) = walk(symbols, data_end, header.load_le32(20), Address(code_end))
  count = starts.size - 1
  all_names = List.filled_by(count, id => name_in(symbols, symbol_starts, id))
  if parallel.find_where(all_names, name => not is_name(name)) is not none { fail Refused {} }
  (table_of_names, slots) = names.index(all_names) catch _ { fail Refused {} }
  check_code(file, starts)
  layout = Layout { header, starts, pointers_end: Address(pointers_end), symbol_starts, slots }
  prove every contents: List<u8> {
    if file.holds(contents) { layout.describes(contents) }
  } by {
    walked_file(contents, layout)
  }

  prove every contents: List<u8> {
    if file.holds(contents) { all_names == format.names(contents) }
  } by {
    if file.holds(contents) { walked_names(contents, layout, all_names) }
  }

  (layout, table_of_names)
}

fn check_code(file: Input, starts: [Address]) {
  count = starts.size - 1
  _ = cores.map(piece_firsts(count).chunks(pieces_per_job).list(), firsts => {
    var buffer = List<u8>()
    for first in firsts {
      bounds = starts[first..].first_items(piece_functions + 1)
      (from, to) = (bounds[0], bounds[bounds.size - 1])
      file.load(from, to, edit buffer)
      if not is_valid_code(buffer[..to - from], bounds, starts[count]) { fail Refused {} }
    }
  })
}

// The first function of each piece.
pub fn piece_firsts(count: Size) -> List<Size> {
  List.filled_by(count.ceil_div(piece_functions), piece => piece * piece_functions)
}

// Returns where each function and each symbol starts in the file, and where the last ones end.
fn walk(
  symbols: [u8],
  offset: Size,
  count: Size,
  code_end: Address,
) -> (List<Address>, List<Size>) {
  claim if succeeds {
    result.0.size == count + 1
      and result.1.size == count + 1
      and format.are_starts(result.0)
      and format.is_rising(result.1)
      and result.0[count] == code_end
      and result.1[0] == offset
      and result.1[count] == offset + symbols.size
      and every k in 0..count {
        is_symbol(symbols, offset, result.0[k], result.0[k + 1], result.1[k], result.1[k + 1])
      }
  }

  if count > symbols.size / symbol_header_size { fail Refused {} }
  var starts = List.filled(count + 1, Address(0)), symbol_starts = List<Size>.filled(count + 1, 0)
  var start = code_start, at = 0
  for id in 0..count {
    invariant starts.size == count + 1 and symbol_starts.size == count + 1
    invariant start % word_size == 0 and start >= code_start and at >= 0
    invariant if id == 0 {
      start == code_start and at == 0
    } else {
      starts[0] == code_start
        and symbol_starts[0] == offset
        and is_symbol(symbols, offset, starts[id - 1], start, symbol_starts[id - 1], offset + at)
    }

    invariant every k in 0..id - 1 {
      is_symbol(symbols, offset, starts[k], starts[k + 1], symbol_starts[k], symbol_starts[k + 1])
    }

    invariant every k in 0..id {
      code_start <= starts[k] < start
        and starts[k] % word_size == 0
        and symbol_starts[k] < offset + at
    }

    invariant every j in 0..id {
      every i in 0..j {
        starts[i] < starts[j] and symbol_starts[i] < symbol_starts[j]
      }
    }

    (starts[id], symbol_starts[id]) = (Address(start), offset + at)
    if at > symbols.size - symbol_header_size { fail Refused {} }
    size = symbols.load_le32(at)
    start += size
    at += symbol_header_size + Int(symbols.load_le32(at + 4))
    if size == 0 or size % word_size != 0 or start > code_end { fail Refused {} }
  }

  if start != code_end or at != symbols.size { fail Refused {} }
  (starts[count], symbol_starts[count]) = (code_end, offset + at)
  (starts, symbol_starts)
}

fn name_in(symbols: [u8], symbol_starts: [Size], id: Int) -> [u8] {
  offset = symbol_starts[0]
  symbols[symbol_starts[id] - offset + symbol_header_size..symbol_starts[id + 1] - offset]
}

const visible_ascii = ascii_set_where(byte => byte is '!'..='~')

fn is_name(name: [u8]) -> Bool {
  claim result == format.is_name(name)
  claim if result { names.fits_a_line(name) }

  proof if format.is_name(name) { format.names_have_no_spaces(name) }
  proof if name.skip(0, visible_ascii) == name.size { ascii_is_visible(name) }
  if name.skip(0, visible_ascii) == name.size { return not name.is_empty() and name[0] != '#' }
  name.utf8() is some(text) and image.is_name(text)
}

// Whether the functions between these bounds end with a return, and jump only within the code.
simd fn is_valid_code(code: [u8], bounds: [Address], code_end: Address) -> Bool {
  start = bounds[0]
  for end in bounds[1..] {
    if code.load_le32(Int(end - start) - word_size) != machine.return_word { return false }
  }

  // A distance wraps around, and so an address before the code counts as one far past its start.
  var farthest: u32 = 0, at = start - code_start
  for index in 0..code.size / word_size {
    word = code.load_le32(word_size * index)
    farthest = max(farthest, if machine.is_jump(word) { at +% machine.operand_of(word) } else { 0 })
    at +%= word_size
  }

  farthest < code_end - code_start
}
