// Checks an image's file and finds where its parts are, without keeping the code in memory.
//
// This only tells a valid image from an invalid one. For the reason, it asks image_file.load.

part proofs/layout

import cores
import io
import parallel
import ./addresses { Ends }
import ./format { word_at }
import ./image { Id, code_start }
import ./image_file
import ./input { Input }
import ./machine { Address, word_size }
import ./names { Names, Slot }

// The file is read in pieces of this many functions, which usually fit in a core's cache.
pub const piece_functions = 512

// A core takes this many pieces at a time, and reads them all through one buffer.
pub const pieces_per_job = 16
pub const job_functions = pieces_per_job * piece_functions

const symbol_header_size = 8

// Function `id` is the bytes from starts[id] to starts[id + 1], and its symbol is found likewise.
pub type Layout {
  pub readonly header: List<u8>,
  pub readonly starts: List<Address>,
  pub readonly pointers_end: Address,
  pub readonly symbol_starts: List<Size>,
  pub readonly slots: List<Slot>,  // Each function's place in the table of names.
}
  claim @header.size == code_start
  claim @starts.size == @slots.size + 1 and format.are_starts(@starts)
  claim @symbol_starts.size == @slots.size + 1 and format.is_rising(@symbol_starts)
  claim every k in 0..@slots.size {
    @symbol_starts[k] + symbol_header_size <= @symbol_starts[k + 1]
  }
  claim @starts[@slots.size] <= @pointers_end <= @symbol_starts[0]
  claim @pointers_end % word_size == 0

// Whether this is where the parts of that file are.
pub spec fn Layout.describes(self, file: [u8]) -> Bool {
  opaque
  format.is_well_formed(file)
    and file.size >= code_start
    and @header == file[..code_start]
    and @starts == format.function_starts(file)
    and @pointers_end == format.pointers_end(file)
    and every k in 0..@symbol_starts.size { @symbol_starts[k] == format.symbol_start(file, k) }
}

pub fn Layout.count(self) -> Size { @slots.size }

pub fn Layout.code_end(self) -> Address { @starts[@count()] }

pub fn Layout.size_of(self, id: Int) -> u32 { @starts[id + 1] - @starts[id] }

// Returns the function that has exactly this name, which may be any bytes.
pub fn Layout.find(self, name: [u8], known: Names) -> Id? {
  proved require known.slots == @slots
  claim if result is some(id) { known.all.get(id) == name } else { not known.all.has(name) }

  // The table is made for lines, and would ignore a line feed at the end.
  if name.has('\n') { return none }
  @slots.find(try known.find(name)).map(id => Id(id))
}

data Refused {}

pub fn read_from(file: Input) -> (Layout, Names) {
  claim never panics
  claim never uses files except [files.read]
  claim every contents: List<u8> {
    if succeeds and file.holds(contents) {
      format.is_valid(contents)
        and result.0.describes(contents)
        and result.1.all == format.names(contents)
    }
  }

  // A valid image is accepted, unless it can't be read.
  claim every contents: List<u8> {
    if format.is_valid(contents) and file.holds(contents) { succeeds or fails io.Error }
  }

  // Any other file may be huge, so it's refused from its first bytes and its size.
  claim every contents: List<u8> {
    if file.holds(contents) and not format.looks_like_an_image(contents) {
      every Input.bytes(_, _, to) returned _ { to <= code_start }
    }
  }

  // The two checkers only disagree if they were given different bytes.
  claim every contents: List<u8> {
    if file.holds(contents) { Input.changed never called }
  }

  claim if succeeds {
    result.1.slots == result.0.slots and every name in result.1.all { format.is_name(name) }
  }

  read_valid(file) catch Refused(_) {
    _ = image_file.load(file)
    fail file.changed()
  }
}

fn read_valid(file: Input) -> (Layout, Names) {
  claim never panics
  claim every contents: List<u8> {
    if succeeds and file.holds(contents) {
      format.is_valid(contents)
        and result.0.describes(contents)
        and result.1.all == format.names(contents)
    }
  }

  claim every contents: List<u8> {
    if fails Refused and file.holds(contents) { not format.is_valid(contents) }
  }

  claim every contents: List<u8> {
    if file.holds(contents) and not format.looks_like_an_image(contents) {
      every Input.bytes(_, _, to) returned _ { to <= code_start }
    }
  }

  claim if succeeds {
    result.1.slots == result.0.slots and every name in result.1.all { format.is_name(name) }
  }

  if not code_start <= file.size() <= image_file.max_size { fail Refused {} }
  header = file.bytes(0, code_start)
  entry = header.load_le32(4)
  code_end = code_start + word_size * Int(header.load_le32(8))
  pointers_end = code_end + word_size * Int(header.load_le32(12))
  data_end = pointers_end + header.load_le32(16)
  count = header.load_le32(20)
  prove every contents: List<u8> {
    if file.holds(contents) {
      entry == format.entry(contents)
        and code_end == format.code_end(contents)
        and pointers_end == format.pointers_end(contents)
        and data_end == format.constants_end(contents)
        and count == format.function_count(contents)
        and header.starts_with(image_file.magic) == (contents[..4] == "WREN".bytes)
    }
  }

  if not header.starts_with(image_file.magic)
      or data_end > min(file.size(), image.memory_size)
      or entry % word_size != 0
      or not code_start <= entry < code_end {
    fail Refused {}
  }

  symbols = file.bytes(data_end, file.size())
  prove every contents: List<u8> {
    if file.holds(contents) and format.is_valid(contents) {
      are_symbols_of(contents, symbols, data_end, count, code_end)
    }
  }

  (starts, symbol_starts) = walk(symbols, data_end, count, Address(code_end))
  all_names = names_in(symbols, symbol_starts)
  prove every contents: List<u8> {
    if file.holds(contents) {
      is_walked(contents, starts, symbol_starts) and all_names == format.names(contents)
    }
  } by {
    if file.holds(contents) {
      walked_file(contents, starts, symbol_starts)
      walked_names(contents, starts, symbol_starts, all_names)
    }
  }

  (table_of_names, slots) = index_names(all_names) else fail Refused {}
  if not has_valid_code(file, starts) { fail Refused {} }
  ends = Ends {
    code: Address(code_end),
    pointers: Address(pointers_end),
    constants: Address(data_end),
  }

  if not addresses.avoid_symbols(file, ends) { fail Refused {} }
  layout = Layout { header, starts, pointers_end: Address(pointers_end), symbol_starts, slots }
  (layout, table_of_names)
}

fn index_names(all: [[u8]]) -> (Names, List<Slot>)? {
  require all.size <= names.max_names
  claim never panics
  claim (result is not none)
    == (format.are_distinct(all) and every name in all { format.is_name(name) })
  claim if result is some((known, slots)) {
    known.all == all and known.slots == slots and slots.size == all.size
  }

  if parallel.find_where(all, name => not is_name(name)) is not none { return none }
  names.index(all) catch _ { none }
}

fn has_valid_code(file: Input, starts: [Address]) -> Bool {
  proved require format.are_starts(starts), starts[starts.size - 1] <= file.size()
  claim never panics
  claim every contents: List<u8> {
    if succeeds and file.holds(contents) and are_starts_of(contents, starts) {
      result == format.has_valid_code(contents, 0, starts.size - 1)
    }
  }

  count = starts.size - 1
  firsts: List<Size> = List.filled_by(count.ceil_div(job_functions), job => job * job_functions)
  verdicts = cores.map(firsts, first => has_valid_job(file, starts, first))
  prove every job in 0..verdicts.size { firsts[job] == job * job_functions }
  prove every contents: List<u8> {
    if file.holds(contents) {
      every job in 0..verdicts.size { is_verdict(contents, starts, firsts[job], verdicts[job]) }
    }
  }

  prove every contents: List<u8> {
    if file.holds(contents) and are_starts_of(contents, starts) {
      verdicts.all(is_valid => is_valid) == format.has_valid_code(contents, 0, count)
    }
  } by {
    if file.holds(contents) and are_starts_of(contents, starts) {
      verdicts_join(contents, starts, verdicts, verdicts.size)
      prove verdicts[..verdicts.size] == verdicts
    }
  }

  verdicts.all(is_valid => is_valid)
}

// Checks one job's functions, from `first` on.
fn has_valid_job(file: Input, starts: [Address], first: Size) -> Bool {
  proved require format.are_starts(starts), starts[starts.size - 1] <= file.size()
  claim never panics
  claim every contents: List<u8> {
    if succeeds and file.holds(contents) { is_verdict(contents, starts, first, result) }
  }

  count = starts.size - 1
  end = min(first + job_functions, count)
  var buffer = List<u8>(), piece = first, is_valid = true
  while piece < end {
    invariant first <= piece and (piece == first or piece <= end)

    next = min(piece + piece_functions, end)
    (from, to) = (starts[piece], starts[next])
    file.load(from, to, edit buffer)
    is_valid &= is_valid_code(buffer[..to - from], starts[piece..next + 1], starts[count])
    prove every contents: List<u8> {
      if file.holds(contents) and are_starts_of(contents, starts) {
        is_valid == format.has_valid_code(contents, first, next)
      }
    } by {
      if file.holds(contents) and are_starts_of(contents, starts) {
        piece_of_the_file(contents, starts, piece, next)
      }
    }

    piece = next
  }

  is_valid
}

// Returns where each function and each symbol starts in the file, and where the last ones end.
fn walk(
  symbols: [u8],
  offset: Size,
  count: Size,
  code_end: Address,
) -> (List<Address>, List<Size>) {
  require offset + symbols.size <= Size.largest(), code_end >= code_start
  claim never panics
  claim every file: List<u8> {
    if are_symbols_of(file, symbols, offset, count, code_end) { succeeds }
  }

  claim if succeeds { count <= names.max_names }
  claim if succeeds {
    result.0.size == count + 1
      and result.1.size == count + 1
      and format.are_starts(result.0)
      and format.is_rising(result.1)
      and result.0[count] == code_end
      and result.1[0] == offset
      and result.1[count] == offset + symbols.size
      and every k in 0..count {
        is_symbol(symbols, offset, result.0[k], result.0[k + 1], result.1[k], result.1[k + 1])
      }
  }

  prove every file: List<u8> {
    if are_symbols_of(file, symbols, offset, count, code_end) { 8 * count <= symbols.size }
  } by {
    format.starts_rise(file, 0, count)
  }

  if count > symbols.size / symbol_header_size { fail Refused {} }
  var starts = List.filled(count + 1, Address(0)), symbol_starts = List<Size>.filled(count + 1, 0)
  var start = code_start, at = 0
  for id in 0..count {
    invariant code_start + word_size * id <= start <= code_end and at <= symbols.size + (1 << 33)
    invariant every file: List<u8> {
      if are_symbols_of(file, symbols, offset, count, code_end) {
        start == format.function_start(file, id) and offset + at == format.symbol_start(file, id)
      }
    }

    invariant start % word_size == 0 and start >= code_start and at >= 0
    invariant if id == 0 {
      start == code_start and at == 0
    } else {
      starts[0] == code_start
        and symbol_starts[0] == offset
        and is_symbol(symbols, offset, starts[id - 1], start, symbol_starts[id - 1], offset + at)
    }

    invariant every k in 0..id - 1 {
      is_symbol(symbols, offset, starts[k], starts[k + 1], symbol_starts[k], symbol_starts[k + 1])
    }

    invariant every k in 0..id {
      code_start <= starts[k] < start
        and starts[k] % word_size == 0
        and symbol_starts[k] < offset + at
    }

    invariant every j in 0..id {
      every i in 0..j {
        starts[i] < starts[j] and symbol_starts[i] < symbol_starts[j]
      }
    }

    prove every file: List<u8> {
      if are_symbols_of(file, symbols, offset, count, code_end) {
        is_symbol(
          symbols,
          offset,
          start,
          format.function_start(file, id + 1),
          offset + at,
          format.symbol_start(file, id + 1),
        )
          and format.is_size(word_at(symbols, at))
          and format.function_start(file, id + 1) <= code_end
      }
    } by {
      if are_symbols_of(file, symbols, offset, count, code_end) { format.is_inside(file, id) }
    }

    if at > symbols.size - symbol_header_size { fail Refused {} }
    (starts[id], symbol_starts[id]) = (Address(start), offset + at)
    size = symbols.load_le32(at)
    start += size
    at += symbol_header_size + Int(symbols.load_le32(at + 4))
    if size == 0 or size % word_size != 0 or start > code_end { fail Refused {} }
  }

  if start != code_end or at != symbols.size { fail Refused {} }
  (starts[count], symbol_starts[count]) = (code_end, offset + at)
  (starts, symbol_starts)
}

pub fn names_in(symbols: [u8], symbol_starts: [Size]) -> List<[u8]> {
  proved require symbol_starts.size > 0,
    every k in 0..symbol_starts.size - 1 {
      symbol_starts[0] <= symbol_starts[k]
        and symbol_starts[k] + symbol_header_size
          <= symbol_starts[k + 1]
          <= symbol_starts[0] + symbols.size
    }

  claim never panics
  claim result.size == symbol_starts.size - 1 and every k, name in result {
    name
      == symbols[
        symbol_starts[k] - symbol_starts[0] + symbol_header_size
          ..symbol_starts[k + 1] - symbol_starts[0]
      ]
  }

  offset = symbol_starts[0]
  List.filled_by(symbol_starts.size - 1, id => {
    symbols[symbol_starts[id] - offset + symbol_header_size..symbol_starts[id + 1] - offset]
  })
}

const visible_ascii = ascii_set_where(byte => byte is '!'..='~')

fn is_name(name: [u8]) -> Bool {
  claim never panics
  claim result == format.is_name(name)
  claim if result { names.fits_a_line(name) }

  proof if format.is_name(name) { format.names_have_no_spaces(name) }
  proof if name.skip(0, visible_ascii) == name.size { ascii_is_visible(name) }
  if name.skip(0, visible_ascii) == name.size { return not name.is_empty() and name[0] != '#' }
  name.utf8() is some(text) and image.is_name(text)
}

// Whether the functions between these bounds end with a return, and jump only within the code.
simd fn is_valid_code(code: [u8], bounds: [Address], code_end: Address) -> Bool {
  proved require bounds.size > 1,
    format.is_rising(bounds),
    every bound in bounds { code_start <= bound <= code_end and bound % word_size == 0 }
  proved require code.size == bounds[bounds.size - 1] - bounds[0]
  claim never panics
  claim result == is_valid_piece(code, bounds, code_end)

  start = bounds[0]
  for k in 1..bounds.size {
    invariant every j in 1..k { word_at(code, bounds[j] - start - word_size) == 0 }

    if code.load_le32(Int(bounds[k] - start) - word_size) != machine.return_word { return false }
  }

  // A distance wraps around, and so an address before the code counts as one far past its start.
  var farthest: u32 = 0, at = start - code_start
  for index in 0..code.size / word_size {
    invariant at == start - code_start + word_size * index
    invariant (farthest < code_end - code_start) == every offset in 0..word_size * index {
      if offset % word_size == 0 {
        format.stays_in_code(word_at(code, offset), start + offset, code_end)
      }
    }

    word = code.load_le32(word_size * index)
    distance = if machine.is_jump(word) { at +% machine.operand_of(word) } else { 0 }
    farthest = max(farthest, distance)
    at +%= word_size
  }

  farthest < code_end - code_start
}
