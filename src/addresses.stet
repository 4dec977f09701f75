// Checks that no loaded address or pointer leads into an image's symbols, which relinking reorders.

part proofs/addresses

import cores
import ./format { word_at }
import ./image { code_start }
import ./input { Input }
import ./machine { Address, word_size }

// The words are read in chunks of this many bytes, which fit in a core's cache.
pub const chunk_size = 256 << 10

// Where an image's parts end.
pub data Ends { code: Address, pointers: Address, constants: Address }
  where code_start <= pointers, pointers % word_size == 0

pub spec fn Ends.are_of(self, file: [u8]) -> Bool {
  @code == format.code_end(file)
    and @pointers == format.pointers_end(file)
    and @constants == format.constants_end(file)
}

pub fn avoid_symbols(file: Input, ends: Ends) -> Bool {
  proved require ends.pointers <= file.size()
  claim never panics
  claim every contents: List<u8> {
    if succeeds and file.holds(contents) and ends.are_of(contents) {
      result == format.avoids_symbols(contents, code_start, ends.pointers)
    }
  }

  count = (Int(ends.pointers) - code_start).ceil_div(chunk_size)
  starts: List<Size> = List.filled_by(count, chunk => code_start + chunk * chunk_size)
  verdicts = cores.map(starts, start => is_valid_chunk(file, start, ends))
  prove every contents: List<u8> {
    if file.holds(contents) {
      every chunk in 0..verdicts.size { is_verdict(contents, starts[chunk], ends, verdicts[chunk]) }
    }
  }

  prove every contents: List<u8> {
    if file.holds(contents) and ends.are_of(contents) {
      verdicts.all(is_valid => is_valid)
        == format.avoids_symbols(contents, code_start, ends.pointers)
    }
  } by {
    if file.holds(contents) and ends.are_of(contents) {
      verdicts_join(contents, ends, verdicts, verdicts.size)
    }
  }

  verdicts.all(is_valid => is_valid)
}

fn is_valid_chunk(file: Input, start: Size, ends: Ends) -> Bool {
  proved require start <= ends.pointers <= file.size(), start % word_size == 0
  claim never panics
  claim every contents: List<u8> {
    if succeeds and file.holds(contents) { is_verdict(contents, start, ends, result) }
  }

  words = file.bytes(start, min(start + chunk_size, ends.pointers))
  last_byte = Address(min(file.size() - 1, Address.max_value()))
  not has_address_in(words, Address(start), ends.code, ends.constants, last_byte)
}

// Whether any of the words from the address `start` has an address above `low`, up to `high`.
simd fn has_address_in(
  words: [u8],
  start: Address,
  code_end: Address,
  low: Address,
  high: Address,
) -> Bool {
  proved require words.size % word_size == 0, start + words.size < 1 << 32
  claim never panics
  claim result == not every offset in 0..words.size {
    if offset % word_size == 0 {
      not low < format.address_in(word_at(words, offset), start + offset, code_end) <= high
    }
  }

  var highest: Address = 0, at = start
  for index in 0..words.size / word_size {
    invariant at == start + word_size * index

    // The highest address that's no more than `high` is in the range if any is.
    invariant (highest <= low) == every offset in 0..word_size * index {
      if offset % word_size == 0 {
        not low < format.address_in(word_at(words, offset), start + offset, code_end) <= high
      }
    }

    word = words.load_le32(word_size * index)
    loaded = if word % 4 == machine.Kind.address.bits { machine.operand_of(word) } else { 0 }
    address = if at < code_end { loaded } else { word }
    highest = max(highest, if address <= high { address } else { 0 })
    at +%= word_size
  }

  highest > low
}
