// Reads the names, shapes and calls of an image's functions, for comparing one build with another.
//
// The file has been checked, and is read again a function at a time. If it has changed since, the
// answers mean nothing, so a caller has to ask whether it has.

import ./carrying
import ./format
import ./image { Id }
import ./input { Input }
import ./layout { Layout }
import ./machine { Address, word_size }

pub data Build { file: Input, parts: Layout }

// Whether this was read from a valid image with these contents.
pub spec fn Build.is_of(self, contents: [u8]) -> Bool {
  @file.holds(contents) and @parts.describes(contents) and format.is_valid(contents)
}

pub type Name = List<u8>

// A function's instructions, with each reference's operand cleared.
pub type Shape = List<u32>

pub fn Build.names(self) -> List<Name> {
  claim every contents: List<u8> {
    if succeeds and @is_of(contents) { result == format.names(contents) }
  }

  starts = @parts.symbol_starts
  symbols = @file.bytes(starts[0], starts[@parts.count()])
  layout.names_in(symbols, starts).map(name => copy name)
}

pub fn Build.shape(self, id: Int) -> Shape {
  require 0 <= id < @parts.count()
  claim every contents: List<u8> {
    if succeeds and @is_of(contents) { result == carrying.shape(contents, id) }
  }

  @code(id)
    .load_le32s(word => if machine.kind(word) is :plain { word } else { machine.kind(word).bits })
}

// Returns each function that this one calls or branches into, once.
pub fn Build.callees(self, id: Int) -> List<Id> {
  code = @code(id)
  var callees = List<Id>()
  for offset in 0..code.size by word_size {
    word = code.load_le32(offset)
    if machine.is_jump(word)
        and machine.target(word, Address(@parts.starts[id] + offset)) is some(target) {
      callees.push(@function_at(target) else fail layout.Changed {})
    }
  }

  callees.sort()
  callees.dedup()
  callees
}

fn Build.code(self, id: Int) -> List<u8> { @file.bytes(@parts.starts[id], @parts.starts[id + 1]) }

fn Build.function_at(self, address: Address) -> Id? {
  if not image.code_start <= address < @parts.code_end() { return none }
  Id(@parts.starts.partition_point(start => start <= address) - 1)
}
