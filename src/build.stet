// Reads the names, shapes and calls of an image's functions, for comparing one build with another.
//
// The file has been checked, and is read again a function at a time.

import ./carrying
import ./format
import ./id_lists
import ./image { Id }
import ./input { Input }
import ./layout { Layout }
import ./machine { Address, word_size }

pub data Build { file: Input, parts: Layout }

// Whether this was read from a valid image with these contents.
pub spec fn Build.is_of(self, contents: [u8]) -> Bool {
  @file.holds(contents) and @parts.describes(contents) and format.is_valid(contents)
}

pub type Name = List<u8>

// A function's instructions, with each reference's operand cleared.
pub type Shape = List<u32>

pub fn Build.names(self) -> List<Name> {
  claim every contents: List<u8> {
    if succeeds and @is_of(contents) { result == format.names(contents) }
  }

  starts = @parts.symbol_starts
  symbols = @file.bytes(starts[0], starts[@parts.count()])
  layout.names_in(symbols, starts).map(name => copy name)
}

pub fn Build.shape(self, id: Int) -> Shape {
  require 0 <= id < @parts.count()
  claim every contents: List<u8> {
    if succeeds and @is_of(contents) { result == carrying.shape(contents, id) }
  }

  @code(id)
    .load_le32s(word => if machine.kind(word) is :plain { word } else { machine.kind(word).bits })
}

// Whether these are the functions that the code from `from` up to `to` calls or branches into.
pub spec fn are_callees(ids: [Id], file: [u8], from: Int, to: Int) -> Bool {
  opaque
  every id: Id {
    ids.has(id) == (id < format.function_count(file) and carrying.jumps_into(file, from, to, id))
  }
}

pub spec fn is_call_graph(graph: [List<Id>], file: [u8]) -> Bool {
  graph.size == format.function_count(file) and every k, ids in graph {
    are_callees(ids, file, format.function_start(file, k), format.function_start(file, k + 1))
  }
}

// Returns each function's callees.
pub fn Build.call_graph(self) -> List<List<Id>> {
  claim every contents: List<u8> {
    if succeeds and @is_of(contents) { is_call_graph(result, contents) }
  }

  var graph = List<List<Id>>()
  for id in 0..@parts.count() { graph.push(@callees(id)) }
  graph
}

// Returns each function that this one calls or branches into, once.
fn Build.callees(self, id: Int) -> List<Id> {
  require 0 <= id < @parts.count()
  claim every contents: List<u8> {
    if succeeds and @is_of(contents) {
      are_callees(
        result,
        contents,
        format.function_start(contents, id),
        format.function_start(contents, id + 1),
      )
    }
  }

  (start, code) = (Int(@parts.starts[id]), @code(id))
  var callees = List<Id>()
  for index in 0..code.size / word_size {
    invariant every contents: List<u8> {
      if @is_of(contents) {
        are_callees(callees, contents, start, start + word_size * index)
      }
    }

    offset = word_size * index
    word = code.load_le32(offset)
    spec earlier = callees
    if machine.is_jump(word) and machine.target(word, Address(start + offset)) is some(target) {
      callees.push(@function_at(target) else fail @file.changed())
    }

    prove every contents: List<u8> {
      if @is_of(contents) {
        are_callees(callees, contents, start, start + offset + word_size)
      }
    } by {
      if @is_of(contents) {
        one_more_word(earlier, callees, contents, start, start + offset)
      }
    }
  }

  id_lists.in_order(callees)
}

fn Build.code(self, id: Int) -> List<u8> { @file.bytes(@parts.starts[id], @parts.starts[id + 1]) }

fn Build.function_at(self, address: Address) -> Id? {
  claim every id in 0..@parts.count() {
    (result is some(found) and found == id)
      == (@parts.starts[id] <= address < @parts.starts[id + 1])
  }

  claim if result is some(found) { found < @parts.count() }

  if not image.code_start <= address < @parts.code_end() { return none }
  Id(@parts.starts.partition_point(start => start <= address) - 1)
}

proof fn one_more_word(before: [Id], after: [Id], file: [u8], from: Int, at: Int) {
  require are_callees(before, file, from, at), from <= at, at % 4 == 0
  require every id: Id {
    after.has(id)
      == (before.has(id)
        or (id < format.function_count(file) and carrying.is_jump_into(file, at, id)))
  }

  claim are_callees(after, file, from, at + 4)
}
