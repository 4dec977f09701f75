// Apps for tests, whose references go by name, so that they can be linked in any order.

import ./build { Build }
import ./image { Image, Parts, Symbol }
import ./image_file
import ./input
import ./layout
import ./machine { Address }

pub type Instruction =
  | plain(u32)
  | call(Text, offset: Int)
  | branch(Text, offset: Int)
  | address(Text, offset: Int)

// Each body is followed by a return.
pub data Function { name: Text, body: List<Instruction> }

pub fn function(name: Text, body: List<Instruction> = []) -> Function { Function { name, body } }

// A function of this many bytes, which refers to nothing.
pub fn sized(name: Text, bytes: Int) -> Function {
  function(name, List.filled(bytes / 4 - 1, Instruction.plain(4)))
}

// The image also has a pointer to each function.
pub fn link(app: [Function]) -> List<u8> {
  symbols = app.map(one => Symbol { name: one.name, size: u32(4 * (one.body.size + 1)) })
  var starts = Map<Text, Address>(), end: Address = 24
  for symbol in symbols {
    starts[symbol.name] = end
    end += symbol.size
  }

  var code = List<u32>()
  for one in app {
    for instruction in one.body {
      at = image.address_of(code.size)
      code.push(match instruction {
        :plain(word) => word
        :call(name, offset) => machine.reference(:call, at, Address(starts[name] + offset))
        :branch(name, offset) => machine.reference(:branch, at, Address(starts[name] + offset))
        :address(name, offset) => machine.reference(:address, at, Address(starts[name] + offset))
      })
    }

    code.push(machine.return_word)
  }

  image_file.encode(Image(Parts { entry: 24, code, pointers: starts.values(), symbols }))
}

pub fn build_of(app: [Function]) -> Build {
  file = input.in_memory(link(app))
  (parts, _) = layout.read_from(file)
  Build { file, parts }
}
