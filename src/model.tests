// A slow and obvious linker and page counter, written from the format in README.md. They share no
// code with the program. A Source refers to functions by number, so it can be linked in any order.

// Numbers wrap around to a function, an instruction or a byte that exists.
pub data Place { function: u8, instruction: u8 }

pub type Instruction =
  | plain(u16)
  | call(Place)
  | branch(Place)
  | code_address(Place)
  | data_address(words_in: u8)

pub type Pointer = null | code(Place, byte: u8) | into_data(bytes_in: u8)
pub type Bodies = List<List<Instruction>> where 1 <= it.size <= 40

// Function 3 is named f3. Each body is followed by a return.
pub data Source { bodies: Bodies, entry: Place, pointers: List<Pointer>, constants: List<u8> }

pub fn Source.original_order(self) -> List<Int> { List.filled_by(@bodies.size, number => number) }

pub fn Source.size_of(self, function: Int) -> Int { 4 * (@bodies[function].size + 1) }

pub fn Source.start_of(self, function: Int, order: [Int]) -> Int {
  place = order.find(function) else panic("f{function} isn't in the order")
  24 + order[..place].sum(earlier => @size_of(earlier))
}

fn Source.address_of(self, place: Place, order: [Int]) -> Int {
  function = Int(place.function) % @bodies.size
  @start_of(function, order) + (4 * Int(place.instruction)) % @size_of(function)
}

// Nothing may refer to the symbols, so an offset that's beyond the data goes beyond the file.
fn Source.skip_symbols(self, offset: Int) -> Int {
  if offset <= 4 * @pointers.size + @constants.size { return offset }
  offset + @original_order().sum(function => 8 + "f{function}".size).round_up(4)
}

pub fn Source.link(self, order: [Int]) -> List<u8> {
  code_size = order.sum(function => @size_of(function))
  data_start = 24 + code_size

  var file = copy "WREN".bytes
  put(edit file, @address_of(@entry, order))
  for count in [code_size / 4, @pointers.size, @constants.size, order.size] {
    put(edit file, count)
  }

  for function in order {
    for instruction in @bodies[function] {
      word = match instruction {
        :plain(bits) => Int(bits) * 0x1_0004
        :call(place) => @address_of(place, order) - file.size + 1
        :branch(place) => @address_of(place, order) - file.size + 2
        :code_address(place) => @address_of(place, order) + 3
        :data_address(words_in) => data_start + @skip_symbols(4 * Int(words_in)) + 3
      }

      put(edit file, word)
    }

    put(edit file, 0)
  }

  for pointer in @pointers {
    put(edit file, match pointer {
      :null => 0
      :code(place, byte) => @address_of(place, order) + Int(byte) % 4
      :into_data(bytes_in) => data_start + @skip_symbols(bytes_in)
    })
  }

  file.extend(@constants)
  for function in order {
    name = "f{function}"
    put(edit file, @size_of(function))
    put(edit file, name.size)
    file.extend(name)
  }

  file
}

pub fn Source.pages_touched(self, order: [Int], used: [Int], page_size: Int) -> Int {
  var pages = Set<Int>()
  for function in used {
    start = @start_of(function, order)
    for byte in start..start + @size_of(function) { pages.add(byte / page_size) }
  }

  pages.size
}

fn put(edit file: List<u8>, number: Int) { file.put_le32(u32.wrap(number)) }
