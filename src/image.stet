// A program for the machine, and the rules that make it safe to move its functions.
//
// An image is mapped at address 0, so an address is also an offset in its file. The code follows
// the header, and is all functions, with no gaps. So the code is the same size in any order, and
// the data after it never moves.

part plain/relink, plain/same_program, proofs/code_size, proofs/parts

import ./format
import ./id_lists
import ./machine { Address, word_size }

pub const code_start = 24

// The code and the data have to end within the machine's 32-bit addresses.
pub const memory_size = (1 << 32) - word_size
const max_code_words = (memory_size - code_start) / word_size

// A position in Image.functions. A function keeps its id when it moves.
pub type Id = u32

// A function is the bytes from `start` up to, but not including, `end`.
pub data Function { name: Text, start: Address, end: Address }
  where start < end, start % word_size == 0, end % word_size == 0

pub fn Function.size(self) -> Int { Int(@end) - @start }

pub type Image {
  pub readonly entry: Address,
  pub readonly code: List<u32>,
  pub readonly pointers: List<Address>,  // Data that may hold the addresses of code.
  pub readonly constants: List<u8>,      // Data that doesn't.
  pub readonly functions: List<Function>,
  pub readonly order: List<Id>,  // The functions, from the lowest address to the highest.
}
  claim code_start + word_size * (@code.size + @pointers.size) + @constants.size <= memory_size
  claim id_lists.has_each_once(@order, @functions.size)
  claim is_packed(@functions, @order, code_start + word_size * @code.size)
  claim every function in @functions {
    code_start <= function.start and function.end <= code_start + word_size * @code.size
  }

// Whether the functions, in this order, fill the code up to `end` with no gap or overlap.
spec fn is_packed(functions: [Function], order: [Id], end: Int) -> Bool {
  every id in order { id < functions.size }
    and every k in 0..order.size {
      functions[order[k]].start == end_of_first(k, functions, order)
    }
    and end == end_of_first(order.size, functions, order)
}

// Where the first `count` functions in the order end.
spec fn end_of_first(count: Int, functions: [Function], order: [Id]) -> Int {
  if 0 < count <= order.size and order[count - 1] < functions.size {
    functions[order[count - 1]].end
  } else {
    code_start
  }
}

// What an image is made from. The symbols name the functions in the order that they have in `code`.
pub data Parts {
  entry: Address,
  code: List<u32>,
  pointers: List<Address> = [],
  constants: List<u8> = [],
  symbols: List<Symbol>,
}

pub data Symbol { name: Text, size: u32 }

pub type Invalid =
  | too_large
  | bad_name(Int)
  | repeated_name(Text)
  | bad_size(Text)
  | sizes_differ
  | no_return(Text)
  | stray_jump(Int)
  | bad_entry

Invalid is Shown {
  fn text(self) -> Text {
    match self {
      :too_large => "the code and data don't fit in 32-bit addresses"
      :bad_name(number) => "function number {number} has a name that a trace couldn't list"
      :repeated_name(name) => "two functions are named {name}"
      :bad_size(name) => "the size of {name} isn't a positive multiple of 4"
      :sizes_differ => "the functions' sizes don't add up to the size of the code"
      :no_return(name) => "{name} doesn't end with a return, so it would run into its neighbor"
      :stray_jump(at) => "the call or branch at address {at} leads outside the code"
      :bad_entry => "the entry point isn't an instruction"
    }
  }
}

pub fn Image.new(take parts: Parts) -> Image fails Invalid {
  claim never panics
  claim succeeds == are_valid(parts)
  claim if succeeds { result.is_made_of(parts) }

  Parts { entry, code, pointers, constants, symbols } = take parts
  if code_start + word_size * (code.size + pointers.size) + constants.size > memory_size {
    fail :too_large
  }

  check_names(symbols)
  functions = place(symbols, code)
  check_jumps(code)
  if entry % word_size != 0 or not is_in_code(entry, code.size) { fail :bad_entry }

  order = List.filled_by(functions.size, id => Id(id))
  Image { entry, code, pointers, constants, functions, order }
}

pub fn Image.code_end(self) -> Int { code_start + word_size * @code.size }

// Returns the instructions of one of the image's functions.
pub fn Image.body(self, function: Function) -> [u32] {
  require code_start <= function.start, function.end <= @code_end()

  @code[index_of(function.start)..index_of(function.end)]
}

// Converts between an index in the code and the address of that instruction.
pub fn address_of(index: Int) -> Address {
  require 0 <= index <= max_code_words
  claim result == 24 + 4 * index  // As the format says.

  Address(code_start + word_size * index)
}

pub fn index_of(address: Address) -> Int {
  claim if address >= 24 { 24 + 4 * result <= address < 28 + 4 * result }

  (Int(address) - code_start) / word_size
}

pub fn is_in_code(address: Address, code_words: Size) -> Bool {
  code_start <= address < code_start + word_size * code_words
}

// A trace lists one name on each line, and `#` begins a comment there.
pub fn is_name(name: Str) -> Bool {
  claim result == format.is_name(name.bytes)

  for char in name.chars {
    invariant format.are_visible(utf8_chars(name.bytes))
      == format.are_visible(utf8_chars(_rest.bytes))

    if char.is_space() or char.is_unsafe_to_print() { return false }
  }

  not name.is_empty() and not name.starts_with("#")
}

fn check_names(symbols: [Symbol]) fails Invalid {
  claim succeeds == are_named(symbols)

  var names = Set<Str>()
  for index, symbol in symbols {
    invariant every k in 0..index { names.has(symbols[k].name) }
    invariant every name in names {
      any k in 0..index { symbols[k].name == name }
    }

    if not is_name(symbol.name) { fail :bad_name(index + 1) }
    if not names.add(symbol.name) { fail :repeated_name(symbol.name) }
  }
}

// Divides the code among the symbols.
fn place(symbols: [Symbol], code: [u32]) -> List<Function> fails Invalid {
  require code.size <= max_code_words
  claim if succeeds { result.size <= code.size }
  claim succeeds == divide(symbols, code)
  claim if succeeds { result.size == symbols.size and are_placed(result, symbols) }
  claim if succeeds { are_in_a_row(result, code_start + word_size * code.size) }

  code_end = address_of(code.size)
  var functions = List<Function>(), start = address_of(0)
  for done, symbol in symbols {
    invariant functions.size == done
      and are_placed(functions, symbols)
      and start == start_of(symbols, done)

    invariant address_of(0) + word_size * functions.size <= start <= code_end

    if symbol.size == 0 or symbol.size % word_size != 0 { fail :bad_size(symbol.name) }
    if symbol.size > code_end - start { fail :sizes_differ }
    end = start + symbol.size

    // Running off the end would be a reference to the next function that no relinking could keep.
    if code[index_of(end) - 1] != machine.return_word { fail :no_return(symbol.name) }
    functions.push(Function { name: symbol.name, start, end })
    start = end
  }

  if start != code_end { fail :sizes_differ }
  functions
}

spec fn are_in_a_row(functions: [Function], end: Int) -> Bool {
  every k, function in functions {
    function.start == (if k == 0 { code_start } else { Int(functions[k - 1].end) })
      and code_start <= function.start
      and function.end <= end
  } and end == if functions.last() is some(last) { Int(last.end) } else { code_start }
}

fn check_jumps(code: [u32]) fails Invalid {
  require code.size <= max_code_words
  claim succeeds == stays_in(code)

  for index, word in code {
    if machine.kind(word) is :call | :branch
        and machine.target(word, address_of(index)) is some(target)
        and not is_in_code(target, code.size) {
      fail :stray_jump(address_of(index))
    }
  }
}
