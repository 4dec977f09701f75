// Which parts make an image, and which image they make.

part of image

pub spec fn are_valid(parts: Parts) -> Bool {
  opaque
  code_end = code_start + word_size * parts.code.size
  code_end + word_size * parts.pointers.size + parts.constants.size <= memory_size
    and are_named(parts.symbols)
    and divide(parts.symbols, parts.code)
    and stays_in(parts.code)
    and parts.entry % word_size == 0
    and code_start <= parts.entry < code_end
}

pub spec fn are_named(symbols: [Symbol]) -> Bool {
  every j, symbol in symbols {
    format.is_name(symbol.name.bytes) and every i in 0..j { symbols[i].name != symbol.name }
  }
}

// Whether the symbols divide the code into functions that each end with a return.
pub spec fn divide(symbols: [Symbol], code: [u32]) -> Bool {
  start_of(symbols, symbols.size) == code_start + word_size * code.size
    and every k, symbol in symbols {
      format.is_size(symbol.size)
        and code.get((start_of(symbols, k + 1) - code_start) / word_size - 1) == 0
    }
}

pub spec fn start_of(symbols: [Symbol], k: Int) -> Int {
  opaque

  decreases k
  claim result >= code_start

  if 0 < k <= symbols.size { start_of(symbols, k - 1) + symbols[k - 1].size } else { code_start }
}

pub spec fn stays_in(code: [u32]) -> Bool {
  every index, word in code {
    format.stays_in_code(word, code_start + word_size * index, code_start + word_size * code.size)
  }
}

pub spec fn Image.is_made_of(self, parts: Parts) -> Bool {
  @entry == parts.entry
    and @code == parts.code
    and @pointers == parts.pointers
    and @constants == parts.constants
    and are_placed(@functions, parts.symbols)
    and @functions.size == parts.symbols.size
    and every k, id in @order { id == k }
}

pub spec fn are_placed(functions: [Function], symbols: [Symbol]) -> Bool {
  functions.size <= symbols.size and every k, function in functions {
    function.name == symbols[k].name
      and function.start == start_of(symbols, k)
      and function.end == start_of(symbols, k + 1)
  }
}
