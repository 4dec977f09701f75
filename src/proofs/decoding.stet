// Why the parts that are read from a file are accepted just if the file is valid.

part of image_file

spec fn is_at(rest: [u8], file: [u8], at: Int) -> Bool {
  0 <= at <= file.size and rest == file[at..]
}

spec fn has_symbols(file: [u8], symbols: [Symbol]) -> Bool {
  every k, symbol in symbols {
    symbol.size == word_at(file, format.symbol_start(file, k))
      and symbol.name.bytes == format.name(file, k)
  }
}

spec fn has_parts(file: [u8], parts: Parts) -> Bool {
  has_data(file, parts.entry, parts.code, parts.pointers, parts.constants)
    and parts.symbols.size == format.function_count(file)
    and has_symbols(file, parts.symbols)
}

proof fn valid_symbol(file: [u8], k: Int) {
  require format.is_valid(file), 0 <= k < format.function_count(file)
  claim format.symbol_start(file, k + 1) <= file.size and is_utf8(format.name(file, k))
}

proof fn same_starts(file: [u8], symbols: [Symbol]) {
  require has_symbols(file, symbols)
  claim every k in 0..symbols.size + 1 {
    image.start_of(symbols, k) == format.function_start(file, k)
  }
}

proof fn parts_of_a_file(file: [u8], parts: Parts) {
  require has_parts(file, parts),
    format.fits_the_machine(file),
    file[..4] == magic.bytes,
    format.symbol_start(file, parts.symbols.size) == file.size
  claim format.is_valid(file)
    == (image.are_valid(parts) and format.avoids_symbols(file, 24, format.pointers_end(file)))
  claim if image.are_valid(parts) { format.is_well_formed(file) }

  if format.is_well_formed(file) { code_of_a_file(file, parts) }
}

proof fn code_of_a_file(file: [u8], parts: Parts) {
  require has_parts(file, parts), format.is_well_formed(file)

  spec count = parts.symbols.size
  claim format.has_valid_code(file, 0, count)
    == (image.divide(parts.symbols, parts.code) and image.stays_in(parts.code))

  same_starts(file, parts.symbols)
  end = format.code_end(file)
  prove format.function_start(file, 0) == 24 and format.function_start(file, count) == end

  format.starts_are_aligned(file)
  prove every k in 0..count {
    format.is_size(parts.symbols[k].size)
      and parts.code.get((image.start_of(parts.symbols, k + 1) - 24) / 4 - 1)
        == word_at(file, format.function_start(file, k + 1) - 4)
  }
}
