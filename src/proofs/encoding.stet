// Why the bytes that are written for an image are where the format puts them.

part of image_file

spec fn has_header(file: [u8], program: Image) -> Bool {
  file.size >= 24
    and file[..4] == magic.bytes
    and word_at(file, 4) == program.entry
    and word_at(file, 8) == program.code.size
    and word_at(file, 12) == program.pointers.size
    and word_at(file, 16) == program.constants.size
    and word_at(file, 20) == program.order.size
}

spec fn has_symbol(file: [u8], at: Int, next: Int, function: Function) -> Bool {
  opaque
  0 <= at
    and next == at + 8 + function.name.size
    and next <= file.size
    and word_at(file, at) == function.end - function.start
    and word_at(file, at + 4) == function.name.size
    and file[at + 8..next] == function.name.bytes
}

proof fn symbol_stays(file: [u8], longer: [u8], at: Int, next: Int, function: Function) {
  require file.is_prefix_of(longer), has_symbol(file, at, next, function)
  claim has_symbol(longer, at, next, function)
}

proof fn encoded_file(head: [u8], file: [u8], starts: [Int], program: Image) {
  spec count = program.order.size

  require has_header(head, program),
    has_data(head, program.entry, program.code, program.pointers, program.constants)
  require head.size == format.constants_end(head), head.is_prefix_of(file)
  require starts.size == count + 1, starts[0] == head.size, starts[count] == file.size
  require every k, id in program.order {
    has_symbol(file, starts[k], starts[k + 1], program.functions[id])
  }

  claim is_file_of(file, program)

  prove every k in 0..count + 1 {
    format.symbol_start(file, k) == starts[k]
      and format.function_start(file, k)
        == if k == 0 { 24 } else { Int(program.functions[program.order[k - 1]].end) }
  }

  prove every k, id in program.order {
    format.is_size(word_at(file, format.symbol_start(file, k)))
      and program.functions[id].name.bytes == format.name(file, k)
  } by {
    unfold has_symbol(file, starts[k], starts[k + 1], program.functions[id])
  }
}
