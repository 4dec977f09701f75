// What it means for relinking to leave a program the same. None of this is compiled.
//
// The plain version's claims use this. The command's use src/relinking.stet, which is about files.

part of image

// Whether two images differ only in where their functions are.
pub spec fn is_same_program(before: Image, after: Image) -> Bool {
  move = Move { from: before.functions, to: after.functions, code_words: before.code.size }
  move.keeps_names_and_sizes()
    and after.code.size == before.code.size
    and every id in 0..before.functions.size { move.keeps_body(id, before.code, after.code) }
    and move.keeps_target(before.entry, after.entry)
    and after.pointers.size == before.pointers.size
    and every index, pointer in before.pointers {
      move.keeps_target(pointer, after.pointers[index])
    }
    and after.constants == before.constants
}

// The functions before and after relinking.
spec data Move { from: List<Function>, to: List<Function>, code_words: Int }

spec fn Move.keeps_names_and_sizes(self) -> Bool {
  @to.size == @from.size and every id, function in @from {
    @to[id].name == function.name and @to[id].end - @to[id].start == function.end - function.start
  }
}

// An address in a function is at the same offset in it afterward, and any other is unchanged.
spec fn Move.keeps_target(self, before: Int, after: Int) -> Bool {
  if not code_start <= before < code_start + word_size * @code_words { return after == before }
  @to.size == @from.size and every id, function in @from {
    if function.start <= before < function.end { after - @to[id].start == before - function.start }
  }
}

spec fn Move.keeps_body(self, id: Int, before: [u32], after: [u32]) -> Bool {
  if not 0 <= id < min(@from.size, @to.size) { return false }
  shift = index_of(@from[id].start) - index_of(@to[id].start)
  every j in index_of(@to[id].start)..index_of(@to[id].end) {
    @keeps_instruction(before, j + shift, after, j)
  }
}

spec fn Move.keeps_instruction(self, before: [u32], i: Int, after: [u32], j: Int) -> Bool {
  0 <= i < before.size <= max_code_words
    and 0 <= j < after.size <= max_code_words
    and @keeps_word(before[i], address_of(i), after[j], address_of(j))
}

// A plain instruction is unchanged, and any other is of the same kind and has the same target.
spec fn Move.keeps_word(self, before: u32, from: Address, after: u32, to: Address) -> Bool {
  opaque
  target = machine.target(before, from) else return after == before
  machine.kind(after) == machine.kind(before)
    and machine.target(after, to) is some(new_target)
    and @keeps_target(target, new_target)
}
