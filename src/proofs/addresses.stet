// Why checking each chunk checks all of an image's addresses.

part of addresses

// Whether this is the truth about the chunk from `start`, in a file that has these ends.
spec fn is_verdict(file: [u8], start: Int, ends: Ends, is_valid: Bool) -> Bool {
  opaque
  not ends.are_of(file)
    or is_valid == format.avoids_symbols(file, start, min(start + chunk_size, ends.pointers))
}

proof fn verdicts_join(file: [u8], ends: Ends, verdicts: [Bool], count: Int) {
  spec end = min(code_start + count * chunk_size, ends.pointers)

  require ends.are_of(file), 0 <= count <= verdicts.size
  require every chunk, is_valid in verdicts {
    is_verdict(file, code_start + chunk * chunk_size, ends, is_valid)
  }

  decreases count

  claim verdicts[..count].all(is_valid => is_valid) == format.avoids_symbols(file, code_start, end)

  if count > 0 { verdicts_join(file, ends, verdicts, count - 1) }
}
