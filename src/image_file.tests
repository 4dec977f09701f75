// An image with every part of the format, worked by hand.
fn small_file() -> List<u8> {
  concat([
    "WREN".bytes,
    [24, 0, 0, 0, 3, 0, 0, 0, 1, 0, 0, 0, 2, 0, 0, 0, 2, 0, 0, 0],
    [9, 0, 0, 0, 0, 0, 0, 0, 0, 0, 0, 0],
    [32, 0, 0, 0],
    "hi".bytes,
    [8, 0, 0, 0, 4, 0, 0, 0],
    "main".bytes,
    [4, 0, 0, 0, 1, 0, 0, 0],
    "f".bytes,
  ])
}

test "the format, worked by hand" {
  program = decode(small_file())
  expect program.entry == 24 and program.code == [9, 0, 0] and program.pointers == [32]
  expect program.constants == "hi".bytes
  expect program.functions.map(f => (f.name, f.start, f.end)) == [("main", 24, 32), ("f", 32, 36)]
  expect encode(program) == small_file()
}

test "an address is an offset in the file" {
  expect small_file().le32(image.code_start) == decode(small_file()).code[0]
}

test "a file that's cut short anywhere is refused" {
  for size in 0..4 {
    expect decode(small_file()[..size]) fails Damaged.not_an_image
  }

  for size in 4..small_file().size { expect decode(small_file()[..size]) fails Damaged.truncated }
}

test "a huge count is refused without being allocated" {
  var bytes = small_file()
  bytes.store_le32(each(8, 12, 16, 20), 0xffff_ffff)
  expect decode(bytes) fails Damaged.truncated
}

test "extra bytes, and a name that isn't text, are refused" {
  expect decode(small_file() + [0]) fails Damaged.trailing_bytes

  var bytes = small_file()
  bytes[bytes.size - 1] = 0xff
  expect decode(bytes) fails Damaged.name_not_utf8(2)
}

test "whatever is accepted is written back the same" (position: u8, byte: u8) {
  var bytes = small_file()
  bytes[Int(position) % bytes.size] = byte
  program = decode(bytes) catch _ { return }
  expect encode(program) == bytes
}
