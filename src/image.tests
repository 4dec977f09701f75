// `main` is at 24 and calls `helper`, which is at 32.
fn two_functions() -> Parts {
  Parts {
    entry: 24,
    code: [machine.reference(:call, 24, 32), 0, 0],
    symbols: [Symbol { name: "main", size: 8 }, Symbol { name: "helper", size: 4 }],
  }
}

test "the symbols divide up the code" {
  image = Image(two_functions())
  expect image.functions == [
    Function { name: "main", start: 24, end: 32 },
    Function { name: "helper", start: 32, end: 36 },
  ]
  expect image.order == [0, 1]
  expect image.body(image.functions[0]) == [9, 0]
}

test "a name has to be one that a trace can list" {
  var parts = two_functions()
  parts.symbols[1].name = each("", "a b", "a\tb", "a\n", "#a", "a\u{1b}")
  expect Image(parts) fails :bad_name(2)

  parts.symbols[1].name = "main"
  expect Image(parts) fails :repeated_name("main")

  parts.symbols[1].name = each("trace", "Cart::größe<T>#2")
  expect Image(parts) succeeds
}

test "the sizes have to be whole instructions, and cover the code exactly" {
  var parts = two_functions()
  parts.symbols[1].size = each(0, 3, 6)
  expect Image(parts) fails :bad_size("helper")

  parts.symbols[1].size = each(8, 0xffff_fffc)
  expect Image(parts) fails :sizes_differ

  parts.symbols.pop()
  expect Image(parts) fails :sizes_differ
}

test "a function can't run into the next one" {
  var parts = two_functions()
  parts.code[1] = each(4, machine.reference(:call, 28, 32), machine.reference(:branch, 28, 24))
  expect Image(parts) fails :no_return("main")
}

test "a call or a branch has to stay in the code, but an address may lead out of it" {
  var parts = two_functions()
  outside: Address = each(0, 20, 36)
  parts.code[0] = machine.reference(each(:call, :branch), 24, outside)
  expect Image(parts) fails :stray_jump(24)

  parts.code[0] = machine.reference(:address, 24, outside)
  expect Image(parts) succeeds
}

test "the entry point has to be an instruction" {
  expect Image(Parts { ..two_functions(), entry: each(20, 25, 36) }) fails :bad_entry
  expect Image(Parts { entry: 24, code: [], symbols: [] }) fails :bad_entry
}
