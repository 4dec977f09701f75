import io
import ./apps { function }

fn small_build() -> Build {
  apps.build_of([
    function("main", [:call("last", 0), :plain(8), :branch("größe", 4), :call("last", 0)]),
    function("größe", [:address("last", 0), :branch("größe", 0), :call("main", 16)]),
    function("last"),
  ])
}

test "the names come in the code's order" {
  expect small_build().names() == ["main", "größe", "last"].map(name => copy name.bytes)
}

test "a shape has the plain instructions, and only the kind of each reference" {
  expect small_build().shape(0) == [1, 8, 2, 1, 0]
  expect small_build().shape(1) == [3, 2, 1, 0]
  expect small_build().shape(2) == [0]
}

test "a callee is called or branched into at any offset, and not just loaded or pointed to" {
  expect small_build().callees(0) == [1, 2]
  expect small_build().callees(1) == [0, 1]
  expect small_build().callees(2) == []
}

test "a call that has left the code since it was checked means that the file changed" {
  Build { file, parts } = small_build()
  var bytes = file.bytes(0, file.size())
  bytes.store_le32(24, machine.reference(:call, 24, each(20, parts.code_end())))
  changed = Build { file: input.in_memory(bytes, "app"), parts }
  expect changed.callees(0) fails io.Error { path: "app", reason: :changed, .. }
}
