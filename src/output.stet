// Decides what --out may be, and saves it whole or not at all.

import cli
import file_changes { Writer }
import io

// Refuses an --out that would replace an input, or be mixed with the report.
pub fn check_path(out: Path, inputs: [cli.File]) {
  for name in inputs {
    if io.is_same_file(out, name.path()) {
      fail cli.invalid("fnorder", "--out is one of the inputs")
    }
  }

  if is_printed_to(out) {
    fail cli.invalid("fnorder", "--out is standard output, where the report is printed")
  }
}

// Whether this is the file or the pipe that's printed to. A device such as /dev/null may be shared.
fn is_printed_to(path: Path) -> Bool {
  stat = io.stat(path) else return false
  stat.kind is not :char_device and io.is_same_file(path, "/dev/stdout")
}

// Refuses an --out that a warning would end up in.
pub fn check_apart_from_warning(out: Path) {
  stat = io.stat(out) else return
  if stat.kind is not :char_device | :file and io.is_same_file(out, "/dev/stderr") {
    fail cli.invalid("fnorder", "--out is standard error, where --first's warning would be printed")
  }
}

// Unlike the function that io.save_with passes, an Output can be added to while other cores work.
// Add to it only on main's core: there the runtime starts the disk early, and elsewhere the final
// sync has the whole file to wait for.
pub type Output { sink: Sink, pub readonly written: ProofOnly<List<u8>> = proof_only([]) }
  claim if @sink is :memory(all) { all == @written }

type Sink = file(Writer) | memory(List<u8>)

pub fn Output.add(edit self, bytes: [u8]) {
  claim if succeeds { @written == old @written + bytes }

  // What's recorded as written is what the file was given.
  claim before Writer.add(_, data) { data == bytes }
  claim if succeeds and @sink is :file(_) { Writer.add.calls.size == 1 and Writer.add returned _ }

  match edit @sink {
    :file(writer) => writer.add(bytes)
    :memory(all) => all.extend(bytes)
  }

  @written = proof_only(@written + bytes)
}

// Returns all that `fill` adds.
pub fn in_memory(fill: fn(edit Output) fails io.Error) -> List<u8> {
  var out = Output { sink: :memory([]) }
  fill(edit out)
  :memory(bytes) = take out.sink else panic("the output was replaced")
  bytes
}

// The path leads to an ordinary file as /dev/fd/3 may, so there's no name to replace it by. That
// only shows when it's time to save.
pub data NotItsOwnName {}

NotItsOwnName is Shown {
  fn text(self) -> LogLine {
    "--out can't safely replace an ordinary file by that path: give the file's own name"
  }
}

// Returns what the file was given, for claims to speak of.
pub fn save(path: Path, fill: fn(edit Output) fails io.Error) -> ProofOnly<List<u8>> {
  claim before file_changes.save_by_writer(to, _, _) { to == path }
  claim before io.save(to, _, _) { to == path }

  // That call writes in place to any name in /dev, so it's never made for an ordinary file.
  claim before io.save(_, _, _) {
    any io.stat(asked) returned stat { asked == path and stat?.kind is not some(:file) }
  }

  var has_begun = false, written: ProofOnly<List<u8>> = proof_only([])
  file_changes.save_by_writer(path, (edit writer) => {
    has_begun = true
    var out = Output { sink: :file(writer.take()) }
    fill(edit out)
    written = out.written
    if take out.sink is :file(filled) { writer = filled }
  }) catch e {
    if has_begun or e.reason is not :invalid { fail e }
    if io.stat(path)?.kind is some(:file) { fail NotItsOwnName {} }
    written = save_to_device(path, in_memory(fill))
  }

  written
}

// A device, such as /dev/null, can only be written in one call.
fn save_to_device(path: Path, bytes: [u8]) -> ProofOnly<List<u8>> {
  claim if succeeds {
    any io.save(_, saved, _) returned _ { saved == result }
  }

  io.save(path, bytes)
  proof_only(bytes)
}
