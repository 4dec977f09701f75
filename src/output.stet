// Saves a file whole or not at all. Unlike the function that io.save_with passes, an Output can be
// added to while other cores work. Add to it only on main's core: there the runtime starts the disk
// early, and elsewhere the final sync has the whole file to wait for.

import file_changes { Writer }
import io

pub type Output { sink: Sink, pub readonly written: ProofOnly<List<u8>> = proof_only([]) }
  claim if @sink is :memory(all) { all == @written }

type Sink = file(Writer) | memory(List<u8>)

pub fn Output.add(edit self, bytes: [u8]) {
  claim if succeeds { @written == old @written + bytes }

  // What's recorded as written is what the file was given.
  claim before Writer.add(_, data) { data == bytes }
  claim if succeeds and @sink is :file(_) { Writer.add.calls.size == 1 and Writer.add returned _ }

  match edit @sink {
    :file(writer) => writer.add(bytes)
    :memory(all) => all.extend(bytes)
  }

  @written = proof_only(@written + bytes)
}

// Returns all that `fill` adds.
pub fn in_memory(fill: fn(edit Output) fails io.Error) -> List<u8> {
  var out = Output { sink: :memory([]) }
  fill(edit out)
  :memory(bytes) = take out.sink else panic("the output was replaced")
  bytes
}

// The path leads to an ordinary file as /dev/fd/3 may, so there's no name to replace it by.
pub data NotItsOwnName {}

// Returns what the file was given, for claims to speak of.
pub fn save(path: Path, fill: fn(edit Output) fails io.Error) -> ProofOnly<List<u8>> {
  claim before file_changes.save_by_writer(to, _, _) { to == path }
  claim before io.save(to, _, _) { to == path }

  // That call writes in place to any name in /dev, so it's never made for an ordinary file.
  claim before io.save(_, _, _) {
    any io.stat(asked) returned stat { asked == path and stat?.kind is not some(:file) }
  }

  var has_begun = false, written: ProofOnly<List<u8>> = proof_only([])
  file_changes.save_by_writer(path, (edit writer) => {
    has_begun = true
    var out = Output { sink: :file(writer.take()) }
    fill(edit out)
    written = out.written
    if take out.sink is :file(filled) { writer = filled }
  }) catch e {
    if has_begun or e.reason is not :invalid { fail e }
    if io.stat(path)?.kind is some(:file) { fail NotItsOwnName {} }
    written = save_to_device(path, in_memory(fill))
  }

  written
}

// A device, such as /dev/null, can only be written in one call.
fn save_to_device(path: Path, bytes: [u8]) -> ProofOnly<List<u8>> {
  claim if succeeds {
    any io.save(_, saved, _) returned _ { saved == result }
  }

  io.save(path, bytes)
  proof_only(bytes)
}
