// Saves a file whole or not at all. Unlike the function that io.save_with passes, an Output can be
// added to while other cores work. Add to it only on main's core: there the runtime starts the disk
// early, and elsewhere the final sync has the whole file to wait for.

import file_changes { Writer }
import io

pub type Output = file(Writer) | memory(List<u8>)

pub fn Output.add(edit self, bytes: [u8]) {
  match edit self {
    :file(writer) => writer.add(bytes)
    :memory(all) => all.extend(bytes)
  }
}

pub fn save(path: Path, fill: fn(edit Output) fails io.Error) {
  var has_begun = false
  file_changes.save_by_writer(path, (edit writer) => {
    has_begun = true
    var out = Output.file(writer.take())
    fill(edit out)
    if take out is :file(filled) { writer = filled }
  }) catch e {
    if has_begun or e.reason is not :invalid { fail e }

    // A device, such as /dev/null, can only be written in one call.
    var out = Output.memory([])
    fill(edit out)
    if out is :memory(bytes) { io.save(path, bytes) }
  }
}
