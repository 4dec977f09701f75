// Saves a file whole or not at all, as any core adds to it.

import file_changes { Writer }
import io

pub type Output = file(Writer) | memory(List<u8>)

pub fn Output.add(edit self, bytes: [u8]) {
  match edit self {
    :file(writer) => writer.add(bytes)
    :memory(all) => all.extend(bytes)
  }
}

// `fill` has to return the Output that it's given.
pub fn save(path: Path, fill: fn(take Output) -> Output fails io.Error) {
  var has_begun = false
  file_changes.save_by_writer(path, (edit writer) => {
    has_begun = true
    :file(filled) = take fill(:file(writer.take())) else panic("the output was replaced")
    writer = filled
  }) catch e {
    if has_begun or e.reason is not :invalid { fail e }

    // A device, such as /dev/null, can only be written in one call.
    :memory(bytes) = fill(:memory([])) else panic("the output was replaced")
    io.save(path, bytes)
  }
}
