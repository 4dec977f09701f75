import file_details
import system { FakeDisk }
import tasks

with Fs, Disk, FileInfo, FileControl = FakeDisk.new()

// What another program may do to a file that's being read.
type Act = write(at: u16, byte: u8) | resize(u8) | replace | read

test "a file passes as unchanged only if it still gives the bytes that it had" (
  acts: List<Act>,
  restores_times: Bool,
) {
  original = List.filled(min_size_for_pieces, u8(7))
  io.save("app", original)
  had = file_details.metadata_of(io.open("app"))
  file = open("app")
  for act in acts {
    _ = tasks.sleep(1s)
    match act {
      :write(at, byte) => io.open_to_write("app").write_at(at, [byte])
      :resize(size) => io.open_to_write("app").resize(min_size_for_pieces + size)
      :replace => io.save("app", "another file")
      :read => _ = io.read("app")
    }
  }

  if restores_times { file_details.set_times("app", had.modified, had.accessed) }
  file.check_unchanged() catch io.Error { reason: :changed, .. } {
    expect restores_times or acts.any(act => act is not :read)
    return
  }

  expect file.bytes(0, file.size()) == original
}

// A change to one byte leaves the file's times alone, as a write through a mapping does.
type Step = flip(at: u32) | undo | bytes(from: u32, size: u16) | load(from: u32, size: u16)

test "whatever is written to a file, a read gives the bytes that it had when opened, or fails" (
  steps: List<Step>,
  extra: u16,
) {
  original = List.filled_by(min_size_for_pieces + extra % 5000, at => u8(at % 251))
  io.save("app", original)
  file = open("app")
  var buffer = List<u8>()
  for step in steps {
    match step {
      :flip(at) => Fs.files["app"][Int(at) % original.size] ^= 1
      :undo => Fs.files["app"] = original
      :bytes(start, size) | :load(start, size) => {
        from = Int(start) % (original.size + 1)
        to = min(from + size, original.size)
        got = {
          if step is :load(_, _) {
            file.load(from, to, edit buffer)
            copy buffer[..to - from]
          } else {
            file.bytes(from, to)
          }
        } catch io.Error { reason: :changed, .. } {
          expect Fs.files["app"] != original
          continue
        }

        expect got == original[from..to]
      }
    }
  }
}
