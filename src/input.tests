import file_details
import system { FakeDisk }
import tasks

with Fs, Disk, FileInfo, FileControl = FakeDisk.new()

// What another program may do to a file that's being read.
type Act = write(at: u16, byte: u8) | resize(u8) | replace | read

test "a file passes as unchanged only if it still gives the bytes that it had" (
  acts: List<Act>,
  restores_times: Bool,
) {
  original = List.filled(min_size_for_pieces, u8(7))
  io.save("app", original)
  had = file_details.metadata_of(io.open("app"))
  file = open("app")
  for act in acts {
    _ = tasks.sleep(1s)
    match act {
      :write(at, byte) => io.open_to_write("app").write_at(at, [byte])
      :resize(size) => io.open_to_write("app").resize(min_size_for_pieces + size)
      :replace => io.save("app", "another file")
      :read => _ = io.read("app")
    }
  }

  if restores_times { file_details.set_times("app", had.modified, had.accessed) }
  file.check_unchanged() catch io.Error { reason: :changed, .. } {
    expect restores_times or acts.any(act => act is not :read)
    return
  }

  expect file.bytes(0, file.size()) == original
}
