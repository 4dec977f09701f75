// A file that several cores can read at once, a piece at a time, so that it's never all in memory.

import file_details
import io
import system { FileTime }

// A smaller file is read whole. So is a pipe, which can only be read once.
const min_size_for_pieces = 64 * 1024

pub type Input = whole(List<u8>) | in_pieces(io.File, opened: Opened, changed_at: FileTime)

type Opened = io.Stat where 0 <= it.size <= Size.max_items()

pub fn open(path: Path) -> Input {
  claim never panics
  claim if succeeds {
    match result {
      :whole(bytes) => any io.read(from, _) returned got { from == path and got == bytes }
      :in_pieces(file, _, _) => file.name == path.display()
    }
  }

  if io.stat(path) is some(stat) and stat.kind is :file and stat.size >= min_size_for_pieces {
    opened = Opened.of(stat) else fail io.error(path, :too_large)
    file = io.open(path)
    changed_at = last_change(file)
    :in_pieces(file, opened, changed_at)
  } else {
    :whole(io.read(path))
  }
}

// Whether all that has been read of the file so far agrees with `contents`. Another program may
// write to a file at any time, so claims about what's read have this as their condition.
pub spec fn Input.holds(self, contents: [u8]) -> Bool {
  match self {
    :whole(bytes) => bytes == contents
    :in_pieces(file, opened, _) => opened.size == contents.size and io.holds(file.name, contents)
  }
}

// The same, for the file that was opened by this path.
pub spec fn holds(path: Path, contents: [u8]) -> Bool {
  every open(from) returned file { from != path or file.holds(contents) }
}

pub fn Input.size(self) -> Size {
  match self {
    :whole(bytes) => bytes.size
    :in_pieces(_, opened, _) => opened.size
  }
}

pub fn Input.bytes(self, from: Size, to: Size) -> List<u8> {
  require from <= to <= @size()
  claim if succeeds { result.size == to - from }
  claim every contents: List<u8> {
    if succeeds and @holds(contents) { result == contents[from..to] }
  }

  match self {
    :whole(bytes) => copy bytes[from..to]
    :in_pieces(file, _, _) => file.read_exact(from, to - from) else fail file.error(:changed)
  }
}

pub fn Input.fill(self, at: Size, edit buffer: [u8]) {
  require at + buffer.size <= @size()
  claim every contents: List<u8> {
    if succeeds and @holds(contents) { buffer == contents[at..at + buffer.size] }
  }

  match self {
    :whole(bytes) => buffer.copy_from(bytes[at..at + buffer.size])
    :in_pieces(file, _, _) => if file.read_at(at, edit buffer) < buffer.size {
      fail file.error(:changed)
    }
  }
}

// Reads into the start of a buffer, which grows if it has to. That spares clearing a new list.
pub fn Input.load(self, from: Size, to: Size, edit buffer: List<u8>) {
  require from <= to <= @size()
  claim buffer.size >= to - from
  claim every contents: List<u8> {
    if succeeds and @holds(contents) { buffer[..to - from] == contents[from..to] }
  }

  buffer.grow_to(to - from, 0)
  @fill(from, edit buffer[..to - from])
}

// Fails if the pieces that were read may have come from different versions of the file.
pub fn Input.check_unchanged(self) {
  :in_pieces(file, opened, changed_at) = self else return
  if file.stat() != opened or last_change(file) != changed_at { fail file.error(:changed) }
}

// Unlike the time in a Stat, this one can't be put back, as `cp -p` would.
fn last_change(file: io.File) -> FileTime { file_details.metadata_of(file).changed }
