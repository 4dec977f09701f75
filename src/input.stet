// A file that several cores can read at once, a piece at a time, so that it's never all in memory.
//
// Another program may write to it meanwhile. Every failure that says so comes from this module,
// which has four ways to notice:
// - Opening a large file takes a checksum of each block, and every later read has to match those.
//   That's what keeps two versions from being mixed, since a write needn't move the file's times.
// - `check_unchanged` looks at its size and times. Only that sees a write to a part that isn't read
//   again, or one that comes after the last read.
// - `open_again` is for a file that's given as two inputs. Each Input has its own checksums, or its
//   own copy if it's small, so only that compares the two.
// - `changed` is for a reader that's handed bytes which contradict what it has already checked. It
//   only happens if different blocks have the same checksum.

import cores
import file_details
import io
import system { FileTime }
import xxh

// A smaller file is read whole. So is a pipe, which can only be read once.
const min_size_for_pieces = 64 * 1024

// `carry` reads one function at a time, so a block is small. The checksums take 1/128 of the file.
const block_size = 1024

// A core takes the checksums of this many bytes at a time, which fit in its cache.
const job_size = 256 * block_size

pub type Input { name: Text, source: Source }

type Source = whole(List<u8>) | in_pieces(Blocks)

type Blocks { file: io.File, opened: Opened, changed_at: FileTime, checksums: List<u64> }

type Opened = io.Stat where 0 <= it.size <= Size.max_items()

// Taking a large file's checksums takes a while. So `screen` is first given its first block and its
// size, and may refuse it.
pub fn open<E>(path: Path, screen: fn([u8], Size) fails E = accept_any) -> Input {
  claim never panics
  claim if succeeds {
    match result.source {
      :whole(bytes) => any io.read(from, _) returned got { from == path and got == bytes }
      :in_pieces(blocks) => blocks.file.name == path.display()
    }
  }

  if io.stat(path) is some(stat) and stat.kind is :file and stat.size >= min_size_for_pieces {
    opened = Opened.of(stat) else fail io.error(path, :too_large)
    file = io.open(path)
    changed_at = last_change(file)
    first = read_exact(file, 0, block_size)
    screen(first, opened.size)
    checksums = checksums_of(first) + read_checksums(file, block_size, opened.size)
    Input {
      name: path.display(),
      source: :in_pieces(Blocks { file, opened, changed_at, checksums }),
    }
  } else {
    in_memory(io.read(path), path.display())
  }
}

pub fn accept_any(_first_block: [u8], _size: Size) {}

// Opens the same ordinary file by this path, and fails unless it still has the same bytes.
pub fn Input.open_again(self, path: Path) -> Input {
  claim if succeeds { result.is_from(path) }

  again = open(path, (_, size) => if size != @size() { fail io.error(path, :changed) })
  if not again.agrees_with(self) { fail again.changed() }
  again
}

// Whether both had the same bytes when they were opened.
fn Input.agrees_with(self, other: Input) -> Bool {
  match @source {
    :whole(bytes) => other.source is :whole(others) and bytes == others
    :in_pieces(blocks) =>
      other.source is :in_pieces(others) and blocks.checksums == others.checksums
  }
}

pub fn in_memory(take bytes: List<u8>, take name: Text = "memory") -> Input {
  Input { name, source: :whole(bytes) }
}

fn read_checksums(file: io.File, from: Size, to: Size) -> List<u64> {
  starts = List.filled_by((to - from).ceil_div(job_size), job => from + job * job_size)
  jobs =
    cores.map(starts, start => checksums_of(read_exact(file, start, min(start + job_size, to))))
  jobs.join([])
}

fn checksums_of(bytes: [u8]) -> List<u64> {
  bytes.chunks(block_size).map(block => xxh.xxh64(block))
}

fn read_exact(file: io.File, from: Int, to: Int) -> List<u8> {
  file.read_exact(from, to - from) else fail file.error(:changed)
}

// Whether all that has been read of the file so far agrees with `contents`. Another program may
// write to a file at any time, so claims about what's read have this as their condition.
pub spec fn Input.holds(self, contents: [u8]) -> Bool {
  match @source {
    :whole(bytes) => bytes == contents
    :in_pieces(blocks) =>
      blocks.opened.size == contents.size and io.holds(blocks.file.name, contents)
  }
}

// The same, for the file that was opened by this path.
pub spec fn holds(path: Path, contents: [u8]) -> Bool {
  every open(from, _) returned file { from != path or file.holds(contents) }
}

// Whether this is what opening that path gave.
pub spec fn Input.is_from(self, path: Path) -> Bool {
  any open(from, _) returned file { from == path and identical(file, self) }
}

pub fn Input.size(self) -> Size {
  match @source {
    :whole(bytes) => bytes.size
    :in_pieces(blocks) => blocks.opened.size
  }
}

pub fn Input.bytes(self, from: Size, to: Size) -> List<u8> {
  require from <= to <= @size()
  claim if succeeds { result.size == to - from }
  claim every contents: List<u8> {
    if succeeds and @holds(contents) { result == contents[from..to] }
  }

  match @source {
    :whole(bytes) => copy bytes[from..to]
    :in_pieces(blocks) => blocks.bytes(from, to)
  }
}

pub fn Input.fill(self, at: Size, edit buffer: [u8]) {
  require at + buffer.size <= @size()
  claim every contents: List<u8> {
    if succeeds and @holds(contents) { buffer == contents[at..at + buffer.size] }
  }

  match @source {
    :whole(bytes) => buffer.copy_from(bytes[at..at + buffer.size])
    :in_pieces(blocks) => blocks.fill(at, edit buffer)
  }
}

// Reads into the start of a buffer, which grows if it has to. That spares clearing a new list.
pub fn Input.load(self, from: Size, to: Size, edit buffer: List<u8>) {
  require from <= to <= @size()
  claim buffer.size >= to - from
  claim every contents: List<u8> {
    if succeeds and @holds(contents) { buffer[..to - from] == contents[from..to] }
  }

  buffer.grow_to(to - from, 0)
  @fill(from, edit buffer[..to - from])
}

fn Blocks.bytes(self, from: Size, to: Size) -> List<u8> {
  if from == to { return [] }
  start = from - from % block_size
  var bytes = read_exact(@file, start, min(to.round_up(block_size), @opened.size))
  @check(start, bytes)
  bytes.truncate(to - start)
  bytes.remove_range(0, from - start)
  bytes
}

// The whole blocks are read straight into the buffer, and only its ends are copied.
fn Blocks.fill(self, at: Size, edit buffer: [u8]) {
  head = min(at.round_up(block_size) - at, buffer.size)
  tail = buffer.size - (buffer.size - head) % block_size
  buffer[..head].copy_from(@bytes(at, at + head))
  if @file.read_at(at + head, edit buffer[head..tail]) < tail - head { fail @file.error(:changed) }
  @check(at + head, buffer[head..tail])
  buffer[tail..].copy_from(@bytes(at + tail, at + buffer.size))
}

// Fails unless these are the blocks from `start` on, as they were when the file was opened.
fn Blocks.check(self, start: Size, bytes: [u8]) {
  var index = start / block_size
  for block in bytes.chunks(block_size) {
    if @checksums.get(index) != xxh.xxh64(block) { fail @file.error(:changed) }
    index += 1
  }
}

// For a reader that finds something that an earlier reading had ruled out.
pub fn Input.changed(self) -> io.Error { io.Error { path: @name, reason: :changed } }

// Fails if the file's size or times have moved, even by a write to a part that isn't read again.
pub fn Input.check_unchanged(self) {
  :in_pieces(Blocks { file, opened, changed_at, .. }) = @source else return
  if file.stat() != opened or last_change(file) != changed_at { fail file.error(:changed) }
}

// Unlike the time in a Stat, this one can't be put back, as `cp -p` would.
fn last_change(file: io.File) -> FileTime { file_details.metadata_of(file).changed }
