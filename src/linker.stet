// Writes an image with its functions in a new order, reading the old one again as it goes.
//
// Reading each function by itself would be slow, and holding them all would take the image's size
// in memory. So the new order is cut into a few windows. For each, the cores go through the old
// file and keep what lands in the window. Then they put that in order a batch at a time, while one
// of them writes the batch before.

import cores
import io
import parallel
import ./image { Id }
import ./input { Input }
import ./layout { Layout, piece_functions, pieces_per_job }
import ./machine { word_size }
import ./output { Output }
import ./placement { Placement }

// These are only parameters so that tests can make them tiny. A window is larger than this if there
// would otherwise be more than `most_windows`.
pub data Sizes { chunk: Size = 128 << 10, window: Size = 20 << 20 }
  where chunk > 0, chunk % word_size == 0

const most_windows = 4
const batch_chunks = 16

pub fn write_copy(old_file: Input, edit out: Output) {
  read_chunks(old_file, 0, old_file.size(), Sizes {}, (edit bytes) => out.add(bytes))
}

pub fn write_relinked(
  old_file: Input,
  parts: Layout,
  placed: Placement,
  sizes: Sizes,
  edit out: Output,
) {
  var header = copy parts.header
  header.store_le32(4, placed.destination(header.load_le32(4)))
  out.add(header)

  write_in_order(old_file, placed, id => parts.starts[id], sizes, edit out, (edit code, chunk) => {
    placed.mend(edit code, chunk.first, chunk.end)
  })

  read_chunks(old_file, parts.code_end(), parts.pointers_end, sizes, (edit pointers) => {
    for at in 0..pointers.size by word_size {
      pointers.store_le32(at, placed.destination(pointers.load_le32(at)))
    }

    out.add(pointers)
  })

  read_chunks(
    old_file,
    parts.pointers_end,
    parts.symbol_starts[0],
    sizes,
    (edit bytes) => out.add(bytes),
  )
  write_in_order(old_file, placed, id => parts.symbol_starts[id], sizes, edit out, (_, _) => {})
}

fn read_chunks(
  file: Input,
  from: Size,
  to: Size,
  sizes: Sizes,
  handle: fn(edit [u8]) fails io.Error,
) {
  for start in from..to by sizes.chunk {
    var bytes = file.bytes(start, min(start + sizes.chunk, to))
    handle(edit bytes)
  }
}

// The functions from position `first` up to `end` in the new order.
data Chunk { first: Size, end: Size }

// What one piece of the old file has for a window. Its k-th function begins at offsets[k].
data Kept { bytes: List<u8> = [], offsets: List<Size> = [] }

// Writes a part of the file that has some bytes for each function, from start_of(id) to the next's.
// `mend` gets each chunk's bytes.
fn write_in_order(
  old_file: Input,
  placed: Placement,
  start_of: pure fn(Int) -> Size,
  sizes: Sizes,
  edit out: Output,
  mend: pure fn(edit [u8], Chunk),
) {
  chunks = chunks_of(placed.order, start_of, sizes.chunk)
  window_chunks = max(sizes.window / sizes.chunk, chunks.size.ceil_div(most_windows))
  var ready = List.filled(batch_chunks, List<u8>()), next = List.filled(batch_chunks, List<u8>())
  for window in chunks.chunks(window_chunks) {
    (first, end) = (window[0].first, window[window.size - 1].end)
    jobs = cores.map(
      layout.piece_firsts(placed.order.size).chunks(pieces_per_job).list(),
      first_ids => {
        var buffer = List<u8>()
        first_ids.map(first_id => {
          positions = placed.positions[first_id..].first_items(piece_functions)
          is_wanted = positions.map(position => (first <= position) & (position < end))
          keep(old_file, is_wanted, k => start_of(first_id + k), edit buffer)
        })
      },
    )

    var pieces = List<Kept>()
    for job in take jobs { pieces.append(job) }
    for batch in window.chunks(batch_chunks) {
      _ = parallel.both_complete(
        () => for bytes in ready { out.add(bytes) },
        () => next.parallel_each((index, edit bytes) => {
          bytes.clear()
          if batch.get(index) is some(chunk) {
            assemble(placed.order[chunk.first..chunk.end], pieces, edit bytes)
            mend(edit bytes, chunk)
          }
        }),
      )

      swap(edit ready, edit next)
    }
  }

  for bytes in ready { out.add(bytes) }
}

fn assemble(ids: [Id], pieces: [Kept], edit bytes: List<u8>) {
  // Finding them all first lets the cache misses overlap.
  bodies = ids.map(id => {
    (piece, k) = (pieces[id / piece_functions], Int(id % piece_functions))
    piece.bytes[piece.offsets[k]..piece.offsets[k + 1]]
  })

  for index, body in bodies {
    if bodies.get(index + 8) is some(later) {
      for line in 0..4 { later.prefetch(64 * line) }
    }

    bytes.extend(body)
  }
}

fn chunks_of(order: [Id], start_of: pure fn(Int) -> Size, least_size: Size) -> List<Chunk> {
  var chunks = List<Chunk>(), first = 0, size = 0
  for position, id in order {
    size += start_of(Int(id) + 1) - start_of(id)
    if size >= least_size or position + 1 == order.size {
      chunks.push(Chunk { first, end: position + 1 })
      (first, size) = (position + 1, 0)
    }
  }

  chunks
}

// Reads the functions of one piece that are wanted.
fn keep(
  old_file: Input,
  is_wanted: [Bool],
  start_of: fn(Int) -> Size,
  edit buffer: List<u8>,
) -> Kept {
  var wanted = List<Size>.filled(is_wanted.size, 0), count: Size = 0
  var offsets = List<Size>.filled(is_wanted.size + 1, 0), size: Size = 0
  for k, is_kept in is_wanted {
    wanted[count] = k
    count += Int(is_kept)
    size += Int(is_kept) * (start_of(k + 1) - start_of(k))
    offsets[k + 1] = size
  }

  if count == 0 { return Kept {} }
  base = start_of(wanted[0])
  old_file.load(base, start_of(wanted[count - 1] + 1), edit buffer)
  var bytes = List<u8>()
  bytes.reserve_exact(size)
  for k in wanted[..count] {
    bytes.extend(buffer[start_of(k) - base..start_of(k + 1) - base])
  }

  Kept { bytes, offsets }
}
