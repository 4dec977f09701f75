// Writes an image with its functions in a new order, reading the old one again as it goes.
//
// Reading each function by itself would be slow, and holding them all would take the image's size
// in memory. So the new order is cut into a few windows. For each, the cores go through the old
// file and keep what lands in the window. Then they put that in order, a chunk at a time, as it's
// written.

import cores
import ./image { Id, code_start }
import ./input { Input }
import ./layout { Layout, piece_functions }
import ./machine { word_size }
import ./output { Output }
import ./placement { Placement }

// These are only parameters so that tests can make them tiny. A window is larger than this if there
// would otherwise be more than `most_windows`.
pub data Sizes { chunk: Size = 256 << 10, window: Size = 20 << 20 }
  where chunk > 0, chunk % word_size == 0

const most_windows = 4

pub fn write_copy(old_file: Input, take out: Output) -> Output {
  write_in_place(old_file, 0, old_file.size(), out, Sizes {}, _ => {})
}

pub fn write_relinked(
  old_file: Input,
  parts: Layout,
  placed: Placement,
  take out: Output,
  sizes: Sizes = Sizes {},
) -> Output {
  var header = copy parts.header
  header.store_le32(4, placed.destination(header.load_le32(4)))
  out.add(header)

  out = write_in_order(old_file, placed, id => parts.starts[id], out, sizes, (edit code, first) => {
    placed.mend(edit code, first, parts)
  })

  out = write_in_place(
    old_file,
    parts.code_end(),
    parts.pointers_end,
    out,
    sizes,
    (edit pointers) => {
      for at in 0..pointers.size by word_size {
        pointers.store_le32(at, placed.destination(pointers.load_le32(at)))
      }
    },
  )

  out = write_in_place(old_file, parts.pointers_end, parts.symbol_starts[0], out, sizes, _ => {})
  write_in_order(old_file, placed, id => parts.symbol_starts[id], out, sizes, (_, _) => {})
}

// Writes a part of the file that doesn't move.
fn write_in_place(
  old_file: Input,
  from: Size,
  to: Size,
  take out: Output,
  sizes: Sizes,
  mend: pure fn(edit [u8]),
) -> Output {
  starts = List.filled_by((to - from).ceil_div(sizes.chunk), index => from + index * sizes.chunk)
  cores.fold(
    starts,
    :in_order,
    out,
    start => {
      var bytes = old_file.bytes(start, min(start + sizes.chunk, to))
      mend(edit bytes)
      bytes
    },
    (edit written, take bytes) => written.add(bytes),
  )
}

// The functions from position `first` up to `end` in the new order.
data Chunk { first: Size, end: Size, size: Size }

// What one piece of the old file has for a window. Its k-th function begins at offsets[k].
data Kept { bytes: List<u8> = [], offsets: List<Size> = [] }

// Writes a part of the file that has some bytes for each function, from start_of(id) to the next's.
// `mend` gets each chunk, and the position of its first function.
fn write_in_order(
  old_file: Input,
  placed: Placement,
  start_of: pure fn(Int) -> Size,
  take out: Output,
  sizes: Sizes,
  mend: pure fn(edit [u8], Size),
) -> Output {
  chunks = chunks_of(placed.order, start_of, sizes.chunk)
  window_chunks = max(sizes.window / sizes.chunk, chunks.size.ceil_div(most_windows))
  for window in chunks.chunks(window_chunks) {
    (first, end) = (window[0].first, window[window.size - 1].end)
    pieces = cores.map(layout.piece_firsts(placed.order.size), first_id => {
      positions = placed.positions[first_id..].first_items(piece_functions)
      keep(
        old_file,
        positions.map(position => first <= position < end),
        k => start_of(first_id + k),
      )
    })

    out = cores.fold(
      window,
      :in_order,
      out,
      chunk => {
        var bytes = List<u8>()
        bytes.reserve_exact(chunk.size)
        for id in placed.order[chunk.first..chunk.end] {
          (piece, k) = (pieces[id / piece_functions], Int(id % piece_functions))
          bytes.extend(piece.bytes[piece.offsets[k]..piece.offsets[k + 1]])
        }

        mend(edit bytes, chunk.first)
        bytes
      },
      (edit written, take bytes) => written.add(bytes),
    )
  }

  out
}

fn chunks_of(order: [Id], start_of: pure fn(Int) -> Size, least_size: Size) -> List<Chunk> {
  var chunks = List<Chunk>(), first = 0, size = 0
  for position, id in order {
    size += start_of(Int(id) + 1) - start_of(id)
    if size >= least_size or position + 1 == order.size {
      chunks.push(Chunk { first, end: position + 1, size })
      (first, size) = (position + 1, 0)
    }
  }

  chunks
}

// Reads the functions of one piece that are wanted.
fn keep(old_file: Input, is_wanted: [Bool], start_of: fn(Int) -> Size) -> Kept {
  first = is_wanted.find(true) else return Kept {}
  end = (is_wanted.find_last(true) else first) + 1
  var offsets = List<Size>.filled(is_wanted.size + 1, 0)
  for k, wanted in is_wanted {
    offsets[k + 1] = offsets[k] + Int(wanted) * (start_of(k + 1) - start_of(k))
  }

  base = start_of(first)
  all = old_file.bytes(base, start_of(end))
  var bytes = List<u8>()
  bytes.reserve_exact(offsets[end])
  for k in first..end {
    if is_wanted[k] {
      bytes.extend(all[start_of(k) - base..start_of(k + 1) - base])
    }
  }

  Kept { bytes, offsets }
}
