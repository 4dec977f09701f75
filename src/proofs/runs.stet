// What the linker's windows and chunks hold, and why they add up to a section in the new order.

part of linker

// Whether the move packs the same parts in the same place, in another order.
spec fn is_packing(move: Move) -> Bool {
  move.is_whole()
    and id_lists.has_each_once(move.order, move.order.size)
    and move.to[0] == move.from[0]
    and move.to[move.order.size] == move.from[move.order.size]
    and format.is_rising(move.from)
    and format.is_rising(move.to)
    and placement.keeps_sizes(move.from, move.to, move.order)
}

spec fn packing(from: [Int], order: [Id]) -> Move {
  opaque
  Move { from, to: relinking.moved_starts(from, order), order }
}

proof fn packs(from: [Int], order: [Id]) {
  require format.is_rising(from), id_lists.has_each_once(order, from.size - 1)
  claim is_packing(packing(from, order)),
    packing(from, order).from == from,
    packing(from, order).order == order

  relinking.packed_in_order(from, order)
  to = packing(from, order).to
  prove to.size == from.size
    and every k in 0..to.size { to[k] == relinking.moved_start(from, order, k) }
  prove every k in 0..order.size { to[k] < to[k + 1] }
}

spec fn are_cuts(cuts: [Size], count: Int) -> Bool {
  every j in 0..cuts.size {
    cuts[j] <= count and every i in 0..j { cuts[i] <= cuts[j] }
  }
}

spec fn joined(batch: [List<u8>]) -> List<u8> { batch.flat_map(bytes => bytes) }

spec fn part(bytes: [u8], from: Int, to: Int) -> [u8] {
  if 0 <= from <= to <= bytes.size { bytes[from..to] } else { [] }
}

spec fn is_copy(bytes: [u8], at: Int, source: [u8], from: Int, to: Int) -> Bool {
  0 <= from <= to <= source.size
    and 0 <= at <= bytes.size - (to - from)
    and bytes[at..at + to - from] == source[from..to]
}

spec fn Kept.body(self, k: Int) -> [u8] {
  if 0 <= k < @offsets.size - 1 { part(@bytes, @offsets[k], @offsets[k + 1]) } else { [] }
}

spec fn Window.body(self, id: Int) -> [u8] {
  opaque
  job = @jobs.get(id / job_functions) else return []
  piece = job.get(id / piece_functions % pieces_per_job) else return []
  piece.body(id % piece_functions)
}

// Whether these are the bytes that the old file has for a function.
spec fn is_old_body(from: [Int], file: [u8], id: Int, body: [u8]) -> Bool {
  0 <= id < from.size - 1
    and 0 <= from[id] <= from[id + 1] <= file.size
    and body == file[from[id]..from[id + 1]]
}

// Whether a piece has each of its functions whose position is from `first` up to `end`.
spec fn has_piece(
  from: [Int],
  file: [u8],
  piece: Kept,
  positions: [u32],
  first_id: Size,
  first: Int,
  end: Int,
) -> Bool {
  opaque
  every k in 0..min(piece_functions, positions.size - first_id) {
    if first <= positions[first_id + k] < end {
      is_old_body(from, file, first_id + k, piece.body(k))
    }
  }
}

spec fn has_job(
  from: [Int],
  file: [u8],
  pieces: [Kept],
  positions: [u32],
  first_id: Size,
  first: Int,
  end: Int,
) -> Bool {
  opaque
  every k in 0..pieces_per_job {
    if first_id + k * piece_functions < positions.size {
      k < pieces.size
        and has_piece(from, file, pieces[k], positions, first_id + k * piece_functions, first, end)
    }
  }
}

spec fn has_window(move: Move, file: [u8], window: Window, first: Int, end: Int) -> Bool {
  opaque
  every k, id in move.order {
    if first <= k < end { is_old_body(move.from, file, id, window.body(id)) }
  }
}

proof fn jobs_make_a_window(
  move: Move,
  file: [u8],
  window: Window,
  positions: [u32],
  first: Int,
  end: Int,
) {
  require placement.are_inverse(move.order, positions), positions.size <= 1 << 48
  require window.jobs.size == positions.size.ceil_div(job_functions)
  require every job, pieces in window.jobs {
    has_job(move.from, file, pieces, positions, job * job_functions, first, end)
  }

  claim has_window(move, file, window, first, end)
}

// Whether these are the bytes that the new file should have for its k-th function.
spec fn is_new_body(kind: Kind, move: Move, file: [u8], k: Int, body: [u8]) -> Bool {
  opaque
  if not (move.is_whole() and 0 <= k < move.order.size) { return false }
  from = move.from[move.order[k]]
  match kind {
    :symbols => is_old_body(move.from, file, move.order[k], body)
    :code => every offset in 0..body.size {
      if offset % word_size == 0 {
        move.keeps_word(
          word_at(file, from + offset),
          from + offset,
          word_at(body, offset),
          move.to[k] + offset,
        )
      }
    }
  }
}

// The same, for the functions from position `first` up to `end`.
spec fn is_run(kind: Kind, move: Move, file: [u8], bytes: [u8], first: Int, end: Int) -> Bool {
  opaque
  0 <= first <= end < move.to.size
    and bytes.size == move.to[end] - move.to[first]
    and every k in first..end {
      is_new_body(
        kind,
        move,
        file,
        k,
        part(bytes, move.to[k] - move.to[first], move.to[k + 1] - move.to[first]),
      )
    }
}

// Whether the bytes are that run for any file that the window may have been read from.
spec fn is_chunk(
  kind: Kind,
  move: Move,
  window: Window,
  bytes: [u8],
  first: Int,
  end: Int,
) -> Bool {
  opaque
  every file: List<u8> {
    if has_window(move, file, window, first, end) { is_run(kind, move, file, bytes, first, end) }
  }
}

proof fn runs_join(
  kind: Kind,
  move: Move,
  file: [u8],
  a: [u8],
  b: [u8],
  first: Int,
  middle: Int,
  end: Int,
) {
  require format.is_rising(move.to),
    is_run(kind, move, file, a, first, middle),
    is_run(kind, move, file, b, middle, end)
  claim is_run(kind, move, file, a + b, first, end)
}

proof fn chunks_join(
  kind: Kind,
  move: Move,
  window: Window,
  batch: [List<u8>],
  cuts: [Size],
  count: Int,
) {
  spec last = cuts.size - 1

  require is_packing(move), cuts.size > 0, are_cuts(cuts, move.order.size), 0 <= count <= batch.size
  require every k in 0..batch.size {
    is_chunk(kind, move, window, batch[k], cuts[min(k, last)], cuts[min(k + 1, last)])
  }

  decreases count

  claim is_chunk(kind, move, window, joined(batch[..count]), cuts[0], cuts[min(count, last)])

  if count > 0 {
    chunks_join(kind, move, window, batch, cuts, count - 1)
    two_chunks_join(
      kind,
      move,
      window,
      joined(batch[..count - 1]),
      batch[count - 1],
      cuts[0],
      cuts[min(count - 1, last)],
      cuts[min(count, last)],
    )
  }
}

proof fn two_chunks_join(
  kind: Kind,
  move: Move,
  window: Window,
  a: [u8],
  b: [u8],
  first: Int,
  middle: Int,
  end: Int,
) {
  require format.is_rising(move.to), first <= middle <= end
  require is_chunk(kind, move, window, a, first, middle),
    is_chunk(kind, move, window, b, middle, end)
  claim is_chunk(kind, move, window, a + b, first, end)
}

// Before it's mended, code is copied just as symbols are.
proof fn copies_make_a_run(move: Move, file: [u8], window: Window, first: Int, end: Int) {
  require is_packing(move),
    0 <= first <= end <= move.order.size,
    has_window(move, file, window, first, end)
  decreases end - first
  claim is_run(
    :symbols,
    move,
    file,
    move.order[first..end].flat_map(id => window.body(id)),
    first,
    end,
  )

  if first < end {
    copies_make_a_run(move, file, window, first, end - 1)
    earlier = move.order[first..end - 1].flat_map(id => window.body(id))
    body = window.body(move.order[end - 1])
    runs_join(:symbols, move, file, earlier, body, first, end - 1, end)
  }
}

proof fn mending_a_run(move: Move, file: [u8], copied: [u8], mended: [u8], first: Int, end: Int) {
  require is_packing(move), format.are_starts(move.to), 0 <= first <= end <= move.order.size
  require is_run(:symbols, move, file, copied, first, end), mended.size == copied.size
  require every k in first..end {
    every at in move.to[k]..move.to[k + 1] {
      if at % word_size == 0 {
        move.keeps_word(
          word_at(copied, at - move.to[first]),
          at - move.to[k] + move.from[move.order[k]],
          word_at(mended, at - move.to[first]),
          at,
        )
      }
    }
  }

  claim is_run(:code, move, file, mended, first, end)

  unfold is_run(:symbols, move, file, copied, first, end)
  to = move.to
  prove every k in first..end {
    is_new_body(:code, move, file, k, part(mended, to[k] - to[first], to[k + 1] - to[first]))
  } by {
    (start, size, from) = (to[k] - to[first], to[k + 1] - to[k], move.from[move.order[k]])

    prove every offset in 0..size {
      if offset % word_size == 0 {
        move.keeps_word(
          word_at(file, from + offset),
          from + offset,
          word_at(mended[start..start + size], offset),
          to[k] + offset,
        )
      }
    }
  }
}
