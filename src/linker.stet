// Writes an image with its functions in a new order, reading the old one again as it goes.
//
// Reading each function by itself would be slow, and holding them all would take the image's size
// in memory. So the new order is cut into a few windows. For each, the cores go through the old
// file and keep what lands in the window. Then they put that in order a batch at a time, while one
// of them writes the batch before.

part proofs/runs, proofs/sections

import cores
import parallel
import ./format { word_at }
import ./id_lists
import ./image { Id, code_start }
import ./input { Input }
import ./layout { Layout, job_functions, piece_functions, pieces_per_job }
import ./machine { word_size }
import ./output { Output }
import ./placement { Placement }
import ./relinking { Move }

// These are only parameters so that tests can make them tiny. A window is larger than this if there
// would otherwise be more than `most_windows`.
pub data Sizes { chunk: Size = 128 << 10, window: Size = 20 << 20 }
  where chunk > 0, chunk % word_size == 0

const most_windows = 4
const batch_chunks = 16

pub fn write_copy(old_file: Input, edit out: Output) {
  claim never uses files except [files.read, Output.add]
  claim every contents: List<u8> {
    if succeeds and old_file.holds(contents) { out.written == old out.written + contents }
  }

  copy_range(old_file, 0, old_file.size(), Sizes {}, edit out)
}

pub fn write_relinked(
  old_file: Input,
  parts: Layout,
  placed: Placement,
  sizes: Sizes,
  edit out: Output,
) {
  proved require placed.old_starts == parts.starts, out.written.is_empty()
  claim never uses files except [files.read, Output.add]

  // Every function is written once, with its name, and every reference reaches the same target.
  claim every contents: List<u8> {
    if succeeds and old_file.holds(contents) and parts.describes(contents) {
      relinking.is_relinked(contents, out.written, placed.order)
        and format.function_starts(out.written) == placed.starts
    }
  }

  var header = copy parts.header
  header.store_le32(4, placed.destination(header.load_le32(4)))
  out.add(header)

  (code, symbols) = (Section(:code, parts, placed), Section(:symbols, parts, placed))
  code.write(old_file, sizes, edit out)
  spec with_code = out.written
  write_pointers(old_file, parts.code_end(), parts.pointers_end, placed, sizes, edit out)
  spec with_pointers = out.written
  copy_range(old_file, parts.pointers_end, parts.symbol_starts[0], sizes, edit out)
  spec with_constants = out.written
  symbols.write(old_file, sizes, edit out)

  spec written = Sections {
    header,
    code: with_code[header.size..],
    pointers: with_pointers[with_code.size..],
    symbols: out.written[with_constants.size..],
  }

  prove out.written == with_constants + written.symbols
  prove every contents: List<u8> {
    if old_file.holds(contents) and parts.describes(contents) {
      relinking.is_relinked(contents, out.written, placed.order)
        and format.function_starts(out.written) == placed.starts
    }
  } by {
    if old_file.holds(contents) and parts.describes(contents) {
      sections_make_the_file(contents, out.written, written, parts, code.move, symbols.move)
    }
  }
}

fn copy_range(old_file: Input, from: Size, to: Size, sizes: Sizes, edit out: Output) {
  require from <= to <= old_file.size()
  claim every contents: List<u8> {
    if succeeds and old_file.holds(contents) { out.written == old out.written + contents[from..to] }
  }

  var start = from
  while start < to {
    end = min(start + sizes.chunk, to)
    out.add(old_file.bytes(start, end))
    start = end
  }
}

fn write_pointers(
  old_file: Input,
  from: Size,
  to: Size,
  placed: Placement,
  sizes: Sizes,
  edit out: Output,
) {
  require from <= to <= old_file.size(), from % word_size == 0, to % word_size == 0
  claim if succeeds { (old out.written).is_prefix_of(out.written) }
  claim every contents: List<u8> {
    if succeeds and old_file.holds(contents) {
      keeps_pointers(placed.move(), contents[from..to], out.written[old out.written.size..])
    }
  }

  var start = from
  spec var made: List<u8> = []
  while start < to {
    invariant every contents: List<u8> {
      if old_file.holds(contents) { keeps_pointers(placed.move(), contents[from..start], made) }
    }

    end = min(start + sizes.chunk, to)
    var pointers = old_file.bytes(start, end)
    mend_pointers(placed, edit pointers)
    out.add(pointers)
    prove every contents: List<u8> {
      if old_file.holds(contents) {
        keeps_pointers(placed.move(), contents[from..end], made + pointers)
      }
    } by {
      if old_file.holds(contents) {
        pointers_join(placed.move(), contents[from..start], made, contents[start..end], pointers)
      }
    }

    spec made = made + pointers
    start = end
  }
}

fn mend_pointers(placed: Placement, edit pointers: [u8]) {
  require pointers.size % word_size == 0
  claim keeps_pointers(placed.move(), old pointers, pointers)

  for index in 0..pointers.size / word_size {
    invariant every at in 0..pointers.size {
      if at % word_size == 0 {
        if at < word_size * index {
          placed.move().keeps_target(word_at(old pointers, at), word_at(pointers, at))
        } else {
          word_at(pointers, at) == word_at(old pointers, at)
        }
      }
    }

    at = word_size * index
    machine.store_word(edit pointers, at, placed.destination(pointers.load_le32(at)))
  }
}

// A part of the file that has some bytes for each function.
type Kind = code | symbols

type Section { kind: Kind, parts: read Layout, placed: read Placement, move: ProofOnly<Move> }
  claim @placed.old_starts == @parts.starts
  claim is_packing(@move) and @move.order == @placed.order
  claim match @kind {
    :code => @move == @placed.move()
    :symbols => @move.from == @parts.symbol_starts
  }

fn Section.new(kind: Kind, parts: Layout, placed: Placement) -> Section {
  proved require placed.old_starts == parts.starts
  claim result.kind == kind and result.move.order == placed.order
  claim if kind is :code {
    result.move == placed.move()
  } else {
    result.move.from == parts.symbol_starts
  }

  proof packs(parts.symbol_starts, placed.order)
  Section {
    kind,
    parts,
    placed,
    move: proof_only(
      if kind is :code { placed.move() } else { packing(parts.symbol_starts, placed.order) }
    ),
  }
}

// Where a function's bytes begin in the old file, and so where the ones before them end.
inline fn Section.start_of(self, id: Int) -> Size {
  claim 0 <= id < @move.from.size and result == @move.from[id]

  if @kind is :code { @parts.starts[id] } else { @parts.symbol_starts[id] }
}

fn Section.write(self, old_file: Input, sizes: Sizes, edit out: Output) {
  claim if succeeds { (old out.written).is_prefix_of(out.written) }
  claim every contents: List<u8> {
    if succeeds and old_file.holds(contents) {
      is_run(@kind, @move, contents, out.written[old out.written.size..], 0, @move.order.size)
    }
  }

  cuts = @chunk_cuts(sizes.chunk)
  chunk_count = cuts.size - 1
  window_chunks = max(sizes.window / sizes.chunk, chunk_count.ceil_div(most_windows))
  var ready = List.filled(batch_chunks, List<u8>()), next = List.filled(batch_chunks, List<u8>())
  var chunk: Size = 0
  spec var made: List<u8> = []
  prove joined(ready) == []
  while chunk < chunk_count {
    // All that's been made is written, or is in the batch that's ready.
    invariant out.written + joined(ready) == old out.written + made
    invariant every contents: List<u8> {
      if old_file.holds(contents) { is_run(@kind, @move, contents, made, 0, cuts[chunk]) }
    }

    window_end = min(chunk + window_chunks, chunk_count)
    window = @read_window(old_file, cuts[chunk], cuts[window_end])
    while chunk < window_end {
      // The writing stays one batch behind.
      invariant out.written + joined(ready) == old out.written + made

      batch_end = min(chunk + batch_chunks, window_end)
      _ = parallel.both_complete(
        () => add_all(ready, edit out),
        () => @fill_batch(cuts[chunk..batch_end + 1], window, edit next),
      )

      prove every contents: List<u8> {
        if old_file.holds(contents) {
          is_run(@kind, @move, contents, made + joined(next), 0, cuts[batch_end])
        }
      } by {
        if old_file.holds(contents) {
          prove has_window(@move, contents, window, cuts[chunk], cuts[batch_end])
          runs_join(@kind, @move, contents, made, joined(next), 0, cuts[chunk], cuts[batch_end])
        }
      }

      spec made = made + joined(next)
      swap(edit ready, edit next)
      chunk = batch_end
    }
  }

  add_all(ready, edit out)
}

fn add_all(batch: [List<u8>], edit out: Output) {
  claim if succeeds { out.written == old out.written + joined(batch) }

  for bytes in batch { out.add(bytes) }
}

// Cuts the new order into chunks of at least this size. Returns the positions that bound them.
fn Section.chunk_cuts(self, least_size: Size) -> List<Size> {
  claim result.size > 0 and result[0] == 0 and result[result.size - 1] == @move.order.size
  claim are_cuts(result, @move.order.size)

  var cuts: List<Size> = [0], size = 0
  for position, id in @placed.order {
    invariant cuts.size > 0 and cuts[0] == 0 and are_cuts(cuts, position)

    size += @start_of(Int(id) + 1) - @start_of(id)
    if size >= least_size or position + 1 == @placed.order.size {
      cuts.push(position + 1)
      size = 0
    }
  }

  cuts
}

// Puts the chunks between these cuts in the batch's first lists, and empties the rest.
fn Section.fill_batch(self, cuts: [Size], window: Window, edit batch: [List<u8>]) {
  spec first = cuts[0]
  spec end = cuts[cuts.size - 1]
  proved require 0 < cuts.size <= batch.size + 1, are_cuts(cuts, @move.order.size)
  claim every contents: List<u8> {
    if has_window(@move, contents, window, first, end) {
      is_run(@kind, @move, contents, joined(batch), first, end)
    }
  }

  last = cuts.size - 1
  batch.parallel_each((index, edit bytes) => {
    @fill_chunk(cuts[min(index, last)], cuts[min(index + 1, last)], window, edit bytes)
  })

  proof chunks_join(@kind, @move, window, batch, cuts, batch.size)
}

// Sets `bytes` to what's written for the functions from position `first` up to `end`.
fn Section.fill_chunk(self, first: Size, end: Size, window: Window, edit bytes: List<u8>) {
  require first <= end <= @placed.order.size
  claim is_chunk(@kind, @move, window, bytes, first, end)

  bytes.clear()
  window.assemble(@placed.order[first..end], edit bytes)
  spec copied = bytes
  if @kind is :code { @placed.mend(edit bytes, first, end) }
  prove every contents: List<u8> {
    if has_window(@move, contents, window, first, end) {
      is_run(@kind, @move, contents, bytes, first, end)
    }
  } by {
    if has_window(@move, contents, window, first, end) {
      copies_make_a_run(@move, contents, window, first, end)
      if @kind is :code { mending_a_run(@move, contents, copied, bytes, first, end) }
    }
  }
}

// The bytes of the functions that land in a window of the new order, by job and then by piece.
data Window { jobs: List<List<Kept>> }

// What one piece of the old file has for a window. Its k-th function begins at offsets[k].
data Kept { bytes: List<u8> = [], offsets: List<Size> = [] }

fn Window.assemble(self, ids: [Id], edit bytes: List<u8>) {
  claim bytes == old bytes + ids.flat_map(id => @body(id))

  // Finding them all first lets the cache misses overlap.
  bodies = ids.map(id => @find(id))
  for index, body in bodies {
    if bodies.get(index + 8) is some(later) {
      for line in 0..4 { later.prefetch(64 * line) }
    }

    bytes.extend(body)
  }
}

inline fn Window.find(self, id: Id) -> [u8] {
  claim result == @body(id)

  piece = @jobs[id / job_functions][id / piece_functions % pieces_per_job]
  k = Int(id % piece_functions)
  piece.bytes[piece.offsets[k]..piece.offsets[k + 1]]
}

// Reads the functions from position `first` up to `end` in the new order.
fn Section.read_window(self, old_file: Input, first: Size, end: Size) -> Window {
  proved require first <= end <= @move.order.size
  claim every contents: List<u8> {
    if succeeds and old_file.holds(contents) { has_window(@move, contents, result, first, end) }
  }

  first_ids: List<Size> =
    List.filled_by(@placed.order.size.ceil_div(job_functions), job => job * job_functions)
  jobs = cores.map(first_ids, first_id => @read_job(old_file, first_id, first, end))
  prove every contents: List<u8> {
    if old_file.holds(contents) {
      every job in 0..jobs.size {
        has_job(@move.from, contents, jobs[job], @placed.positions, first_ids[job], first, end)
      }
    }
  }

  window = Window { jobs }
  prove every contents: List<u8> {
    if old_file.holds(contents) { has_window(@move, contents, window, first, end) }
  } by {
    if old_file.holds(contents) {
      jobs_make_a_window(@move, contents, window, @placed.positions, first, end)
    }
  }

  window
}

fn Section.read_job(self, old_file: Input, first_id: Size, first: Size, end: Size) -> List<Kept> {
  claim every contents: List<u8> {
    if succeeds and old_file.holds(contents) {
      has_job(@move.from, contents, result, @placed.positions, first_id, first, end)
    }
  }

  positions = @placed.positions[first_id..].first_items(job_functions)
  var buffer = List<u8>(), pieces = List<Kept>()
  for piece in 0..positions.size.ceil_div(piece_functions) {
    invariant pieces.size == piece
    invariant every contents: List<u8> {
      if old_file.holds(contents) {
        every k in 0..piece {
          has_piece(
            @move.from,
            contents,
            pieces[k],
            @placed.positions,
            first_id + k * piece_functions,
            first,
            end,
          )
        }
      }
    }

    pieces.push(@read_piece(old_file, first_id + piece * piece_functions, first, end, edit buffer))
  }

  pieces
}

// Reads the functions of the piece from `first_id` whose positions are from `first` up to `end`.
fn Section.read_piece(
  self,
  old_file: Input,
  first_id: Size,
  first: Size,
  end: Size,
  edit buffer: List<u8>,
) -> Kept {
  claim every contents: List<u8> {
    if succeeds and old_file.holds(contents) {
      has_piece(@move.from, contents, result, @placed.positions, first_id, first, end)
    }
  }

  positions = @placed.positions[first_id..].first_items(piece_functions)
  var wanted = List<Size>.filled(positions.size, 0), count: Size = 0
  var offsets = List<Size>.filled(positions.size + 1, 0), size: Size = 0
  for k, position in positions {
    invariant count <= k
      and wanted.size == positions.size
      and offsets.size == positions.size + 1
      and offsets[k] == size
    invariant size == if count == 0 { 0 } else { offsets[min(wanted[count - 1] + 1, k)] }
    invariant every j in 0..count {
      wanted[j] < k
        and offsets[wanted[j] + 1] - offsets[wanted[j]]
          == @move.from[first_id + wanted[j] + 1] - @move.from[first_id + wanted[j]]
    }

    invariant every j in 0..count {
      offsets[wanted[j]] == if j == 0 { 0 } else { offsets[wanted[j - 1] + 1] }
    }

    invariant every i in 0..k {
      if first <= positions[i] < end {
        any j in 0..count { wanted[j] == i }
      }
    }

    is_kept = (first <= position) & (position < end)
    wanted[count] = k
    count += Int(is_kept)
    size += Int(is_kept) * (@start_of(first_id + k + 1) - @start_of(first_id + k))
    offsets[k + 1] = size
  }

  if count == 0 { return Kept {} }
  (base, top) = (@start_of(first_id + wanted[0]), @start_of(first_id + wanted[count - 1] + 1))
  old_file.load(base, top, edit buffer)
  loaded = buffer[..top - base]
  var bytes = List<u8>()
  bytes.reserve_exact(size)
  for j, k in wanted[..count] {
    invariant bytes.size == if j == 0 { 0 } else { offsets[wanted[j - 1] + 1] }
    invariant every i in 0..j {
      is_copy(
        bytes,
        offsets[wanted[i]],
        loaded,
        @move.from[first_id + wanted[i]] - base,
        @move.from[first_id + wanted[i] + 1] - base,
      )
    }

    bytes.extend(loaded[@start_of(first_id + k) - base..@start_of(first_id + k + 1) - base])
  }

  kept = Kept { bytes, offsets }
  prove every j in 0..count {
    kept.body(wanted[j]) == part(
      loaded,
      @move.from[first_id + wanted[j]] - base,
      @move.from[first_id + wanted[j] + 1] - base,
    )
  }

  kept
}
