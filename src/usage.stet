// Which traces use each function: the traces turned on their side.
//
// Here traces are numbered heaviest first, and those of no weight begin a band of their own.

import masks
import parallel
import ./bands { Entry, band_size }
import ./names { Slot }
import ./slot_set { Cursor, SlotSet }
import ./traces { Launch, Trace }

// A word for each slot of a block fits in a core's first cache.
const block_slots = 4096

pub type Usage {
  pub readonly launches: List<Launch>,  // In the file's order.
  pub readonly numbers: List<Size>,     // Each launch's number.
  pub readonly weights: List<F64>,      // By number, for the traces that have any.
  pub readonly band_count: Size,
  blocks: List<Block>,
}

// The entries of a block's slot s are entries[bounds[s]..bounds[s + 1]].
data Block { entries: List<Entry>, bounds: List<u32> }

pub fn Usage.of(take traces: List<Trace>, slot_count: Size) -> Usage {
  launches = traces.map(trace => trace.launch)
  var heaviest_first = List.filled_by(launches.size, index => index)
  heaviest_first.sort_by(index => -launches[index].weight)

  var numbers = List<Size>.filled(launches.size, 0), weights = List<F64>()
  for rank, index in heaviest_first {
    weight = launches[index].weight
    if weight > 0 { weights.push(F64(weight)) }
    numbers[index] = if weight > 0 {
      rank
    } else {
      rank - weights.size + weights.size.round_up(band_size)
    }
  }

  band_count = if numbers.max() is some(last) { last / band_size + 1 } else { 0 }
  var columns = List.filled_by(band_count, _ => Column {})
  for index, edit trace in traces {
    bit = u64(1) << (numbers[index] % band_size)
    edit sets = columns[numbers[index] / band_size].sets
    for part in take trace.parts.take() { sets.push((bit, part)) }
  }

  block_count = slot_count.ceil_div(block_slots)
  columns.parallel_each((_, edit column) => column.merge_sets(block_count))
  blocks = parallel.filled_by(block_count, block => Block.across(columns, block))
  Usage { launches, numbers, weights, band_count, blocks }
}

pub inline fn Usage.entries_of(self, slot: Slot) -> [Entry] {
  block = @blocks[slot / block_slots]
  block.entries[block.bounds[slot % block_slots]..block.bounds[slot % block_slots + 1]]
}

// Slots are in no useful order, so a loop that has reached slots[k] should fetch some later ones.
pub inline fn Usage.prefetch_ahead(self, slots: [Slot], k: Size) {
  if k + 16 >= slots.size { return }
  (later, sooner) = (slots[k + 16], slots[k + 8])
  @blocks[later / block_slots].bounds.prefetch(later % block_slots)
  block = @blocks[sooner / block_slots]
  block.entries.prefetch(block.bounds[sooner % block_slots])
  block.entries.prefetch(Int(block.bounds[sooner % block_slots + 1]) - 1)
}

// One band's traces, first as sets with their bits, and then as a word for each slot that they use.
data Column {
  sets: List<(u64, SlotSet)> = [],
  words: List<u64> = [],
  places: List<u16> = [],   // Each word's slot, within its block.
  bounds: List<u32> = [0],  // Where each block's words begin.
}

simd fn Column.merge_sets(edit self, block_count: Size) {
  sets = @sets.take()
  var cursors = sets.map(pair => pair.1.cursor()), words = [u64(0); block_slots]
  for block in 0..block_count {
    var is_used = false
    for index, edit cursor in cursors {
      bit = sets[index].0
      is_used |= mark_block(edit cursor, block, bit, edit words)
    }

    if is_used { @take_words(edit words) }
    @bounds.push(u32(@words.size))
  }
}

// Sets a bit in the word of each of the cursor's slots in a block. Returns whether there were any.
inline fn mark_block(
  edit cursor: Cursor,
  block: Size,
  bit: u64,
  edit words: [u64; block_slots],
) -> Bool {
  end = (block + 1) * block_slots
  if cursor.slot >= end { return false }

  // A copy stays in registers.
  var moving = copy cursor
  while moving.slot < end {
    words[moving.slot & (block_slots - 1)] |= bit
    moving.advance()
  }

  cursor = moving
  true
}

// Leaves the words all zero.
inline fn Column.take_words(edit self, edit words: [u64; block_slots]) {
  for first in 0..block_slots by 64 {
    var used = masks.bitmask_x64(k => words[first + k] != 0)
    while used != 0 {
      place = first + masks.first_set_bit(used)
      @words.push(replace(edit words[place], 0))
      @places.push(u16(place))
      used = masks.clear_first_set_bit(used)
    }
  }
}

fn Block.across(columns: [Column], block: Size) -> Block {
  // Each bound starts at the end of its slot's entries, and moves back as they're filled in.
  var bounds = List.filled(block_slots + 1, u32(0))
  for column in columns {
    for place in column.places[column.bounds[block]..column.bounds[block + 1]] {
      bounds[place] += 1
    }
  }

  for place in 0..block_slots { bounds[place + 1] += bounds[place] }
  var entries = List.filled(bounds[block_slots], bands.no_entry)
  for band, column in reverse columns {
    for index in column.bounds[block]..column.bounds[block + 1] {
      place = column.places[index]
      bounds[place] -= 1
      entries[bounds[place]] = Entry(column.words[index], band, 0)
    }
  }

  Block { entries, bounds }
}
