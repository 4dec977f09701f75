// Which traces use each function: the traces turned on their side.
//
// Here traces are numbered heaviest first, and those of no weight begin a band of their own.

part proofs/columns, proofs/blocks

import masks
import parallel
import ./bands { Entry, band_size }
import ./format
import ./names { Slot }
import ./slot_set { Cursor, SlotSet }
import ./traces { Launch, Trace }

// A word for each slot of a block fits in a core's first cache.
const block_slots = 4096

pub type Usage {
  pub readonly launches: List<Launch>,  // In the file's order.
  pub readonly numbers: List<Size>,     // Each launch's number.
  pub readonly weights: List<F64>,      // By number, for the traces that have any.
  pub readonly band_count: Size,
  blocks: List<Block>,
  pub readonly traces: ProofOnly<List<Trace>>,  // What it was made from.
}
  claim @launches == @traces.map(trace => trace.launch) and @numbers.size == @traces.size
  claim every index, block in @blocks {
    every place in 0..block_slots {
      are_entries(block.entries_at(place), @traces, @numbers, index * block_slots + place)
    }
  }

// Whether these entries have a trace's bit just if it uses the slot, and are in the bands' order.
pub spec fn are_entries(entries: [Entry], traces: [Trace], numbers: [Size], slot: Int) -> Bool {
  opaque
  bands.are_in_order(entries) and numbers.size == traces.size and every index, trace in traces {
    bands.has_trace(entries, numbers[index]) == (0 <= slot < 1 << 32 and trace.has(Slot(slot)))
  }
}

// The entries of a block's slot s are entries[bounds[s]..bounds[s + 1]].
data Block { entries: List<Entry>, bounds: List<u32> }

pub fn Usage.of(take traces: List<Trace>, slot_count: Size) -> Usage {
  claim result.traces == traces

  spec given = traces
  launches = traces.map(trace => trace.launch)
  (numbers, weights) = number(launches)
  band_count = if numbers.max() is some(last) { last / band_size + 1 } else { 0 }
  var lanes = List.filled(band_count * band_size, List<SlotSet>())
  for index in 0..traces.size { lanes[numbers[index]] = traces[index].parts.take() }

  block_count = slot_count.ceil_div(block_slots)
  spec all_lanes = lanes
  var columns = List.filled_by(band_count, _ => Column {})
  parallel.each_index(band_count, band => {
    invariant every k in band * band_size..lanes.size { lanes[k] == all_lanes[k] }
    invariant every k in 0..band {
      is_column(columns[k], all_lanes[k * band_size..(k + 1) * band_size], block_count)
    }

    columns[band] = Column.of(edit lanes.chunk(band, band_size), block_count)
  })

  blocks = parallel.filled_by(block_count, block => Block.across(columns, block))
  prove every index, block in blocks {
    every place in 0..block_slots {
      are_entries(block.entries_at(place), given, numbers, index * block_slots + place)
    }
  } by {
    block_has_the_traces(block, index, columns, all_lanes, given, numbers, block_count)
  }

  Usage { launches, numbers, weights, band_count, blocks, traces: proof_only(given) }
}

// Returns each launch's number, and the weights that aren't 0, by number.
fn number(launches: [Launch]) -> (List<Size>, List<F64>) {
  claim result.0.size == launches.size
  claim every j in 0..launches.size {
    every i in 0..j { result.0[i] != result.0[j] }
  }

  var heaviest_first: List<Size> = List.filled_by(launches.size, index => index)
  heaviest_first.sort_by(index => -launches[index].weight)

  var numbers = List<Size>.filled(launches.size, 0), weights = List<F64>(), next: Size = 0
  for rank, index in heaviest_first {
    invariant every k in 0..rank {
      heaviest_first[k] < numbers.size and numbers[heaviest_first[k]] < next
    }

    invariant every j in 0..rank {
      every i in 0..rank {
        heaviest_first[i] == heaviest_first[j]
          or numbers[heaviest_first[i]] != numbers[heaviest_first[j]]
      }
    }

    weight = launches[index].weight
    if weight > 0 {
      weights.push(F64(weight))
    } else if next == weights.size {
      next = next.round_up(band_size)
    }

    numbers[index] = next
    next += 1
  }

  (numbers, weights)
}

pub inline fn Usage.entries_of(self, slot: Slot) -> [Entry] {
  claim are_entries(result, @traces, @numbers, slot)

  block = @blocks[slot / block_slots]
  block.entries[block.bounds[slot % block_slots]..block.bounds[slot % block_slots + 1]]
}

// Slots are in no useful order, so a loop that has reached slots[k] should fetch some later ones.
pub inline fn Usage.prefetch_ahead(self, slots: [Slot], k: Size) {
  if k + 16 >= slots.size { return }
  (later, sooner) = (slots[k + 16], slots[k + 8])
  @blocks[later / block_slots].bounds.prefetch(later % block_slots)
  block = @blocks[sooner / block_slots]
  block.entries.prefetch(block.bounds[sooner % block_slots])
  block.entries.prefetch(Int(block.bounds[sooner % block_slots + 1]) - 1)
}

// One band's traces, as a word for each slot that they use.
data Column {
  words: List<u64> = [],
  places: List<u16> = [],   // Each word's slot, within its block.
  bounds: List<u32> = [0],  // Where each block's words begin.
  // By block and place, even those that are 0.
  all_words: ProofOnly<List<List<u64>>> = proof_only([]),
}

// Takes the parts of each of a band's traces, so that they're freed as it goes.
simd fn Column.of(edit lanes: [List<SlotSet>], block_count: Size) -> Column {
  require lanes.size == band_size, block_count * block_slots <= 1 << 32
  claim is_column(result, old lanes, block_count)

  var sets = List<(u64, SlotSet)>()
  for lane in 0..band_size {
    invariant every k in 0..band_size {
      every slot: Slot {
        any_set_has(sets, k, slot) == (k < lane and lane_has((old lanes)[k], slot))
      }
    }

    add_lane(lanes[lane].take(), lane, edit sets)
  }

  var cursors = sets.map(pair => pair.1.cursor()), words = [u64(0); block_slots], column = Column {}
  for block in 0..block_count {
    invariant column.is_whole() and column.all_words.size == block

    var is_used = false
    for index in 0..cursors.size {
      invariant every k in 0..sets.size {
        is_at(cursors[k], sets[k].1, (block + Int(k < index)) * block_slots)
      }

      invariant are_words(words, sets, index, block)

      is_used |= mark_block(
        edit cursors[index],
        proof_only(sets[index].1),
        block,
        sets[index].0,
        edit words,
      )
    }

    column.add_block(is_used, edit words)
  }

  column
}

fn add_lane(take parts: List<SlotSet>, lane: Int, edit sets: List<(u64, SlotSet)>) {
  require 0 <= lane < band_size
  claim every k in 0..band_size {
    every slot: Slot {
      any_set_has(sets, k, slot)
        == (any_set_has(old sets, k, slot) or (k == lane and lane_has(parts, slot)))
    }
  }

  spec given = parts
  bit = u64(1) << lane
  for index, part in take parts {
    invariant sets.size == old sets.size + index
    invariant every k in 0..index { sets[old sets.size + k] == (bit, given[k]) }

    sets.push((bit, part))
  }
}

// Sets a bit in the word of each of the cursor's slots in a block. Returns whether there were any.
inline fn mark_block(
  edit cursor: Cursor,
  set: ProofOnly<SlotSet>,
  block: Size,
  bit: u64,
  edit words: [u64; block_slots],
) -> Bool {
  spec start = block * block_slots
  require (block + 1) * block_slots <= 1 << 32
  proved require is_at(cursor, set, block * block_slots)
  claim is_at(cursor, set, start + block_slots)
  claim every place in 0..block_slots {
    words[place]
      == if set.has(Slot(start + place)) { (old words)[place] | bit } else { (old words)[place] }
  }

  claim result or words == old words

  end = (block + 1) * block_slots
  if cursor.slot >= end { return false }

  // A copy stays in registers.
  var moving = copy cursor
  while moving.slot < end {
    invariant every slot: Slot {
      if moving.has(slot) {
        (old cursor).has(slot)
      } else {
        slot < end or not (old cursor).has(slot)
      }
    }

    invariant every place in 0..block_slots {
      if not set.has(Slot(start + place)) {
        words[place] == (old words)[place]
      } else {
        words[place] == (old words)[place] | bit
          or (words[place] == (old words)[place] and moving.has(Slot(start + place)))
      }
    }

    words[moving.slot & (block_slots - 1)] |= bit
    moving.advance()
  }

  cursor = moving
  true
}

// Adds the words that aren't 0, if `is_used` says that there are any. Leaves them all 0.
inline fn Column.add_block(edit self, is_used: Bool, edit words: [u64; block_slots]) {
  proved require @is_whole(), is_used or every word in words { word == 0 }
  claim @is_whole() and @all_words == old @all_words + [old words]
  claim every word in words { word == 0 }

  if is_used { take_words(edit words, edit @words, edit @places) }
  @bounds.push(u32(@words.size))
  @all_words = proof_only(@all_words + [old words])
}

inline fn take_words(
  edit words: [u64; block_slots],
  edit taken: List<u64>,
  edit places: List<u16>,
) {
  proved require places.size == taken.size
  claim (old taken).is_prefix_of(taken) and (old places).is_prefix_of(places)
  claim is_row(taken[old taken.size..], places[old taken.size..], old words, block_slots)
  claim every word in words { word == 0 }

  spec var new_words: List<u64> = []
  spec var new_places: List<u16> = []
  for row in 0..block_slots / 64 {
    // What has been taken so far is just the words of the earlier rows that aren't 0.
    invariant is_row(new_words, new_places, old words, 64 * row)

    first = 64 * row
    var used = masks.bitmask_x64(k => words[first + k] != 0)
    spec var next = first
    while used != 0 {
      invariant first <= next <= first + 64
      invariant taken == old taken + new_words and places == old places + new_places
      invariant is_row(new_words, new_places, old words, next)
      invariant every place in 0..block_slots {
        words[place] == if place < next { 0 } else { (old words)[place] }
      }

      invariant every k in 0..64 {
        has_bit(used, k) == (first + k >= next and (old words)[first + k] != 0)
      }

      place = first + masks.first_set_bit(used)
      spec new_words = new_words + [words[place]]
      spec new_places = new_places + [u16(place)]
      spec next = place + 1
      taken.push(replace(edit words[place], 0))
      places.push(u16(place))
      used = masks.clear_first_set_bit(used)
    }
  }
}

fn Block.across(columns: [Column], block: Size) -> Block {
  claim if are_whole(columns, block) {
    every place in 0..block_slots {
      lists_bands(result.entries_at(place), columns, block, place, 0)
    }
  }

  // Each bound starts at the end of its slot's entries, and moves back as they're filled in.
  var bounds = List.filled(block_slots + 1, u32(0))
  for band, column in reverse columns {
    invariant if are_whole(columns, block) { are_counts(bounds, columns, block, band) }

    count_places(column.places[column.bounds[block]..column.bounds[block + 1]], edit bounds)
  }

  spec counts = bounds
  for place in 0..block_slots {
    invariant every k in 0..place { bounds[k + 1] == bounds[k] + counts[k + 1] }
    invariant every j in 0..place + 1 {
      every i in 0..j { bounds[i] <= bounds[j] }
    }

    bounds[place + 1] += bounds[place]
  }

  spec ends = bounds
  var entries = List.filled(bounds[block_slots], bands.no_entry)
  for band, column in reverse columns {
    invariant if are_whole(columns, block) {
      is_filling(entries, bounds, ends, columns, block, band)
    }

    (from, to) = (column.bounds[block], column.bounds[block + 1])
    spec (old_entries, old_bounds) = (entries, bounds)
    prepend(column.words[from..to], column.places[from..to], band, edit entries, edit bounds)
    proof if are_whole(columns, block) {
      one_more_band(old_entries, old_bounds, entries, bounds, ends, columns, block, band)
    }
  }

  Block { entries, bounds }
}

inline fn count_places(places: [u16], edit counts: [u32]) {
  claim if format.is_rising(places) {
    every place in 0..counts.size {
      counts[place] == (old counts)[place] + Int(is_listed(places, places.size, place))
    }
  }

  for place in places { counts[place] += 1 }
}

// Puts each word just before its place's bound, and moves that back.
inline fn prepend(
  words: [u64],
  places: [u16],
  band: Size,
  edit entries: [Entry],
  edit bounds: [u32],
) {
  claim if has_room(places, old bounds) {
    has_prepended(words, places, places.size, band, old entries, old bounds, entries, bounds)
  }

  for index, place in places {
    invariant if has_room(places, old bounds) {
      has_prepended(words, places, index, band, old entries, old bounds, entries, bounds)
    }

    bounds[place] -= 1
    entries[bounds[place]] = Entry(words[index], band, 0)
  }
}
