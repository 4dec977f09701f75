// Why merging each band's traces into a column of words loses no slot, and adds none.

part of usage

spec fn lane_has(parts: [SlotSet], slot: Slot) -> Bool {
  any part in parts { part.has(slot) }
}

spec fn any_set_has(sets: [(u64, SlotSet)], lane: Int, slot: Slot) -> Bool {
  any k in 0..sets.size { has_bit(sets[k].0, lane) and sets[k].1.has(slot) }
}

// Whether the cursor has visited just the set's slots that are before `start`.
spec fn is_at(cursor: Cursor, set: SlotSet, start: Int) -> Bool {
  cursor.slot >= start
    and every slot: Slot { cursor.has(slot) == (slot >= start and set.has(slot)) }
}

// Whether these words have the bits of the first `count` sets, for each slot of a block.
spec fn are_words(words: [u64], sets: [(u64, SlotSet)], count: Int, block: Int) -> Bool {
  opaque
  words.size == block_slots
    and 0 <= count <= sets.size
    and 0 <= block < 1 << 20
    and every place in 0..block_slots {
      every lane in 0..band_size {
        has_bit(words[place], lane) == any k in 0..count {
          has_bit(sets[k].0, lane) and sets[k].1.has(Slot(block * block_slots + place))
        }
      }
    }
}

// Whether these are the words that aren't 0, of those before the place `end`, and their places.
spec fn is_row(words: [u64], places: [u16], all: [u64], end: Int) -> Bool {
  opaque
  words.size == places.size
    and end <= all.size
    and format.is_rising(places)
    and every k, place in places { place < end and words[k] == all[place] and words[k] != 0 }
    and every place in 0..end { all[place] == 0 or is_listed(places, places.size, place) }
}

spec fn is_listed(places: [u16], count: Int, place: Int) -> Bool {
  any k in 0..min(count, places.size) { places[k] == place }
}

// Whether the column has a row for each block.
spec fn Column.is_whole(self) -> Bool {
  @bounds.size == @all_words.size + 1
    and @bounds[@all_words.size] == @words.size
    and @places.size == @words.size
    and every block in 0..@all_words.size { @has_row(block) }
}

spec fn Column.has_row(self, block: Int) -> Bool {
  opaque
  if not 0 <= block < min(@all_words.size, @bounds.size - 1) { return false }
  (from, to) = (@bounds[block], @bounds[block + 1])
  from <= to <= min(@words.size, @places.size)
    and is_row(@words[from..to], @places[from..to], @all_words[block], block_slots)
}

spec fn Column.word(self, block: Int, place: Int) -> u64 {
  row = @all_words.get(block) else return 0
  row.get(place) else 0
}

// Whether the column's words have a bit for each slot of each lane.
spec fn is_column(column: Column, lanes: [List<SlotSet>], block_count: Int) -> Bool {
  opaque
  column.is_whole()
    and column.all_words.size == block_count
    and lanes.size == band_size
    and block_count <= 1 << 20
    and every block in 0..block_count {
      every place in 0..block_slots {
        every lane in 0..band_size {
          has_bit(column.word(block, place), lane)
            == lane_has(lanes[lane], Slot(block * block_slots + place))
        }
      }
    }
}
