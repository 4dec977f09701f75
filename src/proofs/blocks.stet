// Why sorting the columns' words by slot gives each slot its entries, in the order of their bands.

part of usage

spec fn Block.entries_at(self, place: Int) -> [Entry] {
  if not 0 <= place < @bounds.size - 1 { return [] }
  (from, to) = (@bounds[place], @bounds[place + 1])
  if from <= to <= @entries.size { @entries[from..to] } else { [] }
}

spec fn are_whole(columns: [Column], block: Int) -> Bool {
  every column in columns { column.has_row(block) }
}

// How many of the columns from `band` on have a word at a place.
spec fn count_from(columns: [Column], block: Int, place: Int, band: Int) -> Int {
  opaque

  decreases columns.size - band
  claim result >= 0

  if not 0 <= band < columns.size { return 0 }
  Int(columns[band].word(block, place) != 0) + count_from(columns, block, place, band + 1)
}

spec fn are_counts(counts: [u32], columns: [Column], block: Int, band: Int) -> Bool {
  counts.size == block_slots + 1
    and counts[block_slots] == 0
    and every place in 0..block_slots { counts[place] == count_from(columns, block, place, band) }
}

spec fn Column.row_places(self, block: Int) -> [u16] {
  if not 0 <= block < @bounds.size - 1 { return [] }
  if @bounds[block] <= @bounds[block + 1] <= @places.size {
    @places[@bounds[block]..@bounds[block + 1]]
  } else {
    []
  }
}

spec fn Column.row_words(self, block: Int) -> [u64] {
  if not 0 <= block < @bounds.size - 1 { return [] }
  if @bounds[block] <= @bounds[block + 1] <= @words.size {
    @words[@bounds[block]..@bounds[block + 1]]
  } else {
    []
  }
}

proof fn row_facts(column: Column, block: Int) {
  spec places = column.row_places(block)

  require column.has_row(block)

  claim format.is_rising(places) and column.row_words(block).size == places.size
  claim every k, place in places {
    place < block_slots and column.row_words(block)[k] == column.word(block, place)
  }

  claim every place in 0..block_slots {
    is_listed(places, places.size, place) == (column.word(block, place) != 0)
  }
}

// Whether these are an entry for each column from `band` on that has a word at a place.
spec fn lists_bands(
  entries: [Entry],
  columns: [Column],
  block: Int,
  place: Int,
  band: Int,
) -> Bool {
  opaque
  bands.are_in_order(entries)
    and every entry in entries {
      band <= entry.band() < columns.size
        and entry.bits() == columns[entry.band()].word(block, place)
    }
    and every later in max(band, 0)..columns.size {
      columns[later].word(block, place) == 0
        or any k in 0..entries.size { entries[k].band() == later }
    }
}

// Whether each place's room ends at ends[place], and is just large enough for its entries.
spec fn are_ends(ends: [u32], columns: [Column], block: Int) -> Bool {
  ends.size == block_slots + 1
    and ends[block_slots] == ends[block_slots - 1]
    and every place in 0..block_slots {
      ends[place]
        == count_from(columns, block, place, 0) + if place == 0 { 0 } else { Int(ends[place - 1]) }
    }
    and every j in 0..ends.size {
      every i in 0..j { ends[i] <= ends[j] }
    }
}

// Whether each place has its entries from `band` on, between its bound and its end.
spec fn is_filling(
  entries: [Entry],
  bounds: [u32],
  ends: [u32],
  columns: [Column],
  block: Int,
  band: Int,
) -> Bool {
  opaque
  are_ends(ends, columns, block)
    and bounds.size == ends.size
    and bounds[block_slots] == ends[block_slots]
    and entries.size == ends[block_slots]
    and every place in 0..block_slots {
      bounds[place] + count_from(columns, block, place, band) == ends[place]
        and lists_bands(entries[bounds[place]..ends[place]], columns, block, place, band)
    }
}

spec fn has_room(places: [u16], bounds: [u32]) -> Bool {
  every place in places { place < bounds.size } and every j in 0..places.size {
    every i in 0..j {
      places[i] != places[j] and bounds[places[i]] != bounds[places[j]]
    }
  }
}

// Whether just the first `count` words have been put before their places' bounds.
spec fn has_prepended(
  words: [u64],
  places: [u16],
  count: Int,
  band: Int,
  old_entries: [Entry],
  old_bounds: [u32],
  entries: [Entry],
  bounds: [u32],
) -> Bool {
  entries.size == old_entries.size
    and bounds.size == old_bounds.size
    and 0 <= count <= min(words.size, places.size)
    and every place in 0..bounds.size {
      bounds[place] == old_bounds[place] - Int(is_listed(places, count, place))
    }
    and every k in 0..count {
      places[k] < bounds.size
        and bounds[places[k]] < entries.size
        and entries[bounds[places[k]]].bits() == words[k]
        and entries[bounds[places[k]]].band() == band
    }
    and every at in 0..entries.size {
      entries[at] == old_entries[at] or any k in 0..count { old_bounds[places[k]] == at + 1 }
    }
}

proof fn one_more_band(
  old_entries: [Entry],
  old_bounds: [u32],
  entries: [Entry],
  bounds: [u32],
  ends: [u32],
  columns: [Column],
  block: Int,
  band: Int,
) {
  require 0 <= band < columns.size, columns[band].has_row(block)

  spec places = columns[band].row_places(block)
  spec words = columns[band].row_words(block)

  require is_filling(old_entries, old_bounds, ends, columns, block, band + 1)
  require if has_room(places, old_bounds) {
    has_prepended(words, places, places.size, band, old_entries, old_bounds, entries, bounds)
  }

  claim is_filling(entries, bounds, ends, columns, block, band)

  row_facts(columns[band], block)
  prove every place in 0..block_slots {
    count_from(columns, block, place, band)
        == count_from(columns, block, place, band + 1) + Int(columns[band].word(block, place) != 0)
      and count_from(columns, block, place, band) <= count_from(columns, block, place, 0)
  }

  // Each word goes in its own place's room.
  prove every place in places {
    (if place == 0 { 0 } else { Int(ends[place - 1]) }) < old_bounds[place] <= ends[place]
  }

  prove every place in 0..block_slots {
    bounds[place] + count_from(columns, block, place, band) == ends[place]
  }

  prove every place in 0..block_slots {
    lists_bands(entries[bounds[place]..ends[place]], columns, block, place, band)
  } by {
    (from, to) = (old_bounds[place], ends[place])
    prove entries[from..to] == old_entries[from..to]
    if columns[band].word(block, place) != 0 {
      one_more_entry(entries[from - 1], entries[from..to], columns, block, place, band)
    }
  }
}

proof fn one_more_entry(
  first: Entry,
  rest: [Entry],
  columns: [Column],
  block: Int,
  place: Int,
  band: Int,
) {
  require 0 <= band < columns.size, lists_bands(rest, columns, block, place, band + 1)
  require first.band() == band, first.bits() == columns[band].word(block, place)
  claim lists_bands([first] + rest, columns, block, place, band)
}

proof fn block_has_the_traces(
  made: Block,
  block: Int,
  columns: [Column],
  lanes: [List<SlotSet>],
  traces: [Trace],
  numbers: [Size],
  block_count: Int,
) {
  require 0 <= block < block_count,
    lanes.size == columns.size * band_size,
    numbers.size == traces.size
  require every band, column in columns {
    is_column(column, lanes[band * band_size..(band + 1) * band_size], block_count)
  }

  require every index, trace in traces {
    numbers[index] < lanes.size and lanes[numbers[index]] == trace.parts
  }

  require if are_whole(columns, block) {
    every place in 0..block_slots {
      lists_bands(made.entries_at(place), columns, block, place, 0)
    }
  }

  claim every place in 0..block_slots {
    are_entries(made.entries_at(place), traces, numbers, block * block_slots + place)
  }

  prove are_whole(columns, block)
  prove every place in 0..block_slots {
    are_entries(made.entries_at(place), traces, numbers, block * block_slots + place)
  } by {
    (entries, slot) = (made.entries_at(place), block * block_slots + place)
    prove every index, trace in traces {
      bands.has_trace(entries, numbers[index]) == (0 <= slot < 1 << 32 and trace.has(Slot(slot)))
    } by {
      (band, lane) = (numbers[index] / band_size, numbers[index] % band_size)
      its_lanes = lanes[band * band_size..(band + 1) * band_size]
      prove is_column(columns[band], its_lanes, block_count) and its_lanes[lane] == trace.parts
    }
  }
}
