// Traces are handled in bands of 64, so that one word says which of a band's traces use a function.

import parallel

pub const band_size = 64

// Members of a group are handled in tiles of 32 in a row. A member's place in its tile is its lane.
pub const tile_size = 32

// Which traces of one band use a function. A function's entries are in the order of their bands,
// and a band that doesn't use it has none. So they take little room even if most traces use few
// functions. The fields are packed into 12 bytes, since entries are most of the program's memory.
pub type Entry { halves: [u32; 2], band_and_lane: u32 }

pub const no_entry = Entry { halves: [0, 0], band_and_lane: 0 }

pub inline fn Entry.new(bits: u64, band: Size, member: Size) -> Entry {
  claim result.bits() == bits and result.band() == band

  Entry {
    halves: [u32(bits & 0xffff_ffff), u32(bits >> 32)],
    band_and_lane: u32(band * tile_size + member % tile_size),
  }
}

// Bit k is set if trace 64 * band + k uses the function.
pub inline fn Entry.bits(self) -> u64 { u64(@halves[0]) | (u64(@halves[1]) << 32) }

pub inline fn Entry.band(self) -> Size { @band_and_lane / tile_size }

pub inline fn Entry.lane(self) -> Size { @band_and_lane % tile_size }

pub spec fn has_trace(entries: [Entry], number: Int) -> Bool {
  any entry in entries {
    entry.band() == number / band_size and has_bit(entry.bits(), number % band_size)
  }
}

pub spec fn are_in_order(entries: [Entry]) -> Bool {
  every j in 0..entries.size {
    every i in 0..j { entries[i].band() < entries[j].band() }
  }
}

// A count for each trace of a band.
pub type Tally = [u32; band_size]

// Adds to the count of each trace whose bit is set.
pub inline fn add(edit counts: Tally, bits: u64, amount: u32) {
  claim every k in 0..band_size {
    counts[k] == (old counts)[k] + if has_bit(bits, k) { amount } else { 0 }
  }

  for part in 0..4 {
    invariant every k in 0..band_size {
      counts[k] == (old counts)[k] + if k < 16 * part and has_bit(bits, k) { amount } else { 0 }
    }

    amounts = spread(bits >> (16 * part), amount)

    for k in 0..16 { counts[16 * part + k] += amounts[k] }
  }
}

// Takes 1 from the count of each trace whose bit is set.
pub inline fn remove(edit counts: Tally, bits: u64) {
  for part in 0..4 {
    amounts = spread(bits >> (16 * part), 1)
    for k in 0..16 { counts[16 * part + k] -= amounts[k] }
  }
}

// Returns the amount in each lane whose bit is set. Apart from the sum, this is one instruction.
inline fn spread(bits: u64, amount: u32) -> [u32; 16] {
  claim every k in 0..16 {
    result[k] == if has_bit(bits, k) { amount } else { 0 }
  }

  var amounts = [amount; 16]
  for k in 0..16 {
    amounts[k] = if bits & (u64(1) << k) != 0 { amounts[k] } else { 0 }
  }

  amounts
}

// How many of the entries have each trace.
pub fn tally(entries: [Entry], band_count: Size) -> List<Tally> {
  if entries.size < min_parallel_entries { return tally_part(entries, band_count) }
  parts = entries.chunks(entries.size.ceil_div(part_count)).list()
  var counts = List.filled(band_count, [u32(0); band_size])
  for part in parallel.map(parts, part => tally_part(part, band_count)) {
    for band, edit sums in counts {
      for k in 0..band_size { sums[k] += part[band][k] }
    }
  }

  counts
}

const min_parallel_entries = 100_000
const part_count = 8

simd fn tally_part(entries: [Entry], band_count: Size) -> List<Tally> {
  var counts = List.filled(band_count, [u32(0); band_size])
  for entry in entries { add(edit counts[entry.band()], entry.bits(), 1) }
  counts
}
