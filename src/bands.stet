// Traces are handled in bands of 64, so that one word says which of a band's traces use a function.

pub const band_size = 64

// Bit k is set if trace 64 * band + k uses the owner. Each owner's entries are in the order of
// their bands, and a band that doesn't use it has none. So few traces or many, they take little
// room.
pub data Entry { bits: u64, band: u32, owner: u32 }

// A count for each trace of a band.
pub type Tally = [u32; band_size]

// Adds to the count of each trace whose bit is set.
pub inline fn add(edit totals: Tally, bits: u64, amount: u32) {
  for part in 0..4 {
    some_bits = u32((bits >> (16 * part)) & 0xffff)
    var counts = [u32(0); 16]
    for k in 0..16 { counts[k] = totals[16 * part + k] }
    for k in 0..16 {
      counts[k] += if (some_bits >> k) & 1 != 0 { amount } else { 0 }
    }

    for k in 0..16 { totals[16 * part + k] = counts[k] }
  }
}

// Takes 1 from the count of each trace whose bit is set.
pub inline fn remove(edit counts: Tally, bits: u64) {
  for part in 0..4 {
    some_bits = u32((bits >> (16 * part)) & 0xffff)
    var row = [u32(0); 16]
    for k in 0..16 { row[k] = counts[16 * part + k] }
    for k in 0..16 { row[k] -= (some_bits >> k) & 1 }
    for k in 0..16 { counts[16 * part + k] = row[k] }
  }
}

// How many of the entries have each trace.
pub simd fn tally(entries: [Entry], band_count: Size) -> List<Tally> {
  var counts = List.filled(band_count, [u32(0); band_size])
  for entry in entries { add(edit counts[entry.band], entry.bits, 1) }
  counts
}
