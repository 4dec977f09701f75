// What a Placement's tables hold, and why they send each address to the right place.

part of placement

// Whether exactly `region` of the starts are at or before the address.
spec fn is_region(starts: [Int], address: Int, region: Int) -> Bool {
  0 <= region <= starts.size
    and (region == 0 or starts[region - 1] <= address)
    and (region == starts.size or address < starts[region])
}

spec fn are_distances(distances: [u32], from: [Address], to: [Address], positions: [u32]) -> Bool {
  opaque
  distances.size == positions.size + 2
    and from.size == positions.size + 1
    and distances[0] == 0
    and distances[from.size] == 0
    and every id, position in positions {
      position < to.size and distances[id + 1] == to[position] -% from[id]
    }
}

spec fn are_stretches(stretches: [Stretch], starts: [Int]) -> Bool {
  every index, stretch in stretches { is_stretch(stretch, starts, index * stretch_size) }
}

// Whether a stretch gives the region of each of the 64 words from the address `from`.
spec fn is_stretch(stretch: Stretch, starts: [Int], from: Int) -> Bool {
  opaque
  every word in 0..64 {
    is_region(
      starts,
      from + word_size * word,
      stretch.earlier_region + bits_through(stretch.bits(), word),
    )
  }
}

proof fn one_more_bit(bits: u64, place: Int) {
  require 0 <= place < 64, not has_bit(bits, place)
  claim every last in 0..64 {
    bits_through(bits | (u64(1) << place), last) == bits_through(bits, last) + Int(place <= last)
  }

  claim every k in 0..64 {
    has_bit(bits | (u64(1) << place), k) == (has_bit(bits, k) or k == place)
  }

  prove every last in 0..64 {
    bits_through(bits | (u64(1) << place), last) == bits_through(bits, last) + Int(place <= last)
  } by {
    one_more_bit_through(bits, place, last)
  }
}

proof fn one_more_bit_through(bits: u64, place: Int, last: Int) {
  require 0 <= place < 64, 0 <= last < 64, not has_bit(bits, place)
  claim bits_through(bits | (u64(1) << place), last)
    == bits_through(bits, last) + Int(place <= last)

  shifted = bits <<% (63 - last)
  if place <= last {
    prove (bits | (u64(1) << place)) <<% (63 - last)
      == shifted | (u64(1) << (place + 63 - last)) by bits
    one_more_one(shifted, place + 63 - last)
  } else {
    prove (bits | (u64(1) << place)) <<% (63 - last) == shifted by bits
  }
}

proof fn one_more_one(bits: u64, place: Int) {
  require 0 <= place < 64, not has_bit(bits, place)
  claim (bits | (u64(1) << place)).count_ones() == bits.count_ones() + 1
}

proof fn region_moves(placed: Placement, address: Address, region: Int) {
  require is_region(placed.old_starts, address, region)
  claim region < placed.distances.size
  claim placed.move().keeps_target(address, address +% placed.distances[region])
  claim placed.distances[region] % word_size == 0
}
