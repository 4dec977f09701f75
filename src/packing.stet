// Closes up the bits of a word that are kept, as the instruction `pext` does, and shifts them to
// their place in a longer row of bits. They may spill from one band of that row into the next.

import ./bands { band_size }

pub type Packing {
  kept: u64,
  movers: [u64; 6],  // The bits that move down by 1, by 2, by 4 and so on.
  shift: Int where 0 <= it < band_size,
  pub readonly low_band: u32,
  pub readonly high_band: u32,
}

// This is the parallel prefix method of Hacker's Delight, section 7-4.
pub fn Packing.new(kept: u64, first_number: Size) -> Packing {
  var movers = [u64(0); 6], remaining = kept, holes = ~kept <<% 1
  for step in 0..6 {
    var odd = holes
    for doubling in 0..6 { odd ^= odd <<% (1 << doubling) }
    movers[step] = odd & remaining
    remaining = (remaining ^ movers[step]) | (movers[step] >> (1 << step))
    holes &= ~odd
  }

  Packing {
    kept,
    movers,
    shift: first_number % band_size,
    low_band: u32(first_number / band_size),
    high_band: u32((first_number + max(kept.count_ones() - 1, 0)) / band_size),
  }
}

// Returns the bits for the low band and for the high one.
pub inline fn Packing.apply(self, bits: u64) -> (u64, u64) {
  var packed = bits & @kept
  for step in 0..6 {
    moving = packed & @movers[step]
    packed = (packed ^ moving) | (moving >> (1 << step))
  }

  (packed <<% @shift, (packed >> 1) >> (63 - @shift))
}
