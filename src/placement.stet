// Where each function goes in a new order, and so where each reference has to lead.

import masks
import parallel
import cpu/simd512
import ./image { Id, code_start }
import ./layout { Layout }
import ./machine { Address, word_size }

const stretch_size = 64 * word_size

// The old image is divided into regions: the header, then each function, and then all the rest.
pub type Placement {
  pub readonly order: List<Id>,
  pub readonly positions: List<u32>,   // Where each id is in the order.
  pub readonly starts: List<Address>,  // By position, and then the end of the code.
  distances: List<u32>,                // What to add to an address in each region, modulo 2^32.
  stretches: List<Stretch>,
  code_end: Address,
}

// For 64 words of the old image, a bit for each that begins a region, and the region before those.
// The bits are in halves, so that there's no padding.
data Stretch { beginnings: [u32; 2], earlier_region: u32 }

pub fn Placement.new(parts: Layout, take order: List<Id>) -> Placement {
  require image.is_order_of(order, parts.count())

  var positions = List.filled(order.size, u32(0)), starts = List.filled(order.size + 1, Address(0))
  var start = Address(code_start)
  for position, id in order {
    (positions[id], starts[position]) = (u32(position), start)
    start += parts.size_of(id)
  }

  starts[order.size] = start
  distances = parallel.filled_by(order.size + 2, region => {
    if 0 < region <= order.size {
      starts[positions[region - 1]] -% parts.starts[region - 1]
    } else {
      0
    }
  })

  Placement { order, positions, starts, distances, stretches: stretches_of(parts), code_end: start }
}

fn stretches_of(parts: Layout) -> List<Stretch> {
  var stretches = List.filled(parts.code_end() / stretch_size + 1, Stretch {
    beginnings: [0, 0],
    earlier_region: 0,
  })

  stretches.parallel_chunks(16 * 1024, (first, edit part) => {
    (from, to) = (first * stretch_size, (first + part.size) * stretch_size)
    var region = parts.starts.partition_point(start => start < from)
    for start in parts.starts[region..parts.starts.partition_point(start => start < to)] {
      word = Int(start / word_size % 64)
      part[Int(start / stretch_size) - first].beginnings[word / 32] |= u32(1) << (word % 32)
    }

    for edit stretch in part {
      stretch.earlier_region = u32(region)
      region += stretch.beginnings.sum(bits => bits.count_ones())
    }
  })

  stretches
}

inline fn Placement.region_of(self, address: Address) -> u32 {
  // Everything from the end of the code on is one region.
  inside = min(address, @code_end)
  stretch = @stretches[inside / stretch_size]
  beginnings = u64(stretch.beginnings[0]) | (u64(stretch.beginnings[1]) << 32)
  stretch.earlier_region + u32((beginnings <<% (63 - Int(inside / word_size % 64))).count_ones())
}

// Returns where the byte at an address goes. Only code moves.
pub inline fn Placement.destination(self, address: Address) -> Address {
  address +% @distances[@region_of(address)]
}

// A word that refers to something that may have moved.
data Reference { offset: u32, target: Address }

// Mends the code of the functions from position `first` on, which has been copied as it was.
// The targets are scattered, so each pass over them fetches what the next one looks up.
pub simd fn Placement.mend(self, edit code: [u8], first: Size, parts: Layout) {
  references = @references_in(code, first, parts)
  regions = references.map(reference => {
    region = @region_of(reference.target)
    @distances.prefetch(region)
    region
  })

  base = @starts[first]
  for index, reference in references {
    word = code.load_le32(reference.offset)
    origin = u32(Int(machine.is_jump(word))) * (base + reference.offset)
    code.store_le32(
      reference.offset,
      (reference.target +% @distances[regions[index]] -% origin) | (word % 4),
    )
  }
}

// Leaves out a function's jumps within itself, since their distances don't change.
simd fn Placement.references_in(self, code: [u8], first: Size, parts: Layout) -> List<Reference> {
  simd512.enable()
  var found = List<Reference>(), position = first, start: Size = 0
  found.reserve(code.size / 16)
  while start < code.size {
    old_start = parts.starts[@order[position]]
    size = @starts[position + 1] - @starts[position]
    if position + 8 < @order.size { parts.starts.prefetch(@order[position + 8]) }
    for offset in 0..Int(size) by 64 * word_size {
      var unvisited = outward_bits(code[start + offset..], u32(offset), size)
      while unvisited != 0 {
        at = offset + word_size * masks.first_set_bit(unvisited)
        word = code.load_le32(start + at)
        origin = u32(Int(machine.is_jump(word))) * Address(old_start + at)
        target = machine.operand_of(word) +% origin
        @stretches.prefetch(target / stretch_size)
        found.push(Reference { offset: u32(start + at), target })
        unvisited = masks.clear_first_set_bit(unvisited)
      }
    }

    start += size
    position += 1
  }

  found
}

// Returns a bit for each of the next 64 words of a function, from `offset`, that may lead out of
// it.
inline fn outward_bits(rest: [u8], offset: u32, size: u32) -> u64 {
  count = Int(size - offset) / word_size
  var bits: u64 = 0
  if rest.size >= 64 * word_size {
    for row in 0..4 {
      row_bits = masks.bitmask_x16(k => {
        at = word_size * (16 * row + k)
        is_outward(rest.load_le32(at), offset +% u32(at), size)
      })

      bits |= u64(row_bits) << (16 * row)
    }

    bits & (u64.max_value() >> max(64 - count, 0))
  } else {
    for k in 0..count {
      bits |= u64(Int(is_outward(rest.load_le32(word_size * k), offset + u32(word_size * k), size)))
        << k
    }

    bits
  }
}

inline fn is_outward(word: u32, offset: u32, size: u32) -> Bool {
  is_address = word % 4 == machine.Kind.address.bits
  is_address | (machine.is_jump(word) & (offset +% machine.operand_of(word) >= size))
}
