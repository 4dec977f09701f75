// Where each function goes in a new order, and so where each reference has to lead.

part proofs/placement

import masks
import parallel
import cpu/simd512
import ./format { word_at }
import ./image { Id, code_start }
import ./layout { Layout }
import ./machine { Address, word_size }
import ./relinking { Move, moved_start }

const stretch_size = 64 * word_size

// The old image is divided into regions: the header, then each function, and then all the rest.
pub type Placement {
  pub readonly order: List<Id>,
  pub readonly positions: List<u32>,   // Where each id is in the order.
  pub readonly starts: List<Address>,  // By position, and then the end of the code.
  distances: List<u32>,                // What to add to an address in each region, modulo 2^32.
  stretches: List<Stretch>,
  code_end: Address,
  pub readonly old_starts: ProofOnly<List<Address>>,
}
  claim format.are_starts(@old_starts) and format.are_starts(@starts)
  claim @old_starts.size == @order.size + 1 and @starts.size == @order.size + 1
  claim @code_end == @old_starts[@order.size] and @code_end == @starts[@order.size]
  claim are_inverse(@order, @positions)
  claim keeps_sizes(@old_starts, @starts, @order)
  claim are_distances(@distances, @old_starts, @starts, @positions)
  claim are_stretches(@stretches, @old_starts)

pub spec fn Placement.move(self) -> Move { Move { from: @old_starts, to: @starts, order: @order } }

// Whether positions[id] is where each id is in the order, which then has each exactly once.
pub spec fn are_inverse(order: [Id], positions: [u32]) -> Bool {
  positions.size == order.size
    and every position, id in order { id < order.size and positions[id] == position }
    and every id, position in positions { position < order.size and order[position] == id }
}

pub spec fn keeps_sizes(from: [Int], to: [Int], order: [Id]) -> Bool {
  to.size == order.size + 1 and every position, id in order {
    id + 1 < from.size and to[position + 1] - to[position] == from[id + 1] - from[id]
  }
}

// For 64 words of the old image, a bit for each that begins a region, and the region before those.
// The bits are in halves, so that there's no padding.
data Stretch { beginnings: [u32; 2], earlier_region: u32 }

pub fn Placement.new(parts: Layout, take order: List<Id>) -> Placement {
  require image.is_order_of(order, parts.count())
  claim result.order == order and result.old_starts == parts.starts

  proof relinking.packed_in_order(parts.starts, order)
  var positions = List.filled(order.size, u32(0)), starts = List.filled(order.size + 1, Address(0))
  var start = Address(code_start)
  for position, id in order {
    invariant positions.size == order.size and starts.size == order.size + 1
    invariant start == moved_start(parts.starts, order, position)
      and start % word_size == 0
      and start >= code_start
    invariant every k in 0..position {
      positions[order[k]] == k and starts[k] == moved_start(parts.starts, order, k)
    }

    invariant every k in 0..position {
      code_start <= starts[k] < start and starts[k] % word_size == 0
    }

    invariant format.is_rising(starts[..position])

    (positions[id], starts[position]) = (u32(position), start)
    start += parts.size_of(id)
  }

  starts[order.size] = start
  prove are_inverse(order, positions)
  prove keeps_sizes(parts.starts, starts, order)
  distances = parallel.filled_by(order.size + 2, region => {
    if 0 < region <= order.size {
      starts[positions[region - 1]] -% parts.starts[region - 1]
    } else {
      0
    }
  })

  Placement {
    order,
    positions,
    starts,
    distances,
    stretches: stretches_of(parts.starts),
    code_end: start,
    old_starts: proof_only(parts.starts),
  }
}

fn stretches_of(starts: [Address]) -> List<Stretch> {
  proved require format.are_starts(starts)
  claim are_stretches(result, starts)

  var stretches = List.filled(starts[starts.size - 1] / stretch_size + 1, Stretch {
    beginnings: [0, 0],
    earlier_region: 0,
  })

  stretches.parallel_chunks(16 * 1024, (first, edit part) => {
    invariant every index in 0..min(first, stretches.size) {
      is_stretch(stretches[index], starts, index * stretch_size)
    }

    fill_stretches(starts, first, edit part)
  })

  stretches
}

fn fill_stretches(starts: [Address], first: Size, edit part: [Stretch]) {
  proved require format.are_starts(starts)
  claim every index, stretch in part { is_stretch(stretch, starts, (first + index) * stretch_size) }

  var region = starts.partition_point(start => start < first * stretch_size)
  for index in 0..part.size {
    invariant is_region(starts, (first + index) * stretch_size - 1, region)
    invariant every k in 0..index { is_stretch(part[k], starts, (first + k) * stretch_size) }

    from = (first + index) * stretch_size
    earlier_region = u32(region)
    var bits: u64 = 0
    while region < starts.size and starts[region] < from + stretch_size {
      invariant earlier_region <= region <= starts.size
      invariant region == starts.size or starts[region] >= from
      invariant region == 0 or starts[region - 1] < from + stretch_size
      invariant every word in 0..64 {
        if has_bit(bits, word) { region > 0 and from + word_size * word <= starts[region - 1] }
      }

      invariant every word in 0..64 {
        if region == starts.size or from + word_size * word < starts[region] {
          is_region(starts, from + word_size * word, earlier_region + bits_through(bits, word))
        } else {
          earlier_region + bits_through(bits, word) == region
        }
      }

      word = (starts[region] - from) / word_size
      proof one_more_bit(bits, word)
      bits |= u64(1) << word
      region += 1
    }

    part[index] = Stretch { beginnings: [u32(bits & 0xffff_ffff), u32(bits >> 32)], earlier_region }
    prove part[index].bits() == bits
  }
}

inline fn Stretch.bits(self) -> u64 { u64(@beginnings[0]) | (u64(@beginnings[1]) << 32) }

// How many of the bits from 0 to `last` are set.
inline fn bits_through(bits: u64, last: Int) -> Int {
  require 0 <= last < 64

  (bits <<% (63 - last)).count_ones()
}

inline fn Placement.region_of(self, address: Address) -> u32 {
  claim is_region(@old_starts, address, result)

  // Everything from the end of the code on is one region.
  inside = min(address, @code_end)
  stretch = @stretches[inside / stretch_size]
  prove is_stretch(stretch, @old_starts, inside / stretch_size * stretch_size)
  region = stretch.earlier_region + u32(bits_through(stretch.bits(), Int(inside / word_size % 64)))
  prove is_region(@old_starts, inside - inside % word_size, region)
  region
}

// Returns where the byte at an address goes. Only code moves.
pub inline fn Placement.destination(self, address: Address) -> Address {
  claim @move().keeps_target(address, result)

  region = @region_of(address)
  proof region_moves(self, address, region)
  address +% @distances[region]
}

// A word that refers to something that may have moved.
data Reference { offset: u32, target: Address }

// Mends the code of the functions from position `first` on, which has been copied as it was.
// The targets are scattered, so each pass over them fetches what the next one looks up.
pub simd fn Placement.mend(self, edit code: [u8], first: Size, parts: Layout) {
  references = @references_in(code, first, parts)
  regions = references.map(reference => {
    region = @region_of(reference.target)
    @distances.prefetch(region)
    region
  })

  base = @starts[first]
  for index, reference in references {
    word = code.load_le32(reference.offset)
    origin = u32(Int(machine.is_jump(word))) * (base + reference.offset)
    code.store_le32(
      reference.offset,
      (reference.target +% @distances[regions[index]] -% origin) | (word % 4),
    )
  }
}

// Leaves out a function's jumps within itself, since their distances don't change.
simd fn Placement.references_in(self, code: [u8], first: Size, parts: Layout) -> List<Reference> {
  simd512.enable()
  var found = List<Reference>(), position = first, start: Size = 0
  found.reserve(code.size / 16)
  while start < code.size {
    old_start = parts.starts[@order[position]]
    size = @starts[position + 1] - @starts[position]
    if position + 8 < @order.size { parts.starts.prefetch(@order[position + 8]) }
    for offset in 0..Int(size) by 64 * word_size {
      var unvisited = outward_bits(code[start + offset..], u32(offset), size)
      while unvisited != 0 {
        at = offset + word_size * masks.first_set_bit(unvisited)
        word = code.load_le32(start + at)
        origin = u32(Int(machine.is_jump(word))) * Address(old_start + at)
        target = machine.operand_of(word) +% origin
        @stretches.prefetch(target / stretch_size)
        found.push(Reference { offset: u32(start + at), target })
        unvisited = masks.clear_first_set_bit(unvisited)
      }
    }

    start += size
    position += 1
  }

  found
}

// Returns a bit for each of the next 64 words of a function, from `offset`, that may lead out of
// it.
inline fn outward_bits(rest: [u8], offset: u32, size: u32) -> u64 {
  count = Int(size - offset) / word_size
  var bits: u64 = 0
  if rest.size >= 64 * word_size {
    for row in 0..4 {
      row_bits = masks.bitmask_x16(k => {
        at = word_size * (16 * row + k)
        is_outward(rest.load_le32(at), offset +% u32(at), size)
      })

      bits |= u64(row_bits) << (16 * row)
    }

    bits & (u64.max_value() >> max(64 - count, 0))
  } else {
    for k in 0..count {
      bits |= u64(Int(is_outward(rest.load_le32(word_size * k), offset + u32(word_size * k), size)))
        << k
    }

    bits
  }
}

inline fn is_outward(word: u32, offset: u32, size: u32) -> Bool {
  is_address = word % 4 == machine.Kind.address.bits
  is_address | (machine.is_jump(word) & (offset +% machine.operand_of(word) >= size))
}
