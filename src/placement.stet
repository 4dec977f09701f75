// Where each function goes in a new order, and so where each reference has to lead.

part proofs/placement, proofs/mending

import masks
import parallel
import cpu/simd512
import ./format { word_at }
import ./id_lists
import ./image { Id, code_start }
import ./layout { Layout }
import ./machine { Address, word_size }
import ./relinking { Move, moved_start }

const stretch_size = 64 * word_size

// The old image is divided into regions: the header, then each function, and then all the rest.
pub type Placement {
  pub readonly order: List<Id>,
  pub readonly positions: List<u32>,   // Where each id is in the order.
  pub readonly starts: List<Address>,  // By position, and then the end of the code.
  distances: List<u32>,                // What to add to an address in each region, modulo 2^32.
  stretches: List<Stretch>,
  code_end: Address,
  pub readonly old_starts: ProofOnly<List<Address>>,
}
  claim format.are_starts(@old_starts) and format.are_starts(@starts)
  claim @old_starts.size == @order.size + 1 and @starts.size == @order.size + 1
  claim @code_end == @old_starts[@order.size] and @code_end == @starts[@order.size]
  claim are_inverse(@order, @positions)
  claim keeps_sizes(@old_starts, @starts, @order)
  claim are_distances(@distances, @old_starts, @starts, @positions)
  claim are_stretches(@stretches, @old_starts)

pub spec fn Placement.move(self) -> Move { Move { from: @old_starts, to: @starts, order: @order } }

pub proof fn has_each_once(placed: Placement) {
  claim id_lists.has_each_once(placed.order, placed.order.size)

  prove every id in 0..placed.order.size { placed.order[placed.positions[id]] == id }
}

// Whether positions[id] is where each id is in the order, which then has each exactly once.
pub spec fn are_inverse(order: [Id], positions: [u32]) -> Bool {
  positions.size == order.size
    and every position, id in order { id < order.size and positions[id] == position }
    and every id, position in positions { position < order.size and order[position] == id }
}

pub spec fn keeps_sizes(from: [Int], to: [Int], order: [Id]) -> Bool {
  to.size == order.size + 1 and every position, id in order {
    id + 1 < from.size and to[position + 1] - to[position] == from[id + 1] - from[id]
  }
}

// For 64 words of the old image, a bit for each that begins a region, and the region before those.
// The bits are in halves, so that there's no padding.
data Stretch { beginnings: [u32; 2], earlier_region: u32 }

pub fn Placement.new(parts: Layout, take order: List<Id>) -> Placement {
  require id_lists.is_order_of(order, parts.count())
  proved require id_lists.has_each_once(order, parts.count())
  claim result.order == order and result.old_starts == parts.starts
  claim result.starts == relinking.moved_starts(parts.starts, order)

  proof relinking.packed_in_order(parts.starts, order)
  var positions = List.filled(order.size, u32(0)), starts = List.filled(order.size + 1, Address(0))
  var start = Address(code_start)
  for position, id in order {
    invariant start == moved_start(parts.starts, order, position)
      and start % word_size == 0
      and start >= code_start
    invariant every k in 0..position {
      positions[order[k]] == k and starts[k] == moved_start(parts.starts, order, k)
    }

    invariant every k in 0..position {
      code_start <= starts[k] < start and starts[k] % word_size == 0
    }

    invariant format.is_rising(starts[..position])

    (positions[id], starts[position]) = (u32(position), start)
    start += parts.size_of(id)
  }

  starts[order.size] = start
  prove are_inverse(order, positions)
  prove keeps_sizes(parts.starts, starts, order)
  distances = parallel.filled_by(order.size + 2, region => {
    if 0 < region <= order.size {
      starts[positions[region - 1]] -% parts.starts[region - 1]
    } else {
      0
    }
  })

  Placement {
    order,
    positions,
    starts,
    distances,
    stretches: stretches_of(parts.starts),
    code_end: start,
    old_starts: proof_only(parts.starts),
  }
}

fn stretches_of(starts: [Address]) -> List<Stretch> {
  proved require format.are_starts(starts)
  claim are_stretches(result, starts)

  var stretches = List.filled(starts[starts.size - 1] / stretch_size + 1, Stretch {
    beginnings: [0, 0],
    earlier_region: 0,
  })

  stretches.parallel_chunks(16 * 1024, (first, edit part) => {
    fill_stretches(starts, first, edit part)
  })

  stretches
}

fn fill_stretches(starts: [Address], first: Size, edit part: [Stretch]) {
  proved require format.are_starts(starts)
  claim every index, stretch in part { is_stretch(stretch, starts, (first + index) * stretch_size) }

  var region = starts.partition_point(start => start < first * stretch_size)
  for index in 0..part.size {
    from = (first + index) * stretch_size
    earlier_region = u32(region)
    var bits: u64 = 0
    while region < starts.size and starts[region] < from + stretch_size {
      invariant region == starts.size or starts[region] >= from
      invariant region == 0 or starts[region - 1] < from + stretch_size
      invariant every word in 0..64 {
        if has_bit(bits, word) { region > 0 and from + word_size * word <= starts[region - 1] }
      }

      invariant every word in 0..64 {
        if region == starts.size or from + word_size * word < starts[region] {
          is_region(starts, from + word_size * word, earlier_region + bits_through(bits, word))
        } else {
          earlier_region + bits_through(bits, word) == region
        }
      }

      word = (starts[region] - from) / word_size
      proof one_more_bit(bits, word)
      bits |= u64(1) << word
      region += 1
    }

    part[index] = Stretch { beginnings: [u32(bits & 0xffff_ffff), u32(bits >> 32)], earlier_region }
    prove part[index].bits() == bits
  }
}

inline fn Stretch.bits(self) -> u64 { u64(@beginnings[0]) | (u64(@beginnings[1]) << 32) }

// How many of the bits from 0 to `last` are set.
inline fn bits_through(bits: u64, last: Int) -> Int {
  require 0 <= last < 64

  (bits <<% (63 - last)).count_ones()
}

inline fn Placement.region_of(self, address: Address) -> u32 {
  claim is_region(@old_starts, address, result)

  // Everything from the end of the code on is one region.
  inside = min(address, @code_end)
  stretch = @stretches[inside / stretch_size]
  prove is_stretch(stretch, @old_starts, inside / stretch_size * stretch_size)
  region = stretch.earlier_region + u32(bits_through(stretch.bits(), Int(inside / word_size % 64)))
  prove is_region(@old_starts, inside - inside % word_size, region)
  region
}

// Returns where the byte at an address goes. Only code moves.
pub inline fn Placement.destination(self, address: Address) -> Address {
  claim @move().keeps_target(address, result)

  region = @region_of(address)
  proof region_moves(self, address, region)
  address +% @distances[region]
}

// A word that refers to something that may have moved.
data Reference { offset: u32, target: Address }

// Mends the code of the functions from position `first` up to `end`, which was copied as it was.
// The targets are scattered, so each pass over them fetches what the next one looks up.
pub simd fn Placement.mend(self, edit code: [u8], first: Size, end: Size) {
  require first <= end <= @order.size, code.size == @starts[end] - @starts[first]
  claim every position in first..end {
    every at in Int(@starts[position])..@starts[position + 1] {
      if at % word_size == 0 {
        @move().keeps_word(
          word_at(old code, at - @starts[first]),
          at - @starts[position] + @old_starts[@order[position]],
          word_at(code, at - @starts[first]),
          at,
        )
      }
    }
  }

  references = @references_in(code, first, end)
  regions = references.map(reference => {
    region = @region_of(reference.target)
    @distances.prefetch(region)
    region
  })

  base = @starts[first]
  for index, reference in references {
    invariant every later in index..references.size {
      word_at(code, references[later].offset) == word_at(old code, references[later].offset)
    }

    invariant every offset in 0..code.size {
      offset % word_size != 0
        or @keeps(base + offset, word_at(old code, offset), word_at(code, offset))
        or any later in index..references.size { references[later].offset == offset }
    }

    word = code.load_le32(reference.offset)
    mended = aimed(word, base + reference.offset, reference.target +% @distances[regions[index]])
    proof aimed_is_kept(
      self,
      base + reference.offset,
      word,
      reference.target,
      regions[index],
      mended,
    )
    machine.store_word(edit code, reference.offset, mended)
  }

  prove every position in first..end {
    every at in Int(@starts[position])..@starts[position + 1] {
      @old_address(at) == at - @starts[position] + @old_starts[@order[position]]
        and (at % word_size != 0
          or @keeps(base + (at - base), word_at(old code, at - base), word_at(code, at - base)))
    }
  } by {
    old_addresses(self, position)
  }
}

// Returns a word of the same kind that leads to `target` when it's at the address `at`.
inline fn aimed(word: u32, at: Address, target: Address) -> u32 {
  claim if word % 4 != 0 and at % word_size == 0 and target % word_size == 0 {
    result % 4 == word % 4 and format.target(result, at) == target
  }

  (target -% origin(word, at)) | (word % 4)
}

// What a word's operand is added to when it's at the address `at`.
inline fn origin(word: u32, at: Address) -> Address {
  claim result == if word % 4 is 1 | 2 { at } else { 0 }

  u32(Int(machine.is_jump(word))) * at
}

// Leaves out a function's jumps within itself, since their distances don't change.
simd fn Placement.references_in(self, code: [u8], first: Size, end: Size) -> List<Reference> {
  require first <= end <= @order.size, code.size == @starts[end] - @starts[first]
  claim @are_references(result, code, @starts[first], code.size)

  simd512.enable()
  var found = List<Reference>(), start: Size = 0
  found.reserve(code.size / 16)
  for position in first..end {
    invariant start == @starts[position] - @starts[first]

    old_start = @starts[position] -% @distances[Int(@order[position]) + 1]
    prove old_start == @old_starts[@order[position]]
    size = @starts[position + 1] - @starts[position]
    if position + 8 < @order.size { @distances.prefetch(Int(@order[position + 8]) + 1) }
    var offset = 0
    while offset < size {
      invariant @are_references(found, code, @starts[first], start + min(offset, size))

      var unvisited = outward_bits(code[start + offset..], u32(offset), size)
      spec var next = 0
      prove every k in 0..64 {
        has_bit(unvisited, k) == leads_out(code, start, size, offset + word_size * k)
      }

      while unvisited != 0 {
        invariant every k in 0..64 {
          has_bit(unvisited, k)
            == (k >= next and leads_out(code, start, size, offset + word_size * k))
        }

        at = offset + word_size * masks.first_set_bit(unvisited)
        word = code.load_le32(start + at)
        target = machine.operand_of(word) +% origin(word, Address(old_start + at))
        @stretches.prefetch(target / stretch_size)
        proof skipped_words(
          self,
          found,
          code,
          first,
          position,
          offset,
          next,
          masks.first_set_bit(unvisited),
        )
        proof old_addresses(self, position)
        prove @old_address(@starts[first] + start + at) == old_start + at
        proof one_more_reference(self, found, code, @starts[first], Reference {
          offset: u32(start + at),
          target,
        })

        found.push(Reference { offset: u32(start + at), target })
        spec next = masks.first_set_bit(unvisited) + 1
        unvisited = masks.clear_first_set_bit(unvisited)
      }

      proof skipped_words(
        self,
        found,
        code,
        first,
        position,
        offset,
        next,
        min(64, (size - offset) / word_size),
      )
      offset += 64 * word_size
    }

    start += size
  }

  found
}

// Returns a bit for each of the next 64 words of a function, from `offset`, that may lead out of
// it.
inline fn outward_bits(rest: [u8], offset: u32, size: u32) -> u64 {
  proved require offset < size,
    offset % word_size == 0,
    size % word_size == 0,
    size - offset <= rest.size
  claim every k in 0..64 {
    has_bit(result, k)
      == (offset + word_size * k < size
        and is_outward(word_at(rest, word_size * k), u32(offset + word_size * k), size))
  }

  count = Int(size - offset) / word_size
  var bits: u64 = 0
  if rest.size >= 64 * word_size {
    for row in 0..4 {
      invariant every k in 0..64 {
        has_bit(bits, k)
          == (k < 16 * row
            and is_outward(word_at(rest, word_size * k), offset +% u32(word_size * k), size))
      }

      row_bits = masks.bitmask_x16(k => {
        at = word_size * (16 * row + k)
        is_outward(rest.load_le32(at), offset +% u32(at), size)
      })

      bits |= u64(row_bits) << (16 * row)
    }

    bits & (u64.max_value() >> max(64 - count, 0))
  } else {
    for k in 0..count {
      invariant every j in 0..64 {
        has_bit(bits, j)
          == (j < k
            and is_outward(word_at(rest, word_size * j), offset +% u32(word_size * j), size))
      }

      bits |= u64(Int(is_outward(rest.load_le32(word_size * k), offset + u32(word_size * k), size)))
        << k
    }

    bits
  }
}

inline fn is_outward(word: u32, offset: u32, size: u32) -> Bool {
  is_address = word % 4 == machine.Kind.address.bits
  is_address | (machine.is_jump(word) & (offset +% machine.operand_of(word) >= size))
}
