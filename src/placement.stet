// Where each function goes in a new order, and so where each reference has to lead.

import masks
import parallel
import ./image { Id, code_start }
import ./layout { Layout }
import ./machine { Address, word_size }

// An address's function is found by a short search from the first one in its stretch of bytes.
const stretch_size = 256

pub type Placement {
  pub readonly order: List<Id>,
  pub readonly positions: List<u32>,   // Where each id is in the order.
  pub readonly starts: List<Address>,  // By position, and then the end of the code.
  moves: List<Move>,                   // By id.
  first_ids: List<Id>,                 // By stretch.
  code_end: Address,
}

// Where a function used to end, and what to add to an address in it, modulo 2^32.
data Move { old_end: Address, distance: u32 }

pub fn Placement.new(parts: Layout, take order: List<Id>) -> Placement {
  require image.is_order_of(order, parts.count())

  var positions = List.filled(order.size, u32(0)), starts = List.filled(order.size + 1, Address(0))
  var start = Address(code_start)
  for position, id in order {
    (positions[id], starts[position]) = (u32(position), start)
    start += parts.size_of(id)
  }

  starts[order.size] = start
  moves = parallel.filled_by(order.size, id => {
    Move { old_end: parts.starts[id + 1], distance: starts[positions[id]] -% parts.starts[id] }
  })

  var first_ids = List.filled(Int(start).ceil_div(stretch_size), Id(0))
  first_ids.parallel_chunks(16 * 1024, (first, edit ids) => {
    var id = moves.partition_point(move => move.old_end <= first * stretch_size)
    for index, edit first_id in ids {
      while moves[id].old_end <= (first + index) * stretch_size { id += 1 }
      first_id = Id(id)
    }
  })

  Placement { order, positions, starts, moves, first_ids, code_end: start }
}

// Returns where the byte at an address goes. Only code moves.
pub inline fn Placement.destination(self, address: Address) -> Address {
  if not code_start <= address < @code_end { return address }
  var id = Int(@first_ids[address / stretch_size])

  // Most searches end within these steps, which take no branch.
  for _ in 0..2 { id += Int(@moves[id].old_end <= address) }
  while @moves[id].old_end <= address { id += 1 }
  address +% @moves[id].distance
}

// A word that refers to something that may have moved.
data Reference { offset: u32, target: Address }

// Mends the code of the functions from position `first` on, which has been copied as it was.
pub simd fn Placement.mend(self, edit code: [u8], first: Size, parts: Layout) {
  base = @starts[first]
  references = @references_in(code, first, parts)
  for index, reference in references {
    // The targets are scattered, so the two lookups are started well ahead.
    if index + 32 < references.size {
      @first_ids.prefetch(references[index + 32].target / stretch_size)
      if @first_ids.get(references[index + 16].target / stretch_size) is some(id) {
        @moves.prefetch(id)
      }
    }

    word = code.load_le32(reference.offset)
    origin = if machine.is_jump(word) { base + reference.offset } else { 0 }
    code.store_le32(reference.offset, (@destination(reference.target) -% origin) | (word % 4))
  }
}

// Leaves out a function's jumps within itself, since their distances don't change.
simd fn Placement.references_in(self, code: [u8], first: Size, parts: Layout) -> List<Reference> {
  var found = List<Reference>(), count: Size = 0, position = first, start: Size = 0
  while start < code.size {
    old_start = parts.starts[@order[position]]
    size = @starts[position + 1] - @starts[position]
    if position + 8 < @order.size { parts.starts.prefetch(@order[position + 8]) }
    for offset in 0..Int(size) by 64 * word_size {
      if found.size < count + 64 { found.grow_by(4096, Reference { offset: 0, target: 0 }) }
      var unvisited = references_at(code, start + offset, (size - offset) / word_size)
      while unvisited != 0 {
        at = offset + word_size * masks.first_set_bit(unvisited)
        word = code.load_le32(start + at)
        is_jump = machine.is_jump(word)
        target = machine.operand_of(word) +% (if is_jump { Address(old_start + at) } else { 0 })
        found[count] = Reference { offset: u32(start + at), target }
        count += Int(not (is_jump & (target -% old_start < size)))
        unvisited = masks.clear_first_set_bit(unvisited)
      }
    }

    start += size
    position += 1
  }

  found.truncate(count)
  found
}

// Returns a bit for each word that isn't plain, among the first 64 of `count` words.
inline fn references_at(code: [u8], at: Size, count: Size) -> u64 {
  var bits: u64 = 0
  if at + 64 * word_size <= code.size {
    bits = masks.bitmask_x64(k => code.load_le32(at + word_size * k) % 4 != 0)
    if count < 64 { bits &= (u64(1) << count) - 1 }
  } else {
    for k in 0..min(count, 64) { bits |= u64(Int(code[at + word_size * k] % 4 != 0)) << k }
  }

  bits
}
