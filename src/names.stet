// Finds a function by its name, usually with one cache miss and no unpredictable branch.
//
// The table is a perfect hash. A name's hash picks a bucket, and each bucket has a pilot: a number
// that was chosen so that mixing it into the hashes sends the bucket's names to free slots. A slot
// holds a short name itself. Traces are kept as slots, so a lookup never has to fetch an id.
//
// Nothing trusts the pilots. Each name is looked up in the finished table, and gets the slot where
// it's found.

part proofs/keys, proofs/lookups

import masks
import parallel
import cpu/simd512
import ./format { are_distinct }
import ./line_bounds { are_lines, line_at, line_of }

pub type Slot = u32

const names_per_bucket = 3

// A shard has its own slots, so that shards can be filled in parallel.
const buckets_per_shard = 2048

// A short name's key is its bytes, each XORed with a line feed, and then zeros. No line holds a
// line feed, so only a line that's empty has a key that begins with 0. The other keys all begin
// with 0.
type Key = [u64; 4]

const key_size = 32
const line_feeds: u64 = 0x0a0a_0a0a_0a0a_0a0a
const free_key: Key = [0, 0, 0, 1]

// The key of a longer name says where that is in its shard's `long_names`.
fn long_key(start: Size, size: Size) -> Key { [0, u64(start), u64(size), 2] }

// Lines are hashed this many at a time, in vectors.
const batch_size = 64

pub type Names {
  hashed: Table,

  // The few names whose bucket no pilot suits. Their slots come after the table's.
  strays: Map<List<u8>, Slot>,

  // What it was made from, and each name's slot.
  pub readonly all: ProofOnly<List<List<u8>>>,
  pub readonly slots: ProofOnly<List<Slot>>,
}
  claim is_index(@hashed, @strays, @all, @slots)

data Table { dimensions: Dimensions, pilots: List<u8>, keys: List<Key>, long_names: List<List<u8>> }
  where pilots.size == dimensions.buckets,
    keys.size == dimensions.slots(),
    long_names.size == dimensions.shards()

data Dimensions { buckets: u32, slots_per_shard: u32 }
  where 1 <= buckets <= max_names / names_per_bucket + 1,
    1 <= slots_per_shard <= max_slots_per_shard

// An image has no room for more functions.
pub const max_names = 1 << 30
const max_slots_per_shard = buckets_per_shard * names_per_bucket * 10 / 9

pub data Repeated {}

// Whether a line of a trace file could be just this.
pub spec fn fits_a_line(name: [u8]) -> Bool {
  name.size > 0 and every byte in name { byte != '\n' }
}

// Whether this is one of the names, and that's its slot.
pub spec fn Names.has(self, name: [u8], slot: Slot) -> Bool {
  any id in 0..min(@all.size, @slots.size) { @all[id] == name and @slots[id] == slot }
}

// Returns the table, and each name's slot.
pub fn index(all: [[u8]]) -> (Names, List<Slot>) fails Repeated {
  require all.size <= max_names
  proved require every name in all { fits_a_line(name) }
  claim never panics
  claim succeeds == are_distinct(all)
  claim if succeeds {
    result.0.all == all and result.0.slots == result.1 and result.1.size == all.size
  }

  hashes = parallel.map(all, name => hash(probe_of(name)))
  var hashed = Table.of(all, hashes)
  homes = parallel.map(hashes, code => hashed.slot_for(code))
  found = parallel.filled_by(all.size, id => {
    if homes.get(id + 16) is some(later) { hashed.keys.prefetch(later) }
    hashed.find_at(homes[id], all[id], probe_of(all[id]))
  })

  spec made = hashed
  var is_taken = List.filled(hashed.keys.size, false)
  var strays = Map<List<u8>, Slot>()
  var slots = List<Slot>()
  slots.reserve_exact(all.size)
  for id, name in all {
    invariant slots.size == id and is_taken.size == hashed.keys.size and strays.size <= id
    invariant are_distinct(all[..id])
    invariant every k in 0..id {
      if found[k] is some(slot) {
        slots[k] == slot and is_taken[slot]
      } else {
        strays.get(all[k]) == slots[k]
          and hashed.keys.size <= slots[k] < hashed.keys.size + strays.size
      }
    }

    invariant every stray, slot in strays {
      any k in 0..id { all[k] == stray and slots[k] == slot }
    }

    invariant every j in 0..id {
      every i in 0..j { slots[i] != slots[j] }
    }

    if found[id] is some(slot) {
      prove every k in 0..id {
        if found[k] == slot { all[k] == name }
      } by {
        one_name_a_slot(hashed, slot, all[k], name)
      }

      if is_taken[slot] { fail Repeated {} }
      is_taken[slot] = true
      slots.push(slot)
    } else {
      if strays.has(name) { fail Repeated {} }
      slots.push(Slot(hashed.keys.size + strays.size))
      strays[copy name] = slots[id]
    }
  }

  hashed.free_others(is_taken)
  proof freeing_makes_an_index(made, hashed, is_taken, strays, all, found, slots)
  (Names { hashed, strays, all: proof_only(all), slots: proof_only(slots) }, slots)
}

fn Table.of(all: [[u8]], hashes: [u64]) -> Table {
  require all.size <= max_names, hashes.size == all.size
  claim never panics

  dimensions = Dimensions.holding(all.size)
  var ids = List.filled(dimensions.shards(), List<u32>())
  for id, code in hashes {
    invariant every list in ids {
      list.size <= id and every other in list { other < id }
    }

    invariant every shard, list in ids {
      every other in list {
        dimensions.bucket(hashes[other]) / buckets_per_shard == shard
      }
    }

    ids[dimensions.bucket(code) / buckets_per_shard].push(u32(id))
  }

  var keys = List.filled(dimensions.slots(), [u64(0); 4])
  var pilots = List.filled(dimensions.buckets, u8(0))
  var long_names = List.filled(ids.size, List<u8>())
  slots_per_shard = Int(dimensions.slots_per_shard)
  parallel.each_index(ids.size, shard => {
    owners =
      place(ids[shard], hashes, dimensions, edit pilots.chunk_up_to(shard, buckets_per_shard))
    edit shard_keys = keys.chunk(shard, slots_per_shard)
    edit shard_names = long_names[shard]
    for slot, owner in owners {
      if owner is some(id) { shard_keys[slot] = stored_key(all[id], edit shard_names) }
    }
  })

  Table { dimensions, pilots, keys, long_names }
}

fn Table.free_others(edit self, is_taken: [Bool]) {
  require is_taken.size == @keys.size
  claim @dimensions == old @dimensions and @pilots == old @pilots and @long_names == old @long_names
  claim every slot, taken in is_taken {
    @keys[slot] == if taken { (old @keys)[slot] } else { free_key }
  }

  for slot, taken in is_taken {
    if not taken { @keys[slot] = free_key }
  }
}

pub fn Names.slot_count(self) -> Size { @hashed.keys.size + @strays.size }

pub fn Names.find(self, name: [u8]) -> Slot? {
  claim if fits_a_line(name) and result is some(slot) { @has(name, slot) }
  claim if result is none { not @all.has(name) }
  claim if name.is_empty() { result is none }

  if name.is_empty() { return none }
  slot = @hashed.find(name) else return @strays.get(name)
  proof if fits_a_line(name) { match_is_a_name(self, slot, name) }
  slot
}

fn Table.find(self, name: [u8]) -> Slot? {
  claim never panics
  claim result == if @matches(@home(name), name) { some(@home(name)) } else { none }

  probe = probe_of(name)
  @find_at(@slot_for(hash(probe)), name, probe)
}

inline fn Table.find_at(self, slot: Slot, name: [u8], probe: Key) -> Slot? {
  proved require slot < @keys.size, is_probe(probe, name)
  claim never panics
  claim result == if @matches(slot, name) { some(slot) } else { none }

  is_there = if name.size > key_size { @has_long(slot, name) } else { @keys[slot] == probe }
  if is_there { slot } else { none }
}

// Looks up many lines at once, so that their cache misses overlap. Line i runs from bounds[i] to
// the LF or CR LF before bounds[i + 1]. It gets its slot in slots[i], or else i goes in `misses`.
// A stray is a miss too, so a caller has to try those again with `find`. The text has to be
// followed by line_bounds.margin more bytes.
pub simd fn Names.find_lines(
  self,
  text: [u8],
  bounds: [Size],
  edit slots: [Slot],
  edit misses: List<Size>,
) {
  require bounds.size == slots.size + 1
  proved require are_lines(text, bounds), misses.is_empty()
  claim format.is_rising(misses) and every line in misses { line < slots.size }
  claim every line in 0..slots.size {
    misses.has(line) or @has(line_of(text, bounds, line), slots[line])
  }

  // A batch's slots are fetched as the batch before it is compared with its own.
  var wanted = [[free_key; batch_size]; 2], fetched = [Slot(0); batch_size]
  for batch in 0..slots.size.ceil_div(batch_size) + 1 {
    spec done = min(max(batch - 1, 0) * batch_size, slots.size)

    invariant every line in 0..done {
      misses.has(line) or @has(line_of(text, bounds, line), slots[line])
    }

    invariant every line in done..min(batch * batch_size, slots.size) {
      is_probe(wanted[1 - batch % 2][line - done], line_of(text, bounds, line))
    }

    first = min(batch * batch_size, slots.size)
    end = min(first + batch_size, slots.size)
    probes_of(text, bounds, first, end, edit wanted[batch % 2])
    @hashed.slots_for(wanted[batch % 2], end - first, edit fetched)
    slots[first..end].copy_from(fetched[..end - first])

    earlier = max(batch - 1, 0) * batch_size
    unequal = @hashed.compare(slots[earlier..first], wanted[1 - batch % 2], fetched)
    prove every k in 0..first - earlier {
      has_bit(unequal, k) or @has(line_of(text, bounds, earlier + k), slots[earlier + k])
    } by {
      if not has_bit(unequal, k) {
        equal_key_is_a_name(self, slots[earlier + k], line_of(text, bounds, earlier + k))
      }
    }

    @add_misses(text, bounds, slots, earlier, first, unequal, edit misses)
  }
}

// Takes a bit for each line from `first` whose key isn't in its slot, as a long name's never is.
inline fn Names.add_misses(
  self,
  text: [u8],
  bounds: [Size],
  slots: [Slot],
  first: Size,
  end: Size,
  unequal: u64,
  edit misses: List<Size>,
) {
  proved require are_lines(text, bounds),
    first <= end <= first + 64,
    end <= slots.size,
    bounds.size == slots.size + 1
  proved require format.is_rising(misses), every line in misses { line < first }
  proved require every k in end - first..64 { not has_bit(unequal, k) }
  claim format.is_rising(misses) and every line in misses { line < end }
  claim every line in old misses { misses.has(line) }
  claim every line in first..end {
    not has_bit(unequal, line - first)
      or misses.has(line)
      or @has(line_of(text, bounds, line), slots[line])
  }

  var left = unequal
  spec var next = first
  while left != 0 {
    invariant every k in 0..64 {
      has_bit(left, k) == (first + k >= next and has_bit(unequal, k))
    }

    invariant format.is_rising(misses) and every line in misses { line < next }
    invariant every line in first..next {
      not has_bit(unequal, line - first)
        or misses.has(line)
        or @has(line_of(text, bounds, line), slots[line])
    }

    line = first + masks.first_set_bit(left)
    if @hashed.has_long(slots[line], line_at(text, bounds[line], bounds[line + 1])) {
      proof match_is_a_name(self, slots[line], line_of(text, bounds, line))
    } else {
      misses.push(line)
    }

    spec next = line + 1
    left = masks.clear_first_set_bit(left)
  }
}

// Works out the probes of the lines from `first` up to `end`.
simd fn probes_of(
  text: [u8],
  all_bounds: [Size],
  first: Size,
  end: Size,
  edit probes: [Key; batch_size],
) {
  require first <= end <= first + batch_size, end < all_bounds.size
  proved require are_lines(text, all_bounds)
  claim every line in first..end {
    is_probe(probes[line - first], line_of(text, all_bounds, line))
  }

  bounds = all_bounds[first..end + 1]
  for index in 0..bounds.size - 1 {
    start = bounds[index]
    bytes = text[start..start + key_size + 1]
    var size = bounds[index + 1] - start - 1
    if 0 < size <= key_size + 1 { size -= Int(bytes[size - 1] == '\r') }
    if 0 <= size <= key_size {
      probes[index] = key_at(bytes[..key_size], size)
    } else {
      probes[index] = probe_of(line_at(text, start, bounds[index + 1]))
    }
  }
}

simd fn Table.slots_for(
  self,
  probes: [Key; batch_size],
  count: Size,
  edit slots: [Slot; batch_size],
) {
  require count <= batch_size

  simd512.enable()
  var codes = [u64(0); batch_size]
  for row in 0..batch_size / 8 {
    var sums = [u64(0); 8]
    for word in 0..4 {
      var words = [u64(0); 8]
      for k in 0..8 { words[k] = probes[8 * row + k][word] }
      for k in 0..8 { sums[k] +%= product(words[k], word) }
    }

    for k in 0..8 { codes[8 * row + k] = scramble(sums[k]) }
  }

  (dimensions, pilots) = (@dimensions, @pilots[..])
  var buckets = [u64(0); batch_size], chosen = [u8(0); batch_size]
  for k in 0..batch_size { buckets[k] = dimensions.bucket(codes[k]) }
  for k, bucket in buckets[..count] { chosen[k] = pilots[bucket] }
  for k in 0..batch_size { slots[k] = dimensions.slot(codes[k], chosen[k]) }
}

// Returns a bit for each slot that doesn't hold its probe, and starts to fetch the next slots.
simd fn Table.compare(
  self,
  slots: [Slot],
  probes: [Key; batch_size],
  next: [Slot; batch_size],
) -> u64 {
  require slots.size <= batch_size
  claim every k in 0..64 {
    has_bit(result, k) == (k < slots.size and not @has_key(slots[k], probes[k]))
  }

  keys = @keys[..]
  var unequal: u64 = 0
  for k, slot in slots {
    keys.prefetch(next[k])
    if not are_equal(keys[slot], probes[k]) { unequal |= u64(1) << k }
  }

  unequal
}

fn Table.has_long(self, slot: Slot, name: [u8]) -> Bool {
  require slot < @keys.size
  claim never panics
  claim result == (name.size > key_size and @matches(slot, name))

  name.size > key_size and @long_name(slot) == name
}

// Returns none if the slot's key isn't a long name's.
fn Table.long_name(self, slot: Slot) -> [u8]? {
  require slot < @keys.size
  claim never panics
  claim if result is not none { @keys[slot][0] == 0 and @keys[slot][3] == 2 }

  key = @keys[slot]
  (start, size) = (try Size.of(key[1]), try Size.of(key[2]))
  if key != long_key(start, size) { return none }
  @long_names[slot / @dimensions.slots_per_shard].slice(start, start + size)
}

inline fn Table.slot_for(self, code: u64) -> Slot {
  claim never panics
  claim result < @keys.size

  @dimensions.slot(code, @pilots[@dimensions.bucket(code)])
}

inline fn Dimensions.slot(self, code: u64, pilot: u8) -> Slot {
  Slot(@bucket(code) / buckets_per_shard * @slots_per_shard + @spot(code, pilot))
}

// A tenth of the slots stay free, so that the last buckets still find room.
fn Dimensions.holding(count: Size) -> Dimensions {
  require count <= max_names

  buckets = count / names_per_bucket + 1
  slots_per_shard = min(buckets, buckets_per_shard) * names_per_bucket * 10 / 9
  Dimensions { buckets: u32(buckets), slots_per_shard: u32(slots_per_shard) }
}

fn Dimensions.shards(self) -> Size { Int(@buckets).ceil_div(buckets_per_shard) }

fn Dimensions.slots(self) -> Size { @shards() * @slots_per_shard }

inline fn Dimensions.bucket(self, code: u64) -> u64 { ((code >> 32) * @buckets) >> 32 }

// Where a pilot sends a hash, within its shard.
inline fn Dimensions.spot(self, code: u64, pilot: u8) -> u64 {
  claim result < @slots_per_shard

  mixed = ((code & 0xffff_ffff) ^ ((u64(pilot) * 0x2722_0a95) & 0xffff_ffff)) * 0x9e37_79b1
  ((mixed & 0xffff_ffff) * @slots_per_shard) >> 32
}

// Chooses one shard's pilots. Returns the id in each of its slots. Some ids may get none.
fn place(ids: [u32], hashes: [u64], dimensions: Dimensions, edit pilots: [u8]) -> List<u32?> {
  proved require ids.size <= max_names
  proved require every id in ids {
    id < hashes.size and dimensions.bucket(hashes[id]) % buckets_per_shard < pilots.size
  }

  claim never panics
  claim result.size == dimensions.slots_per_shard and are_below(result, hashes.size)

  var entries = ids.map(id => (hashes[id], id))
  entries.sort_by_int(entry => Int(dimensions.bucket(entry.0)))

  // The fullest buckets are the hardest to fit, so they go first.
  var buckets = entries.chunks_by(entry => dimensions.bucket(entry.0))
  buckets.sort_by_int(bucket => -bucket.size)

  var owners = List<u32?>.filled(dimensions.slots_per_shard, none)
  for bucket in buckets {
    prove bucket.size > 0 and every entry in bucket {
      entries.has(entry) and ids.has(entry.1) and entry.0 == hashes[entry.1]
    }

    if take_spots(bucket, dimensions, edit owners) is some(pilot) {
      pilots[dimensions.bucket(bucket[0].0) % buckets_per_shard] = pilot
    }
  }

  owners
}

spec fn are_below(owners: [u32?], count: Int) -> Bool {
  every owner in owners {
    if owner is some(id) { id < count }
  }
}

// Returns the first pilot that gives each of a bucket's names a free slot, and takes those slots.
fn take_spots(bucket: [(u64, u32)], dimensions: Dimensions, edit owners: [u32?]) -> u8? {
  proved require owners.size == dimensions.slots_per_shard
  claim never panics
  claim every spot, owner in owners {
    owner is none or owner == (old owners)[spot] or any entry in bucket { owner == entry.1 }
  }

  for number in 0..256 {
    pilot = u8(number)
    var clashes = 0
    for (code, _) in bucket {
      clashes += Int(owners[dimensions.spot(code, pilot)] is not none)
    }

    if clashes > 0 { continue }

    // The names may still clash with each other.
    var taken = 0
    for (code, id) in bucket {
      edit owner = owners[dimensions.spot(code, pilot)]
      if owner is not none { break }
      owner = id
      taken += 1
    }

    if taken == bucket.size { return pilot }
    for (code, _) in bucket[..taken] { owners[dimensions.spot(code, pilot)] = none }
  }

  none
}

fn stored_key(name: [u8], edit long_names: List<u8>) -> Key {
  if name.size <= key_size { return key_of(name) }
  long_names.extend(name)
  long_key(long_names.size - name.size, name.size)
}

const kept_bytes: List<Key> = List.filled_by(key_size + 1, size => {
  var mask = [u64(0); 4]
  for byte in 0..size { mask[byte / 8] |= u64(0xff) << (8 * (byte % 8)) }
  mask
})

// Returns the key of the first `size` bytes.
inline fn key_at(bytes: [u8], size: Size) -> Key {
  require bytes.size == key_size, size <= key_size
  claim is_key(result, bytes[..size])

  var key = [u64(0); 4]
  for k in 0..4 {
    key[k] = (bytes.load_le64(8 * k) ^ line_feeds) & kept_bytes[size][k]
  }

  prove every k in 0..4 { is_key_word(key[k], bytes[..size], k) } by { masked_word(bytes, size, k) }
  key
}

fn key_of(name: [u8]) -> Key {
  require name.size <= key_size
  claim is_key(result, name)

  var padded = [u8(0); key_size]
  padded[..name.size].copy_from(name)
  key_at(padded, name.size)
}

inline fn are_equal(a: Key, b: Key) -> Bool {
  claim result == (a == b)

  var difference: u64 = 0
  for k in 0..4 { difference |= a[k] ^ b[k] }
  difference == 0
}

// What's hashed to look up a name: its key if it's short, and otherwise a digest that's no key.
fn probe_of(name: [u8]) -> Key {
  claim never panics
  claim is_probe(result, name)

  if name.size <= key_size { return key_of(name) }

  // The last piece overlaps the one before it.
  var digest: u64 = 0
  for at in 0..name.size by key_size {
    piece = key_at(name[min(at, name.size - key_size)..][..key_size], key_size)
    digest = hash(piece) +% digest.rotate_left(29)
  }

  [0, digest, u64(name.size), 3]
}

const salts: Key = [
  0xa076_1d64_78bd_642f, 0xe703_7ed1_a0b4_28db, 0x8ebc_6af0_9c88_c6e3, 0x5899_65cc_7537_4cc3,
]

// This adds up the products of each word's halves, as UMAC does, since vectors can do that quickly.
inline fn hash(probe: Key) -> u64 {
  var sum: u64 = 0
  for word in 0..4 { sum +%= product(probe[word], word) }
  scramble(sum)
}

inline fn product(bits: u64, word: Int) -> u64 {
  salted = bits ^ salts[word]
  (salted & 0xffff_ffff) * (salted >> 32)
}

inline fn scramble(sum: u64) -> u64 {
  mixed = (sum ^ (sum >> 32)) *% 0x9e37_79b9_7f4a_7c15
  mixed ^ (mixed >> 32)
}
