// Finds a function by its name, usually with one cache miss and no unpredictable branch.
//
// The table is a perfect hash. A name's hash picks a bucket, and each bucket has a pilot: a number
// that was chosen so that mixing it into the hashes sends the bucket's names to free slots. A slot
// holds a short name itself. Traces are kept as slots, so a lookup never has to fetch an id.

import masks
import parallel
import cpu/simd512

pub type Slot = u32

const names_per_bucket = 3

// A shard has its own slots, so that shards can be filled in parallel.
const buckets_per_shard = 2048

// A short name's key is its bytes, each XORed with a line feed, and then zeros. No line holds a
// line feed, so only a line that's empty has a key that begins with 0. The other keys all begin
// with 0.
type Key = [u64; 4]

const key_size = 32
const line_feeds: u64 = 0x0a0a_0a0a_0a0a_0a0a
const free_key: Key = [0, 0, 0, 1]

// The key of a longer name says where that is in its shard's `long_names`.
fn long_key(start: Size, size: Size) -> Key { [0, u64(start), u64(size), 2] }

// How many bytes have to follow the text that's passed to `find_lines`. They may be anything.
pub const margin = 64

// Lines are hashed this many at a time, in vectors.
const batch_size = 64

pub type Names {
  shape: Shape,
  pilots: List<u8>,
  keys: List<Key>,
  long_names: List<List<u8>>,

  // The few names whose bucket no pilot suits. Their slots come after the table's.
  strays: Map<List<u8>, Slot>,
}

data Shape { buckets: u32, slots_per_shard: u32 }

pub data Repeated {}

// Returns the table, and each name's slot. No name may be empty or hold a line feed.
pub fn index(count: Size, name: pure fn(Int) -> [u8]) -> (Names, List<Slot>) fails Repeated {
  claim if succeeds { result.1.size == count }

  shape = Shape.holding(count)
  hashes = parallel.filled_by(count, id => hash(probe_of(name(id))))
  var ids = List.filled(shape.shards(), List<u32>())
  for id, code in hashes { ids[shape.bucket(code) / buckets_per_shard].push(u32(id)) }

  var keys = List.filled(shape.slots(), [u64(0); 4]), pilots = List.filled(shape.buckets, u8(0))
  var long_names = List.filled(ids.size, List<u8>()), unplaced = List.filled(ids.size, List<u32>())
  slots_per_shard = Int(shape.slots_per_shard)
  parallel.each_index(ids.size, shard => {
    (owners, left_over) =
      place(ids[shard], hashes, shape, edit pilots.chunk_up_to(shard, buckets_per_shard))
    unplaced[shard] = left_over
    edit shard_keys = keys.chunk(shard, slots_per_shard)
    edit shard_names = long_names[shard]
    for slot, owner in owners {
      shard_keys[slot] = if owner is some(id) {
        stored_key(name(id), edit shard_names)
      } else {
        free_key
      }
    }
  })

  var names = Names { shape, pilots, keys, long_names, strays: Map() }
  var slots = parallel.map(hashes, code => names.slot_for(code))

  // Two of the same name have the same hash, so no pilot can separate them.
  for id in unplaced.flatten() {
    if names.strays.has(name(id)) { fail Repeated {} }
    slots[id] = Slot(names.slot_count())
    names.strays[copy name(id)] = slots[id]
  }

  (names, slots)
}

pub fn Names.slot_count(self) -> Size { @keys.size + @strays.size }

pub fn Names.find(self, name: [u8]) -> Slot? {
  if name.is_empty() { return none }
  probe = probe_of(name)
  slot = @slot_for(hash(probe))
  is_there = if name.size > key_size { @has_long(slot, name) } else { @keys[slot] == probe }
  if is_there { slot } else { @strays.get(name) }
}

// Looks up many lines at once, so that their cache misses overlap. Line i runs from bounds[i] to
// the LF or CR LF before bounds[i + 1]. It gets its slot in slots[i], or else i goes in `misses`.
// A stray is a miss too, so a caller has to try those again with `find`.
pub simd fn Names.find_lines(
  self,
  text: [u8],
  bounds: [Size],
  edit slots: [Slot],
  edit misses: List<Size>,
) {
  require bounds.size == slots.size + 1

  // A batch's slots are fetched as the batch before it is compared with its own.
  var wanted = [[free_key; batch_size]; 2], fetched = [Slot(0); batch_size]
  for batch in 0..=slots.size.ceil_div(batch_size) {
    first = min(batch * batch_size, slots.size)
    end = min(first + batch_size, slots.size)
    probes_of(text, bounds[first..end + 1], edit wanted[batch % 2])
    @slots_for(wanted[batch % 2], end - first, edit fetched)
    slots[first..end].copy_from(fetched[..end - first])

    earlier = max(batch - 1, 0) * batch_size
    var unequal = @compare(slots[earlier..first], wanted[1 - batch % 2], fetched)
    while unequal != 0 {
      line = earlier + masks.first_set_bit(unequal)
      if not @has_long(slots[line], line_at(text, bounds[line], bounds[line + 1])) {
        misses.push(line)
      }

      unequal = masks.clear_first_set_bit(unequal)
    }
  }
}

simd fn probes_of(text: [u8], bounds: [Size], edit probes: [Key; batch_size]) {
  require 1 <= bounds.size <= batch_size + 1

  for index in 0..bounds.size - 1 {
    start = bounds[index]
    bytes = text[start..start + key_size + 1]
    var size = bounds[index + 1] - start - 1
    if 0 < size <= key_size + 1 { size -= Int(bytes[size - 1] == '\r') }
    if 0 <= size <= key_size {
      probes[index] = key_at(bytes[..key_size], size)
    } else {
      probes[index] = probe_of(line_at(text, start, bounds[index + 1]))
    }
  }
}

simd fn Names.slots_for(
  self,
  probes: [Key; batch_size],
  count: Size,
  edit slots: [Slot; batch_size],
) {
  require count <= batch_size

  simd512.enable()
  var codes = [u64(0); batch_size]
  for row in 0..batch_size / 8 {
    var sums = [u64(0); 8]
    for word in 0..4 {
      var words = [u64(0); 8]
      for k in 0..8 { words[k] = probes[8 * row + k][word] }
      for k in 0..8 { sums[k] +%= product(words[k], word) }
    }

    for k in 0..8 { codes[8 * row + k] = scramble(sums[k]) }
  }

  (shape, pilots) = (@shape, @pilots[..])
  var buckets = [u64(0); batch_size], chosen = [u8(0); batch_size]
  for k in 0..batch_size { buckets[k] = shape.bucket(codes[k]) }
  for k, bucket in buckets[..count] { chosen[k] = pilots[bucket] }
  for k in 0..batch_size { slots[k] = shape.slot(codes[k], chosen[k]) }
}

// Returns a bit for each slot that doesn't hold its probe, and starts to fetch the next slots.
simd fn Names.compare(
  self,
  slots: [Slot],
  probes: [Key; batch_size],
  next: [Slot; batch_size],
) -> u64 {
  require slots.size <= batch_size

  keys = @keys[..]
  var unequal: u64 = 0
  for k, slot in slots {
    keys.prefetch(next[k])
    if not are_equal(keys[slot], probes[k]) { unequal |= u64(1) << k }
  }

  unequal
}

// Sets `bounds` to 0, and then the offset after each line feed in the first `size` bytes.
pub simd fn find_line_bounds(text: [u8], size: Size, edit bounds: List<Size>) {
  require size + margin <= text.size

  bounds.clear()
  bounds.push(0)
  for at in 0..size by 64 {
    var feeds = masks.bitmask_x64(k => text[at + k] == '\n')
    if size - at < 64 { feeds &= (u64(1) << (size - at)) - 1 }
    while feeds != 0 {
      bounds.push(at + masks.first_set_bit(feeds) + 1)
      feeds = masks.clear_first_set_bit(feeds)
    }
  }
}

inline fn line_at(text: [u8], start: Size, next: Size) -> [u8] {
  line = text[start..next - 1]
  line.strip_suffix("\r") else line
}

fn Names.has_long(self, slot: Slot, name: [u8]) -> Bool {
  key = @keys[slot]
  name.size > key_size
    and key == long_key(Size.of(key[1]) else 0, name.size)
    and @long_names[slot / @shape.slots_per_shard][Int(key[1])..][..name.size] == name
}

inline fn Names.slot_for(self, code: u64) -> Slot {
  @shape.slot(code, @pilots[@shape.bucket(code)])
}

inline fn Shape.slot(self, code: u64, pilot: u8) -> Slot {
  Slot(@bucket(code) / buckets_per_shard * @slots_per_shard + @spot(code, pilot))
}

// A tenth of the slots stay free, so that the last buckets still find room.
fn Shape.holding(count: Size) -> Shape {
  buckets = count / names_per_bucket + 1
  slots_per_shard = min(buckets, buckets_per_shard) * names_per_bucket * 10 / 9
  Shape { buckets: u32(buckets), slots_per_shard: u32(slots_per_shard) }
}

fn Shape.shards(self) -> Size { Int(@buckets).ceil_div(buckets_per_shard) }

fn Shape.slots(self) -> Size { @shards() * @slots_per_shard }

inline fn Shape.bucket(self, code: u64) -> u64 { ((code >> 32) * @buckets) >> 32 }

// Where a pilot sends a hash, within its shard.
inline fn Shape.spot(self, code: u64, pilot: u8) -> u64 {
  mixed = ((code & 0xffff_ffff) ^ ((u64(pilot) * 0x2722_0a95) & 0xffff_ffff)) * 0x9e37_79b1
  ((mixed & 0xffff_ffff) * @slots_per_shard) >> 32
}

// Chooses one shard's pilots. Returns the id in each of its slots, and the ids that got none.
fn place(ids: [u32], hashes: [u64], shape: Shape, edit pilots: [u8]) -> (List<u32?>, List<u32>) {
  var entries = ids.map(id => (hashes[id], id))
  entries.sort_by_int(entry => Int(shape.bucket(entry.0)))

  // The fullest buckets are the hardest to fit, so they go first.
  var buckets = entries.chunks_by(entry => shape.bucket(entry.0))
  buckets.sort_by_int(bucket => -bucket.size)

  var owners = List<u32?>.filled(shape.slots_per_shard, none), left_over = List<u32>()
  for bucket in buckets {
    if take_spots(bucket, shape, edit owners) is some(pilot) {
      pilots[shape.bucket(bucket[0].0) % buckets_per_shard] = pilot
    } else {
      for (_, id) in bucket { left_over.push(id) }
    }
  }

  (owners, left_over)
}

// Returns the first pilot that gives each of a bucket's names a free slot, and takes those slots.
fn take_spots(bucket: [(u64, u32)], shape: Shape, edit owners: [u32?]) -> u8? {
  for number in 0..256 {
    pilot = u8(number)
    var clashes = 0
    for (code, _) in bucket { clashes += Int(owners[shape.spot(code, pilot)] is not none) }
    if clashes > 0 { continue }

    // The names may still clash with each other.
    var taken = 0
    for (code, id) in bucket {
      edit owner = owners[shape.spot(code, pilot)]
      if owner is not none { break }
      owner = id
      taken += 1
    }

    if taken == bucket.size { return pilot }
    for (code, _) in bucket[..taken] { owners[shape.spot(code, pilot)] = none }
  }

  none
}

fn stored_key(name: [u8], edit long_names: List<u8>) -> Key {
  if name.size <= key_size { return key_of(name) }
  long_names.extend(name)
  long_key(long_names.size - name.size, name.size)
}

const kept_bytes: List<Key> = List.filled_by(key_size + 1, size => {
  var mask = [u64(0); 4]
  for byte in 0..size { mask[byte / 8] |= u64(0xff) << (8 * (byte % 8)) }
  mask
})

// Returns the key of the first `size` bytes.
inline fn key_at(bytes: [u8], size: Size) -> Key {
  require bytes.size == key_size, size <= key_size

  var key = [u64(0); 4]
  for k in 0..4 {
    key[k] = (bytes.load_le64(8 * k) ^ line_feeds) & kept_bytes[size][k]
  }

  key
}

fn key_of(name: [u8]) -> Key {
  require name.size <= key_size

  var padded = [u8(0); key_size]
  padded[..name.size].copy_from(name)
  key_at(padded, name.size)
}

inline fn are_equal(a: Key, b: Key) -> Bool {
  var difference: u64 = 0
  for k in 0..4 { difference |= a[k] ^ b[k] }
  difference == 0
}

// What's hashed to look up a name: its key if it's short, and otherwise a digest that's no key.
fn probe_of(name: [u8]) -> Key {
  if name.size <= key_size { return key_of(name) }

  // The last piece overlaps the one before it.
  var digest: u64 = 0
  for at in 0..name.size by key_size {
    piece = key_at(name[min(at, name.size - key_size)..][..key_size], key_size)
    digest = hash(piece) +% digest.rotate_left(29)
  }

  [0, digest, u64(name.size), 3]
}

const salts: Key = [
  0xa076_1d64_78bd_642f, 0xe703_7ed1_a0b4_28db, 0x8ebc_6af0_9c88_c6e3, 0x5899_65cc_7537_4cc3,
]

// This adds up the products of each word's halves, as UMAC does, since vectors can do that quickly.
inline fn hash(probe: Key) -> u64 {
  var sum: u64 = 0
  for word in 0..4 { sum +%= product(probe[word], word) }
  scramble(sum)
}

inline fn product(bits: u64, word: Int) -> u64 {
  salted = bits ^ salts[word]
  (salted & 0xffff_ffff) * (salted >> 32)
}

inline fn scramble(sum: u64) -> u64 {
  mixed = (sum ^ (sum >> 32)) *% 0x9e37_79b9_7f4a_7c15
  mixed ^ (mixed >> 32)
}
