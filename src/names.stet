// Finds a function by its name, usually with one cache miss and no unpredictable branch.
//
// The table is a perfect hash. A name's hash picks a bucket, and each bucket has a pilot: a number
// that was chosen so that mixing it into the hashes sends the bucket's names to free slots. A slot
// holds a short name itself. Traces are kept as slots, so a lookup never has to fetch an id.

import masks
import parallel

pub type Slot = u32

const names_per_bucket = 3

// A shard has its own slots, so that shards can be filled in parallel.
const buckets_per_shard = 2048

// A short name's key is its bytes, each XORed with a line feed, and then zeros. No line holds a
// line feed, so only a line that's empty has a key that begins with 0. The other keys all begin
// with 0.
type Key = [u64; 4]

const key_size = 32
const line_feeds: u64 = 0x0a0a_0a0a_0a0a_0a0a
const free_key: Key = [0, 0, 0, 1]

// The key of a longer name says where that is in its shard's `long_names`.
fn long_key(start: Size, size: Size) -> Key { [0, u64(start), u64(size), 2] }

// How many bytes have to follow the text that's passed to `find_lines`. They may be anything.
pub const margin = 64

// How many lines ahead of its comparison a slot is fetched.
const lead = 32

pub type Names {
  shape: Shape,
  pilots: List<u8>,
  keys: List<Key>,
  long_names: List<List<u8>>,

  // The few names whose bucket no pilot suits. Their slots come after the table's.
  strays: Map<List<u8>, Slot>,
}

data Shape { buckets: u32, slots_per_shard: u32 }

pub data Repeated {}

// Returns the table, and each name's slot. No name may be empty or hold a line feed.
pub fn index(count: Size, name: pure fn(Int) -> [u8]) -> (Names, List<Slot>) fails Repeated {
  shape = Shape.holding(count)
  hashes = parallel.filled_by(count, id => hash(name(id)))
  var ids = List.filled(shape.shards(), List<u32>())
  for id, code in hashes { ids[shape.bucket(code) / buckets_per_shard].push(u32(id)) }

  var keys = List.filled(shape.slots(), [u64(0); 4]), pilots = List.filled(shape.buckets, u8(0))
  var long_names = List.filled(ids.size, List<u8>()), unplaced = List.filled(ids.size, List<u32>())
  slots_per_shard = Int(shape.slots_per_shard)
  parallel.each_index(ids.size, shard => {
    (owners, left_over) =
      place(ids[shard], hashes, shape, edit pilots.chunk_up_to(shard, buckets_per_shard))
    unplaced[shard] = left_over
    edit shard_keys = keys.chunk(shard, slots_per_shard)
    edit shard_names = long_names[shard]
    for slot, owner in owners {
      shard_keys[slot] = if owner is some(id) {
        stored_key(name(id), edit shard_names)
      } else {
        free_key
      }
    }
  })

  var names = Names { shape, pilots, keys, long_names, strays: Map() }
  var slots = parallel.map(hashes, code => names.slot_for(code))

  // Two of the same name have the same hash, so no pilot can separate them.
  for id in unplaced.flatten() {
    if names.strays.has(name(id)) { fail Repeated {} }
    slots[id] = Slot(names.slot_count())
    names.strays[copy name(id)] = slots[id]
  }

  (names, slots)
}

pub fn Names.slot_count(self) -> Size { @keys.size + @strays.size }

pub fn Names.find(self, name: [u8]) -> Slot? {
  if name.is_empty() { return none }
  slot = @slot_for(hash(name))
  is_there = if name.size > key_size { @has_long(slot, name) } else { @keys[slot] == key_of(name) }
  if is_there { slot } else { @strays.get(name) }
}

// Looks up many lines at once, so that their cache misses overlap. Line i runs from bounds[i] to
// the LF or CR LF before bounds[i + 1]. It gets its slot in slots[i], or else i goes in `misses`.
// A stray is a miss too, so a caller has to try those again with `find`.
pub simd fn Names.find_lines(
  self,
  text: [u8],
  bounds: [Size],
  edit slots: [Slot],
  edit misses: List<Size>,
) {
  require bounds.size == slots.size + 1

  var wanted = [free_key; lead]
  for step in 0..slots.size + lead {
    if step >= lead {
      line = step - lead
      if not are_equal(@keys[slots[line]], wanted[step % lead])
          and not @has_long(slots[line], line_at(text, bounds[line], bounds[line + 1])) {
        misses.push(line)
      }
    }

    if step < slots.size {
      start = bounds[step]
      line = line_at(text, start, bounds[step + 1])
      var code: u64 = 0
      if line.size <= key_size {
        key = key_at(text[start..start + key_size], line.size)
        wanted[step % lead] = key
        code = mix(key)
      } else {
        wanted[step % lead] = [0; 4]
        code = hash(line)
      }

      slots[step] = @slot_for(code)
      @keys.prefetch(slots[step])
    }
  }
}

// Sets `bounds` to 0, and then the offset after each line feed in the first `size` bytes.
pub simd fn find_line_bounds(text: [u8], size: Size, edit bounds: List<Size>) {
  require size + margin <= text.size

  bounds.clear()
  bounds.push(0)
  for at in 0..size by 64 {
    var feeds = masks.bitmask_x64(k => text[at + k] == '\n')
    if size - at < 64 { feeds &= (u64(1) << (size - at)) - 1 }
    while feeds != 0 {
      bounds.push(at + masks.first_set_bit(feeds) + 1)
      feeds = masks.clear_first_set_bit(feeds)
    }
  }
}

inline fn line_at(text: [u8], start: Size, next: Size) -> [u8] {
  line = text[start..next - 1]
  line.strip_suffix("\r") else line
}

fn Names.has_long(self, slot: Slot, name: [u8]) -> Bool {
  key = @keys[slot]
  name.size > key_size
    and key == long_key(Size.of(key[1]) else 0, name.size)
    and @long_names[slot / @shape.slots_per_shard][Int(key[1])..][..name.size] == name
}

inline fn Names.slot_for(self, code: u64) -> Slot {
  bucket = @shape.bucket(code)
  Slot(bucket / buckets_per_shard * @shape.slots_per_shard + @shape.spot(code, @pilots[bucket]))
}

// A tenth of the slots stay free, so that the last buckets still find room.
fn Shape.holding(count: Size) -> Shape {
  buckets = count / names_per_bucket + 1
  slots_per_shard = min(buckets, buckets_per_shard) * names_per_bucket * 10 / 9
  Shape { buckets: u32(buckets), slots_per_shard: u32(slots_per_shard) }
}

fn Shape.shards(self) -> Size { Int(@buckets).ceil_div(buckets_per_shard) }

fn Shape.slots(self) -> Size { @shards() * @slots_per_shard }

inline fn Shape.bucket(self, code: u64) -> Size { Int(((code >> 32) * @buckets) >> 32) }

// Where a pilot sends a hash, within its shard.
inline fn Shape.spot(self, code: u64, pilot: u8) -> Size {
  mixed = (code ^ (u64(pilot) *% 0x517c_c1b7_2722_0a95)) *% 0x9e37_79b9_7f4a_7c15
  Int(((mixed >> 32) * @slots_per_shard) >> 32)
}

// Chooses one shard's pilots. Returns the id in each of its slots, and the ids that got none.
fn place(ids: [u32], hashes: [u64], shape: Shape, edit pilots: [u8]) -> (List<u32?>, List<u32>) {
  var entries = ids.map(id => (hashes[id], id))
  entries.sort_by_int(entry => shape.bucket(entry.0))

  // The fullest buckets are the hardest to fit, so they go first.
  var buckets = entries.chunks_by(entry => shape.bucket(entry.0))
  buckets.sort_by_int(bucket => -bucket.size)

  var owners = List<u32?>.filled(shape.slots_per_shard, none), left_over = List<u32>()
  for bucket in buckets {
    if take_spots(bucket, shape, edit owners) is some(pilot) {
      pilots[shape.bucket(bucket[0].0) % buckets_per_shard] = pilot
    } else {
      for (_, id) in bucket { left_over.push(id) }
    }
  }

  (owners, left_over)
}

// Returns the first pilot that gives each of a bucket's names a free slot, and takes those slots.
fn take_spots(bucket: [(u64, u32)], shape: Shape, edit owners: [u32?]) -> u8? {
  for number in 0..256 {
    pilot = u8(number)
    var clashes = 0
    for (code, _) in bucket { clashes += Int(owners[shape.spot(code, pilot)] is not none) }
    if clashes > 0 { continue }

    // The names may still clash with each other.
    var taken = 0
    for (code, id) in bucket {
      edit owner = owners[shape.spot(code, pilot)]
      if owner is not none { break }
      owner = id
      taken += 1
    }

    if taken == bucket.size { return pilot }
    for (code, _) in bucket[..taken] { owners[shape.spot(code, pilot)] = none }
  }

  none
}

fn stored_key(name: [u8], edit long_names: List<u8>) -> Key {
  if name.size <= key_size { return key_of(name) }
  long_names.extend(name)
  long_key(long_names.size - name.size, name.size)
}

const kept_bytes: List<Key> = List.filled_by(key_size + 1, size => {
  var mask = [u64(0); 4]
  for byte in 0..size { mask[byte / 8] |= u64(0xff) << (8 * (byte % 8)) }
  mask
})

// Returns the key of the first `size` bytes.
inline fn key_at(bytes: [u8], size: Size) -> Key {
  require bytes.size == key_size, size <= key_size

  var key = [u64(0); 4]
  for k in 0..4 {
    key[k] = (bytes.load_le64(8 * k) ^ line_feeds) & kept_bytes[size][k]
  }

  key
}

fn key_of(name: [u8]) -> Key {
  require name.size <= key_size

  var padded = [u8(0); key_size]
  padded[..name.size].copy_from(name)
  key_at(padded, name.size)
}

inline fn are_equal(a: Key, b: Key) -> Bool {
  var difference: u64 = 0
  for k in 0..4 { difference |= a[k] ^ b[k] }
  difference == 0
}

fn hash(name: [u8]) -> u64 {
  if name.size <= key_size { return mix(key_of(name)) }

  // The last piece overlaps the one before it.
  var code = u64(name.size)
  for at in 0..name.size by key_size {
    var key = key_at(name[min(at, name.size - key_size)..][..key_size], key_size)
    key[0] ^= code
    code = mix(key)
  }

  code
}

inline fn mix(key: Key) -> u64 {
  low = fold(key[0] ^ 0xa076_1d64_78bd_642f, key[1] ^ 0xe703_7ed1_a0b4_28db)
  high = fold(key[2] ^ 0x8ebc_6af0_9c88_c6e3, key[3] ^ 0x5899_65cc_7537_4cc3)
  low ^ high
}

inline fn fold(a: u64, b: u64) -> u64 { (a *% b) ^ a.mul_high(b) }
