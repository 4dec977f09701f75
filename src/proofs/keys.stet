// What a key holds, and why two names never have the same one.

part of names

// Whether this is the k-th word of a short name's key.
spec fn is_key_word(word: u64, name: [u8], k: Int) -> Bool {
  k >= 0 and every j in 0..8 {
    byte_of(word, j) == if 8 * k + j < name.size { name[8 * k + j] ^ '\n' } else { 0 }
  }
}

spec fn is_key(key: Key, name: [u8]) -> Bool {
  opaque
  name.size <= key_size and every k in 0..4 { is_key_word(key[k], name, k) }
}

spec fn is_probe(key: Key, name: [u8]) -> Bool {
  if name.size <= key_size { is_key(key, name) } else { key[0] == 0 and key[3] == 3 }
}

spec fn low_bytes(count: Int) -> u64 {
  if count <= 0 { 0 } else if count >= 8 { u64.max_value() } else { (u64(1) << (8 * count)) - 1 }
}

proof fn masked_word(bytes: [u8], size: Int, k: Int) {
  require bytes.size == key_size, 0 <= size <= key_size, 0 <= k < 4
  claim is_key_word((bytes.load_le64(8 * k) ^ line_feeds) & kept_bytes[size][k], bytes[..size], k)

  prove kept_bytes[size][k] == low_bytes(size - 8 * k)

  loaded_word_has_bytes(bytes, 8 * k)
  prove every j in 0..8 {
    byte_of((bytes.load_le64(8 * k) ^ line_feeds) & low_bytes(size - 8 * k), j)
      == if j < size - 8 * k { bytes[8 * k + j] ^ '\n' } else { 0 }
  } by {
    masked_byte(bytes.load_le64(8 * k), (size - 8 * k).clamp(0, 8), j)
  }
}

proof fn masked_byte(word: u64, count: Int, j: Int) {
  require 0 <= count <= 8, 0 <= j < 8
  claim byte_of((word ^ line_feeds) & low_bytes(count), j)
    == if j < count { byte_of(word, j) ^ '\n' } else { 0 } by bits
}

proof fn key_bytes(key: Key, name: [u8]) {
  require is_key(key, name)
  claim name.size <= key_size
  claim every at in 0..key_size {
    byte_of(key[at / 8], at % 8) == if at < name.size { name[at] ^ '\n' } else { 0 }
  }
}

proof fn one_name_a_key(key: Key, a: [u8], b: [u8]) {
  require is_key(key, a),
    is_key(key, b),
    every byte in a { byte != '\n' },
    every byte in b { byte != '\n' }
  claim a == b

  key_bytes(key, a)
  key_bytes(key, b)
  shorter = min(a.size, b.size)
  if shorter < key_size { prove byte_of(key[shorter / 8], shorter % 8) == 0 }
  prove a.size == b.size
  prove every at in 0..a.size { a[at] ^ '\n' == b[at] ^ '\n' and a[at] == b[at] }
}

// Only an empty line has a key that begins with 0, and that's all 0.
proof fn first_word(key: Key, name: [u8]) {
  require is_key(key, name), every byte in name { byte != '\n' }
  claim if name.is_empty() { key[0] == 0 and key[3] == 0 } else { key[0] != 0 }

  prove is_key_word(key[0], name, 0) and is_key_word(key[3], name, 3)
}
