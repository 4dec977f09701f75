// Why a line is found in the table only if it's a name, and then in that name's own slot.

part of names

spec fn Table.has_key(self, slot: Slot, key: Key) -> Bool {
  slot < @keys.size and @keys[slot] == key
}

// Whether the slot holds this name.
spec fn Table.matches(self, slot: Slot, name: [u8]) -> Bool {
  if slot >= @keys.size { return false }
  if name.size > key_size { @long_name(slot) == name } else { is_key(@keys[slot], name) }
}

// The only slot where `find` looks for a name.
spec fn Table.home(self, name: [u8]) -> Slot {
  opaque
  if name.size > Size.max_items() { 0 } else { @slot_for(hash(probe_of(name))) }
}

spec fn is_index(
  hashed: Table,
  strays: Map<List<u8>, Slot>,
  all: [List<u8>],
  slots: [Slot],
) -> Bool {
  opaque
  slots.size == all.size
    and are_distinct(all)
    and every j in 0..slots.size {
      every i in 0..j { slots[i] != slots[j] }
    }
    and every id, name in all {
      fits_a_line(name)
        and if slots[id] < hashed.keys.size {
          slots[id] == hashed.home(name) and hashed.matches(slots[id], name)
        } else {
          strays.get(name) == slots[id]
        }
    }
    and every slot, key in hashed.keys {
      key == free_key or any id in 0..slots.size { slots[id] == slot }
    }
    and every stray, slot in strays {
      any id in 0..all.size { all[id] == stray and slots[id] == slot }
    }
}

proof fn one_name_a_slot(hashed: Table, slot: Slot, a: [u8], b: [u8]) {
  claim if hashed.matches(slot, a)
      and hashed.matches(slot, b)
      and fits_a_line(a)
      and fits_a_line(b) {
    a == b
  }

  if hashed.matches(slot, a) and hashed.matches(slot, b) and fits_a_line(a) and fits_a_line(b) {
    if max(a.size, b.size) <= key_size { one_name_a_key(hashed.keys[slot], a, b) }
  }
}

proof fn match_is_a_name(known: Names, slot: Slot, name: [u8]) {
  require known.hashed.matches(slot, name), fits_a_line(name)
  claim known.has(name, slot)

  if name.size <= key_size { first_word(known.hashed.keys[slot], name) }
  if known.slots.find(slot) is some(id) { one_name_a_slot(known.hashed, slot, name, known.all[id]) }
}

proof fn equal_key_is_a_name(known: Names, slot: Slot, line: [u8]) {
  require slot < known.hashed.keys.size,
    is_probe(known.hashed.keys[slot], line),
    every byte in line { byte != '\n' }
  claim known.has(line, slot)

  key = known.hashed.keys[slot]
  if known.slots.find(slot) is some(id) {
    if known.all[id].size <= key_size { first_word(key, known.all[id]) }
    match_is_a_name(known, slot, line)
  }
}

proof fn freeing_makes_an_index(
  before: Table,
  after: Table,
  is_taken: [Bool],
  strays: Map<List<u8>, Slot>,
  all: [List<u8>],
  found: [Slot?],
  slots: [Slot],
) {
  require after.dimensions == before.dimensions,
    after.pilots == before.pilots,
    after.long_names == before.long_names
  require is_taken.size == before.keys.size,
    slots.size == all.size,
    found.size == all.size,
    are_distinct(all)
  require every slot, taken in is_taken {
    after.keys[slot] == if taken { before.keys[slot] } else { free_key }
  }

  require every j in 0..slots.size {
    every i in 0..j { slots[i] != slots[j] }
  }

  require every id, name in all {
    fits_a_line(name)
      and if found[id] is some(slot) {
        slots[id] == slot
          and slot == before.home(name)
          and before.matches(slot, name)
          and is_taken[slot]
      } else {
        strays.get(name) == slots[id] and slots[id] >= before.keys.size
      }
  }

  require every slot, taken in is_taken {
    not taken or any id in 0..slots.size { slots[id] == slot }
  }

  require every stray, slot in strays {
    any id in 0..all.size { all[id] == stray and slots[id] == slot }
  }

  claim is_index(after, strays, all, slots)
}
