// The parts of a section add up to the same size in any order.

part of relinking

pub spec fn size_in(starts: [Int], id: Int) -> Int {
  if 0 <= id < starts.size - 1 { starts[id + 1] - starts[id] } else { 0 }
}

// Where the part at a position begins, when they're packed in this order.
pub spec fn moved_start(starts: [Int], order: [Id], position: Int) -> Int {
  opaque
  if starts.is_empty() or not 0 <= position <= order.size { return 0 }
  starts[0] + order[..position].sum(id => size_in(starts, id))
}

pub spec fn moved_starts(starts: [Int], order: [Id]) -> List<Int> {
  claim result.size == starts.size
    and every k in 0..starts.size { result[k] == moved_start(starts, order, k) }

  range_list(0, starts.size).map(k => moved_start(starts, order, k))
}

pub proof fn packed_in_order(starts: [Int], order: [Id]) {
  require id_lists.has_each_once(order, starts.size - 1)
  claim moved_start(starts, order, 0) == starts[0]
  claim every position, id in order {
    moved_start(starts, order, position + 1)
      == moved_start(starts, order, position) + starts[id + 1] - starts[id]
  }

  claim moved_start(starts, order, order.size) == starts[order.size]

  ids = order.map(id => Int(id))
  each_once(ids, order.size)
  prove every n in 0..order.size + 1 {
    range_list(0, n).sum(id => size_in(starts, id)) == starts[n] - starts[0]
  }

  prove ids.sum(id => size_in(starts, id)) == starts[order.size] - starts[0]
}

proof fn each_once(ids: [Int], count: Int) {
  require ids.size == count, every id in ids { 0 <= id < count }
  require every id in 0..count {
    any k in 0..count { ids[k] == id }
  }

  require every j in 0..count {
    every k in 0..j { ids[k] != ids[j] }
  }

  claim is_permutation(ids, range_list(0, count))

  all = range_list(0, count)
  prove every id in 0..count { all[id] == id and all.count_of(id) == 1 }
}
