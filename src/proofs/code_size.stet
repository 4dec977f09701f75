// The code is the same size in any order, which is why the data never moves.

part of image

spec fn total_size(functions: [Function], ids: [Id]) -> Int {
  ids.sum(id => if functions.get(id) is some(function) { function.end - function.start } else { 0 })
}

// Functions that are packed end at the sum of their sizes.
proof fn packed_size(functions: [Function], order: [Id], end: Int, count: Int) {
  require is_packed(functions, order, end), 0 <= count <= order.size
  claim end_of_first(count, functions, order) == code_start + total_size(functions, order[..count])

  if count > 0 { packed_size(functions, order, end, count - 1) }
}

proof fn same_total_size(functions: [Function], a: [Id], b: [Id]) {
  require has_each_once(a, functions.size), has_each_once(b, functions.size)
  claim total_size(functions, a) == total_size(functions, b)

  prove is_permutation(a, b)
}

// A list that has every id below `count`, no other and none twice, has that many.
pub proof fn as_many(order: [Id], count: Int) {
  require count >= 0, are_different(order), every id in order { id < count }
  require every id in 0..count {
    any k in 0..order.size { order[k] == id }
  }

  claim has_each_once(order, count)

  pigeonhole_in_range(order, id => Int(id), 0, count)
  places = range_list(0, count).map(id => order.find_where(other => other == id) else 0)
  pigeonhole_in_range(places, place => place, 0, order.size)
}
