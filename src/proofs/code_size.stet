// The code is the same size in any order, which is why the data never moves.

part of image

spec fn total_size(functions: [Function], ids: [Id]) -> Int {
  ids.sum(id => if functions.get(id) is some(function) { function.end - function.start } else { 0 })
}

// Functions that are packed end at the sum of their sizes.
proof fn packed_size(functions: [Function], order: [Id], end: Int, count: Int) {
  require is_packed(functions, order, end), 0 <= count <= order.size
  claim end_of_first(count, functions, order) == code_start + total_size(functions, order[..count])

  if count > 0 { packed_size(functions, order, end, count - 1) }
}

proof fn same_total_size(functions: [Function], a: [Id], b: [Id]) {
  require id_lists.has_each_once(a, functions.size), id_lists.has_each_once(b, functions.size)
  claim total_size(functions, a) == total_size(functions, b)

  prove is_permutation(a, b)
}
