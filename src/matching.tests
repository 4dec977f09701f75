import ./apps { Function, Instruction, function }

fn matched(old_app: [Function], new_app: [Function]) -> Matching {
  Matching.of(apps.build_of(old_app), apps.build_of(new_app))
}

test "a function whose name is in both is kept, even if another has its old shape" {
  found = matched(
    [function("main", [:plain(8)])],
    [function("twin", [:plain(8)]), function("main", [:plain(12), :plain(16)])],
  )

  expect found == Matching { fates: [:kept(1)], is_added: [true, false] }
}

test "a function is renamed if its references are of the same kinds, wherever they lead" {
  found = matched(
    [
      function("main"),
      function("a", [:call("a", 0), :plain(8), :branch("a", 4), :address("a", 0)]),
    ],
    [
      function("b", [:call("main", 0), :plain(8), :branch("main", 0), :address("b", 8)]),
      function("main"),
    ],
  )

  expect found == Matching { fates: [:kept(1), :renamed(0)], is_added: [false, false] }
}

test "another size, plain instruction or kind of reference makes another shape" {
  body = each<List<Instruction>>(
    [:call("b", 0), :plain(8), :plain(0)],
    [:call("b", 0)],
    [:call("b", 0), :plain(12)],
    [:branch("b", 0), :plain(8)],
    [:address("b", 0), :plain(8)],
    [:plain(0), :plain(8)],
    [:plain(8), :call("b", 0)],
  )

  expect matched([function("a", [:call("a", 0), :plain(8)])], [function("b", body)])
    == Matching { fates: [:gone], is_added: [true] }
}

test "nothing is renamed if either build has several functions with the shape" {
  (old_count, new_count) = each((2, 1), (1, 2), (2, 2), (3, 1), (1, 3))
  found = matched(
    List.filled_by(old_count, id => function("a{id}")),
    List.filled_by(new_count, id => function("b{id}")),
  )

  expect found.fates.all(fate => fate is :gone) and found.is_added.all(is_added => is_added)
}

test "a kept function with the same shape doesn't stop a renaming" {
  expect matched([function("a"), function("same")], [function("same"), function("b")])
    == Matching { fates: [:renamed(1), :kept(0)], is_added: [false, false] }
}
