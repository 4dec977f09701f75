import /src/image { Parts, Symbol }

// With pages of 8 bytes, each page holds two of the four functions.
fn order_kept(proposed: [Id], weights: [Int; 2]) -> List<Id> {
  symbols = List.filled_by(4, id => Symbol { name: "f{id}", size: 4 })
  program = Image(Parts { entry: 24, code: [0, 0, 0, 0], symbols })
  launches = [
    Trace { name: "a", weight: weights[0], functions: [0, 1] },
    Trace { name: "b", weight: weights[1], functions: [0, 2] },
  ]

  adopt_if_better(program, proposed, launches, 8).program.order
}

test order_kept {
  [0, 2, 1, 3], [2, 3] => [0, 2, 1, 3]  // One trace gains more than the other loses.
  [0, 2, 1, 3], [3, 3] => [0, 1, 2, 3]  // A tie.
  [0, 2, 1, 3], [3, 2] => [0, 1, 2, 3]
  [0, 2, 1, 3], [0, 0] => [0, 1, 2, 3]
  [0, 3, 1, 2], [1, 1] => [0, 1, 2, 3]
}
