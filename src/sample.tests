import ./plain/traces

test "a sample's traces fit its image" {
  function_count = each(1, 2, 700)
  sample = make(function_count, 10, 1)
  launches = traces.parse(sample.traces, sample.program.functions)
  expect sample.program.functions.size == function_count
  expect launches.size == 10 and launches[8].name == "home-2" and launches[8].weight == 40
}

test "the seed decides the sample" {
  expect make(50, 2, 1) == make(50, 2, 1)
  expect make(50, 2, 1) != make(50, 2, 2)
}
