fn between(least: F64, most: F64) -> Bounds { Bounds { least, most } }

test "a shortlist has the positions that could tie with the surest, and no others" {
  bounds = [between(0.0, 7.9), between(0.0, 8.0), between(8.0, 9.0), between(7.0, 20.0)]
  expect shortlist(bounds) == [1, 2, 3]
}

test "a limit is too close to call only if the energy could be on either side" {
  answers = [1.0, 1.5, 2.0, 2.5].map(limit => between(1.0, 2.0).is_below(limit))
  expect answers == [false, none, none, true]
}
