test "a noise stands out anywhere along the row" {
  index = each(0..4)
  var noises = List.filled(4, 1.0)
  noises[index] = 9.0
  expect standing_out(noises, 1) == [index]
  noises[index] = 8.0
  expect standing_out(noises, 1) == []
}

test "a sound that fades gradually along the row doesn't" {
  expect standing_out([1.0, 1.0, 1.0, 1.0, 1.0, 1.0, 5.0, 25.0], 2) == []
}

test "a microphone doesn't stand out for being beside a dead one" {
  expect standing_out([1.0, 0.0, 1.5, 1.0], 1) == []
}

test "no more stand out than may, and never a silent one" (levels: List<u8>, most: u8) {
  noises = levels.map(level => F64(Int(level).pow(4))) + [0.0]
  found = standing_out(noises, most % noises.size)
  expect found.size <= most % noises.size and found.all(index => noises[index] > 0.0)
}
