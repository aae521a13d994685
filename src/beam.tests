test "energies, worked by hand" {
  tracks = Tracks { channels: [[1, 2, 0], [0, 1, 2]], frames: 3 }

  // The sums are 1 3 2, then 0 2 4 0, and then 1 2 1 2.
  expect plain_energies(tracks, [[0, 0], [1, 0], [0, 1]]) == [14, 20, 10]
}

test "channels that don't overlap add their own energies" {
  tracks = Tracks { channels: [[3, -4], [5, 12]], frames: 2 }
  expect plain_energies(tracks, [[0, 2], [700, 0]]) == [25 + 169, 25 + 169]
}

test "an empty clip has no energy" {
  expect plain_energies(Tracks { channels: [[], []], frames: 0 }, [[0, 0], [3, 0]]) == [0, 0]
}
