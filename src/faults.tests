// Each channel has this many samples of 1, which is its energy.
fn with_energies(energies: [Int]) -> Recording {
  channels = energies.map(energy => List.filled_by(1001, frame => if frame < energy {
    F32(1)
  } else {
    F32(0)
  }))

  Recording { rate: 8000, frames: 1001, channels }
}

test "it takes three others, each with over 1,000 times the energy" {
  expect silent_in(with_energies([1001, 1, 1001, 1001, 2])) == [1]
  expect silent_in(with_energies([1001, 1, 1001, 1000])) == []
  expect silent_in(with_energies([0, 1001, 1001, 0])) == []
  expect silent_in(with_energies([0, 0, 0, 0])) == []
}

test "a microphone that's left out isn't silent too" {
  expect Faults.new(with_energies([0, 0, 9, 9, 9, 0]), [5, 0])
    == Faults { muted: [0, 5], silent: [1] }
}
