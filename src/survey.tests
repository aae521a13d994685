import ./geometry { Grid }
import ./meadow { Meadow, tone_at }
import ./recording { Recording }
import ./subtraction { without_singers }

fn expect_same_as_map(recording: Recording, row: Row, grid: Grid) {
  map = Listener.new(recording, row).map(grid, :plain)
  (energy, contrast) = (map.energies[map.peak()], map.contrast(map.peak()))
  whole = without_singers(recording, row, [])
  expect whole.loudness().energy.is_near(recording.energy(), 1e-9)

  // These limits are too close to call by estimates, which exist only once a peak has been sought.
  least = map.energies.min() else panic("a grid has a position")
  var survey = Survey.new(whole, row, whole.loudness())
  for _ in 0..2 {
    expect survey.first_below(grid.points(), F64(least)) is none
    expect survey.first_below(grid.points(), F64(least + 1)) == map.energies.find(least)
    expect survey.first_below(grid.points(), F64(energy))
      == map.energies.find_where(other => other < energy)
    expect survey.peak(grid.points(), contrast) == Peak { position: grid.point(map.peak()), energy }
  }

  expect survey.peak(grid.points(), contrast + 1e-9) is none
}

test "a survey answers as the whole map does" (seed: Int, frames: u16) {
  row = Row { count: 3, spacing: 0.1 }
  recording = Meadow { singers: [], noise: 1.0 }.record(row, 48_000, frames % 5000, seed)
  expect_same_as_map(recording, row, Grid.covering(1.0, 1.0, 0.25))
}

// In silence, every position is tied.
test "it does if many positions are tied" {
  row = Row { count: 2, spacing: 0.1 }
  singers = List.filled(each(0, 1), tone_at(Point { x: 0.0, y: 1.0 }))
  recording = Meadow { singers, noise: 0.0 }.record(row, 48_000, 100, 1)
  expect_same_as_map(recording, row, Grid.covering(1.0, 1.0, 0.04))
}

test "it does if the row is too long to correlate" {
  row = Row { count: 3, spacing: 40.0 }
  expect not correlation.is_affordable(row.count, 300, row.longest_delay(48_000))
  recording = Meadow { singers: [], noise: 1.0 }.record(row, 48_000, 300, 1)
  expect_same_as_map(recording, row, Grid.covering(1.0, 1.0, 0.5))
}

// Real estimates are so good that they never come near their bounds.
test "the peak is found even if every estimate is as wrong as it may be" (seed: Int, slack: u8) {
  (row, grid) = (Row { count: 3, spacing: 0.1 }, Grid.covering(1.0, 1.0, 0.25))
  recording = Meadow { singers: [], noise: 1.0 }.record(row, 48_000, 200, seed)
  map = Listener.new(recording, row).map(grid, :plain)
  best = map.energies[map.peak()]

  // The peak's estimate is too low, and all of the others are too high.
  width = F64(best) * F64(slack) / 256.0
  estimates = map.energies.map(energy => if energy == best {
    Bounds { least: F64(energy) - width, most: F64(energy) }
  } else {
    Bounds { least: F64(energy), most: F64(energy) + width }
  })

  whole = without_singers(recording, row, [])
  survey = Survey.new(whole, row, whole.loudness())
  expect survey.peak_within(grid.points(), estimates, map.unaligned, map.contrast(map.peak()))
    == Peak { position: grid.point(map.peak()), energy: best }
}
