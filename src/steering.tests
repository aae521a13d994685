import ./meadow { Meadow, Singer }

const row = Row { count: 8, spacing: 0.1 }

// Hears one pulse of a chirp.
fn listen_to(place: Point) -> Listener {
  scene = Meadow {
    singers: [Singer { position: place, song: :chirps(4500.0, 0.0, 0.3) }],
    noise: 0.02,
  }

  Listener.new(scene.record(row, 48_000, 900, 1), row)
}

// The row and the map are small here, to keep the tests quick. test/accuracy.sh tries the real
// ones.
fn peak_for(place: Point) -> Point {
  grid = Grid.covering(0.4, 0.44, 0.02)
  grid.point(listen_to(place).map(grid).peak())
}

test "a lone chirp on one of the map's positions peaks there" {
  place = each(Point { x: -0.12, y: 0.24 }, Point { x: 0.08, y: 0.34 })
  expect peak_for(place).distance_to(place) < 0.001
}

// The peak slides along the chirp's bearing, to a position that the bearing passes through.
test "a lone chirp between positions peaks within two steps" {
  place = each(Point { x: -0.13, y: 0.25 }, Point { x: 0.087, y: 0.331 })
  expect peak_for(place).distance_to(place) < 0.04
}

test "both methods make the same map" {
  listener = listen_to(Point { x: 0.1, y: 0.3 })
  grid = Grid.covering(2.0, 2.0, 0.5)
  expect listener.map(grid, :vector) == listener.map(grid, :plain)
}

test "a quiet recording is scaled up to fill the sum, and silence stays silent" {
  pair = Row { count: 2, spacing: 1.0 }
  quiet = Recording { rate: 8000, frames: 2, channels: [[0.003, 0.0], [-0.001, -0.003]] }
  expect Listener.new(quiet, pair).tracks.channels == [[16_383, 0], [-5461, -16_383]]

  silent = Recording { rate: 8000, frames: 1, channels: [[0.0], [0.0]] }
  expect Listener.new(silent, pair).tracks.channels == [[0], [0]]
}

test "the first of equal energies is the peak" {
  expect EnergyMap {
    grid: Grid.covering(1.0, 2.0, 1.0),
    energies: [1, 7, 7, 3],
    unaligned: 1,
  }.peak() == 1
}

test "contrast is about 1 for noise, and near the number of microphones for a singer" {
  grid = Grid.covering(0.001, 0.5, 0.5)
  expect 7.0 < listen_to(grid.point(0)).map(grid).contrast(0) <= 8.0

  noise = Meadow { singers: [], noise: 1.0 }.record(row, 8000, 8000, 1)
  expect Listener.new(noise, row).map(grid).contrast(0).is_near(1.0, 0.25)
}
