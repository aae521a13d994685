import ./geometry { Grid }
import ./meadow { Meadow, Singer }
import ./plain
import ./steering { Listener }
import ./subtraction { without_singers }

const row = Row { count: 8, spacing: 0.1 }
const grid = Grid { columns: 11, lines: 6, step: 0.06 }

// Returns the map's own peak, and the one that's taken for the first singer.
fn peaks_for(place: Point) -> (Point, Point) {
  singers = [Singer { position: place, song: :chirps(4500.0, 0.0, 0.3) }]
  recording = Meadow { singers, noise: 0.0 }.record(row, 48_000, 600, 1)
  listener = Listener.new(recording, row)
  map = listener.map(grid)
  whole = without_singers(recording, row, [])
  peak = strongest(map, row, Survey.new(whole, row, whole.loudness()))
  expect peak == plain.first_peak(listener, map)
  (grid.point(map.peak()), peak.position)
}

test "a chirp on one of the map's positions stays there" {
  place = grid.point(each(26, 47))
  expect peaks_for(place) == (place, place)
}

test "a chirp between positions is found, though a ghost is the strongest on the map" {
  place = Point { x: each(-0.21, 0.21), y: each(0.09, 0.15) }
  (ghost, found) = peaks_for(place)
  expect ghost.distance_to(place) > 0.2
  expect found.distance_to(place) < 0.001
}
