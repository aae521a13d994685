import ./geometry { Row }
import ./meadow { Meadow, Singer }
import ./steering { Listener }
import ./subtraction { without_singers }

const row = Row { count: 8, spacing: 0.1 }

fn spread_at(place: Point) -> Spread {
  singer = Singer { position: place, song: :tone(4500.0) }
  recording = Meadow { singers: [singer], noise: 0.0 }.record(row, 48_000, 500, 1)
  whole = without_singers(recording, row, [])
  energy = Listener.new(recording, row).energies([place])[0]
  spread(Survey.new(whole, row, whole.loudness()), Peak { position: place, energy })
}

// With exact delays, the energy is 1 dB down at 0.258 m and 0.349 m. Each delay is rounded to a
// sample, which is 7 mm of travel, so this allows two of those.
test "distance is sharp near the row" {
  Spread { nearest, farthest } = spread_at(Point { x: 0.0, y: 0.3 })
  expect nearest.is_near(0.258, 0.014)
  expect farthest is some(metres) and metres.is_near(0.349, 0.014)
}

test "distance has no upper end far from the row, or off its ends" {
  place = each(Point { x: 0.0, y: 5.0 }, Point { x: 1.5, y: 0.1 })
  Spread { nearest, farthest } = spread_at(place)
  expect nearest < 0.6 * place.distance() and farthest is none
}
