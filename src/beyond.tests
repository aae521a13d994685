import random
import ./meadow { Meadow, Singer }
import ./steering { Listener }
import ./subtraction { without_singers }

const row = Row { count: 8, spacing: 0.1 }
const band = Band { low: 3000.0, high: 7000.0 }
const grid = Grid.covering(0.4, 0.4, 0.04)

// Returns the peak beyond the map, and the energy at the chirp's own place.
fn peak_for(place: Point, least_contrast: F64 = 0.0) -> (Peak?, Int) {
  singers = [
    Singer { position: place, song: :chirps(4500.0, -place.distance() / speed_of_sound, 0.3) },
  ]
  recording = Meadow { singers, noise: 0.0 }.record(row, 48_000, 800, 1)
  whole = without_singers(recording, row, [])
  var survey = Survey.new(whole, row, whole.loudness())
  (
    peak(edit survey, row, band, grid, least_contrast),
    Listener.new(recording, row).energies([place])[0],
  )
}

test "a chirp beyond the back or a side is found, at any distance" (seed: Int) {
  var rng = random.new(seed)
  (angle, distance) = ((120.0 * rng.float() - 60.0).to_radians(), 0.5 * 10_000.0.pow(rng.float()))
  place = Point { x: distance * angle.sin(), y: distance * angle.cos() }
  (some(found), energy) = peak_for(place) else panic("there's a place beyond the map")
  expect not grid.covers(found.position) and F64(found.energy) > 0.97 * F64(energy)
  expect found.position.bearing().is_near(place.bearing(), 2.0)
}

test "a chirp inside the map has no peak like its own beyond it" {
  expect peak_for(Point { x: 0.04, y: 0.2 }, 6.0).0 is none
}
