// Measures how vague a singer's distance is.
import ./geometry { Point }
import ./steering { Listener }

// The distances from the middle of the row that fit the sound about as well as the peak does. There
// is no `farthest` if the row can't tell the singer from a very distant one.
pub data Spread { nearest: F64, farthest: F64? }

// A distance fits if it has this share of the peak's energy, which is 1 dB down.
const good_fit = 0.8

// The search goes in steps of 1%, to about twenty times nearer and farther.
const ratio = 1.01
const steps = 300

// Listens along the line from the middle of the row through `peak`, even beyond the map's edge.
pub fn spread(listener: Listener, peak: Point) -> Spread {
  Spread {
    nearest: end_of_fit(listener, peak, 1.0 / ratio) else 0.0,
    farthest: end_of_fit(listener, peak, ratio),
  }
}

// Returns the first distance that doesn't fit, as the peak's is multiplied again and again.
fn end_of_fit(listener: Listener, peak: Point, factor: F64) -> F64? {
  points = List.filled_by(steps, step => {
    Point { x: peak.x * factor.powi(step), y: peak.y * factor.powi(step) }
  })

  energies = listener.energies(points)
  end = try energies.find_where(energy => F64(energy) < good_fit * F64(energies[0]))
  points[end].distance()
}
