// Measures how vague a singer's distance is.
import ./geometry { Point }
import ./survey { Peak, Survey }

// The distances from the middle of the row that fit the sound about as well as the peak does. There
// is no `farthest` if the row can't tell the singer from a very distant one.
pub data Spread { nearest: F64, farthest: F64? }

pub fn Spread.overlaps(self, other: Spread) -> Bool {
  @nearest <= (other.farthest else F64.infinity())
    and other.nearest <= (@farthest else F64.infinity())
}

// A distance fits if it has this share of the peak's energy, which is 1 dB down.
pub const good_fit = 0.8

// The search goes in steps of 1%, to about twenty times nearer and farther.
const ratio = 1.01
const steps = 300

// Listens along the line from the middle of the row through `peak`, even beyond the map's edge.
pub fn spread(survey: Survey, peak: Peak) -> Spread {
  Spread {
    nearest: end_of_fit(survey, peak, 1.0 / ratio) else 0.0,
    farthest: end_of_fit(survey, peak, ratio),
  }
}

// Returns the first distance that doesn't fit, as the peak's is multiplied again and again.
fn end_of_fit(survey: Survey, peak: Peak, factor: F64) -> F64? {
  points = List.filled_by(steps, step => {
    Point { x: peak.position.x * factor.powi(step), y: peak.position.y * factor.powi(step) }
  })

  end = try survey.first_below(points, good_fit * F64(peak.energy))
  points[end].distance()
}
