// Looks for a singer beyond the map's back and sides, at any distance.
//
// The places that are tried lie on ellipses, whose foci are the ends of the row. They spread out as
// fast as peaks do, so a few thousand of them reach from the default map to the horizon.
import ./filter { Band }
import ./geometry { Grid, Point, Row, speed_of_sound }
import ./survey { Peak, Survey }

// `across` runs along an ellipse, from -1 at the left to 1 at the right. `nearness` is 0 at the
// horizon, and 1 on the row. The delays change about evenly with both.
data Place { across: F64, nearness: F64 }

// There's an ellipse for each wavelength in the row's length, but a row that's much longer than the
// default would then take longer than its map. It relies on the closer looks instead. Each ellipse
// has four times as many places as there are ellipses.
const fewest_ellipses = 4
const most_ellipses = 64

// This many of the strongest places get a closer look, and then as many of those that it finds.
const most_suspects = 16

// Returns the strongest place that's off the map, unless it has less than this contrast.
pub fn peak(edit survey: Survey, row: Row, band: Band, grid: Grid, least_contrast: F64) -> Peak? {
  wavelengths = row.length() * band.high / speed_of_sound
  ellipses = wavelengths.ceil().to_int_clamped(fewest_ellipses, most_ellipses)
  var gap = 1.0 / F64(ellipses)
  var places = List
    .filled_by(4 * ellipses * ellipses, index => Place {
      across: (F64(index % (4 * ellipses)) + 0.5) * gap / 2.0 - 1.0,
      nearness: (F64(index / (4 * ellipses)) + 0.5) * gap,
    })
    .filter(place => place.is_beyond(grid, row))
  if places.is_empty() { return none }

  for _ in 0..2 {
    gap /= 4.0
    places = survey.strongest_few(places.map(place => place.point(row)), most_suspects)
      .flat_map(index => places[index].around(gap))
      .filter(place => place.is_beyond(grid, row))
  }

  survey.peak(places.map(place => place.point(row)), least_contrast)
}

// This place and its neighbors, on five ellipses that are `gap` apart.
fn Place.around(self, gap: F64) -> List<Place> {
  List.filled_by(25, index => Place {
    across: @across + F64(index % 5 - 2) * gap / 2.0,
    nearness: @nearness + F64(index / 5 - 2) * gap,
  })
}

// A nearness that's only a rounding away from 0 is too far off to work out delays for.
fn Place.is_beyond(self, grid: Grid, row: Row) -> Bool {
  @across.abs() < 1.0 and 1e-6 < @nearness < 1.0 and not grid.covers(@point(row))
}

fn Place.point(self, row: Row) -> Point {
  Point {
    x: row.length() / 4.0 * (1.0 / @nearness + @nearness) * @across,
    y: row.length() / 4.0 * (1.0 / @nearness - @nearness) * (1.0 - @across * @across).sqrt(),
  }
}
