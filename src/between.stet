// Looks between a map's positions near the row.
//
// A peak there can be narrower than the map's step. If it falls between positions, one of its own
// ghosts may be the strongest position on the map.
import ./geometry { Point, Row }
import ./steering { EnergyMap }
import ./survey { Peak, Survey }

// This many of the map's lines count as near the row.
pub const near_lines = 25

// At most this many positions get a closer look, besides the map's peak.
const most_suspects = 64

// A place that's within this many steps of the map's peak is only the top of that same peak.
const same_peak = 3.0

// Returns the map's peak, unless there's a stronger one elsewhere, between positions near the row.
// `survey` has to be of the recording that was mapped.
pub fn strongest(map: EnergyMap, row: Row, survey: Survey) -> Peak {
  claim every energy in map.energies { energy <= result.energy }

  (grid, index) = (map.grid, map.peak())
  peak = Peak { position: grid.point(index), energy: map.energies[index] }
  places = suspects(map).map(suspect => grid.point(suspect))
  if places.all(place => place.distance_to(peak.position) <= same_peak * grid.step) { return peak }

  top = survey.strongest(around(peak.position, grid.step), 0.0) else return peak
  best = survey.strongest(places.flat_map(place => around(place, grid.step)), 0.0) else return peak

  is_apart = best.position.distance_to(peak.position) > same_peak * grid.step
  if not is_apart or best.energy <= max(top.energy, peak.energy) { return peak }

  // Off the ends of the row a peak is a long, flat ridge, so a slight gain there means nothing.
  is_off_end = best.position.x.abs() > row.length() / 2.0
  if is_off_end and best.energy <= top.energy + top.energy / 20 { peak } else { best }
}

// The strongest positions near the row, of those that have over half of the peak's energy.
fn suspects(map: EnergyMap) -> List<Size> {
  half = map.energies[map.peak()] / 2
  var found = List<Size>()
  for index, energy in map.energies.first_items(near_lines * map.grid.columns) {
    if energy > half { found.push(index) }
  }

  found.sort_by_int(index => -map.energies[index])
  found.truncate(most_suspects)
  found
}

// The square that's nearest to a position, in quarter steps.
fn around(place: Point, step: F64) -> List<Point> {
  List.filled_by(25, index => Point {
    x: place.x + F64(index % 5 - 2) * step / 4.0,
    y: place.y + F64(index / 5 - 2) * step / 4.0,
  })
}
