// Picks the likely singers out of a map.
//
// A singer's ghosts can be stronger than a quieter singer's true peak, so the map's local peaks
// would be a poor list. Instead this takes the strongest peak, subtracts that sound from the
// recording, and maps what's left. The singer's ghosts go away with it.
import ./distance { Spread }
import ./filter { Band }
import ./geometry { Point, Row, SampleRate }
import ./recording { Recording }
import ./steering { EnergyMap, Listener }
import ./subtraction { without_singers }

// `level` is the power as heard at the row, as a fraction of the first singer's.
pub data Found { position: Point, level: F64, spread: Spread }

// Subtracting a singer leaves a trace of it, so peaks 22 dB below the first aren't trusted.
const faintest_level = 0.0063

// Returns the singers in the order that they were found, which begins with the map's peak. `map`
// has to be the map of `heard`, which has been filtered to `band`.
pub fn find(heard: Recording, row: Row, band: Band, map: EnergyMap) -> List<Found> {
  var found = List<Found>(), silenced = List<Point>()
  var listener = Listener.new(heard, row), rest_map = copy map, rest_energy = heard.energy()
  first_power = peak_power(listener, map)

  // A row can only tell apart fewer sounds than it has microphones.
  while silenced.size < row.count - 1 {
    needed = least_contrast(band, heard.seconds(), row, silenced.size)
    if rest_map.contrast(rest_map.peak()) < needed { break }

    var candidate = strongest(listener, rest_map, first_power)
    if candidate.level < faintest_level { break }

    // A loose fit also subtracts most of any cricket that sings in unison with a known one, and
    // what's left of it may peak at a ghost. A strict fit spares it, so that's worth a second map
    // if what it spares is over half of the candidate's own energy.
    strict_rest = without_singers(heard, row, silenced, :strict).whole()
    own_energy = peak_power(listener, rest_map) / F64(row.count)
    if strict_rest.energy() - rest_energy > own_energy / 2.0 {
      strict = Listener.new(strict_rest, row)
      rival = strongest(strict, strict.map(map.grid), first_power)

      // A strict fit can leave a loud trace, so its peak doesn't count beside a singer.
      is_apart = found.all(singer => rival.cycles_from(singer, row, heard.rate, band) >= 2.0)
      if is_apart and rival.is_likelier_than(candidate, heard, row, silenced) { candidate = rival }
    }

    step = map.grid.step
    if not found.any(singer => candidate.is_trace_of(singer, row, heard.rate, band, step)) {
      found.push(candidate)
    }

    silenced.push(candidate.position)
    rest = without_singers(heard, row, silenced).whole()
    rest_energy = rest.energy()
    listener = Listener.new(rest, row)
    rest_map = listener.map(map.grid)
  }

  found
}

fn strongest(listener: Listener, map: EnergyMap, first_power: F64) -> Found {
  position = map.grid.point(map.peak())
  level = peak_power(listener, map) / first_power
  Found { position, level, spread: distance.spread(listener, position) }
}

// Whether this peak is the louder, and explains more of the recording along with the known singers.
fn Found.is_likelier_than(self, other: Found, heard: Recording, row: Row, known: [Point]) -> Bool {
  @level > other.level and @unexplained(heard, row, known) < other.unexplained(heard, row, known)
}

fn Found.unexplained(self, heard: Recording, row: Row, known: [Point]) -> F64 {
  without_singers(heard, row, known + [@position]).whole().energy()
}

// Undoes the listener's gain, so that the peaks of different maps can be compared.
fn peak_power(listener: Listener, map: EnergyMap) -> F64 {
  F64(map.energies[map.peak()]) / (listener.gain * listener.gain)
}

// The contrast that a peak needs to be more than noise.
//
// Noise has a contrast of 1, give or take one over the root of its bandwidth times its length. A
// singer has to beat that by eight such deviations, and a further quarter for noise that's a little
// alike at neighboring microphones. Each singer that's been subtracted took one microphone's worth
// of the noise with it, which makes the rest stand out more.
fn least_contrast(band: Band, seconds: F64, row: Row, subtracted: Size) -> F64 {
  require subtracted < row.count

  deviation = 1.0 / ((band.high - band.low) * seconds).sqrt()
  (1.25 + 8.0 * deviation) * F64(row.count) / F64(row.count - subtracted)
}

// If a singer's position was a little out, subtracting it leaves a much fainter peak beside it.
// Near the row, where a peak can be narrower than the map's step, that trace is louder and farther
// off.
fn Found.is_trace_of(
  self,
  singer: Found,
  row: Row,
  rate: SampleRate,
  band: Band,
  step: F64,
) -> Bool {
  is_near_row = singer.position.y <= 25.0 * step
  (cycles, share) = if is_near_row { (2.0, 0.2) } else { (1.5, 0.08) }
  @cycles_from(singer, row, rate, band) < cycles and @level < share * singer.level
}

// How much the delays differ from the singer's along the row, in cycles of the band's middle pitch.
fn Found.cycles_from(self, singer: Found, row: Row, rate: SampleRate, band: Band) -> F64 {
  (own, others) = (row.delays(@position, rate), row.delays(singer.position, rate))
  gaps = List.filled_by(row.count, index => own[index] - others[index]).sorted()
  F64(gaps[row.count - 1] - gaps[0]) / F64(rate) * band.middle()
}
