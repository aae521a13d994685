// Picks the likely singers out of a map.
//
// A singer's ghosts can be stronger than a quieter singer's true peak, so the map's local peaks
// would be a poor list. Instead this takes the strongest peak, subtracts that sound from the
// recording, and maps what's left. The singer's ghosts go away with it.
import ./distance { Spread }
import ./filter { Band }
import ./geometry { Point, Row, SampleRate }
import ./recording { Recording }
import ./steering { EnergyMap, Listener }
import ./subtraction { without_singers }

// `level` is the power as heard at the row, as a fraction of the first singer's.
pub data Found { position: Point, level: F64, spread: Spread }

// Subtracting a singer leaves a trace of it, so peaks 22 dB below the first aren't trusted.
const faintest_level = 0.0063

// Returns the singers in the order that they were found, which begins with the map's peak. `map`
// has to be the map of `heard`, which has been filtered to `band`.
pub fn find(heard: Recording, row: Row, band: Band, map: EnergyMap) -> List<Found> {
  var found = List<Found>(), silenced = List<Point>()
  var listener = Listener.new(heard, row), rest_map = copy map
  first_power = peak_power(listener, map)

  // A row can only tell apart fewer sounds than it has microphones.
  while silenced.size < row.count - 1 {
    peak = rest_map.peak()
    level = peak_power(listener, rest_map) / first_power
    needed = least_contrast(band, heard.seconds(), row, silenced.size)
    if rest_map.contrast(peak) < needed or level < faintest_level { break }

    position = map.grid.point(peak)
    candidate = Found { position, level, spread: distance.spread(listener, position) }
    if not found.any(
      singer => candidate.is_trace_of(singer, row, heard.rate, band, map.grid.step)
    ) {
      found.push(candidate)
    }

    silenced.push(position)
    listener = Listener.new(without_singers(heard, row, silenced), row)
    rest_map = listener.map(map.grid)
  }

  found
}

// Undoes the listener's gain, so that the peaks of different maps can be compared.
fn peak_power(listener: Listener, map: EnergyMap) -> F64 {
  F64(map.energies[map.peak()]) / (listener.gain * listener.gain)
}

// The contrast that a peak needs to be more than noise.
//
// Noise has a contrast of 1, give or take one over the root of its bandwidth times its length. A
// singer has to beat that by eight such deviations, and a further quarter for noise that's a little
// alike at neighboring microphones. Each singer that's been subtracted took one microphone's worth
// of the noise with it, which makes the rest stand out more.
fn least_contrast(band: Band, seconds: F64, row: Row, subtracted: Size) -> F64 {
  require subtracted < row.count

  deviation = 1.0 / ((band.high - band.low) * seconds).sqrt()
  (1.25 + 8.0 * deviation) * F64(row.count) / F64(row.count - subtracted)
}

// If a singer's position was a little out, subtracting it leaves a much fainter peak beside it.
// Near the row, where a peak can be narrower than the map's step, that trace is louder and farther
// off.
fn Found.is_trace_of(
  self,
  singer: Found,
  row: Row,
  rate: SampleRate,
  band: Band,
  step: F64,
) -> Bool {
  is_near_row = singer.position.y <= 25.0 * step
  (cycles, share) = if is_near_row { (2.0, 0.2) } else { (1.5, 0.08) }
  @cycles_from(singer, row, rate, band) < cycles and @level < share * singer.level
}

// How much the delays differ from the singer's along the row, in cycles of the band's middle pitch.
fn Found.cycles_from(self, singer: Found, row: Row, rate: SampleRate, band: Band) -> F64 {
  (own, others) = (row.delays(@position, rate), row.delays(singer.position, rate))
  gaps = List.filled_by(row.count, index => own[index] - others[index]).sorted()
  F64(gaps[row.count - 1] - gaps[0]) / F64(rate) * band.middle()
}
