// Picks the likely singers out of a map.
//
// A singer's ghosts can be stronger than a quieter singer's true peak, so the map's local peaks
// would be a poor list. Instead this takes the strongest peak, subtracts that sound from the
// recording, and finds the peak of what's left. The singer's ghosts go away with it.
import ./distance { Spread }
import ./filter { Band }
import ./geometry { Grid, Point, Row, SampleRate }
import ./leftover { Loudness }
import ./recording { Recording }
import ./steering { EnergyMap }
import ./subtraction { Rest, without_singers }
import ./survey { Peak, Survey }

// `level` is the power as heard at the row, as a fraction of the first singer's.
pub data Found { position: Point, level: F64, spread: Spread }

// Subtracting a singer leaves a trace of it, so peaks 22 dB below the first aren't trusted.
const faintest_level = 0.0063

// Returns the singers in the order that they were found, which begins with the map's peak. `map`
// has to be the map of `heard`, which has been filtered to `band`.
pub fn find(heard: Recording, row: Row, band: Band, map: EnergyMap) -> List<Found> {
  if map.contrast(map.peak()) < least_contrast(band, heard.seconds(), row, 0) { return [] }

  whole = without_singers(heard, row, [])
  survey = Survey.new(whole, row, whole.loudness())
  peak = Peak { position: map.grid.point(map.peak()), energy: map.energies[map.peak()] }
  search = Search { heard, row, band, grid: map.grid, first_power: power(survey, peak) }
  var found: List<Found> = [search.describe(survey, peak)], silenced: List<Point> = [peak.position]

  // A row can only tell apart fewer sounds than it has microphones.
  while silenced.size < row.count - 1 {
    (loose, rival) = search.candidates(found, silenced) else break
    next = if rival is some(strict) and search.prefers(strict, loose, silenced) {
      strict
    } else {
      loose
    }

    if not found.any(singer => next.is_trace_of(singer, row, heard.rate, band, map.grid.step)) {
      found.push(next)
    }

    silenced.push(next.position)
  }

  found
}

type Search { heard: read Recording, row: Row, band: Band, grid: Grid, first_power: F64 }

// Returns the strongest peak that's left, if it stands out, and maybe a rival to it.
fn Search.candidates(self, found: [Found], silenced: [Point]) -> (Found, Found?)? {
  var rest = without_singers(@heard, @row, silenced, :strict)
  strict_loudness = rest.loudness()
  rest.loosen()
  loudness = rest.loudness()
  needed = least_contrast(@band, @heard.seconds(), @row, silenced.size)
  candidate = try @strongest(rest, loudness, needed)
  if candidate.level < faintest_level { return none }

  // A loose fit also subtracts most of any cricket that sings in unison with a known one, and
  // what's left of it may peak at a ghost. A strict fit spares it, so that's worth a second look
  // if what it spares is over half of the candidate's own energy.
  own_energy = candidate.level * @first_power / F64(@row.count)
  if strict_loudness.energy - loudness.energy <= own_energy / 2.0 { return (candidate, none) }
  rival = @strongest(without_singers(@heard, @row, silenced, :strict), strict_loudness, 0.0)
    else panic("no contrast is below 0")

  // A strict fit can leave a loud trace, so its peak doesn't count beside a singer.
  is_apart = found.all(singer => rival.cycles_from(singer, @row, @heard.rate, @band) >= 2.0)
  (candidate, if is_apart { rival } else { none })
}

// This takes `rest`, so that its songs are freed before any others are fitted.
fn Search.strongest(self, take rest: Rest, loudness: Loudness, needed_contrast: F64) -> Found? {
  var survey = Survey.new(rest, @row, loudness)
  peak = try survey.peak(@grid, needed_contrast)
  @describe(survey, peak)
}

fn Search.describe(self, survey: Survey, peak: Peak) -> Found {
  Found {
    position: peak.position,
    level: power(survey, peak) / @first_power,
    spread: distance.spread(survey, peak),
  }
}

// Whether `rival` is the louder, and explains more of the recording along with the known singers.
// With the same position, it would explain just as much.
fn Search.prefers(self, rival: Found, other: Found, known: [Point]) -> Bool {
  rival.level > other.level
    and rival.position != other.position
    and @unexplained(known + [rival.position]) < @unexplained(known + [other.position])
}

fn Search.unexplained(self, positions: [Point]) -> F64 {
  without_singers(@heard, @row, positions).loudness().energy
}

// Undoes the survey's gain, so that the peaks of different maps can be compared.
fn power(survey: Survey, peak: Peak) -> F64 { F64(peak.energy) / (survey.gain * survey.gain) }

// The contrast that a peak needs to be more than noise.
//
// Noise has a contrast of 1, give or take one over the root of its bandwidth times its length. A
// singer has to beat that by eight such deviations, and a further quarter for noise that's a little
// alike at neighboring microphones. Each singer that's been subtracted took one microphone's worth
// of the noise with it, which makes the rest stand out more.
fn least_contrast(band: Band, seconds: F64, row: Row, subtracted: Size) -> F64 {
  require subtracted < row.count

  deviation = 1.0 / ((band.high - band.low) * seconds).sqrt()
  (1.25 + 8.0 * deviation) * F64(row.count) / F64(row.count - subtracted)
}

// If a singer's position was a little out, subtracting it leaves a much fainter peak beside it.
// Near the row, where a peak can be narrower than the map's step, that trace is louder and farther
// off.
fn Found.is_trace_of(
  self,
  singer: Found,
  row: Row,
  rate: SampleRate,
  band: Band,
  step: F64,
) -> Bool {
  is_near_row = singer.position.y <= 25.0 * step
  (cycles, share) = if is_near_row { (2.0, 0.2) } else { (1.5, 0.08) }
  @cycles_from(singer, row, rate, band) < cycles and @level < share * singer.level
}

// How much the delays differ from the singer's along the row, in cycles of the band's middle pitch.
fn Found.cycles_from(self, singer: Found, row: Row, rate: SampleRate, band: Band) -> F64 {
  (own, others) = (row.delays(@position, rate), row.delays(singer.position, rate))
  gaps = List.filled_by(row.count, index => own[index] - others[index]).sorted()
  F64(gaps[row.count - 1] - gaps[0]) / F64(rate) * band.middle()
}
