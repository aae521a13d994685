// Picks the likely singers out of a map.
//
// A singer's ghosts can be stronger than a quieter singer's true peak, so the map's local peaks
// would be a poor list. Instead this takes the strongest peak, subtracts that sound from the
// recording, and finds the peak of what's left. The singer's ghosts go away with it.
import ./between { near_lines }
import ./distance { Spread }
import ./filter { Band }
import ./geometry { Grid, Point, Row, SampleRate }
import ./leftover { Loudness }
import ./recording { Recording }
import ./steering { EnergyMap }
import ./subtraction { Rest, without_singers }
import ./survey { Peak, Survey }

// `level` is the power as heard at the row, as a fraction of the first singer's.
pub data Found { position: Point, level: F64, spread: Spread }

// Subtracting a singer leaves a trace of it, so peaks 22 dB below the first aren't trusted.
const faintest_level = 0.0063

// Returns the singers in the order that they were found, which begins with the strongest peak.
// `map` has to be the map of `heard`, which has been filtered to `band`.
pub fn find(heard: Recording, row: Row, band: Band, map: EnergyMap) -> List<Found> {
  whole = without_singers(heard, row, [])
  loudness = whole.loudness()
  if map.contrast(map.peak()) < least_contrast(heard, band, loudness.busy_frames(), 0) { return [] }

  survey = Survey.new(whole, row, loudness)
  peak = between.strongest(map, row, survey)
  search = Search { heard, row, band, grid: map.grid, first_power: power(survey, peak) }
  var found: List<Found> = [search.describe(survey, peak)], silenced: List<Point> = [peak.position]

  // A row can only tell apart fewer sounds than it has microphones.
  var foreseen: Outlook? = none
  while silenced.size < row.count - 1 {
    outlook = foreseen.take() else search.outlook(silenced)
    var next = outlook.candidate else break

    // The rival wins if it explains more of the recording along with the known singers.
    if outlook.rival is some(rival) and search.is_challenge(rival, next, found) {
      without_rival = search.outlook(copy silenced + [rival.position])
      without_next = search.outlook(copy silenced + [next.position])
      if without_rival.unexplained < without_next.unexplained {
        (next, foreseen) = (rival, without_rival)
      } else {
        foreseen = without_next
      }
    }

    if not found.any(singer => next.is_trace_of(singer, row, heard.rate, band, map.grid.step)) {
      found.push(next)
    }

    silenced.push(next.position)
  }

  found
}

type Search { heard: read Recording, row: Row, band: Band, grid: Grid, first_power: F64 }

// The energy that's left without some singers, and its strongest peak if that stands out. `rival`
// is the peak after a strict fit, if that's worth considering.
type Outlook { unexplained: F64, candidate: Found? = none, rival: Found? = none }

// With this many singers, fitting them strictly again takes much longer than looking for a rival
// that may not be needed.
const many_singers = 3

fn Search.outlook(self, silenced: [Point]) -> Outlook {
  var rest = without_singers(@heard, @row, silenced, :strict)
  strict_loudness = rest.loudness()
  early_rival = if silenced.size >= many_singers { @strongest(rest, strict_loudness) } else { none }

  rest.loosen()
  loudness = rest.loudness()
  unexplained = loudness.energy
  needed = least_contrast(@heard, @band, loudness.busy_frames(), silenced.size)
  candidate = @strongest(rest, loudness, needed) else return Outlook { unexplained }
  if candidate.level < faintest_level { return Outlook { unexplained } }

  // A loose fit also subtracts most of any cricket that sings in unison with a known one, and
  // what's left of it may peak at a ghost. A strict fit spares it, so that's worth a second look
  // if what it spares is over half of the candidate's own energy.
  own_energy = candidate.level * @first_power / F64(@row.count)
  if strict_loudness.energy - unexplained <= own_energy / 2.0 {
    return Outlook { unexplained, candidate }
  }

  rival =
    early_rival else @strongest(without_singers(@heard, @row, silenced, :strict), strict_loudness)
  Outlook { unexplained, candidate, rival }
}

fn Search.strongest(self, rest: Rest, loudness: Loudness, needed_contrast: F64 = 0.0) -> Found? {
  var survey = Survey.new(rest, @row, loudness)
  peak = try survey.peak(@grid.points(), needed_contrast)
  @describe(survey, peak)
}

fn Search.describe(self, survey: Survey, peak: Peak) -> Found {
  Found {
    position: peak.position,
    level: power(survey, peak) / @first_power,
    spread: distance.spread(survey, peak),
  }
}

// A strict fit can leave a loud trace, so its peak doesn't count beside a singer.
fn Search.is_challenge(self, rival: Found, candidate: Found, singers: [Found]) -> Bool {
  rival.level > candidate.level
    and rival.position != candidate.position
    and singers.all(singer => rival.cycles_from(singer, @row, @heard.rate, @band) >= 2.0)
}

// Undoes the survey's gain, so that the peaks of different maps can be compared.
fn power(survey: Survey, peak: Peak) -> F64 { F64(peak.energy) / (survey.gain * survey.gain) }

// The contrast that a peak needs to be more than noise.
//
// Noise has a contrast of 1, give or take one over the root of its bandwidth times its length. A
// singer has to beat that by eight such deviations, and a further quarter for noise that's a little
// alike at neighboring microphones. Each singer that's been subtracted took one microphone's worth
// of the noise with it, which makes the rest stand out more.
//
// A burst of noise lines up by chance as easily as a clip that's only `busy_frames` long. But a
// chirp is a burst too, so that never asks for over half of the contrast that the row can add.
fn least_contrast(heard: Recording, band: Band, busy_frames: F64, subtracted: Size) -> F64 {
  require subtracted < heard.channels.size

  (count, bandwidth) = (F64(heard.channels.size), band.high - band.low)
  steady = 1.25 + 8.0 / (bandwidth * heard.seconds()).sqrt()
  burst = 1.0 + min(8.0 / (bandwidth * busy_frames / F64(heard.rate)).sqrt(), (count - 1.0) / 2.0)
  max(steady, burst) * count / (count - F64(subtracted))
}

// If a singer's position was a little out, subtracting it leaves a much fainter peak beside it.
// Near the row, where a peak can be narrower than the map's step, that trace is louder and farther
// off.
fn Found.is_trace_of(
  self,
  singer: Found,
  row: Row,
  rate: SampleRate,
  band: Band,
  step: F64,
) -> Bool {
  is_near_row = singer.position.y <= F64(near_lines) * step
  (cycles, share) = if is_near_row { (2.0, 0.2) } else { (1.5, 0.08) }
  @cycles_from(singer, row, rate, band) < cycles and @level < share * singer.level
}

// How much the delays differ from the singer's along the row, in cycles of the band's middle pitch.
fn Found.cycles_from(self, singer: Found, row: Row, rate: SampleRate, band: Band) -> F64 {
  (own, others) = (row.delays(@position, rate), row.delays(singer.position, rate))
  gaps = List.filled_by(row.count, index => own[index] - others[index]).sorted()
  F64(gaps[row.count - 1] - gaps[0]) / F64(rate) * band.middle()
}
