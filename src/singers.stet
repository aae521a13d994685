// Picks the likely singers out of a map.
//
// A singer's ghosts can be stronger than a quieter singer's true peak, so the map's local peaks
// would be a poor list. Instead this takes the strongest peak, subtracts that sound from the
// recording, and finds the peak of what's left. The singer's ghosts go away with it.
// A singer beyond the map has ghosts on it too, so it's found and subtracted in the same way.
import ./between { near_lines }
import ./beyond
import ./distance { Spread }
import ./ends { End, Ends }
import ./filter { Band }
import ./geometry { Grid, Point }
import ./kind { Kind }
import ./leftover { Loudness }
import ./pass { Pass }
import ./recording { Recording }
import ./span { Span }
import ./steering { EnergyMap }
import ./subtraction { Rest, without_singers }
import ./survey { Peak, Survey }

// `level` is the power as heard at the row, as a fraction of the first listed singer's.
pub data Found { position: Point, level: F64, spread: Spread }

// `listed` has the singers whose sound fits the map, in the order that they were found. Only the
// bearings of those `beyond` it can be trusted. `out_of_band` is where other sounds seem to come
// from, and `shortened` is the part that was searched last, if an end with a cut chirp was dropped.
pub data Singers {
  listed: List<Found> = [],
  beyond: List<Point> = [],
  out_of_band: List<Point> = [],
  shortened: Span? = none,
}

// The bearings of those beyond the map, in whole degrees, from left to right.
pub fn Singers.bearings(self) -> List<Int> {
  @beyond
    .map(place => place.bearing().round_to(0).to_int() else panic("a place is finite"))
    .sorted()
}

// A peak that the search has taken. It's subtracted at `source`, which is its position unless it
// comes from a little beyond the map.
type Sound { kind: Kind, position: Point, source: Point, power: F64, spread: Spread }

// Subtracting a singer leaves a trace of it, so peaks 22 dB below the first aren't trusted.
const faintest_level = 0.0063

// Trimming leaves traces too, 60 dB below what was heard. This is their power.
fn trimming_floor(pass: Pass) -> F64 {
  if pass.is_trimmed { 1e-6 * pass.original.energy() * F64(pass.row.count) } else { 0.0 }
}

// `map` has to be the map of what the pass hears.
//
// A sound outside the band is hard to subtract, and may drown the singers. So unless the pass is
// trimmed, this stops at the first one.
pub fn find(pass: Pass, map: EnergyMap) -> Singers {
  Pass { heard, row, band, .. } = pass
  whole = without_singers(heard, row, [])
  loudness = whole.loudness()
  needed = least_contrast(heard, band, loudness.busy_frames(), 0)
  var survey = Survey.new(whole, row, loudness)
  var picker = Picker { pass, grid: map.grid }

  peak = between.strongest(map, row, survey)
  on_map: Peak? = if map.contrast(map.peak()) < needed { none } else { peak }
  first = picker.next_sound(edit survey, [], on_map, needed) else return Singers {}

  // The limit goes by the map's own peak, so that a loud singer beyond the map doesn't hide faint
  // ones inside it. That peak is then only a ghost, so the limit is 3 dB lower.
  picker.least_power = max(
    faintest_level * power(survey, peak) / if first.kind is :beyond_map { 2.0 } else { 1.0 },
    trimming_floor(pass),
  )
  if first.power < picker.least_power { return Singers {} }

  (sounds, shortened) = picker.sounds_from(first)
  listed = sounds.filter(sound => sound.kind is :on_map)
  Singers {
    listed: listed.map(sound => Found {
      position: sound.position,
      level: sound.power / listed[0].power,
      spread: sound.spread,
    }),
    beyond: sounds
      .filter(sound => sound.kind is :beyond_map and sound.power >= faintest_level * first.power)
      .map(sound => sound.position),
    out_of_band: sounds.filter(sound => sound.kind is :out_of_band).map(sound => sound.position),
    shortened,
  }
}

// Takes one pass's peaks in turn, as long as they have `least_power`.
type Picker { pass: Pass, grid: Grid, least_power: F64 = 0.0 }

// Subtracting a cut chirp at a ghost would leave more ghosts, all through the clip. So the search
// drops that end instead, and goes on with the sounds that it has. Returns those, and the part of
// the clip that's left if it isn't whole.
fn Picker.sounds_from(self, first: Sound) -> (List<Sound>, Span?) {
  var sounds = List<Sound>(), silenced = List<Point>()
  var stop = if first.kind is :cut_at(end) {
    @stop_at(end)
  } else {
    (sounds, silenced) = ([first], [first.source])
    @add_sounds(edit sounds, edit silenced)
  }

  var shortened: Span? = none
  while stop is :at_cut(next_part) {
    offset = shortened?.start else 0
    part = Span { start: offset + next_part.start, end: offset + next_part.end }
    shortened = part
    if part.size() < @pass.row.longest_delay(@pass.heard.rate) { break }

    shorter = @pass.heard.part(part)
    stop = Picker { ..self, pass: @pass.on_part(shorter) }.add_sounds(edit sounds, edit silenced)
  }

  (sounds, shortened)
}

// Why a picker has stopped. After a cut chirp, `next_part` of what it heard is still to be
// searched.
type Stop = finished | at_cut(next_part: Span)

fn Picker.stop_at(self, end: End) -> Stop { :at_cut(Ends.new(@pass).without(end)) }

// Adds the peaks that stand out to `silenced`, and those that aren't traces to `sounds`.
fn Picker.add_sounds(self, edit sounds: List<Sound>, edit silenced: List<Point>) -> Stop {
  // A row can only tell apart fewer sounds than it has microphones.
  var foreseen: Outlook? = none
  while silenced.size < @pass.row.count - 1 {
    if not @pass.is_trimmed and sounds.any(sound => sound.kind is :out_of_band) { break }
    outlook = foreseen.take() else @outlook(silenced)
    var next = outlook.candidate else break

    // The rival wins if it explains more of the recording along with the known singers.
    if outlook.rival is some(rival) and @is_challenge(rival, next, sounds) {
      without_rival = @outlook(copy silenced + [rival.source])
      without_next = @outlook(copy silenced + [next.source])
      if without_rival.unexplained < without_next.unexplained {
        (next, foreseen) = (rival, without_rival)
      } else {
        foreseen = without_next
      }
    }

    if not sounds.any(singer => next.is_trace_of(singer, @pass, @grid.step)) {
      if next.kind is :cut_at(end) { return @stop_at(end) }
      sounds.push(next)
    }

    silenced.push(next.source)
  }

  :finished
}

// The energy that's left without some singers, and its strongest peak if that stands out. `rival`
// is the peak after a strict fit, if that's worth considering.
type Outlook { unexplained: F64, candidate: Sound? = none, rival: Sound? = none }

// With this many singers, fitting them strictly again takes much longer than looking for a rival
// that may not be needed.
const many_singers = 3

fn Picker.outlook(self, silenced: [Point]) -> Outlook {
  var rest = without_singers(@pass.heard, @pass.row, silenced, :strict)
  strict_loudness = rest.loudness()
  early_rival = if silenced.size >= many_singers {
    @strongest(rest, silenced, strict_loudness)
  } else {
    none
  }

  rest.loosen()
  loudness = rest.loudness()
  unexplained = loudness.energy
  needed = least_contrast(@pass.heard, @pass.band, loudness.busy_frames(), silenced.size)
  candidate = @strongest(rest, silenced, loudness, needed) else return Outlook { unexplained }
  if candidate.power < @least_power { return Outlook { unexplained } }

  // A loose fit also subtracts most of any cricket that sings in unison with a known one, and
  // what's left of it may peak at a ghost. A strict fit spares it, so that's worth a second look
  // if what it spares is over half of the candidate's own energy.
  own_energy = candidate.power / F64(@pass.row.count)
  if strict_loudness.energy - unexplained <= own_energy / 2.0 {
    return Outlook { unexplained, candidate }
  }

  rival = early_rival else @strongest(
    without_singers(@pass.heard, @pass.row, silenced, :strict),
    silenced,
    strict_loudness,
  )
  Outlook { unexplained, candidate, rival }
}

fn Picker.strongest(
  self,
  rest: Rest,
  silenced: [Point],
  loudness: Loudness,
  needed_contrast: F64 = 0.0,
) -> Sound? {
  var survey = Survey.new(rest, @pass.row, loudness)
  on_map = survey.peak(@grid.points(), needed_contrast)
  @next_sound(edit survey, silenced, on_map, needed_contrast)
}

// Peaks, and what they explain, can differ by this share through rounding alone.
const toss_up = 0.05

// Chooses between the map's peak, if that stands out, and the strongest place beyond the map.
// `survey` has to be of what's left without the `silenced`.
fn Picker.next_sound(
  self,
  edit survey: Survey,
  silenced: [Point],
  on_map: Peak?,
  needed_contrast: F64,
) -> Sound? {
  // A toss-up goes to the map, unless its peak is close to the row. A far singer that's in line
  // with the row has the same delays as a place by the last microphone, but can't be subtracted
  // there.
  own_power = on_map.map(peak => power(survey, peak)) else 0.0
  is_close = on_map is some(close) and close.position.distance() < 0.75 * @pass.row.length()
  to_beat = own_power * if is_close { 1.0 - toss_up } else { 1.0 + toss_up }
  to_match = survey.contrast_of(max(to_beat, @least_power))
  far = beyond.peak(edit survey, @pass.row, @pass.band, @grid, max(needed_contrast, to_match))
    else return @describe(survey, try on_map, :on_map)

  own = on_map else return @describe(survey, far, :beyond_map)
  sound = @describe(survey, own, :on_map)

  // A ghost can be as strong as a singer, but a strict fit there explains less. So does one at a
  // place where the song would be too loud at some microphones.
  gain = @unexplained(silenced, own.position) - @unexplained(silenced, far.position)
  if gain <= toss_up * own_power / F64(@pass.row.count) { return sound }

  // The map's peak may be some other singer, so the edge is tried too.
  fit = distance.good_fit * F64(far.energy)
  if F64(own.energy) < fit
      and survey.first_below([@grid.edge_toward(far.position)], fit) is not none {
    return @describe(survey, far, :beyond_map)
  }

  is_same_peak = sound.cycles_from(far.position, @pass) < 1.0
  if is_same_peak { Sound { ..sound, source: far.position } } else { sound }
}

fn Picker.unexplained(self, silenced: [Point], another: Point) -> F64 {
  without_singers(@pass.heard, @pass.row, copy silenced + [another], :strict).loudness().energy
}

// `singer` is what the sound is if it's in the band, and isn't cut short.
fn Picker.describe(self, survey: Survey, peak: Peak, singer: Kind) -> Sound {
  Sound {
    kind: Kind.of_peak(@pass, survey, peak, singer),
    position: peak.position,
    source: peak.position,
    power: power(survey, peak),
    spread: distance.spread(survey, peak),
  }
}

// A strict fit can leave a loud trace, so its peak doesn't count beside a singer.
fn Picker.is_challenge(self, rival: Sound, candidate: Sound, singers: [Sound]) -> Bool {
  rival.power > candidate.power
    and rival.position != candidate.position
    and singers.all(singer => rival.cycles_from(singer.position, @pass) >= 2.0)
}

// Undoes the survey's gain, so that the peaks of different maps can be compared.
fn power(survey: Survey, peak: Peak) -> F64 { F64(peak.energy) / (survey.gain * survey.gain) }

// The contrast that a peak needs to be more than noise.
//
// Noise has a contrast of 1, give or take one over the root of its bandwidth times its length. A
// singer has to beat that by eight such deviations, and a further quarter for noise that's a little
// alike at neighboring microphones. Each singer that's been subtracted took one microphone's worth
// of the noise with it, which makes the rest stand out more.
//
// A burst of noise lines up by chance as easily as a clip that's only `busy_frames` long. But a
// chirp is a burst too, so that never asks for over half of the contrast that the row can add.
fn least_contrast(heard: Recording, band: Band, busy_frames: F64, subtracted: Size) -> F64 {
  require subtracted < heard.channels.size

  (count, bandwidth) = (F64(heard.channels.size), band.high - band.low)
  steady = 1.25 + 8.0 / (bandwidth * heard.seconds()).sqrt()
  burst = 1.0 + min(8.0 / (bandwidth * busy_frames / F64(heard.rate)).sqrt(), (count - 1.0) / 2.0)
  max(steady, burst) * count / (count - F64(subtracted))
}

// If a singer's position was a little out, subtracting it leaves a much fainter peak beside it.
// Near the row, where a peak can be narrower than the map's step, that trace is louder and farther
// off.
fn Sound.is_trace_of(self, singer: Sound, pass: Pass, step: F64) -> Bool {
  is_near_row = singer.position.y <= F64(near_lines) * step
  (cycles, share) = if is_near_row { (2.0, 0.2) } else { (1.5, 0.08) }
  @cycles_from(singer.position, pass) < cycles and @power < share * singer.power
}

// How much the delays differ from a place's along the row, in cycles of the band's middle pitch.
fn Sound.cycles_from(self, place: Point, pass: Pass) -> F64 {
  (row, rate) = (pass.row, pass.heard.rate)
  (own, others) = (row.delays(@position, rate), row.delays(place, rate))
  gaps = List.filled_by(row.count, index => own[index] - others[index]).sorted()
  F64(gaps[row.count - 1] - gaps[0]) / F64(rate) * pass.band.middle()
}
