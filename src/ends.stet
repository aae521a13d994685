// Judges a sound that's heard mostly at the ends of a clip.
//
// The clip's end cuts a chirp at another point in each channel, but at the same moment in all of
// them. If little is left, the cuts line up better than the song does, and the peak is a ghost.
import ./faults
import ./pass { Pass }
import ./pitch
import ./recording { Recording }
import ./span { Span }
import ./survey { Agreement, Peak, Survey }

pub type End = head | tail

// Every microphone has heard a sound that's in the `middle` of a clip. The `brink` is the number of
// frames at each end that show whether a sound is cut there, and sound takes `crossing` frames to
// cross the row. Trimming has `faded` so many at each end.
pub data Ends { frames: Size, middle: Span, brink: Size, crossing: Size, faded: Size }

pub fn Ends.new(pass: Pass) -> Ends {
  Recording { rate, frames, .. } = pass.heard
  (crossing, settled) = (pass.row.longest_delay(rate), pass.band.settling(rate, frames))
  faded = if pass.is_trimmed { pitch.fade_size(pass.heard, pass.band) } else { 0 }
  reach = min(crossing + settled + faded, frames / 2)
  Ends {
    frames,
    middle: Span { start: reach, end: frames - reach },
    brink: settled / 2,
    crossing,
    faded,
  }
}

// What comes before the middle, and what comes after it.
pub fn Ends.both(self) -> [Span; 2] {
  [Span { start: 0, end: @middle.start }, Span { start: @middle.end, end: @frames }]
}

// Returns the clip less a little of this end. A small step spares a whole chirp that comes a little
// farther in.
pub fn Ends.without(self, end: End) -> Span {
  step = @middle.start / 2 + 1
  match end {
    :head => Span { start: step, end: @frames }
    :tail => Span { start: 0, end: @frames - step }
  }
}

// The filter starts from silence, so it passes about this share of the energy in the first brink.
const rising = 0.5

// What's left of a sound has to last this many times as long as sound takes to cross the row.
const shortest = 1.1

// It also has to be heard as evenly as if by this share of the microphones.
const least_evenness = 0.85

// If too little is left of a peak's sound to trust its place, returns the end that cuts it.
// `survey` has to be of what the pass hears, or of what's left of it.
pub fn cut_end(pass: Pass, survey: Survey, peak: Peak) -> End? {
  ends = Ends.new(pass)
  [head, tail] = ends.both()
  (early, late) = (survey.lined_up_in(head, peak.position), survey.lined_up_in(tail, peak.position))
  if 2.0 * (early + late) <= survey.lined_up(peak) { return none }

  Agreement { by_channel, by_frame } = survey.agreement(peak.position)
  at_cut =
    max(by_frame.first_items(ends.brink).sum() / rising, by_frame.last_items(ends.brink).sum())
  is_brief = at_cut * shortest * F64(ends.crossing) > by_frame.sum() * F64(ends.brink)
  even = evenness(by_channel, pass.row.loudnesses(peak.position), faults.silent_in(pass.heard))
  if not is_brief and even >= least_evenness { return none }
  if early >= late { :head } else { :tail }
}

// This is 1 if each microphone agrees with the others as much as its loudness says, and a half if
// only half of them do. Those that are silent don't count.
fn evenness(agreements: [F64], loudnesses: [F64], silent: [Size]) -> F64 {
  live =
    List.filled_by(agreements.size, index => Size(index)).filter(index => not silent.has(index))
  total = live.sum(index => loudnesses[index])
  gains = live.map(index => agreements[index] / (loudnesses[index] * (total - loudnesses[index])))
  if gains.sum() <= 0.0 { return 0.0 }
  gains.sum().powi(2) / (F64(live.size) * gains.sum(gain => gain * gain))
}
