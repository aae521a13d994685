// Keeps the band that crickets sing in, and drops the wind below it and the hiss above it.
import math { pi }
import ./geometry { SampleRate }
import ./recording { Recording }

// In hertz. A sound at either edge keeps half of its amplitude.
pub data Band { low: F64, high: F64 } where 0.0 < low < high

pub fn Band.middle(self) -> F64 { (@low + @high) / 2.0 }

// Whether a recording at this rate has the whole band in it.
pub fn Band.fits(self, rate: SampleRate) -> Bool { @high < F64(rate) / 2.0 }

// The share of a steady sound's amplitude that the filter keeps.
pub fn Band.gain_at(self, pitch: F64, rate: SampleRate) -> F64 {
  (low, high, own) = (warped(@low, rate), warped(@high, rate), warped(pitch, rate))
  1.0 / (1.0 + ((own * own - low * high) / (own * (high - low))).powi(2))
}

// How many frames the filter rings for after a click, but at most a quarter of a clip's.
pub fn Band.settling(self, rate: SampleRate, frames: Size) -> Size {
  (3.0 * F64(rate) / (@high - @low)).to_int_clamped(0, frames / 4)
}

// Every channel gets the same filter, so the delays between them don't change.
pub fn Band.apply(self, take recording: Recording) -> Recording {
  require @fits(recording.rate)

  Recording { rate, frames, channels: unfiltered } = take recording
  var channels = unfiltered
  section = Section.new(self, rate)
  if frames > 0 {
    channels.parallel_chunks(lanes, (_, edit group) => section.apply_twice(edit group))
  }

  Recording { rate, frames, channels }
}

// Each output has to wait for the last, so this many channels are filtered side by side.
const lanes = 4
type Vector = [F64; lanes]

simd fn Section.apply_twice(self, edit group: [List<F32>]) {
  var before = State {}, after = State {}, offsets = [0.0; lanes], run = [[F32(0); 256]; lanes]

  // A recorder's constant offset would sound like a click in every channel at once, as if from
  // straight ahead. Measuring from the first sample removes it.
  for lane, channel in group { offsets[lane] = F64(channel[0]) }

  for start in 0..group[0].size by 256 {
    size = min(256, group[0].size - start)
    for lane, channel in group { run[lane][..size].copy_from(channel[start..start + size]) }
    for frame in 0..size {
      var samples = [F64(run[0][frame]), F64(run[1][frame]), F64(run[2][frame]), F64(run[3][frame])]
      for lane in 0..lanes { samples[lane] -= offsets[lane] }
      @step(edit before, edit samples)
      @step(edit after, edit samples)
      for lane in 0..lanes { run[lane][frame] = F32(samples[lane]) }
    }

    for lane, edit channel in group { channel[start..start + size].copy_from(run[lane][..size]) }
  }
}

// A second-order band-pass filter (a biquad), made by the bilinear transform.
type Section { gain: F64, feedback: (F64, F64) }
type State { next: Vector = [0.0; lanes], later: Vector = [0.0; lanes] }

// Where the bilinear transform puts a pitch.
fn warped(pitch: F64, rate: SampleRate) -> F64 { (pi * pitch / F64(rate)).tan() }

fn Section.new(band: Band, rate: SampleRate) -> Section {
  (low, high) = (warped(band.low, rate), warped(band.high, rate))
  (width, center_squared) = (high - low, low * high)
  scale = 1.0 + width + center_squared
  Section {
    gain: width / scale,
    feedback: (2.0 * (center_squared - 1.0) / scale, (1.0 - width + center_squared) / scale),
  }
}

inline fn Section.step(self, edit state: State, edit samples: Vector) {
  for lane in 0..lanes {
    input = samples[lane]
    output = @gain * input + state.next[lane]
    state.next[lane] = state.later[lane] - @feedback.0 * output
    state.later[lane] = -@gain * input - @feedback.1 * output
    samples[lane] = output
  }
}
