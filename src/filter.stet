// Keeps the band that crickets sing in, and drops the wind below it and the hiss above it.
import math { pi }
import parallel
import ./geometry { SampleRate }
import ./recording { Recording }

// In hertz. A sound at either edge keeps half of its amplitude.
pub data Band { low: F64, high: F64 } where 0.0 < low < high

pub fn Band.middle(self) -> F64 { (@low + @high) / 2.0 }

// Whether a recording at this rate has the whole band in it.
pub fn Band.fits(self, rate: SampleRate) -> Bool { @high < F64(rate) / 2.0 }

// Every channel gets the same filter, so the delays between them don't change.
pub fn Band.apply(self, recording: Recording) -> Recording {
  require @fits(recording.rate)

  channels = parallel.map(recording.channels, channel => {
    [first, ..] = channel else return []
    var before = Section.new(self, recording.rate), after = copy before

    // A recorder's constant offset would sound like a click in every channel at once, as if from
    // straight ahead. Measuring from the first sample removes it.
    channel.map(sample => F32(after.next(before.next(F64(sample) - F64(first)))))
  })

  Recording { rate: recording.rate, frames: recording.frames, channels }
}

// A second-order band-pass filter (a biquad), made by the bilinear transform.
type Section { gain: F64, feedback: (F64, F64), state: (F64, F64) = (0.0, 0.0) }

fn Section.new(band: Band, rate: SampleRate) -> Section {
  low = (pi * band.low / F64(rate)).tan()
  high = (pi * band.high / F64(rate)).tan()
  (width, center_squared) = (high - low, low * high)
  scale = 1.0 + width + center_squared
  Section {
    gain: width / scale,
    feedback: (2.0 * (center_squared - 1.0) / scale, (1.0 - width + center_squared) / scale),
  }
}

fn Section.next(edit self, input: F64) -> F64 {
  output = @gain * input + @state.0
  @state = (@state.1 - @feedback.0 * output, -@gain * input - @feedback.1 * output)
  output
}
