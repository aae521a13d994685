import parallel
import ./geometry { SampleRate }
import ./span { Span }

// What each microphone heard, from the left of the row to the right. Samples run from -1 to 1.
pub data Recording { rate: SampleRate, frames: Size, channels: List<List<F32>> }
  where 2 <= channels.size <= 256, every channel in channels { channel.size == frames }

pub fn Recording.seconds(self) -> F64 { F64(@frames) / F64(@rate) }

pub fn Recording.energy(self) -> F64 { @channels.sum(channel => energy_in(channel)) }

pub fn energy_in(samples: [F32]) -> F64 { samples.sum(sample => F64(sample) * F64(sample)) }

pub fn Recording.part(self, part: Span) -> Recording {
  channels = @channels.map(channel => copy channel[part.start..part.end])
  Recording { rate: @rate, frames: part.size(), channels }
}

pub fn Recording.mute(edit self, channel: Size) { @channels[channel].fill(0.0) }

// Returns the largest magnitude of any sample, or 0 if there are none.
pub fn peak_of(channels: [List<F32>]) -> F32 {
  parallel.map(channels, channel => peak_in(channel)).max() else 0.0
}

simd fn peak_in(samples: [F32]) -> F32 {
  var peaks = [F32(0); 32], peak = F32(0)
  whole = samples.size - samples.size % 32
  for at in 0..whole by 32 {
    part = samples[at..at + 32]
    for lane in 0..32 { peaks[lane] = max(peaks[lane], part[lane].abs()) }
  }

  for lane in 0..32 { peak = max(peak, peaks[lane]) }
  for sample in samples[whole..] { peak = max(peak, sample.abs()) }
  peak
}
