import ./geometry { SampleRate }

// What each microphone heard, from the left of the row to the right. Samples run from -1 to 1.
pub data Recording { rate: SampleRate, frames: Size, channels: List<List<F32>> }
  where 2 <= channels.size <= 256, every channel in channels { channel.size == frames }

pub fn Recording.seconds(self) -> F64 { F64(@frames) / F64(@rate) }

pub fn Recording.energy(self) -> F64 {
  @channels.sum(channel => channel.sum(sample => F64(sample) * F64(sample)))
}

// Returns the largest magnitude of any sample, or 0 if there are none.
pub fn peak_of(channels: [List<F32>]) -> F32 {
  var peak = F32(0)
  for channel in channels {
    for sample in channel { peak = max(peak, sample.abs()) }
  }

  peak
}
