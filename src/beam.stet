// Delay and sum: lines the channels up for a position, adds them, and measures the result.
//
// Samples are whole numbers, so nothing here is rounded, and the order of the sums doesn't matter.

// A clip that's ready to be added up. Its samples are small enough that one from each channel can
// be added in 16 bits.
pub data Tracks { channels: List<List<i16>>, frames: Size }
  where every channel in channels {
    channel.size == frames
      and every sample in channel { Int(sample).abs() <= loudest(channels.size) }
  }

// The largest sample that each of this many channels may have.
pub fn loudest(channel_count: Size) -> Int { 32_767 / max(channel_count, 1) }

// For one position, how many samples each channel is delayed by.
pub type Delays = List<Size>

// Returns the energy at each position: the sum of the squares of the delayed channels' sum. A
// channel is silent outside the clip, and the sum runs until the last channel has ended, so every
// sample counts once at every position.
pub fn plain_energies(tracks: Tracks, positions: [Delays]) -> List<Int> {
  require every delays in positions { delays.size == tracks.channels.size }

  positions.map(delays => {
    var energy = 0
    for time in 0..tracks.frames + (delays.max() else 0) {
      var sum = 0
      for index, channel in tracks.channels { sum += channel.get(time - delays[index]) else 0 }
      energy += sum * sum
    }

    energy
  })
}
