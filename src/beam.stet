// Delay and sum: lines the channels up for a position, adds them, and measures the result.
//
// Samples are whole numbers, so nothing here is rounded, and the order of the sums doesn't matter.

// A clip that's ready to be added up. Its samples are small enough that one from each channel can
// be added in 16 bits.
pub data Tracks { channels: List<List<i16>>, frames: Size }
  where channels.size > 0,
    every channel in channels {
      channel.size == frames
        and every sample in channel { Int(sample).abs() <= loudest(channels.size) }
    }

// The largest sample that each of this many channels may have.
pub fn loudest(channel_count: Size) -> Int {
  require channel_count > 0

  32_767 / channel_count
}

// For one position, how many samples each channel is delayed by.
pub type Delays = List<Size>

// Returns the energy at each position: the sum of the squares of the delayed channels' sum. A
// channel is silent outside the clip, and the sum runs until the last channel has ended, so every
// sample counts once at every position.
pub fn plain_energies(tracks: Tracks, positions: [Delays]) -> List<Int> {
  require every delays in positions { delays.size == tracks.channels.size }

  positions.map(delays => {
    var energy = 0
    for time in 0..tracks.frames + (delays.max() else panic("a clip has channels")) {
      var sum = 0
      for index, channel in tracks.channels { sum += channel.get(time - delays[index]) else 0 }
      energy += sum * sum
    }

    energy
  })
}

// How many samples are added at a time. They fill eight AVX2 registers.
const span = 128

// A batch of positions finishes one tile of the clip before it starts on the next. Neighboring
// positions read nearly the same samples, so the tile stays in the processor's fastest cache.
const tile = 4 * span
const batch = 128

// Returns the same as `plain_energies`, using vector instructions and every core.
pub fn energies(tracks: Tracks, positions: [Delays]) -> List<Int> {
  require every delays in positions { delays.size == tracks.channels.size }
  tested claim same as plain_energies

  var longest_delay: Size = 0
  for delays in positions {
    for delay in delays { longest_delay = max(longest_delay, delay) }
  }

  padded = pad(tracks, longest_delay)
  var totals = List.filled(positions.size, 0)
  totals.parallel_chunks(batch, (first, edit part) => {
    padded.add_energies(positions[first..first + part.size], edit part)
  })

  totals
}

// The channels in one list, `stride` apart. Each has `margin` zeros before it and enough after it
// that any delay of up to `margin` is a slice of `length` samples, which is a whole number of
// spans.
type Padded { samples: List<i16>, stride: Size, margin: Size, length: Size }

fn pad(tracks: Tracks, margin: Size) -> Padded {
  length = (tracks.frames + margin).round_up(span)

  // Channels that are a multiple of 4 KB apart compete for the same cache sets, which halves the
  // speed. An odd number of 128-byte units spreads them out.
  stride = (margin + length).round_up(2048) + 9 * 64

  var samples = List.filled(tracks.channels.size * stride, i16(0))
  for index, channel in tracks.channels {
    start = index * stride + margin
    samples[start..start + channel.size].copy_from(channel)
  }

  Padded { samples, stride, margin, length }
}

simd fn Padded.add_energies(self, positions: [Delays], edit totals: [Int]) {
  require totals.size == positions.size

  for from in 0..@length by tile {
    to = min(from + tile, @length)
    for index, delays in positions {
      var energy = 0
      for time in from..to by span { energy += @span_energy(delays, time) }
      totals[index] += energy
    }
  }
}

// Nothing here wraps, since Tracks keeps each sum within 16 bits. The wrapping operators only spare
// the vector code its overflow checks.
inline fn Padded.span_energy(self, delays: [Size], time: Size) -> Int {
  var sums = [i16(0); span], undelayed = @margin + time
  for delay in delays {
    slice = @samples[undelayed - delay..undelayed - delay + span]
    for lane in 0..span { sums[lane] = sums[lane] +% slice[lane] }
    undelayed += @stride
  }

  var energy = 0
  for lane in 0..span { energy = energy +% Int(i32(sums[lane]) * i32(sums[lane])) }
  energy
}
