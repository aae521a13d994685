// Delay and sum: lines the channels up for a position, adds them, and measures the result.
//
// Samples are whole numbers, so nothing here is rounded, and the order of the sums doesn't matter.
import ./energy { energy_between, energy_of, sample_at, square, sum_at, sum_of_first }
import ./walk

// A clip that's ready to be added up. Its samples are small enough that one from each channel can
// be added in 16 bits.
pub data Tracks { channels: List<List<i16>>, frames: Size }
  where channels.size > 0,
    every channel in channels {
      channel.size == frames and is_within(channel, loudest(channels.size))
    }

// This looks at every sample without stopping, so that it's vectorized.
pub simd fn is_within(samples: [i16], limit: Int) -> Bool {
  require limit >= 0
  claim result == every sample in samples { Int(sample).abs() <= limit }

  var least = i16(0), most = i16(0)
  for sample in samples { (least, most) = (min(least, sample), max(most, sample)) }
  -limit <= least and most <= limit
}

// The largest sample that each of this many channels may have.
pub fn loudest(channel_count: Size) -> Int {
  require channel_count > 0

  32_767 / channel_count
}

// The channels' own energies added up, over their first `frames` samples.
pub simd fn Tracks.unaligned(self, frames: Size) -> Int {
  var total = 0
  for channel in @channels {
    for run in channel[..frames].chunks(16 * tile) {
      var squares = [u64(0); 16], samples = [i16(0); span]
      whole_spans = run.size - run.size % span
      for at in 0..whole_spans by span {
        slice = run[at..at + span]
        for lane in 0..span { samples[lane] = slice[lane] }
        add_squares(samples, edit squares)
      }

      for lane in 0..16 { total += Int(squares[lane]) }
      for sample in run[whole_spans..] { total += Int(sample) * Int(sample) }
    }
  }

  total
}

// For one position, how many samples each channel is delayed by.
pub type Delays = List<Size>

// Returns the energy at each position: the sum of the squares of the delayed channels' sum. A
// channel is silent outside the clip, and the sum runs until the last channel has ended, so every
// sample counts once at every position.
pub fn plain_energies(tracks: Tracks, positions: [Delays]) -> List<Int> {
  require every delays in positions { delays.size == tracks.channels.size }
  claim result.size == positions.size
  claim every index, delays in positions { result[index] == energy_of(tracks, delays) }

  positions.map(delays => plain_energy(tracks, delays))
}

fn plain_energy(tracks: Tracks, delays: Delays) -> Int {
  require delays.size == tracks.channels.size
  claim result == energy_of(tracks, delays)

  var energy = 0
  for time in 0..tracks.frames + (delays.max() else panic("a clip has channels")) {
    invariant energy == energy_between(tracks, delays, 0, time)

    var sum = 0
    for index, channel in tracks.channels {
      invariant sum == sum_of_first(tracks, delays, time, index)

      sum += channel.get(time - delays[index]) else 0
    }

    energy += sum * sum
  }

  energy
}

// How many samples are added at a time. They fill eight AVX2 registers.
const span = 128

// A batch of positions finishes one tile of the clip before it starts on the next. Neighboring
// positions read nearly the same samples, so the tile stays in the processor's fastest cache.
const tile = 4 * span
const batch = 128

// Returns the same as `plain_energies`, using vector instructions and every core.
pub fn energies(tracks: Tracks, positions: [Delays]) -> List<Int> {
  require every delays in positions { delays.size == tracks.channels.size }
  tested claim same as plain_energies

  var longest_delay: Size = 0
  for delays in positions {
    for delay in delays { longest_delay = max(longest_delay, delay) }
  }

  if walk.is_worthwhile(tracks, positions.size, longest_delay) {
    return walk.energies(tracks, positions)
  }

  padded = pad(tracks, longest_delay)
  var totals = List.filled(positions.size, 0)
  totals.parallel_chunks(batch, (first, edit part) => {
    padded.add_energies(positions[first..first + part.size], edit part)
  })

  totals
}

// The channels in one list, `stride` apart. Each has `margin` zeros before it and enough after it
// that any delay of up to `margin` is a slice of `length` samples, which is a whole number of
// spans.
type Padded { samples: List<i16>, stride: Size, margin: Size, length: Size }

fn pad(tracks: Tracks, margin: Size) -> Padded {
  length = (tracks.frames + margin).round_up(span)

  // Channels that are a multiple of 4 KB apart compete for the same cache sets, which halves the
  // speed. An odd number of 128-byte units spreads them out.
  stride = (margin + length).round_up(2048) + 9 * 64

  var samples = List.filled(tracks.channels.size * stride, i16(0))
  for index, channel in tracks.channels {
    start = index * stride + margin
    samples[start..start + channel.size].copy_from(channel)
  }

  Padded { samples, stride, margin, length }
}

simd fn Padded.add_energies(self, positions: [Delays], edit totals: [Int]) {
  require totals.size == positions.size

  for from in 0..@length by tile {
    to = min(from + tile, @length)
    for index, delays in positions {
      var squares = [u64(0); 16]
      for time in from..to by span { add_squares(@delayed_sums(delays, time), edit squares) }

      var energy = u64(0)
      for lane in 0..16 { energy = energy +% squares[lane] }
      totals[index] += Int(energy)
    }
  }
}

// Nothing below wraps. Tracks keeps each sum within 16 bits, so four squares fit in 32, and a
// tile's fit in 64. The wrapping operators only spare the vector code its overflow checks.
inline fn Padded.delayed_sums(self, delays: [Size], time: Size) -> [i16; span] {
  var sums = [i16(0); span], undelayed = @margin + time
  for delay in delays {
    slice = @samples[undelayed - delay..undelayed - delay + span]
    for lane in 0..span { sums[lane] = sums[lane] +% slice[lane] }
    undelayed += @stride
  }

  sums
}

// Squaring two neighbors and adding them is one instruction. Widening is slower, so it comes last.
inline fn add_squares(sums: [i16; span], edit squares: [u64; 16]) {
  var pairs = [u32(0); span / 2]
  for lane in 0..span / 2 {
    (even, odd) = (i32(sums[2 * lane]), i32(sums[2 * lane + 1]))
    pairs[lane] = u32.wrap(even *% even +% odd *% odd)
  }

  for lane in 0..16 {
    (first, second) = (pairs[lane] +% pairs[lane + 16], pairs[lane + 32] +% pairs[lane + 48])
    squares[lane] = squares[lane] +% u64(first) +% u64(second)
  }
}
