// Delay and sum: lines the channels up for a position, adds them, and measures the result.
//
// Samples are whole numbers, so nothing here is rounded, and the order of the sums doesn't matter.
import ./energy {
  energy_between, energy_of, sample_at, square, squares_before, sum_at, sum_of_first,
}
import ./walk

// A clip that's ready to be added up. Its samples are small enough that one from each channel can
// be added in 16 bits.
pub data Tracks { channels: List<List<i16>>, frames: Size }
  where 0 < channels.size <= 256,
    frames <= most_frames,
    every channel in channels {
      channel.size == frames and is_within(channel, loudest(channels.size))
    }

// A WAV file holds fewer frames than this, and no delay is much longer than its clip. These limits
// keep an energy within 64 bits.
pub const most_frames = 1 << 30
pub const greatest_delay = 2 * most_frames

// This looks at every sample without stopping, so that it's vectorized.
pub simd fn is_within(samples: [i16], limit: Int) -> Bool {
  require limit >= 0
  claim result == every sample in samples { Int(sample).abs() <= limit }

  var least = i16(0), most = i16(0)
  for sample in samples { (least, most) = (min(least, sample), max(most, sample)) }
  -limit <= least and most <= limit
}

// The largest sample that each of this many channels may have.
pub fn loudest(channel_count: Size) -> Int {
  require channel_count > 0

  32_767 / channel_count
}

// The channels' own energies added up, over their first `frames` samples.
pub fn Tracks.unaligned(self, frames: Size) -> Int {
  require frames <= @frames
  claim result == @channels.sum(channel => squares_before(channel, frames))

  @channels.sum(channel => own_energy(channel, frames))
}

simd fn own_energy(channel: [i16], frames: Size) -> Int {
  proved require frames <= channel.size <= most_frames
    and every sample in channel { sample >= -32_767 }
  claim never panics
  claim result == squares_before(channel, frames)

  var squares = [u64(0); 16], samples = [i16(0); span]
  whole_spans = frames / span
  for index in 0..whole_spans {
    invariant squares.sum() == squares_before(channel, index * span)

    slice = channel[index * span..index * span + span]
    for lane in 0..span { samples[lane] = slice[lane] }
    proof energy.squares_fit(channel, index * span)
    proof energy.squares_join(channel, index * span, samples, span)
    add_squares(samples, edit squares)
  }

  proof energy.squares_fit(channel, whole_spans * span)
  var total = total_of(squares)
  for at in whole_spans * span..frames {
    invariant total == squares_before(channel, at)

    proof energy.squares_fit(channel, at + 1)
    total += Int(channel[at]) * Int(channel[at])
  }

  total
}

// For one position, how many samples each channel is delayed by.
pub type Delays = List<Size>

// Whether each position has a delay for every channel, and none is longer than `limit`.
pub fn Tracks.suits(self, positions: [Delays], limit: Size) -> Bool {
  positions.all(delays => delays.size == @channels.size and delays.all(delay => delay <= limit))
}

// Returns the energy at each position: the sum of the squares of the delayed channels' sum. A
// channel is silent outside the clip, and the sum runs until the last channel has ended, so every
// sample counts once at every position.
pub fn plain_energies(tracks: Tracks, positions: [Delays]) -> List<Int> {
  require tracks.suits(positions, greatest_delay)
  claim never panics
  claim result.size == positions.size
  claim every index, delays in positions { result[index] == energy_of(tracks, delays) }

  positions.map(delays => plain_energy(tracks, delays))
}

fn plain_energy(tracks: Tracks, delays: Delays) -> Int {
  require delays.size == tracks.channels.size, every delay in delays { delay <= greatest_delay }
  claim never panics
  claim result == energy_of(tracks, delays)

  var total = 0
  for time in 0..tracks.frames + (delays.max() else panic("a clip has channels")) {
    invariant total == energy_between(tracks, delays, 0, time)

    var sum = 0
    for index, channel in tracks.channels {
      invariant sum == sum_of_first(tracks, delays, time, index) and sum.abs() <= 32_768 * index

      sum += channel.get(time - delays[index]) else 0
    }

    proof energy.energy_fits(tracks, delays, 0, time + 1)
    total += sum * sum
  }

  total
}

// How many samples are added at a time. They fill eight AVX2 registers.
const span = 128

// A batch of positions finishes one tile of the clip before it starts on the next. Neighboring
// positions read nearly the same samples, so the tile stays in the processor's fastest cache.
const tile = 4 * span
const batch = 128

// Returns the same as `plain_energies`, using vector instructions and every core.
pub fn energies(tracks: Tracks, positions: [Delays]) -> List<Int> {
  require tracks.suits(positions, greatest_delay)
  claim same as plain_energies
  claim never panics

  longest_delay = longest_of(positions)
  if walk.is_worthwhile(tracks, positions.size, longest_delay) {
    return walk.energies(tracks, positions)
  }

  afresh_energies(tracks, positions, longest_delay)
}

fn longest_of(positions: [Delays]) -> Size {
  claim every delays in positions {
    every delay in delays { delay <= result }
  }

  claim result == 0 or any delays in positions { delays.has(result) }

  var longest: Size = 0
  for delays in positions { longest = max(longest, delays.max() else 0) }

  longest
}

// Adds up every channel again for each position.
fn afresh_energies(tracks: Tracks, positions: [Delays], longest_delay: Size) -> List<Int> {
  proved require longest_delay <= greatest_delay and tracks.suits(positions, longest_delay)
  claim never panics
  claim result.size == positions.size
  claim every index, delays in positions { result[index] == energy_of(tracks, delays) }

  padded = pad(tracks, longest_delay)
  var totals = List.filled(positions.size, 0)
  totals.parallel_chunks(batch, (first, edit part) => {
    invariant every index in 0..min(first, positions.size) {
      totals[index] == energy_of(tracks, positions[index])
    }

    padded.find_energies(positions[first..first + part.size], edit part)
  })

  totals
}

// The channels in one list, `stride` apart. Each has `margin` zeros before it and enough after it
// that any delay of up to `margin` is a slice of `length` samples, which is a whole number of
// spans.
type Padded { tracks: read Tracks, samples: List<i16>, stride: Size, margin: Size, length: Size }
  claim @length % span == 0 and @tracks.frames + @margin <= @length < 1 << 32
  claim @margin + @length <= @stride and @samples.size == @tracks.channels.size * @stride
  claim every index, channel in @tracks.channels {
    holds(@samples, index * @stride, @stride, @margin, channel)
  }

// Whether `size` of the samples from `start` on are this channel, after `margin` zeros.
spec fn holds(samples: [i16], start: Int, size: Int, margin: Int, channel: [i16]) -> Bool {
  0 <= start
    and start + size <= samples.size
    and every at in start..start + size { samples[at] == sample_at(channel, at - start - margin) }
}

fn pad(tracks: Tracks, margin: Size) -> Padded {
  from tracks
  proved require margin <= greatest_delay
  claim never panics
  claim result.tracks == tracks and result.margin == margin

  length = (tracks.frames + margin).round_up(span)

  // Channels that are a multiple of 4 KB apart compete for the same cache sets, which halves the
  // speed. An odd number of 128-byte units spreads them out.
  stride = (margin + length).round_up(2048) + 9 * 64

  var samples = List.filled(tracks.channels.size * stride, i16(0))
  for index, channel in tracks.channels {
    // The earlier channels are in place, and the rest is still silent.
    invariant every done in 0..index {
      holds(samples, done * stride, stride, margin, tracks.channels[done])
    }

    invariant every at in index * stride..samples.size { samples[at] == 0 }

    start = index * stride + margin
    samples[start..start + channel.size].copy_from(channel)
  }

  Padded { tracks, samples, stride, margin, length }
}

simd fn Padded.find_energies(self, positions: [Delays], edit totals: [Int]) {
  require totals.size == positions.size
  proved require @tracks.suits(positions, @margin)
  claim never panics
  claim every index, delays in positions { totals[index] == energy_of(@tracks, delays) }

  totals.fill(0)
  var from = 0
  while from < @length {
    invariant every index, delays in positions {
      totals[index] == energy_between(@tracks, delays, 0, from)
    }

    to = min(from + tile, @length)
    for index, delays in positions {
      proof energy.energy_fits(@tracks, delays, 0, to)
      totals[index] += @energy_in_tile(delays, from, to)
    }

    from = to
  }

  prove every index, delays in positions { totals[index] == energy_of(@tracks, delays) } by {
    energy.padding_adds_nothing(@tracks, delays, 0, @length)
  }
}

// From here on, the wrapping operators only spare the vector code its overflow checks. Tracks keeps
// each sum within 16 bits, so four squares fit in 32, and a tile's fit in 64.
inline fn Padded.energy_in_tile(self, delays: [Size], from: Size, to: Size) -> Int {
  proved require from % span == 0 and to % span == 0 and from <= to <= @length
  proved require delays.size == @tracks.channels.size and every delay in delays { delay <= @margin }
  claim never panics
  claim result == energy_between(@tracks, delays, from, to)

  var squares = [u64(0); 16], time = from
  while time < to {
    invariant time % span == 0 and from <= time <= to
    invariant squares.sum() == energy_between(@tracks, delays, from, time)

    sums = @delayed_sums(delays, time)
    proof energy.energy_fits(@tracks, delays, from, time)
    proof energy.energies_join(@tracks, delays, from, time, time + span)
    proof span_has_energy(@tracks, delays, time, sums, span)
    add_squares(sums, edit squares)
    time += span
  }

  proof energy.energy_fits(@tracks, delays, from, to)
  total_of(squares)
}

inline fn total_of(squares: [u64; 16]) -> Int {
  proved require squares.sum() < 1 << 63
  claim never panics
  claim result == squares.sum()

  var total = u64(0)
  for lane in 0..16 {
    invariant total == squares[..lane].sum()

    total = total +% squares[lane]
  }

  Int(total)
}

inline fn Padded.delayed_sums(self, delays: [Size], time: Size) -> [i16; span] {
  proved require time + span <= @length
  proved require delays.size == @tracks.channels.size and every delay in delays { delay <= @margin }
  claim never panics
  claim every lane in 0..span { result[lane] == sum_at(@tracks, delays, time + lane) }
  claim every lane in 0..span { result[lane] >= -32_767 }

  var sums = [i16(0); span], undelayed = @margin + time
  for index, delay in delays {
    invariant undelayed == index * @stride + @margin + time
    invariant every lane in 0..span {
      sums[lane] == sum_of_first(@tracks, delays, time + lane, index)
    }

    slice = @samples[undelayed - delay..undelayed - delay + span]
    for lane in 0..span {
      proof energy.first_sums_fit(@tracks, delays, time + lane, index + 1)
      sums[lane] = sums[lane] +% slice[lane]
    }

    undelayed += @stride
  }

  sums
}

// Squaring two neighbors and adding them is one instruction. Widening is slower, so it comes last.
inline fn add_squares(sums: [i16; span], edit squares: [u64; 16]) {
  proved require (every lane in 0..span { sums[lane] >= -32_767 }) and squares.sum() < 1 << 63
  claim squares.sum() == (old squares).sum() + squares_before(sums, span)

  var pairs = [u32(0); span / 2]
  for lane in 0..span / 2 {
    pairs[lane] = paired_square(sums[2 * lane], sums[2 * lane + 1])
  }

  for lane in 0..16 {
    invariant squares.sum()
      == (old squares).sum()
        + squares_before(sums, 2 * lane)
        + squares_before(sums, 2 * lane + 32)
        - squares_before(sums, 32)
        + squares_before(sums, 2 * lane + 64)
        - squares_before(sums, 64)
        + squares_before(sums, 2 * lane + 96)
        - squares_before(sums, 96)

    (first, second) = (pairs[lane] +% pairs[lane + 16], pairs[lane + 32] +% pairs[lane + 48])
    squares[lane] = squares[lane] +% u64(first) +% u64(second)
  }
}

pub inline fn paired_square(even: i16, odd: i16) -> u32 {
  claim result == square(even) + square(odd)
  claim if even >= -32_767 { result < 1 << 31 }

  u32.wrap(i32(even) *% i32(even) +% i32(odd) *% i32(odd))
}

proof fn span_has_energy(tracks: Tracks, delays: [Size], time: Int, sums: [i16], count: Int) {
  require 0 <= count <= sums.size
  require every lane in 0..sums.size { sums[lane] == sum_at(tracks, delays, time + lane) }
  decreases count
  claim squares_before(sums, count) == energy_between(tracks, delays, time, time + count)

  if count > 0 { span_has_energy(tracks, delays, time, sums, count - 1) }
}
