// Says in exact arithmetic what a position's energy is. Each way of making the map is proved to
// give that, and none of this is ever run.
import ./beam { Tracks }

// A channel is silent outside the clip.
pub spec fn sample_at(channel: [i16], time: Int) -> Int {
  if 0 <= time < channel.size { channel[time] } else { 0 }
}

// The first `count` channels, delayed and added up.
pub spec fn sum_of_first(tracks: Tracks, delays: [Size], time: Int, count: Int) -> Int {
  decreases count

  if count <= 0 or count > tracks.channels.size or count > delays.size { return 0 }
  last = count - 1
  sum_of_first(tracks, delays, time, last) + sample_at(tracks.channels[last], time - delays[last])
}

pub spec fn sum_at(tracks: Tracks, delays: [Size], time: Int) -> Int {
  sum_of_first(tracks, delays, time, tracks.channels.size)
}

pub spec fn square(number: Int) -> Int {
  opaque

  claim result >= 0
  claim if -32_767 <= number <= 32_767 { result <= 32_767 * 32_767 }

  number * number
}

pub spec fn energy_between(tracks: Tracks, delays: [Size], start: Int, end: Int) -> Int {
  decreases end - start
  claim result >= 0

  if end <= start { return 0 }
  energy_between(tracks, delays, start, end - 1) + square(sum_at(tracks, delays, end - 1))
}

// The sum runs until the last channel has ended.
pub spec fn energy_of(tracks: Tracks, delays: [Size]) -> Int {
  energy_between(tracks, delays, 0, tracks.frames + (delays.max() else 0))
}

pub proof fn first_sums_fit(tracks: Tracks, delays: [Size], time: Int, count: Int) {
  require 0 <= count <= tracks.channels.size
  decreases count
  claim sum_of_first(tracks, delays, time, count).abs() <= count * (32_767 / tracks.channels.size)
  claim sum_of_first(tracks, delays, time, count).abs() <= 32_767

  if count > 0 { first_sums_fit(tracks, delays, time, count - 1) }
}

// However loud the clip is, a sum fits in 16 bits.
pub proof fn sum_fits(tracks: Tracks, delays: [Size], time: Int) {
  claim -32_767 <= sum_at(tracks, delays, time) <= 32_767

  first_sums_fit(tracks, delays, time, tracks.channels.size)
}

pub proof fn energy_fits(tracks: Tracks, delays: [Size], start: Int, end: Int) {
  require start <= end
  decreases end - start
  claim energy_between(tracks, delays, start, end) <= (end - start) * (1 << 30)

  if start < end {
    energy_fits(tracks, delays, start, end - 1)
    sum_fits(tracks, delays, end - 1)
  }
}

pub proof fn energies_join(tracks: Tracks, delays: [Size], start: Int, middle: Int, end: Int) {
  require start <= middle <= end
  decreases end - middle
  claim energy_between(tracks, delays, start, end)
    == energy_between(tracks, delays, start, middle) + energy_between(tracks, delays, middle, end)

  if middle < end { energies_join(tracks, delays, start, middle, end - 1) }
}

proof fn silence_has_no_energy(tracks: Tracks, delays: [Size], start: Int, end: Int) {
  require end <= 0 or every delay in delays { tracks.frames + delay <= start }
  decreases end - start
  claim energy_between(tracks, delays, start, end) == 0

  if start < end { silence_has_no_energy(tracks, delays, start, end - 1) }
}

// A sum may start early or run late, since it's silent there.
pub proof fn padding_adds_nothing(tracks: Tracks, delays: [Size], start: Int, end: Int) {
  require delays.size > 0, start <= 0, every delay in delays { tracks.frames + delay <= end }
  claim energy_between(tracks, delays, start, end) == energy_of(tracks, delays)

  silence_has_no_energy(tracks, delays, start, 0)
}

// The squares of a vector's first lanes, added up.
pub spec fn squares_before(sums: [i16], lane: Int) -> Int {
  decreases lane

  if 0 < lane <= sums.size { squares_before(sums, lane - 1) + square(sums[lane - 1]) } else { 0 }
}

pub proof fn squares_fit(samples: [i16], count: Int) {
  require count >= 0, every sample in samples { sample >= -32_767 }
  decreases count
  claim 0 <= squares_before(samples, count) <= count * (1 << 30)

  if count > 0 { squares_fit(samples, count - 1) }
}

pub proof fn squares_join(samples: [i16], start: Int, part: [i16], count: Int) {
  require 0 <= start <= samples.size - part.size, 0 <= count <= part.size
  require every lane, sample in part { sample == samples[start + lane] }
  decreases count
  claim squares_before(samples, start + count)
    == squares_before(samples, start) + squares_before(part, count)

  if count > 0 { squares_join(samples, start, part, count - 1) }
}
