// Answers questions about what's left of a recording, without making its map.
//
// Most of them are about that map, such as where its peak is. Estimates rule out most positions.
// Those that they can't are measured by delay and sum, so each answer is exactly the one that the
// whole map would give.
//
// The others describe the sound that lines up at one place, so that its kind can be judged.
// `spectrum` says which pitches it has. `lined_up`, `lined_up_in` and `agreement` say how much of
// it there is, when it's heard, and by which microphones.
import parallel
import ./beam { Tracks }
import ./bounds { Bounds, shortlist }
import ./correlation { Correlations }
import ./filter { Band }
import ./geometry { Point, Row, SampleRate }
import ./leftover { Channel, Loudness, run }
import ./pitch { Spectrum }
import ./span { Span }
import ./steering { Listener }
import ./subtraction { Rest }

pub type Survey {
  channels: List<Channel>,
  frames: Size,
  row: Row,
  rate: SampleRate,
  pub readonly gain: F64,
  energy: F64,
  correlations: Correlations? = none,
}

pub data Peak { position: Point, energy: Int }

// `loudness` has to be that of `rest`.
pub fn Survey.new(rest: Rest, row: Row, loudness: Loudness) -> Survey {
  from rest
  require rest.recording.channels.size == row.count

  Survey {
    channels: rest.channels(),
    frames: rest.recording.frames,
    row,
    rate: rest.recording.rate,
    gain: steering.gain_for(loudness.peak, row),
    energy: loudness.energy,
  }
}

// The contrast of a peak with this power, which is its energy without the gain.
pub fn Survey.contrast_of(self, power: F64) -> F64 {
  if @energy == 0.0 { 0.0 } else { power / @energy }
}

// Returns the peak of a map of these points, unless it has less than this contrast.
pub fn Survey.peak(edit self, points: [Point], least_contrast: F64) -> Peak? {
  @correlate()
  correlations = @correlations else return @strongest(points, least_contrast)
  @peak_within(points, @estimates(points), correlations.unaligned, least_contrast)
}

// Returns the indexes of the `count` strongest points, in order. Unlike the other answers, this one
// may settle a near tie either way.
pub fn Survey.strongest_few(edit self, points: [Point], count: Size) -> List<Size> {
  @correlate()
  estimates = @estimates(points)
  var indexes = List.filled_by(points.size, index => Size(index))
  indexes.sort_by(index => -estimates[index].most)
  indexes.first_items(count).sorted()
}

fn Survey.correlate(edit self) {
  longest_lag = @row.longest_delay(@rate)
  if @correlations is none and correlation.is_affordable(@row.count, @frames, longest_lag) {
    @correlations =
      Correlations.new(@row.count, @frames, longest_lag, (start, end) => @tracks(start, end))
  }
}

// A row that's too long to correlate has its points measured.
fn Survey.estimates(self, points: [Point]) -> List<Bounds> {
  match @correlations {
    some(correlations) =>
      parallel.map(points, point => correlations.energy(@row.delays(point, @rate)))
    none =>
      @measure(points).energies.map(energy => Bounds { least: F64(energy), most: F64(energy) })
  }
}

// Measures only the positions that the estimates don't rule out.
fn Survey.peak_within(
  self,
  points: [Point],
  estimates: [Bounds],
  unaligned: Int,
  least_contrast: F64,
) -> Peak? {
  highest = estimates.max_by(each => each.most) else panic("a map has a position")
  if steering.contrast(highest.most, unaligned) < least_contrast { return none }
  @strongest(shortlist(estimates).map(index => points[index]), least_contrast)
}

// In a tie, this takes the first, as a map does.
pub fn Survey.strongest(self, points: [Point], least_contrast: F64) -> Peak? {
  Measured { energies, unaligned } = @measure(points)
  index = steering.strongest(energies)
  if steering.contrast(F64(energies[index]), unaligned) < least_contrast { return none }
  Peak { position: points[index], energy: energies[index] }
}

// Returns the index of the first point that has less than this energy.
pub fn Survey.first_below(self, points: [Point], limit: F64) -> Size? {
  var doubtful = List<Size>(), surely: Size? = none
  for index, point in points {
    if @correlations is some(correlations)
        and correlations.energy(@row.delays(point, @rate)).is_below(limit) is some(is_below) {
      if not is_below { continue }
      surely = index
      break
    }

    doubtful.push(index)
  }

  // It's usually one of the first few.
  first_few = min(doubtful.size, 12)
  for batch in [doubtful[..first_few], doubtful[first_few..]] {
    if batch.is_empty() { break }
    energies = @measure(batch.map(index => points[index])).energies
    if energies.find_where(energy => F64(energy) < limit) is some(place) { return batch[place] }
  }

  surely
}

// Listens at a point with two halves of the row. They're interleaved unevenly, since every other
// microphone would make ghosts of its own.
pub fn Survey.spectrum(self, point: Point, band: Band) -> Spectrum {
  delays = @row.delays(point, @rate)
  longest = delays.max() else panic("a row has microphones")
  Spectrum.new(band, @rate, @frames, (start, size) => {
    var samples = List.filled(size, F32(0)), halves = [copy samples, copy samples]
    for index, channel in @channels {
      channel.read(start + longest - delays[index], edit samples)
      for at, edit sum in halves[index.count_ones() % 2] { sum += samples[at] }
    }

    halves
  })
}

// How much more energy a peak has than sound that doesn't line up.
pub fn Survey.lined_up(self, peak: Peak) -> F64 { F64(peak.energy) - @energy * @gain * @gain }

// The same at a point, for just this part of the clip.
pub fn Survey.lined_up_in(self, part: Span, point: Point) -> F64 {
  tracks = @tracks(part.start, part.end)
  unaligned = tracks.unaligned(part.size())
  F64(@listen_to(tracks).energies([point])[0] - unaligned)
}

// Each sample times the other channels' sum, once they're lined up for a point. That's added up for
// each channel, and for each frame of the clip.
pub data Agreement { by_channel: List<F64>, by_frame: List<F64> }

pub fn Survey.agreement(self, point: Point) -> Agreement {
  delays = @row.delays(point, @rate)
  var samples = List.filled(@frames, F32(0))
  var sums = List.filled(@frames + @row.longest_delay(@rate), 0.0)
  for index, channel in @channels {
    channel.read(0, edit samples)
    for frame, sample in samples { sums[frame + delays[index]] += F64(sample) }
  }

  var by_channel = List.filled(@row.count, 0.0), by_frame = List.filled(@frames, 0.0)
  for index, channel in @channels {
    channel.read(0, edit samples)
    for frame, sample in samples {
      product = F64(sample) * (sums[frame + delays[index]] - F64(sample))
      by_channel[index] += product
      by_frame[frame] += product
    }
  }

  Agreement { by_channel, by_frame }
}

type Measured { energies: List<Int>, unaligned: Int }

// A few points are measured on pieces of the clip that fit the processor's cache. The pieces
// overlap by the longest delay, and the overlaps' own energies are taken away, which leaves the
// exact total.
fn Survey.measure(self, points: [Point]) -> Measured {
  overlap = @row.longest_delay(@rate)
  piece_size = if points.size > 512 { max(@frames, 1) } else { max(32 * overlap, 2048) }
  pieces = parallel.filled_by(@frames.ceil_div(piece_size), piece => {
    (start, end) = (piece * piece_size, min((piece + 1) * piece_size, @frames))
    beyond = min(end + overlap, @frames)
    tracks = @tracks(start, beyond)
    unaligned = tracks.unaligned(end - start)
    var energies = @listen_to(tracks).energies(points)
    if beyond > end {
      for index, twice in @listen_to(@tracks(end, beyond)).energies(points) {
        energies[index] -= twice
      }
    }

    Measured { energies, unaligned }
  })

  Measured {
    energies: List.filled_by(points.size, index => pieces.sum(piece => piece.energies[index])),
    unaligned: pieces.sum(piece => piece.unaligned),
  }
}

fn Survey.listen_to(self, take tracks: Tracks) -> Listener {
  Listener { row: @row, rate: @rate, tracks }
}

fn Survey.tracks(self, start: Size, end: Size) -> Tracks {
  frames = end - start
  var channels = List.filled_by(@channels.size, _ => List.filled(frames, i16(0)))
  var samples = [F32(0); run]
  for at in 0..frames by run {
    size = min(run, frames - at)
    for index, edit channel in channels {
      @channels[index].read(start + at, edit samples[..size])
      steering.scale(samples[..size], @gain, edit channel[at..at + size])
    }
  }

  Tracks { channels, frames }
}
