// Slow, plain versions of the steps that have been tuned, for the tests to compare them with.
import math
import parallel
import ./blocks { hop }
import ./distance { Spread }
import ./ends { End }
import ./filter { Band }
import ./geometry { Grid, Point, Row }
import ./recording { Recording }
import ./span { Span }
import ./steering { EnergyMap, Listener }
import ./subtraction { Fit }
import ./survey { Peak }

const rounds = 5

pub fn without_singers(
  recording: Recording,
  row: Row,
  positions: [Point],
  fit: Fit = :loose,
) -> Recording {
  require recording.channels.size == row.count

  var channels = recording.channels.map(channel => channel.map(sample => F64(sample)))
  var voices = positions.map(position => Voice {
    delays: row.delays(position, recording.rate),
    loudnesses: loudnesses(row, position),
  })

  // Strict fits come first, since loose ones are slow to separate songs that are alike.
  refit(edit voices, edit channels, :strict)
  if fit is :loose { refit(edit voices, edit channels, :loose) }

  Recording {
    rate: recording.rate,
    frames: recording.frames,
    channels: channels.map(channel => channel.map(sample => F32(sample))),
  }
}

// How a singer reaches each microphone, and the sound that has been subtracted for it so far.
type Voice { delays: List<Size>, loudnesses: List<F64>, subtracted: Sound? = none }

// Each channel hears its own share of the song, and of the song's slope, which makes up for a delay
// that's a sample or so out.
type Sound { song: List<F64>, slope: List<F64>, shares: List<Share> }
type Share { song: F64, slope: F64 }

fn refit(edit voices: [Voice], edit channels: [List<F64>], fit: Fit) {
  for _ in 0..rounds {
    for edit voice in voices {
      if voice.subtracted.take() is some(earlier) {
        earlier.add_to(edit channels, voice.delays, 1.0)
      }

      sound = voice.estimate_sound(channels, fit)
      sound.add_to(edit channels, voice.delays, -1.0)
      voice.subtracted = sound
    }
  }
}

fn Sound.add_to(self, edit channels: [List<F64>], delays: [Size], factor: F64) {
  channels.parallel_each((index, edit channel) => {
    (start, end) = (delays[index], delays[index] + channel.size)
    (song, slope, share) = (@song[start..end], @slope[start..end], @shares[index])
    for frame, edit sample in channel {
      sample += factor * (share.song * song[frame] + share.slope * slope[frame])
    }
  })
}

// How loud a singer should be at each microphone. No distance counts as less than half the spacing,
// so that the estimate never rests on one microphone alone.
fn loudnesses(row: Row, position: Point) -> List<F64> {
  List.filled_by(row.count, index => {
    1.0 / max(row.microphone(index).distance_to(position), row.spacing / 2.0)
  })
}

fn Voice.estimate_sound(self, channels: [List<F64>], fit: Fit) -> Sound {
  song = estimate_song(channels, @delays, @loudnesses)

  // The song is silent beyond its ends.
  slope =
    List.filled_by(song.size, time => (song.get(time + 1) else 0.0) - (song.get(time - 1) else 0.0))
  shares = match fit {
    :strict => @loudnesses.map(loudness => Share { song: loudness, slope: 0.0 })
    :loose => parallel.filled_by(channels.size, index => {
      channel = channels[index]
      (start, end) = (@delays[index], @delays[index] + channel.size)
      Share {
        song: share_of(channel, song[start..end]),
        slope: share_of(channel, slope[start..end]),
      }
    })
  }

  Sound { song, slope, shares }
}

// A piece of a song that's this long stays in the processor's cache while the channels are added.
const piece_size = 2048

// Returns the song that best explains the delayed channels.
fn estimate_song(channels: [List<F64>], delays: [Size], loudnesses: [F64]) -> List<F64> {
  var song = List.filled(channels[0].size + (delays.max() else panic("a row has microphones")), 0.0)
  song.parallel_chunks(piece_size, (first, edit piece) => {
    var weights = List.filled(piece.size, 0.0)
    for index, channel in channels {
      (start, loudness) = (delays[index] - first, loudnesses[index])
      for time in max(start, 0)..min(start + channel.size, piece.size) {
        piece[time] += loudness * channel[time - start]
        weights[time] += loudness * loudness
      }
    }

    for time, weight in weights {
      if weight > 0.0 { piece[time] /= weight }
    }
  })

  song
}

// Returns the multiple of `shape` that would leave the least energy if it were subtracted.
fn share_of(samples: [F64], shape: [F64]) -> F64 {
  require samples.size == shape.size

  energy = math.dot(shape, shape)
  if energy == 0.0 { 0.0 } else { math.dot(samples, shape) / energy }
}

pub fn busy_frames(recording: Recording) -> F64 {
  var hops = List.filled(recording.frames.ceil_div(hop), 0.0)
  for channel in recording.channels {
    for frame, sample in channel { hops[frame / hop] += F64(sample) * F64(sample) }
  }

  if hops.sum() == 0.0 { 0.0 } else { F64(hop) / hops.sum(energy => (energy / hops.sum()).powi(2)) }
}

pub fn spread(listener: Listener, peak: Point) -> Spread {
  Spread {
    nearest: end_of_fit(listener, peak, 1.0 / 1.01) else 0.0,
    farthest: end_of_fit(listener, peak, 1.01),
  }
}

fn end_of_fit(listener: Listener, peak: Point, factor: F64) -> F64? {
  points = List.filled_by(300, step => {
    Point { x: peak.x * factor.powi(step), y: peak.y * factor.powi(step) }
  })

  energies = listener.energies(points)
  end = try energies.find_where(energy => F64(energy) < 0.8 * F64(energies[0]))
  points[end].distance()
}

// Each sample of these frames times the other channels' at the same moment of the song, added up
// for each channel. Only frames of `among` count as the others.
fn agreements(rest: Recording, delays: [Size], frames: Span, among: Span) -> List<F64> {
  List.filled_by(rest.channels.size, own => {
    var total = 0.0
    for other, channel in rest.channels {
      for frame in frames.start..frames.end {
        at = frame + delays[own] - delays[other]
        if other != own and among.start <= at < among.end {
          total += F64(rest.channels[own][frame]) * F64(channel[at])
        }
      }
    }

    total
  })
}

fn end_size(clip: Recording, row: Row, band: Band) -> Size {
  min(row.longest_delay(clip.rate) + band.settling(clip.rate, clip.frames), clip.frames / 2)
}

// A sound is cut short if it's mostly at the clip's ends, and is either brief and right at one, or
// unevenly heard. No microphone may be silent.
pub fn cut_end(rest: Recording, row: Row, band: Band, place: Point) -> End? {
  (frames, delays, crossing) =
    (rest.frames, row.delays(place, rest.rate), row.longest_delay(rest.rate))
  (reach, brink) = (end_size(rest, row, band), band.settling(rest.rate, frames) / 2)
  clip = Span { start: 0, end: frames }
  (head, tail) = (Span { start: 0, end: reach }, Span { start: frames - reach, end: frames })
  (early, late) =
    (agreements(rest, delays, head, head).sum(), agreements(rest, delays, tail, tail).sum())
  own = agreements(rest, delays, clip, clip)
  if early + late <= own.sum() / 2.0 { return none }

  first = 2.0 * agreements(rest, delays, Span { start: 0, end: brink }, clip).sum()
  last = agreements(rest, delays, Span { start: frames - brink, end: frames }, clip).sum()
  is_brief = max(first, last) / F64(brink) > own.sum() / (1.1 * F64(crossing))

  levels = loudnesses(row, place)
  gains =
    List.filled_by(row.count, index => own[index] / levels[index] / (levels.sum() - levels[index]))
  is_even =
    gains.sum() > 0.0 and gains.sum().powi(2) >= 0.85 * F64(row.count) * math.dot(gains, gains)
  if is_even and not is_brief { return none }
  if early >= late { :head } else { :tail }
}

pub fn without_end(clip: Recording, row: Row, band: Band, end: End) -> Span {
  reach = end_size(clip, row, band)
  if end is :head {
    Span { start: reach / 2 + 1, end: clip.frames }
  } else {
    Span { start: 0, end: clip.frames - reach / 2 - 1 }
  }
}

// Tries every quarter step around the map's peak, and around its strongest rivals near the row.
pub fn first_peak(listener: Listener, map: EnergyMap) -> Peak {
  grid = map.grid
  peak = Peak { position: grid.point(map.peak()), energy: map.energies[map.peak()] }
  rivals: List<Point> = List
    .filled_by(grid.size(), index => index)
    .filter(index => index / grid.columns < 25 and 2 * map.energies[index] > peak.energy)
    .sorted_by(index => -map.energies[index])
    .first_items(64)
    .map(index => grid.point(index))

  if not rivals.any(place => place.distance_to(peak.position) > 3.0 * grid.step) { return peak }

  var best = peak, top = peak.energy
  for turn, place in [peak.position] + rivals {
    var points = List<Point>()
    for up in -2..=2 {
      for across in -2..=2 {
        points.push(Point {
          x: place.x + F64(across) * grid.step / 4.0,
          y: place.y + F64(up) * grid.step / 4.0,
        })
      }
    }

    for index, energy in listener.energies(points) {
      if energy > best.energy { best = Peak { position: points[index], energy } }
    }

    if turn == 0 { top = best.energy }
  }

  is_apart = best.position.distance_to(peak.position) > 3.0 * grid.step
  is_off_end = 2.0 * best.position.x.abs() > listener.row.length()
  if is_apart and (not is_off_end or 20 * best.energy > 21 * top) { best } else { peak }
}

// Measures every place on the ellipses that's beyond the map, and then twice looks closer at the
// sixteen strongest. A place is how far across an ellipse it is, and how near that ellipse is.
pub fn peak_beyond(listener: Listener, band: Band, grid: Grid) -> Peak {
  length = listener.row.length()
  count = (length * band.high / 343.0).ceil().to_int_clamped(4, 64)
  var gap = 1.0 / F64(count), places = List<(F64, F64)>()
  for ellipse in 0..count {
    for index in 0..4 * count {
      places.push(((F64(index) + 0.5) * gap / 2.0 - 1.0, (F64(ellipse) + 0.5) * gap))
    }
  }

  var looks = 0
  loop {
    places.retain(((across, nearness)) => across.abs() < 1.0 and 1e-6 < nearness < 1.0)
    places.retain(place => not grid.covers(on_ellipse(place, length)))
    points = places.map(place => on_ellipse(place, length))
    energies = listener.energies(points)
    ranks = List.filled_by(points.size, index => index).sorted_by(index => -energies[index])
    if looks == 2 {
      return Peak { position: points[ranks[0]], energy: energies[ranks[0]] }
    }

    (looks, gap) = (looks + 1, gap / 4.0)
    suspects = ranks.first_items(16).sorted().map(index => places[index])
    places.clear()
    for (across, nearness) in suspects {
      for up in -2..=2 {
        for right in -2..=2 {
          places.push((across + F64(right) * gap / 2.0, nearness + F64(up) * gap))
        }
      }
    }
  }
}

fn on_ellipse(place: (F64, F64), length: F64) -> Point {
  (across, nearness) = place
  Point {
    x: length / 4.0 * (1.0 / nearness + nearness) * across,
    y: length / 4.0 * (1.0 / nearness - nearness) * (1.0 - across * across).sqrt(),
  }
}
