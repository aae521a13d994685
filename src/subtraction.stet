// Takes known singers out of a recording, so that fainter ones can be heard.
import math
import ./geometry { Point, Row }
import ./recording { Recording }

// Each singer leaks a little into the estimate of the others' songs, so subtracting one puts back a
// faint copy of another. Every round shrinks those copies.
const rounds = 3

pub fn without_singers(recording: Recording, row: Row, positions: [Point]) -> Recording {
  require recording.channels.size == row.count

  var channels = recording.channels.map(channel => channel.map(sample => F64(sample)))
  for _ in 0..rounds {
    for position in reverse positions {
      delays = row.delays(position, recording.rate)
      song = estimate_song(channels, delays, loudnesses(row, position))
      channels.parallel_each((index, edit channel) => {
        remove_song(edit channel, song[delays[index]..delays[index] + channel.size + 2])
      })
    }
  }

  Recording {
    rate: recording.rate,
    frames: recording.frames,
    channels: channels.map(channel => channel.map(sample => F32(sample))),
  }
}

// How loud a singer should be at each microphone. No distance counts as less than half the spacing,
// so that the estimate never rests on one microphone alone.
fn loudnesses(row: Row, position: Point) -> List<F64> {
  List.filled_by(row.count, index => {
    1.0 / max(row.microphone(index).distance_to(position), row.spacing / 2.0)
  })
}

// Returns the song that best explains the delayed channels, with a silent sample at each end.
fn estimate_song(channels: [List<F64>], delays: [Size], loudnesses: [F64]) -> List<F64> {
  size = channels[0].size + (delays.max() else panic("a row has microphones")) + 2
  var sums = List.filled(size, 0.0), weights = List.filled(size, 0.0)
  for index, channel in channels {
    (start, loudness) = (1 + delays[index], loudnesses[index])
    for frame, sample in channel {
      sums[start + frame] += loudness * sample
      weights[start + frame] += loudness * loudness
    }
  }

  List.filled_by(size, time => if weights[time] > 0.0 { sums[time] / weights[time] } else { 0.0 })
}

// The song has an extra sample at each end. Its slope is fitted too, which makes up for a delay
// that's a sample or so out.
fn remove_song(edit channel: [F64], song: [F64]) {
  require song.size == channel.size + 2

  slope = List.filled_by(channel.size, frame => song[frame + 2] - song[frame])
  remove_share(edit channel, song[1..song.size - 1])
  remove_share(edit channel, slope)
}

// Subtracts the multiple of `shape` that leaves the least energy.
fn remove_share(edit samples: [F64], shape: [F64]) {
  require samples.size == shape.size

  energy = math.dot(shape, shape)
  if energy == 0.0 { return }
  share = math.dot(samples, shape) / energy
  for index, edit sample in samples { sample -= share * shape[index] }
}
