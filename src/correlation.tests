import random
import ./beam { loudest, plain_energies }

// The estimates have to be far better than the slack that's allowed for them.
fn expect_close(tracks: Tracks, longest_lag: Size, positions: [Delays]) {
  count = tracks.channels.size
  correlations = Correlations.new(count, tracks.frames, longest_lag, (start, end) => Tracks {
    channels: tracks.channels.map(channel => copy channel[start..end]),
    frames: end - start,
  })

  expect correlations.unaligned
    == tracks.channels.sum(channel => channel.sum(sample => Int(sample) * Int(sample)))

  // This is a millionth of the most energy that any position could have.
  rounding = 1e-6 * F64(count * correlations.unaligned)
  for index, energy in plain_energies(tracks, positions) {
    Bounds { least, most } = correlations.energy(positions[index])
    expect ((least + most) / 2.0).is_near(F64(energy), rounding)
    expect ((most - least) / 2.0).is_near(50.0 * rounding, rounding / 1000.0)
  }
}

fn expect_close_on_noise(seed: Int, channel_count: Size, frames: Size, longest_lag: Size) {
  var rng = random.new(seed), channels = List<List<i16>>(), positions = List<Delays>()
  limit = loudest(channel_count)
  for late in 0..channel_count {
    channels.push(List.filled_by(frames, _ => i16(rng.between(-limit, limit))))
    positions.push(List.filled_by(channel_count, _ => rng.between(0, longest_lag)))
    positions.push(List.filled_by(channel_count, index => if index == late {
      longest_lag
    } else {
      0
    }))
  }

  expect_close(Tracks { channels, frames }, longest_lag, positions)
}

test "estimates are close to the plain energies" (seed: Int, channels: u8, frames: u16, lag: u8) {
  expect_close_on_noise(seed, 2 + channels % 3, frames % 1800, lag % 34)
}

// With lags of up to 16, a window starts every 96 frames, and a piece every 768.
test "they're close at the edges of a window and of a piece, and with more pieces than a batch or a sum" {
  expect_close_on_noise(1, 2, each(0, 1, 96, 97, 767, 768, 769, 784, 785, 7000, 26_000), 16)
}

test "they're close on the loudest clip" {
  channels = List.filled(2, List.filled(5000, i16(loudest(2))))
  expect_close(Tracks { channels, frames: 5000 }, 16, [[0, 0], [16, 0], [0, 5]])
}

// Rounding grows with the transform and the number of pairs, and is worst if one pitch has it all.
test "they're close for the default row, on noise and on a tone" {
  set_time_limit(120s)
  expect_close_on_noise(1, 16, 1000, 421)

  channels = List.filled_by(16, index => List.filled_by(1000, frame => {
    i16(
      (F64(loudest(16)) * (0.59 * F64(frame + 3 * index)).sin()).to_int() else panic("it's small")
    )
  }))

  positions: List<Delays> = [List.filled(16, 0), List.filled_by(16, index => 3 * index)]
  expect_close(Tracks { channels, frames: 1000 }, 421, positions)
}

test "the default row is always affordable, and a long one needs a long clip" {
  expect is_affordable(16, 480, 421)
  expect not is_affordable(32, 48_000, 869) and is_affordable(32, 60 * 48_000, 869)
}
