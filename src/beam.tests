import random

test "energies, worked by hand" {
  tracks = Tracks { channels: [[1, 2, 0], [0, 1, 2]], frames: 3 }

  // The sums are 1 3 2, then 0 2 4 0, and then 1 2 1 2.
  expect plain_energies(tracks, [[0, 0], [1, 0], [0, 1]]) == [14, 20, 10]
}

test "channels that don't overlap add their own energies" {
  tracks = Tracks { channels: [[3, -4], [5, 12]], frames: 2 }
  expect plain_energies(tracks, [[0, 2], [700, 0]]) == [25 + 169, 25 + 169]
}

test "the unaligned energy is the channels' own, up to a frame" {
  var rng = random.new(1)
  (tracks, frames) =
    (random_tracks(edit rng, 3, 300), each(0, 1, span - 1, span, 2 * span + 1, 300))
  expect tracks.unaligned(frames)
    == tracks.channels.sum(channel => channel[..frames].sum(sample => Int(sample) * Int(sample)))
}

test "an empty clip has no energy" {
  expect plain_energies(Tracks { channels: [[], []], frames: 0 }, [[0, 0], [3, 0]]) == [0, 0]
}

fn random_tracks(edit rng: random.Rng, channel_count: Size, frames: Size) -> Tracks {
  limit = loudest(channel_count)
  var channels = List<List<i16>>()
  for _ in 0..channel_count {
    channels.push(List.filled_by(frames, _ => i16(rng.between(-limit, limit))))
  }

  Tracks { channels, frames }
}

// Compares a fast version with the plain one, on drawn samples and `count` drawn positions.
pub fn expect_agreement(
  fast: fn(Tracks, [Delays]) -> List<Int>,
  seed: Int,
  channel_count: Size,
  frames: Size,
  count: Size,
  longest: Size,
) {
  var rng = random.new(seed), positions = List<Delays>()
  tracks = random_tracks(edit rng, channel_count, frames)
  for _ in 0..count {
    positions.push(List.filled_by(channel_count, _ => rng.between(0, longest)))
  }

  expect fast(tracks, positions) == plain_energies(tracks, positions)
}

test "the vector version agrees with the plain one" (
  seed: Int,
  channels: u8,
  frames: u16,
  count: u8,
  longest: u8,
) {
  expect_agreement(energies, seed, 1 + channels % 20, frames % 1200, count % 4, longest)
}

test "they agree at the edges of a span and of a tile" {
  frames = each(0, 1, span - 1, span, span + 1, tile - 1, tile, tile + 1, 2 * tile + 1)
  expect_agreement(energies, 1, 3, frames, 2, each(0, 1, span, 2100))
}

test "they agree at the edges of a batch" {
  expect_agreement(energies, 2, 2, 20, each(0, batch - 1, batch, batch + 1, 2 * batch + 1), 9)
}

test "the loudest clip doesn't wrap" {
  channel_count = each(1, 2, 7, 16, 256)
  sample = each(-1, 1) * loudest(channel_count)
  tracks = Tracks {
    channels: List.filled(channel_count, List.filled(600, i16(sample))),
    frames: 600,
  }

  sum = channel_count * sample
  expect energies(tracks, [List.filled(channel_count, 0)]) == [600 * sum * sum]
}

test "they agree on either side of the shortest clip that's walked" {
  frames = each(8191, 8192)
  tracks = Tracks { channels: [List.filled(frames, i16(0))], frames }
  expect walk.is_worthwhile(tracks, 240, 5) == (frames == 8192)
  expect_agreement(energies, 3, 2, frames, 240, 5)
}
