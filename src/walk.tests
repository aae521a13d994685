import ./beam { expect_agreement, loudest }

test "a walk agrees with the plain version" (
  seed: Int,
  channels: u8,
  frames: u16,
  count: u8,
  longest: u8,
) {
  expect_agreement(energies, seed, 1 + channels % 6, frames % 1200, count % 12, longest % 9)
}

test "they agree at the edges of a tile, and if a delay is longer than a stretch" {
  whole = lanes * depth
  expect_agreement(energies, 1, 3, each(0, 1, whole - 3, whole, whole + 1), 6, each(0, 3, 300))
}

test "they agree on more positions than one route takes" {
  expect_agreement(energies, 2, 3, 20, 520, 12)
}

test "the loudest clip doesn't wrap" {
  channel_count = each(1, 2, 16)
  sample = loudest(channel_count)
  channel = List.filled_by(600, frame => i16(if frame % 2 == 0 { sample } else { -sample }))
  tracks = Tracks { channels: List.filled(channel_count, channel), frames: 600 }
  positions: List<Delays> = [List.filled(channel_count, 0), List.filled(channel_count, 3)]
  sum = channel_count * sample
  expect energies(tracks, positions) == [600 * sum * sum, 600 * sum * sum]
}

test "a walk is chosen for delays as long as it can take, and no longer" {
  tracks = Tracks { channels: List.filled(16, List.filled(8192, i16(1))), frames: 8192 }
  expect is_worthwhile(tracks, 1_000_000, 16_384)
  expect not is_worthwhile(tracks, 1_000_000, 16_385)
}
