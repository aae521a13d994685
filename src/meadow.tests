// At this rate, sound travels a centimetre in each sample.
const rate = 34_300
const pair = Row { count: 2, spacing: 3.0 }

test "a chirp arrives later and fainter at the farther microphone" {
  // It's 4 m from the right microphone, and 5 m from the left.
  singer = Singer { position: Point { x: 1.5, y: 4.0 }, song: :chirps(4500.0, 0.0, 0.3) }
  [left, right] = Meadow { singers: [singer], noise: 0.0 }.record(pair, rate, 1200, 1).channels
    else panic("there are two microphones")

  expect right.find_where(sample => sample.abs() > 0.0001) == 401
  expect left.find_where(sample => sample.abs() > 0.0001) == 501
  for frame in 0..1100 {
    expect (left[frame + 100] - 0.8 * right[frame]).abs() < 0.00001
  }
}

test "a chirp is four pulses, and comes again after its period" {
  song = Song.chirps(4500.0, 0.05, 0.3)
  sounding = List.filled_by(20, step => song.pressure(0.0581 + 0.03 * F64(step)) != 0.0)
  chirp = List.filled_by(10, step => step < 4)
  expect sounding == chirp + chirp
  expect song.pressure(0.04) == 0.0 and song.pressure(0.07) == 0.0
}

test "a bout has just the chirps that begin in it, each one whole" {
  // Chirps begin at -0.25, 0, 0.25, 0.5 and 0.75, and last for 0.106 s.
  song = Song.chirps(4500.0, 0.0, 0.25)
  (from, to, sung) = each(
    (0.0, 9.0, "-cccc"),
    (0.25, 0.75, "--cc-"),
    (0.2501, 0.7501, "---cc"),
    (0.05, 0.26, "--c--"),
    (0.01, 0.24, "-----"),
  )

  for step in 0..1250 {
    time = (F64(step) + 0.3) / 1000.0 - 0.25
    usual = if sung[step / 250] == 'c' { song.pressure(time) } else { 0.0 }
    expect song.pressure(time, Bout { from, to }) == usual
  }
}

test "rounding doesn't split a chirp that begins just as one bout ends and the next starts" {
  (song, edge) = (Song.chirps(4500.0, 0.07, 0.31), 0.07 + 0.31 * F64(each(1..8)))
  for step in 0..1000 {
    time = edge + F64(step) * 0.000107
    expect song.pressure(time, Bout { from: 0.0, to: edge }) == 0.0
    expect song.pressure(time, Bout { from: edge, to: 9.0 }) == song.pressure(time)
  }
}

test "a tone has its pitch" {
  song = tone_at(Point { x: 0.0, y: 1.0 }).song
  expect song.pressure(1000.25 / 4500.0).is_near(1.0, 0.000001)
  expect song.pressure(1000.75 / 4500.0).is_near(-1.0, 0.000001)
}

test "the seed decides the noise, and each microphone has its own" {
  meadow = Meadow { singers: [], noise: 0.1 }
  recording = meadow.record(pair, rate, 50, 7)
  expect recording == meadow.record(pair, rate, 50, 7)
  expect recording != meadow.record(pair, rate, 50, 8)
  expect recording.channels[0] != recording.channels[1]
}

test "nothing clips, even if a singer sits on a microphone" {
  meadow = Meadow { singers: [tone_at(pair.microphone(0))], noise: each(0.0, 1000.0) }
  expect peak_of(meadow.record(pair, rate, 50, 1).channels) == 0.9
}

test "an empty, still meadow is silent" {
  expect Meadow { singers: [], noise: 0.0 }.record(pair, rate, 1, 1).channels == [[0.0], [0.0]]
}
