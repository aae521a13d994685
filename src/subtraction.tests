import random
import ./meadow { Meadow, Singer }
import ./plain

const row = Row { count: 8, spacing: 0.1 }
const left = Singer { position: Point { x: -0.2, y: 0.3 }, song: :chirps(4400.0, 0.0, 0.3) }
const right = Singer { position: Point { x: 0.2, y: 0.3 }, song: :chirps(4800.0, 0.001, 0.3) }

fn record(singers: List<Singer>) -> Recording {
  Meadow { singers, noise: 0.0 }.record(row, 48_000, 1000, 1)
}

fn Rest.whole(self) -> Recording {
  channels = parallel.map(@channels(), channel => {
    var samples = List.filled(@recording.frames, F32(0))
    channel.read(0, edit samples)
    samples
  })

  Recording { rate: @recording.rate, frames: @recording.frames, channels }
}

fn share_left(singers: List<Singer>, silenced: [Singer], fit: Fit = :loose) -> F64 {
  recording = record(singers)
  rest = without_singers(recording, row, silenced.map(singer => singer.position), fit)
  rest.whole().energy() / recording.energy()
}

test "subtracting a lone singer leaves next to nothing" {
  expect share_left([left], [left]) < 0.0001
}

// These two sing at the same moment, so each disturbs the fit of the other.
test "subtracting two singers leaves a thousandth of their energy at most" {
  expect share_left([left, right], [left, right]) < 0.001
}

// Whatever is left is mapped again, where less than a hundredth could pass for another singer.
test "subtracting every singer leaves too little to be listed" (seed: Int, has_third: Bool) {
  var rng = random.new(seed), singers = List<Singer>()
  for x in [-0.3, 0.3, 0.0].first_items(if has_third { 3 } else { 2 }) {
    position = Point { x: x + 0.1 * (rng.float() - 0.5), y: 0.2 + 0.2 * rng.float() }
    singers.push(meadow.cricket_at(position, 0.02, edit rng))
  }

  expect share_left(singers, singers) < 0.002
}

test "subtracting one of two equal singers leaves the other" {
  expect share_left([left, right], [left]).is_near(0.5, 0.1)
}

test "a strict fit leaves far more of a singer in unison than a loose one does" {
  twin = Singer { ..right, song: left.song }
  expect share_left([left, twin], [left], :strict) > 2.0 * share_left([left, twin], [left])
}

test "silence stays silent" {
  expect without_singers(record([]), row, [left.position]).whole() == record([])
}

test "a steady sound is busy for as long as it lasts" {
  length = hop * each(0, 1, 7, 200)
  samples = List.filled_by(200 * hop, frame => if frame < length { F32(0.5) } else { F32(0) })
  recording = Recording { rate: 48_000, frames: samples.size, channels: List.filled(8, samples) }
  expect without_singers(recording, row, []).loudness().busy_frames() == F64(length)
}

// The two add in different orders, but in 64 bits, so they differ by a 32-bit rounding at most.
fn expect_agreement(seed: Int, frames: Size, singers: Size, spacing: F64, fit: Fit) {
  var rng = random.new(seed)
  short_row = Row { count: 4, spacing }
  places = List.filled_by(singers, _ => Point { x: 2.0 * rng.float() - 1.0, y: rng.float() })
  recording = Meadow { singers: [], noise: 1.0 }.record(short_row, 48_000, frames, seed)
  expected = plain.without_singers(recording, short_row, places, fit)
  for index, channel in without_singers(recording, short_row, places, fit).whole().channels {
    for frame, sample in channel {
      expect sample.is_near(expected.channels[index][frame], sample.abs() * F32.epsilon() + 1e-13)
    }
  }
}

test "subtraction agrees with the plain version" (seed: Int, frames: u8, singers: u8, fit: Fit) {
  expect_agreement(seed, frames, singers % 4, 0.1, fit)
}

test "they agree across pieces" { expect_agreement(1, piece_size + 70, 2, 0.1, :loose) }

test "they agree if the delays are longer than a block, or than the clip" {
  expect_agreement(2, each(1, block, 500), 2, 0.6, each(:strict, :loose))
}

test "fitting a stretch at a time changes nothing" {
  set_time_limit(120s)
  pair = Row { count: 2, spacing: 6.0 }
  var rng = random.new(1)
  samples = List.filled_by(36_000, _ => F32(rng.float()))
  recording = Recording {
    rate: 48_000,
    frames: samples.size,
    channels: [samples.reversed(), samples],
  }

  places = [Point { x: -4.0, y: 0.1 }, Point { x: 5.0, y: 0.2 }]
  var rest = Rest { recording, voices: places.map(place => Voice.new(pair, place, 48_000)) }
  rest.fit_strictly(stretch: grain)
  expect rest.voices == without_singers(recording, pair, places, :strict).voices
}
