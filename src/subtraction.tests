import random
import ./meadow { Meadow, Singer }

const row = Row { count: 8, spacing: 0.1 }
const left = Singer { position: Point { x: -0.2, y: 0.3 }, song: :chirps(4400.0, 0.0, 0.3) }
const right = Singer { position: Point { x: 0.2, y: 0.3 }, song: :chirps(4800.0, 0.001, 0.3) }

fn record(singers: List<Singer>) -> Recording {
  Meadow { singers, noise: 0.0 }.record(row, 48_000, 1000, 1)
}

fn share_left(singers: List<Singer>, silenced: [Singer], fit: Fit = :loose) -> F64 {
  recording = record(singers)
  rest = without_singers(recording, row, silenced.map(singer => singer.position), fit)
  rest.energy() / recording.energy()
}

test "subtracting a lone singer leaves next to nothing" {
  expect share_left([left], [left]) < 0.0001
}

// These two sing at the same moment, so each disturbs the fit of the other.
test "subtracting two singers leaves a thousandth of their energy at most" {
  expect share_left([left, right], [left, right]) < 0.001
}

// Whatever is left is mapped again, where less than a hundredth could pass for another singer.
test "subtracting every singer leaves too little to be listed" (seed: Int, has_third: Bool) {
  var rng = random.new(seed), singers = List<Singer>()
  for x in [-0.3, 0.3, 0.0].first_items(if has_third { 3 } else { 2 }) {
    position = Point { x: x + 0.1 * (rng.float() - 0.5), y: 0.2 + 0.2 * rng.float() }
    singers.push(meadow.cricket_at(position, 0.02, edit rng))
  }

  expect share_left(singers, singers) < 0.002
}

test "subtracting one of two equal singers leaves the other" {
  expect share_left([left, right], [left]).is_near(0.5, 0.1)
}

test "a strict fit leaves far more of a singer in unison than a loose one does" {
  twin = Singer { ..right, song: left.song }
  expect share_left([left, twin], [left], :strict) > 2.0 * share_left([left, twin], [left])
}

test "silence stays silent" {
  expect without_singers(record([]), row, [left.position]) == record([])
}
