// Maps meadows in which an end of the clip cuts a chirp. That cricket may be ignored if little is
// left. But nothing false may be reported, and each whole chirp has to be listed.
import random
import /src/geometry { Point, Row, speed_of_sound }
import ./scenes {
  Cricket, Noise, Pulse, Rig, Scene, clip_length, cricket, pulse_period, random_scene, usual,
}

// How long sound takes to reach the nearest microphone, and the farthest.
fn travel_times(place: Point, row: Row) -> (F64, F64) {
  distances = List.filled_by(row.count, index => row.microphone(index).distance_to(place)).sorted()
  (distances[0] / speed_of_sound, distances[row.count - 1] / speed_of_sound)
}

// Every fourth is beyond the map.
fn any_cricket(edit rng: random.Rng) -> Cricket {
  (x, y) = (4.0 * rng.float() - 2.0, 1.0 + 2.2 * rng.float())
  pitch = 4300.0 + 600.0 * rng.float()
  if rng.below(4) > 0 { return cricket(x, y, pitch, 0.0) }
  Cricket { ..cricket(4.0 * x, 6.0 * y, pitch, 0.0, loudness: 6.0), due: :bearing }
}

// Either end of the clip cuts its chirp. The microphone that hears most of it hears `most` seconds.
fn cut_cricket(edit rng: random.Rng, row: Row, most: F64) -> Cricket {
  whole = any_cricket(edit rng)
  (nearest, farthest) = travel_times(whole.place, row)
  start = if rng.below(2) == 0 {
    most - farthest - 3.0 * pulse_period - usual.length
  } else {
    clip_length - most - nearest
  }

  // It has to be listed if every microphone hears 12 ms.
  Cricket { ..whole, start, may_be_missed: most - (farthest - nearest) < 0.012 }
}

const hisses = [0.0, 0.001, 0.01, 0.03]

// A lone chirp is cut, mostly where little of it is left.
fn lone_scene(seed: Int, rig: Rig = Rig {}) -> Scene {
  var rng = random.new(seed)
  most = rng.float() * if seed % 5 == 0 { 0.04 } else { 0.008 }
  Scene {
    crickets: [cut_cricket(edit rng, rig.row, most)],
    pulse: usual,
    rig,
    hiss: hisses[seed % 4],
  }
}

// One or two are cut, and a fainter cricket's chirp is whole.
fn mixed_scene(seed: Int) -> Scene {
  var rng = random.stream(seed, 1), scene = Scene { ..random_scene(seed, usual), hiss: 0.003 }
  scene.crickets = [Cricket { ..scene.crickets[0], loudness: 0.4 }]
  for _ in 0..1 + seed % 2 {
    most = 0.008 * rng.float()
    scene.crickets.push(cut_cricket(edit rng, scene.rig.row, most))
  }

  scene
}

// A loud tone outside the band has the clip trimmed, which fades its ends.
fn trimmed_scene(seed: Int) -> Scene {
  var rng = random.new(seed)
  most = 0.012 * rng.float()
  tone = Cricket {
    ..cricket(-1.0, 2.0, 10_000.0, 0.0, loudness: 10.0),
    due: :mention,
    own_pulse: Pulse { ..usual, shape: :steady },
  }

  Scene {
    crickets: [cut_cricket(edit rng, Rig {}.row, most), tone],
    pulse: usual,
    hiss: hisses[seed % 3],
  }
}

// The chirp is one short pulse, which is whole, but within 2 ms of an end.
fn brief_scene(seed: Int) -> Scene {
  var rng = random.new(seed)
  whole = any_cricket(edit rng)
  (nearest, farthest) = travel_times(whole.place, Rig {}.row)
  (length, gap) = (0.002 + 0.006 * rng.float(), 0.002 * rng.float())
  start = if seed % 2 == 0 { gap - nearest } else { clip_length - gap - length - farthest }
  Scene {
    crickets: [Cricket { ..whole, start, pulses: 1 }],
    pulse: Pulse { ..usual, length },
    hiss: 0.003,
  }
}

// A microphone is knocked near an end, loudly enough to drown the cricket unless it's left out.
fn knocked_scene(seed: Int) -> Scene {
  var scene = random_scene(seed, usual)
  scene.crickets.truncate(1)
  start = if seed % 2 == 0 { 0.001 } else { clip_length - 0.005 }
  scene.noises = [Noise { microphones: [seed * 5 % 16], level: 200.0, start, length: 0.004 }]
  scene
}

const rigs = [
  Rig { rate: 22_050 },
  Rig { row: Row { count: 10, spacing: 0.2 } },
  Rig { row: Row { count: 16, spacing: 0.4 } },
  Rig { row: Row { count: 24, spacing: 0.15 }, rate: 44_100 },
]

fn main() {
  var all = List.filled_by(120, index => lone_scene(1 + index))
  for seed in 201..=240 { all.push(lone_scene(seed, rigs[seed / 4 % rigs.size])) }
  for seed in 301..=340 { all.push(mixed_scene(seed)) }
  for seed in 401..=420 { all.push(trimmed_scene(seed)) }
  for seed in 501..=530 { all.push(brief_scene(seed)) }
  for seed in 601..=610 { all.push(knocked_scene(seed)) }

  scenes.expect_all(all)
}
