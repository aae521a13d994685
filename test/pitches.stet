// Maps meadows with loud sounds outside the band. Those have to get one mention between them, and
// no row or bearing, and each cricket in the band has to keep its row.
import random
import ./scenes { Cricket, Noise, Pulse, Rig, Scene, Shape, cricket, random_scene, usual }

// A call whose pitch stays from 1 to `farthest` times as far out as a quarter beyond the band.
// Every fourth is beyond the map too.
fn stray(edit rng: random.Rng, rig: Rig, loudness: F64, farthest: F64) -> Cricket {
  pulse = Pulse {
    length: 0.006 + 0.022 * rng.float(),
    sweep: 0.25 * F64(rng.below(2)),
    shape: Shape.all[rng.below(3)],
  }

  out = farthest.pow(rng.float().powi(2))
  pitch = if rng.below(2) == 0 {
    0.749 * rig.low / out / (1.0 + pulse.sweep / 2.0)
  } else {
    1.251 * rig.high * out / (1.0 - pulse.sweep / 2.0)
  }

  scale = if rng.below(4) == 0 { 5.0 } else { 1.0 }
  (x, y) = (scale * (4.0 * rng.float() - 2.0), scale * (1.0 + 1.5 * rng.float()))
  call = cricket(x, y, pitch, 0.04 * rng.float(), scale * loudness)
  Cricket { ..call, due: :mention, own_pulse: pulse }
}

// Up to three crickets, and one or two other sounds. Those are loud enough to stand out: from 1 to
// 30 times a cricket's amplitude if they're near the band, and 30 times if they may be far from it.
fn stray_scene(seed: Int, rig: Rig = Rig {}) -> Scene {
  var rng = random.stream(seed, 1), scene = Scene { ..random_scene(seed, usual), rig }
  scene.crickets.truncate(seed % 4)
  for _ in 0..1 + seed % 5 / 4 {
    (loudness, farthest) = if seed % 3 == 0 { (30.0, 1.8) } else { (30.0.pow(rng.float()), 1.0) }
    scene.crickets.push(stray(edit rng, rig, loudness, farthest))
  }

  scene
}

// The loud sound comes from just where a cricket is.
fn shared_scene(seed: Int) -> Scene {
  var rng = random.stream(seed, 1), scene = random_scene(seed, usual)
  scene.crickets.truncate(2)
  scene.crickets.push(Cricket {
    ..stray(edit rng, Rig {}, 30.0, 1.0),
    place: scene.crickets[0].place,
    loudness: 30.0,
  })

  // These meet a limit that README.md gives. The call is abrupt, and its clicks drown the cricket.
  if seed is 103 | 106 { scene.crickets[0].may_be_missed = true }
  scene
}

// The call is abrupt, and so low that little but its clicks gets through the filter.
fn low_scene(seed: Int) -> Scene {
  var rng = random.stream(seed, 1), scene = random_scene(seed, usual)
  scene.crickets.truncate(seed % 3)
  (call, pulse) = (stray(edit rng, Rig {}, 30.0, 1.0), Pulse { ..usual, shape: :abrupt })
  scene.crickets.push(Cricket { ..call, pitch: 200.0 + 300.0 * rng.float(), own_pulse: pulse })
  scene
}

// One cricket sings at the very bottom of the band, or at the very top, in short pulses.
fn edge_scene(seed: Int) -> Scene {
  var scene = stray_scene(4 * seed + 2)
  scene.crickets[0].pitch = if seed % 2 == 0 { 3000.0 } else { 7000.0 }
  scene.crickets[0].own_pulse = Pulse { length: 0.006, sweep: 0.1 * F64(1 + seed / 2 % 4) }
  if seed % 3 == 0 { scene.crickets.truncate(2) }
  scene
}

// A microphone hisses as well, which the loud sound may hide.
fn hissing_scene(seed: Int) -> Scene {
  Scene { ..stray_scene(12 * seed + 9), noises: [Noise { microphones: [seed % 16], level: 1.0 }] }
}

const rigs = [
  Rig { low: 4000.0, high: 5200.0 },
  Rig { low: 2000.0, high: 6000.0, rate: 44_100 },
  Rig { rate: 96_000 },
]

fn main() {
  var all = List.filled_by(60, index => stray_scene(1 + index))
  for seed in 101..=108 { all.push(shared_scene(seed)) }
  for seed in 151..=156 { all.push(low_scene(seed)) }
  for seed in 201..=212 { all.push(edge_scene(seed)) }
  for seed in 301..=304 { all.push(hissing_scene(seed)) }
  for seed in 401..=412 { all.push(stray_scene(seed, rigs[seed / 4 % rigs.size])) }

  scenes.expect_all(all)
}
