// Maps meadows with a broad song that has at least half of its energy in the band. It has to be
// listed, whatever else sings, and only a sound that's really outside the band may be mentioned.
import random
import /src/geometry { Point }
import ./scenes { Cricket, Pulse, Rig, Scene, cricket, random_scene, usual }

fn buzz(
  x: F64,
  y: F64,
  low: F64,
  high: F64,
  pulse: Pulse = Pulse { ..usual, shape: :steady },
) -> Cricket {
  Cricket {
    ..cricket(x, y, (low + high) / 2.0, 0.02),
    own_pulse: Pulse { ..pulse, breadth: high - low },
  }
}

// A steady buzz, a pulsed one or a tick. It covers some of the band from one edge or both, and up
// to as much again beyond it.
fn any_buzz(edit rng: random.Rng, place: Point, rig: Rig) -> Cricket {
  inside = (rig.high - rig.low) * min(0.3 + 1.4 * rng.float(), 1.0)
  outside = inside * min(0.1 + rng.float(), 1.0)
  is_whole = inside == rig.high - rig.low
  below = min(outside * if is_whole { rng.float() } else { F64(rng.below(2)) }, 0.8 * rig.low)
  (low, high) = if is_whole {
    (rig.low - below, rig.high + outside - below)
  } else if below > 0.0 {
    (rig.low - below, rig.low + inside)
  } else {
    (rig.high - inside, rig.high + outside)
  }

  pulses = [
    Pulse { ..usual, shape: :steady },
    usual,
    Pulse { ..usual, length: 0.003, is_tick: true },
  ]
  buzz(place.x, place.y, low, high, pulses[rng.below(3)])
}

// In every other scene, a usual cricket sings too.
fn lone_scene(seed: Int) -> Scene {
  var rng = random.stream(seed, 1), scene = random_scene(seed, usual)
  scene.crickets.truncate(1 + seed % 2)
  scene.crickets[0] = any_buzz(edit rng, scene.crickets[0].place, scene.rig)
  scene
}

// Another insect sings over a quarter beyond the band, at 5 to 30 times the amplitude.
fn paired_scene(seed: Int, rig: Rig = Rig {}) -> Scene {
  var rng = random.stream(seed, 1), scene = Scene { ..random_scene(seed, usual), rig }
  out = 1.0 + 0.15 * rng.float()
  pitch = if rng.below(3) == 0 { 0.7 * rig.low / out } else { 1.32 * rig.high * out }
  other = Cricket {
    ..scene.crickets[1],
    pitch,
    loudness: 5.0 * 6.0.pow(rng.float()),
    due: :mention,
    own_pulse: Pulse {
      length: 0.02,
      sweep: 0.0,
      shape: if rng.below(2) == 0 { :smooth } else { :steady },
      breadth: 0.1 * pitch * F64(rng.below(2)),
    },
  }

  scene.crickets = [any_buzz(edit rng, scene.crickets[0].place, rig), other]
  scene
}

fn main() {
  insect = Cricket { ..buzz(-1.0, 2.0, 10_000.0, 11_000.0), due: :mention, loudness: 5.0 }
  var all: List<Scene> = [
    Scene { crickets: [buzz(0.8, 1.2, 2500.0, 7000.0)], pulse: usual },
    Scene { crickets: [buzz(0.8, 1.2, 3000.0, 8000.0), insect], pulse: usual },
  ]

  for seed in 1..=40 { all.push(lone_scene(seed)) }
  for seed in 101..=160 { all.push(paired_scene(seed)) }
  for seed in 201..=210 {
    all.push(paired_scene(seed, Rig {
      low: 8000.0,
      high: 14_000.0,
      step: 0.01,
      depth: 3.2,
      width: 4.4,
    }))
  }

  scenes.expect_all(all)
}
