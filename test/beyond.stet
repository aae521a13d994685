// Maps meadows with crickets beyond the map. Each of those has to get one bearing and no row, and
// each cricket inside the map has to keep its row.
import random
import /src/geometry { Point, Row, speed_of_sound }
import ./scenes { Cricket, Rig, Scene, cricket, random_scene, usual }

// It's heard during the clip, at this level, however far away it is.
fn cricket_toward(edit rng: random.Rng, bearing: F64, distance: F64, level: F64) -> Cricket {
  (x, y) = (distance * bearing.to_radians().sin(), distance * bearing.to_radians().cos())
  start = 0.01 + 0.06 * rng.float() - distance / speed_of_sound
  cricket(x, y, 4300.0 + 600.0 * rng.float(), start, loudness: level * distance)
}

// How many times as far away as the map's edge a place is.
fn edge_ratio(place: Point, rig: Rig) -> F64 {
  max(2.0 * place.x.abs() / rig.width, place.y / rig.depth)
}

// Adds a cricket that's from 8 m to 8 km away, and isn't in line with another.
fn add_far(edit scene: Scene, edit rng: random.Rng, level: F64) {
  loop {
    (bearing, distance) = (120.0 * rng.float() - 60.0, 8.0 * 1000.0.pow(rng.float().powi(3)))
    if scene.crickets.all(other => (other.place.bearing() - bearing).abs() > 5.0) {
      scene.crickets.push(Cricket {
        ..cricket_toward(edit rng, bearing, distance, level),
        due: :bearing,
      })

      return
    }
  }
}

// Up to three crickets inside the map, and up to three beyond it.
fn mixed_scene(seed: Int, inside: Size, beyond: Size, rig: Rig = Rig {}) -> Scene {
  var rng = random.stream(seed, 1), scene = Scene { ..random_scene(seed, usual), rig }
  scene.crickets.truncate(inside)
  for _ in 0..beyond { add_far(edit scene, edit rng, 0.2 + 0.2 * rng.float()) }
  scene
}

// The cricket inside the map is heard 20 to 23 dB below the one beyond it, which is louder than any
// of its ghosts on the map.
fn faint_scene(seed: Int) -> Scene {
  var rng = random.stream(seed, 1), scene = mixed_scene(seed, 1, 0)
  add_far(edit scene, edit rng, (10.0 + 4.0 * rng.float()) / scene.crickets[0].place.distance())
  scene
}

// The map is too small for the meadow, or even for the row. No cricket is just beyond its edge.
fn small_scene(seed: Int) -> Scene {
  (width, depth) = [(0.5, 0.5), (2.0, 1.0), (1.0, 3.0), (6.0, 1.0)][seed % 4]
  rig = Rig { width, depth }
  var scene = Scene { ..random_scene(seed, usual), rig }
  scene.crickets.retain(each => not 1.0 < edge_ratio(each.place, rig) < 1.3)
  for edit each in scene.crickets {
    if edge_ratio(each.place, rig) > 1.0 { each.due = :bearing }
  }

  scene
}

// The cricket is within 2% of the map's edge, on either side, so its sound fits the map.
fn edge_scene(seed: Int) -> Scene {
  var rng = random.new(seed)
  bearing = 110.0 * rng.float() - 55.0
  edge = 1.0 / edge_ratio(cricket_toward(edit rng, bearing, 1.0, 1.0).place, Rig {})
  near = cricket_toward(edit rng, bearing, edge * (0.98 + 0.04 * rng.float()), 0.3)
  Scene { crickets: [near], pulse: usual }
}

// In line with the row, a far cricket's sound fits a place beside the last microphone. It's listed
// there, but only once.
fn end_scene(seed: Int) -> Scene {
  var rng = random.new(seed)
  far = cricket_toward(edit rng, 85.0 + 4.0 * rng.float(), 10.0 + 20.0 * rng.float(), 0.2)
  Scene { crickets: [Cricket { ..far, vagueness: 1.0 }], pulse: usual }
}

const rigs = [
  Rig { rate: 22_050 },
  Rig { step: 0.03 },
  Rig { row: Row { count: 12, spacing: 0.25 }, rate: 32_000 },
  Rig { row: Row { count: 16, spacing: 0.4 } },
  Rig { row: Row { count: 32, spacing: 0.1 } },
]

fn main() {
  var all = List<Scene>()
  for seed in 1..=48 { all.push(mixed_scene(seed, seed % 4, 1 + seed % 3)) }
  for seed in 101..=110 { all.push(faint_scene(seed)) }
  for seed in 201..=216 { all.push(small_scene(seed)) }
  for seed in 301..=310 { all.push(edge_scene(seed)) }
  for seed in 401..=406 { all.push(end_scene(seed)) }
  for seed in 501..=510 {
    // One meets a limit that README.md gives. Its two crickets inside the map sing in unison, and
    // their ghosts add up to a false one, with or without the third.
    ghosts = if seed == 502 { 1 } else { 0 }
    all.push(Scene { ..mixed_scene(seed, 2, 1, rigs[seed % rigs.size]), ghosts })
  }

  scenes.expect_all(all)
}
