// Maps drawn meadows with other rows, rates and steps than the default, and with crickets near the
// row. Each report has to list every cricket once, and nothing else.
import random
import /src/geometry { Row }
import ./scenes { Rig, Scene, random_scene, usual }

const rigs = [
  Rig { rate: 22_050 },
  Rig { rate: 44_100, step: 0.03 },
  Rig { rate: 96_000 },
  Rig { step: 0.012 },
  Rig { row: Row { count: 12, spacing: 0.25 }, rate: 32_000 },
  Rig { row: Row { count: 16, spacing: 0.1 } },
  Rig { row: Row { count: 16, spacing: 0.4 } },
  Rig { row: Row { count: 24, spacing: 0.15 }, rate: 44_100 },
  Rig { row: Row { count: 32, spacing: 0.1 } },
]

// The last cricket is heard about 14 dB below the loudest of the others.
fn faint_scene(seed: Int, rig: Rig) -> Scene {
  var scene = Scene { ..random_scene(seed, usual), rig }
  var faint = scene.crickets.pop() else panic("a scene has crickets")
  nearest = scene.crickets.map(other => other.place.distance()).min() else panic("there are two")
  faint.loudness = 0.2 * faint.place.distance() / nearest
  scene.crickets.push(faint)
  scene
}

// The first cricket is from 0.2 m to 0.6 m from the default row.
fn near_scene(seed: Int) -> Scene {
  var rng = random.stream(seed, 1), scene = random_scene(seed, usual)
  scene.crickets[0].place.y = 0.2 + 0.4 * rng.float()

  // The report admits that distance gets vague off the ends of the row.
  for edit each in scene.crickets {
    if each.place.x.abs() > 1.5 and each.place.y < 0.8 { each.vagueness = 0.1 }
  }

  scene
}

fn main() {
  var all = List.filled_by(40, index => near_scene(101 + index))
  for seed in [211, 259, 298, 343] { all.push(near_scene(seed)) }  // These are off the ends.
  for index, rig in rigs {
    all.push(Scene { crickets: [], pulse: usual, rig })
    for seed in 200 + 100 * index..204 + 100 * index {
      all.push(Scene { ..random_scene(seed, usual), rig })
      all.push(faint_scene(seed + 50, rig))
    }
  }

  // This meets a limit that README.md gives. The faint cricket is within 60 Hz and 1 ms of a loud
  // one, and is subtracted along with it. It's listed if it sings a little later.
  var unison = faint_scene(571, rigs[3]), later = copy unison
  unison.crickets[3].may_be_missed = true
  later.crickets[3].start += 0.008
  all.append([unison, later])

  scenes.expect_all(all)
}
