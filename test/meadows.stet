// Maps whole meadows with the built program, on its default row and map. Each report has to list
// every cricket once, and nothing else.
//
// Run this with `stet test --thorough --scripts`, since an unoptimized build takes many minutes.
import random
import /src/geometry { speed_of_sound }
import ./scenes { Scene, cricket, pure, random_scene, usual }

// The second cricket is heard within 40 Hz and 4 ms of the first.
fn unison_scene(seed: Int) -> Scene {
  var rng = random.stream(seed, 1), scene = random_scene(seed, pure)
  leader = scene.crickets[0]
  edit follower = scene.crickets[1]
  lag = (leader.place.distance() - follower.place.distance()) / speed_of_sound
  follower.pitch = leader.pitch + 80.0 * (rng.float() - 0.5)
  follower.start = leader.start + lag + 0.008 * (rng.float() - 0.5)

  // This one meets a limit that README.md gives. Its follower leaves a trace, and subtracting both
  // takes the leader's song too.
  if seed == 44 { scene.crickets[0].may_be_missed = true }
  scene
}

// In each of these, one cricket is near a limit of what's listed.
const faint_scenes: List<Scene> = [
  // The last is about 20 dB below the first.
  Scene {
    pulse: usual,
    crickets: [
      cricket(1.983, 1.536, 4539.1, 0.05254),
      cricket(-1.937, 2.839, 4696.6, 0.07625),
      cricket(1.802, 2.78, 4688.7, 0.01855, loudness: 0.18),
    ],
  },
  Scene {
    pulse: pure,
    crickets: [
      cricket(-0.24, 1.122, 4648.4, 0.03665),
      cricket(0.762, 2.714, 4348.5, 0.06017),
      cricket(0.409, 1.508, 4745.4, 0.00382),
      cricket(1.088, 2.031, 4876.9, 0.0157, loudness: 0.188),
    ],
  },

  // The last is as faint, and sings at the first's pitch, so it's partly subtracted along with it.
  Scene {
    pulse: usual,
    crickets: [
      cricket(-1.104, 2.363, 4317.0, 0.0248),
      cricket(1.816, 2.03, 4760.0, 0.0441),
      cricket(-0.363, 1.235, 4404.0, 0.051),
      cricket(0.985, 2.479, 4327.0, 0.0429, loudness: 0.183),
    ],
  },

  // The first is 19 cm in front of the last, and is mostly subtracted along with it.
  Scene {
    pulse: usual,
    crickets: [
      cricket(-0.941, 2.352, 4656.8, 0.05782),
      cricket(0.507, 1.295, 4738.4, 0.06093),
      cricket(-0.952, 2.538, 4849.7, 0.06569),
    ],
  },

  // The last is 15 cm to one side of the first, and 12 dB fainter.
  Scene {
    pulse: usual,
    crickets: [
      cricket(0.354, 1.974, 4491.8, 0.04179),
      cricket(-1.471, 1.745, 4883.2, 0.06713),
      cricket(0.46, 1.868, 4591.7, 0.0071, loudness: 0.255),
    ],
  },
]

// The first two are heard at nearly the same pitch, and at the same moment.
const duet = Scene {
  pulse: pure,
  crickets: [
    cricket(1.069, 1.51, 4726.0, 0.0219),
    cricket(-0.509, 2.81, 4720.0, 0.0196),
    cricket(0.973, 1.033, 4463.0, 0.0138),
  ],
}

fn main() {
  var all = faint_scenes + [duet]
  for seed in 1..=40 {
    all.push(random_scene(seed, if seed <= 10 { usual } else { pure }))
  }

  for seed in 41..=70 { all.push(unison_scene(seed)) }

  scenes.expect_all(all)
}
