// Maps meadows whose noise isn't the same at every microphone and moment. Each report has to list
// every cricket once, and nothing else.
import random
import ./scenes { Noise, Scene, clip_length, cricket, one_of, random_scene, usual }

fn whole_row() -> List<Size> { List.filled_by(16, index => index) }

fn lone_cricket(noise: Noise) -> Scene {
  Scene { crickets: [cricket(1.76, 2.72, 4600.0, 0.02)], pulse: usual, noises: [noise] }
}

// A noise that lasts this long. Over the clip, it has the energy of a steady hiss that's from 5 to
// 500 times as loud as the usual one.
fn any_noise(edit rng: random.Rng, microphones: List<Size>, length: F64) -> Noise {
  level = 0.1 * 100.0.pow(rng.float()) * (clip_length / length).sqrt()
  Noise { microphones, level, start: (clip_length - length) * rng.float(), length }
}

// Up to four crickets. One to four microphones each hiss, or are knocked at a moment of their own.
fn faulty_scene(seed: Int) -> Scene {
  var rng = random.stream(seed, 1), scene = random_scene(seed, usual)
  scene.crickets.truncate(seed % 5)
  for _ in 0..one_of(edit rng, [1, 1, 2, 4]) {
    (microphone, length) = (rng.below(16), one_of(edit rng, [clip_length, 0.005]))
    scene.noises.push(any_noise(edit rng, [microphone], length))
  }

  // This one meets a limit that README.md gives. The cricket is 0.75 m in front of the last
  // microphone, and the knock there is mostly taken for song.
  if seed == 7 { scene.crickets[1].may_be_doubled = true }
  scene
}

// Up to two crickets. From 5 to all 16 microphones crackle at once, for 1 to 100 ms. That's from 10
// to 50 times as loud as the usual hiss, so it doesn't drown the crickets.
fn crackling_scene(seed: Int) -> Scene {
  var rng = random.stream(seed, 1), scene = random_scene(seed, usual), microphones = whole_row()
  scene.crickets.truncate(seed % 3)
  rng.shuffle(edit microphones)
  microphones.truncate(rng.between(5, 16))
  (level, length) = (0.2 + 0.8 * rng.float(), 0.001 * 100.0.pow(rng.float()))
  scene.noises = [Noise { microphones, level, start: (clip_length - length) * rng.float(), length }]
  scene
}

fn main() {
  var all: List<Scene> = [
    // The sixth microphone hisses, hisses very loudly, and is knocked.
    lone_cricket(Noise { microphones: [5], level: 1.0 }),
    lone_cricket(Noise { microphones: [5], level: 8.0 }),
    lone_cricket(Noise { microphones: [5], level: 7.0, start: 0.16, length: 0.006 }),

    // Nothing sings, and every microphone crackles for 5 ms.
    Scene {
      crickets: [],
      pulse: usual,
      noises: [Noise { microphones: whole_row(), level: 0.6, start: 0.1, length: 0.005 }],
    },
  ]

  for seed in 1..=80 { all.push(faulty_scene(seed)) }
  for seed in 101..=160 { all.push(crackling_scene(seed)) }

  scenes.expect_all(all)
}
