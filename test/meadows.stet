// Maps whole meadows with the built program, on its default row and map. Each report has to list
// every cricket once, and nothing else.
//
// The clips are made here, since `simulate` has only one shape of song, and perfect microphones.
// Run this with `stet test --thorough --scripts`, since an unoptimized build takes many minutes.
import error
import exec
import io
import math { pi, tau }
import random
import /src/geometry { Point, Row, speed_of_sound }
import /src/recording { Recording, peak_of }
import /src/wav

const row = Row { count: 16, spacing: 0.2 }
const rate = 48_000

// A pulse lasts `length` seconds, and its pitch falls by the fraction `sweep`.
data Pulse { length: F64, sweep: F64 }

const usual = Pulse { length: 0.016, sweep: 0.25 }
const pure = Pulse { length: 0.018, sweep: 0.05 }

// Each cricket chirps once, with four pulses. One with a `loudness` of 1 peaks at 1 a metre away.
data Cricket { place: Point, pitch: F64, start: F64, loudness: F64, may_be_missed: Bool = false }

// The microphones' gains differ by about `unevenness`, as a fraction.
data Scene { crickets: List<Cricket>, pulse: Pulse, unevenness: F64 = 0.0 }

fn cricket(x: F64, y: F64, pitch: F64, start: F64, loudness: F64 = 1.0) -> Cricket {
  Cricket { place: Point { x, y }, pitch, start, loudness }
}

// Two to four crickets, at least half a metre apart. Half of the scenes have uneven microphones.
fn random_scene(seed: Int, pulse: Pulse) -> Scene {
  var rng = random.new(seed), crickets = List<Cricket>()
  count = rng.between(2, 4)
  while crickets.size < count {
    (x, y) = (4.0 * rng.float() - 2.0, 0.6 + 2.4 * rng.float())
    next = cricket(x, y, 4300.0 + 600.0 * rng.float(), 0.08 * rng.float())
    if crickets.all(other => other.place.distance_to(next.place) >= 0.5) { crickets.push(next) }
  }

  Scene { crickets, pulse, unevenness: if seed % 2 == 0 { 0.15 } else { 0.0 } }
}

// The second cricket is heard within 40 Hz and 4 ms of the first.
fn unison_scene(seed: Int) -> Scene {
  var rng = random.stream(seed, 1), scene = random_scene(seed, pure)
  leader = scene.crickets[0]
  edit follower = scene.crickets[1]
  lag = (leader.place.distance() - follower.place.distance()) / speed_of_sound
  follower.pitch = leader.pitch + 80.0 * (rng.float() - 0.5)
  follower.start = leader.start + lag + 0.008 * (rng.float() - 0.5)

  // This one meets a limit that README.md gives. Its follower leaves a trace, and subtracting both
  // takes the leader's song too.
  if seed == 44 { scene.crickets[0].may_be_missed = true }
  scene
}

// In each of these, one cricket is near a limit of what's listed.
const faint_scenes: List<Scene> = [
  // The last is about 20 dB below the first.
  Scene {
    pulse: usual,
    crickets: [
      cricket(1.983, 1.536, 4539.1, 0.05254),
      cricket(-1.937, 2.839, 4696.6, 0.07625),
      cricket(1.802, 2.78, 4688.7, 0.01855, loudness: 0.18),
    ],
  },
  Scene {
    pulse: pure,
    crickets: [
      cricket(-0.24, 1.122, 4648.4, 0.03665),
      cricket(0.762, 2.714, 4348.5, 0.06017),
      cricket(0.409, 1.508, 4745.4, 0.00382),
      cricket(1.088, 2.031, 4876.9, 0.0157, loudness: 0.188),
    ],
  },

  // The last is as faint, and sings at the first's pitch, so it's partly subtracted along with it.
  Scene {
    pulse: usual,
    crickets: [
      cricket(-1.104, 2.363, 4317.0, 0.0248),
      cricket(1.816, 2.03, 4760.0, 0.0441),
      cricket(-0.363, 1.235, 4404.0, 0.051),
      cricket(0.985, 2.479, 4327.0, 0.0429, loudness: 0.183),
    ],
  },

  // The first is 19 cm in front of the last, and is mostly subtracted along with it.
  Scene {
    pulse: usual,
    crickets: [
      cricket(-0.941, 2.352, 4656.8, 0.05782),
      cricket(0.507, 1.295, 4738.4, 0.06093),
      cricket(-0.952, 2.538, 4849.7, 0.06569),
    ],
  },

  // The last is 15 cm to one side of the first, and 12 dB fainter.
  Scene {
    pulse: usual,
    crickets: [
      cricket(0.354, 1.974, 4491.8, 0.04179),
      cricket(-1.471, 1.745, 4883.2, 0.06713),
      cricket(0.46, 1.868, 4591.7, 0.0071, loudness: 0.255),
    ],
  },
]

// The first two are heard at nearly the same pitch, and at the same moment.
const duet = Scene {
  pulse: pure,
  crickets: [
    cricket(1.069, 1.51, 4726.0, 0.0219),
    cricket(-0.509, 2.81, 4720.0, 0.0196),
    cricket(0.973, 1.033, 4463.0, 0.0138),
  ],
}

fn Cricket.heard_at(self, microphone: Point, time: F64, pulse: Pulse) -> F64 {
  distance = @place.distance_to(microphone)
  in_chirp = time - distance / speed_of_sound - @start
  in_pulse = in_chirp.floor_mod(0.03)
  progress = in_pulse / pulse.length
  if not 0.0 <= in_chirp < 0.12 or progress >= 1.0 { return 0.0 }
  cycles = @pitch * in_pulse * (1.0 + pulse.sweep / 2.0 * (1.0 - progress))
  @loudness / distance * (pi * progress).sin() * (tau * cycles).sin()
}

fn Scene.record(self) -> Recording {
  var rng = random.new(1), channels = List<List<F32>>()
  frames = rate / 5
  for index in 0..row.count {
    (microphone, gain) = (row.microphone(index), 1.0 + @unevenness * rng.normal())
    channels.push(List.filled_by(frames, frame => {
      time = F64(frame) / F64(rate)
      sound = @crickets.sum(cricket => cricket.heard_at(microphone, time, @pulse))
      F32(gain * sound + 0.02 * rng.normal())
    }))
  }

  scale = 0.9 / peak_of(channels)
  Recording {
    rate,
    frames,
    channels: channels.map(channel => channel.map(sample => sample * scale)),
  }
}

// Reads the place from a line of the report's table.
fn listed_place(line: Str) -> Point? {
  [number, x, y, _, _, _, _, _] = line.words().list() else return none
  _ = try number.to_int()
  Point { x: try x.to_float(), y: try y.to_float() }
}

// Distance gets vaguer farther out.
fn Cricket.is_among(self, places: [Point]) -> Bool {
  places.any(place => place.distance_to(@place) <= 0.06 * @place.distance())
}

fn Scene.is_listed_rightly(self) -> Bool {
  io.save("clip.wav", wav.encode(@record()))
  program = Env.get("PROGRAM") else panic("stet test sets PROGRAM")
  report = exec.output("{program} map clip.wav")
  (_, some(table)) = report.cut_text("\nSinger") else panic("no singer is listed")
  listed = table.lines().filter_map(listed_place)

  is_right = listed.size == @crickets.count(cricket => cricket.is_among(listed))
    and @crickets.all(cricket => cricket.may_be_missed or cricket.is_among(listed))

  if not is_right {
    Console.print("{self} gave:\nSinger{table.cut_text("Bearings").0}")
  }

  is_right
}

fn main() {
  var scenes = faint_scenes + [duet]
  for seed in 1..=40 {
    scenes.push(random_scene(seed, if seed <= 10 { usual } else { pure }))
  }

  for seed in 41..=70 { scenes.push(unison_scene(seed)) }

  var wrong = 0
  for scene in scenes {
    if not scene.is_listed_rightly() { wrong += 1 }
  }

  if wrong > 0 {
    fail error.other("{wrong} of {scenes.size} lists were wrong")
  }
}
