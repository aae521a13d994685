// Records made-up meadows for the scripts here, and reads what the built program lists for them.
//
// The clips are made here, since `simulate` has only one shape of song, and perfect microphones.
import error
import exec
import io
import math { pi, tau }
import random
import /src/geometry { Length, Point, Row, SampleRate, speed_of_sound }
import /src/recording { Recording, peak_of }
import /src/wav

// How a meadow is recorded and mapped. These are the program's defaults.
pub data Rig {
  row: Row = Row { count: 16, spacing: 0.2 },
  rate: SampleRate = 48_000,
  step: Length = 0.02,
  width: Length = 6.0,
  depth: Length = 4.0,
  low: F64 = 3000.0,
  high: F64 = 7000.0,
}

// A pulse lasts `length` seconds, and its pitch falls by the fraction `sweep`. An abrupt one
// doesn't fade in and out, and a steady one never stops. A broad one has no sweep, but spreads its
// energy evenly over `breadth` hertz around its pitch, as a buzz or a tick.
pub data Pulse {
  length: F64,
  sweep: F64,
  shape: Shape = :smooth,
  breadth: F64 = 0.0,
  is_tick: Bool = false,
}

pub type Shape = smooth | abrupt | steady

pub const usual = Pulse { length: 0.016, sweep: 0.25 }
pub const pure = Pulse { length: 0.018, sweep: 0.05 }

// What a report should give a cricket: a row of the table, a line with its bearing, or only a
// mention that a sound was outside the band.
pub type Due = row | bearing | mention

// Each cricket chirps once, with a few pulses. One with a `loudness` of 1 peaks at 1 a metre away.
// It has to be listed within `vagueness` of its place, as a share of its distance.
pub data Cricket {
  place: Point,
  pitch: F64,
  start: F64,
  loudness: F64,
  may_be_missed: Bool = false,
  may_be_doubled: Bool = false,
  vagueness: F64 = 0.06,
  due: Due = :row,
  own_pulse: Pulse? = none,
  pulses: Size = 4,
}

// A clip lasts this many seconds, and a chirp's pulses begin this many apart.
pub const clip_length = 0.2
pub const pulse_period = 0.03

// More hiss, for `length` seconds. It's different at each of these microphones, so it has no place.
pub data Noise { microphones: List<Size>, level: F64, start: F64 = 0.0, length: F64 = clip_length }

// The microphones' gains differ by about `unevenness`, as a fraction. `ghosts` is how many false
// rows the scene is known to get. Every microphone hisses at the level `hiss`.
pub data Scene {
  crickets: List<Cricket>,
  pulse: Pulse,
  unevenness: F64 = 0.0,
  rig: Rig = Rig {},
  noises: List<Noise> = [],
  ghosts: Size = 0,
  hiss: F64 = 0.02,
}

pub fn cricket(x: F64, y: F64, pitch: F64, start: F64, loudness: F64 = 1.0) -> Cricket {
  Cricket { place: Point { x, y }, pitch, start, loudness }
}

fn Cricket.heard_at(self, microphone: Point, time: F64, pulse: Pulse) -> F64 {
  distance = @place.distance_to(microphone)
  in_chirp = time - distance / speed_of_sound - @start
  if pulse.shape is :steady and pulse.breadth > 0.0 {
    return @loudness / distance * pulse.broad(@pitch, in_chirp)
  }

  if pulse.shape is :steady {
    return @loudness / distance * (tau * @pitch * in_chirp).sin()
  }

  in_pulse = in_chirp.floor_mod(pulse_period)
  progress = in_pulse / pulse.length
  if not 0.0 <= in_chirp < F64(@pulses) * pulse_period or progress >= 1.0 { return 0.0 }
  cycles = @pitch * in_pulse * (1.0 + pulse.sweep / 2.0 * (1.0 - progress))
  swell = if pulse.shape is :abrupt { 1.0 } else { (pi * progress).sin() }
  wave = if pulse.breadth > 0.0 { pulse.broad(@pitch, in_pulse) } else { (tau * cycles).sin() }
  @loudness / distance * swell * wave
}

// Many tones, which together have the energy of one. A tick's all peak halfway through the pulse.
fn Pulse.broad(self, pitch: F64, time: F64) -> F64 {
  var total = 0.0
  for index in 0..64 {
    scatter = (0.618_034 * F64(index * index)).floor_mod(1.0)
    own = pitch + @breadth * ((F64(index) + if @is_tick { 0.5 } else { scatter }) / 64.0 - 0.5)
    total += (
      tau * (own * (time - @length / 2.0) + if @is_tick { 0.0 } else { 7.0 * scatter })
    ).cos()
  }

  total / 8.0
}

fn Noise.level_at(self, microphone: Size, time: F64) -> F64 {
  if @microphones.has(microphone) and 0.0 <= time - @start < @length { @level } else { 0.0 }
}

fn Scene.record(self) -> Recording {
  var rng = random.new(1), channels = List<List<F32>>()
  Rig { row, rate, .. } = @rig
  frames = (clip_length * F64(rate)).round().to_int() else panic("a clip is finite")
  for index in 0..row.count {
    (microphone, gain) = (row.microphone(index), 1.0 + @unevenness * rng.normal())
    channels.push(List.filled_by(frames, frame => {
      time = F64(frame) / F64(rate)
      sound =
        @crickets.sum(cricket => cricket.heard_at(microphone, time, cricket.own_pulse else @pulse))
      level = @hiss + @noises.sum(noise => noise.level_at(index, time))
      F32(gain * sound + level * rng.normal())
    }))
  }

  scale = 0.9 / peak_of(channels)
  Recording {
    rate,
    frames,
    channels: channels.map(channel => channel.map(sample => sample * scale)),
  }
}

// Reads the place from a line of the report's table.
fn listed_place(line: Str) -> Point? {
  [number, x, y, _, _, _, _, _] = line.words().list() else return none
  _ = try number.to_int()
  Point { x: try x.to_float(), y: try y.to_float() }
}

fn given_bearing(line: Str) -> Int? {
  rest = try line.strip_prefix("Something sings beyond the map, on a bearing of ")
  (try rest.strip_suffix(" degrees.")).to_int()
}

// The singers that a report lists, and the bearings that it gives, in order. `mentions` counts its
// lines about a sound outside the band, and `left_out` the microphones that it left out.
pub data Report { listed: List<Point>, bearings: List<Int>, mentions: Size, left_out: Size }

fn Scene.report(self) -> Report {
  io.save("clip.wav", wav.encode(@record()))
  program = Env.get("PROGRAM") else panic("stet test sets PROGRAM")
  Rig { row, step, width, depth, low, high, .. } = @rig
  report = exec.output(
    "{program} map clip.wav --spacing {row.spacing} --step {step} --width {width} --depth {depth} --low {low} --high {high}"
  )

  (_, table) = report.cut_text("\nSinger")
  Report {
    listed: (table else "").lines().filter_map(listed_place),
    bearings: report.lines().filter_map(given_bearing),
    mentions: report.count("\nA sound outside the band was left off the list.\n"),
    left_out: report.count("left out"),
  }
}

// Distance gets vaguer farther out, and with a row that's shorter than the default one.
fn Cricket.is_among(self, places: [Point], row: Row) -> Bool {
  share = @vagueness * max(Rig {}.row.length() / row.length(), 1.0).powi(2)
  places.any(place => place.distance_to(@place) <= share * @place.distance())
}

// Maps every scene. Each cricket has to get its due once, and nothing else may be reported.
pub fn expect_all(all: [Scene]) {
  expect_all_by(all, (scene, report) => {
    scene.has_right_rows(report.listed)
      and scene.has_right_bearings(report.bearings)
      and report.mentions == if scene.crickets.any(each => each.due is :mention) { 1 } else { 0 }
  })
}

// Maps every scene, prints each report that's wrong, and then fails if any was. Whatever `is_right`
// says, a report is wrong if it leaves out a microphone though none is noisy.
pub fn expect_all_by(all: [Scene], is_right: fn(Scene, Report) -> Bool) {
  var wrong = 0
  for scene in all {
    report = scene.report()
    if not is_right(scene, report) or report.left_out > 0 and scene.noises.is_empty() {
      Console.print("{scene} gave {report}")
      wrong += 1
    }
  }

  if wrong > 0 { fail error.other("{wrong} of {all.size} reports were wrong") }
}

fn Scene.has_right_rows(self, listed: [Point]) -> Bool {
  crickets = @crickets.filter(cricket => cricket.due is :row)
  doubled = crickets.count(cricket => {
    cricket.may_be_doubled and listed.count(place => cricket.is_among([place], @rig.row)) == 2
  })

  listed.size == @ghosts + doubled + crickets.count(cricket => cricket.is_among(listed, @rig.row))
    and crickets.all(cricket => cricket.may_be_missed or cricket.is_among(listed, @rig.row))
}

// They go from left to right, and each may be a degree off before it's rounded.
fn Scene.has_right_bearings(self, bearings: [Int]) -> Bool {
  crickets = @crickets.filter(cricket => {
    is_given = bearings.any(bearing => F64(bearing).is_near(cricket.place.bearing(), 1.5))
    cricket.due is :bearing and (is_given or not cricket.may_be_missed)
  })

  due = crickets.map(cricket => cricket.place.bearing()).sorted()
  bearings.size == due.size
    and every index, bearing in bearings { F64(bearing).is_near(due[index], 1.5) }
}

pub fn one_of<T: Copy>(edit rng: random.Rng, choices: [T]) -> T { choices[rng.below(choices.size)] }

// Two to four crickets, at least half a metre apart. Half of the scenes have uneven microphones.
pub fn random_scene(seed: Int, pulse: Pulse) -> Scene {
  var rng = random.new(seed), crickets = List<Cricket>()
  count = rng.between(2, 4)
  while crickets.size < count {
    (x, y) = (4.0 * rng.float() - 2.0, 0.6 + 2.4 * rng.float())
    next = cricket(x, y, 4300.0 + 600.0 * rng.float(), 0.08 * rng.float())
    if crickets.all(other => other.place.distance_to(next.place) >= 0.5) { crickets.push(next) }
  }

  Scene { crickets, pulse, unevenness: if seed % 2 == 0 { 0.15 } else { 0.0 } }
}
