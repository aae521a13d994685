// Maps odd recordings with odd options, all of which `map` should take. It mustn't crash, or print
// a number that isn't one.
import error
import exec
import io
import random
import /src/geometry { speed_of_sound }
import /src/recording { Recording }
import /src/wav
import ./scenes { one_of }

// Every order of magnitude is as likely as any other.
fn any_size(edit rng: random.Rng, least: F64, most: F64) -> F64 {
  least * (most / least).pow(rng.float())
}

type Sound = noise | square_wave | click | one_bit | tone | one_channel | moving_click | silence

fn odd_recording(edit rng: random.Rng) -> Recording {
  count = one_of(edit rng, [3, 3, 3, 4, 5, 8, 16, 17, 33])
  rate = one_of(edit rng, [8000, 16_000, 44_100, 48_000, 192_000, 768_000])
  frames = any_size(edit rng, 3.0, 300_000.0 / F64(count)).to_int_clamped(3, 150_000)
  (sound, moment, lag) = (one_of(edit rng, Sound.all), rng.below(frames), rng.below(5))

  var channels = List<List<F32>>()
  for channel in 0..count {
    channels.push(List.filled_by(frames, frame => F32(match sound {
      :noise => 2.0 * rng.float() - 1.0
      :square_wave => if frame / (lag + 1) % 2 == 0 { 1.0 } else { -1.0 }
      :click => if frame == moment { 1.0 } else { 0.0 }
      :one_bit => if frame == moment and channel == 0 { 1.0 / 32_768.0 } else { 0.0 }
      :tone => (0.6 * F64(frame + channel * lag)).sin()
      :one_channel => if channel == 1 { rng.float() } else { 0.0 }
      :moving_click => if frame == (moment + channel * lag) % frames { 1.0 } else { 0.0 }
      :silence => 0.0
    })))
  }

  Recording { rate, frames, channels }
}

data Options { spacing: F64, step: F64, width: F64, depth: F64, low: F64, high: F64 }

// The row may be as long as the clip allows, and the band as narrow or as wide as it can be.
// Returns none if the clip is too short for any row.
fn odd_options(edit rng: random.Rng, recording: Recording) -> Options? {
  widest = 0.9999 * recording.seconds() * speed_of_sound / F64(recording.channels.size - 1)
  if widest < 0.001 { return none }
  spacing = if rng.below(3) == 0 { widest } else { any_size(edit rng, 0.001, widest) }

  step = any_size(edit rng, 0.001, 10_000.0)
  width = (step * any_size(edit rng, 0.1, 100.0)).clamp(0.001, 10_000.0)
  depth = (step * any_size(edit rng, 0.1, 100.0)).clamp(0.001, 10_000.0)

  highest = F64(recording.rate) / 2.0 - 1e-6
  low = if rng.below(2) == 0 { 1000.0 } else { any_size(edit rng, 1000.0, highest - 1.0) }
  high = one_of(edit rng, [low + 1e-6, (low + highest) / 2.0, highest])
  Options { spacing, step, width, depth, low, high }
}

fn main() {
  program = Env.get("PROGRAM") else panic("stet test sets PROGRAM")
  for seed in 1..=300 {
    var rng = random.new(seed)
    recording = odd_recording(edit rng)
    options = odd_options(edit rng, recording) else continue
    io.save("clip.wav", wav.encode(recording), durable: false)
    Options { spacing, step, width, depth, low, high } = options
    report = exec.output(
      "{program} map clip.wav --spacing {spacing} --step {step} --width {width} --depth {depth} --low {low} --high {high}"
    ) catch e {
      fail error.other("seed {seed}: {e}")
    }

    if report.lower_ascii().contains("nan") or report.lower_ascii().contains("inf") {
      Console.print("{options} gave:\n{report}")
      fail error.other("seed {seed} gave a number that isn't one")
    }
  }
}
