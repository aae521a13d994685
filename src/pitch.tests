import math { tau }
import random
import ./recording { energy_in }

const band = Band { low: 3000.0, high: 7000.0 }

fn tone(pitch: F64, frames: Size = 4000) -> List<F32> {
  List.filled_by(frames, frame => F32((tau * pitch * F64(frame) / 48_000.0 + 1.0).sin()))
}

fn twice(channel: List<F32>) -> Recording {
  Recording { rate: 48_000, frames: channel.size, channels: [channel, channel] }
}

test "trimming leaves a sound in the band as it was, but for the ends" {
  samples = tone(each(3000.0, 4567.0, 7000.0))
  trimmed = trim(twice(samples), band).channels[0]
  for frame in 600..3400 { expect trimmed[frame].is_near(samples[frame], 0.001) }
}

test "it leaves next to nothing of one that's a quarter beyond the band" {
  samples = tone(each(300.0, 2250.0, 8750.0, 20_000.0))
  expect energy_in(trim(twice(samples), band).channels[0]) < 1e-4 * energy_in(samples)
}

test "the shortest clips can be trimmed" {
  frames = each(0, 1, 5)
  expect trim(twice(tone(4500.0, frames)), band).frames == frames
}

// Each half of the row hears the sound, and a noise of its own.
fn spectrum_of(sound: List<F32>, noise: F64 = 0.0) -> Spectrum {
  var rng = random.new(1), heard = twice(sound)
  for edit channel in heard.channels {
    for edit sample in channel { sample += F32(noise * rng.normal()) }
  }

  halves = band.apply(heard).channels
  Spectrum.new(band, 48_000, sound.size, (start, size) => [
    List.filled_by(size, at => halves[0].get(start + at) else 0.0),
    List.filled_by(size, at => halves[1].get(start + at) else 0.0),
  ])
}

test "a tone in the band is inside it, and has a peak there, even in noise" {
  spectrum = spectrum_of(tone(each(3000.0, 4567.0, 7000.0)), each(0.0, 1.0))
  expect not spectrum.is_outside(0.1) and spectrum.has_peak()
}

test "one that's a quarter beyond it is outside, even if the filtered noise is as loud" {
  expect spectrum_of(tone(each(2250.0, 8750.0)), each(0.0, 0.4)).is_outside(0.75)
}

test "the clicks of a call that starts and stops at once have no peak" {
  silence = List.filled(1500, F32(0))
  call = silence + tone(each(500.0, 2000.0, 10_000.0, 15_000.0), 1000) + silence
  expect not spectrum_of(call).has_peak()
}

test "a low call's clicks spill from below, but a song or a plain click doesn't" {
  silence = List.filled(1500, F32(0))
  expect spectrum_of(silence + tone(each(200.0, 450.0), 1000) + silence).is_spill_from_below()
  expect not spectrum_of(tone(each(3000.0, 4567.0))).is_spill_from_below()
  expect not spectrum_of(silence + [F32(1)] + silence).is_spill_from_below()
}

// A tick that's spread evenly from `low` to `high`, and then silence.
fn tick(low: F64, high: F64) -> List<F32> {
  List.filled_by(4000, frame => {
    time = (F64(frame) - 2000.5) / 48_000.0
    F32(((tau * high * time).sin() - (tau * low * time).sin()) / (tau * (high - low) * time))
  })
}

test "a call's clicks may be spill, but a broad song can't, even beside a steady call" {
  (silence, pitch) = (List.filled(1500, F32(0)), each(500.0, 2000.0, 10_000.0, 15_000.0))
  clicks = spectrum_of(silence + tone(pitch, 1000) + silence)
  expect clicks.may_be_spill(clicks)

  (song, call) = (tick(each(2500.0, 3000.0), each(7000.0, 8500.0)), tone(pitch))
  both = List.filled_by(song.size, frame => song[frame] + call[frame] / 5.0)
  expect not spectrum_of(song).may_be_spill(spectrum_of(both))
}

test "half of a song is inside by what was sung, and not by what the filter keeps" {
  (inside, outside) = (tone(7000.0), tone(7900.0))
  (level, is_inside) = each((F32(1), true), (F32(1.5), false))
  spectrum = spectrum_of(List.filled_by(4000, frame => inside[frame] + level * outside[frame]))
  expect spectrum.is_outside(0.25) and spectrum.is_half_inside() == is_inside
}

test "silence is neither" {
  spectrum = spectrum_of(List.filled(each(0, 100), F32(0)))
  expect not spectrum.is_outside(0.0) and not spectrum.has_peak()
}
