// Makes up recordings of crickets and background noise.
//
// Each song is a formula of time, which is evaluated at the exact moment that the sound set out.
// So arrivals fall between samples, as real ones do, and don't share the map's rounding.
import math { pi, tau }
import parallel
import random
import ./geometry { Point, Row, SampleRate, speed_of_sound }
import ./recording { Recording, peak_of }

// A chirp is a few pulses, each of them one stroke of the wings. Times are in seconds.
const pulses_in_chirp = 4.0
const pulse_period = 0.03
const pulse_length = 0.016

// The pitch falls by this fraction during a pulse. That spread is what tells a cricket's position
// from its ghosts.
const sweep = 0.25

// A sound gets louder as it gets closer, but only down to this many metres.
const closest = 0.05

// Pitches are in hertz. A cricket chirps at `start`, and then once in every `period`.
pub type Song = chirps(pitch: F64, start: F64, period: F64) | tone(pitch: F64)

// A cricket with a bout only sings the chirps that begin at or after `from`, and before `to`.
pub data Bout { from: F64, to: F64 } where 0.0 <= from < to

pub data Singer { position: Point, song: Song, bout: Bout? = none }

// `noise` is the level of the hiss at each microphone, where a singer a metre away peaks at 1.
pub data Meadow { singers: List<Singer>, noise: F64 }

// Returns a cricket with a pitch and a rhythm of its own, which starts early in the clip.
pub fn cricket_at(position: Point, clip_seconds: F64, edit rng: random.Rng) -> Singer {
  pitch = 4300.0 + 600.0 * rng.float()
  period = 0.28 + 0.14 * rng.float()
  start = min(period, clip_seconds / 4.0) * rng.float()
  Singer { position, song: :chirps(pitch, start, period) }
}

pub fn tone_at(position: Point) -> Singer { Singer { position, song: :tone(4500.0) } }

fn Song.pressure(self, time: F64, bout: Bout? = none) -> F64 {
  match self {
    :tone(pitch) => (tau * (pitch * time).floor_mod(1.0)).sin()
    :chirps(pitch, start, period) => {
      in_chirp = (time - start).floor_mod(period)
      if in_chirp >= pulses_in_chirp * pulse_period { return 0.0 }
      if bout is some(Bout { from, to }) {
        // Counting the chirps gives all of one's samples the very same beginning.
        began = start + period * ((time - in_chirp - start) / period).round()
        if not (from <= began < to) { return 0.0 }
      }

      pulse(pitch, in_chirp.floor_mod(pulse_period))
    }
  }
}

fn pulse(pitch: F64, time: F64) -> F64 {
  progress = time / pulse_length
  if progress >= 1.0 { return 0.0 }
  cycles = pitch * time * (1.0 + sweep / 2.0 * (1.0 - progress))
  (pi * progress).sin() * (tau * cycles).sin()
}

// Records the meadow, with the gain set so that the loudest sample is just under full scale. The
// same seed gives the same noise.
pub fn Meadow.record(self, row: Row, rate: SampleRate, frames: Size, seed: Int) -> Recording {
  var channels = parallel.filled_by(row.count, index => {
    var rng = random.stream(seed, index)
    @heard_at(row.microphone(index), rate, frames, edit rng)
  })

  peak = peak_of(channels)
  if peak > 0.0 {
    for edit channel in channels {
      for edit sample in channel { sample = sample / peak * 0.9 }
    }
  }

  Recording { rate, frames, channels }
}

fn Meadow.heard_at(
  self,
  microphone: Point,
  rate: SampleRate,
  frames: Size,
  edit rng: random.Rng,
) -> List<F32> {
  // Wind is noise with only its lowest 50 Hz or so, and is about four times as loud as the hiss.
  gust = tau * 50.0 / F64(rate)
  wind_gain = 4.0 * (2.0 / gust).sqrt()

  var samples = List<F32>(), wind = 0.0
  for frame in 0..frames {
    wind += gust * (rng.normal() - wind)
    var pressure = @noise * (rng.normal() + wind_gain * wind)
    for singer in @singers {
      distance = singer.position.distance_to(microphone)
      sung_at = F64(frame) / F64(rate) - distance / speed_of_sound
      pressure += singer.song.pressure(sung_at, singer.bout) / max(distance, closest)
    }

    samples.push(F32(pressure))
  }

  samples
}
