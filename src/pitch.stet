// Tells a song in the band from a sound outside it, which the filter only makes fainter.
import math { pi }
import parallel
import ./filter { Band }
import ./fourier { Transform, Vector, lanes }
import ./geometry { SampleRate }
import ./recording { Recording }

// These margins are shares of the pitch at the band's edges. A song may stray beyond the band by
// `leeway`. Trimming keeps more than that, but nothing that's a quarter beyond it.
const leeway = 0.1
const untouched = 0.14
const kept = 0.18

fn is_near(band: Band, pitch: F64, margin: F64) -> Bool {
  (1.0 - margin) * band.low <= pitch <= (1.0 + margin) * band.high
}

const trimming_cycles = 128.0

// How many frames `trim` fades at each end.
pub fn fade_size(recording: Recording, band: Band) -> Size {
  min(window_size(band, recording.rate, trimming_cycles), recording.frames) / 4
}

// Returns the recording without the sounds that are well outside the band.
pub fn trim(recording: Recording, band: Band) -> Recording {
  Recording { rate, frames, .. } = recording
  window = Window.new(band, rate, trimming_cycles)

  // A loud sound would click where the clip cuts it off, so both ends are faded. The filter rings
  // with that click until it has settled, so the fade only begins then.
  settled = band.settling(rate, frames)
  fade = hann(2 * fade_size(recording, band))
  channels = parallel.map(recording.channels, channel => {
    var faded = copy channel
    faded[..settled].fill(0.0)
    for at, share in fade[..fade.size / 2] {
      faded[settled + at] *= share
      faded[frames - 1 - at] *= share
    }

    window.trim(faded, band)
  })

  Recording { rate, frames, channels }
}

// A clip is transformed in windows that overlap by half, where their shapes add up to 1.
type Window { transform: Transform, shape: List<F32>, rate: SampleRate }

// A window holds at least this many cycles of the band's lowest pitch.
fn window_size(band: Band, rate: SampleRate, cycles: F64) -> Size {
  var size = 2 * lanes
  while F64(size) < cycles * F64(rate) / band.low { size *= 2 }
  size
}

fn Window.new(band: Band, rate: SampleRate, cycles: F64) -> Window {
  size = window_size(band, rate, cycles)
  Window { transform: Transform.new(size), shape: hann(size), rate }
}

fn hann(size: Size) -> List<F32> {
  List.filled_by(size, at => F32((pi * (F64(at) + 0.5) / F64(size)).sin().powi(2)))
}

fn Window.size(self) -> Size { @transform.size }

fn Window.pitch_of(self, frequency: Size) -> F64 {
  F64(min(frequency, @size() - frequency)) * F64(@rate) / F64(@size())
}

// A real part, and an imaginary one.
type Complex = (F32, F32)

fn Window.transformed(self, sample: fn(Size) -> Complex) -> List<Complex> {
  var vectors = List.filled(@size() / lanes, Vector {})
  for at, edit vector in vectors {
    for lane in 0..lanes {
      (vector.real[lane], vector.imaginary[lane]) = sample(at * lanes + lane)
    }
  }

  @transform.apply(edit vectors)
  List.filled_by(@size(), frequency => {
    place = @transform.place_of(frequency)
    (vectors[place / lanes].real[place % lanes], vectors[place / lanes].imaginary[place % lanes])
  })
}

fn Window.trim(self, channel: [F32], band: Band) -> List<F32> {
  var trimmed = List.filled(channel.size, F32(0))
  for start in -@size() / 2..channel.size by @size() / 2 {
    // The channel is silent outside the clip.
    spectrum = @transformed(at => (@shape[at] * (channel.get(start + at) else 0.0), 0.0))

    // Transforming a spectrum's conjugate gives its samples back.
    samples = @transformed(frequency => {
      (real, imaginary) = spectrum[frequency]
      if is_near(band, @pitch_of(frequency), kept) { (real, -imaginary) } else { (0.0, 0.0) }
    })

    for at in max(start, 0)..min(start + @size(), channel.size) {
      trimmed[at] += samples[at - start].0 / F32(@size())
    }
  }

  trimmed
}

// How the energy of one place's sound is spread over pitches.
pub type Spectrum { band: Band, rate: SampleRate, bins: List<Bin> }

// `energy` is what lines up at the place, and `strength` includes sound from elsewhere.
type Bin { pitch: F64, energy: F64, strength: F64 }

// `read` returns so many samples from a frame on, as two halves of the row hear them from that
// place. Only what the halves agree on counts, which leaves out the noise.
pub fn Spectrum.new(
  band: Band,
  rate: SampleRate,
  frames: Size,
  read: pure fn(Size, Size) -> [List<F32>; 2],
) -> Spectrum {
  window = Window.new(band, rate, cycles: 16.0)
  (size, hop) = (window.size(), window.size() / 2)
  piece_size = min(32 * hop, max(frames, 1).round_up(hop))
  pieces = parallel.filled_by(frames.ceil_div(piece_size), piece => {
    [a, b] = read(piece * piece_size, piece_size + hop)
    var products = List.filled(hop, (0.0, 0.0))
    for start in 0..piece_size by hop {
      both = window.transformed(
        at => (window.shape[at] * a[start + at], window.shape[at] * b[start + at])
      )

      // This is in proportion to one half's spectrum times the other's conjugate.
      for frequency in 1..hop {
        (own, mirror) = (both[frequency], both[size - frequency])
        edit product = products[frequency]
        product.0 += F64(own.0 * mirror.1 + own.1 * mirror.0)
        product.1 += F64(own.0 * own.0 + own.1 * own.1 - mirror.0 * mirror.0 - mirror.1 * mirror.1)
          / 2.0
      }
    }

    products
  })

  bins = List.filled_by(hop, frequency => {
    real = pieces.sum(piece => piece[frequency].0)
    imaginary = pieces.sum(piece => piece[frequency].1)
    Bin {
      pitch: window.pitch_of(frequency),
      energy: max(real, 0.0),
      strength: real.hypot(imaginary),
    }
  })

  Spectrum { band, rate, bins }
}

// These shares of a sound's energy say how much of it has to be outside the band. The first two are
// of what the filter keeps, and the last is of what was sung. That's a little over half, so that a
// song with half of its energy in the band is safe.
const plainly_outside = 0.75
const partly_outside = 0.25
const half_outside = 0.55

pub fn Spectrum.is_plainly_outside(self) -> Bool { @is_outside(plainly_outside) }

pub fn Spectrum.is_partly_outside(self) -> Bool {
  @is_outside(partly_outside) and not @is_half_inside()
}

// Whether about half of the sound was close enough to the band, before it was filtered.
fn Spectrum.is_half_inside(self) -> Bool {
  bins = @bins.map(bin => Bin { ..bin, energy: bin.energy / @passed(bin.pitch, least_gain) })
  not Spectrum { band: @band, rate: @rate, bins }.is_outside(half_outside)
}

// Whether over this share of the energy is too far outside the band for a song.
fn Spectrum.is_outside(self, share: F64) -> Bool {
  outside = @bins.filter(bin => not is_near(@band, bin.pitch, leeway))
  outside.sum(bin => bin.energy) > share * @bins.sum(bin => bin.energy)
}

// Undoing more of the filter than this would make hills of the window's own leaks.
const least_gain = 0.01

// The share of the energy at this pitch that the filter keeps, if its gain is at least `least`.
fn Spectrum.passed(self, pitch: F64, least: F64) -> F64 {
  max(@band.gain_at(pitch, @rate), least).powi(2)
}

// The clicks at a pulse's two ends make ripples in its spectrum, about this many hertz apart.
const ripple = 60.0

// The bins around the band, each with its height. That's its energy before filtering, without
// ripples.
fn Spectrum.unfiltered(self) -> List<(Bin, F64)> {
  bins = @bins.filter(bin => is_near(@band, bin.pitch, untouched))
  energies = bins.map(bin => bin.energy / @passed(bin.pitch, least_gain))
  List.filled_by(bins.size, index => {
    start = bins.partition_point(bin => bin.pitch < bins[index].pitch - ripple)
    end = bins.partition_point(bin => bin.pitch <= bins[index].pitch + ripple)
    (bins[index], energies[start..end].sum() / F64(end - start))
  })
}

// Whether the sound has a peak of its own in the band. What spills into the band as a call starts
// and stops only slopes away from that call.
pub fn Spectrum.has_peak(self) -> Bool {
  bins = @unfiltered()
  top = bins.find_max_by(((bin, _)) => bin.energy) else return false

  // A song at the band's very edge has no room for a deep valley on that side.
  [bins[..=top].reversed(), copy bins[top..]].all(side => {
    ((peak, peak_height), (end, end_height)) = (side[0], side[side.size - 1])
    side.any(((_, height)) => height < peak_height / 3.0)
      or (end.pitch.is_near(peak.pitch, peak.pitch / 4.0) and end_height < peak_height / 1.5)
  })
}

// Whether the sound only falls away from below the band. So little of a very low call gets through
// the filter that its spill may be all that's heard.
pub fn Spectrum.is_spill_from_below(self) -> Bool {
  heights = @unfiltered().map(((_, height)) => height)
  [lowest, .., highest] = heights else return false
  not @has_peak() and lowest > 4.0 * highest and heights.all(height => height < 1.5 * lowest)
}

// The filter keeps so little of a very low or high call that this much of it has to be undone.
const least_gain_at_call = 1e-4

// Whether some call outside the band could have spilled half of this sound. `whole` has to be the
// spectrum of all that's heard at the same place, with nothing trimmed or subtracted.
pub fn Spectrum.may_be_spill(self, whole: Spectrum) -> Bool {
  gains = @bins.map(bin => @passed(bin.pitch, least_gain))
  own = smoothed(@bins.map(bin => bin.energy / @passed(bin.pitch, least_gain)))
  heard = smoothed(whole.bins.map(bin => bin.strength / @passed(bin.pitch, least_gain_at_call)))
  indexes = List.filled_by(@bins.size, index => index)
  near = indexes.filter(index => is_near(@band, @bins[index].pitch, untouched))
  energy = near.sum(index => own[index] * gains[index])
  indexes.any(call => {
    if is_near(@band, @bins[call].pitch, untouched) { return false }
    spill = most_spill(heard, call)
    2.0 * near.sum(index => min(own[index], spill[index]) * gains[index]) >= energy
  })
}

// Returns the most that a call in this bin could spill into each one, given the heights that are
// heard. Spill falls away from its call at least as the inverse square of the gap, so it can't be
// behind a valley, and it can't be as flat as a broad song.
fn most_spill(heard: [F64], call: Size) -> List<F64> {
  var spill = List.filled(heard.size, 0.0)
  for (direction, count) in [(1, heard.size - call), (-1, call + 1)] {
    var scale = F64.infinity()
    for gap in 0..count {
      // The window spreads the call itself over two bins to either side.
      (at, square) = (call + direction * gap, F64(max(gap, 2)).powi(2))
      scale = min(scale, heard[at] * square)
      spill[at] = scale / square
    }
  }

  spill
}

fn smoothed(heights: [F64]) -> List<F64> {
  List.filled_by(heights.size, index => {
    near = heights[max(index - 1, 0)..min(index + 2, heights.size)]
    near.sum() / F64(near.size)
  })
}
