// Estimates any position's energy, without another pass over the clip.
//
// The energy of a sum is the channels' own energies, plus twice each pair's correlation at the lag
// between their delays. Fourier transforms find that for every lag at once. They round, so this is
// only a guide to which positions are worth measuring.
//
// The clip is transformed in windows that overlap by the longest lag. That counts a pair of samples
// twice if both are in an overlap, so the overlaps' own correlations are taken away.
import parallel
import cpu/simd512
import ./beam { Delays, Tracks }
import ./fourier { Transform, Vector, lanes }

// A transform takes two windows, as its real and imaginary parts. One more takes all their
// overlaps.
const windows_in_piece = 8
const overlaps = windows_in_piece / 2
const spectra_per_channel = overlaps + 1

// Only this many pieces are added up in 32 bits, which limits the rounding in a clip of any length.
const most_pieces_in_part = 32

// As a share of the most energy that any position could have. Three transforms and a part's sums
// could lose about 2e-5 if every rounding went the same way, and in practice lose under 1e-6.
const greatest_error = 5e-5

// Each pair has a correlation for every lag from `-reach` to `reach`. `unaligned` is exact.
pub type Correlations { reach: Size, by_pair: List<F64>, pub readonly unaligned: Int }

// Whether the working space is small, or else in proportion to the clip. A long row's may not be.
pub fn is_affordable(channel_count: Size, frames: Size, longest_lag: Size) -> Bool {
  spectra = pairs_of(channel_count).size + spectra_per_channel * channel_count
  transform_size(longest_lag) <= max(1 << 20, frames * channel_count / 4) / spectra
}

fn transform_size(longest_lag: Size) -> Size {
  var size = windows_in_piece * lanes
  while size < windows_in_piece * longest_lag { size *= 2 }
  size
}

fn pairs_of(channel_count: Size) -> List<(Size, Size)> {
  var pairs = List<(Size, Size)>()
  for a in 0..channel_count {
    for b in 0..a { pairs.push((a, b)) }
  }

  pairs
}

// `read` returns the clip from one frame up to another, so that it's never needed whole.
pub fn Correlations.new(
  channel_count: Size,
  frames: Size,
  longest_lag: Size,
  read: pure fn(Size, Size) -> Tracks,
) -> Correlations {
  transform = Transform.new(transform_size(longest_lag))
  reach = longest_lag.round_up(lanes)
  piece_size = windows_in_piece * (transform.size - 2 * reach)
  pieces = frames.ceil_div(piece_size)
  part_count = min(pieces.ceil_div(most_pieces_in_part).round_up(4), pieces)
  pairs = pairs_of(channel_count)
  length = transform.size / lanes

  parts = parallel.filled_by(part_count, part => {
    var spectra = List.filled(channel_count * spectra_per_channel * stride_for(length), Vector {})
    var products = List.filled(length * pairs.size, Vector {}), unaligned = 0
    for piece in part * pieces / part_count..(part + 1) * pieces / part_count {
      tracks = read(piece * piece_size, min((piece + 1) * piece_size + reach, frames))
      unaligned += tracks.unaligned(min(piece_size, tracks.frames))
      find_spectra(tracks, transform, reach, edit spectra)
      add_products(spectra, channel_count, length, edit products)
    }

    Correlations { reach, by_pair: to_lags(products, pairs.size, transform, reach), unaligned }
  })

  var by_pair = List.filled(pairs.size * (2 * reach + 1), 0.0)
  for part in parts {
    for index, correlation in part.by_pair { by_pair[index] += correlation }
  }

  Correlations { reach, by_pair, unaligned: parts.sum(part => part.unaligned) }
}

// The true energy is within `slack()` of this.
pub fn Correlations.energy(self, delays: Delays) -> F64 {
  require every delay in delays { delay <= @reach }

  var total = 0.0, zero_lag = @reach
  for a, own in delays {
    var sum = 0.0
    for other in delays[..a] {
      sum += @by_pair[zero_lag + own - other]
      zero_lag += 2 * @reach + 1
    }

    total += sum
  }

  F64(@unaligned) + 2.0 * total
}

pub fn Correlations.slack(self, channel_count: Size) -> F64 {
  greatest_error * F64(channel_count) * F64(@unaligned)
}

// Spectra that were a power of two apart would compete for the same cache sets.
fn stride_for(length: Size) -> Size { length + 1 }

simd fn find_spectra(tracks: Tracks, transform: Transform, reach: Size, edit spectra: [Vector]) {
  simd512.enable()
  (length, hop) = (transform.size / lanes, transform.size - 2 * reach)
  for channel, samples in tracks.channels {
    for index in 0..spectra_per_channel {
      start = (channel * spectra_per_channel + index) * stride_for(length)
      edit spectrum = spectra[start..start + length]
      if index == overlaps {
        room = length / overlaps
        for slot in 0..overlaps {
          load(
            samples,
            (2 * slot + 1) * hop,
            hop,
            reach,
            edit spectrum[slot * room..(slot + 1) * room],
          )
        }
      } else {
        load(samples, 2 * index * hop, hop, hop + reach, edit spectrum)
      }

      transform.apply(edit spectrum)
    }
  }
}

// Loads `size` samples as the real part, and those a hop later as the imaginary. The rest is
// silent.
inline fn load(samples: [i16], start: Size, hop: Size, size: Size, edit vectors: [Vector]) {
  real = samples[min(start, samples.size)..].first_items(size)
  imaginary = samples[min(start + hop, samples.size)..].first_items(size)
  for index, edit vector in vectors {
    widen(real, lanes * index, edit vector.real)
    widen(imaginary, lanes * index, edit vector.imaginary)
  }
}

inline fn widen(samples: [i16], at: Size, edit wide: [F32; lanes]) {
  if at + lanes <= samples.size {
    for lane in 0..lanes { wide[lane] = F32(samples[at + lane]) }
  } else {
    for lane in 0..lanes { wide[lane] = 0.0 }
    for index in at..samples.size { wide[index - at] = F32(samples[index]) }
  }
}

// Adds each spectrum times the conjugate of each earlier channel's.
simd fn add_products(
  spectra: [Vector],
  channel_count: Size,
  length: Size,
  edit products: [Vector],
) {
  simd512.enable()
  var column = List.filled(channel_count, [Vector {}; spectra_per_channel]), next: Size = 0
  for at in 0..length {
    for channel, edit own in column {
      for index in 0..spectra_per_channel {
        place = (channel * spectra_per_channel + index) * stride_for(length) + at
        spectra.prefetch(place + 1)
        own[index] = spectra[place]
      }
    }

    for channel, own in column {
      for other in column[..channel] {
        products.prefetch(next + 16)
        edit product = products[next]
        var real = product.real, imaginary = product.imaginary
        for index in 0..spectra_per_channel {
          (a, b) = (own[index], other[index])
          for lane in 0..lanes {
            x = if index == overlaps { -a.real[lane] } else { a.real[lane] }
            y = if index == overlaps { -a.imaginary[lane] } else { a.imaginary[lane] }
            real[lane] = x.mul_add(b.real[lane], y.mul_add(b.imaginary[lane], real[lane]))
            imaginary[lane] =
              y.mul_add(b.real[lane], (-x).mul_add(b.imaginary[lane], imaginary[lane]))
          }
        }

        product.real = real
        product.imaginary = imaginary
        next += 1
      }
    }
  }
}

// A second transform turns a pair's products into its correlations.
fn to_lags(products: [Vector], pair_count: Size, transform: Transform, reach: Size) -> List<F64> {
  (size, length) = (transform.size, transform.size / lanes)
  var by_pair = List<F64>(), scrambled = List.filled(length, Vector {}), ordered = copy scrambled
  by_pair.reserve(pair_count * (2 * reach + 1))
  for pair in 0..pair_count {
    for at, edit vector in scrambled { vector = products[at * pair_count + pair] }
    for at, edit vector in ordered {
      for lane in 0..lanes {
        place = transform.place_of(at * lanes + lane)
        vector.real[lane] = scrambled[place / lanes].real[place % lanes]
        vector.imaginary[lane] = scrambled[place / lanes].imaginary[place % lanes]
      }
    }

    transform.apply(edit ordered)
    for lag in -reach..=reach {
      place = transform.place_of(if lag < 0 { lag + size } else { lag })
      by_pair.push(F64(ordered[place / lanes].real[place % lanes]) / F64(size))
    }
  }

  by_pair
}
