// Estimates any position's energy, without another pass over the clip.
//
// The energy of a sum is the channels' own energies, plus twice each pair's correlation at the lag
// between their delays. Fourier transforms find that for every lag at once. They round, so this is
// only a guide to which positions are worth measuring.
//
// The clip is transformed in windows that overlap by the longest lag. That counts a pair of samples
// twice if both are in an overlap, so the overlaps' own correlations are taken away.
import cpu/simd512
import ./beam { Delays, Tracks }
import ./bounds { Bounds }
import ./fourier { Transform, Vector, lanes }

// A transform takes two windows, as its real and imaginary parts. One more takes all their
// overlaps.
const windows_in_piece = 8
const overlaps = windows_in_piece / 2
const spectra_per_channel = overlaps + 1

// The cores first take a piece each, and then share out the frequencies of that batch of pieces.
const pieces_in_batch = 4
const frequencies_at_once = 16  // in vectors

// Only this many pieces are added up in 32 bits, which limits the rounding in a clip of any length.
const most_pieces_in_sum = 8 * pieces_in_batch

// As a share of the most energy that any position could have. Three transforms and those sums
// could lose about 2e-5 if every rounding went the same way, and in practice lose under 1e-6.
const greatest_error = 5e-5

// Each pair has a correlation for every lag from `-reach` to `reach`. `unaligned` is exact.
pub type Correlations { reach: Size, by_pair: List<F64>, pub readonly unaligned: Int }

// Whether the working space is small, or else in proportion to the clip. A long row's may not be.
pub fn is_affordable(channel_count: Size, frames: Size, longest_lag: Size) -> Bool {
  spectra = pairs_of(channel_count).size + spectra_per_channel * channel_count
  transform_size(longest_lag) <= max(1 << 20, frames * channel_count / 4) / spectra
}

fn transform_size(longest_lag: Size) -> Size {
  var size = windows_in_piece * lanes
  while size < windows_in_piece * longest_lag { size *= 2 }
  size
}

fn pairs_of(channel_count: Size) -> List<(Size, Size)> {
  var pairs = List<(Size, Size)>()
  for a in 0..channel_count {
    for b in 0..a { pairs.push((a, b)) }
  }

  pairs
}

// `read` returns the clip from one frame up to another, so that it's never needed whole.
pub fn Correlations.new(
  channel_count: Size,
  frames: Size,
  longest_lag: Size,
  read: pure fn(Size, Size) -> Tracks,
) -> Correlations {
  transform = Transform.new(transform_size(longest_lag))
  reach = longest_lag.round_up(lanes)
  piece_size = windows_in_piece * (transform.size - 2 * reach)
  pieces = frames.ceil_div(piece_size)
  pair_count = pairs_of(channel_count).size
  length = transform.size / lanes

  var by_pair = List.filled(pair_count * (2 * reach + 1), 0.0), unaligned = 0
  var products = List.filled(length * pair_count, Vector {})
  var batch = List.filled(min(pieces, pieces_in_batch), Piece {})
  for first in 0..pieces by pieces_in_batch {
    batch.truncate(pieces - first)
    batch.parallel_each((index, edit piece) => {
      start = (first + index) * piece_size
      tracks = read(start, min(start + piece_size + reach, frames))
      piece.unaligned = tracks.unaligned(min(piece_size, tracks.frames))
      piece.spectra.grow_to(channel_count * spectra_per_channel * stride_for(length), Vector {})
      find_spectra(tracks, transform, reach, edit piece.spectra)
    })

    unaligned += batch.sum(piece => piece.unaligned)
    products.parallel_chunks(frequencies_at_once * pair_count, (start, edit part) => {
      add_products(batch, channel_count, length, start / pair_count, edit part)
    })

    done = first + batch.size
    if done % most_pieces_in_sum == 0 or done == pieces {
      by_pair.parallel_chunks(2 * reach + 1, (start, edit lags) => {
        add_lags(products, start / lags.size, transform, edit lags)
      })

      if done < pieces { products.fill(Vector {}) }
    }
  }

  Correlations { reach, by_pair, unaligned }
}

type Piece { spectra: List<Vector> = [], unaligned: Int = 0 }

// The estimate, give or take the most that it could have been rounded by.
pub fn Correlations.energy(self, delays: Delays) -> Bounds {
  require every delay in delays { delay <= @reach }

  var total = 0.0, zero_lag = @reach
  for a, own in delays {
    var sum = 0.0
    for other in delays[..a] {
      sum += @by_pair[zero_lag + own - other]
      zero_lag += 2 * @reach + 1
    }

    total += sum
  }

  estimate = F64(@unaligned) + 2.0 * total
  slack = greatest_error * F64(delays.size) * F64(@unaligned)
  Bounds { least: estimate - slack, most: estimate + slack }
}

// Spectra that were a power of two apart would compete for the same cache sets.
fn stride_for(length: Size) -> Size { length + 1 }

simd fn find_spectra(tracks: Tracks, transform: Transform, reach: Size, edit spectra: [Vector]) {
  simd512.enable()
  (length, hop) = (transform.size / lanes, transform.size - 2 * reach)
  for channel, samples in tracks.channels {
    for index in 0..spectra_per_channel {
      start = (channel * spectra_per_channel + index) * stride_for(length)
      edit spectrum = spectra[start..start + length]
      if index == overlaps {
        room = length / overlaps
        for slot in 0..overlaps {
          load(
            samples,
            (2 * slot + 1) * hop,
            hop,
            reach,
            edit spectrum[slot * room..(slot + 1) * room],
          )
        }
      } else {
        load(samples, 2 * index * hop, hop, hop + reach, edit spectrum)
      }

      transform.apply(edit spectrum)
    }
  }
}

// Loads `size` samples as the real part, and those a hop later as the imaginary. The rest is
// silent.
inline fn load(samples: [i16], start: Size, hop: Size, size: Size, edit vectors: [Vector]) {
  real = samples[min(start, samples.size)..].first_items(size)
  imaginary = samples[min(start + hop, samples.size)..].first_items(size)
  for index, edit vector in vectors {
    widen(real, lanes * index, edit vector.real)
    widen(imaginary, lanes * index, edit vector.imaginary)
  }
}

inline fn widen(samples: [i16], at: Size, edit wide: [F32; lanes]) {
  if at + lanes <= samples.size {
    for lane in 0..lanes { wide[lane] = F32(samples[at + lane]) }
  } else {
    for lane in 0..lanes { wide[lane] = 0.0 }
    for index in at..samples.size { wide[index - at] = F32(samples[index]) }
  }
}

// Adds each spectrum times the conjugate of each earlier channel's. `products` has those of every
// pair for one vector of frequencies after another, from the `first`.
simd fn add_products(
  batch: [Piece],
  channel_count: Size,
  length: Size,
  first: Size,
  edit products: [Vector],
) {
  simd512.enable()
  pair_count = channel_count * (channel_count - 1) / 2
  var column = List.filled(channel_count, [Vector {}; spectra_per_channel])
  for at in 0..products.size / pair_count {
    for piece in batch {
      for channel, edit own in column {
        for index in 0..spectra_per_channel {
          place = (channel * spectra_per_channel + index) * stride_for(length) + first + at
          piece.spectra.prefetch(place + 1)
          own[index] = piece.spectra[place]
        }
      }

      var next = at * pair_count
      for channel, own in column {
        for other in column[..channel] {
          products.prefetch(next + 16)
          add_product(own, other, edit products[next])
          next += 1
        }
      }
    }
  }
}

inline fn add_product(
  own: [Vector; spectra_per_channel],
  other: [Vector; spectra_per_channel],
  edit product: Vector,
) {
  var real = product.real, imaginary = product.imaginary
  for index in 0..spectra_per_channel {
    (a, b) = (own[index], other[index])
    for lane in 0..lanes {
      x = if index == overlaps { -a.real[lane] } else { a.real[lane] }
      y = if index == overlaps { -a.imaginary[lane] } else { a.imaginary[lane] }
      real[lane] = x.mul_add(b.real[lane], y.mul_add(b.imaginary[lane], real[lane]))
      imaginary[lane] = y.mul_add(b.real[lane], (-x).mul_add(b.imaginary[lane], imaginary[lane]))
    }
  }

  product.real = real
  product.imaginary = imaginary
}

// A second transform turns a pair's products into its correlations.
fn add_lags(products: [Vector], pair: Size, transform: Transform, edit lags: [F64]) {
  (size, length, reach) = (transform.size, transform.size / lanes, lags.size / 2)
  pair_count = products.size / length
  scrambled = List.filled_by(length, at => products[at * pair_count + pair])
  var ordered = List.filled(length, Vector {})
  for at, edit vector in ordered {
    for lane in 0..lanes {
      place = transform.place_of(at * lanes + lane)
      vector.real[lane] = scrambled[place / lanes].real[place % lanes]
      vector.imaginary[lane] = scrambled[place / lanes].imaginary[place % lanes]
    }
  }

  transform.apply(edit ordered)
  for lag in -reach..=reach {
    place = transform.place_of(if lag < 0 { lag + size } else { lag })
    lags[reach + lag] += F64(ordered[place / lanes].real[place % lanes]) / F64(size)
  }
}
