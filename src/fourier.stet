// A fast Fourier transform of complex samples, sixteen at a time.
//
// Each stage splits every group of samples into two halves, `a + w * b` and `a - w * b`, with one
// root of unity `w` for the group. The frequencies come out scrambled, and `place_of` finds them.
import math { pi }
import cpu/simd512

pub const lanes = 16
pub data Vector { real: [F32; lanes] = [0.0; lanes], imaginary: [F32; lanes] = [0.0; lanes] }

// In the last four stages a group is within a vector, so each lane needs a root of its own.
const lane_stages = 4

pub type Transform {
  pub readonly size: Size,
  roots: List<(F32, F32)>,
  lane_roots: List<[Vector; lane_stages]>,
  places: List<u32>,
}

pub fn Transform.new(size: Size) -> Transform {
  require size.is_power_of_two(), 2 * lanes <= size <= 1 << 32

  roots = List.filled_by(size / 2, group => {
    angle = -pi * F64(reversed(group, size / 2)) / F64(size / 2)
    (F32(angle.cos()), F32(angle.sin()))
  })

  var lane_roots = List.filled(size / (2 * lanes), [Vector {}; lane_stages])
  for pair, edit stages in lane_roots {
    for stage, edit root in stages {
      groups = 2 << stage
      for lane in 0..lanes {
        (root.real[lane], root.imaginary[lane]) = roots[pair * groups + lane % groups]
      }
    }
  }

  places = List.filled_by(size, frequency => {
    group = reversed(frequency, size)
    u32(group - group % (2 * lanes) + group % 2 * lanes + group / 2 % lanes)
  })

  Transform { size, roots, lane_roots, places }
}

// Reverses the bits of a number below `limit`, which is a power of two.
fn reversed(number: Size, limit: Size) -> Size {
  var result = 0
  for bit in 0..u64(limit).trailing_zeros() { result = 2 * result + ((number >> bit) & 1) }
  result
}

// Where `apply` leaves a frequency, counting lanes from the first vector's.
pub inline fn Transform.place_of(self, frequency: Size) -> Size { @places[frequency] }

pub simd fn Transform.apply(self, edit vectors: [Vector]) {
  require vectors.size * lanes == @size

  simd512.enable()
  var half = vectors.size / 2
  while half > 0 {
    for group, (real, imaginary) in @roots[..vectors.size / (2 * half)] {
      root = Vector { real: [real; lanes], imaginary: [imaginary; lanes] }
      edit both = vectors[2 * half * group..2 * half * (group + 1)]
      split_halves(edit both[..half], edit both[half..], root)
    }

    half /= 2
  }

  for pair, roots in @lane_roots {
    var a = vectors[2 * pair], b = vectors[2 * pair + 1]
    for stage in 0..lane_stages {
      interleave(edit a.real, edit b.real)
      interleave(edit a.imaginary, edit b.imaginary)
      split(edit a, edit b, roots[stage])
    }

    vectors[2 * pair] = a
    vectors[2 * pair + 1] = b
  }
}

inline fn split_halves(edit low: [Vector], edit high: [Vector], root: Vector) {
  require low.size == high.size

  for index, edit a in low { split(edit a, edit high[index], root) }
}

inline fn split(edit a: Vector, edit b: Vector, root: Vector) {
  var real = [F32(0); lanes], imaginary = [F32(0); lanes]
  for lane in 0..lanes {
    (cosine, sine) = (root.real[lane], root.imaginary[lane])
    real[lane] = b.imaginary[lane].mul_add(-sine, b.real[lane].mul_add(cosine, a.real[lane]))
    imaginary[lane] =
      b.real[lane].mul_add(sine, b.imaginary[lane].mul_add(cosine, a.imaginary[lane]))
  }

  for lane in 0..lanes { b.real[lane] = a.real[lane].mul_add(2.0, -real[lane]) }
  for lane in 0..lanes {
    b.imaginary[lane] = a.imaginary[lane].mul_add(2.0, -imaginary[lane])
  }

  for lane in 0..lanes { a.real[lane] = real[lane] }
  for lane in 0..lanes { a.imaginary[lane] = imaginary[lane] }
}

// Leaves the first halves of both in `a`, and the second halves in `b`.
inline fn interleave(edit a: [F32; lanes], edit b: [F32; lanes]) {
  var low = [F32(0); lanes], high = [F32(0); lanes]
  for lane in 0..lanes {
    low[lane] = if lane % 2 == 0 { a[lane / 2] } else { b[lane / 2] }
    high[lane] = if lane % 2 == 0 { a[lanes / 2 + lane / 2] } else { b[lanes / 2 + lane / 2] }
  }

  a = low
  b = high
}
