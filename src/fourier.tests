import random

test "the transform agrees with the sum that defines it" {
  size = each(32, 64, 256)
  var rng = random.new(1), samples = List.filled(size / lanes, Vector {})
  for edit vector in samples {
    for lane in 0..lanes {
      vector.real[lane] = F32(rng.normal())
      vector.imaginary[lane] = F32(rng.normal())
    }
  }

  transform = Transform.new(size)
  var spectrum = copy samples
  transform.apply(edit spectrum)
  for frequency in 0..size {
    var real = 0.0, imaginary = 0.0
    for time in 0..size {
      angle = -2.0 * pi * F64(frequency * time % size) / F64(size)
      (x, y) = number_at(samples, time)
      real += x * angle.cos() - y * angle.sin()
      imaginary += x * angle.sin() + y * angle.cos()
    }

    found = number_at(spectrum, transform.place_of(frequency))
    expect found.0.is_near(real, 0.00002) and found.1.is_near(imaginary, 0.00002)
  }
}

fn number_at(vectors: [Vector], place: Size) -> (F64, F64) {
  vector = vectors[place / lanes]
  (F64(vector.real[place % lanes]), F64(vector.imaginary[place % lanes]))
}
