// Decides what an estimate can settle, and what has to be measured.

// An energy that's only known to be from `least` to `most`.
pub data Bounds { least: F64, most: F64 }

pub spec fn Bounds.allows(self, energy: F64) -> Bool { @least <= energy and energy <= @most }

// Whether the energy is below the limit, or none if that's too close to call.
pub fn Bounds.is_below(self, limit: F64) -> Bool? {
  claim every energy: F64 {
    if @allows(energy) and result is some(answer) { answer == (energy < limit) }
  }

  if @most < limit { true } else if @least >= limit { false } else { none }
}

// Whether the position at `peak` has the most energy, and each energy is within its bounds.
spec fn is_peak(bounds: [Bounds], energies: [F64], peak: Int) -> Bool {
  0 <= peak < energies.size and energies.size == bounds.size and every index, energy in energies {
    bounds[index].allows(energy) and energy <= energies[peak]
  }
}

// Returns the indexes of the positions that could have the most energy, in order.
pub fn shortlist(bounds: [Bounds]) -> List<Size> {
  // Whatever the true energies are, no peak is left out.
  claim every energies: List<F64> {
    every peak in 0..bounds.size {
      if is_peak(bounds, energies, peak) { result.has(peak) }
    }
  }

  claim every index in result { index < bounds.size }
  claim every place in 1..result.size { result[place - 1] < result[place] }

  var surest: Size = 0
  for index, each in bounds {
    if each.least > bounds[surest].least { surest = index }
  }

  var contenders = List<Size>()
  for index, each in bounds {
    if each.most >= bounds[surest].least { contenders.push(index) }
  }

  contenders
}
