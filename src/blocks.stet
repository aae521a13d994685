// A short run of samples that stays in vector registers while it's worked on.

pub const block = 64

// A flat array would be shifted through memory, which stalls. These rows are shuffled in registers.
const lanes = 8
const rows = block / lanes
pub type Vector = [F64; lanes]
pub type Block = [Vector; rows]

// A block that was copied from a constant would be kept in memory.
pub inline fn silence() -> Block { [[0.0; lanes]; rows] }

// A slope needs the samples on both sides of it, so each one spoils a sample at either end of a
// block. Blocks that start a `hop` apart overlap enough to take two slopes in turn.
pub const spoiled = 2
pub const hop = block - 2 * spoiled

pub inline fn load(samples: [F64], at: Int) -> Block {
  part = samples[at..at + block]
  build((row, lane) => part[lanes * row + lane])
}

pub inline fn load_narrow(samples: [F32]) -> Block {
  require samples.size == block

  build((row, lane) => F64(samples[lanes * row + lane]))
}

pub inline fn prefetch(samples: [F64], at: Int) {
  for row in 0..rows { samples.prefetch(at + lanes * row) }
}

pub inline fn store(samples: Block, edit out: [F64]) {
  require out.size == block

  for row in 0..rows {
    for lane in 0..lanes { out[lanes * row + lane] = samples[row][lane] }
  }
}

pub inline fn store_unspoiled<T: Plain>(samples: Block, edit out: [T], convert: fn(F64) -> T) {
  require out.size == hop

  // Whole vectors are quicker to store, so the first and the last overlap their neighbors.
  (a, b, y, z) = (samples[0], samples[1], samples[rows - 2], samples[rows - 1])
  first = [a[2], a[3], a[4], a[5], a[6], a[7], b[0], b[1]]
  last = [y[6], y[7], z[0], z[1], z[2], z[3], z[4], z[5]]
  for lane in 0..lanes { out[lane] = convert(first[lane]) }
  for row in 1..rows - 1 {
    for lane in 0..lanes {
      out[lanes * row + lane - spoiled] = convert(samples[row][lane])
    }
  }

  for lane in 0..lanes { out[hop - lanes + lane] = convert(last[lane]) }
}

pub inline fn add_scaled(edit total: Block, samples: Block, factor: F64) {
  for row in 0..rows {
    for lane in 0..lanes {
      total[row][lane] = samples[row][lane].mul_add(factor, total[row][lane])
    }
  }
}

pub inline fn add_products(edit totals: Vector, a: Block, b: Block) {
  var sums = copy totals
  for row in 0..rows {
    for lane in 0..lanes { sums[lane] = a[row][lane].mul_add(b[row][lane], sums[lane]) }
  }

  totals = sums
}

// The next sample less the last one.
pub inline fn slope(samples: Block) -> Block {
  var slopes = silence()
  for row in 0..rows {
    (before, own, after) = (samples[max(row - 1, 0)], samples[row], samples[min(row + 1, rows - 1)])
    next = [own[1], own[2], own[3], own[4], own[5], own[6], own[7], after[0]]
    last = [before[7], own[0], own[1], own[2], own[3], own[4], own[5], own[6]]
    for lane in 0..lanes { slopes[row][lane] = next[lane] - last[lane] }
  }

  slopes
}

// Silences the samples outside this range.
pub inline fn only(samples: Block, start: Int, end: Int) -> Block {
  build((row, lane) => if start <= lanes * row + lane < end { samples[row][lane] } else { 0.0 })
}

pub inline fn fill(edit samples: Block, sample: fn(Int, Int) -> F64) {
  for row in 0..rows {
    for lane in 0..lanes { samples[row][lane] = sample(row, lane) }
  }
}

pub inline fn build(sample: fn(Int, Int) -> F64) -> Block {
  var samples = silence()
  fill(edit samples, sample)
  samples
}

pub inline fn filled(sample: F64) -> Block { build((_, _) => sample) }

// Adds a multiple of the samples to each of two blocks, loading each vector once.
pub inline fn add_twice(
  samples: [F64],
  at: Int,
  edit a: Block,
  a_factor: F64,
  edit b: Block,
  b_factor: F64,
) {
  part = samples[at..at + block]
  for row in 0..rows {
    for lane in 0..lanes {
      sample = part[lanes * row + lane]
      a[row][lane] = sample.mul_add(a_factor, a[row][lane])
      b[row][lane] = sample.mul_add(b_factor, b[row][lane])
    }
  }
}
