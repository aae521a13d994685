// Listens to a recording at chosen positions, and makes a map of what it hears.
import parallel
import cpu/simd512
import ./beam { Delays, Tracks }
import ./energy { energy_of }
import ./geometry { Grid, Point, Row, SampleRate }
import ./recording { Recording, peak_of }

// A recording that's been scaled to whole numbers, and the row that made it.
pub data Listener { row: Row, rate: SampleRate, tracks: Tracks }

pub fn Listener.new(recording: Recording, row: Row) -> Listener {
  require recording.channels.size == row.count

  gain = gain_for(peak_of(recording.channels), row)
  channels = parallel.map(recording.channels, channel => {
    var scaled = List.filled(channel.size, i16(0))
    scale(channel, gain, edit scaled)
    scaled
  })

  Listener { row, rate: recording.rate, tracks: Tracks { channels, frames: recording.frames } }
}

// Scales the loudest sample to the most that the 16-bit sum allows. All channels share one gain.
pub fn gain_for(peak: F32, row: Row) -> F64 {
  if peak > 0.0 { F64(beam.loudest(row.count)) / F64(peak) } else { 1.0 }
}

pub simd fn scale(samples: [F32], gain: F64, edit scaled: [i16]) {
  require scaled.size == samples.size

  simd512.enable()

  // Stopping at a bad sample would keep this from being vectorized, so it's reported afterward.
  var misfits = u32(0)
  for index, sample in samples {
    level = F32((F64(sample) * gain).round())
    misfits |= if level.abs() <= 32_767.0 { 0 } else { 1 }
    scaled[index] = i16(level.to_int_clamped(-32_767, 32_767))
  }

  if misfits != 0 { panic("scaled samples fit in 16 bits") }
}

// The ways to add up and measure, which give the same energies.
pub type Method = vector | plain

// Working out only this many delays at a time saves memory on a large map.
const delays_at_once = 1 << 20

pub fn Listener.energies(self, points: [Point], method: Method = :vector) -> List<Int> {
  // The two give the same answers, so only this shows that `--check` has two maps to compare.
  claim before beam.energies(_, _) { method is :vector }
  claim before beam.plain_energies(_, _) { method is :plain }

  // Either way, each point gets the energy for its own delays.
  claim result.size == points.size
  claim every index, point in points {
    result[index] == energy_of(@tracks, @row.delays(point, @rate))
  }

  var energies = List<Int>()
  while energies.size < points.size {
    invariant energies.size <= points.size
    invariant every index, found in energies {
      found == energy_of(@tracks, @row.delays(points[index], @rate))
    }

    part = points[energies.size..].first_items(delays_at_once / @row.count)
    positions: List<Delays> = parallel.map(part, point => @row.delays(point, @rate))
    if not @tracks.suits(positions, beam.greatest_delay) { panic("a delay is at most a clip long") }
    energies.append(match method {
      :vector => beam.energies(@tracks, positions)
      :plain => beam.plain_energies(@tracks, positions)
    })
  }

  energies
}

// The energy at each of a grid's positions. `unaligned` is the channels' own energies added up,
// which is about what a position gets if nothing lines up there.
pub data EnergyMap { grid: Grid, energies: List<Int>, unaligned: Int }
  where energies.size == grid.size()

pub fn Listener.map(self, grid: Grid, method: Method = :vector) -> EnergyMap {
  claim before Listener.energies(_, _, used) { used == method }
  claim every index, found in result.energies {
    found == energy_of(@tracks, @row.delays(grid.point(index), @rate))
  }

  unaligned = @tracks.unaligned(@tracks.frames)
  EnergyMap { grid, energies: @energies(grid.points(), method), unaligned }
}

// Returns the index of the position with the most energy. In a tie, that's the nearest line's.
pub fn EnergyMap.peak(self) -> Size {
  claim result < @energies.size and every energy in @energies { energy <= @energies[result] }

  strongest(@energies)
}

pub fn strongest(energies: [Int]) -> Size {
  require energies.size > 0
  claim result < energies.size and every energy in energies { energy <= energies[result] }

  energies.find_max_by(energy => energy) else panic("there's a position")
}

pub fn EnergyMap.contrast(self, index: Size) -> F64 { contrast(F64(@energies[index]), @unaligned) }

// Returns how many times the unaligned energy a position has. That's about 1 for noise, and nears
// the number of microphones for a lone singer. Silence has 0.
pub fn contrast(energy: F64, unaligned: Int) -> F64 {
  if unaligned == 0 { 0.0 } else { energy / F64(unaligned) }
}
