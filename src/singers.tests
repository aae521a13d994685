// The row and the map are small here, to keep the tests quick. test/accuracy.sh tries the real
// ones.
import random
import ./meadow { Meadow, Singer }
import ./plain
import ./recording { peak_of }
import ./steering { Listener }

const row = Row { count: 8, spacing: 0.1 }
const band = Band { low: 3000.0, high: 7000.0 }
const grid = Grid { columns: 11, lines: 10, step: 0.04 }

fn cricket(index: Size, pitch: F64) -> Singer {
  Singer { position: grid.point(index), song: :chirps(pitch, 0.0, 0.3) }
}

fn find_in(singers: List<Singer>, noise: F64, seed: Int = 1) -> List<Found> {
  heard = band.apply(Meadow { singers, noise }.record(row, 48_000, 900, seed))
  find(heard, row, band, Listener.new(heard, row).map(grid))
}

test "a lone cricket is listed once, with or without noise" {
  singer = cricket(70, 4500.0)
  found = find_in([singer], each(0.0, 0.3))
  expect found.map(peak => (peak.position, peak.level)) == [(singer.position, 1.0)]
}

test "two crickets are listed with the louder first" {
  (near, far) = (cricket(46, 4400.0), cricket(96, 4800.0))
  found = find_in([far, near], 0.1)
  expect found.map(singer => singer.position) == [near.position, far.position]
  expect 0.2 < found[1].level < 0.6
}

test "noise alone has no singers" { expect find_in([], 1.0, each(1..=4)) == [] }

test "silence has no singers" { expect find_in([], 0.0) == [] }

test "a lone pulse in a longer clip is listed, even with two microphones" {
  (pair, place) = (Row { count: 2, spacing: 0.1 }, Point { x: 0.0, y: 0.2 })
  singers = [Singer { position: place, song: :chirps(4500.0, 0.09, 1.0) }]
  heard = band.apply(Meadow { singers, noise: 0.02 }.record(pair, 48_000, 5200, 1))
  expect find(heard, pair, band, Listener.new(heard, pair).map(grid)).size == 1
}

fn peak_at(x: F64, level: F64) -> Found {
  Found { position: Point { x, y: 1.0 }, level, spread: Spread { nearest: 0.0, farthest: none } }
}

// Whether a peak this far to one side of a singer, which is a metre from the row, is its trace.
fn is_trace(x: F64, level: F64, step: F64) -> Bool {
  peak_at(x, level).is_trace_of(peak_at(0.0, 1.0), row, 48_000, band, step)
}

test "only a much fainter peak beside a singer is taken for its trace" {
  expect is_trace(0.1, 0.1, grid.step)
  expect not is_trace(0.1, 0.5, grid.step)
  expect not is_trace(0.5, 0.1, grid.step)
}

test "over 25 steps from the row, a trace has to be fainter and closer" {
  expect is_trace(0.1, 0.05, step: 0.02)
  expect not is_trace(0.1, 0.1, step: 0.02)
  expect is_trace(0.18, 0.05, step: 0.04) and not is_trace(0.18, 0.05, step: 0.02)
}

// The slow way to the same list: store what each subtraction leaves, and map all of it.
fn plain_find(heard: Recording, map: EnergyMap) -> List<Found> {
  var found = List<Found>(), silenced = List<Point>()
  var rest = copy heard, rest_map = copy map
  first = plain.first_peak(Listener.new(heard, row), map)
  first_power = plain_power(heard, first.energy)

  // A row can only tell apart fewer sounds than it has microphones.
  while silenced.size < row.count - 1 {
    needed = least_contrast(heard, band, plain.busy_frames(rest), silenced.size)
    if rest_map.contrast(rest_map.peak()) < needed { break }

    peak = if silenced.is_empty() { first } else { peak_on(rest_map) }
    var candidate = describe(rest, peak, first_power)
    if candidate.level < faintest_level { break }

    strict = plain.without_singers(heard, row, silenced, :strict)
    own_energy = plain_power(rest, peak.energy) / F64(row.count)
    if strict.energy() - rest.energy() > own_energy / 2.0 {
      rival = describe(strict, peak_on(Listener.new(strict, row).map(map.grid)), first_power)
      is_apart = found.all(singer => rival.cycles_from(singer, row, heard.rate, band) >= 2.0)
      if is_apart and rival.is_likelier_than(candidate, heard, silenced) { candidate = rival }
    }

    if not found.any(singer => candidate.is_trace_of(singer, row, heard.rate, band, grid.step)) {
      found.push(candidate)
    }

    silenced.push(candidate.position)
    rest = plain.without_singers(heard, row, silenced)
    rest_map = Listener.new(rest, row).map(map.grid)
  }

  found
}

fn peak_on(map: EnergyMap) -> Peak {
  Peak { position: map.grid.point(map.peak()), energy: map.energies[map.peak()] }
}

fn describe(rest: Recording, peak: Peak, first_power: F64) -> Found {
  Found {
    position: peak.position,
    level: plain_power(rest, peak.energy) / first_power,
    spread: plain.spread(Listener.new(rest, row), peak.position),
  }
}

fn Found.is_likelier_than(self, other: Found, heard: Recording, known: [Point]) -> Bool {
  @level > other.level and @unexplained(heard, known) < other.unexplained(heard, known)
}

fn Found.unexplained(self, heard: Recording, known: [Point]) -> F64 {
  plain.without_singers(heard, row, known + [@position]).energy()
}

fn plain_power(rest: Recording, energy: Int) -> F64 {
  gain = steering.gain_for(peak_of(rest.channels), row)
  F64(energy) / (gain * gain)
}

test "the list is the plain version's" (seed: Int, count: u8, is_noisy: Bool, in_unison: Bool) {
  set_time_limit(120s)
  var rng = random.new(seed), singers = List<Singer>()
  for _ in 0..count % 6 {
    pitch = if in_unison { 4500.0 } else { 4300.0 + 600.0 * rng.float() }
    singers.push(cricket(rng.below(grid.size()), pitch))
  }

  noise = if is_noisy { 0.3 } else { 0.0 }
  heard = band.apply(Meadow { singers, noise }.record(row, 48_000, 600, seed))
  map = Listener.new(heard, row).map(grid)
  expect find(heard, row, band, map) == plain_find(heard, map)
}
