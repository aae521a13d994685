// The row and the map are small here, to keep the tests quick. test/accuracy.sh tries the real
// ones.
import random
import ./geometry { Row }
import ./meadow { Meadow, Singer }
import ./plain
import ./recording { peak_of }
import ./steering { Listener }

const row = Row { count: 8, spacing: 0.1 }
const band = Band { low: 3000.0, high: 7000.0 }
const grid = Grid { columns: 11, lines: 10, step: 0.04 }

fn cricket(index: Size, pitch: F64) -> Singer {
  Singer { position: grid.point(index), song: :chirps(pitch, 0.0, 0.3) }
}

fn find_in(singers: List<Singer>, noise: F64, seed: Int = 1) -> List<Found> {
  heard = band.apply(Meadow { singers, noise }.record(row, 48_000, 900, seed))
  find(Pass.new(heard, row, band), Listener.new(heard, row).map(grid)).listed
}

test "a lone cricket is listed once, with or without noise" {
  singer = cricket(70, 4500.0)
  found = find_in([singer], each(0.0, 0.3))
  expect found.map(peak => (peak.position, peak.level)) == [(singer.position, 1.0)]
}

test "two crickets are listed with the louder first" {
  (near, far) = (cricket(46, 4400.0), cricket(96, 4800.0))
  found = find_in([far, near], 0.1)
  expect found.map(singer => singer.position) == [near.position, far.position]
  expect 0.2 < found[1].level < 0.6
}

test "a louder cricket beyond the map isn't listed, and levels start from one that is" {
  (inside, far) = (
    cricket(100, 4800.0),
    Singer { position: Point { x: 0.34, y: 0.22 }, song: :chirps(4400.0, 0.0, 0.3) },
  )
  heard = band.apply(Meadow { singers: [inside, far], noise: 0.1 }.record(row, 48_000, 900, 1))
  Singers { listed, beyond: places, .. } =
    find(Pass.new(heard, row, band), Listener.new(heard, row).map(grid))
  expect listed.map(singer => (singer.position, singer.level)) == [(inside.position, 1.0)]
  expect places is [place] and place.distance_to(far.position) < 0.02
}

test "noise alone has no singers" { expect find_in([], 1.0, each(1..=4)) == [] }

test "silence has no singers" { expect find_in([], 0.0) == [] }

test "a lone pulse in a longer clip is listed, even with two microphones" {
  (pair, place) = (Row { count: 2, spacing: 0.1 }, Point { x: 0.0, y: 0.2 })
  singers = [Singer { position: place, song: :chirps(4500.0, 0.09, 1.0) }]
  heard = band.apply(Meadow { singers, noise: 0.02 }.record(pair, 48_000, 5200, 1))
  expect find(Pass.new(heard, pair, band), Listener.new(heard, pair).map(grid)).listed.size == 1
}

fn peak_at(x: F64, power: F64) -> Sound {
  (position, spread) = (Point { x, y: 1.0 }, Spread { nearest: 0.0, farthest: none })
  Sound { kind: :on_map, position, source: position, power, spread }
}

// Whether a peak this far to one side of a singer, which is a metre from the row, is its trace.
fn is_trace(x: F64, level: F64, step: F64) -> Bool {
  empty = Recording { rate: 48_000, frames: 0, channels: List.filled(row.count, List<F32>()) }
  peak_at(x, level).is_trace_of(peak_at(0.0, 1.0), Pass.new(empty, row, band), step)
}

test "only a much fainter peak beside a singer is taken for its trace" {
  expect is_trace(0.1, 0.1, grid.step)
  expect not is_trace(0.1, 0.5, grid.step)
  expect not is_trace(0.5, 0.1, grid.step)
}

test "over 25 steps from the row, a trace has to be fainter and closer" {
  expect is_trace(0.1, 0.05, step: 0.02)
  expect not is_trace(0.1, 0.1, step: 0.02)
  expect is_trace(0.18, 0.05, step: 0.04) and not is_trace(0.18, 0.05, step: 0.02)
}

// The slow way to the same list: store what each subtraction leaves, and map all of it. Every
// song has to be in the band.
fn plain_find(whole: Recording, map: EnergyMap) -> Singers {
  var heard = copy whole, shortened: Span? = none
  var found = List<Sound>(), silenced = List<Point>()
  var rest = copy heard, rest_map = copy map, least_power = 0.0, strongest = 0.0
  first = plain.first_peak(Listener.new(heard, row), map)

  // A row can only tell apart fewer sounds than it has microphones.
  while silenced.size < row.count - 1 {
    needed = least_contrast(heard, band, plain.busy_frames(rest), silenced.size)
    is_first = silenced.is_empty() and shortened is none
    peak = if is_first { first } else { peak_on(rest_map) }
    on_map: Peak? = if rest_map.contrast(rest_map.peak()) < needed { none } else { peak }
    var candidate = plain_next(heard, rest, silenced, on_map, needed, least_power) else break
    if candidate.power < least_power { break }

    strict = plain.without_singers(heard, row, silenced, :strict)
    if strict.energy() - rest.energy() > candidate.power / F64(row.count) / 2.0 {
      strict_peak = peak_on(Listener.new(strict, row).map(map.grid))
      rival = plain_next(heard, strict, silenced, strict_peak, 0.0, least_power)
        else panic("there's a peak")
      is_apart =
        found.all(singer => rival.cycles_from(singer.position, Pass.new(heard, row, band)) >= 2.0)
      if is_apart and rival.is_likelier_than(candidate, heard, silenced) { candidate = rival }
    }

    if is_first {
      strongest = candidate.power
      least_power = plain_power(heard, first.energy)
        * if candidate.kind is :beyond_map { 0.00315 } else { 0.0063 }
    }

    is_trace =
      found.any(singer => candidate.is_trace_of(singer, Pass.new(heard, row, band), grid.step))
    if candidate.kind is :cut_at(end) and not is_trace {
      left = plain.without_end(heard, row, band, end)
      start = (shortened?.start else 0) + left.start
      shortened = Span { start, end: start + left.size() }
      heard = heard.part(left)
      if heard.frames < row.longest_delay(heard.rate) { break }
    } else {
      if not is_trace { found.push(candidate) }
      silenced.push(candidate.source)
    }

    rest = plain.without_singers(heard, row, silenced)
    rest_map = Listener.new(rest, row).map(map.grid)
  }

  var singers = Singers { shortened }
  for sound in found {
    if found.first_where(other => other.kind is :on_map) is some(top) and sound.kind is :on_map {
      singers.listed.push(Found {
        position: sound.position,
        level: sound.power / top.power,
        spread: sound.spread,
      })
    } else if sound.power >= 0.0063 * strongest {
      singers.beyond.push(sound.position)
    }
  }

  singers
}

// A singer is beyond the map if a place there explains more, and the map has no fit within 1 dB.
fn plain_next(
  heard: Recording,
  rest: Recording,
  known: [Point],
  on_map: Peak?,
  needed: F64,
  least_power: F64,
) -> Sound? {
  listener = Listener.new(rest, row)
  far = plain.peak_beyond(listener, band, grid)
  far_power = plain_power(rest, far.energy)
  stands_out = far_power >= least_power
    and steering.contrast(F64(far.energy), listener.tracks.unaligned(rest.frames)) >= needed
  own = on_map else return if stands_out { plain_sound(rest, far, :beyond_map) } else { none }
  var sound = plain_sound(rest, own, :on_map)
  share = if own.position.distance() < 0.75 * row.length() { 0.95 } else { 1.05 }
  if not stands_out or far_power < share * sound.power { return sound }

  left = [own, far].map(
    peak => plain.without_singers(heard, row, known + [peak.position], :strict).energy()
  )
  if left[0] - left[1] <= 0.05 * sound.power / F64(row.count) { return sound }

  best_fit = max(own.energy, listener.energies([grid.edge_toward(far.position)])[0])
  if F64(best_fit) < 0.8 * F64(far.energy) { return plain_sound(rest, far, :beyond_map) }
  if sound.cycles_from(far.position, Pass.new(heard, row, band)) < 1.0 {
    sound.source = far.position
  }

  sound
}

fn peak_on(map: EnergyMap) -> Peak {
  Peak { position: map.grid.point(map.peak()), energy: map.energies[map.peak()] }
}

fn plain_sound(rest: Recording, peak: Peak, singer: Kind) -> Sound {
  Sound {
    kind: plain.cut_end(rest, row, band, peak.position).map(end => Kind.cut_at(end)) else singer,
    position: peak.position,
    source: peak.position,
    power: plain_power(rest, peak.energy),
    spread: plain.spread(Listener.new(rest, row), peak.position),
  }
}

fn Sound.is_likelier_than(self, other: Sound, heard: Recording, known: [Point]) -> Bool {
  @power > other.power
    and @position != other.position
    and @unexplained(heard, known) < other.unexplained(heard, known)
}

fn Sound.unexplained(self, heard: Recording, known: [Point]) -> F64 {
  plain.without_singers(heard, row, known + [@source]).energy()
}

fn plain_power(rest: Recording, energy: Int) -> F64 {
  gain = steering.gain_for(peak_of(rest.channels), row)
  F64(energy) / (gain * gain)
}

test "the list is the plain version's" (
  seed: Int,
  count: u8,
  is_noisy: Bool,
  in_unison: Bool,
  has_far: Bool,
  has_cut: Bool,
) {
  set_time_limit(120s)
  var rng = random.new(seed), singers = List<Singer>()
  for _ in 0..count % 6 {
    pitch = if in_unison { 4500.0 } else { 4300.0 + 600.0 * rng.float() }
    singers.push(cricket(rng.below(grid.size()), pitch))
  }

  if has_far {
    position = Point { x: 2.0 * rng.float() - 1.0, y: 0.4 + 0.6 * rng.float() }
    singers.push(Singer { position, song: :chirps(4600.0, 0.0, 0.3) })
  }

  if has_cut {
    // It begins just before the clip ends.
    song: meadow.Song = :chirps(4700.0, 0.0095 + 0.002 * rng.float(), 0.3)
    singers.push(Singer { position: grid.point(rng.below(grid.size())), song })
  }

  noise = if is_noisy { 0.3 } else { 0.0 }
  heard = band.apply(Meadow { singers, noise }.record(row, 48_000, 600, seed))
  map = Listener.new(heard, row).map(grid)
  expect find(Pass.new(heard, row, band), map) == plain_find(heard, map)
}
