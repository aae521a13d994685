// The row and the map are small here, to keep the tests quick. test/accuracy.sh tries the real
// ones.
import ./geometry { Grid }
import ./meadow { Meadow, Singer }

const row = Row { count: 8, spacing: 0.1 }
const band = Band { low: 3000.0, high: 7000.0 }
const grid = Grid { columns: 11, lines: 10, step: 0.04 }

fn cricket(index: Size, pitch: F64) -> Singer {
  Singer { position: grid.point(index), song: :chirps(pitch, 0.0, 0.3) }
}

fn find_in(singers: List<Singer>, noise: F64, seed: Int = 1) -> List<Found> {
  heard = band.apply(Meadow { singers, noise }.record(row, 48_000, 900, seed))
  find(heard, row, band, Listener.new(heard, row).map(grid))
}

test "a lone cricket is listed once, with or without noise" {
  singer = cricket(70, 4500.0)
  found = find_in([singer], each(0.0, 0.3))
  expect found.map(peak => (peak.position, peak.level)) == [(singer.position, 1.0)]
}

test "two crickets are listed with the louder first" {
  (near, far) = (cricket(46, 4400.0), cricket(96, 4800.0))
  found = find_in([far, near], 0.1)
  expect found.map(singer => singer.position) == [near.position, far.position]
  expect 0.2 < found[1].level < 0.6
}

test "noise alone has no singers" { expect find_in([], 1.0, each(1..=4)) == [] }

test "silence has no singers" { expect find_in([], 0.0) == [] }

fn peak_at(x: F64, level: F64) -> Found {
  Found { position: Point { x, y: 1.0 }, level, spread: Spread { nearest: 0.0, farthest: none } }
}

// Whether a peak this far to one side of a singer, which is a metre from the row, is its trace.
fn is_trace(x: F64, level: F64, step: F64) -> Bool {
  peak_at(x, level).is_trace_of(peak_at(0.0, 1.0), row, 48_000, band, step)
}

test "only a much fainter peak beside a singer is taken for its trace" {
  expect is_trace(0.1, 0.1, grid.step)
  expect not is_trace(0.1, 0.5, grid.step)
  expect not is_trace(0.5, 0.1, grid.step)
}

test "over 25 steps from the row, a trace has to be fainter and closer" {
  expect is_trace(0.1, 0.05, step: 0.02)
  expect not is_trace(0.1, 0.1, step: 0.02)
  expect is_trace(0.18, 0.05, step: 0.04) and not is_trace(0.18, 0.05, step: 0.02)
}
