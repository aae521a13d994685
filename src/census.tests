import random
import ./distance { Spread }
import ./faults { Faults }
import ./geometry { Grid, Point, Row }
import ./singers { Singers }

fn seen(x: F64, y: F64, nearest: F64 = 0.0, farthest: F64? = none) -> Found {
  Found { position: Point { x, y }, level: 1.0, spread: Spread { nearest, farthest } }
}

fn on_bearing(degrees: F64) -> Found { seen(degrees.to_radians().tan(), 1.0) }

fn second(index: Size) -> Span { Span { start: index, end: index + 1 } }

fn census_of(tables: List<List<Found>>) -> Census {
  var census = Census.new()
  for index, listed in tables { census.add(second(index), listed) }
  census
}

fn singers_of(tables: List<List<Found>>) -> List<Size> {
  census_of(tables).sightings.map(sighting => sighting.singer)
}

test "bearings have to be within 2 degrees of the first sighting's, before rounding" {
  tables = [10.0, 11.99, 8.01, 12.01, 7.99].map(degrees => List.filled(1, on_bearing(degrees)))
  expect singers_of(tables) == [0, 0, 0, 1, 2]
}

test "ranges have to overlap the first sighting's, before rounding" {
  (nearest, farthest, singer) = each(
    (3.0, some(4.0), 0),
    (3.001, some(4.0), 1),
    (1.0, some(2.0), 0),
    (1.0, some(1.999), 1),
    (2.4, some(2.6), 0),
    (1.0, none, 0),
    (3.001, none, 1),
  )

  (one, other) = (seen(0.0, 2.5, 2.0, 3.0), seen(0.0, 2.5, nearest, farthest))
  expect singers_of([[one], [other]]) == [0, singer] and singers_of([[other], [one]]) == [0, singer]
}

test "a singer takes one sighting from a slice, the highest in its table" {
  (own, beside) = (seen(0.0, 2.0), seen(0.02, 2.0))
  expect singers_of([[own], [beside, own], [beside, own, own]]) == [0, 0, 1, 0, 1, 2]
}

test "the nearest on the ground wins, and then the earliest" {
  expect singers_of([[seen(0.0, 2.0), seen(0.06, 3.0)], [seen(0.0, 2.9)]]) == [0, 1, 1]

  // As floats, these two are at slightly different distances.
  (near, far) = (seen(0.0, 0.1), seen(0.0, 0.3))
  expect singers_of([[near, far], [seen(0.0, 0.2)]]) == [0, 1, 0]
  expect singers_of([[far, near], [seen(0.0, 0.2)]]) == [0, 1, 0]
}

fn middle_of(sightings: List<Found>) -> Found {
  [only] = census_of(sightings.map(found => List.filled(1, found))).tallies()
    else panic("there's one singer")
  only.middle.found
}

test "a row shows the middle sighting by distance and then time, or the first of two" {
  (near, left, right, far) = (seen(0.0, 2.0), seen(-0.02, 3.0), seen(0.02, 3.0), seen(0.0, 4.0))
  expect middle_of([far]) == far and middle_of([far, near]) == near
  expect middle_of([far, near, left]) == left
  expect middle_of([far, right, near, left]) == right
  expect middle_of([far, left, near, right]) == left
}

// Returns the bearing of each line, with the indexes of its slices.
fn lines_of(bearings: List<List<F64>>) -> List<(Int, List<Size>)> {
  var census = Census.new()
  for index, heard in bearings {
    found = Singers { beyond: heard.map(degrees => on_bearing(degrees).position) }
    census.add(second(index), [], remarks.about(found, Faults {}, Row { count: 16, spacing: 0.2 }))
  }

  census.remarks.map(each => {
    :bearing(degrees) = each.remark else panic("there are only bearings")
    (degrees, each.slices.map(slice => slice.start))
  })
}

test "in whole degrees, a bearing within 2 of a line's own joins it" {
  expect lines_of([[9.6], [12.4], [7.6], [12.6], [7.4]]) == [(10, [0, 1, 2]), (13, [3]), (7, [4])]
}

test "a bearing joins the nearest line, and then the earliest" {
  expect lines_of([[10.0], [13.0], [12.0]]) == [(10, [0]), (13, [1, 2])]
  expect lines_of([[14.0], [10.0], [12.0]]) == [(14, [0, 2]), (10, [1])]
}

test "a slice's bearings are taken from left to right" {
  expect lines_of([[14.0, 12.0, 10.0]]) == [(10, [0, 0]), (14, [0])]
}

// The rest is a plain version, in whole steps of the map, where a tie is exact.
data Spot { across: Int, out: Int, nearest: Int, farthest: Int? }

fn Spot.found(self) -> Found {
  position = Grid.covering(6.0, 4.0, 0.02).point((@out - 1) * 301 + @across + 150)
  seen(position.x, position.y, F64(@nearest), @farthest.map(far => F64(far)))
}

fn Spot.squared_gap(self, across: Int, out: Int) -> Int {
  (@across - across).pow(2) + (@out - out).pow(2)
}

fn Spot.may_be(self, other: Spot) -> Bool {
  turn = F64(@across * other.out - @out * other.across)
    .atan2(F64(@across * other.across + @out * other.out))

  turn.to_degrees().abs() <= 2.0
    and max(@nearest, other.nearest) <= min(@farthest else 999, other.farthest else 999)
}

// Returns each singer's sightings, with the index of their slice.
fn plain_census(tables: [List<Spot>]) -> List<List<(Size, Spot)>> {
  var rows = List<List<(Size, Spot)>>()
  for slice, listed in tables {
    for spot in listed {
      var best = rows.size, least = Int.max_value()
      for index, row in rows {
        gap = row[0].1.squared_gap(spot.across, spot.out)
        if row[0].1.may_be(spot) and row.all(each => each.0 != slice) and gap < least {
          (best, least) = (index, gap)
        }
      }

      if best == rows.size { rows.push([]) }
      rows[best].push((slice, spot))
    }
  }

  rows
}

fn crowded_spot(edit rng: random.Rng) -> Spot {
  out = rng.between(57, 63)
  farthest: Int? = if rng.below(5) == 0 { none } else { out + rng.below(3) }
  Spot { across: rng.between(-3, 3), out, nearest: out - rng.below(3), farthest }
}

test "a census of a crowd is the plain version's" (seed: Int) {
  var rng = random.new(seed)
  tables = List.filled_by(12, _ => List.filled_by(rng.below(5), _ => crowded_spot(edit rng)))
  rows = plain_census(tables)
  expected = List.filled_by(rows.size, singer => {
    row = rows[singer]
    sorted = row.sorted_by(((slice, spot)) => (spot.squared_gap(0, 0), slice))
    (index, middle) = sorted[row.size.ceil_div(2) - 1]
    Tally {
      middle: Sighting { slice: second(index), singer, found: middle.found() },
      slices: row.map(((slice, _)) => second(slice)),
    }
  })

  expect census_of(tables.map(listed => listed.map(spot => spot.found()))).tallies() == expected
}
