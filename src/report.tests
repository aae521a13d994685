import random
import ./filter { Band }
import ./geometry { Grid, Point, Row }

fn setup_with(step: F64) -> Setup {
  Setup {
    row: Row { count: 16, spacing: 0.2 },
    band: Band { low: 3000.0, high: 7000.0 },
    grid: Grid.covering(6.0, 4.0, step),
  }
}

test "a report, in full" {
  listed = [
    Found {
      position: Point { x: -0.3, y: 1.56 },
      level: 1.0,
      spread: Spread { nearest: 1.5, farthest: 1.7 },
    },
    Found {
      position: Point { x: -0.001, y: 3.5 },
      level: 0.5,
      spread: Spread { nearest: 2.5, farthest: none },
    },
  ]

  expect write(setup_with(0.02), 0.0, "PICTURE\n", Singers { listed }) == """
    0 s from 16 microphones, 0.2 m apart, filtered to 3000-7000 Hz
    60,200 positions, 0.02 m apart

    PICTURE

    Singer       x (m)       y (m)  level (dB)     bearing   distance (m)
         1       -0.30        1.56         0.0       -10.9   1.50 to 1.70
         2        0.00        3.50        -3.0         0.0   2.50 or more
    Bearings are in degrees right of straight ahead, from the middle of the row.
    Any distance in a singer's range fits its sound to within 1 dB.

    Distance gets vague far from the microphones, and off the ends of the row.
    Trust a singer's direction more than its distance.
    Pure tones can leave ghost peaks where nothing is singing, and a ghost can
    outshine the real peak. A loud singer outside the map can leave one too.

    """
}

test "a report says when nothing was found" {
  expect write(setup_with(0.02), 0.0, "", Singers {})
    .contains("No singer stands out from the noise.")
}

test "bearings go from left to right, in whole degrees, before the other lines" {
  beyond = [Point { x: 3.1, y: 9.0 }, Point { x: -0.01, y: 8.0 }, Point { x: -5.03, y: 6.0 }]
  faults = Faults { muted: [1], silent: [0] }
  expect write(setup_with(0.02), 0.0, "", Singers { beyond, out_of_band: beyond }, faults)
    .ends_with("""
      No singer stands out inside the map.

      Something sings beyond the map, on a bearing of -40 degrees.
      Something sings beyond the map, on a bearing of 0 degrees.
      Something sings beyond the map, on a bearing of 19 degrees.
      A sound outside the band was left off the list.
      Microphone 2 was left out, for a loud sound that no singer explains.
      Microphone 1 heard almost nothing.
      {caveats}
      """)
}

test "a report names just the microphones that were left out" (are_muted: [Bool; 8]) {
  muted = List.filled_by(8, index => Size(index)).filter(index => are_muted[index])
  text = write(setup_with(0.02), 0.0, "", Singers {}, Faults { muted })
  for index, is_muted in are_muted {
    expect text.count("Microphone {index + 1} was left out") == if is_muted { 1 } else { 0 }
  }
}

test "a report warns of a step that's over half a wavelength" {
  expect write(setup_with(0.025), 0.0, "", Singers {}).contains("smaller --step")
  expect not write(setup_with(0.024), 0.0, "", Singers {}).contains("smaller --step")
}

test "listening lower as well doesn't silence that warning" {
  setup = Setup { ..setup_with(0.04), band: Band { low: 1000.0, high: 7000.0 } }
  expect write(setup, 0.0, "", Singers {}).contains("smaller --step")
}

test "it warns if the step is too coarse for any song in the band" (seed: Int) {
  var rng = random.new(seed)
  pitch = 2000.0 + 18_000.0 * rng.float()
  band = Band {
    low: pitch - 1.0 - (pitch - 1001.0) * rng.float(),
    high: pitch * (1.0 + rng.float()),
  }

  step = speed_of_sound / pitch / 2.0 * (1.001 + 0.5 * rng.float())
  expect write(Setup { ..setup_with(step), band }, 0.0, "", Singers {}).contains("smaller --step")
}

test "the CSV has a line for each position" {
  var csv = List<u8>()
  map = EnergyMap { grid: Grid.covering(0.5, 0.5, 0.5), energies: [1, 9], unaligned: 4 }
  write_csv(map, bytes => csv.extend(bytes))
  expect csv.utf8() == "x,y,power\n-0.2500,0.5000,0.250000\n0.2500,0.5000,2.250000\n"
}

fn found_at(x: F64, y: F64, nearest: F64, farthest: F64?) -> Found {
  Found { position: Point { x, y }, level: 1.0, spread: Spread { nearest, farthest } }
}

// Four slices of a third of a second, from 10 s on. The last has half a slice more.
const thirds = Slices { whole: Span { start: 480_000, end: 552_000 }, size: 16_000 }

fn add_third(edit census: Census, index: Size, singers: Singers, faults: Faults = Faults {}) {
  census.add(
    thirds.get(index),
    singers.listed,
    remarks.about(singers, faults, setup_with(0.02).row),
  )
}

test "a census, in full" {
  (near, far) = (found_at(-0.3, 1.56, 1.5, 1.7), found_at(-0.001, 11.0, 9.5, 12.5))
  vague = found_at(3.0, 0.1, 2.5, none)
  var census = Census.new()
  add_third(edit census, 0, Singers { listed: [near] })
  add_third(edit census, 1, Singers { listed: [far] })
  add_third(edit census, 2, Singers { listed: [far, near] })
  add_third(edit census, 3, Singers { listed: [vague, near] })
  expect write_census(setup_with(0.02), 48_000, thirds, census) == """
    1.5 s from 16 microphones, 0.2 m apart, filtered to 3000-7000 Hz
    60,200 positions, 0.02 m apart
    4 slices

    Singer       x (m)       y (m)     bearing     distance (m)   sang (s)
         1       -0.30        1.56       -10.9     1.50 to 1.70   10-10.333, 10.667-11.5
         2        0.00       11.00         0.0    9.50 to 12.50   10.333-11
         3        3.00        0.10        88.1     2.50 or more   11-11.5
    Bearings are in degrees right of straight ahead, from the middle of the row.
    Any distance in a singer's range fits its sound to within 1 dB.

    {caveats}
    """
}

test "an empty census is worded as a map is, and warns of a coarse step too" {
  text = write_census(setup_with(0.025), 48_000, thirds, Census.new())
  expect text.contains("slices\n\nNo singer stands out from the noise.\n\nThe step is over")
  expect text.ends_with("A smaller --step is more reliable.\n{caveats}")
}

test "a census has each of a map's lines once, in a map's order, with its times" {
  (left, right) = (Point { x: -5.03, y: 6.0 }, Point { x: 3.1, y: 9.0 })
  beside = Point { x: 3.3, y: 9.0 }
  var census = Census.new()
  add_third(
    edit census,
    0,
    Singers { beyond: [right, beside] },
    Faults { muted: [10], silent: [4] },
  )
  add_third(
    edit census,
    1,
    Singers { out_of_band: [left, right] },
    Faults { muted: [1, 10], silent: [0, 4] },
  )
  add_third(edit census, 3, Singers { beyond: [beside, left], out_of_band: [left] })
  expect write_census(setup_with(0.02), 48_000, thirds, census).ends_with("""
    No singer stands out inside the map.

    Something sings beyond the map, on a bearing of -40 degrees. (11-11.5 s)
    Something sings beyond the map, on a bearing of 19 degrees. (10-10.333, 11-11.5 s)
    A sound outside the band was left off the list. (10.333-10.667, 11-11.5 s)
    Microphone 2 was left out, for a loud sound that no singer explains. (10.333-10.667 s)
    Microphone 11 was left out, for a loud sound that no singer explains. (10-10.667 s)
    Microphone 1 heard almost nothing. (10.333-10.667 s)
    Microphone 5 heard almost nothing. (10-10.667 s)
    {caveats}
    """)
}

test "a census warns of few microphones if too many fail in the same slice" {
  (second, is_warned) = each(
    (Faults { muted: [7], silent: [8, 9, 10, 11, 12] }, false),
    (Faults { muted: [7], silent: [0, 8, 9, 10, 11, 12] }, true),
  )
  var census = Census.new()
  add_third(edit census, 0, Singers {}, Faults { silent: [1, 2, 3, 4, 5, 6] })
  add_third(edit census, 1, Singers {}, second)
  add_third(edit census, 2, Singers {})
  expect write_census(setup_with(0.02), 48_000, thirds, census).contains("under ten") == is_warned
}

test "a census's CSV has each sighting's own place, in the order taken" {
  var census = Census.new(), csv = List<u8>()
  add_third(edit census, 0, Singers { listed: [found_at(0.8, 1.2, 1.4, 1.5)] })
  add_third(edit census, 3, Singers {
    listed: [found_at(-0.001, 3.0, 2.5, none), found_at(0.82, 1.22, 1.4, 1.5)],
  })

  write_census_csv(census, 48_000, bytes => csv.extend(bytes))
  expect csv.utf8() == """
    from,to,singer,x,y
    10,10.333,1,0.80,1.20
    11,11.5,2,0.00,3.00
    11,11.5,1,0.82,1.22

    """
}
