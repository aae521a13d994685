// Puts a map and its singers, or a census, into words.
import ./census { Census, Sighting }
import ./distance { Spread }
import ./faults { Faults }
import ./geometry { SampleRate, speed_of_sound }
import ./remarks { Remark }
import ./search { Setup }
import ./singers { Found, Singers }
import ./span { Slices, Span }
import ./steering { EnergyMap }

pub const caveats = """
  Distance gets vague far from the microphones, and off the ends of the row.
  Trust a singer's direction more than its distance.
  Pure tones can leave ghost peaks where nothing is singing, and a ghost can
  outshine the real peak. A loud singer outside the map can leave one too.

  """

// `seconds` is the clip's length, and `picture` is its map, with the singers marked on it.
pub fn write(
  setup: Setup,
  seconds: F64,
  picture: Str,
  singers: Singers,
  faults: Faults = Faults {},
) -> Text {
  claim result.ends_with(caveats)

  var text = heading(setup, seconds)
  text.add("\n{picture}\n{singer_table(singers)}\n")
  lines = remarks.about(singers, faults, setup.row).map(remark => Line { remark })
  add_ending(edit text, setup, lines)
  text
}

pub fn write_census(setup: Setup, rate: SampleRate, slices: Slices, census: Census) -> Text {
  claim result.ends_with(caveats)

  var text = heading(setup, slices.whole.seconds(rate))
  text.add("{slices.count().with_noun("slice", "slices")}\n\n{census_table(census, rate)}\n")
  lines = census.remarks.map(each => Line { remark: each.remark, times: times(each.slices, rate) })
  add_ending(edit text, setup, lines)
  text
}

// A line below the table. Only a census's have times.
type Line { remark: Remark, times: Text? = none }

// Adds all that follows the table.
fn add_ending(edit text: Text, setup: Setup, lines: [Line]) {
  claim text.ends_with(caveats)

  for Line { remark, times: when } in lines.sorted_by(line => line.remark.rank()) {
    text.add("{remark.line(when)}\n")
  }

  if is_too_coarse(setup) {
    text.add("The step is over half a wavelength, so a singer near the row can fall between\n")
    text.add("positions and be misplaced. A smaller --step is more reliable.\n")
  }

  text.add(caveats)
}

fn heading(setup: Setup, seconds: F64) -> Text {
  Setup { row, band, grid } = setup
  """
    {seconds.round_to(3)} s from {row.count} microphones, {row.spacing} m apart, filtered to {band.low}-{band.high} Hz
    {grid.size().with_noun("position", "positions")}, {grid.step} m apart

    """
}

fn singer_table(singers: Singers) -> Text {
  if singers.listed.is_empty() {
    return empty_table(has_bearings: not singers.beyond.is_empty())
  }

  var text = table_line("Singer", ["x (m)", "y (m)", "level (dB)", "bearing"], "distance (m)")
  for index, singer in singers.listed {
    (position, level) = (singer.position, 10.0 * singer.level.log10())
    cells = [
      fixed(position.x, 2),
      fixed(position.y, 2),
      fixed(level, 1),
      fixed(position.bearing(), 1),
    ]
    text.add(table_line("{index + 1}", cells, describe(singer.spread)))
  }

  text + table_key
}

fn census_table(census: Census, rate: SampleRate) -> Text {
  tallies = census.tallies()
  if tallies.is_empty() {
    return empty_table(has_bearings: census.remarks.any(each => each.remark is :bearing(_)))
  }

  var text = census_line("Singer", ["x (m)", "y (m)", "bearing"], "distance (m)", "sang (s)")
  for index, tally in tallies {
    Found { position, spread, .. } = tally.middle.found
    cells = [fixed(position.x, 2), fixed(position.y, 2), fixed(position.bearing(), 1)]
    text.add(census_line("{index + 1}", cells, describe(spread), times(tally.slices, rate)))
  }

  text + table_key
}

const table_key = """
  Bearings are in degrees right of straight ahead, from the middle of the row.
  Any distance in a singer's range fits its sound to within 1 dB.

  """

fn empty_table(has_bearings: Bool) -> Text {
  "No singer stands out {if has_bearings { "inside the map" } else { "from the noise" }}.\n"
}

fn census_line(name: Str, cells: [Text], distance: Str, sang: Str) -> Text {
  table_line(name, cells, "{distance.pad_start(14)}   {sang}")
}

fn times(slices: [Span], rate: SampleRate) -> Text {
  span.joined(slices).map(run => "{time_of(run.start, rate)}-{time_of(run.end, rate)}").join(", ")
}

fn time_of(frame: Size, rate: SampleRate) -> F64 { (F64(frame) / F64(rate)).round_to(3) }

fn table_line(name: Str, cells: [Text], last: Str) -> Text {
  "{name.pad_start(6)}{cells.map(cell => cell.pad_start(12)).join("")}   {last}\n"
}

fn describe(spread: Spread) -> Text {
  match spread.farthest {
    some(farthest) => "{fixed(spread.nearest, 2)} to {fixed(farthest, 2)}"
    none => "{fixed(spread.nearest, 2)} or more"
  }
}

// Adding zero turns -0 into 0.
fn fixed(number: F64, places: Int) -> Text { (number.round_to(places) + 0.0).to_fixed(places) }

// The sharpest peaks are about half a wavelength wide, at the highest pitch that a song may have.
fn is_too_coarse(setup: Setup) -> Bool { setup.grid.step > speed_of_sound / setup.band.high / 2.0 }

// Writes a line for each position. The power is on the same scale as in the picture.
pub fn write_csv<E>(map: EnergyMap, add: fn([u8]) fails E) {
  add("x,y,power\n")
  for index in 0..map.grid.size() {
    position = map.grid.point(index)
    add("{fixed(position.x, 4)},{fixed(position.y, 4)},{fixed(map.contrast(index), 6)}\n")
  }
}

// Writes a line for each sighting, in the order that they were taken.
pub fn write_census_csv<E>(census: Census, rate: SampleRate, add: fn([u8]) fails E) {
  add("from,to,singer,x,y\n")
  for Sighting { slice, singer, found } in census.sightings {
    (from, to) = (time_of(slice.start, rate), time_of(slice.end, rate))
    add("{from},{to},{singer + 1},{fixed(found.position.x, 2)},{fixed(found.position.y, 2)}\n")
  }
}
