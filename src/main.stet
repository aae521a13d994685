// The command line. This is the only module that touches files or the terminal.
import cli
import io
import random
import terminal
import ./census { Census, Tally }
import ./chart
import ./filter { Band }
import ./geometry { Grid, Length, MicrophoneCount, Point, Row, SampleRate, speed_of_sound }
import ./meadow { Bout, Meadow, Singer }
import ./recording { Recording }
import ./remarks
import ./report
import ./search { Findings, Setup }
import ./span { Slices, Span }
import ./steering { EnergyMap, Listener }
import ./wav { Wave }

// Maps where crickets are singing, from a row of microphones along the edge of a meadow. Lengths
// are in metres. X runs along the row from its middle, and Y runs into the meadow.
type Command =
  | simulate(Simulate)  // make up a recording of chirps and background noise
  // map a WAV file that has a channel for each microphone
  | map(recording: cli.File, Listening, Mapping)
  // search such a file in slices, and list who sang when
  | census(recording: cli.File, Listening, Slicing)

const default_spacing = 0.2

data Simulate {
  out: cli.File,                      // the WAV file to write
  cricket: List<Cricket>,             // put a cricket here, or for a bout add ,FROM,TO in seconds
  tone: List<Point>,                  // put a pure tone here
  random: u8?,                        // add crickets at random (3 if nothing else is placed)
  noise: Noise = 0.1,                 // the level of the hiss, where a cricket at 1 m peaks at 1
  seconds: Seconds = 1.0,             // the length of the clip
  microphones: MicrophoneCount = 16,  // how many are in the row
  spacing: Length = default_spacing,  // the gap between microphones
  rate: SampleRate = 48_000,          // samples a second
  seed: Int = 1,                      // another seed gives other crickets and other noise
}

data Cricket { place: Point, bout: Bout? = none }

Cricket is Shown, FromText {
  misfit = "has to be X,Y in metres, with Y above 0 and neither beyond 10000, or X,Y,FROM,TO with 0 <= FROM < TO"

  fn text(self) -> Text {
    if @bout is some(bout) { "{@place},{bout.from},{bout.to}" } else { "{@place}" }
  }

  fn read(text: Str) -> Cricket? {
    [x, y, first, last] = text.split(',').list() else return Cricket { place: try Point.read(text) }
    (from, to) = (try first.to_float(), try last.to_float())
    if not (0.0 <= from < to) { return none }
    Cricket { place: try Point.read("{x},{y}"), bout: Bout { from, to } }
  }
}

data Listening {
  spacing: Length = default_spacing,  // the gap between microphones
  width: Length = 6.0,                // how far the map runs along the row
  depth: Length = 4.0,                // how far the map runs into the meadow
  step: Length = 0.02,                // the gap between positions
  low: Pitch = 3000.0,                // the lowest pitch to listen for, in hertz
  high: Pitch = 7000.0,               // the highest
  from: F64?,                         // start this many seconds into the recording
  to: F64?,                           // stop this many seconds into the recording
} where low < high, "--low has to be below --high"

data Mapping {
  check: Bool,     // also make the map one sample at a time, and compare the two
  csv: cli.File?,  // also save every position's power in this file
}

data Slicing {
  slice: SliceSeconds = 1.0,  // how many seconds to search at a time
  csv: cli.File?,             // also save every sighting in this file
  clips: cli.File?,           // also save a clip of each singer in this folder
}

// No cricket sings this low, and wind there would pass for one.
type Pitch = F64 where it >= 1000.0, "has to be at least 1000 Hz"
type Noise = F64 where 0.0 <= it <= 1000.0, "has to be from 0 to 1000"
type Seconds = F64 where it >= 0.001, "has to be at least 0.001"
type SliceSeconds = F64 where it > 0.0, "has to be above 0"

Command is cli.Cli

Simulate is cli.Cli {
  out as "-o --out FILE", cricket as "--cricket X,Y", tone as "--tone X,Y"
}

Listening is cli.Cli { from as "--from S", to as "--to S" }
Mapping is cli.Cli
Slicing is cli.Cli { slice as "--slice S", clips as "--clips FOLDER" }

// A slip in --step could otherwise ask for more memory than any machine has.
const max_positions = 100_000_000

// A request that can't be met. It exits with 2, as any mistake on the command line does.
type Refusal { message: LogLine }

fn simulate(options: Simulate) {
  frames = (options.seconds * F64(options.rate)).round().to_int(0, u32.max_value())
  if frames is not some(count) or not wav.can_hold(options.microphones, count) {
    fail Refusal { message: "that's more than the 4 GB that a WAV file holds" }
  }

  row = Row { count: options.microphones, spacing: options.spacing }
  scene = options.meadow()
  io.save(options.out.path(), wav.encode(scene.record(row, options.rate, count, options.seed)))

  var text = "Recorded {options.seconds} s from {row.count} microphones, {row.spacing} m apart.\n"
  for singer in scene.singers {
    kind = if singer.song is :tone(_) { "tone" } else { "cricket" }
    times = if singer.bout is some(bout) { " from {bout.from} to {bout.to} s" } else { "" }
    text.add("  {kind} at {singer.position}{times}\n")
  }

  io.write_stdout(text)
}

fn Simulate.meadow(self) -> Meadow {
  var rng = random.new(@seed), placed = copy @cricket
  is_empty = @cricket.is_empty() and @tone.is_empty()
  for _ in 0..(@random else if is_empty { 3 } else { 0 }) {
    // These are whole centimetres, well inside the default map.
    place = Point { x: F64(rng.between(-200, 200)) / 100.0, y: F64(rng.between(60, 300)) / 100.0 }
    placed.push(Cricket { place })
  }

  crickets = placed.map(cricket => {
    Singer { ..meadow.cricket_at(cricket.place, @seconds, edit rng), bout: cricket.bout }
  })

  Meadow { singers: crickets + @tone.map(meadow.tone_at), noise: @noise }
}

fn map_recording(file: cli.File, listening: Listening, options: Mapping) {
  // The recording is read, and nothing is saved but the table, which is compared with that file.
  claim never uses files except [io.read, save_csv]
  claim before save_csv(_, spared, _) { io.read(spared) returned _ }

  // The report is printed, with its warnings, and `--check` isn't skipped.
  claim before io.write_stdout(text) { text.ends_with(report.caveats) }
  claim if succeeds { io.write_stdout returned _ }
  claim if succeeds and options.check { checked_map returned _ }

  (setup, recording) = load_part(io.read(file.path()), listening)
  seconds = recording.seconds()
  Findings { map, found, faults } = search.run(recording, setup, heard => {
    if options.check { checked_map(heard, setup) } else { setup.map(heard) }
  })

  if options.csv is some(csv) { save_csv(csv.path(), file.path(), :powers(map)) }

  style: chart.Style = if terminal.palette(:output) is :ansi256 | :true_color {
    :colors
  } else {
    :shades
  }

  picture = chart.draw(map, setup.row, found.listed.map(singer => singer.position), style)
  io.write_stdout(report.write(setup, seconds, picture, found, faults))
}

// This takes the file's bytes, so that they're freed before the search.
fn load_part(take bytes: List<u8>, options: Listening) -> (Setup, Recording) {
  wave = wav.open(bytes)
  part = options.part(wave)
  (options.setup(wave, part, "the clip"), wave.decode(part))
}

fn take_census(file: cli.File, listening: Listening, options: Slicing) {
  // Nothing is saved but the table and the clips, which are compared with the recording.
  claim never uses files except [io.read, check_clips, io.make_folders, save_csv, save_clips]
  claim before save_csv(_, spared, _) { io.read(spared) returned _ }
  claim before save_clips(_, spared, _, _, _) { io.read(spared) returned _ }
  claim if options.clips is none { io.make_folders never called and save_clips never called }

  // The report is printed, with its warnings.
  claim before io.write_stdout(text) { text.ends_with(report.caveats) }
  claim if succeeds { io.write_stdout returned _ }

  bytes = io.read(file.path())
  wave = wav.open(bytes)
  rate = wave.format.rate
  slices = options.slices(listening.part(wave), rate)

  // No slice is shorter than the first, so what suits that one suits them all.
  setup = listening.setup(wave, slices.get(0), "a slice")

  // Only one slice is decoded at a time, so a long recording needs little more room than its file.
  var counted = Census.new()
  for index in 0..slices.count() {
    slice = slices.get(index)
    Findings { found, faults, .. } =
      search.run(wave.decode(slice), setup, heard => setup.map(heard))
    counted.add(slice, found.listed, remarks.about(found, faults, setup.row))
  }

  // The folder is made first, since the CSV may go in it.
  csv = options.csv?.path()
  tallies = if options.clips is none { List<Tally>() } else { counted.tallies() }
  if options.clips is some(folder) and not tallies.is_empty() {
    check_clips(folder.path(), file.path(), csv, tallies.size)
    io.make_folders(folder.path())
  }

  if csv is some(out) { save_csv(out, file.path(), :sightings(counted, rate)) }
  if options.clips is some(folder) and not tallies.is_empty() {
    save_clips(folder.path(), file.path(), csv, wave, tallies)
  }

  io.write_stdout(report.write_census(setup, rate, slices, counted))
}

fn Slicing.slices(self, part: Span, rate: SampleRate) -> Slices {
  // A slice that's longer than the part is just the part.
  size = span.frames_in(@slice, rate, part.size()) else part.size()
  if size == 0 { fail Refusal { message: "a slice would be empty" } }
  Slices { whole: part, size }
}

fn spare_recording(out: Path, recording: Path, subject: LogLine) {
  if io.is_same_file(out, recording) { fail Refusal { message: "{subject} the recording itself" } }
}

type Csv = powers(read EnergyMap) | sightings(read Census, SampleRate)

fn save_csv(out: Path, recording: Path, csv: Csv) {
  // The table is never saved over the recording.
  claim before io.save_or_print(saved, _) {
    saved == out and io.is_same_file(out, recording) returned false
  }

  claim never uses files except [io.is_same_file, io.save_or_print]

  spare_recording(out, recording, "--csv names")
  io.save_or_print(out, add => match csv {
    :powers(map) => report.write_csv(map, add)
    :sightings(counted, rate) => report.write_census_csv(counted, rate, add)
  })
}

fn clip_path(folder: Path, row: Size) -> Path { "{folder}/singer-{row + 1}.wav" }

// Refuses a census if any two of its recording, its CSV and its clips would be one file.
fn check_clips(folder: Path, recording: Path, csv: Path?, rows: Size) {
  claim never uses files except [io.is_same_file, io.is_within]
  claim if succeeds {
    every row in 0..rows {
      io.is_same_file(clip_path(folder, row), recording) returned false
    }
  }

  if csv is some(out) { spare_recording(out, recording, "--csv names") }
  for row in 0..rows {
    clip = clip_path(folder, row)
    spare_recording(clip, recording, "a clip would replace")

    // Unlike `is_same_file`, this can compare files that don't exist yet.
    if csv is some(out) and io.is_within(out, clip) {
      fail Refusal { message: "--csv names one of the clips" }
    }
  }
}

fn save_clips(folder: Path, recording: Path, csv: Path?, wave: Wave, tallies: [Tally]) {
  // No clip is saved over the recording.
  claim before io.save(saved, _, _) { io.is_same_file(saved, recording) returned false }
  claim never uses files except [io.is_same_file, io.is_within, io.save]

  // A link that led nowhere may lead somewhere, now that the folder and the CSV are there.
  check_clips(folder, recording, csv, tallies.size)
  for row, tally in tallies {
    io.save(clip_path(folder, row), wave.cut(tally.middle.slice))
  }
}

// Makes the map both ways, and says how long each took.
fn checked_map(heard: Recording, setup: Setup) -> EnergyMap {
  // It only says that the maps agree once it has made both, and they do.
  claim before Log.line(_) {
    any Listener.map(_, _, first) returned vector {
      first is :vector
        and any Listener.map(_, _, second) returned plain { second is :plain and vector == plain }
    }
  }

  (listener, grid) = (Listener.new(heard, setup.row), setup.grid)
  started = Clock.monotonic()
  map = listener.map(grid, :vector)
  switched = Clock.monotonic()
  if map != listener.map(grid, :plain) { panic("the vector map differs from the plain one") }

  (vector_ms, plain_ms) = ((switched - started).ms(), (Clock.monotonic() - switched).ms())
  Log.line("The maps agree exactly. Vectors took {vector_ms} ms, and plain code {plain_ms} ms.")
  map
}

// Returns what's between `--from` and `--to`. With neither, it's all that there is, even if that's
// nothing.
fn Listening.part(self, wave: Wave) -> Span {
  start = if @from is some(seconds) { frame_at(seconds, wave) } else { 0 }
  end = if @to is some(seconds) { frame_at(seconds, wave) } else { wave.frames }
  if start >= end and (@from is not none or @to is not none) {
    fail Refusal { message: "the part from --from to --to is empty or backwards" }
  }

  Span { start, end }
}

fn frame_at(seconds: F64, wave: Wave) -> Size {
  span.frames_in(seconds, wave.format.rate, wave.frames)
    else fail Refusal { message: "--from and --to have to be within the recording" }
}

// Refuses options that don't suit the recording, or this clip of it.
fn Listening.setup(self, wave: Wave, clip: Span, clip_name: LogLine) -> Setup {
  rate = wave.format.rate
  row = Row { count: wave.format.channels, spacing: @spacing }
  band = Band { low: @low, high: @high }
  grid = Grid.covering(@width, @depth, @step)
  if not band.fits(rate) {
    fail Refusal { message: "--high has to be below half the sample rate of {rate} Hz" }
  }

  if clip.seconds(rate) < row.length() / speed_of_sound {
    fail Refusal {
      message: "{clip_name} is shorter than the time that sound takes to cross the row",
    }
  }

  if grid.size() > max_positions {
    fail Refusal { message: "that's over 100 million positions, so use a larger --step" }
  }

  Setup { row, band, grid }
}

fn main() -> u8 {
  // Output is only written by calls that fail if it's lost. A lost `Console.print` would end the
  // program as a crash does. The two in `cli` would only print help, which is done here instead.
  claim never uses Console except [io.write_stdout, io.save_or_print, cli.read, cli.report]

  {
    command = cli.read<Command>("crickets", prints_help: false) catch e {
      if e.reason is not :help { return cli.report(e) }
      io.write_stdout(e.help.map(line => "{line}\n").join(""))
      return 0
    }

    match command {
      :simulate(options) => simulate(options)
      :map(file, listening, options) => map_recording(file, listening, options)
      :census(file, listening, options) => take_census(file, listening, options)
    }
  } catch e {
    return match e {
      Refusal(refusal) => io.report(2, "crickets: {refusal.message}")
      wav.Problem(problem) => io.report(1, "crickets: can't map the recording: {problem.message}")
      io.Error(reason) => io.report(1, "crickets: {reason}")
    }
  }

  0
}
