// The command line. This is the only module that touches files or the terminal.
import cli
import io
import random
import ./geometry { Length, MicrophoneCount, Point, Row, SampleRate }
import ./meadow { Meadow }
import ./wav

// Maps where crickets are singing, from a row of microphones along the edge of a meadow. Lengths
// are in metres. X runs along the row from its middle, and Y runs into the meadow.
type Command =
  | simulate(Simulate)  // make up a recording of chirps and background noise

const default_spacing = 0.2

data Simulate {
  out: cli.File,                      // the WAV file to write
  cricket: List<Point>,               // put a cricket here
  tone: List<Point>,                  // put a pure tone here
  random: u8?,                        // add crickets at random (3 if nothing else is placed)
  noise: Noise = 0.1,                 // the level of the hiss, where a cricket at 1 m peaks at 1
  seconds: Seconds = 1.0,             // the length of the clip
  microphones: MicrophoneCount = 16,  // how many are in the row
  spacing: Length = default_spacing,  // the gap between microphones
  rate: SampleRate = 48_000,          // samples a second
  seed: Int = 1,                      // another seed gives other crickets and other noise
}

type Noise = F64 where 0.0 <= it <= 1000.0, "has to be from 0 to 1000"
type Seconds = F64 where it >= 0.001, "has to be at least 0.001"

Command is cli.Cli

Simulate is cli.Cli {
  out as "-o --out FILE", cricket as "--cricket X,Y", tone as "--tone X,Y"
}

// A request that can't be met. It exits with 2, as any mistake on the command line does.
type Refusal { message: LogLine }

fn simulate(options: Simulate) {
  frames = (options.seconds * F64(options.rate)).round().to_int(0, u32.max_value())
  if frames is not some(count) or not wav.can_hold(options.microphones, count) {
    fail Refusal { message: "that's more than the 4 GB that a WAV file holds" }
  }

  row = Row { count: options.microphones, spacing: options.spacing }
  scene = options.meadow()
  io.save(options.out.path(), wav.encode(scene.record(row, options.rate, count, options.seed)))

  Console.print("Recorded {options.seconds} s from {row.count} microphones, {row.spacing} m apart.")
  for singer in scene.singers {
    kind = if singer.song is :tone(_) { "tone" } else { "cricket" }
    Console.print("  {kind} at {singer.position}")
  }
}

fn Simulate.meadow(self) -> Meadow {
  var rng = random.new(@seed), places = copy @cricket
  is_empty = @cricket.is_empty() and @tone.is_empty()
  for _ in 0..(@random else if is_empty { 3 } else { 0 }) {
    // These are whole centimetres, well inside the default map.
    places.push(Point {
      x: F64(rng.between(-200, 200)) / 100.0,
      y: F64(rng.between(60, 300)) / 100.0,
    })
  }

  crickets = places.map(place => meadow.cricket_at(place, @seconds, edit rng))
  Meadow { singers: crickets + @tone.map(meadow.tone_at), noise: @noise }
}

fn main() -> u8 {
  command = cli.read<Command>("crickets") catch e { return cli.report(e) }
  {
    match command {
      :simulate(options) => simulate(options)
    }
  } catch e {
    return match e {
      Refusal(refusal) => io.report(2, "crickets: {refusal.message}")
      io.Error(reason) => io.report(1, "crickets: {reason}")
    }
  }

  0
}
