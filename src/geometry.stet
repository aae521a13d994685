// Where things are, and how long sound takes to travel between them.
//
// Lengths are in metres. The microphones stand along the x axis, with the middle of the row at 0,
// and y is the distance into the meadow.

pub const speed_of_sound = 343.0  // metres a second, in air at 20 °C

// This is far out of earshot, and keeps every delay and count of steps far from overflow.
const max_length = 10_000.0

pub type Length = F64 where 0.001 <= it <= max_length, "has to be from 0.001 to 10000 metres"

// The microphones share a 16-bit sum, which leaves each of 256 with 8 bits.
pub type MicrophoneCount = Int where 2 <= it <= 256

// Samples a second. These are the slowest and fastest rates of sound recorders.
pub type SampleRate = Int where 8000 <= it <= 768_000

pub data Point { x: F64, y: F64 }

// A place in the meadow is written as X,Y.
pub Point is Shown, FromText {
  misfit = "has to be X,Y in metres, with Y above 0 and neither beyond 10000"

  fn text(self) -> Text { "{@x},{@y}" }

  fn read(text: Str) -> Point? {
    (left, right) = text.cut(',')
    point = Point { x: try left.to_float(), y: try (try right).to_float() }
    if point.x.abs() <= max_length and 0.0 < point.y <= max_length { point } else { none }
  }
}

pub fn Point.distance_to(self, other: Point) -> F64 {
  (across, along) = (@x - other.x, @y - other.y)
  (across * across + along * along).sqrt()
}

// From the middle of the row.
pub fn Point.distance(self) -> F64 { @distance_to(Point { x: 0.0, y: 0.0 }) }

// In degrees from straight ahead, and positive to the right.
pub fn Point.bearing(self) -> F64 { @x.atan2(@y).to_degrees() }

// Evenly spaced microphones. The first is at the left, where x is lowest.
pub data Row { count: MicrophoneCount, spacing: Length }

pub fn Row.length(self) -> F64 { F64(@count - 1) * @spacing }

pub fn Row.microphone(self, index: Int) -> Point {
  require 0 <= index < @count

  Point { x: F64(index) * @spacing - @length() / 2.0, y: 0.0 }
}

// Returns how many samples to delay each channel by, so that a sound from `source` lines up in all
// of them. The farthest microphone hears it last, so the others wait for that one.
pub fn Row.delays(self, source: Point, rate: SampleRate) -> List<Size> {
  claim result.size == @count

  distances = List.filled_by(@count, index => @microphone(index).distance_to(source))
  farthest = distances.max() else panic("a row has microphones")
  distances.map(distance => to_samples((farthest - distance) / speed_of_sound, rate))
}

// How loud a sound from `source` is at each microphone. No distance counts as less than half the
// spacing, so that nothing rests on one microphone alone.
pub fn Row.loudnesses(self, source: Point) -> List<F64> {
  List.filled_by(@count, index => 1.0 / max(@microphone(index).distance_to(source), @spacing / 2.0))
}

// No position has a longer delay. One more sample allows for rounding.
pub fn Row.longest_delay(self, rate: SampleRate) -> Size {
  to_samples(@length() / speed_of_sound, rate) + 1
}

fn to_samples(seconds: F64, rate: SampleRate) -> Size {
  Size((seconds * F64(rate)).round().to_int() else panic("a position is finite"))
}

// The candidate positions: a rectangle in front of the row, centered on it. They're numbered from
// left to right, one line after another, starting one step from the microphones.
pub data Grid { columns: Extent, lines: Extent, step: Length }

type Extent = Int where 1 <= it <= 10_000_001  // the longest Length in the shortest steps

// Returns the grid that comes nearest to this width and depth in whole steps.
pub fn Grid.covering(width: Length, depth: Length, step: Length) -> Grid {
  Grid { columns: steps_in(width, step) + 1, lines: max(steps_in(depth, step), 1), step }
}

fn steps_in(length: Length, step: Length) -> Int {
  (length / step).round().to_int() else panic("lengths are finite and positive")
}

pub fn Grid.size(self) -> Size { @columns * @lines }

pub fn Grid.width(self) -> F64 { F64(@columns - 1) * @step }

pub fn Grid.depth(self) -> F64 { F64(@lines) * @step }

// Whether a point is within the map's back and sides.
pub fn Grid.covers(self, point: Point) -> Bool {
  point.x.abs() <= @width() / 2.0 and point.y <= @depth()
}

// Where the line from the middle of the row to a point beyond the map leaves the map.
pub fn Grid.edge_toward(self, point: Point) -> Point {
  to_side = if point.x.abs() > @width() / 2.0 { @width() / 2.0 / point.x.abs() } else { 1.0 }
  share = min(to_side, @depth() / point.y)
  Point { x: point.x * share, y: point.y * share }
}

pub fn Grid.point(self, index: Size) -> Point {
  require index < @size()

  Point {
    x: (F64(index % @columns) - F64(@columns - 1) / 2.0) * @step,
    y: F64(index / @columns + 1) * @step,
  }
}

pub fn Grid.points(self) -> List<Point> { List.filled_by(@size(), index => @point(index)) }
