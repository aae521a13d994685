// Draws a map for a terminal, with the microphones along the bottom.
import ./geometry { Grid, Point, Row }
import ./steering { EnergyMap }

// The most characters that the map itself takes up, so that it fits a terminal with its labels.
const max_width = 66
const max_height = 24

const label_width = 7

// A map with less contrast than this stays faint, so that noise isn't stretched to look like song.
const least_full_scale = 2.0

pub type Style = shades | colors

const shades = " .:-=+*#%@"

// From a terminal's 256 colors, these run from black through purple and red to pale yellow.
const ramp = [16, 17, 53, 54, 90, 126, 162, 161, 167, 203, 208, 214, 220, 226, 228, 230]
const reset = "\u{1b}[0m"

// Draws the map, and numbers the `marks` from 1.
pub fn draw(map: EnergyMap, row: Row, marks: [Point], style: Style = :shades) -> Text {
  layout = Layout.new(map.grid)
  full_scale = max(map.contrast(map.peak()), least_full_scale)

  var lines = List.filled_by(layout.height, line => List.filled_by(layout.width, column => {
    near = layout.most_contrast(map, column, 2 * line)
    far = layout.most_contrast(map, column, 2 * line + 1)
    style.cell((near - 1.0) / (full_scale - 1.0), (far - 1.0) / (full_scale - 1.0))
  }))

  // Where marks overlap, the earlier one stays on top.
  for index, mark in reverse marks {
    write_over(edit lines[layout.line_of(mark.y)], layout.column_of(mark.x), "{index + 1}", style)
  }

  var labels: List<Text> = List.filled(layout.height, "")
  for (y, label) in ticks(map.grid.step, map.grid.depth()) { labels[layout.line_of(y)] = label }

  var text = ""
  for line in reverse 0..layout.height {
    text.add("{labels[line].pad_start(label_width)} |{style.join(lines[line])}|\n")
  }

  text.add(bottom_axis(layout, row))
  text.add("Metres, with o for a microphone.\n")
  text.add(
    "Power: 1 [{style.key()}] {full_scale.to_fixed(1)} times that of sound that doesn't line up\n"
  )
  text
}

// One character of the map, from the levels of its two halves. Levels run from 0 to 1.
fn Style.cell(self, near: F64, far: F64) -> Text {
  match self {
    :shades => "{Char(shades[rung(max(near, far), shades.size)])}"
    :colors => "\u{1b}[38;5;{ramp[rung(far, ramp.size)]};48;5;{ramp[rung(near, ramp.size)]}m▀"
  }
}

fn rung(level: F64, rungs: Size) -> Size { (level * F64(rungs)).to_int_clamped(0, rungs - 1) }

// In color, a mark is black on bright green, which the ramp doesn't have.
fn Style.mark(self, digit: Char) -> Text {
  match self {
    :shades => "{digit}"
    :colors => "\u{1b}[38;5;16;48;5;121m{digit}"
  }
}

fn Style.join(self, cells: [Text]) -> Text {
  match self {
    :shades => cells.join("")
    :colors => cells.join("") + reset
  }
}

fn Style.key(self) -> Text {
  rungs = match self {
    :shades => shades.size
    :colors => ramp.size
  }

  levels = List.filled_by(rungs, index => (F64(index) + 0.5) / F64(rungs))
  @join(levels.map(level => @cell(level, level)))
}

// How a grid is stretched or squeezed into characters. Line 0 is nearest to the microphones.
type Layout { grid: Grid, width: Size, height: Size }

// Keeps the meadow's shape, given that a character is about twice as tall as it's wide.
fn Layout.new(grid: Grid) -> Layout {
  scale = min(F64(max_width) / F64(grid.columns), F64(2 * max_height) / F64(grid.lines))
  Layout {
    grid,
    width: (scale * F64(grid.columns)).round().to_int_clamped(1, max_width),
    height: (scale * F64(grid.lines) / 2.0).round().to_int_clamped(1, max_height),
  }
}

// Half of a character shows the best of the positions under it, so that a narrow peak isn't lost.
fn Layout.most_contrast(self, map: EnergyMap, column: Size, half_line: Size) -> F64 {
  (left, right) = covered(column, @width, @grid.columns)
  (near, far) = covered(half_line, 2 * @height, @grid.lines)
  var most = 0.0
  for y in near..far {
    for x in left..right { most = max(most, map.contrast(y * @grid.columns + x)) }
  }

  most
}

// Returns the range of `cells` that lies under one of `parts` equal parts. It's never empty.
fn covered(part: Size, parts: Size, cells: Size) -> (Int, Int) {
  start = part * cells / parts
  (start, max((part + 1) * cells / parts, start + 1))
}

fn Layout.column_of(self, x: F64) -> Size {
  fraction = x / (F64(@grid.columns) * @grid.step) + 0.5
  (fraction * F64(@width)).to_int_clamped(0, @width - 1)
}

fn Layout.line_of(self, y: F64) -> Size {
  fraction = (y / @grid.step - 0.5) / F64(@grid.lines)
  (fraction * F64(@height)).to_int_clamped(0, @height - 1)
}

fn bottom_axis(layout: Layout, row: Row) -> Text {
  half_width = layout.grid.width() / 2.0
  var axis = List.filled(layout.width, u8('-'))
  for index in 0..row.count {
    x = row.microphone(index).x
    if x.abs() <= half_width + layout.grid.step / 2.0 { axis[layout.column_of(x)] = 'o' }
  }

  // A label that would touch the one before it is left out.
  var labels = ""
  for (x, label) in ticks(-half_width, half_width) {
    start = label_width + 2 + layout.column_of(x) - label.size / 2
    if start > labels.size { labels.add(" ".repeat(start - labels.size) + label) }
  }

  "{"0".pad_start(label_width)} +{axis.utf8_lossy()}+\n{labels}\n"
}

// Writes a label at a column, or as near to it as it fits.
fn write_over(edit line: [Text], column: Size, label: Str, style: Style) {
  size = min(label.size, line.size)
  start = min(column, line.size - size)
  for index in 0..size { line[start + index] = style.mark(Char(label[index])) }
}

// Returns up to eight round numbers from `low` to `high`, each with its label.
fn ticks(low: F64, high: F64) -> List<(F64, Text)> {
  // The gap is in millimetres, and goes 1, 2, 5, 10, 20 and so on.
  var gap = 1, count = 0
  while F64(gap) * 7.0 < (high - low) * 1000.0 {
    gap = if count % 3 == 1 { gap * 5 / 2 } else { gap * 2 }
    count += 1
  }

  // The slack keeps a tick that's at the very edge, whichever way that edge was rounded.
  first = (low * 1000.0 / F64(gap) - 0.001).ceil().to_int() else panic("a map is finite")
  last = (high * 1000.0 / F64(gap) + 0.001).floor().to_int() else panic("a map is finite")
  List.filled_by(last - first + 1, index => {
    metres = F64((first + index) * gap) / 1000.0
    (metres, "{metres}")
  })
}
