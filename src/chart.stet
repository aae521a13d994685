// Draws a map as text, with the microphones along the bottom.
import ./geometry { Grid, Point, Row }
import ./steering { EnergyMap }

// The most characters that the map itself takes up, so that it fits a terminal with its labels.
const max_width = 66
const max_height = 24

const shades = " .:-=+*#%@"
const label_width = 7

// A map with less contrast than this stays faint, so that noise isn't stretched to look like song.
const least_full_scale_db = 3.0

// Draws the map, and numbers the `marks` from 1.
pub fn draw(map: EnergyMap, row: Row, marks: [Point]) -> Text {
  layout = Layout.new(map.grid)
  full_scale = max(decibels(map.contrast(map.peak())), least_full_scale_db)

  var lines = List.filled_by(layout.height, line => List.filled_by(layout.width, column => {
    level = decibels(layout.most_contrast(map, column, line)) / full_scale
    shades[(level * F64(shades.size)).to_int_clamped(0, shades.size - 1)]
  }))

  // Where marks overlap, the earlier one stays on top.
  for index, mark in reverse marks {
    write_over(edit lines[layout.line_of(mark.y)], layout.column_of(mark.x), "{index + 1}")
  }

  var labels: List<Text> = List.filled(layout.height, "")
  for (y, label) in ticks(map.grid.step, map.grid.depth()) { labels[layout.line_of(y)] = label }

  var text = ""
  for line in reverse 0..layout.height {
    text.add("{labels[line].pad_start(label_width)} |{lines[line].utf8_lossy()}|\n")
  }

  text.add(bottom_axis(layout, row))
  text.add("Metres, with o for a microphone. The shades {shades.trim()} rise to ")
  text.add("{full_scale.to_fixed(1)} dB above\nthe power of the channels when nothing lines up.\n")
  text
}

fn decibels(ratio: F64) -> F64 { 10.0 * ratio.log10() }

// How a grid is stretched or squeezed into characters. Line 0 is nearest to the microphones.
type Layout { grid: Grid, width: Size, height: Size }

// Keeps the meadow's shape, given that a character is about twice as tall as it's wide.
fn Layout.new(grid: Grid) -> Layout {
  scale = min(F64(max_width) / F64(grid.columns), F64(2 * max_height) / F64(grid.lines))
  Layout {
    grid,
    width: (scale * F64(grid.columns)).round().to_int_clamped(1, max_width),
    height: (scale * F64(grid.lines) / 2.0).round().to_int_clamped(1, max_height),
  }
}

// A character shows the best of the positions that it covers, so that a narrow peak isn't lost.
fn Layout.most_contrast(self, map: EnergyMap, column: Size, line: Size) -> F64 {
  (left, right) = covered(column, @width, @grid.columns)
  (near, far) = covered(line, @height, @grid.lines)
  var most = 0.0
  for y in near..far {
    for x in left..right { most = max(most, map.contrast(y * @grid.columns + x)) }
  }

  most
}

// Returns the range of `cells` that lies under one of `parts` equal parts. It's never empty.
fn covered(part: Size, parts: Size, cells: Size) -> (Int, Int) {
  start = part * cells / parts
  (start, max((part + 1) * cells / parts, start + 1))
}

fn Layout.column_of(self, x: F64) -> Size {
  fraction = x / (F64(@grid.columns) * @grid.step) + 0.5
  (fraction * F64(@width)).to_int_clamped(0, @width - 1)
}

fn Layout.line_of(self, y: F64) -> Size {
  fraction = (y / @grid.step - 0.5) / F64(@grid.lines)
  (fraction * F64(@height)).to_int_clamped(0, @height - 1)
}

fn bottom_axis(layout: Layout, row: Row) -> Text {
  half_width = layout.grid.width() / 2.0
  var axis = List.filled(layout.width, u8('-'))
  for index in 0..row.count {
    x = row.microphone(index).x
    if x.abs() <= half_width + layout.grid.step / 2.0 { axis[layout.column_of(x)] = 'o' }
  }

  // A label that would touch the one before it is left out.
  var labels = ""
  for (x, label) in ticks(-half_width, half_width) {
    start = label_width + 2 + layout.column_of(x) - label.size / 2
    if start > labels.size { labels.add(" ".repeat(start - labels.size) + label) }
  }

  "{"0".pad_start(label_width)} +{axis.utf8_lossy()}+\n{labels}\n"
}

// Writes a label at a column, or as near to it as it fits.
fn write_over(edit line: [u8], column: Size, label: Str) {
  size = min(label.size, line.size)
  start = min(column, line.size - size)
  line[start..start + size].copy_from(label.bytes[..size])
}

// Returns up to eight round numbers from `low` to `high`, each with its label.
fn ticks(low: F64, high: F64) -> List<(F64, Text)> {
  // The gap is in millimetres, and goes 1, 2, 5, 10, 20 and so on.
  var gap = 1, count = 0
  while F64(gap) * 7.0 < (high - low) * 1000.0 {
    gap = if count % 3 == 1 { gap * 5 / 2 } else { gap * 2 }
    count += 1
  }

  // The slack keeps a tick that's at the very edge, whichever way that edge was rounded.
  first = (low * 1000.0 / F64(gap) - 0.001).ceil().to_int() else panic("a map is finite")
  last = (high * 1000.0 / F64(gap) + 0.001).floor().to_int() else panic("a map is finite")
  List.filled_by(last - first + 1, index => {
    metres = F64((first + index) * gap) / 1000.0
    (metres, "{metres}")
  })
}
