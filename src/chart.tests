const row = Row { count: 3, spacing: 1.0 }

// A map that's flat, apart from one position with ten times the energy.
fn map_with_peak(grid: Grid, index: Size) -> EnergyMap {
  var energies = List.filled(grid.size(), 100)
  energies[index] = 1000
  EnergyMap { grid, energies, unaligned: 100 }
}

test "a map, drawn in full" {
  grid = Grid { columns: 33, lines: 4, step: 0.125 }
  var map = map_with_peak(grid, 33 + 4)
  map.energies[3 * 33 + 32] = 600
  expect draw(map, row, [Point { x: 1.0, y: 0.375 }]) == """
        0.5 |                                                                ++|
        0.4 |                                                 1                |
        0.3 |        @@                                                        |
            |                                                                  |
          0 +-----------------o---------------o---------------o----------------+
            -2               -1               0               1               2
    Metres, with o for a microphone.
    Power: 1 [ .:-=+*#%@] 10.0 times that of sound that doesn't line up

    """
}

test "a peak that's one position wide survives being squeezed" {
  grid = Grid { columns: 151, lines: 60, step: 0.02 }
  picture = draw(map_with_peak(grid, each(0, 150, 4321, grid.size() - 1)), row, [])
  expect picture.lines().filter(line => line.contains("|")).sum(line => line.count("@")) == 1
}

test "silence and faint noise are blank" {
  grid = Grid { columns: 2, lines: 1, step: 1.0 }
  map = each(
    EnergyMap { grid, energies: [0, 0], unaligned: 0 },
    EnergyMap { grid, energies: [95, 105], unaligned: 100 },
  )

  expect draw(map, row, []).lines().all(line => (line.split('|').get(1) else "").is_blank())
}

test "a map of any shape fits 80 columns" (columns: u8, lines: u8, millimetres: u16) {
  grid = Grid {
    columns: 1 + columns % 90,
    lines: 1 + lines % 60,
    step: F64(1 + Int(millimetres)) / 1000.0,
  }

  marks = List.filled(12, grid.point(grid.size() - 1))
  expect draw(map_with_peak(grid, 0), row, marks).lines().all(line => line.size <= 80)
}

test "in color, a character shows two halves, and no color leaks past the frame" {
  grid = Grid { columns: 66, lines: 2, step: 1.0 }
  picture = draw(map_with_peak(grid, 66), row, [grid.point(65)], :colors)
  line = picture.lines()[0].cut('|').1 else panic("it has a frame")
  expect line.starts_with("\u{1b}[38;5;230;48;5;16m▀\u{1b}[38;5;16;48;5;16m▀")
  expect line.ends_with("\u{1b}[38;5;16;48;5;121m1\u{1b}[0m|")
}

test "ticks are round numbers" {
  expect ticks(-3.0, 3.0).map(tick => tick.1) == ["-3", "-2", "-1", "0", "1", "2", "3"]
  expect ticks(0.02, 0.3).map(tick => tick.1) == ["0.05", "0.1", "0.15", "0.2", "0.25", "0.3"]
  expect ticks(0.0015, 0.0015) == []
}
