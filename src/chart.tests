const row = Row { count: 3, spacing: 1.0 }

// A map that's flat, apart from one position with ten times the energy.
fn map_with_peak(grid: Grid, index: Size) -> EnergyMap {
  var energies = List.filled(grid.size(), 100)
  energies[index] = 1000
  EnergyMap { grid, energies, unaligned: 100 }
}

test "a map, drawn in full" {
  grid = Grid { columns: 33, lines: 4, step: 0.125 }
  var map = map_with_peak(grid, 33 + 4)
  map.energies[3 * 33 + 32] = 330
  expect draw(map, row, [Point { x: 1.0, y: 0.375 }]) == """
        0.5 |                                                                ++|
        0.4 |                                                 1                |
        0.3 |        @@                                                        |
            |                                                                  |
          0 +-----------------o---------------o---------------o----------------+
            -2               -1               0               1               2
    Metres, with o for a microphone. The shades .:-=+*#%@ rise to 10.0 dB above
    the power of the channels when nothing lines up.

    """
}

test "a peak that's one position wide survives being squeezed" {
  grid = Grid { columns: 151, lines: 60, step: 0.02 }
  picture = draw(map_with_peak(grid, each(0, 150, 4321, grid.size() - 1)), row, [])
  expect picture.lines().filter(line => line.contains("|")).sum(line => line.count("@")) == 1
}

test "silence and faint noise are blank" {
  grid = Grid { columns: 2, lines: 1, step: 1.0 }
  map = each(
    EnergyMap { grid, energies: [0, 0], unaligned: 0 },
    EnergyMap { grid, energies: [95, 105], unaligned: 100 },
  )

  expect draw(map, row, []).lines().all(line => (line.split('|').get(1) else "").is_blank())
}

test "a map of any shape fits 80 columns" (columns: u8, lines: u8, millimetres: u16) {
  grid = Grid {
    columns: 1 + columns % 90,
    lines: 1 + lines % 60,
    step: F64(1 + Int(millimetres)) / 1000.0,
  }

  marks = List.filled(12, grid.point(grid.size() - 1))
  expect draw(map_with_peak(grid, 0), row, marks).lines().all(line => line.size <= 80)
}

test "ticks are round numbers" {
  expect ticks(-3.0, 3.0).map(tick => tick.1) == ["-3", "-2", "-1", "0", "1", "2", "3"]
  expect ticks(0.02, 0.3).map(tick => tick.1) == ["0.05", "0.1", "0.15", "0.2", "0.25", "0.3"]
  expect ticks(0.0015, 0.0015) == []
}
