test "the row is centered on 0" {
  row = Row { count: 4, spacing: 0.5 }
  expect List.filled_by(4, index => row.microphone(index).x) == [-0.75, -0.25, 0.25, 0.75]
}

test "delays, worked by hand" {
  // At this rate, sound travels a centimetre in each sample.
  rate = 34_300
  row = Row { count: 3, spacing: 3.0 }

  // The distances are 5, 4 and 5 m, and then 7.211, 5 and 4 m.
  expect row.delays(Point { x: 0.0, y: 4.0 }, rate) == [0, 100, 0]
  expect row.delays(Point { x: 3.0, y: 4.0 }, rate) == [0, 221, 321]
}

test "no delay is longer than sound takes to cross the row" (
  count: MicrophoneCount,
  x: i16,
  y: u16,
) {
  delays = Row { count, spacing: 0.25 }.delays(Point { x: F64(x) / 8.0, y: F64(y) / 8.0 }, 34_300)
  expect delays.min() == 0
  expect delays.all(delay => delay <= 25 * (count - 1))
}

test "no delay is longer than the row's longest, even in line with it" (
  count: MicrophoneCount,
  millimetres: u8,
  rate: SampleRate,
  x: i16,
) {
  row = Row { count, spacing: F64(1 + Int(millimetres)) / 1000.0 }
  delays = row.delays(Point { x: F64(x) / 8.0, y: 0.0 }, rate)
  expect delays.all(delay => delay <= row.longest_delay(rate))
}

test "a grid runs from left to right, and then away from the row" {
  points = Grid.covering(1.0, 1.0, 0.5).points().map(point => (point.x, point.y))
  expect points == [(-0.5, 0.5), (0.0, 0.5), (0.5, 0.5), (-0.5, 1.0), (0.0, 1.0), (0.5, 1.0)]
}

test "the smallest and largest grids" {
  expect Grid.covering(0.001, 0.001, 10.0).points() == [Point { x: 0.0, y: 10.0 }]
  expect Grid.covering(10_000.0, 10_000.0, 0.001).size() == 10_000_001 * 10_000_000
}

test "a place is read as X,Y" {
  expect Point.read("-1.5,2") == Point { x: -1.5, y: 2.0 }
  expect Point.read(each("", "1", "1,", "1,2,3", "1,0", "1,-2", "nan,1", "1,inf", "1e9,1")) is none
}
