import random

test "every position is visited once" {
  var rng = random.new(1)
  count = each(0, 1, 2, 3, 65, longest_route + 1, 2 * longest_route + 1)
  positions: List<Delays> = List.filled_by(count, _ => [rng.between(0, 300), rng.between(0, 9)])
  visited = plan(positions).join([]).map(stop => Int(stop.position))
  expect visited.sorted() == List.filled_by(count, index => index)
}

test "a route changes one delay at a time, if it can" {
  positions: List<Delays> = [[0, 0, 0, 0], [0, 0, 2, 1], [0, 0, 1, 0], [0, 0, 3, 1], [0, 0, 2, 0]]
  expect plan(positions).join([]).map(stop => stop.position) == [0, 2, 4, 1, 3]
}

test "a shift makes up for a change in most of the delays" {
  expect plan([[0, 4, 5, 6], [0, 5, 6, 7]]).join([]).map(stop => stop.shift) == [0, -1]
}
