// Plans an order for visiting positions, in which few delays change from each to the next.
//
// The plan only decides how long a map takes. Any order gives the same energies.
import parallel
import cpu/simd512
import ./beam { Delays, greatest_delay }

// `shift` is added to all of the position's delays, which doesn't change its energy.
pub data Stop { position: Size, shift: Int }

// Planning a route takes time for each pair of its positions.
pub const longest_route = 512

// Whether a route is short enough, keeps to the positions that there are, and shifts them little.
pub spec fn is_route(stops: [Stop], position_count: Int) -> Bool {
  stops.size <= longest_route and every stop in stops {
    stop.position < position_count and stop.shift.abs() <= longest_route
  }
}

pub spec fn visits(routes: [List<Stop>], position: Int) -> Bool {
  any stops in routes {
    any stop in stops { stop.position == position }
  }
}

// Whether all of the positions have the same channels, and delays of a size that a clip can have.
fn are_alike(positions: [Delays]) -> Bool {
  positions.all(delays => {
    0 < delays.size == positions[0].size and delays.all(delay => delay <= greatest_delay)
  })
}

spec fn are_among(indexes: [Size], positions: [Delays]) -> Bool {
  indexes.size > 0 and every index in indexes { index < positions.size }
}

// Returns routes that between them stop once at every position.
pub fn plan(positions: [Delays]) -> List<List<Stop>> {
  require are_alike(positions)
  claim never panics
  claim terminates
  claim every stops in result { is_route(stops, positions.size) }
  claim every position in 0..positions.size { visits(result, position) }

  if positions.is_empty() { return [] }
  groups = group(positions)
  parallel.map(groups, indexes => route_through(positions, indexes))
}

spec fn is_grouped(groups: [List<Size>], position: Int) -> Bool {
  any indexes in groups {
    any index in indexes { index == position }
  }
}

// Halves the positions until each group is small enough for one route.
fn group(positions: [Delays]) -> List<List<Size>> {
  proved require are_alike(positions) and positions.size > 0
  claim never panics
  claim terminates
  claim every indexes in result {
    are_among(indexes, positions) and indexes.size <= longest_route
  }

  claim every position in 0..positions.size { is_grouped(result, position) }

  var groups: List<List<Size>> = [List.filled_by(positions.size, index => index)]
  var largest = positions.size
  prove every position in 0..positions.size { is_grouped(groups, position) } by {
    prove groups[0][position] == position
  }

  while largest > longest_route {
    invariant every indexes in groups {
      are_among(indexes, positions) and largest - 1 <= indexes.size <= largest
    }

    invariant largest >= 1 and groups.size * (largest - 1) <= positions.size
    invariant every position in 0..positions.size { is_grouped(groups, position) }
    decreases largest

    sorted = parallel.map(groups, indexes => sort_widely(positions, indexes))
    prove every position in 0..positions.size { is_grouped(sorted, position) }
    prove 2 * groups.size * ((largest + 1) / 2 - 1) <= groups.size * (largest - 1)
    groups = halves(sorted)
    largest = (largest + 1) / 2
  }

  groups
}

fn halves(groups: [List<Size>]) -> List<List<Size>> {
  proved require groups.size <= 1 << 47
  claim never panics
  claim result.size == 2 * groups.size
  claim every index, half in result { half == half_of(groups[index / 2], index % 2) }
  claim every indexes in groups {
    every index in indexes { is_grouped(result, index) }
  }

  parts: List<List<Size>> =
    List.filled_by(2 * groups.size, index => copy half_of(groups[index / 2], index % 2))
  prove every at, indexes in groups {
    every place, index in indexes { is_grouped(parts, index) }
  } by {
    prove if place < indexes.size / 2 {
      parts[2 * at][place] == index
    } else {
      parts[2 * at + 1][place - indexes.size / 2] == index
    }
  }

  parts
}

fn half_of(indexes: [Size], side: Int) -> [Size] {
  if side == 0 { indexes[..indexes.size / 2] } else { indexes[indexes.size / 2..] }
}

// Sorts by the delay that varies most.
fn sort_widely(positions: [Delays], indexes: [Size]) -> List<Size> {
  proved require are_alike(positions) and are_among(indexes, positions)
  claim never panics
  claim result.size == indexes.size and are_among(result, positions)
  claim every index in indexes { result.has(index) }

  channel = most_varied_channel(positions, indexes)
  var sorted = copy indexes
  sorted.sort_by_int(index => positions[index][channel])
  sorted
}

// Judges by a sample of the positions.
fn most_varied_channel(positions: [Delays], indexes: [Size]) -> Size {
  proved require are_alike(positions) and are_among(indexes, positions)
  claim never panics
  claim result < positions[0].size

  ranges = List.filled_by(positions[0].size, channel => {
    var least = positions[indexes[0]][channel], most = least
    for sample in 0..127 {
      delay = positions[indexes[sample * indexes.size / 127]][channel]
      (least, most) = (min(least, delay), max(most, delay))
    }

    most - least
  })

  ranges.find_max_by(range => range) else panic("a clip has channels")
}

fn route_through(positions: [Delays], indexes: [Size]) -> List<Stop> {
  proved require are_alike(positions) and are_among(indexes, positions)
  proved require indexes.size <= longest_route
  claim never panics
  claim is_route(result, positions.size)
  claim every index in indexes {
    any stop in result { stop.position == index }
  }

  costs = move_costs(positions, indexes)
  var order = nearest_first(costs)
  for _ in 0..3 { untangle(edit order, costs) }

  var stops = List<Stop>(), shift = 0, previous = indexes[order[0]]
  for turn, place in order {
    invariant stops.size == turn and shift.abs() <= turn and previous < positions.size
    invariant every done, stop in stops {
      stop.position == indexes[order[done]] and stop.shift.abs() <= turn
    }

    position = indexes[place]
    shift += best_shift(positions[previous], positions[position])
    stops.push(Stop { position, shift })
    previous = position
  }

  stops
}

// Whether this has each of the places below `count`, once.
spec fn is_order(order: [Size], count: Int) -> Bool {
  order.size == count
    and (every place in order { place < count })
    and every place in 0..count { order.has(place) }
}

// A delay that changes by one sample costs one slice, and any larger change costs two.
fn best_shift(from: Delays, to: Delays) -> Int {
  proved require from.size == to.size
  claim never panics
  claim result.abs() <= 1

  var costs = [0; 3]
  for channel, delay in to {
    invariant every cost in costs { 0 <= cost <= 2 * channel }

    for choice in 0..3 {
      costs[choice] += min((delay + shifts[choice] - from[channel]).abs(), 2)
    }
  }

  shifts[costs.find_min_by(cost => cost) else panic("there are three")]
}

const shifts = [0, -1, 1]

// From one of a route's positions, what it costs to move to each of the others.
type Costs = [u8; longest_route]

const unreachable = u8(255)

// Whether the places that a route has are just those that can be reached.
spec fn reaches_first(line: Costs, count: Int) -> Bool {
  every place in 0..longest_route { (line[place] == unreachable) == (place >= count) }
}

// Compares only the low byte of each delay, and of at most 127 channels, so that a cost fits a
// byte. That's a good enough guide among positions that are close together.
simd fn move_costs(positions: [Delays], indexes: [Size]) -> List<Costs> {
  proved require are_alike(positions) and are_among(indexes, positions)
  proved require indexes.size <= longest_route
  claim never panics
  claim result.size == indexes.size and every line in result { reaches_first(line, indexes.size) }

  simd512.enable()
  var channels = List.filled(min(positions[0].size, 127), [u8(0); longest_route])
  for place, index in indexes {
    for channel, edit delays in channels { delays[place] = u8.wrap(positions[index][channel]) }
  }

  var costs = List.filled(indexes.size, [unreachable; longest_route])
  for from, edit line in costs {
    invariant every done in 0..from { reaches_first(costs[done], indexes.size) }

    find_costs(channels, from, indexes.size, edit line)
  }

  costs
}

inline fn find_costs(channels: [[u8; longest_route]], from: Size, count: Size, edit line: Costs) {
  proved require channels.size <= 127 and from < count <= longest_route
  claim never panics
  claim reaches_first(line, count)

  for block in 0..count.ceil_div(64) {
    first = 64 * block
    var totals = [[u8(0); 64]; 3]
    for channel, delays in channels {
      invariant every lane in 0..64 { totals[0][lane] <= 2 * channel }

      others = delays[first..first + 64]
      for choice in 0..3 {
        add_costs(others, delays[from] +% u8.wrap(choice - 1), edit totals[choice])
      }
    }

    edit part = line[first..first + 64]
    for lane in 0..64 {
      part[lane] = min(totals[0][lane], min(totals[1][lane], totals[2][lane]))
    }
  }

  line[count..].fill(unreachable)
}

inline fn add_costs(others: [u8], own: u8, edit totals: [u8; 64]) {
  require others.size == 64
  claim every lane in 0..64 { totals[lane] <= (old totals)[lane] + 2 }

  for lane in 0..64 {
    change = min(others[lane] -% own, own -% others[lane])
    totals[lane] = totals[lane] +% min(change, 2)
  }
}

// Always moves to the cheapest position that hasn't been visited.
simd fn nearest_first(costs: [Costs]) -> List<Size> {
  proved require 0 < costs.size <= longest_route
  proved require every line in costs { reaches_first(line, costs.size) }
  claim never panics
  claim is_order(result, costs.size)

  var order = List<Size>(), visited = [u8(0); longest_route], open = copy visited, at: Size = 0
  for turn in 0..costs.size {
    invariant every place in 0..longest_route {
      visited[place] == 0 or visited[place] == unreachable and order.has(place)
    }

    invariant visited[..costs.size].count_of(0) == costs.size - turn
    invariant turn == costs.size or at < costs.size and visited[at] == 0

    order.push(at)
    visited[at] = unreachable
    at = cheapest(costs[at], visited, edit open)
    prove if turn + 1 < costs.size { visited[..costs.size].has(0) }
  }

  order
}

// `open` is only working space.
inline fn cheapest(line: Costs, visited: Costs, edit open: Costs) -> Size {
  claim never panics
  claim result < longest_route
  claim every place in 0..longest_route {
    line[result] | visited[result] <= line[place] | visited[place]
  }

  var least = unreachable
  for place in 0..longest_route {
    invariant every done in 0..place {
      open[done] == line[done] | visited[done] and least <= open[done]
    }

    invariant if place == 0 {
      least == unreachable
    } else {
      any done in 0..place { open[done] == least }
    }

    open[place] = line[place] | visited[place]
    least = min(least, open[place])
  }

  open.find(least) else panic("the least is one of them")
}

// Reverses each stretch of the route that's cheaper to walk backward, which is known as 2-opt.
simd fn untangle(edit order: [Size], costs: [Costs]) {
  proved require costs.size <= longest_route and is_order(order, costs.size)
  claim never panics
  claim terminates
  claim is_order(order, costs.size)

  var turns = [0; longest_route]
  for turn, place in order {
    invariant every known in turns { 0 <= known < order.size or known == 0 }

    turns[place] = turn
  }

  for turn in 1..order.size - 1 {
    invariant can_untangle(order, turns, costs.size) or order.size == 0

    for side in [-1, 1] {
      invariant can_untangle(order, turns, costs.size)

      for first in 0..longest_route by 32 {
        invariant can_untangle(order, turns, costs.size)

        // A better route has to begin with a cheaper move from here.
        line = costs[order[turn]]
        (limit, part) = (line[order[turn + side]], line[first..first + 32])
        var cheaper = u32(0)
        for lane in 0..32 {
          cheaper |= if part[lane] < limit { u32(1) << lane } else { 0 }
        }

        while cheaper != 0 {
          invariant can_untangle(order, turns, costs.size)
          decreases cheaper

          other = turns[first + cheaper.trailing_zeros()]
          cheaper &= cheaper - 1
          if other == turn or not 0 <= other + side < order.size { continue }
          (a, b, c, d) = (order[turn], order[turn + side], order[other], order[other + side])
          if Int(costs[a][c]) + costs[b][d] > Int(costs[a][b]) + costs[c][d] { continue }

          (start, end) = (min(turn, other) + max(side, 0), max(turn, other) + max(side, 0))
          reverse_between(edit order, edit turns, start, end)
        }
      }
    }
  }
}

spec fn can_untangle(order: [Size], turns: [Int; longest_route], count: Int) -> Bool {
  is_order(order, count) and every turn in turns { 0 <= turn < count }
}

inline fn reverse_between(
  edit order: [Size],
  edit turns: [Int; longest_route],
  start: Int,
  end: Int,
) {
  proved require 0 <= start <= end <= order.size <= longest_route
  proved require can_untangle(order, turns, order.size)
  claim never panics
  claim can_untangle(order, turns, old order.size)

  order[start..end].reverse()
  for moved in start..end { turns[order[moved]] = moved }
}
