// Plans an order for visiting positions, in which few delays change from each to the next.
//
// The plan only decides how long a map takes. Any order gives the same energies.
import parallel
import cpu/simd512
import ./beam { Delays }

// `shift` is added to all of the position's delays, which doesn't change its energy.
pub data Stop { position: Size, shift: Int }

// Planning a route takes time for each pair of its positions.
const longest_route = 512

// Returns routes that between them stop once at every position.
pub fn plan(positions: [Delays]) -> List<List<Stop>> {
  var indexes: List<Size> = List.filled_by(positions.size, index => index)
  if positions.is_empty() { [] } else { plan_among(positions, edit indexes) }
}

// Halves the positions until each group is small enough for one route.
fn plan_among(positions: [Delays], edit indexes: [Size]) -> List<List<Stop>> {
  if indexes.size <= longest_route { return [route_through(positions, indexes)] }

  channel = most_varied_channel(positions, indexes)
  indexes.sort_by_int(index => positions[index][channel])
  bounds = [0, indexes.size / 2, indexes.size]
  parallel
    .map_parts(edit indexes, bounds, (_, edit half) => plan_among(positions, edit half))
    .join([])
}

// Judges by a sample of the positions.
fn most_varied_channel(positions: [Delays], indexes: [Size]) -> Size {
  ranges = List.filled_by(positions[0].size, channel => {
    var least = positions[indexes[0]][channel], most = least
    for sample in 0..127 {
      delay = positions[indexes[sample * indexes.size / 127]][channel]
      (least, most) = (min(least, delay), max(most, delay))
    }

    most - least
  })

  ranges.find_max_by(range => range) else panic("a clip has channels")
}

fn route_through(positions: [Delays], indexes: [Size]) -> List<Stop> {
  costs = move_costs(positions, indexes)
  var order = nearest_first(costs)
  for _ in 0..3 { untangle(edit order, costs) }

  var stops = List<Stop>(), shift = 0, previous = indexes[order[0]]
  for place in order {
    position = indexes[place]
    shift += best_shift(positions[previous], positions[position])
    stops.push(Stop { position, shift })
    previous = position
  }

  stops
}

// A delay that changes by one sample costs one slice, and any larger change costs two.
fn best_shift(from: Delays, to: Delays) -> Int {
  var costs = [0; 3]
  for channel, delay in to {
    for choice in 0..3 {
      costs[choice] += min((delay + shifts[choice] - from[channel]).abs(), 2)
    }
  }

  shifts[costs.find_min_by(cost => cost) else panic("there are three")]
}

const shifts = [0, -1, 1]

// From one of a route's positions, what it costs to move to each of the others.
type Costs = [u8; longest_route]

const unreachable = u8(255)

// Compares only the low byte of each delay, and of at most 127 channels, so that a cost fits a
// byte. That's a good enough guide among positions that are close together.
simd fn move_costs(positions: [Delays], indexes: [Size]) -> List<Costs> {
  simd512.enable()
  var channels = List.filled(min(positions[0].size, 127), [u8(0); longest_route])
  for place, index in indexes {
    for channel, edit delays in channels { delays[place] = u8.wrap(positions[index][channel]) }
  }

  var costs = List.filled(indexes.size, [unreachable; longest_route])
  for from, edit line in costs {
    for first in 0..indexes.size by 64 {
      var totals = [[u8(0); 64]; 3]
      for delays in channels {
        others = delays[first..first + 64]
        for choice in 0..3 {
          own = delays[from] +% u8.wrap(choice - 1)
          for lane in 0..64 {
            change = min(others[lane] -% own, own -% others[lane])
            totals[choice][lane] = totals[choice][lane] +% min(change, 2)
          }
        }
      }

      edit part = line[first..first + 64]
      for lane in 0..64 {
        part[lane] = min(totals[0][lane], min(totals[1][lane], totals[2][lane]))
      }
    }

    line[indexes.size..].fill(unreachable)
  }

  costs
}

// Always moves to the cheapest position that hasn't been visited.
simd fn nearest_first(costs: [Costs]) -> List<Size> {
  var order = List<Size>(), visited = [u8(0); longest_route], open = copy visited, at: Size = 0
  for _ in 0..costs.size {
    order.push(at)
    visited[at] = unreachable
    line = costs[at]
    var least = unreachable
    for place in 0..longest_route {
      open[place] = line[place] | visited[place]
      least = min(least, open[place])
    }

    at = open.find(least) else panic("the least is one of them")
  }

  order
}

// Reverses each stretch of the route that's cheaper to walk backward, which is known as 2-opt.
simd fn untangle(edit order: [Size], costs: [Costs]) {
  var turns = [0; longest_route]
  for turn, place in order { turns[place] = turn }

  for turn in 1..order.size - 1 {
    for side in [-1, 1] {
      for first in 0..longest_route by 32 {
        // A better route has to begin with a cheaper move from here.
        line = costs[order[turn]]
        (limit, part) = (line[order[turn + side]], line[first..first + 32])
        var cheaper = u32(0)
        for lane in 0..32 {
          cheaper |= if part[lane] < limit { u32(1) << lane } else { 0 }
        }

        while cheaper != 0 {
          other = turns[first + cheaper.trailing_zeros()]
          cheaper &= cheaper - 1
          if other == turn or not 0 <= other + side < order.size { continue }
          (a, b, c, d) = (order[turn], order[turn + side], order[other], order[other + side])
          if Int(costs[a][c]) + costs[b][d] > Int(costs[a][b]) + costs[c][d] { continue }

          (start, end) = (min(turn, other) + max(side, 0), max(turn, other) + max(side, 0))
          order[start..end].reverse()
          for moved in start..end { turns[order[moved]] = moved }
        }
      }
    }
  }
}
