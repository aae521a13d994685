// Delay and sum for a whole map. Neighboring positions have nearly the same delays, so each one's
// sum is made from the last one's, by changing only the slices that differ.
import parallel
import cpu/simd512
import ./beam { Delays, Tracks }
import ./route { Stop }
import ./squares { Squares, Vector, lanes }
import ./tiles { Layout, depth, longest_delay_for, tile_for }

// Whether a walk would be quicker than adding up each position afresh. Planning pays only on a long
// clip, and laying out a tile with its margin pays only for many positions.
pub fn is_worthwhile(tracks: Tracks, position_count: Size, longest_delay: Size) -> Bool {
  tile = tile_for(tracks.frames / lanes)
  tracks.frames >= 8192
    and position_count >= 200 * (tile + longest_delay) / tile
    and longest_delay <= longest_delay_for(tracks)
}

pub fn energies(tracks: Tracks, positions: [Delays]) -> List<Int> {
  require every delays in positions { delays.size == tracks.channels.size }
  require every delays in positions {
    every delay in delays { delay <= longest_delay_for(tracks) }
  }

  routes = route.plan(positions)
  layout = Layout.new(tracks, positions, routes)
  walks = parallel.map(routes, stops => Walk.new(layout, positions, stops))
  totals = parallel.fold(
    layout.stretch.ceil_div(layout.tile),
    64,
    walks.map(walk => List.filled(walk.moves.size, 0)),
    (edit totals, tile) => {
      first = tile * layout.tile
      size = min(layout.tile, layout.stretch - first)
      table = layout.table(first, size)
      for index, walk in walks { walk.add_energies(table, size, edit totals[index]) }
    },
    (edit totals, take others) => {
      for index, more in others {
        for move, energy in more { totals[index][move] += energy }
      }
    },
  )

  var energies = List.filled(positions.size, 0)
  for index, walk in walks {
    for arrival in walk.arrivals { energies[arrival.position] = totals[index][arrival.move] }
  }

  energies
}

// A route, as the places in the table where its slices start. Each move adds the slices up to
// `added`, and takes away those from there up to `removed`. Positions with the same delays arrive
// at the same move.
type Walk { slices: List<u32> = [], moves: List<Move> = [], arrivals: List<Arrival> = [] }
type Move { added: u32, removed: u32 }
type Arrival { position: Size, move: Size }

fn Walk.new(layout: Layout, positions: [Delays], stops: [Stop]) -> Walk {
  var walk = Walk {}, added = List<u32>(), removed = List<u32>()
  for turn, stop in stops {
    added.clear()
    removed.clear()
    for channel, delay in positions[stop.position] {
      to = delay + stop.shift
      previous = stops.get(turn - 1) else {
        added.push(layout.samples_at(channel, to))
        continue
      }

      from = positions[previous.position][channel] + previous.shift
      if (to - from).abs() <= 2 {
        for between in to..from { added.push(layout.rises_at(channel, between)) }
        for between in from..to { removed.push(layout.rises_at(channel, between)) }
      } else {
        added.push(layout.samples_at(channel, to))
        removed.push(layout.samples_at(channel, from))
      }
    }

    if added.size + removed.size > 0 {
      walk.slices.extend(added)
      walk.slices.extend(removed)
      end = walk.slices.size
      walk.moves.push(Move { added: u32(end - removed.size), removed: u32(end) })
    }

    walk.arrivals.push(Arrival { position: stop.position, move: walk.moves.size - 1 })
  }

  walk
}

// A sum may wrap in the middle of a move. It ends as a position's sum, which Tracks keeps within 16
// bits.
simd fn Walk.add_energies(self, table: [Vector], size: Size, edit totals: [Int]) {
  simd512.enable()
  var squares = List.filled(@moves.size, Squares.new())
  slices = @slices[..]
  for time in 0..size by depth {
    vectors = table[time..]
    var sums = [[i16(0); lanes]; depth], next: Size = 0
    for index, move in @moves {
      while next < move.added {
        slice = vectors[slices[next]..Int(slices[next]) + depth]
        for row in 0..depth {
          for lane in 0..lanes { sums[row][lane] = sums[row][lane] +% slice[row][lane] }
        }

        next += 1
      }

      while next < move.removed {
        slice = vectors[slices[next]..Int(slices[next]) + depth]
        for row in 0..depth {
          for lane in 0..lanes { sums[row][lane] = sums[row][lane] -% slice[row][lane] }
        }

        next += 1
      }

      var own = squares[index]
      for row in 0..depth / 2 {
        own.add(sums[2 * row], sums[2 * row + 1], proof_only(time / 2 + row))
      }

      squares[index] = own
    }
  }

  for index, edit total in totals { total += squares[index].total() }
}
