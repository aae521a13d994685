// Delay and sum for a whole map. Neighboring positions have nearly the same delays, so each one's
// sum is made from the last one's, by changing only the slices that differ.
//
// The clip is cut into 32 stretches, one for each lane of a vector. A delay then moves a slice by
// whole vectors, so that no load straddles two cache lines.
import parallel
import cpu/simd512
import ./beam { Delays, Tracks }
import ./route { Stop }

const lanes = 32
type Vector = [i16; lanes]

// How many vectors of the sum stay in registers while a route is walked.
const depth = 16

// A core takes one tile of the stretches at a time, and walks every route over it. A tile of this
// many vectors stays in its cache.
const longest_tile = 512

// Whether a walk would be quicker than adding up each position afresh. Planning pays only on a long
// clip, and laying out a tile with its margin pays only for many positions.
pub fn is_worthwhile(tracks: Tracks, position_count: Size, longest_delay: Size) -> Bool {
  tile = tile_for(tracks.frames / lanes)
  tracks.frames >= 8192
    and position_count >= 200 * (tile + longest_delay) / tile
    and longest_delay <= longest_delay_for(tracks)
}

// This keeps a tile's margin to 32 MB. With longer delays, each position is added up afresh.
fn longest_delay_for(tracks: Tracks) -> Size { (1 << 18) / tracks.channels.size }

pub fn energies(tracks: Tracks, positions: [Delays]) -> List<Int> {
  require every delays in positions { delays.size == tracks.channels.size }
  require every delays in positions {
    every delay in delays { delay <= longest_delay_for(tracks) }
  }

  routes = route.plan(positions)
  layout = Layout.new(tracks, positions, routes)
  walks = parallel.map(routes, stops => layout.walk(positions, stops))
  totals = parallel.fold(
    layout.stretch.ceil_div(layout.tile),
    64,
    walks.map(walk => List.filled(walk.moves.size, 0)),
    (edit totals, tile) => {
      first = tile * layout.tile
      size = min(layout.tile, layout.stretch - first)
      table = layout.table(tracks, first, size)
      for index, walk in walks { walk.add_energies(table, size, edit totals[index]) }
    },
    (edit totals, take others) => {
      for index, more in others {
        for move, energy in more { totals[index][move] += energy }
      }
    },
  )

  var energies = List.filled(positions.size, 0)
  for index, walk in walks {
    for arrival in walk.arrivals { energies[arrival.position] = totals[index][arrival.move] }
  }

  energies
}

// Aims for a multiple of eight tiles, so that the cores finish together.
fn tile_for(stretch: Size) -> Size {
  count = max(stretch.ceil_div(longest_tile), 1).round_up(8)
  max(stretch.ceil_div(count), 1).round_up(depth)
}

// A tile's table has each channel's samples, and then each channel's rises from one sample to the
// next. They're `stride` vectors apart, and begin early enough for the `latest` shifted delay.
type Layout {
  channel_count: Size,
  stretch: Size,
  tile: Size,
  margin: Size,
  latest: Size,
  stride: Size,
}

fn Layout.new(tracks: Tracks, positions: [Delays], routes: [List<Stop>]) -> Layout {
  var earliest = 0, latest = 0
  for stops in routes {
    for stop in stops {
      earliest = min(earliest, stop.shift)
      for delay in positions[stop.position] { latest = max(latest, delay + stop.shift) }
    }
  }

  margin = latest - earliest
  stretch = (tracks.frames + margin).ceil_div(lanes).round_up(depth)
  tile = tile_for(stretch)

  // Channels that are a multiple of 4 KB apart would compete for the same cache sets.
  stride = (tile + margin).round_up(64) + 37
  Layout { channel_count: tracks.channels.size, stretch, tile, margin, latest, stride }
}

fn Layout.samples_at(self, channel: Size, delay: Int) -> u32 {
  u32(channel * @stride + @latest - delay)
}

fn Layout.rises_at(self, channel: Size, delay: Int) -> u32 {
  @samples_at(@channel_count + channel, delay)
}

simd fn Layout.table(self, tracks: Tracks, first: Size, size: Size) -> List<Vector> {
  var table = List.filled(2 * @channel_count * @stride, [i16(0); lanes])
  count = size + @margin
  for index, channel in tracks.channels {
    start = index * @stride
    for lane in 0..lanes {
      frame = lane * @stretch + first - @margin
      (from, to) = (max(-frame, 0), min(count, channel.size - frame))
      if from >= to { continue }
      samples = channel[frame + from..frame + to]
      for at, edit vector in table[start + from..start + to] { vector[lane] = samples[at] }
    }

    // A lone channel's rise can wrap, and adding it to the sum wraps back.
    for at in start + 1..start + count {
      var rise = table[at]
      for lane in 0..lanes { rise[lane] = rise[lane] -% table[at - 1][lane] }
      table[@channel_count * @stride + at] = rise
    }
  }

  table
}

// A route, as the places in the table where its slices start. Each move adds the slices up to
// `added`, and takes away those from there up to `removed`. Positions with the same delays arrive
// at the same move.
type Walk { slices: List<u32> = [], moves: List<Move> = [], arrivals: List<Arrival> = [] }
type Move { added: u32, removed: u32 }
type Arrival { position: Size, move: Size }

fn Layout.walk(self, positions: [Delays], stops: [Stop]) -> Walk {
  var walk = Walk {}, added = List<u32>(), removed = List<u32>()
  for turn, stop in stops {
    added.clear()
    removed.clear()
    for channel, delay in positions[stop.position] {
      to = delay + stop.shift
      previous = stops.get(turn - 1) else {
        added.push(@samples_at(channel, to))
        continue
      }

      from = positions[previous.position][channel] + previous.shift
      if (to - from).abs() <= 2 {
        for between in to..from { added.push(@rises_at(channel, between)) }
        for between in from..to { removed.push(@rises_at(channel, between)) }
      } else {
        added.push(@samples_at(channel, to))
        removed.push(@samples_at(channel, from))
      }
    }

    if added.size + removed.size > 0 {
      walk.slices.extend(added)
      walk.slices.extend(removed)
      end = walk.slices.size
      walk.moves.push(Move { added: u32(end - removed.size), removed: u32(end) })
    }

    walk.arrivals.push(Arrival { position: stop.position, move: walk.moves.size - 1 })
  }

  walk
}

// A sum may wrap in the middle of a move. It ends as a position's sum, which Tracks keeps within 16
// bits.
simd fn Walk.add_energies(self, table: [Vector], size: Size, edit totals: [Int]) {
  simd512.enable()
  var squares = List.filled(@moves.size, Squares {})
  slices = @slices[..]
  for time in 0..size by depth {
    vectors = table[time..]
    var sums = [[i16(0); lanes]; depth], next: Size = 0
    for index, move in @moves {
      while next < move.added {
        slice = vectors[slices[next]..Int(slices[next]) + depth]
        for row in 0..depth {
          for lane in 0..lanes { sums[row][lane] = sums[row][lane] +% slice[row][lane] }
        }

        next += 1
      }

      while next < move.removed {
        slice = vectors[slices[next]..Int(slices[next]) + depth]
        for row in 0..depth {
          for lane in 0..lanes { sums[row][lane] = sums[row][lane] -% slice[row][lane] }
        }

        next += 1
      }

      squares[index].add(sums)
    }
  }

  for index, edit total in totals { total += squares[index].total() }
}

// A tile's squares, added up without widening, which is slow. `wrapped` has the low 32 bits of each
// lane's total, and `coarse` leaves out each term's low 16 bits. Together they give it exactly.
type Squares { wrapped: [u32; 16] = [0; 16], coarse: [u32; 16] = [0; 16] }

inline fn Squares.add(edit self, sums: [Vector; depth]) {
  var wrapped = @wrapped, coarse = @coarse
  for row in 0..depth / 2 {
    (first, second) = (paired_squares(sums[2 * row]), paired_squares(sums[2 * row + 1]))
    for lane in 0..16 {
      term = first[lane] +% second[lane]  // Four squares fit in 32 bits.
      wrapped[lane] = wrapped[lane] +% term
      coarse[lane] = coarse[lane] +% (term >> 16)
    }
  }

  @wrapped = wrapped
  @coarse = coarse
}

inline fn Squares.total(self) -> Int {
  var total = 0
  for lane in 0..16 {
    total += (Int(@coarse[lane]) << 16) + Int(@wrapped[lane] -% (@coarse[lane] <<% 16))
  }

  total
}

// Squaring two neighbors and adding them is one instruction.
inline fn paired_squares(sums: Vector) -> [u32; 16] {
  var pairs = [u32(0); 16]
  for lane in 0..16 {
    (even, odd) = (i32(sums[2 * lane]), i32(sums[2 * lane + 1]))
    pairs[lane] = u32.wrap(even *% even +% odd *% odd)
  }

  pairs
}
