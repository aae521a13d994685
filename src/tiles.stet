// Lays a clip out for src/walk.stet, one tile at a time.
//
// The clip is cut into 32 stretches, one for each lane of a vector. A delay then moves a slice by
// whole vectors, so that no load straddles two cache lines.
import ./beam { Delays, Tracks, most_frames }
import ./energy { sample_at }
import ./route { Stop, is_route, longest_route }
import ./squares { Vector, lanes }

// How many vectors of the sum stay in registers while a route is walked.
pub const depth = 16

// A core takes one tile of the stretches at a time, and walks every route over it. A tile of this
// many vectors stays in its cache.
pub const longest_tile = 512

// This keeps a tile's margin to 32 MB. With longer delays, each position is added up afresh.
pub fn longest_delay_for(tracks: Tracks) -> Size { (1 << 18) / tracks.channels.size }

// Aims for a multiple of eight tiles, so that the cores finish together.
pub fn tile_for(stretch: Size) -> Size {
  claim never panics
  claim depth <= result <= longest_tile and result % depth == 0

  count = max(stretch.ceil_div(longest_tile), 1).round_up(8)
  max(stretch.ceil_div(count), 1).round_up(depth)
}

// A tile's table has each channel's samples, and then each channel's rises from one sample to the
// next. They're `stride` vectors apart, and begin early enough for the `latest` shifted delay.
pub type Layout {
  pub readonly tracks: read Tracks,
  pub readonly stretch: Size,
  pub readonly tile: Size,
  margin: Size,
  latest: Size,
  stride: Size,
}
  claim @stretch % depth == 0 and @tracks.frames + @margin <= lanes * @stretch <= 2 * most_frames
  claim @tile % depth == 0 and depth <= @tile <= longest_tile
  claim @latest <= @margin and @tile + @margin <= @stride
  claim 2 * @tracks.channels.size * @stride < 1 << 32

// The stretches run from `start()` to `end()`. They start early to allow for the earliest shift.
pub spec fn Layout.start(self) -> Int { @latest - @margin }
pub spec fn Layout.end(self) -> Int { @start() + lanes * @stretch }

// Whether the margin has room for a delay.
pub spec fn Layout.reaches(self, delay: Int) -> Bool { @start() <= delay <= @latest }

pub spec fn Layout.fits(self, positions: [Delays], stop: Stop) -> Bool {
  stop.position < positions.size
    and positions[stop.position].size == @tracks.channels.size
    and @start() <= stop.shift
    and every delay in positions[stop.position] { @reaches(delay + stop.shift) }
}

pub fn Layout.new(tracks: Tracks, positions: [Delays], routes: [List<Stop>]) -> Layout {
  from tracks
  proved require tracks.suits(positions, longest_delay_for(tracks))
  proved require every stops in routes { is_route(stops, positions.size) }
  claim never panics
  claim result.tracks == tracks
  claim every stops in routes {
    every stop in stops { result.fits(positions, stop) }
  }

  spec limit = longest_delay_for(tracks)
  var earliest = 0, latest = 0
  for index, stops in routes {
    invariant -longest_route <= earliest <= 0 <= latest <= limit + longest_route
    invariant every done in 0..index {
      every stop in routes[done] { is_between(positions, stop, earliest, latest) }
    }

    for stop in stops {
      earliest = min(earliest, stop.shift)
      latest = max(latest, (positions[stop.position].max() else 0) + stop.shift)
    }
  }

  margin = latest - earliest
  stretch = (tracks.frames + margin).ceil_div(lanes).round_up(depth)
  tile = tile_for(stretch)

  // Channels that are a multiple of 4 KB apart would compete for the same cache sets.
  stride = (tile + margin).round_up(64) + 37

  // This is why delays are limited: a place in the table has to fit in 32 bits.
  prove tracks.channels.size * stride <= tracks.channels.size * (limit + 2048)
  Layout { tracks, stretch, tile, margin, latest, stride }
}

spec fn is_between(positions: [Delays], stop: Stop, earliest: Int, latest: Int) -> Bool {
  stop.position < positions.size
    and earliest <= stop.shift
    and every delay in positions[stop.position] { delay + stop.shift <= latest }
}

// What a channel's part of the table holds for a frame. The parts after the channels' are rises.
spec fn cell(tracks: Tracks, part: Int, frame: Int) -> Int {
  count = tracks.channels.size
  if 0 <= part < count { return sample_at(tracks.channels[part], frame) }
  if not count <= part < 2 * count { return 0 }
  sample_at(tracks.channels[part - count], frame)
    - sample_at(tracks.channels[part - count], frame - 1)
}

// A slice is named by the place in the table where it starts. This is what it adds to a sum.
pub spec fn Layout.worth(self, slice: Int, time: Int) -> Int {
  opaque

  cell(@tracks, slice / @stride, time + slice % @stride - @latest)
}

// A part's first rise would need a sample from before it.
pub spec fn Layout.is_slice(self, slice: Int) -> Bool {
  opaque

  (part, offset) = (slice / @stride, slice % @stride)
  0 <= slice
    and part < 2 * @tracks.channels.size
    and offset <= @margin
    and (part < @tracks.channels.size or offset > 0)
}

pub fn Layout.samples_at(self, channel: Size, delay: Int) -> u32 {
  proved require channel < @tracks.channels.size and @reaches(delay)
  claim never panics
  claim @is_slice(result)
  claim every time in @start()..@end() {
    @worth(result, time) == sample_at(@tracks.channels[channel], time - delay)
  }

  @slice_at(channel, delay)
}

// Adding this slice shortens the channel's delay from `delay + 1`.
pub fn Layout.rises_at(self, channel: Size, delay: Int) -> u32 {
  proved require channel < @tracks.channels.size and @reaches(delay) and @reaches(delay + 1)
  claim never panics
  claim @is_slice(result)
  claim every time in @start()..@end() {
    @worth(result, time)
      == sample_at(@tracks.channels[channel], time - delay)
        - sample_at(@tracks.channels[channel], time - delay - 1)
  }

  @slice_at(@tracks.channels.size + channel, delay)
}

inline fn Layout.slice_at(self, part: Size, delay: Int) -> u32 {
  proved require part < 2 * @tracks.channels.size and @reaches(delay)
  claim never panics
  claim result / @stride == part and result % @stride == @latest - delay

  u32(part * @stride + @latest - delay)
}

// Whether this is the low 16 bits of a number.
pub spec fn is_low_part(low: i16, number: Int) -> Bool { (number - low).floor_mod(65_536) == 0 }

// Whether each lane holds a part's cell, a stretch later than the lane before it.
spec fn Layout.is_row(self, vector: Vector, part: Int, frame: Int) -> Bool {
  every lane in 0..lanes {
    is_low_part(vector[lane], cell(@tracks, part, lane * @stretch + frame))
  }
}

spec fn Layout.has_part(self, table: [Vector], part: Int, first: Int, size: Int) -> Bool {
  start = part * @stride
  0 <= start
    and start + size + @margin <= table.size
    and every at in start + (if part < @tracks.channels.size { 0 } else { 1 })
        ..start + size + @margin {
          @is_row(table[at], part, at - start + first - @margin)
        }
}

// Whether this is the table for `size` vectors of the stretches, from their `first`.
pub spec fn Layout.is_table(self, table: [Vector], first: Int, size: Int) -> Bool {
  opaque

  every part in 0..2 * @tracks.channels.size { @has_part(table, part, first, size) }
}

pub simd fn Layout.table(self, first: Size, size: Size) -> List<Vector> {
  proved require 0 < size <= @tile and first + size <= @stretch
  claim never panics
  claim @is_table(result, first, size)

  (channel_count, count) = (@tracks.channels.size, size + @margin)
  var table = List.filled(2 * channel_count * @stride, [i16(0); lanes])
  for index, channel in @tracks.channels {
    invariant every part in 0..index { @has_part(table, part, first, size) }
    invariant every part in channel_count..channel_count + index {
      @has_part(table, part, first, size)
    }

    invariant every at in index * @stride..channel_count * @stride { table[at] == [i16(0); lanes] }

    (start, middle) = (index * @stride, channel_count * @stride)
    deal(channel, first - @margin, @stretch, edit table[start..start + count])
    find_rises(table[..middle][start..start + count], edit table[middle..][start..start + count])
  }

  table
}

// Gives each lane of some silent vectors its own stretch of the channel.
inline fn deal(channel: [i16], first: Int, stretch: Size, edit vectors: [Vector]) {
  proved require first.abs() <= 1 << 32 and stretch <= 1 << 32
  proved require every vector in vectors { vector == [i16(0); lanes] }
  claim never panics
  claim every at, vector in vectors {
    every lane in 0..lanes {
      vector[lane] == sample_at(channel, lane * stretch + first + at)
    }
  }

  for lane in 0..lanes {
    invariant every at, vector in vectors {
      every other in 0..lanes {
        vector[other]
          == if other < lane { sample_at(channel, other * stretch + first + at) } else { 0 }
      }
    }

    frame = lane * stretch + first
    (from, to) = (max(-frame, 0), min(vectors.size, channel.size - frame))
    if from >= to { continue }
    samples = channel[frame + from..frame + to]
    set_lane(samples, lane, edit vectors[from..to])
  }
}

inline fn set_lane(samples: [i16], lane: Size, edit vectors: [Vector]) {
  require lane < lanes, samples.size == vectors.size
  claim every at, vector in vectors {
    every other in 0..lanes {
      vector[other] == if other == lane { samples[at] } else { (old vectors)[at][other] }
    }
  }

  for at, edit vector in vectors { vector[lane] = samples[at] }
}

// A lone channel's rise can wrap, and adding it to the sum wraps back.
inline fn find_rises(samples: [Vector], edit rises: [Vector]) {
  require samples.size == rises.size
  claim every at in 1..rises.size {
    every lane in 0..lanes {
      is_low_part(rises[at][lane], samples[at][lane] - samples[at - 1][lane])
    }
  }

  for at in 1..samples.size {
    var rise = samples[at]
    for lane in 0..lanes { rise[lane] = rise[lane] -% samples[at - 1][lane] }
    rises[at] = rise
  }
}

// A slice stays inside the table, and a block of it from `time` on holds what it's worth.
pub proof fn slice_is_in_table(
  layout: Layout,
  table: [Vector],
  first: Int,
  size: Int,
  slice: Int,
  time: Int,
) {
  require layout.is_table(table, first, size), layout.is_slice(slice), 0 <= time <= size - depth
  claim 0 <= slice and slice + size <= table.size
  claim every row in 0..depth {
    every lane in 0..lanes {
      is_low_part(
        table[slice + time + row][lane],
        layout.worth(slice, layout.start() + first + time + row + lane * layout.stretch),
      )
    }
  }
}
