// Turns a route into moves, each of which makes one stop's sum from the last one's.
import ./beam { Delays }
import ./energy { sample_at, sum_at, sum_of_first }
import ./route { Stop, longest_route }
import ./tiles { Layout }

// A route, as the places in the table where its slices start. Each move adds the slices up to
// `added`, and takes away those from there up to `removed`. `arrivals` has the move that reaches
// each of the route's stops, so stops with the same delays share one. `stops` has the first of
// those for each move.
pub data Walk {
  slices: List<u32> = [],
  moves: List<Move> = [],
  arrivals: List<Size> = [],
  stops: ProofOnly<List<Stop>> = proof_only([]),
}

pub data Move { added: u32, removed: u32 }

// The sum at a stop. There's silence before the first.
pub spec fn heard(layout: Layout, positions: [Delays], stop: Stop?, time: Int) -> Int {
  if stop is some(at) and at.position < positions.size {
    sum_at(layout.tracks, positions[at.position], time - at.shift)
  } else {
    0
  }
}

pub spec fn sound_alike(layout: Layout, positions: [Delays], a: Stop?, b: Stop?) -> Bool {
  every time in layout.start()..layout.end() {
    heard(layout, positions, a, time) == heard(layout, positions, b, time)
  }
}

pub spec fn worth(layout: Layout, slices: [u32], time: Int) -> Int {
  slices.sum(slice => layout.worth(slice, time))
}

// Where a move's slices begin.
pub spec fn Walk.begin(self, move: Int) -> Int {
  if 0 < move <= @moves.size { @moves[move - 1].removed } else { 0 }
}

// The sum partway through a move, with its slices added up to one place, and taken away from there
// up to another.
pub spec fn Walk.partial(
  self,
  layout: Layout,
  positions: [Delays],
  move: Int,
  added: Int,
  removed: Int,
  time: Int,
) -> Int {
  before = heard(layout, positions, @stops.get(move - 1), time)
  if not @begin(move) <= added <= removed <= @slices.size { return before }
  before
    + worth(layout, @slices[@begin(move)..added], time)
    - worth(layout, @slices[added..removed], time)
}

// Whether a move ends with its stop's sum.
pub spec fn Walk.is_move(self, layout: Layout, positions: [Delays], move: Int) -> Bool {
  0 <= move < @moves.size == @stops.size
    and @stops[move].position < positions.size
    and @begin(move) <= @moves[move].added <= @moves[move].removed <= @slices.size
    and every time in layout.start()..layout.end() {
      @partial(layout, positions, move, @moves[move].added, @moves[move].removed, time)
        == heard(layout, positions, @stops[move], time)
    }
}

pub spec fn Walk.is_valid(self, layout: Layout, positions: [Delays]) -> Bool {
  @moves.size == @stops.size
    and are_slices(layout, @slices)
    and every move in 0..@moves.size { @is_move(layout, positions, move) }
}

pub spec fn are_slices(layout: Layout, slices: [u32]) -> Bool {
  every slice in slices { layout.is_slice(slice) }
}

pub spec fn Walk.arrives(self, layout: Layout, positions: [Delays], turn: Int, stop: Stop) -> Bool {
  0 <= turn < @arrivals.size
    and @arrivals[turn] < @stops.size
    and @stops[@arrivals[turn]].position < positions.size
    and sound_alike(layout, positions, stop, @stops[@arrivals[turn]])
}

pub fn Walk.new(layout: Layout, positions: [Delays], stops: [Stop]) -> Walk {
  proved require stops.size <= longest_route
    and every stop in stops { layout.fits(positions, stop) }
  claim never panics
  claim result.is_valid(layout, positions)
  claim every turn, stop in stops { result.arrives(layout, positions, turn, stop) }

  var walk = Walk {}, change = Change {}
  for turn, stop in stops {
    invariant walk.is_valid(layout, positions) and walk.begin(walk.moves.size) == walk.slices.size
    invariant walk.arrivals.size == turn
      and walk.moves.size <= turn
      and walk.slices.size <= 1024 * turn
    invariant sound_alike(
      layout,
      positions,
      stops.get(turn - 1),
      walk.stops.get(walk.moves.size - 1),
    )

    change.find(layout, positions, if turn == 0 { none } else { stops[turn - 1] }, stop)
    if turn == 0 or change.added.size + change.removed.size > 0 {
      walk.slices.extend(change.added)
      walk.slices.extend(change.removed)
      end = walk.slices.size
      walk.moves.push(Move { added: u32(end - change.removed.size), removed: u32(end) })
      walk.stops = proof_only(walk.stops + [stop])
    }

    walk.arrivals.push(walk.moves.size - 1)
  }

  walk
}

// The slices of one move.
type Change { added: List<u32> = [], removed: List<u32> = [] }

spec fn Change.worth(self, layout: Layout, time: Int) -> Int {
  worth(layout, @added, time) - worth(layout, @removed, time)
}

spec fn Change.has_slices(self, layout: Layout, most: Int) -> Bool {
  are_slices(layout, @added)
    and are_slices(layout, @removed)
    and @added.size <= most
    and @removed.size <= most
}

fn Change.find(edit self, layout: Layout, positions: [Delays], previous: Stop?, stop: Stop) {
  proved require layout.fits(positions, stop)
    and if previous is some(last) { layout.fits(positions, last) }
  claim never panics
  claim @has_slices(layout, 512)
  claim every time in layout.start()..layout.end() {
    @worth(layout, time)
      == heard(layout, positions, stop, time) - heard(layout, positions, previous, time)
  }

  @added.clear()
  @removed.clear()
  for channel, delay in positions[stop.position] {
    invariant every time in layout.start()..layout.end() {
      @worth(layout, time)
        == sum_of_first(layout.tracks, positions[stop.position], time - stop.shift, channel)
          - if previous is some(last) {
            sum_of_first(layout.tracks, positions[last.position], time - last.shift, channel)
          } else {
            0
          }
    }

    to = delay + stop.shift
    match previous {
      some(last) =>
        @move_channel(layout, channel, positions[last.position][channel] + last.shift, to)
      none => @added.push(layout.samples_at(channel, to))
    }
  }
}

inline fn Change.move_channel(edit self, layout: Layout, channel: Size, from: Int, to: Int) {
  proved require channel < layout.tracks.channels.size
    and layout.reaches(from)
    and layout.reaches(to)
  proved require @has_slices(layout, 2 * channel)
  claim never panics
  claim @has_slices(layout, 2 * channel + 2)
  claim every time in layout.start()..layout.end() {
    @worth(layout, time)
      == (old self).worth(layout, time)
        + sample_at(layout.tracks.channels[channel], time - to)
        - sample_at(layout.tracks.channels[channel], time - from)
  }

  if (to - from).abs() > 2 {
    @added.push(layout.samples_at(channel, to))
    @removed.push(layout.samples_at(channel, from))
  } else if to < from {
    push_rises(layout, channel, to, from, edit @added)
  } else {
    push_rises(layout, channel, from, to, edit @removed)
  }
}

// Together these slices shorten the channel's delay from `long` to `short`.
inline fn push_rises(layout: Layout, channel: Size, short: Int, long: Int, edit slices: List<u32>) {
  proved require channel < layout.tracks.channels.size
    and layout.reaches(short)
    and layout.reaches(long)
  proved require short <= long and slices.size <= 512 and are_slices(layout, slices)
  claim never panics
  claim slices.size == old slices.size + long - short and are_slices(layout, slices)
  claim every time in layout.start()..layout.end() {
    worth(layout, slices, time)
      == worth(layout, old slices, time)
        + sample_at(layout.tracks.channels[channel], time - short)
        - sample_at(layout.tracks.channels[channel], time - long)
  }

  for delay in short..long { slices.push(layout.rises_at(channel, delay)) }
}
