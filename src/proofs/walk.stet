// Why a walk gives each position's energy.
//
// Each slice that's added or taken away keeps the sums' low 16 bits right, so a move ends with its
// stop's sums. Their squares are that stop's energy in a few vectors of every stretch. Those join
// into tiles, the tiles into stretches, and the stretches into the whole clip.
part of walk

// Whether each move's total is the energy in part of the stretches, at the stop that it leads to.
spec fn are_totals(
  layout: Layout,
  positions: [Delays],
  walk: Walk,
  totals: [Int],
  start: Int,
  end: Int,
) -> Bool {
  totals.size == walk.stops.size and every move, stop in walk.stops {
    totals[move] == swept(layout, positions, stop, start, end)
  }
}

spec fn all_totals(
  layout: Layout,
  positions: [Delays],
  walks: [Walk],
  totals: [List<Int>],
  start: Int,
  end: Int,
) -> Bool {
  totals.size == walks.size and every index, walk in walks {
    are_totals(layout, positions, walk, totals[index], start, end)
  }
}

// When a lane of one of the stretches' vectors is heard.
spec fn time_of(layout: Layout, vector: Int, lane: Int) -> Int {
  layout.start() + vector + lane * layout.stretch
}

// Whether these are the low 16 bits of the sums that a move starts from, with the slices from
// `begin` to `added` added, and those from there to `removed` taken away.
spec fn is_under_way(
  sums: Sums,
  layout: Layout,
  positions: [Delays],
  walk: Walk,
  move: Int,
  first: Int,
  added: Int,
  removed: Int,
) -> Bool {
  opaque

  every row in 0..depth {
    every lane in 0..lanes {
      is_low_part(
        sums[row][lane],
        walk.partial(layout, positions, move, added, removed, time_of(layout, first + row, lane)),
      )
    }
  }
}

// Whether these are the sums before a move.
spec fn is_before(
  sums: Sums,
  layout: Layout,
  positions: [Delays],
  walk: Walk,
  move: Int,
  first: Int,
) -> Bool {
  opaque

  every row in 0..depth {
    every lane in 0..lanes {
      sums[row][lane]
        == heard(layout, positions, walk.stops.get(move - 1), time_of(layout, first + row, lane))
    }
  }
}

spec fn has_swept(
  squares: Squares,
  layout: Layout,
  positions: [Delays],
  stop: Stop,
  first: Int,
  size: Int,
) -> Bool {
  squares.has_at_most(size / 2)
    and squares.value() == swept(layout, positions, stop, first, first + size)
}

spec fn is_combined(before: Sums, slice: [Vector], sign: Int, after: Sums) -> Bool {
  slice.size == depth and every row in 0..depth {
    every lane in 0..lanes {
      is_low_part(after[row][lane], before[row][lane] + sign * Int(slice[row][lane]))
    }
  }
}

spec fn rows_before(sums: Sums, row: Int) -> Int {
  decreases row

  if 0 < row <= depth {
    rows_before(sums, row - 1) + squares_before(sums[row - 1], lanes)
  } else {
    0
  }
}

// A stop's energy in the first `count` stretches, from one of their vectors up to another.
spec fn swept_lanes(
  layout: Layout,
  positions: [Delays],
  stop: Stop,
  start: Int,
  end: Int,
  count: Int,
) -> Int {
  decreases count
  claim result >= 0
  claim if start == end { result == 0 }

  if count <= 0 or stop.position >= positions.size { return 0 }
  origin = time_of(layout, 0, count - 1) - stop.shift
  swept_lanes(layout, positions, stop, start, end, count - 1)
    + energy_between(layout.tracks, positions[stop.position], origin + start, origin + end)
}

spec fn swept(layout: Layout, positions: [Delays], stop: Stop, start: Int, end: Int) -> Int {
  opaque

  claim result >= 0
  claim if start == end { result == 0 }

  swept_lanes(layout, positions, stop, start, end, lanes)
}

proof fn lanes_join(
  layout: Layout,
  positions: [Delays],
  stop: Stop,
  start: Int,
  middle: Int,
  end: Int,
  count: Int,
) {
  require start <= middle <= end <= start + (1 << 26), count >= 0
  decreases count
  claim swept_lanes(layout, positions, stop, start, end, count)
    == swept_lanes(layout, positions, stop, start, middle, count)
      + swept_lanes(layout, positions, stop, middle, end, count)
  claim swept_lanes(layout, positions, stop, start, end, count) <= count * (1 << 56)

  if count > 0 and stop.position < positions.size {
    lanes_join(layout, positions, stop, start, middle, end, count - 1)
    origin = time_of(layout, 0, count - 1) - stop.shift
    energy.energies_join(
      layout.tracks,
      positions[stop.position],
      origin + start,
      origin + middle,
      origin + end,
    )
    energy.energy_fits(layout.tracks, positions[stop.position], origin + start, origin + end)
  }
}

proof fn sweeps_join(
  layout: Layout,
  positions: [Delays],
  stop: Stop,
  start: Int,
  middle: Int,
  end: Int,
) {
  require 0 <= start <= middle <= end <= layout.stretch
  claim swept(layout, positions, stop, start, end)
    == swept(layout, positions, stop, start, middle) + swept(layout, positions, stop, middle, end)
  claim swept(layout, positions, stop, start, end) < 1 << 62

  lanes_join(layout, positions, stop, start, middle, end, lanes)
}

proof fn totals_join(
  layout: Layout,
  positions: [Delays],
  walk: Walk,
  early: [Int],
  late: [Int],
  start: Int,
  middle: Int,
  end: Int,
) {
  require 0 <= start <= middle <= end <= layout.stretch
  require are_totals(layout, positions, walk, early, start, middle),
    are_totals(layout, positions, walk, late, middle, end)
  claim every move, stop in walk.stops {
    early[move] + late[move] == swept(layout, positions, stop, start, end)
      and 0 <= early[move] + late[move] < 1 << 62
  } by {
    sweeps_join(layout, positions, stop, start, middle, end)
  }
}

// The stretches follow one another without a gap.
proof fn stretches_join(layout: Layout, positions: [Delays], stop: Stop, count: Int) {
  require stop.position < positions.size, count >= 0
  decreases count
  claim swept_lanes(layout, positions, stop, 0, layout.stretch, count) == energy_between(
    layout.tracks,
    positions[stop.position],
    layout.start() - stop.shift,
    time_of(layout, 0, count) - stop.shift,
  )

  if count > 0 {
    stretches_join(layout, positions, stop, count - 1)
    energy.energies_join(
      layout.tracks,
      positions[stop.position],
      layout.start() - stop.shift,
      time_of(layout, 0, count - 1) - stop.shift,
      time_of(layout, 0, count) - stop.shift,
    )
  }
}

proof fn same_sounds_same_energy(layout: Layout, positions: [Delays], a: Stop, b: Stop, end: Int) {
  require a.position < positions.size, b.position < positions.size, end <= layout.end()
  require moves.sound_alike(layout, positions, a, b)
  decreases end - layout.start()
  claim energy_between(
    layout.tracks,
    positions[a.position],
    layout.start() - a.shift,
    end - a.shift,
  ) == energy_between(layout.tracks, positions[b.position], layout.start() - b.shift, end - b.shift)

  if end > layout.start() { same_sounds_same_energy(layout, positions, a, b, end - 1) }
}

// A sweep of the whole of the stretches gives the energy of any stop that sounds the same.
proof fn sweep_is_energy(layout: Layout, positions: [Delays], stop: Stop, reached: Stop) {
  require layout.fits(positions, stop), reached.position < positions.size
  require moves.sound_alike(layout, positions, stop, reached)
  claim swept(layout, positions, reached, 0, layout.stretch)
    == energy_of(layout.tracks, positions[stop.position])

  stretches_join(layout, positions, reached, lanes)
  same_sounds_same_energy(layout, positions, stop, reached, layout.end())
  energy.padding_adds_nothing(
    layout.tracks,
    positions[stop.position],
    layout.start() - stop.shift,
    layout.end() - stop.shift,
  )
}

// A position's sum fits in 16 bits, so its low 16 bits are all of it.
proof fn move_ends(
  sums: Sums,
  layout: Layout,
  positions: [Delays],
  walk: Walk,
  move: Int,
  first: Int,
) {
  require 0 <= move < walk.moves.size,
    walk.is_move(layout, positions, move),
    0 <= first <= layout.stretch - depth
  require is_under_way(
    sums,
    layout,
    positions,
    walk,
    move,
    first,
    walk.moves[move].added,
    walk.moves[move].removed,
  )
  claim is_before(sums, layout, positions, walk, move + 1, first)
  claim every row in 0..depth {
    every lane in 0..lanes { sums[row][lane] >= -32_767 }
  }

  prove every row in 0..depth {
    every lane in 0..lanes {
      sums[row][lane]
          == heard(layout, positions, walk.stops.get(move), time_of(layout, first + row, lane))
        and sums[row][lane] >= -32_767
    }
  } by {
    time = time_of(layout, first + row, lane)
    energy.sum_fits(
      layout.tracks,
      positions[walk.stops[move].position],
      time - walk.stops[move].shift,
    )
  }
}

proof fn row_is_swept(
  sums: Vector,
  layout: Layout,
  positions: [Delays],
  stop: Stop,
  vector: Int,
  count: Int,
) {
  require 0 <= count <= lanes, stop.position < positions.size
  require every lane in 0..lanes {
    sums[lane] == heard(layout, positions, stop, time_of(layout, vector, lane))
  }

  decreases count
  claim squares_before(sums, count)
    == swept_lanes(layout, positions, stop, vector, vector + 1, count)

  if count > 0 {
    row_is_swept(sums, layout, positions, stop, vector, count - 1)
  }
}

proof fn rows_are_swept(
  sums: Sums,
  layout: Layout,
  positions: [Delays],
  walk: Walk,
  move: Int,
  first: Int,
  count: Int,
) {
  require 0 <= move < walk.stops.size, walk.stops[move].position < positions.size
  require 0 <= count <= depth, 0 <= first <= layout.stretch - depth
  require is_before(sums, layout, positions, walk, move + 1, first)
  decreases count
  claim rows_before(sums, count) == swept(layout, positions, walk.stops[move], first, first + count)

  if count > 0 {
    rows_are_swept(sums, layout, positions, walk, move, first, count - 1)
    row_is_swept(sums[count - 1], layout, positions, walk.stops[move], first + count - 1, lanes)
    sweeps_join(layout, positions, walk.stops[move], first, first + count - 1, first + count)
  }
}
