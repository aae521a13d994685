// Delay and sum for a whole map. Neighboring positions have nearly the same delays, so each one's
// sum is made from the last one's, by changing only the slices that differ.
part proofs/walk

import parallel
import cpu/simd512
import ./beam { Delays, Tracks }
import ./energy { energy_between, energy_of, squares_before }
import ./moves { Walk, heard }
import ./route { Stop }
import ./squares { Squares, Vector, lanes }
import ./tiles { Layout, depth, is_low_part, longest_delay_for, tile_for }

// Whether a walk would be quicker than adding up each position afresh. Planning pays only on a long
// clip, and laying out a tile with its margin pays only for many positions.
pub fn is_worthwhile(tracks: Tracks, position_count: Size, longest_delay: Size) -> Bool {
  claim if result { longest_delay <= longest_delay_for(tracks) }

  tile = tile_for(tracks.frames / lanes)
  tracks.frames >= 8192
    and longest_delay <= longest_delay_for(tracks)
    and position_count >= 200 * (tile + longest_delay) / tile
}

// The cores share out the stretches in at most this many parts.
const most_parts = 64

pub fn energies(tracks: Tracks, positions: [Delays]) -> List<Int> {
  require tracks.suits(positions, longest_delay_for(tracks))
  claim never panics
  claim terminates
  claim result.size == positions.size
  claim every index, delays in positions { result[index] == energy_of(tracks, delays) }

  routes = route.plan(positions)
  layout = Layout.new(tracks, positions, routes)
  walks = parallel.map(routes, stops => Walk.new(layout, positions, stops))
  totals = walk_all(layout, proof_only(positions), walks)

  var energies = List.filled(positions.size, 0)
  for index, walk in walks {
    invariant energies.size == positions.size
    invariant every done in 0..index {
      every stop in routes[done] {
        energies[stop.position] == energy_of(tracks, positions[stop.position])
      }
    }

    spec before = energies
    for turn, stop in routes[index] {
      invariant energies.size == positions.size
      invariant every at, found in energies {
        found == before[at] or found == energy_of(tracks, positions[at])
      }

      invariant every done in routes[index][..turn] {
        energies[done.position] == energy_of(tracks, positions[done.position])
      }

      proof sweep_is_energy(layout, positions, stop, walk.stops[walk.arrivals[turn]])
      energies[stop.position] = totals[index][walk.arrivals[turn]]
    }
  }

  energies
}

// Returns the energy after each move of each walk.
fn walk_all(layout: Layout, positions: ProofOnly<List<Delays>>, walks: [Walk]) -> List<List<Int>> {
  proved require every walk in walks { walk.is_valid(layout, positions) }
  claim never panics
  claim terminates
  claim result.size == walks.size
  claim every index, walk in walks {
    are_totals(layout, positions, walk, result[index], 0, layout.stretch)
  }

  share = layout.tile * max(layout.stretch.ceil_div(layout.tile).ceil_div(most_parts), 1)
  prove share % depth == 0 and depth <= share <= 1 << 40
  count = layout.stretch.ceil_div(share)
  prove count * share >= layout.stretch and (count - 1) * share < layout.stretch
  parts = parallel.filled_by(count, part => {
    prove part * share <= (count - 1) * share and part * share % depth == 0
    walk_part(layout, positions, walks, part * share, min(part * share + share, layout.stretch))
  })

  var totals = no_totals(walks)
  for index, part in parts {
    invariant all_totals(layout, positions, walks, totals, 0, min(index * share, layout.stretch))

    prove index * share <= (count - 1) * share
    spec (middle, end) = (index * share, min(index * share + share, layout.stretch))
    prove all_totals(layout, positions, walks, part, middle, end)
    for at, more in part {
      invariant every other, walk in walks {
        are_totals(layout, positions, walk, totals[other], 0, if other < at { end } else { middle })
      }

      proof totals_join(layout, positions, walks[at], totals[at], more, 0, middle, end)
      add_each(more, edit totals[at])
    }
  }

  totals
}

fn no_totals(walks: [Walk]) -> List<List<Int>> {
  claim result.size == walks.size
  claim every index, walk in walks {
    result[index].size == walk.moves.size and every total in result[index] { total == 0 }
  }

  walks.map(walk => List.filled(walk.moves.size, 0))
}

fn add_each(more: [Int], edit totals: [Int]) {
  proved require totals.size == more.size
    and every at, total in totals { 0 <= total + more[at] < 1 << 63 }
  claim never panics
  claim every at, total in totals { total == (old totals)[at] + more[at] }

  for at, edit total in totals { total += more[at] }
}

// Walks every route over one tile after another.
fn walk_part(
  layout: Layout,
  positions: ProofOnly<List<Delays>>,
  walks: [Walk],
  start: Size,
  end: Size,
) -> List<List<Int>> {
  proved require every walk in walks { walk.is_valid(layout, positions) }
  proved require start <= end <= layout.stretch and start % depth == 0 and end % depth == 0
  claim never panics
  claim terminates
  claim all_totals(layout, positions, walks, result, start, end)

  var totals = no_totals(walks), first = start
  while first < end {
    invariant start <= first <= end and first % depth == 0

    size = min(layout.tile, end - first)
    table = layout.table(first, size)
    for index, walk in walks {
      invariant every other, each in walks {
        are_totals(
          layout,
          positions,
          each,
          totals[other],
          start,
          if other < index { first + size } else { first },
        )
      }

      more = walk_tile(layout, positions, walk, table, first, size)
      proof totals_join(layout, positions, walk, totals[index], more, start, first, first + size)
      add_each(more, edit totals[index])
    }

    first += size
  }

  totals
}

type Sums = [Vector; depth]

// A sum may wrap in the middle of a move. It ends as a position's sum, which Tracks keeps within 16
// bits.
simd fn walk_tile(
  layout: Layout,
  positions: ProofOnly<List<Delays>>,
  walk: Walk,
  table: [Vector],
  first: Size,
  size: Size,
) -> List<Int> {
  proved require walk.is_valid(layout, positions) and layout.is_table(table, first, size)
  proved require size <= layout.tile and size % depth == 0 and first + size <= layout.stretch
  claim never panics
  claim terminates
  claim are_totals(layout, positions, walk, result, first, first + size)

  simd512.enable()
  var squares = List.filled(walk.moves.size, Squares.new())
  slices = walk.slices[..]
  for block in 0..size / depth {
    invariant every move, stop in walk.stops {
      has_swept(squares[move], layout, positions, stop, first, depth * block)
    }

    time = depth * block
    vectors = table[time..]
    var sums = [[i16(0); lanes]; depth], next: Size = 0
    for index, move in walk.moves {
      invariant squares.size == walk.moves.size and next == walk.begin(index)
      invariant is_before(sums, layout, positions, walk, index, first + time)
      invariant every other, stop in walk.stops {
        has_swept(
          squares[other],
          layout,
          positions,
          stop,
          first,
          if other < index { time + depth } else { time },
        )
      }

      while next < move.added {
        // Only the sums' low 16 bits are right until the move ends.
        invariant is_under_way(sums, layout, positions, walk, index, first + time, next, next)

        proof tiles.slice_is_in_table(layout, table, first, size, slices[next], time)
        add_slice(vectors[slices[next]..Int(slices[next]) + depth], edit sums)
        next += 1
      }

      while next < move.removed {
        invariant is_under_way(sums, layout, positions, walk, index, first + time, move.added, next)

        proof tiles.slice_is_in_table(layout, table, first, size, slices[next], time)
        remove_slice(vectors[slices[next]..Int(slices[next]) + depth], edit sums)
        next += 1
      }

      // Now the low 16 bits are the whole of each sum.
      proof move_ends(sums, layout, positions, walk, index, first + time)
      proof rows_are_swept(sums, layout, positions, walk, index, first + time, depth)
      proof sweeps_join(
        layout,
        positions,
        walk.stops[index],
        first,
        first + time,
        first + time + depth,
      )
      add_rows(sums, edit squares[index], proof_only(time / 2))
    }
  }

  squares.map(each => each.total())
}

inline fn add_slice(slice: [Vector], edit sums: Sums) {
  require slice.size == depth
  claim is_combined(old sums, slice, 1, sums)

  for row in 0..depth {
    for lane in 0..lanes { sums[row][lane] = sums[row][lane] +% slice[row][lane] }
  }
}

inline fn remove_slice(slice: [Vector], edit sums: Sums) {
  require slice.size == depth
  claim is_combined(old sums, slice, -1, sums)

  for row in 0..depth {
    for lane in 0..lanes { sums[row][lane] = sums[row][lane] -% slice[row][lane] }
  }
}

inline fn add_rows(sums: Sums, edit squares: Squares, terms: ProofOnly<Int>) {
  proved require 0 <= terms <= 1 << 15 and squares.has_at_most(terms)
  proved require every row in 0..depth {
    every lane in 0..lanes { sums[row][lane] >= -32_767 }
  }

  claim never panics
  claim squares.has_at_most(terms + depth / 2)
  claim squares.value() == (old squares).value() + rows_before(sums, depth)

  var own = squares
  for pair in 0..depth / 2 {
    invariant own.has_at_most(terms + pair)
      and own.value() == squares.value() + rows_before(sums, 2 * pair)

    own.add(sums[2 * pair], sums[2 * pair + 1], proof_only(terms + pair))
  }

  squares = own
}
