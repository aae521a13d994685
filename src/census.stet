// Works out who sang when, from the singers that were found in each slice of a recording.
import ./remarks { Remark }
import ./singers { Found }
import ./span { Span }

// An entry in one slice's table. `singer` is the index of its row in the census.
pub data Sighting { slice: Span, singer: Size, found: Found }

// A remark as it was first made, and the slices that it was made about.
pub data TimedRemark { remark: Remark, slices: List<Span> }

pub type Census {
  pub readonly sightings: List<Sighting> = [],
  firsts: List<Found> = [],  // each singer's first sighting, which later ones are compared with
  pub readonly remarks: List<TimedRemark> = [],  // in the order that they were first made
  pub readonly end: Size = 0,  // where the latest slice ended
}
  // Each sighting has a row, and each row has a sighting.
  claim every sighting in @sightings { sighting.singer < @firsts.size }
  claim every singer in 0..@firsts.size {
    any sighting in @sightings { sighting.singer == singer }
  }

  // A singer's sightings are in order, and no two are from one slice.
  claim every sighting in @sightings { sighting.slice.start < sighting.slice.end <= @end }
  claim every later, sighting in @sightings {
    every earlier in 0..later {
      if @sightings[earlier].singer == sighting.singer {
        @sightings[earlier].slice.end <= sighting.slice.start
      }
    }
  }

pub fn Census.new() -> Census { Census {} }

// Adds one slice's table, and the remarks that go below it.
pub fn Census.add(edit self, slice: Span, listed: [Found], remarks: [Remark] = []) {
  require @end <= slice.start < slice.end

  // Each entry in the table becomes one sighting, with this slice's time, and nothing else does.
  spec known = (old @sightings).size
  claim @sightings.size == known + listed.size
  claim identical(@sightings[..known], (old @sightings)[..])
  claim every index, found in listed {
    @sightings[known + index].slice == slice and identical(@sightings[known + index].found, found)
  }

  @end = slice.end
  var taken = List<Size>()
  for found in listed {
    singer = best_fit(@firsts, taken, found) else @firsts.size
    if singer == @firsts.size { @firsts.push(found) }
    taken.push(singer)
    @sightings.push(Sighting { slice, singer, found })
  }

  for remark in remarks { add_remark(edit @remarks, slice, remark) }
}

// Of the singers that fit and aren't `taken`, returns the nearest, and then the earliest.
fn best_fit(firsts: [Found], taken: [Size], found: Found) -> Size? {
  claim if result is some(singer) { singer < firsts.size and not taken.has(singer) }

  List
    .filled_by(firsts.size, singer => Size(singer))
    .filter(singer => not taken.has(singer) and fits(firsts[singer], found))
    .min_by(singer => to_compare(firsts[singer].position.distance_to(found.position)))
}

const most_degrees_apart = 2

fn fits(first: Found, found: Found) -> Bool {
  (first.position.bearing() - found.position.bearing()).abs() <= F64(most_degrees_apart)
    and first.spread.overlaps(found.spread)
}

// Places lie on a grid, so distances are often equal but for their last bits. That has to be a tie.
fn to_compare(distance: F64) -> F64 { distance.round_to(9) }

fn add_remark(edit known: List<TimedRemark>, slice: Span, remark: Remark) {
  match find_repeated(known, remark) {
    some(index) => known[index].slices.push(slice)
    none => known.push(TimedRemark { remark, slices: [slice] })
  }
}

// Returns the index of the known remark that this one repeats. A bearing repeats the nearest that's
// close enough, and then the earliest.
fn find_repeated(known: [TimedRemark], remark: Remark) -> Size? {
  :bearing(degrees) = remark else return known.find_where(each => each.remark == remark)
  gaps = known.map(each => {
    if each.remark is :bearing(first) { (first - degrees).abs() } else { Int.max_value() }
  })

  nearest = try gaps.find_min_by(gap => gap)
  if gaps[nearest] <= most_degrees_apart { nearest } else { none }
}

// A row of the census: a singer's middle sighting, and the slices that it was sighted in.
pub data Tally { middle: Sighting, slices: List<Span> }

pub fn Census.tallies(self) -> List<Tally> {
  // Each sighting's slice is in its singer's row, and a row shows only that singer's sightings.
  claim every sighting in @sightings {
    sighting.singer < result.size and result[sighting.singer].slices.has(sighting.slice)
  }

  claim every singer, tally in result {
    every slice in tally.slices {
      any sighting in @sightings { sighting.singer == singer and sighting.slice == slice }
    }
  }

  claim every singer, tally in result {
    any sighting in @sightings {
      sighting.singer == singer and identical(sighting, tally.middle)
    }
  }

  List.filled_by(@firsts.size, singer => {
    own = @sightings.filter(sighting => sighting.singer == singer)

    // The sort is stable, so ties stay in order of time.
    by_distance = own.sorted_by(sighting => to_compare(sighting.found.position.distance()))
    Tally { middle: by_distance[(own.size - 1) / 2], slices: own.map(each => each.slice) }
  })
}
