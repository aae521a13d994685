// Works out who sang when, from the singers that were found in each slice of a recording.
import ./faults { Faults }
import ./singers { Found, Singers }
import ./span { Span }

// An entry in one slice's table. `singer` is the index of its row in the census.
pub data Sighting { slice: Span, singer: Size, found: Found }

// Something beyond the map, on the bearing that it was first heard on.
pub data FarSinger { degrees: Int, slices: List<Span> }

pub type Census {
  pub readonly sightings: List<Sighting> = [],
  firsts: List<Found> = [],  // each singer's first sighting, which later ones are compared with
  pub readonly beyond: List<FarSinger> = [],  // in the order that they were first heard
  pub readonly out_of_band: List<Span> = [],  // the slices that had a sound outside the band
  pub readonly muted: Map<Size, List<Span>> = Map(),  // the slices that left each microphone out
  pub readonly silent: Map<Size, List<Span>> = Map(),  // the slices that each was silent in
  pub readonly most_faults: Size = 0,  // the most microphones that failed in any one slice
  pub readonly end: Size = 0,  // where the latest slice ended
}
  // Each sighting has a row, and each row has a sighting.
  claim every sighting in @sightings { sighting.singer < @firsts.size }
  claim every singer in 0..@firsts.size {
    any sighting in @sightings { sighting.singer == singer }
  }

  // A singer's sightings are in order, and no two are from one slice.
  claim every sighting in @sightings { sighting.slice.start < sighting.slice.end <= @end }
  claim every later, sighting in @sightings {
    every earlier in 0..later {
      if @sightings[earlier].singer == sighting.singer {
        @sightings[earlier].slice.end <= sighting.slice.start
      }
    }
  }

pub fn Census.new() -> Census { Census {} }

pub fn Census.add(edit self, slice: Span, singers: Singers, faults: Faults = Faults {}) {
  require @end <= slice.start < slice.end

  // Each entry in the table becomes one sighting, with this slice's time, and nothing else does.
  spec known = (old @sightings).size
  claim @sightings.size == known + singers.listed.size
  claim identical(@sightings[..known], (old @sightings)[..])
  claim every index, found in singers.listed {
    @sightings[known + index].slice == slice and identical(@sightings[known + index].found, found)
  }

  @end = slice.end
  var taken = List<Size>()
  for found in singers.listed {
    singer = best_fit(@firsts, taken, found) else @firsts.size
    if singer == @firsts.size { @firsts.push(found) }
    taken.push(singer)
    @sightings.push(Sighting { slice, singer, found })
  }

  for degrees in singers.bearings() { add_bearing(edit @beyond, slice, degrees) }
  if not singers.out_of_band.is_empty() { @out_of_band.push(slice) }
  for index in faults.muted { @muted.get_or_insert(index, []).push(slice) }
  for index in faults.silent { @silent.get_or_insert(index, []).push(slice) }
  @most_faults = max(@most_faults, faults.count())
}

// Of the singers that fit and aren't `taken`, returns the nearest, and then the earliest.
fn best_fit(firsts: [Found], taken: [Size], found: Found) -> Size? {
  claim if result is some(singer) { singer < firsts.size and not taken.has(singer) }

  List
    .filled_by(firsts.size, singer => Size(singer))
    .filter(singer => not taken.has(singer) and fits(firsts[singer], found))
    .min_by(singer => to_compare(firsts[singer].position.distance_to(found.position)))
}

const most_degrees_apart = 2

fn fits(first: Found, found: Found) -> Bool {
  (first.position.bearing() - found.position.bearing()).abs() <= F64(most_degrees_apart)
    and first.spread.overlaps(found.spread)
}

// Places lie on a grid, so distances are often equal but for their last bits. That has to be a tie.
fn to_compare(distance: F64) -> F64 { distance.round_to(9) }

// A bearing joins the nearest that's close enough, and then the earliest.
fn add_bearing(edit beyond: List<FarSinger>, slice: Span, degrees: Int) {
  if beyond.find_min_by(far => (far.degrees - degrees).abs()) is some(nearest)
      and (beyond[nearest].degrees - degrees).abs() <= most_degrees_apart {
    beyond[nearest].slices.push(slice)
  } else {
    beyond.push(FarSinger { degrees, slices: [slice] })
  }
}

// A row of the census: a singer's middle sighting, and the slices that it was sighted in.
pub data Tally { middle: Sighting, slices: List<Span> }

pub fn Census.tallies(self) -> List<Tally> {
  // Each sighting's slice is in its singer's row, and a row shows only that singer's sightings.
  claim every sighting in @sightings {
    sighting.singer < result.size and result[sighting.singer].slices.has(sighting.slice)
  }

  claim every singer, tally in result {
    every slice in tally.slices {
      any sighting in @sightings { sighting.singer == singer and sighting.slice == slice }
    }
  }

  claim every singer, tally in result {
    any sighting in @sightings {
      sighting.singer == singer and identical(sighting, tally.middle)
    }
  }

  List.filled_by(@firsts.size, singer => {
    own = @sightings.filter(sighting => sighting.singer == singer)

    // The sort is stable, so ties stay in order of time.
    by_distance = own.sorted_by(sighting => to_compare(sighting.found.position.distance()))
    Tally { middle: by_distance[(own.size - 1) / 2], slices: own.map(each => each.slice) }
  })
}
