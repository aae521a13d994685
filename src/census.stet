// Works out who sang when, from the singers that were found in each slice of a recording.
import ./singers { Found, Singers }
import ./span { Span }

// An entry in one slice's table. `singer` is the index of its row in the census.
pub data Sighting { slice: Span, singer: Size, found: Found }

// `firsts` has each singer's first sighting, which the later ones are compared with.
pub type Census { pub readonly sightings: List<Sighting> = [], firsts: List<Found> = [] }

pub fn Census.new() -> Census { Census {} }

// Slices have to be added in order.
pub fn Census.add(edit self, slice: Span, singers: Singers) {
  var taken = List<Size>()
  for found in singers.listed {
    singer = best_fit(@firsts, taken, found) else @firsts.size
    if singer == @firsts.size { @firsts.push(found) }
    taken.push(singer)
    @sightings.push(Sighting { slice, singer, found })
  }
}

// Of the singers that fit and aren't `taken`, returns the nearest, and then the earliest.
fn best_fit(firsts: [Found], taken: [Size], found: Found) -> Size? {
  List
    .filled_by(firsts.size, singer => Size(singer))
    .filter(singer => not taken.has(singer) and fits(firsts[singer], found))
    .min_by(singer => to_compare(firsts[singer].position.distance_to(found.position)))
}

const most_degrees_apart = 2.0

fn fits(first: Found, found: Found) -> Bool {
  (first.position.bearing() - found.position.bearing()).abs() <= most_degrees_apart
    and first.spread.overlaps(found.spread)
}

// Places lie on a grid, so distances are often equal but for their last bits. That has to be a tie.
fn to_compare(distance: F64) -> F64 { distance.round_to(9) }

// A row of the census: a singer's middle sighting, and the slices that it was sighted in.
pub data Tally { middle: Found, slices: List<Span> }

pub fn Census.tallies(self) -> List<Tally> {
  List.filled_by(@firsts.size, singer => {
    own = @sightings.filter(sighting => sighting.singer == singer)

    // The sort is stable, so ties stay in order of time.
    by_distance = own.sorted_by(sighting => to_compare(sighting.found.position.distance()))
    Tally { middle: by_distance[(own.size - 1) / 2].found, slices: own.map(each => each.slice) }
  })
}
