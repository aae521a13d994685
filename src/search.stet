// Searches one clip for singers, for a map or for a slice of a census.
//
// The clip is filtered, and then searched in passes:
// 1. The first pass maps the clip, picks its singers, and looks for noisy microphones.
// 2. If it meets a sound outside the band, but no noisy microphone, a second pass does the same on
//    a copy that has such sounds trimmed away.
// 3. If either finds noisy microphones, they're muted, and the search goes back to 1.
import ./faults { Faults }
import ./filter { Band }
import ./geometry { Grid, Row }
import ./noisy
import ./pass { Pass }
import ./pitch
import ./recording { Recording }
import ./singers { Singers }
import ./steering { EnergyMap, Listener }

// Where and what to listen for.
pub data Setup { row: Row, band: Band, grid: Grid }

// The listener's copy of the clip is freed here, before any singers are fitted.
pub fn Setup.map(self, heard: Recording) -> EnergyMap { Listener.new(heard, @row).map(@grid) }

// The map is without the muted microphones, but still shows any sound outside the band.
pub data Findings { map: EnergyMap, found: Singers, faults: Faults }

// `make_map` has to give what `setup.map` does. It lets `--check` check each map on the way.
pub fn run(take clip: Recording, setup: Setup, make_map: fn(Recording) -> EnergyMap) -> Findings {
  var heard = setup.band.apply(clip), muted = List<Size>()
  loop {
    // A quarter of the row is muted at most.
    most = setup.row.count / 4 - muted.size

    first = Pass.new(heard, setup.row, setup.band)
    map = make_map(heard)
    var found = singers.find(first, map)
    var culprits = noisy.to_mute(first, found, most)

    if culprits.is_empty() and not found.out_of_band.is_empty() {
      trimmed = pitch.trim(heard, setup.band)
      second = first.on_trimmed(trimmed)
      again = singers.find(second, make_map(trimmed))
      culprits = noisy.to_mute(second, again, most)
      found = Singers { ..again, out_of_band: found.out_of_band + again.out_of_band }
    }

    if culprits.is_empty() {
      return Findings { map, found, faults: Faults.new(heard, muted) }
    }

    for index in culprits { heard.mute(index) }
    muted.extend(culprits)
  }
}
