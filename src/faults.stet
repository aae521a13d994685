// Says which microphones weren't working in a clip.
import parallel
import ./recording { Recording, energy_in }

// The indexes of those that were left out for their noise, and of those that heard almost nothing.
// Each list is in order.
pub data Faults { muted: List<Size> = [], silent: List<Size> = [] }

// `heard` has to be filtered, with these channels muted. They're then louder than no other.
pub fn Faults.new(heard: Recording, muted: [Size]) -> Faults {
  Faults { muted: muted.sorted(), silent: silent_in(heard).filter(index => not muted.has(index)) }
}

pub fn Faults.count(self) -> Size { @muted.size + @silent.size }

// Returns the channels that have under a thousandth of the energy of three others.
pub fn silent_in(heard: Recording) -> List<Size> {
  energies = parallel.map(heard.channels, channel => energy_in(channel))
  List
    .filled_by(energies.size, index => Size(index))
    .filter(index => energies.count(other => other > 1000.0 * energies[index]) >= 3)
}
