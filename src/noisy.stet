// Finds microphones that have a loud noise of their own, such as a hiss or a knock.
//
// Such a noise can drown the singers. It can also pass for one, since subtracting a singer copies a
// little of each channel into all the others, where it then lines up.
import ./geometry { Point, Row }
import ./leftover
import ./recording { Recording, energy_in }
import ./subtraction { without_singers }

// A false singer explains the noise that it came of, by being far louder in that channel than its
// position says. A real one is within this factor, even if the microphones are uneven.
const greatest_gain = 1.75

// Subtracting a real singer may leave this share of a channel's energy.
const misfit = 0.125

// Returns the indexes of at most `most` microphones that are far noisier than the rest, in order.
// Noise is what the `singers` don't explain, and some of those may be false.
pub fn microphones(heard: Recording, row: Row, singers: [Point], most: Size) -> List<Size> {
  require most < row.count

  var rest = without_singers(heard, row, singers)
  rest.put_back_louder_than(greatest_gain)
  noises = rest.channels().map(channel => leftover.loudness([channel]).energy)
  standing_out(noises, most)
    .filter(index => noises[index] > misfit * energy_in(heard.channels[index]))
}

// In the default row, a noise starts to pass for a singer at about three times this.
const noisiest = 8.0

// A noise has to stand out from all but `most` of the others. It also has to stand out from a
// neighbor's, since a sound from the meadow fades gradually along the row.
fn standing_out(noises: [F64], most: Size) -> List<Size> {
  require most < noises.size

  usual = noises.sorted()[noises.size - 1 - most]
  var found = List<Size>()
  for index, noise in noises {
    beside = min(noises.get(index - 1) else noise, noises.get(index + 1) else noise)
    if noise > noisiest * max(usual, beside) { found.push(index) }
  }

  found
}
