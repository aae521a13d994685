// Finds microphones that have a loud noise of their own, such as a hiss or a knock.
//
// Such a noise can drown the singers. It can also pass for one, since subtracting a singer copies a
// little of each channel into all the others, where it then lines up.
import ./ends { Ends }
import ./faults
import ./geometry { Point }
import ./leftover { Channel }
import ./pass { Pass }
import ./recording { Recording, energy_in }
import ./singers { Singers }
import ./subtraction { without_singers }

// A false singer explains the noise that it came of, by being far louder in that channel than its
// position says. A real one is within this factor, even if the microphones are uneven.
const greatest_gain = 1.75

// Subtracting a real singer may leave this share of a channel's energy.
const misfit = 0.125

// Returns the indexes of at most `most` microphones that are far noisier than the rest, in order.
// `found` has to be what this pass found.
pub fn to_mute(pass: Pass, found: Singers, most: Size) -> List<Size> {
  culprits = noisy_in_both_fits(pass, found, most)
  if not culprits.is_empty() { return culprits }

  // A cut chirp isn't subtracted, and may hide a noisy microphone. So this also tries without it.
  part = found.shortened else return []
  shorter = pass.heard.part(part)

  // With no noise at all, what's left may be only the filter's last ringing.
  if shorter.energy() < 1e-3 * pass.heard.energy() { return [] }
  noisy_in_both_fits(pass.on_part(shorter), found, most)
}

// A sound outside the band is often misplaced, and then fits some good microphones badly. So a
// noisy one has to stand out both in a fit that subtracts that sound, and in one that doesn't.
fn noisy_in_both_fits(pass: Pass, found: Singers, most: Size) -> List<Size> {
  in_band = found.listed.map(singer => singer.position) + found.beyond
  suspects = noisy_in_one_fit(pass, copy in_band + found.out_of_band, most)
  if suspects.is_empty() or found.out_of_band.is_empty() { return suspects }
  noisy_in_one_fit(pass, in_band, most).filter(index => suspects.has(index))
}

// Noise is what these `singers` don't explain, and some of them may be false.
fn noisy_in_one_fit(pass: Pass, singers: [Point], most: Size) -> List<Size> {
  require most < pass.row.count

  Pass { heard, row, .. } = pass
  clip_ends = Ends.new(pass)
  var rest = without_singers(heard, row, singers)
  rest.put_back_louder_than(greatest_gain)
  channels = rest.channels()
  noises = channels.map(channel => leftover.loudness([channel]).energy)
  standing_out(noises, most).filter(index => {
    noises[index] > misfit * energy_in(heard.channels[index])
      and (reaches_middle(channels[index], noises[index], clip_ends)
        or is_knock(heard, index, noises[index], clip_ends))
  })
}

// A chirp that's cut by the clip's end is heard by only some microphones, and is hard to subtract.
// But it leaves the middle of the clip far quieter than the whole.
fn reaches_middle(channel: Channel, noise: F64, ends: Ends) -> Bool {
  var samples = List.filled(ends.middle.size(), F32(0))
  channel.read(ends.middle.start, edit samples)
  2.0 * energy_in(samples) * F64(ends.frames) > noise * F64(samples.size)
}

// Whether a microphone's noise is a sound at an end of the clip that its neighbors lack. They would
// have heard a chirp too, but for the part that was still on its way between them, or was faded.
fn is_knock(heard: Recording, index: Size, noise: F64, ends: Ends) -> Bool {
  silent = faults.silent_in(heard)
  neighbors = [index - 1, index + 1].filter(
    other => 0 <= other < heard.channels.size and not silent.has(other)
  )
  on_its_way = ends.crossing.ceil_div(heard.channels.size - 1) + ends.brink
  unsure = on_its_way + ends.faded
  ends.both().any(end => {
    (start, stop) = (max(end.start, unsure), min(end.end, ends.frames - unsure))
    if start >= stop { return false }
    own = energy_in(heard.channels[index][start..stop])
    own > misfit * noise and neighbors.any(other => {
      own > noisiest * energy_in(heard.channels[other][start - on_its_way..stop + on_its_way])
    })
  })
}

// In the default row, a noise starts to pass for a singer at about three times this.
const noisiest = 8.0

// A noise has to stand out from all but `most` of the others. It also has to stand out from a
// neighbor's, since a sound from the meadow fades gradually along the row.
fn standing_out(noises: [F64], most: Size) -> List<Size> {
  require most < noises.size

  usual = noises.sorted()[noises.size - 1 - most]
  var found = List<Size>()
  for index, noise in noises {
    beside = min(noises.get(index - 1) else noise, noises.get(index + 1) else noise)
    if noise > noisiest * max(usual, beside) { found.push(index) }
  }

  found
}
