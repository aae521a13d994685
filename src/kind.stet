// Says what a peak's sound is: a singer, a sound outside the band, or the scrap of a cut chirp.
import ./ends { End }
import ./geometry { Point }
import ./pass { Pass }
import ./pitch { Spectrum }
import ./subtraction { without_singers }
import ./survey { Peak, Survey }

pub type Kind =
  | on_map       // a singer whose sound fits the map
  | beyond_map   // a singer that only has a bearing
  | out_of_band  // a sound outside the band, or what it spills into the band
  | cut_at(End)  // a chirp that this end of the clip leaves too little of

// Returns the kind of a peak's sound, or `singer` if nothing rules a singer out. `survey` has to be
// of what the pass hears, or of what's left of it.
pub fn Kind.of_peak(pass: Pass, survey: Survey, peak: Peak, singer: Kind) -> Kind {
  spectrum = survey.spectrum(peak.position, pass.band)
  if spectrum.is_plainly_outside() { return :out_of_band }

  // A cut spreads a song's pitch, so it's judged before the finer signs of another band.
  if ends.cut_end(pass, survey, peak) is some(end) { return :cut_at(end) }

  if has_signs_of_another_band(pass, spectrum, peak.position) { :out_of_band } else { singer }
}

// Until the recording is trimmed, a sound that's partly outside the band is enough to call for
// that. Then what's left of such a sound is mostly at the edge of the band, or is only its clicks.
fn has_signs_of_another_band(pass: Pass, spectrum: Spectrum, place: Point) -> Bool {
  if pass.is_trimmed {
    not spectrum.has_peak() and has_call_to_blame(pass, spectrum, place)
  } else {
    spectrum.is_partly_outside()
      or spectrum.is_spill_from_below() and has_call_to_blame(pass, spectrum, place)
  }
}

// Whether a call outside the band, heard from the same place, could have spilled this sound.
fn has_call_to_blame(pass: Pass, spectrum: Spectrum, place: Point) -> Bool {
  whole = without_singers(pass.original, pass.row, [])
  spectrum.may_be_spill(Survey.new(whole, pass.row, whole.loudness()).spectrum(place, pass.band))
}
