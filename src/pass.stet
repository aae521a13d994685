// What one pass of the search listens to.
import ./filter { Band }
import ./geometry { Row }
import ./recording { Recording }

pub type Pass {
  pub readonly row: Row,
  pub readonly band: Band,
  pub readonly original: read Recording,  // the whole clip, filtered to the band
  pub readonly heard: read Recording,     // the same, unless it's been trimmed or shortened
  pub readonly is_trimmed: Bool = false,  // whether sounds outside the band are gone from `heard`
}

// `heard` has to be filtered to `band`.
pub fn Pass.new(heard: Recording, row: Row, band: Band) -> Pass {
  from heard

  Pass { row, band, original: heard, heard }
}

// `trimmed` has to be what `pitch.trim` makes of the original.
pub fn Pass.on_trimmed(self, trimmed: Recording) -> Pass {
  from self, trimmed

  Pass { ..self, heard: trimmed, is_trimmed: true }
}

// `part` has to be a stretch of what this pass hears.
pub fn Pass.on_part(self, part: Recording) -> Pass {
  from self, part

  Pass { ..self, heard: part }
}
