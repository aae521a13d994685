// The lines below the table, in a map and in a census: which there are, their order and their
// words.
import ./faults { Faults }
import ./geometry { Row }
import ./singers { Singers }

pub type Remark =
  | bearing(degrees: Int)
  | out_of_band
  | muted(index: Size)
  | silent(index: Size)
  | few_microphones

// With fewer than this many working, singers are often missed or misplaced. `Remark.line` spells
// the number out.
const enough_microphones = 10

// Returns what there is to say about one clip or slice. Its bearings go from left to right.
pub fn about(singers: Singers, faults: Faults, row: Row) -> List<Remark> {
  var remarks = singers.bearings().map(degrees => Remark.bearing(degrees))
  if not singers.out_of_band.is_empty() { remarks.push(:out_of_band) }
  for index in faults.muted { remarks.push(:muted(index)) }
  for index in faults.silent { remarks.push(:silent(index)) }
  if row.count - faults.count() < enough_microphones { remarks.push(:few_microphones) }
  remarks
}

// A report sorts its remarks by this.
pub fn Remark.rank(self) -> (Int, Int) {
  match self {
    :bearing(degrees) => (0, degrees)
    :out_of_band => (1, 0)
    :muted(index) => (2, index)
    :silent(index) => (3, index)
    :few_microphones => (4, 0)
  }
}

// A census gives the `times` when the remark held, in seconds. The warning doesn't show them.
pub fn Remark.line(self, times: Str?) -> Text {
  when = if times is some(seconds) { " ({seconds} s)" } else { "" }
  match self {
    :bearing(degrees) => "Something sings beyond the map, on a bearing of {degrees} degrees.{when}"
    :out_of_band => "A sound outside the band was left off the list.{when}"
    :muted(index) =>
      "Microphone {index + 1} was left out, for a loud sound that no singer explains.{when}"
    :silent(index) => "Microphone {index + 1} heard almost nothing.{when}"
    :few_microphones => "With under ten working microphones, singers are often missed or misplaced."
  }
}
