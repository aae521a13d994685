// Stretches of a recording, counted in frames from its start.
import ./geometry { SampleRate }

// The frames from `start` up to, but not including, `end`.
pub data Span { start: Size, end: Size } where start <= end

pub fn Span.size(self) -> Size { @end - @start }

pub fn Span.seconds(self, rate: SampleRate) -> F64 { F64(@size()) / F64(rate) }

// Returns the number of frames that's nearest to this time, unless that's negative or above `most`.
pub fn frames_in(seconds: F64, rate: SampleRate, most: Size) -> Size? {
  Size(try (seconds * F64(rate)).round().to_int(0, most))
}
