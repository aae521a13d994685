// Stretches of a recording, counted in frames from its start.
import ./geometry { SampleRate }

// The frames from `start` up to, but not including, `end`.
pub data Span { start: Size, end: Size } where start <= end

pub fn Span.size(self) -> Size { @end - @start }

pub fn Span.seconds(self, rate: SampleRate) -> F64 { F64(@size()) / F64(rate) }

// Returns the number of frames that's nearest to this time, unless that's negative or above `most`.
pub fn frames_in(seconds: F64, rate: SampleRate, most: Size) -> Size? {
  Size(try (seconds * F64(rate)).round().to_int(0, most))
}

// A span that's cut into slices of `size` frames. A shorter remainder joins the last slice, or is
// the only one.
pub data Slices { whole: Span, size: Size } where size > 0

pub fn Slices.count(self) -> Size { max(@whole.size() / @size, 1) }

pub fn Slices.get(self, index: Size) -> Span {
  require index < @count()

  // The slices follow each other from end to end. Only the last is of another size.
  claim result.start == @whole.start + index * @size and result.end <= @whole.end
  claim result.end == if index == @count() - 1 { @whole.end } else { result.start + @size }
  claim min(@size, @whole.size()) <= result.size() < 2 * @size

  start = @whole.start + index * @size
  Span { start, end: if @whole.end - start < 2 * @size { @whole.end } else { start + @size } }
}

// Joins the spans that touch or repeat.
pub fn joined(spans: [Span]) -> List<Span> {
  require every index in 1..spans.size { spans[index - 1].start <= spans[index].start }

  // No time is lost or made up, and there's a gap between each run and the next.
  claim every frame: Int { covers(result, frame) == covers(spans, frame) }
  claim every index in 1..result.size { result[index - 1].end < result[index].start }

  var runs = List<Span>()
  for at, next in spans {
    // The runs cover the spans so far, and only the last run can reach the next span.
    invariant every frame: Int { covers(runs, frame) == covers(spans[..at], frame) }
    invariant runs.is_empty() or at > 0 and runs[runs.size - 1].start <= spans[at - 1].start

    if runs.last() is some(last) and next.start <= last.end {
      runs[runs.size - 1] = Span { start: last.start, end: max(last.end, next.end) }
    } else {
      runs.push(next)
    }
  }

  runs
}

spec fn covers(spans: [Span], frame: Int) -> Bool {
  any span in spans { span.start <= frame < span.end }
}
