fn spans(ends: [(Int, Int)]) -> List<Span> { ends.map(((start, end)) => Span { start, end }) }

fn cut(start: Size, end: Size, size: Size) -> List<Span> {
  slices = Slices { whole: Span { start, end }, size }
  List.filled_by(slices.count(), index => slices.get(index))
}

test "a shorter remainder joins the last slice, or is the only one" {
  expect cut(5, 35, 10) == spans([(5, 15), (15, 25), (25, 35)])
  expect cut(5, 34, 10) == spans([(5, 15), (15, 34)])
  expect cut(5, 26, 10) == spans([(5, 15), (15, 26)])
  expect cut(5, 9, 10) == spans([(5, 9)])
}

test "slices that touch or repeat are joined, and those a frame apart aren't" {
  expect joined(spans([(0, 2), (2, 4), (2, 4), (5, 7), (9, 11), (11, 14)]))
    == spans([(0, 4), (5, 7), (9, 14)])
  expect joined([]) == []
}

test "the slices of a span join up into it again" (start: u8, frames: u8, size: u8) {
  end = Int(start) + frames
  expect joined(cut(start, end, Int(size) + 1)) == [Span { start, end }]
}
