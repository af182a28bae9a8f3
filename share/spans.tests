// Gives the span between two times that are written as on a 24-hour clock, such as 930 and 1415.
pub fn span(from: Int, to: Int) -> Span { Span { from: minute_at(from), to: minute_at(to) } }

pub fn minute_at(clock: Int) -> Minute { clock / 100 * 60 + clock % 100 }

test "times read as they would be said" {
  expect span(900, 1130).text() == "9–11:30 am"
  expect span(1105, 1200).text() == "11:05 am–12 pm"
  expect span(1215, 1300).text() == "12:15–1 pm"
  expect span(0, 2400).text() == "12 am–12 am"
  expect [45, 120, 135].map(length_text) == ["45 min", "2 h", "2 h 15 min"]
}

test "two spans overlap just if they share a minute" (a: Span, b: Span) {
  expect a.overlaps(b) == (a.covers(b.from) or b.covers(a.from))
}
