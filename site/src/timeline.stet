// The pieces that lay things out along the hours of a day.
import time
import ../../share/spans { clock_text, Span }
import ./now

// Returns whole hours, from 7 to 6 or as much more as it takes to show every span.
pub fn hours_around(shown: [Span]) -> Span {
  var from = 7 * 60, to = 18 * 60
  for span in shown { (from, to) = (min(from, span.from), max(to, span.to)) }
  Span { from: from / 60 * 60, to: to.ceil_div(60) * 60 }
}

pub fn percent(part: Int, whole: Int) -> F64 { F64(part) * 100.0 / F64(whole) }

pub view Axis(hours: Span) {
  live step = if hours.minutes() > 14 * 60 { 120 } else { 60 }

  <div class="axis" aria-hidden="true">
    for minute in hours.from..hours.to by @step {
      <span style.inset-inline-start="{percent(minute - hours.from, hours.minutes())}%">
        {clock_text(minute)}
      </span>
    }
  </div>
}

// Has a line at each hour, and one at the present if it's today.
pub view Track(hours: Span, date: time.Date, children: view()) {
  <div class="track" style.background-size="{percent(60, hours.minutes())}% 100%">
    if date == now.today and hours.covers(now.minute) {
      <div
        class="now"
        style.inset-inline-start="{percent(now.minute - hours.from, hours.minutes())}%"
      ></div>
    }
    children()
  </div>
}

// Takes up the part of its parent's width that `span` is of `within`.
pub view Block(span: Span, within: Span, children: view(), ...div) {
  <div
    class="block"
    style.inset-inline-start="{percent(span.from - within.from, within.minutes())}%"
    style.width="{percent(span.minutes(), within.minutes())}%"
    ...
  >
    children()
  </div>
}
