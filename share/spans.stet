// Times of day, as the center's clock shows them.
import time

pub const minutes_in_day = 24 * 60

// Counted from midnight.
pub type Minute = Int where 0 <= it <= minutes_in_day

// This includes its first minute and not its last, so one span can begin as another ends.
pub data Span { from: Minute, to: Minute } where from < to

pub fn Span.minutes(self) -> Int { @to - @from }
pub fn Span.covers(self, minute: Int) -> Bool { @from <= minute < @to }
pub fn Span.contains(self, other: Span) -> Bool { @from <= other.from and other.to <= @to }
pub fn Span.overlaps(self, other: Span) -> Bool { @from < other.to and other.from < @to }

// Most claims about the day use these two, so they'd share a slip in either.
pub proof fn a_span_is_its_minutes(span: Span, other: Span, minute: Int) {
  claim span.covers(minute) == any own in span.from..span.to { own == minute }
  claim span.overlaps(other) == any own in span.from..span.to { other.covers(own) }
}

// A shortage is found over the whole day, but nothing in a plan may run past 11:59 pm.
pub fn Span.ends_before_midnight(self) -> Bool { @to < minutes_in_day }

// No other span has this number.
pub fn Span.id(self) -> Int { @from * minutes_in_day + @to }

pub fn Span.shared_with(self, other: Span) -> Span? {
  if not @overlaps(other) { return none }
  Span { from: max(@from, other.from), to: min(@to, other.to) }
}

// Returns when it next starts or ends, or else the day's end.
pub fn Span.next_edge(self, after: Minute) -> Minute {
  if @from > after { @from } else if @to > after { @to } else { minutes_in_day }
}

// Seconds are dropped.
pub fn minute_of(clock: time.TimeOfDay) -> Minute { clock.hour * 60 + clock.minute }

pub fn time_at(minute: Minute) -> time.TimeOfDay {
  time.TimeOfDay.from_ms_since_midnight(minute % minutes_in_day * 60_000)
}

// Gives "9 am" or "9:30 am".
pub fn clock_text(minute: Minute) -> Text { "{digits(minute)} {half_of_day(minute)}" }

// Gives "9–11:30 am" or "9 am–1 pm".
pub fn Span.text(self) -> Text {
  is_in_one_half = @from / 720 == @to / 720
  start = if is_in_one_half { digits(@from) } else { clock_text(@from) }
  "{start}–{clock_text(@to)}"
}

// Gives "45 min", "2 h" or "2 h 15 min".
pub fn length_text(minutes: Int) -> Text {
  (hours, rest) = (minutes / 60, minutes % 60)
  if hours == 0 { return "{rest} min" }
  if rest == 0 { "{hours} h" } else { "{hours} h {rest} min" }
}

fn digits(minute: Minute) -> Text {
  hour = (minute / 60 + 11) % 12 + 1
  if minute % 60 == 0 { "{hour}" } else { "{hour}:{(minute % 60).zero_pad(2)}" }
}

fn half_of_day(minute: Minute) -> Str {
  if 720 <= minute < minutes_in_day { "pm" } else { "am" }
}
