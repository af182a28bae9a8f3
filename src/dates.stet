// Runs of days.
import time

// There are fewer than `count` only where the calendar ends.
pub fn days_from(first: time.Date, count: Size) -> List<time.Date> {
  List.filled_by(count, offset => first.plus_days(offset)).filter_map(date => date)
}
