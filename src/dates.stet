// Runs of days, and dates as people write them.
import time

// There are fewer than `count` only where the calendar ends.
pub fn days_from(first: time.Date, count: Size) -> List<time.Date> {
  List.filled_by(count, offset => first.plus_days(offset)).filter_map(date => date)
}

pub fn date_text(date: time.Date) -> Text {
  "{time.month_names[date.month - 1]} {date.day}, {date.year}"
}
