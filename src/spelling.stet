// Names and dates as people write them.
import time
import unicode

// Whether two people who typed these meant the same name, whatever their capitals and spaces.
pub fn is_same_name(a: Str, b: Str) -> Bool { key_of(a) == key_of(b) }

fn key_of(name: Str) -> Text { unicode.name_key(name).replace(" ", "") }

expect is_same_name("Maya Lund", " maya  LUND ")
expect not is_same_name("Maya Lund", "Maya Lind")

pub fn date_text(date: time.Date) -> Text {
  "{time.month_names[date.month - 1]} {date.day}, {date.year}"
}
