// Reading a day back, from the server or from the page.
import test_tabs { BoundingBox, BrowserTab, css }
import time
import server/scenarios { TestClient }
import ../../share/center { AdultId, RoomId }
import ../../share/spans { span, Span }
import ../days { DayView, ShiftView }
import ../head_counts { CountSheet }
import ../main { monday }
import ../shifts { ShiftDetails }

pub fn day_of(reader: TestClient, date: time.Date = monday) -> DayView {
  reader.send(Server.days.get(date))
}

pub fn room_called(day: DayView, name: Str) -> RoomId {
  day.rooms.first_where(room => room.name == name)?.id else panic("there's no such room")
}

pub fn adult_called(day: DayView, name: Str) -> AdultId {
  day.adults.first_where(adult => adult.name.starts_with(name))?.id
    else panic("nobody has that name")
}

pub fn first_shift_of(day: DayView, name: Str) -> ShiftView {
  adult = adult_called(day, name)
  day.shifts.first_where(shift => shift.details.adult == adult) else panic("they have no shift")
}

pub fn shortages_of(day: DayView) -> List<Text> {
  day.shortages.map(it => "{it.room_name} {it.span.text()}: {it.missing}")
}

pub fn saved_shifts(reader: TestClient, date: time.Date = monday) -> List<ShiftDetails> {
  day_of(reader, date: date).shifts.map(shift => copy shift.details)
}

pub fn sheet_for(reader: TestClient, room: RoomId, date: time.Date = monday) -> CountSheet {
  shown = day_of(reader, date: date).rooms.first_where(it => it.id == room)
  shown?.sheet else CountSheet { rows: [] }
}

// ## From the page

pub const caution = "Suggestions only, not in the plan. Two may not work together."

// Returns the times that these elements are drawn across, by measuring them against the axis.
pub fn drawn_spans(
  tab: BrowserTab,
  selector: Str,
  hours: Span = span(700, 1800),
  ruler: Str = ".axis",
) -> List<Text> {
  axis = tab.bounding_box(css(ruler))
  tab.bounding_boxes(css(selector)).map(box => {
    Span {
      from: minute_under(box.x, axis, hours),
      to: minute_under(box.x + box.width, axis, hours),
    }.text()
  })
}

pub fn minute_under(x: F64, axis: BoundingBox, hours: Span) -> Int {
  hours.from + ((x - axis.x) / axis.width * F64(hours.minutes())).round().to_int_clamped(0, 1440)
}
