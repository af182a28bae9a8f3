// Entering a center and its plans through the server. A day is Monday unless a date is given.
import calls { Edit, Seen }
import time
import server/scenarios { TestClient }
import ../../share/center { Adult, AdultId, Room, RoomId, ShiftId }
import ../../share/ratios { Children }
import ../../share/spans { span, Span, time_at }
import ../adults
import ../day_plan { Day, HeadCount, Shift }
import ../days { DayView }
import ../head_counts { CountRow, CountSheet, sheet_of }
import ../lending { LoanDetails }
import ../main { monday }
import ../rooms
import ../sample
import ../shifts { details_of, ListedShift, ShiftDetails }
import ./accounts { coordinator, director }
import ./plans { count_of }
import ./reading { adult_called, day_of, room_called, sheet_for }

pub fn add_room(name: Str, capacity: Int) -> RoomId {
  director().send(Server.rooms.add(Room { name, capacity }))
}

pub fn hire(name: Str) -> AdultId { director().send(Server.adults.add(Adult { name })) }

pub fn row(from: Int, to: Int, children: Children) -> CountRow {
  counts: List<HeadCount> = [count_of(RoomId(0), span(from, to), children)]
  sheet_of(Day { counts }, RoomId(0)).rows[0]
}

// Replaces whatever head counts the room has.
pub fn set_counts(
  planner: TestClient,
  room: RoomId,
  rows: List<CountRow>,
  date: time.Date = monday,
) {
  was = sheet_for(planner, room, date)
  _ = planner.send(Server.head_counts.set(date, room, Edit.of(was, CountSheet { rows })))
}

pub fn working(adult: AdultId, room: RoomId, hours: Span, breaks: List<Span> = []) -> ShiftDetails {
  details_of(Shift { id: ShiftId(0), adult, room, span: hours, breaks })
}

pub fn add_shift(
  planner: TestClient,
  details: ShiftDetails,
  date: time.Date = monday,
) -> ignorable ShiftId {
  planner.send(Server.shifts.add(date, details))
}

// What the dialog for a handover would list.
pub fn listed(day: DayView, adult: AdultId) -> Seen<List<ListedShift>> {
  own = day.shifts.filter(shift => shift.details.adult == adult)
  Seen.of(own.map(shift => ListedShift {
    details: shift.details,
    loans: shift.loans.map(lent => lent.loan),
  }))
}

pub fn loan_of(adult: AdultId, room: RoomId, hours: Span) -> LoanDetails {
  LoanDetails { adult, room, from: time_at(hours.from), to: time_at(hours.to) }
}

// Returns why it's refused, or "saved".
pub fn lend(planner: TestClient, adult: Str, room: Str, hours: Span) -> ignorable Text {
  day = day_of(planner)
  details = loan_of(adult_called(day, adult), room_called(day, room), hours)
  planner.send(Server.lending.add(monday, details)) catch e { return e.message }
  "saved"
}

// ## Whole centers

// Returns a coordinator.
pub fn load_sample() -> TestClient {
  director().send(Server.sample.load(monday))
  coordinator("cora")
}

// Acorns is an adult short during Maya's lunch, when Birches has the places and the adults to take
// it in. Cedars is overfull and two short in the morning, and nothing would cover that.
pub fn plan_a_short_day(cora: TestClient) -> (RoomId, RoomId, RoomId) {
  (acorns, birches, cedars) =
    (add_room("Acorns", 6), add_room("Birches", 10), add_room("Cedars", 8))
  set_counts(cora, acorns, [row(800, 1600, Children { toddlers: 3 })])
  set_counts(cora, birches, [
    row(800, 1215, Children { twos: 5 }),
    row(1215, 1600, Children { twos: 7 }),
  ])
  set_counts(cora, cedars, [row(900, 1000, Children { preschool: 11 })])
  add_shift(cora, working(hire("Maya"), acorns, span(800, 1600), breaks: [span(1200, 1245)]))
  add_shift(cora, working(hire("Tom"), birches, span(800, 1600)))
  add_shift(cora, working(hire("Ines"), birches, span(1000, 1600)))
  (acorns, birches, cedars)
}
