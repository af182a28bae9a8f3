// A made-up center with a week of plans, for a director who wants to look around first.
import calls
import time
import server/backend { Tx, User }
import ../share/center { Adult, AdultId, Room, RoomId, ShiftId }
import ../share/ratios { Children }
import ../share/spans { Span }
import ./dates { days_from }
import ./day_plan { Day, HeadCount, Shift }
import ./state { permit, State }

table SampleRoom | title: Str  | capacity: Int {
  ducklings      | "Ducklings" | 10
  sprouts        | "Sprouts"   | 14
  acorns         | "Acorns"    | 18
  maples         | "Maples"    | 24
  explorers      | "Explorers" | 30
}

// Times are written as on a 24-hour clock, so 1330 is half past one.
type Hours = (Int, Int)

const head_counts: List<(SampleRoom, Hours, Children)> = [
  (:ducklings, (700, 830), Children { infants: 3 }),
  (:ducklings, (830, 1630), Children { infants: 8 }),
  (:ducklings, (1630, 1800), Children { infants: 3 }),
  (:sprouts, (730, 830), Children { toddlers: 4 }),
  (:sprouts, (830, 1600), Children { toddlers: 10 }),
  (:sprouts, (1600, 1730), Children { toddlers: 4 }),
  (:acorns, (800, 900), Children { twos: 6 }),
  (:acorns, (900, 1630), Children { twos: 9, preschool: 3 }),
  (:acorns, (1630, 1800), Children { twos: 5 }),
  (:maples, (730, 900), Children { preschool: 8 }),
  (:maples, (900, 1300), Children { preschool: 19 }),
  (:maples, (1300, 1600), Children { preschool: 14 }),
  (:maples, (1600, 1800), Children { preschool: 9 }),
  (:explorers, (700, 830), Children { school_age: 10 }),
  (:explorers, (1500, 1800), Children { school_age: 15 }),
]

// Each has an adult, a room, the hours and any break.
const shifts: List<(Text, SampleRoom, Hours, Hours?)> = [
  ("Maya Lund", :ducklings, (700, 1530), (1130, 1200)),
  ("Priya Nair", :ducklings, (830, 1800), (1300, 1330)),
  ("Tom Reed", :sprouts, (730, 1600), (1200, 1230)),
  ("Ines Costa", :sprouts, (830, 1700), (1230, 1300)),
  ("Noor Haddad", :acorns, (800, 1730), (1330, 1400)),
  ("Sam Okafor", :acorns, (900, 1800), (1400, 1430)),
  ("Grace Kim", :maples, (730, 1600), (1230, 1300)),
  ("Leo Marsh", :maples, (900, 1800), (1400, 1445)),
  ("Hana Sato", :explorers, (700, 900), none),
  ("Hana Sato", :explorers, (1530, 1800), none),
  ("Ben Alvarez", :explorers, (1330, 1800), none),
  ("Flo Bennett", :ducklings, (1130, 1200), none),
  ("Flo Bennett", :sprouts, (1200, 1300), none),
  ("Flo Bennett", :ducklings, (1300, 1330), none),
  ("Flo Bennett", :acorns, (1330, 1430), none),
  ("Flo Bennett", :ducklings, (1530, 1630), none),
  ("Omar Diaz", :maples, (1230, 1500), none),
  ("Omar Diaz", :explorers, (1500, 1530), none),
  ("Omar Diaz", :sprouts, (1600, 1730), none),
]

// Who is away, for each day in turn. With everyone there, no room is short.
const absences: List<List<Text>> = [
  ["Omar Diaz"],
  [],
  ["Flo Bennett"],
  [],
  ["Omar Diaz", "Hana Sato"],
]

// Plans `first_day` and the four weekdays that follow it.
export mutation load(user: User, edit db: State, edit tx: Tx, first_day: time.Date) {
  permit(tx, :direct)
  if not db.all_rooms(user).is_empty() or not db.all_adults(user).is_empty() {
    fail calls.invalid("The sample can only be loaded into a center with no rooms or staff.")
  }

  rooms = add_rooms(edit db)
  adults = add_adults(edit db)
  week = days_from(first_day, 7)
  dates = week.filter(date => date == first_day or time.days_between(date.monday(), date) < 5)
  for i, away in absences {
    date = dates.get(i) else return
    _ = db.day_to_add_to(tx, date)  // This refuses a day that's too far ahead.
    plan = sample_day(edit db, rooms, adults, away)
    db.put_day(tx, date, plan)
  }
}

fn add_rooms(edit db: State) -> List<RoomId> {
  var ids = List<RoomId>()
  for room in SampleRoom.all {
    id = RoomId(db.new_id())
    db.put_room(id, Room { name: room.title, capacity: room.capacity })
    ids.push(id)
  }

  ids
}

fn add_adults(edit db: State) -> Map<Text, AdultId> {
  var ids = Map<Text, AdultId>()
  for name in Set.of(shifts.map(shift => copy shift.0)) {
    id = AdultId(db.new_id())
    db.put_adult(id, Adult { name })
    ids[name] = id
  }

  ids
}

fn sample_day(edit db: State, rooms: [RoomId], adults: Map<Text, AdultId>, away: [Text]) -> Day {
  claim result.is_sound()

  var plan = Day {
    counts: head_counts.map(((room, hours, children)) => HeadCount {
      room: rooms[Int(room)],
      span: span_of(hours),
      children,
    }),
  }

  if not plan.has_periods_apart() { panic("the sample's periods don't overlap") }
  for (name, room, hours, pause) in shifts {
    if away.has(name) { continue }
    adult = adults.get(name) else panic("everyone with a shift has been added")
    breaks: List<Span> = if pause is some(rest) { [span_of(rest)] } else { [] }
    shift = Shift {
      id: ShiftId(db.new_id()),
      adult,
      room: rooms[Int(room)],
      span: span_of(hours),
      breaks,
    }

    plan.put_shift(shift) catch _ { panic("the sample's shifts don't clash") }
  }

  plan
}

fn span_of(hours: Hours) -> Span {
  (from, to) = hours
  Span { from: from / 100 * 60 + from % 100, to: to / 100 * 60 + to % 100 }
}
