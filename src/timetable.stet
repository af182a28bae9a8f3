// Each room's load at each minute of a day, worked out once. The search for merges asks for
// millions of loads, and `coverage.load_at` goes through the whole plan for each.
import ../share/center { RoomId }
import ../share/load { Load }
import ../share/ratios { AgeGroup, Children }
import ../share/spans { minutes_in_day }
import ./coverage
import ./day_plan { Day, place_of }

pub type Timetable { pub readonly day: Day, loads: Map<RoomId, List<Load>> }
  claim every room: RoomId { @loads.has(room) == @day.mentions(room) }
  claim every room, loads in @loads { are_loads_of(@day, room, loads) }

pub fn Timetable.new(day: Day) -> Timetable {
  claim identical(result.day, day)

  var loads = Map<RoomId, List<Load>>()
  for room in day.rooms() { loads[room] = loads_by_minute(day, room) }
  Timetable { day, loads }
}

fn loads_by_minute(day: Day, room: RoomId) -> List<Load> {
  claim are_loads_of(day, room, result)

  runs = coverage.runs(day, room, load => load)
  List.filled_by(minutes_in_day, minute => {
    runs.first_where(run => run.span.covers(minute))?.value else panic("the runs cover the day")
  })
}

spec fn are_loads_of(day: Day, room: RoomId, loads: [Load]) -> Bool {
  loads.size == minutes_in_day
    and every minute, load in loads { load == coverage.load_at(day, [room], minute) }
}

pub fn Timetable.load_at(self, rooms: [RoomId], minute: Int) -> Load {
  require 0 <= minute < minutes_in_day
  claim result == coverage.load_at(@day, rooms, minute)

  var total = Load {}
  for i, room in rooms {
    invariant total == coverage.load_at(@day, rooms[..i], minute)

    if rooms[..i].has(room) {
      proof coverage.rooms_go_in_any_order(@day, rooms[..i], rooms[..i + 1], minute)
      continue
    }

    proof loads_add_up(@day, rooms[..i], room, rooms[..i + 1], minute)
    total = together(total, @room_at(room, minute))
  }

  total
}

fn Timetable.room_at(self, room: RoomId, minute: Int) -> Load {
  require 0 <= minute < minutes_in_day
  claim result == coverage.load_at(@day, [room], minute)

  if @loads.get(room) is some(loads) { return loads[minute] }
  proof coverage.an_unused_room_is_empty(@day, room, minute)
  Load {}
}

fn together(a: Load, b: Load) -> Load {
  Load {
    children: Children {
      infants: a.children.infants + b.children.infants,
      toddlers: a.children.toddlers + b.children.toddlers,
      twos: a.children.twos + b.children.twos,
      preschool: a.children.preschool + b.children.preschool,
      school_age: a.children.school_age + b.children.school_age,
    },
    adults: a.adults + b.adults,
  }
}

// ## Proofs

// Everyone is in just one room, so the loads of different rooms add up.
proof fn loads_add_up(day: Day, before: [RoomId], room: RoomId, after: [RoomId], minute: Int) {
  require not before.has(room)
  require every other: RoomId { after.has(other) == (before.has(other) or other == room) }

  spec a = coverage.load_at(day, before, minute)
  spec b = coverage.load_at(day, [room], minute)
  spec both = coverage.load_at(day, after, minute)
  claim both.adults == a.adults + b.adults
  claim every group: AgeGroup {
    both.children.in_group(group) == a.children.in_group(group) + b.children.in_group(group)
  } by {
    counts_add_up(day, before, room, after, minute, group)
    load_has_its_count(day, before, minute, group)
    load_has_its_count(day, [room], minute, group)
    load_has_its_count(day, after, minute, group)
  }
}

proof fn counts_add_up(
  day: Day,
  before: [RoomId],
  room: RoomId,
  after: [RoomId],
  minute: Int,
  group: AgeGroup,
) {
  require not before.has(room)
  require every other: RoomId { after.has(other) == (before.has(other) or other == room) }
  claim count_in(day, after, minute, group)
    == count_in(day, before, minute, group) + count_in(day, [room], minute, group)
}

proof fn load_has_its_count(day: Day, rooms: [RoomId], minute: Int, group: AgeGroup) {
  claim coverage.load_at(day, rooms, minute).children.in_group(group)
    == count_in(day, rooms, minute, group)
}

spec fn count_in(day: Day, rooms: [RoomId], minute: Int, group: AgeGroup) -> Int {
  opaque

  merges = day.merges_at(minute)
  day.counts
    .filter(count => count.span.covers(minute) and rooms.has(place_of(count.room, merges)))
    .sum(count => count.children.in_group(group))
}
