// How each room's day goes: who is in it at each minute, and when it's short of adults or overfull.
import ../share/center { AdultId, Capacity, RoomId }
import ../share/load { Load }
import ../share/ratios { AgeGroup, Children, Ratios }
import ../share/spans { Minute, minutes_in_day, Span }
import ./day_plan { are_merges_apart, Day, Merge, place_of, Shift }

// Returns everyone who is in any of these rooms at that minute.
pub fn load_at(day: Day, rooms: [RoomId], minute: Int) -> Load {
  claim if are_merges_apart(day.merges) {
    result.adults == day.shifts.count(shift => is_on_duty(day, shift, rooms, minute))
      and result.children.infants == children_in(day, rooms, minute, :infants)
      and result.children.toddlers == children_in(day, rooms, minute, :toddlers)
      and result.children.twos == children_in(day, rooms, minute, :twos)
      and result.children.preschool == children_in(day, rooms, minute, :preschool)
      and result.children.school_age == children_in(day, rooms, minute, :school_age)
  }

  claim never panics

  merges = day.merges_at(minute)
  prove if are_merges_apart(day.merges) {
    every home: RoomId {
      rooms.has(place_of(home, merges)) == is_among(day, home, rooms, minute)
    }
  }

  // A shift's loans don't overlap, so the first that covers a minute is the only one.
  prove if are_merges_apart(day.merges) {
    every shift in day.shifts {
      is_on_duty(day, shift, rooms, minute)
        == (shift.is_watching(minute) and rooms.has(place_of(shift.room_at(minute), merges)))
    }
  }

  counts = day.counts.filter(
    count => count.span.covers(minute) and rooms.has(place_of(count.room, merges))
  )
  Load {
    children: Children {
      infants: counts.sum(count => count.children.infants),
      toddlers: counts.sum(count => count.children.toddlers),
      twos: counts.sum(count => count.children.twos),
      preschool: counts.sum(count => count.children.preschool),
      school_age: counts.sum(count => count.children.school_age),
    },
    adults: day.shifts.count(
      shift => shift.is_watching(minute) and rooms.has(place_of(shift.room_at(minute), merges))
    ),
  }
}

// These say whom `load_at` counts, and use none of the code that it does.
spec fn is_on_duty(day: Day, shift: Shift, rooms: [RoomId], minute: Int) -> Bool {
  shift.span.from <= minute < shift.span.to
    and (every pause in shift.breaks { minute < pause.from or pause.to <= minute })
    and if shift.is_at_home(minute) {
      is_among(day, shift.room, rooms, minute)
    } else {
      any loan in shift.loans {
        loan.span.from <= minute < loan.span.to and is_among(day, loan.room, rooms, minute)
      }
    }
}

spec fn children_in(day: Day, rooms: [RoomId], minute: Int, group: AgeGroup) -> Int {
  day.counts
    .filter(
      count => count.span.from <= minute < count.span.to
        and is_among(day, count.room, rooms, minute)
    )
    .sum(count => count.children.in_group(group))
}

// Those whom the plan puts in `home` are there, unless a merge has moved them to its host.
spec fn is_among(day: Day, home: RoomId, rooms: [RoomId], minute: Int) -> Bool {
  if not day.has_moved(home, minute) { return rooms.has(home) }
  any merge in day.merges {
    merge.span.from <= minute < merge.span.to and merge.guests.has(home) and rooms.has(merge.host)
  }
}

// An adult who is on a break isn't counted in any room, under this shift or another.
pub proof fn a_break_is_never_cover(
  day: Day,
  resting: Shift,
  pause: Span,
  rooms: [RoomId],
  minute: Int,
) {
  require day.shifts.has(resting) and resting.breaks.has(pause) and pause.from <= minute < pause.to
  claim load_at(day, rooms, minute).adults <= day.shifts.count(
    shift => shift.adult != resting.adult and shift.span.from <= minute < shift.span.to
  )
}

// Whatever is lent and merged, one adult is never the cover for two rooms.
pub proof fn nobody_covers_two_rooms(
  day: Day,
  a: Shift,
  b: Shift,
  here: RoomId,
  there: RoomId,
  minute: Int,
) {
  require are_merges_apart(day.merges)
    and day.shifts.has(a)
    and day.shifts.has(b)
    and a.adult == b.adult
  claim if is_on_duty(day, a, [here], minute) and is_on_duty(day, b, [there], minute) {
    a == b and here == there
  }
}

// Whatever is lent and merged, an adult is counted in exactly one room at each minute that they
// work, and in none at any other.
pub proof fn an_adult_counts_in_one_room(day: Day, shift: Shift, room: RoomId, minute: Int) {
  require are_merges_apart(day.merges)

  spec is_working = shift.span.from <= minute < shift.span.to
    and every pause in shift.breaks { minute < pause.from or pause.to <= minute }
  spec place = place_of(shift.room_at(minute), day.merges_at(minute))
  claim is_on_duty(day, shift, [room], minute) == (is_working and room == place)
}

pub proof fn a_handover_changes_no_room(
  before: Day,
  after: Day,
  adult: AdultId,
  substitute: AdultId,
  room: RoomId,
  minute: Int,
) {
  require after.is_handover_of(before, adult, substitute)
  claim load_at(after, [room], minute) == load_at(before, [room], minute)
}

// So a room that has closed can be left off a day that doesn't mention it.
pub proof fn an_unused_room_is_empty(day: Day, room: RoomId, minute: Int) {
  require not day.mentions(room)
  claim load_at(day, [room], minute) == Load {}

  prove every home: RoomId {
    home == room or place_of(home, day.merges_at(minute)) != room
  }

  proof filter_none(
    day.counts,
    count => count.span.covers(minute) and [room].has(place_of(count.room, day.merges_at(minute))),
  )
}

pub proof fn rooms_go_in_any_order(day: Day, these: [RoomId], those: [RoomId], minute: Int) {
  require every room: RoomId { these.has(room) == those.has(room) }
  claim load_at(day, these, minute) == load_at(day, those, minute)
}

// Returns the next minute at which anything that affects these rooms starts or ends, or else the
// day's end. Code that checks each of those minutes has checked them all.
fn next_change(day: Day, rooms: [RoomId], after: Minute) -> Minute {
  require after < minutes_in_day
  claim result > after and is_steady(day, rooms, after, result)

  merges = day.merges_at(after)
  earliest([
    earliest(day.counts.map(count => {
      if rooms.has(place_of(count.room, merges)) {
        count.span.next_edge(after)
      } else {
        minutes_in_day
      }
    })),
    earliest(day.shifts.map(shift => {
      if may_be_in(shift, rooms, merges) { next_edge_of(shift, after) } else { minutes_in_day }
    })),
    earliest(day.merges.map(merge => merge.span.next_edge(after))),
  ])
}

fn may_be_in(shift: Shift, rooms: [RoomId], merges: [Merge]) -> Bool {
  rooms.has(place_of(shift.room, merges))
    or shift.loans.any(loan => rooms.has(place_of(loan.room, merges)))
}

fn next_edge_of(shift: Shift, after: Minute) -> Minute {
  earliest([
    shift.span.next_edge(after),
    earliest(shift.breaks.map(pause => pause.next_edge(after))),
    earliest(shift.loans.map(loan => loan.span.next_edge(after))),
  ])
}

fn earliest(minutes: [Minute]) -> Minute { minutes.min() else minutes_in_day }

// No merge starts or ends after `from` and before `to`, and nor does anything in these rooms.
spec fn is_steady(day: Day, rooms: [RoomId], from: Minute, to: Minute) -> Bool {
  (every merge in day.merges { merge.span.next_edge(from) >= to })
    and (every count in day.counts {
      if rooms.has(place_of(count.room, day.merges_at(from))) { count.span.next_edge(from) >= to }
    })
    and every shift in day.shifts {
      if may_be_in(shift, rooms, day.merges_at(from)) {
        shift.span.next_edge(from) >= to
          and (every pause in shift.breaks { pause.next_edge(from) >= to })
          and every loan in shift.loans { loan.span.next_edge(from) >= to }
      }
    }
}

proof fn load_is_steady(day: Day, rooms: [RoomId], from: Minute, to: Minute, minute: Int) {
  require is_steady(day, rooms, from, to) and from <= minute < to
  claim load_at(day, rooms, minute) == load_at(day, rooms, from)

  spec merges = day.merges_at(from)
  proof filter_same(
    day.merges,
    merge => merge.span.covers(minute),
    merge => merge.span.covers(from),
  )
  proof filter_same(
    day.counts,
    count => count.span.covers(minute) and rooms.has(place_of(count.room, merges)),
    count => count.span.covers(from) and rooms.has(place_of(count.room, merges)),
  )
  proof count_same(
    day.shifts,
    shift => shift.is_watching(minute) and rooms.has(place_of(shift.room_at(minute), merges)),
    shift => shift.is_watching(from) and rooms.has(place_of(shift.room_at(from), merges)),
  )
}

// Returns each load that these rooms have between them, at some minute of the span.
pub fn loads_during(day: Day, rooms: [RoomId], span: Span) -> List<Load> {
  claim every minute in span.from..span.to { result.has(load_at(day, rooms, minute)) }
  claim every load in result {
    any minute in span.from..span.to { load == load_at(day, rooms, minute) }
  }

  var loads = List<Load>(), at = span.from
  while at < span.to {
    // The minutes that were skipped have the same load as the last that was looked at.
    invariant span.from <= at
      and every minute in span.from..at { loads.has(load_at(day, rooms, minute)) }

    loads.push(load_at(day, rooms, at))
    next = next_change(day, rooms, at)
    prove every minute in at..next { load_at(day, rooms, minute) == load_at(day, rooms, at) } by {
      load_is_steady(day, rooms, at, next, minute)
    }

    at = next
  }

  loads
}

// A stretch of the day through which some measure of a room stays the same.
pub data Run<T> { span: Span, value: T }

// Each ends before the next begins, so no minute is in two of them.
pub spec fn are_in_order<T>(found: [Run<T>]) -> Bool {
  every j in 0..found.size {
    every i in 0..j { found[i].span.to <= found[j].span.from }
  }
}

// Splits a room's whole day into the longest runs in which `measure` doesn't change.
pub fn runs<T: Equal + Copy + Owned>(
  day: Day,
  room: RoomId,
  measure: pure fn(Load) -> T,
) -> List<Run<T>> {
  claim every run in result {
    every minute in run.span.from..run.span.to {
      measure(load_at(day, [room], minute)) == run.value
    }
  }

  claim every minute in 0..minutes_in_day {
    any run in result { run.span.covers(minute) }
  }

  claim are_in_order(result)

  // The measure changes where each run begins, and where it ends.
  claim every run in result {
    (run.span.from == 0 or measure(load_at(day, [room], run.span.from - 1)) != run.value)
      and (run.span.to == minutes_in_day or measure(load_at(day, [room], run.span.to)) != run.value)
  }

  var found = List<Run<T>>(), from: Minute = 0
  while from < minutes_in_day {
    invariant are_in_order(found) and every run in found { run.span.to <= from }

    // The last run ended because the measure changed, so the next can't be joined to it.
    invariant from == 0
      or from == minutes_in_day
      or measure(load_at(day, [room], from - 1)) != measure(load_at(day, [room], from))

    run = run_from(day, room, from, measure)
    from = run.span.to
    found.push(run)
  }

  found
}

fn run_from<T: Equal + Copy + Owned>(
  day: Day,
  room: RoomId,
  from: Minute,
  measure: pure fn(Load) -> T,
) -> Run<T> {
  require from < minutes_in_day
  claim result.span.from == from
  claim every minute in from..result.span.to {
    measure(load_at(day, [room], minute)) == result.value
  }

  claim result.span.to == minutes_in_day
    or measure(load_at(day, [room], result.span.to)) != result.value

  value = measure(load_at(day, [room], from))
  var to = from
  while to < minutes_in_day and measure(load_at(day, [room], to)) == value {
    invariant from <= to
      and every minute in from..to { measure(load_at(day, [room], minute)) == value }

    next = next_change(day, [room], to)
    prove every minute in to..next { load_at(day, [room], minute) == load_at(day, [room], to) } by {
      load_is_steady(day, [room], to, next, minute)
    }

    to = next
  }

  Run { span: Span { from, to }, value }
}

// Each run's value is how many more adults the room needs.
pub fn shortages(day: Day, room: RoomId, ratios: Ratios) -> List<Run<Int>> {
  // Each one is real, has the right number, and isn't split where that number doesn't change.
  claim every shortage in result {
    is_shortage(day, room, ratios, shortage.span, shortage.value)
  }

  // At any minute that isn't marked, every child is within the ratio for their own age.
  claim every minute in 0..minutes_in_day {
    (any shortage in result { shortage.span.covers(minute) })
      or is_within_ratios(load_at(day, [room], minute), ratios)
  }

  // Every minute that's short is marked, and just once.
  claim every minute in 0..minutes_in_day {
    adults_short(day, room, ratios, minute) <= 0
      or any shortage in result { shortage.span.covers(minute) }
  }

  claim are_in_order(result)

  runs(day, room, load => load.adults_missing(ratios)).filter(run => run.value > 0)
}

// This is below zero if the room has adults to spare.
pub spec fn adults_short(day: Day, room: RoomId, ratios: Ratios, minute: Int) -> Int {
  load = load_at(day, [room], minute)
  ratios.adults_needed(load.children) - load.adults
}

// The room is just that many adults short for all of the span, and not in the minute before or
// after.
pub spec fn is_shortage(day: Day, room: RoomId, ratios: Ratios, span: Span, missing: Int) -> Bool {
  missing > 0
    and (every minute in span.from..span.to { adults_short(day, room, ratios, minute) == missing })
    and (span.from == 0 or adults_short(day, room, ratios, span.from - 1) != missing)
    and (span.to == minutes_in_day or adults_short(day, room, ratios, span.to) != missing)
}

pub spec fn is_within_ratios(load: Load, ratios: Ratios) -> Bool {
  every group: AgeGroup {
    load.children.in_group(group) == 0
      or load.children.total() <= load.adults * ratios.for_group(group)
  }
}

// Each run's value is how many children there's no place for.
pub fn overflows(day: Day, room: RoomId, capacity: Capacity) -> List<Run<Int>> {
  claim every overflow in result {
    is_overflow(day, room, capacity, overflow.span, overflow.value)
  }

  claim every minute in 0..minutes_in_day {
    head_count(day, room, minute) <= capacity
      or any overflow in result { overflow.span.covers(minute) }
  }

  claim are_in_order(result)

  runs(day, room, load => load.children_over(capacity)).filter(run => run.value > 0)
}

pub spec fn head_count(day: Day, room: RoomId, minute: Int) -> Int {
  load_at(day, [room], minute).children.total()
}

// The room has just that many too many for all of the span, and not in the minute before or after.
pub spec fn is_overflow(day: Day, room: RoomId, capacity: Int, span: Span, extra: Int) -> Bool {
  extra > 0
    and (every minute in span.from..span.to { head_count(day, room, minute) == capacity + extra })
    and (span.from == 0 or head_count(day, room, span.from - 1) != capacity + extra)
    and (span.to == minutes_in_day or head_count(day, room, span.to) != capacity + extra)
}

// Returns the most children that these rooms have between them at once.
pub fn most_children(day: Day, rooms: [RoomId]) -> Int {
  loads = loads_during(day, rooms, Span { from: 0, to: minutes_in_day })
  loads.map(load => load.children.total()).max() else 0
}
