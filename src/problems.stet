// What's wrong with a day, as the page lists it: each shortage with the loans and merges that would
// cover it, and each time that a room is overfull.
import json { Json }
import ../share/center { AdultId, Room, RoomId }
import ../share/spans { minutes_in_day, Span }
import ./coverage
import ./day_plan { Day, Loan, Merge }
import ./limits { Limits }
import ./roster { Roster }
import ./safe_loans
import ./safe_loans { Spare }
import ./safe_merges
import ./timetable { Timetable }

pub data Shortage {
  room: RoomId,
  room_name: Text,
  span: Span,
  missing: Int,
  loans: List<LoanView>,
  merges: List<MergeView>,
}

// Replies keep the name that the field had before there were loans.
pub Shortage is Json { merges as "suggestions" }

pub data Overflow { room: RoomId, room_name: Text, span: Span, extra: Int }

// The figures are the merged room's at its worst, which may each be at a different time.
pub data MergeView {
  merge: Merge,
  host_name: Text,
  guest_names: List<Text>,
  capacity: Int,
  most_children: Int,
  strictest_ratio: Int?,
}

// `rooms_left` has each room that merges would have put the adult in during the loan.
pub data LoanView {
  adult: AdultId,
  adult_name: Text,
  loan: Loan,
  room_name: Text,
  rooms_left: List<Text>,
}

// ## Shortages

// The earliest comes first.
pub fn shortages_in(timetable: Timetable, limits: Limits, roster: Roster) -> List<Shortage> {
  spec plan = timetable.day
  claim lists_the_shortages(plan, limits, result)
  claim every i in 1..result.size { result[i - 1].span.from <= result[i].span.from }

  spares = safe_loans.spare_time(timetable, limits.ratios, roster)
  var found = List<Shortage>()
  for id, room in limits.rooms {
    invariant every shortage in found {
      is_real_shortage(plan, limits, shortage) and not _rest.has(shortage.room)
    }

    invariant every done, _ in limits.rooms {
      _rest.has(done) or marks_each_short_minute(plan, limits, done, found)
    }

    invariant has_no_shortage_twice(found)

    found.append(shortages_of(timetable, limits, roster, spares, id, room.name))
  }

  found.sorted_by(shortage => shortage.span.from)
}

fn shortages_of(
  timetable: Timetable,
  limits: Limits,
  roster: Roster,
  spares: [Spare],
  id: RoomId,
  name: Str,
) -> List<Shortage> {
  spec plan = timetable.day
  proved require limits.rooms.get(id) is some(room) and room.name == name
  proved require safe_loans.is_the_spare_time(plan, limits.ratios, spares)
  claim every shortage in result {
    shortage.room == id and is_real_shortage(plan, limits, shortage)
  }

  claim marks_each_short_minute(plan, limits, id, result) and has_no_shortage_twice(result)

  coverage.shortages(timetable.day, id, limits.ratios).map(run => Shortage {
    room: id,
    room_name: name,
    span: run.span,
    missing: run.value,
    loans: loans_for(timetable.day, limits, roster, spares, id, run.span),
    merges: merges_for(timetable, limits, id, run.span),
  })
}

fn loans_for(
  plan: Day,
  limits: Limits,
  roster: Roster,
  spares: [Spare],
  id: RoomId,
  span: Span,
) -> List<LoanView> {
  proved require safe_loans.is_the_spare_time(plan, limits.ratios, spares)
  claim shows_the_loans(plan, limits, id, span, result)

  safe_loans.suggest(spares, span).map(offer => {
    describe_loan(plan, limits, roster, offer.adult, offer.home, Loan {
      room: id,
      span: offer.span,
    })
  })
}

fn merges_for(timetable: Timetable, limits: Limits, id: RoomId, span: Span) -> List<MergeView> {
  claim shows_the_merges(timetable.day, limits, id, span, result)

  safe_merges.suggest(timetable, limits, id, span)
    .map(merge => describe_merge(timetable.day, limits, merge))
}

// `home` is the room of the adult's shift.
pub fn describe_loan(
  plan: Day,
  limits: Limits,
  roster: Roster,
  adult: AdultId,
  home: RoomId,
  loan: Loan,
) -> LoanView {
  claim result.adult == adult and result.loan == loan

  var places = List<RoomId>()
  for minute in loan.span.from..loan.span.to {
    place = plan.place_at(home, minute)
    if not places.has(place) { places.push(place) }
  }

  LoanView {
    adult,
    adult_name: roster.name_of(adult),
    loan,
    room_name: limits.room(loan.room).name,
    rooms_left: places.map(place => copy limits.room(place).name),
  }
}

pub fn describe_merge(plan: Day, limits: Limits, merge: Merge) -> MergeView {
  claim identical(result.merge, merge) and names_its_rooms(limits, result)

  crowds = coverage.loads_during(plan, merge.rooms(), merge.span).map(load => load.children)
  ratios =
    crowds.filter_map(children => children.youngest()).map(group => limits.ratios.for_group(group))
  host = limits.room(merge.host)
  MergeView {
    merge,
    host_name: host.name,
    guest_names: merge.guests.map(guest => copy limits.room(guest).name),
    capacity: host.capacity,
    most_children: crowds.map(children => children.total()).max() else 0,
    strictest_ratio: ratios.min(),
  }
}

// ## Overfull rooms

pub fn overflows_in(plan: Day, limits: Limits) -> List<Overflow> {
  claim lists_the_overflows(plan, limits, result)

  var found = List<Overflow>()
  for id, room in limits.rooms {
    invariant every overflow in found {
      is_real_overflow(plan, limits, overflow) and not _rest.has(overflow.room)
    }

    invariant every done, its in limits.rooms {
      _rest.has(done) or marks_each_overfull_minute(plan, done, its.capacity, found)
    }

    invariant has_no_overflow_twice(found)

    found.append(overflows_of(plan, id, room))
  }

  found.sorted_by(overflow => overflow.span.from)
}

fn overflows_of(plan: Day, id: RoomId, room: Room) -> List<Overflow> {
  claim every overflow in result {
    overflow.room == id
      and overflow.room_name == room.name
      and coverage.is_overflow(plan, id, room.capacity, overflow.span, overflow.extra)
  }

  claim marks_each_overfull_minute(plan, id, room.capacity, result)
    and has_no_overflow_twice(result)

  coverage.overflows(plan, id, room.capacity)
    .map(run => Overflow { room: id, room_name: room.name, span: run.span, extra: run.value })
}

// ## What the claims above mean

// The list has each shortage of each room, once, and nothing else.
pub spec fn lists_the_shortages(plan: Day, limits: Limits, listed: [Shortage]) -> Bool {
  (every shortage in listed { is_real_shortage(plan, limits, shortage) })
    and (every id, _ in limits.rooms { marks_each_short_minute(plan, limits, id, listed) })
    and has_no_shortage_twice(listed)
}

spec fn is_real_shortage(plan: Day, limits: Limits, shortage: Shortage) -> Bool {
  limits.rooms.get(shortage.room) is some(room)
    and shortage.room_name == room.name
    and coverage.is_shortage(plan, shortage.room, limits.ratios, shortage.span, shortage.missing)
    and shows_the_loans(plan, limits, shortage.room, shortage.span, shortage.loans)
    and shows_the_merges(plan, limits, shortage.room, shortage.span, shortage.merges)
}

// Each loan is to the short room, within the shortage, of an adult who is spare for all of it.
// There's one just if anyone is spare at any minute of the shortage.
spec fn shows_the_loans(
  plan: Day,
  limits: Limits,
  id: RoomId,
  span: Span,
  shown: [LoanView],
) -> Bool {
  opaque

  each_is_spare = every it in shown {
    it.loan.room == id and span.contains(it.loan.span) and any shift in plan.shifts {
      shift.adult == it.adult and every minute in it.loan.span.from..it.loan.span.to {
        safe_loans.is_spare(plan, limits.ratios, shift, minute)
      }
    }
  }

  is_anyone_spare = any shift in plan.shifts {
    any minute in span.from..span.to { safe_loans.is_spare(plan, limits.ratios, shift, minute) }
  }

  each_is_spare and shown.size <= 6 and (shown.size > 0) == is_anyone_spare
}

spec fn shows_the_merges(
  plan: Day,
  limits: Limits,
  id: RoomId,
  span: Span,
  shown: [MergeView],
) -> Bool {
  opaque

  safe_merges.are_the_suggestions(plan, limits, id, span, shown.map(it => it.merge))
    and every it in shown { names_its_rooms(limits, it) }
}

pub spec fn names_its_rooms(limits: Limits, shown: MergeView) -> Bool {
  limits.rooms.get(shown.merge.host) is some(host)
    and shown.host_name == host.name
    and shown.capacity == host.capacity
    and shown.guest_names.size == shown.merge.guests.size
    and every i, id in shown.merge.guests {
      limits.rooms.get(id) is some(guest) and shown.guest_names[i] == guest.name
    }
}

spec fn marks_each_short_minute(plan: Day, limits: Limits, id: RoomId, listed: [Shortage]) -> Bool {
  every minute in 0..minutes_in_day {
    coverage.adults_short(plan, id, limits.ratios, minute) <= 0
      or any shortage in listed { shortage.room == id and shortage.span.covers(minute) }
  }
}

spec fn has_no_shortage_twice(listed: [Shortage]) -> Bool {
  every i, a in listed {
    every j, b in listed { i == j or a.room != b.room or not a.span.overlaps(b.span) }
  }
}

// The list has each time that a room is overfull, once, and nothing else.
pub spec fn lists_the_overflows(plan: Day, limits: Limits, listed: [Overflow]) -> Bool {
  (every overflow in listed { is_real_overflow(plan, limits, overflow) })
    and (every id, room in limits.rooms {
      marks_each_overfull_minute(plan, id, room.capacity, listed)
    })
    and has_no_overflow_twice(listed)
}

spec fn is_real_overflow(plan: Day, limits: Limits, overflow: Overflow) -> Bool {
  limits.rooms.get(overflow.room) is some(room)
    and overflow.room_name == room.name
    and coverage.is_overflow(plan, overflow.room, room.capacity, overflow.span, overflow.extra)
}

spec fn marks_each_overfull_minute(
  plan: Day,
  id: RoomId,
  capacity: Int,
  listed: [Overflow],
) -> Bool {
  every minute in 0..minutes_in_day {
    coverage.head_count(plan, id, minute) <= capacity
      or any overflow in listed { overflow.room == id and overflow.span.covers(minute) }
  }
}

spec fn has_no_overflow_twice(listed: [Overflow]) -> Bool {
  every i, a in listed {
    every j, b in listed { i == j or a.room != b.room or not a.span.overlaps(b.span) }
  }
}
