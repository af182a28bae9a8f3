// A day as the page draws it.
import time
import server/backend { Now, User }
import ../share/center { AdultId, Room, RoomId, ShiftId }
import ../share/load { Load }
import ../share/ratios { Children, Ratios }
import ../share/spans { Minute, minutes_in_day, Span }
import ./account
import ./coverage
import ./coverage { Run }
import ./day_plan { Day, Loan, Shift }
import ./head_counts
import ./head_counts { CountSheet }
import ./limits { Limits }
import ./problems
import ./problems { LoanView, MergeView, Overflow, Shortage }
import ./roster { Roster }
import ./safe_loans
import ./safe_merges
import ./shifts
import ./shifts { ShiftDetails }
import ./spelling
import ./state { State }
import ./timetable { Timetable }

pub data DayView {
  date: time.Date,
  is_over: Bool,
  is_too_far: Bool,
  last_day_to_plan: time.Date,
  may_change: Bool,
  may_add: Bool,  // On a day that's too far ahead, entries can only be removed.
  ratios: Ratios,
  rooms: List<RoomDay>,
  adults: List<StaffMember>,
  shifts: List<ShiftView>,
  shortages: List<Shortage>,
  overflows: List<Overflow>,
  loans: List<PlannedLoan>,
  merges: List<PlannedMerge>,
  most_children: Int,
  is_empty: Bool,
  day_to_copy: time.Date?,
  revision: Int,
  last_change: LastChange?,
}

pub data StaffMember { key id: AdultId, name: Text }

// `details` has the same times as `span` and `breaks`, as a form takes them.
pub data ShiftView {
  key id: ShiftId,
  adult_name: Text,
  room_name: Text,
  span: Span,
  breaks: List<Span>,
  loans: List<ShiftLoan>,
  moves: List<Move>,
  minutes_worked: Int,
  details: ShiftDetails,
}

pub data ShiftLoan { loan: Loan, room_name: Text, moves: List<Move> }

// A part of a shift or a loan in which the adult follows its room into a merge.
pub data Move { span: Span, host_name: Text }

// A later change to the plan or the limits can spoil a loan or a merge.
pub data PlannedLoan { shift: ShiftId, shown: LoanView, still_works: Bool }
pub data PlannedMerge { shown: MergeView, still_works: Bool }

pub data LastChange { by: Text, at: Moment }
pub data Staffing { present: Int, needed: Int }

pub data RoomDay {
  key id: RoomId,
  name: Text,
  capacity: Int,
  sheet: CountSheet,
  loads: List<Run<Load>>,
  crowds: List<Run<Children>>,
  staffing: List<Run<Staffing>>,
}

export query get(user: User, db: State, now: Now, date: time.Date) -> DayView {
  spec its_plan = db.saved_plan(date)
  spec its_limits = limits_on(user, db, date, its_plan)
  claim if succeeds {
    result.date == date
      and result.ratios == db.saved_ratios()
      and problems.lists_the_shortages(its_plan, its_limits, result.shortages)
      and problems.lists_the_overflows(its_plan, its_limits, result.overflows)
  }

  claim if succeeds {
    result.rooms.map(room => room.id) == its_limits.rooms.keys() and every room in result.rooms {
      draws_the_staffing(its_plan, room.id, db.saved_ratios(), room.staffing)
    }
  }

  claim if succeeds { judges_each_merge(its_plan, its_limits, result.merges) }
  claim if succeeds { judges_each_loan(its_plan, db.saved_ratios(), result.loans) }

  saved = db.saved_day(user, date)
  plan = saved?.plan else Day {}
  limits = limits_on(user, db, date, plan)
  timetable = Timetable(plan)
  adults = staff_on(user, db, date, plan)
  roster = Roster { names: Map.of(adults, adult => (adult.id, copy adult.name)) }
  is_over = state.is_over(date, now)
  is_too_far = state.is_too_far(date, now)
  may_change = state.may(user, :plan) and not is_over
  DayView {
    date,
    is_over,
    is_too_far,
    last_day_to_plan: state.last_day_to_plan(now),
    may_change,
    may_add: may_change and not is_too_far,
    ratios: limits.ratios,
    rooms: limits.rooms.map((id, room) => room_day(plan, id, room, limits.ratios)),
    adults,
    shifts: plan.shifts
      .sorted_by(shift => (shift.span.from, Int(shift.id)))
      .map(shift => shift_view(plan, limits, roster, shift)),
    shortages: problems.shortages_in(timetable, limits, roster),
    overflows: problems.overflows_in(plan, limits),
    loans: planned_loans(timetable, limits, roster),
    merges: planned_merges(plan, limits),
    most_children: coverage.most_children(plan, limits.rooms.keys()),
    is_empty: plan.is_empty(),
    day_to_copy: if plan.is_empty() { likeliest_source(user, db, date) } else { none },
    revision: saved?.revision else 0,
    last_change: saved.map(day => LastChange {
      by: account.name_of(db, day.changed_by),
      at: day.changed_at,
    }),
  }
}

// A day that's over still shows a room whose last day has since been set before it.
pub fn limits_on(user: User, db: State, date: time.Date, plan: Day) -> Limits {
  claim result.ratios == db.saved_ratios()
  claim every id: RoomId {
    if db.saved_room(id) is some(room) and (plan.mentions(id) or not has_closed(room, date)) {
      result.rooms.get(id) == room
    } else {
      not result.rooms.has(id)
    }
  }

  var rooms = db.all_rooms(user)
  used = plan.rooms()
  rooms.retain((id, room) => room.is_open_on(date) or used.has(id))
  Limits { ratios: db.current_ratios(user), rooms }
}

fn room_day(plan: Day, id: RoomId, room: Room, ratios: Ratios) -> RoomDay {
  claim result.id == id and draws_the_staffing(plan, id, ratios, result.staffing)

  RoomDay {
    id,
    name: room.name,
    capacity: room.capacity,
    sheet: head_counts.sheet_of(plan, id),
    loads: coverage.runs(plan, id, load => load).filter(run => run.value != Load {}),
    crowds: coverage.runs(plan, id, load => load.children).filter(run => run.value.total() > 0),
    staffing: coverage
      .runs(plan, id, load => Staffing {
        present: load.adults,
        needed: ratios.adults_needed(load.children),
      })
      .filter(run => run.value.present > 0 or run.value.needed > 0),
  }
}

fn staff_on(user: User, db: State, date: time.Date, plan: Day) -> List<StaffMember> {
  var adults = db.all_adults(user)
  adults.retain((id, adult) => adult.works_on(date) or plan.uses_adult(id))
  adults
    .map((id, adult) => StaffMember { id, name: adult.name })
    .sorted_by(adult => spelling.order_of(adult.name))
}

fn shift_view(plan: Day, limits: Limits, roster: Roster, shift: Shift) -> ShiftView {
  ShiftView {
    id: shift.id,
    adult_name: roster.name_of(shift.adult),
    room_name: limits.room(shift.room).name,
    span: shift.span,
    breaks: shift.breaks,
    loans: shift.loans.map(loan => ShiftLoan {
      loan,
      room_name: limits.room(loan.room).name,
      moves: moves_of(plan, limits, loan.room, loan.span),
    }),
    moves: shift.spans_not_lent().flat_map(span => moves_of(plan, limits, shift.room, span)),
    minutes_worked: shift.minutes_worked(),
    details: shifts.details_of(shift),
  }
}

fn moves_of(plan: Day, limits: Limits, room: RoomId, span: Span) -> List<Move> {
  plan.merges.filter(merge => merge.guests.has(room)).filter_map(merge => {
    Move { span: try merge.span.shared_with(span), host_name: limits.room(merge.host).name }
  })
}

fn planned_loans(timetable: Timetable, limits: Limits, roster: Roster) -> List<PlannedLoan> {
  claim judges_each_loan(timetable.day, limits.ratios, result)

  var listed = List<PlannedLoan>()
  for shift in timetable.day.shifts {
    for loan in shift.loans {
      listed.push(PlannedLoan {
        shift: shift.id,
        shown: problems.describe_loan(timetable.day, limits, roster, shift.adult, shift.room, loan),
        still_works: safe_loans.left_short(timetable, limits.ratios, shift.room, loan.span) is none,
      })
    }
  }

  listed.sorted_by(planned => (planned.shown.loan.span.from, Int(planned.shift)))
}

fn planned_merges(plan: Day, limits: Limits) -> List<PlannedMerge> {
  claim judges_each_merge(plan, limits, result)

  plan.merges.sorted_by(merge => merge.span.from).map(merge => PlannedMerge {
    shown: problems.describe_merge(plan, limits, merge),
    still_works: safe_merges.would_hold(plan, limits, merge),
  })
}

// Most centers' days repeat each week.
fn likeliest_source(user: User, db: State, date: time.Date) -> time.Date? {
  if date.plus_days(-7) is some(week_before) and not db.plan(user, week_before).is_empty() {
    return week_before
  }

  db.last_planned_before(user, date)
}

// ## What the claims above mean

spec fn has_closed(room: Room, date: time.Date) -> Bool {
  room.last_day is some(last) and last < date
}

// The chart has the adults who are there and who are needed, at each minute that has any.
spec fn draws_the_staffing(plan: Day, id: RoomId, ratios: Ratios, drawn: [Run<Staffing>]) -> Bool {
  (every run in drawn {
    every minute in run.span.from..run.span.to {
      load = coverage.load_at(plan, [id], minute)
      run.value.present == load.adults and run.value.needed == ratios.adults_needed(load.children)
    }
  })
    and every minute in 0..minutes_in_day {
      load = coverage.load_at(plan, [id], minute)
      (load.adults == 0 and load.children.total() == 0)
        or any run in drawn { run.span.covers(minute) }
    }
}

// The plan's loans are listed, and each is marked just if the room that it left is ever short
// during it.
spec fn judges_each_loan(plan: Day, ratios: Ratios, listed: [PlannedLoan]) -> Bool {
  listed.size == plan.shifts.sum(shift => shift.loans.size) and every shift in plan.shifts {
    every loan in shift.loans {
      any planned in listed {
        planned.shown.adult == shift.adult
          and planned.shown.loan == loan
          and planned.still_works == safe_loans.stays_covered(plan, ratios, shift.room, loan.span)
      }
    }
  }
}

// Each merge in the plan is listed, and is marked just if it wouldn't hold.
spec fn judges_each_merge(plan: Day, limits: Limits, listed: [PlannedMerge]) -> Bool {
  listed.size == plan.merges.size
    and (every merge in plan.merges {
      any planned in listed { planned.shown.merge == merge }
    })
    and every planned in listed {
      planned.still_works == safe_merges.would_hold(plan, limits, planned.shown.merge)
    }
}

// ## Proofs

// Someone who sees no shortage in a room can rely on that, whether the room is open or not.
pub proof fn no_short_room_is_hidden(
  user: User,
  db: State,
  now: Now,
  date: time.Date,
  id: RoomId,
  minute: Minute,
) {
  require db.saved_room(id) is not none and minute < minutes_in_day

  spec load = coverage.load_at(db.saved_plan(date), [id], minute)
  claim if get(user, db, now, date) returns shown {
    coverage.is_within_ratios(load, db.saved_ratios())
      or any shortage in shown.shortages { shortage.room == id and shortage.span.covers(minute) }
  }

  plan = db.saved_plan(date)
  if plan.mentions(id) {
    prove limits_on(user, db, date, plan).rooms.has(id)
    prove coverage.is_within_ratios(load, db.saved_ratios())
      or coverage.adults_short(plan, id, db.saved_ratios(), minute) > 0
  } else {
    coverage.an_unused_room_is_empty(plan, id, minute)
  }
}
