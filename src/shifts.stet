// Adding, editing and removing a shift with its breaks, and handing an adult's day to a substitute.
import calls { Edit, Seen }
import time
import server/backend { Tx, User }
import ../share/center { AdultId, RoomId, ShiftId }
import ../share/spans { Span, time_at }
import ./coverage
import ./day_plan { are_apart, Clash, Day, Loan, Shift }
import ./entries
import ./state { State }

const max_breaks = 10

// A saved break's id is its span's.
pub data BreakRow { key id: Int, from: time.TimeOfDay, to: time.TimeOfDay }

pub data ShiftDetails {
  adult: AdultId,
  room: RoomId,
  from: time.TimeOfDay,
  to: time.TimeOfDay,
  breaks: List<BreakRow> = [],
}

pub fn details_of(shift: Shift) -> ShiftDetails {
  ShiftDetails {
    adult: shift.adult,
    room: shift.room,
    from: time_at(shift.span.from),
    to: time_at(shift.span.to),
    breaks: shift.breaks.map(pause => BreakRow {
      id: pause.id(),
      from: time_at(pause.from),
      to: time_at(pause.to),
    }),
  }
}

// A form matches two people's breaks by id, so an edit of one break never lands on another.
pub proof fn an_id_means_one_break(a: Shift, b: Shift, i: Size, j: Size) {
  require i < a.breaks.size and j < b.breaks.size
  claim (details_of(a).breaks[i].id == details_of(b).breaks[j].id) == (a.breaks[i] == b.breaks[j])
}

export mutation add(
  user: User,
  edit db: State,
  edit tx: Tx,
  date: time.Date,
  details: ShiftDetails,
) -> ShiftId {
  var plan = db.day_to_add_to(tx, date)
  entries.check_space(plan.shifts.size + 1, "shifts")
  shift = shift_from(ShiftId(db.new_id()), details)
  place(user, db, date, edit plan, shift)
  db.put_day(tx, date, plan)
  shift.id
}

export mutation update(
  user: User,
  edit db: State,
  edit tx: Tx,
  date: time.Date,
  id: ShiftId,
  change: Edit<ShiftDetails>,
) -> ShiftDetails {
  var plan = db.day_to_add_to(tx, date)
  saved = plan.shifts.first_where(shift => shift.id == id)
    else fail calls.not_found("Someone has removed that shift.")
  var changed = shift_from(id, change.over(details_of(saved)))
  carry_loans(user, db, saved, edit changed)
  place(user, db, date, edit plan, changed)
  db.put_day(tx, date, plan)
  details_of(changed)
}

export mutation remove(
  edit db: State,
  edit tx: Tx,
  date: time.Date,
  id: ShiftId,
  seen: Seen<ShiftDetails>,
  // allow(unchecked-edit): A page from before there were loans has shown none.
  seen_loans: Seen<List<Loan>> = Seen.of(List<Loan>()),
) {
  plan = db.day_to_change(tx, date)
  saved = plan.shifts.first_where(shift => shift.id == id) else return
  seen.check_unchanged(details_of(saved))
  seen_loans.check_unchanged(saved.loans)  // They go with the shift.

  // allow(slow-guard): Every Day that's made is tested for clashes, on 500 shifts at most.
  db.put_day(tx, date, Day { ..plan, shifts: plan.shifts.filter(shift => shift.id != id) })
}

// Changes are saved one at a time, so this sees any shift that another coordinator has just added.
fn place(user: User, db: State, date: time.Date, edit plan: Day, shift: Shift) {
  entries.check_room(user, db, shift.room, date)
  check_adult(user, db, shift.adult, date)
  plan.put_shift(shift) catch clash { fail calls.invalid(clash_text(user, db, clash)) }
}

fn check_adult(user: User, db: State, id: AdultId, date: time.Date) {
  adult = db.adult(user, id)
  if not adult.works_on(date) {
    fail calls.invalid("{adult.name} will have left by that day.")
  }
}

fn clash_text(user: User, db: State, clash: Clash) -> Text {
  (adult, room) = (db.adult(user, clash.shift.adult), db.room(user, clash.shift.room))
  "{adult.name} already has a shift in {room.name}, {clash.shift.span.text()}."
}

// The loans come from what's saved and not from the form, so an edit never drops one.
fn carry_loans(user: User, db: State, saved: Shift, edit changed: Shift) {
  claim changed.breaks == old changed.breaks

  for loan in saved.loans {
    changed.lend(loan) catch misfit {
      harm = match misfit {
        :outside_shift => "outside the shift"
        :on_break(_) => "on a break"
        :own_room => "to the shift's own room"
        :already_lent(_) => panic("a shift's loans don't overlap")
      }

      named = "the loan to {db.room(user, loan.room).name}, {loan.span.text()}"
      fail calls.invalid("That would leave {named}, {harm}. Undo the loan first.")
    }
  }
}

fn shift_from(id: ShiftId, details: ShiftDetails) -> Shift {
  span = entries.span_of(details.from, details.to, field: "to")
  Shift {
    id,
    adult: details.adult,
    room: details.room,
    span,
    breaks: breaks_from(details.breaks, span),
  }
}

fn breaks_from(rows: [BreakRow], shift: Span) -> List<Span> {
  claim if succeeds { are_apart(result) }

  if rows.size > max_breaks {
    fail calls.invalid("A shift can't have more than {max_breaks} breaks.")
  }

  var breaks = List<Span>()
  for i, row in rows {
    pause = entries.span_of(row.from, row.to, field: "breaks[{i}].to")
    field = "breaks[{i}].from"
    if not shift.contains(pause) {
      fail calls.invalid("A break has to be within its shift.", field: field)
    }

    if breaks.any(earlier => earlier.overlaps(pause)) {
      fail calls.invalid("This overlaps another break.", field: field)
    }

    breaks.push(pause)
  }

  breaks.sorted_by(pause => pause.from)
}

// ## Handovers

// A shift as it was listed for whoever hands it over.
pub data ListedShift { details: ShiftDetails, loans: List<Loan> }

pub data Handover { shift_count: Int, substitute_name: Text }

// Gives the substitute all of an adult's shifts on that day. `seen` has them in order of time.
export mutation hand_over(
  user: User,
  edit db: State,
  edit tx: Tx,
  date: time.Date,
  adult: AdultId,
  seen: Seen<List<ListedShift>>,
  substitute: AdultId,
) -> Handover {
  spec was = (old db).saved_plan(date)
  claim if succeeds {
    db.saved_plan(date).is_handover_of(was, adult, substitute)
      and result.shift_count == was.shifts.count(shift => shift.adult == adult)
      and result.shift_count > 0
  }

  claim every other: time.Date {
    if fails or other != date { identical(db.saved_plan(other), (old db).saved_plan(other)) }
  }

  // Someone who is away isn't left counting as cover, and no room gains or loses anyone.
  claim if succeeds {
    every shift in db.saved_plan(date).shifts { shift.adult != adult }
  }

  claim every room: RoomId {
    every minute: Int {
      coverage.load_at(db.saved_plan(date), [room], minute) == coverage.load_at(was, [room], minute)
    }
  } by {
    if succeeds {
      coverage.a_handover_changes_no_room(was, db.saved_plan(date), adult, substitute, room, minute)
    }
  }

  plan = db.day_to_add_to(tx, date)
  name = db.adult(user, adult).name
  if substitute == adult {
    fail calls.invalid("{name} can't be their own substitute. Choose someone else.")
  }

  handed = plan.shifts.filter(shift => shift.adult == adult).sorted_by(shift => shift.span.from)
  if handed.is_empty() {
    fail calls.invalid("{name} has no shifts that day to hand over.")
  }

  seen.check_unchanged(handed.map(it => ListedShift { details: details_of(it), loans: it.loans }))

  check_adult(user, db, substitute, date)
  after = plan.handed_over(adult, substitute) catch clash {
    fail calls.invalid(clash_text(user, db, clash))
  }

  db.put_day(tx, date, after)
  Handover { shift_count: handed.size, substitute_name: db.adult(user, substitute).name }
}
