// Putting a loan into a day's plan, and taking it out again.
import calls
import time
import server/backend { Tx, User }
import ../share/center { AdultId, RoomId, ShiftId }
import ../share/spans { clock_text }
import ./day_plan { Loan, Misfit, Shift }
import ./entries
import ./safe_loans
import ./safe_loans { LeftShort }
import ./state { State }

const max_loans = 100

// This names the adult and not the shift, which may have been given to someone else since it was
// shown.
pub data LoanDetails { adult: AdultId, room: RoomId, from: time.TimeOfDay, to: time.TimeOfDay }

// Changes are saved one at a time, so this sees any loan that another coordinator has just made.
export mutation add(
  user: User,
  edit db: State,
  edit tx: Tx,
  date: time.Date,
  details: LoanDetails,
) {
  plan = db.day_to_add_to(tx, date)
  loan = Loan { room: details.room, span: entries.span_of(details.from, details.to, field: "to") }
  name = db.adult(user, details.adult).name
  index = plan.shifts.find_where(
    shift => shift.adult == details.adult and shift.span.overlaps(loan.span)
  ) else fail calls.invalid("{name} has no shift at that time.")
  shift = plan.shifts[index]
  if shift.loans.has(loan) { return }  // Another coordinator chose the same one.

  entries.check_room(user, db, loan.room, date)
  entries.check_space(plan.shifts.sum(it => it.loans.size) + 1, "loans", limit: max_loans)
  after = safe_loans.lend(plan, db.current_ratios(user), index, loan) catch e {
    fail calls.invalid(match e {
      Misfit(misfit) => why_not(user, db, shift, misfit)
      LeftShort(short) => "As the plan stands now, {db.room(user, short.room).name} would be short of adults at {clock_text(short.minute)}."
    })
  }

  db.put_day(tx, date, after)
}

export mutation remove(edit db: State, edit tx: Tx, date: time.Date, shift: ShiftId, loan: Loan) {
  plan = db.day_to_change(tx, date)
  index = plan.shifts.find_where(it => it.id == shift and it.loans.has(loan)) else return
  db.put_day(tx, date, plan.without_loan(index, loan))
}

fn why_not(user: User, db: State, shift: Shift, misfit: Misfit) -> Text {
  name = db.adult(user, shift.adult).name
  match misfit {
    :outside_shift => "Part of that is outside {name}'s shift, {shift.span.text()}."
    :on_break(pause) => "{name} is on a break, {pause.text()}."
    :already_lent(other) =>
      "{name} is already lent to {db.room(user, other.room).name}, {other.span.text()}."
    :own_room => "{db.room(user, shift.room).name} is {name}'s own room for that shift."
  }
}
