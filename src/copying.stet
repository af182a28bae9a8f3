// Changes to a whole day: copying it to others, and clearing it.
import calls { Seen }
import time
import server/backend { Now, Tx, User }
import ./dates { date_text, days_from }
import ./day_plan { Day, Shift }
import ./state { permit, State }

const days_offered = 21

pub data Target { key date: time.Date, has_plan: Bool }

// Gives the days that a copy can be made to, starting from `first`.
export query targets(user: User, db: State, now: Now, first: time.Date) -> List<Target> {
  days_from(first, days_offered)
    .filter(date => not state.is_over(date, now) and not state.is_too_far(date, now))
    .map(date => Target { date, has_plan: not db.plan(user, date).is_empty() })
}

// Only empty days are filled, so a copy never replaces anyone's work.
export mutation copy_day(
  user: User,
  edit db: State,
  edit tx: Tx,
  source: time.Date,
  dates: List<time.Date>,
) {
  claim keeps_other_days(old db, db, dates)

  // If it fails, the store saves none of them.
  claim if succeeds {
    every date in dates { has_copy(user, old db, db, source, date) }
  }

  permit(tx, :plan)
  if not 1 <= dates.size <= days_offered {
    fail calls.invalid("Choose from 1 to {days_offered} days.")
  }

  plan = db.plan(user, source)
  if plan.is_empty() {
    fail calls.invalid("There's nothing on {date_text(source)} to copy.")
  }

  for date in dates {
    invariant db.has_same_past(old db, tx.now)
    invariant db.has_nothing_new_far_ahead(old db, tx.now)

    if not db.day_to_add_to(tx, date).is_empty() {
      fail calls.invalid("{date_text(date)} already has a plan. Clear it first, or leave it out.")
    }

    db.put_day(tx, date, copy_for(user, db, plan, date))
  }
}

// A day that had a plan, or wasn't chosen, is as it was.
spec fn keeps_other_days(before: State, after: State, chosen: [time.Date]) -> Bool {
  every date: time.Date {
    (chosen.has(date) and before.saved_plan(date) == Day {})
      or identical(after.saved_plan(date), before.saved_plan(date))
  }
}

spec fn has_copy(
  user: User,
  before: State,
  after: State,
  source: time.Date,
  date: time.Date,
) -> Bool {
  copy_for(user, after, before.saved_plan(source), date) returns copied
    and after.saved_plan(date) == copied
}

// Loans and merges aren't copied, since each was an answer to one day's shortage.
fn copy_for(user: User, db: State, plan: Day, date: time.Date) -> Day {
  claim if succeeds and plan.is_sound() { result.is_sound() }
  claim if succeeds {
    every shift in result.shifts { shift.loans.is_empty() }
  }

  Day {
    counts: plan.counts.filter(count => db.room(user, count.room).is_open_on(date)),
    shifts: plan.shifts
      .filter(shift => {
        db.room(user, shift.room).is_open_on(date) and db.adult(user, shift.adult).works_on(date)
      })
      .map(shift => Shift { ..shift, loans: [] }),
  }
}

export mutation clear(
  user: User,
  edit db: State,
  edit tx: Tx,
  date: time.Date,
  revision: Seen<Int>,
) {
  if db.day_to_change(tx, date).is_empty() { return }
  revision.check_unchanged(db.saved_day(user, date)?.revision else 0)
  db.put_day(tx, date, Day {})
}
