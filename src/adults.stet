// The staff list, which coordinators keep. An adult on it needn't have an account.
import calls { Edit, Seen }
import server/backend { Tx, User }
import ../share/center { Adult, AdultId }
import ./dates { date_text }
import ./day_plan { Day }
import ./spelling { is_same_name }
import ./state { permit, State }

pub data ListedAdult { key id: AdultId, adult: Adult }

export query list(user: User, db: State) -> List<ListedAdult> {
  db.all_adults(user).map((id, adult) => ListedAdult { id, adult })
}

// allow(mass-assignment): A coordinator sets every field of an adult.
export mutation add(user: User, edit db: State, edit tx: Tx, adult: Adult) -> AdultId {
  permit(tx, :plan)
  id = AdultId(db.new_id())
  check_name_is_free(user, db, id, adult.name)
  db.put_adult(id, adult)
  id
}

// allow(mass-assignment): A coordinator sets every field of an adult.
export mutation update(
  user: User,
  edit db: State,
  edit tx: Tx,
  id: AdultId,
  change: Edit<Adult>,
) -> Adult {
  permit(tx, :plan)
  adult = change.over(db.adult(user, id))
  check_name_is_free(user, db, id, adult.name)
  db.put_adult(id, adult)

  // Shifts after their last day go, so that the shortages which they leave are shown.
  for date in db.dates_with_adult(user, id) {
    invariant db.has_same_past(old db, tx.now)
    invariant db.has_nothing_new_far_ahead(old db, tx.now)

    if adult.works_on(date) or state.is_over(date, tx.now) { continue }
    plan = db.day_to_change(tx, date)
    db.put_day(tx, date, Day { ..plan, shifts: plan.shifts.filter(shift => shift.adult != id) })
  }

  adult
}

// For someone who was added by mistake.
// allow(mass-assignment): `seen` is only compared.
export mutation delete(user: User, edit db: State, edit tx: Tx, id: AdultId, seen: Seen<Adult>) {
  permit(tx, :plan)
  adult = db.adult(user, id)
  seen.check_unchanged(adult)
  if db.dates_with_adult(user, id).first() is some(date) {
    fail calls.invalid(
      "{adult.name} has a shift on {date_text(date)}, so give them a last day instead."
    )
  }

  db.remove_adult(id)
}

// Someone who was listed twice could be placed in two rooms, once under each entry.
fn check_name_is_free(user: User, db: State, id: AdultId, name: Str) {
  for other_id, other in db.all_adults(user) {
    if other_id != id and is_same_name(other.name, name) {
      reason = "{other.name} is already on the staff list. If this is someone else, add an initial."
      fail calls.invalid(reason, field: "name")
    }
  }
}
