// Putting a merge into a day's plan, and taking it out again.
import calls
import time
import server/backend { Tx, User }
import ./coverage
import ./day_plan { Day, Merge }
import ./days
import ./entries
import ./limits { Limits }
import ./safe_merges
import ./state { State }

const max_merges = 50

// The plan may have changed since the merge was suggested, so it's judged afresh.
export mutation add(user: User, edit db: State, edit tx: Tx, date: time.Date, merge: Merge) {
  plan = db.day_to_add_to(tx, date)
  if plan.merges.has(merge) { return }  // Another coordinator chose the same one.

  rooms = merge.rooms()
  if rooms.size < 2 or Set.of(rooms).size < rooms.size {
    fail calls.invalid("A merge needs two or more different rooms.")
  }

  if not merge.span.ends_before_midnight() { fail calls.invalid("A merge has to end by 11:59 pm.") }
  for room in rooms { entries.check_room(user, db, room, date) }
  entries.check_space(plan.merges.size + 1, "merges", limit: max_merges)
  limits = days.limits_on(user, db, date, plan)
  if not plan.is_free_for(merge) {
    fail calls.invalid("One of those rooms is already merged at that time.")
  }

  if not safe_merges.would_hold(plan, limits, merge) {
    fail calls.invalid(why_not(plan, limits, merge))
  }

  db.put_day(tx, date, plan.with_merge(merge))
}

export mutation remove(edit db: State, edit tx: Tx, date: time.Date, merge: Merge) {
  plan = db.day_to_change(tx, date)
  if not plan.merges.has(merge) { return }
  db.put_day(tx, date, Day { ..plan, merges: plan.merges.filter(other => other != merge) })
}

fn why_not(plan: Day, limits: Limits, merge: Merge) -> Text {
  host = limits.room(merge.host)
  loads = coverage.loads_during(plan, merge.rooms(), merge.span)
  is_overfull = loads.any(load => load.children_over(host.capacity) > 0)
  "As the plan stands now, that would leave {host.name} {if is_overfull { "overfull" } else { "short of adults" }}."
}
