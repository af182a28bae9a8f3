// A week at a glance, to see which days need attention.
import time
import server/backend { Now, User }
import ../share/center { AdultId, RoomId }
import ../share/spans { Span }
import ./coverage
import ./coverage { Run }
import ./dates { days_from }
import ./days
import ./state { State }

pub data DayOutline { key date: time.Date, is_over: Bool, is_empty: Bool, rooms: List<RoomOutline> }

pub data RoomOutline {
  key id: RoomId,
  name: Text,
  with_children: List<Span>,
  shortages: List<Run<Int>>,
  is_ever_overfull: Bool,
}

pub data TimeWorked { adult: AdultId, minutes: Int }

export query get(user: User, db: State, now: Now, date: time.Date) -> List<DayOutline> {
  claim if succeeds {
    every day in result { is_outline_of(user, db, day) }
  }

  week_of(date).map(day => outline(user, db, now, day))
}

// Breaks don't count.
export query time_worked(user: User, db: State, date: time.Date) -> List<TimeWorked> {
  var totals = Map<AdultId, Int>()
  for day in week_of(date) {
    for shift in db.plan(user, day).shifts {
      totals.get_or_insert(shift.adult, 0) += shift.minutes_worked()
    }
  }

  totals.map((adult, minutes) => TimeWorked { adult, minutes })
}

// Gives the week that `date` is in, from Monday to Sunday.
fn week_of(date: time.Date) -> List<time.Date> {
  monday = date.monday()
  days_from(monday, 7).filter(day => day.monday() == monday)  // The year 0 begins on a Saturday.
}

fn outline(user: User, db: State, now: Moment, date: time.Date) -> DayOutline {
  claim is_outline_of(user, db, result) and result.date == date

  plan = db.plan(user, date)
  limits = days.limits_on(user, db, date, plan)
  rooms = limits.rooms.map((id, room) => RoomOutline {
    id,
    name: room.name,
    with_children: coverage
      .runs(plan, id, load => load.children.total() > 0)
      .filter(run => run.value)
      .map(run => run.span),
    shortages: coverage.shortages(plan, id, limits.ratios),
    is_ever_overfull: not coverage.overflows(plan, id, room.capacity).is_empty(),
  })

  DayOutline { date, is_over: state.is_over(date, now), is_empty: plan.is_empty(), rooms }
}

// The week shows the same rooms, shortages and overflows as the day's own screen.
spec fn is_outline_of(user: User, db: State, day: DayOutline) -> Bool {
  plan = db.saved_plan(day.date)
  limits = days.limits_on(user, db, day.date, plan)
  day.rooms.map(room => room.id) == limits.rooms.keys() and every shown in day.rooms {
    limits.rooms.get(shown.id) is some(room)
      and shown.shortages == coverage.shortages(plan, shown.id, db.saved_ratios())
      and shown.is_ever_overfull == not coverage.overflows(plan, shown.id, room.capacity).is_empty()
  }
}
