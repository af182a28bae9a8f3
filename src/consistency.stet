// How the days, the rooms and the staff list have to agree. `State.rules` tests these after every
// change. The mutations check first, so that they can refuse in plain words.
part of state

fn guard_consistency(before: State, after: State, edit tx: saved_state.Tx) {
  is_current = uses_only_what_is_there(before, after, tx.now)
  tx.guard_rule("a plan uses only the rooms and adults that are there that day", is_current)
  tx.guard_rule(
    "a room or an adult that's in any plan isn't deleted",
    keeps_what_is_used(before, after),
  )
  tx.guard_rule("nobody is on the staff list twice", lists_each_adult_once(before, after))
  tx.guard_rule(
    "a new merge leaves no room overfull or short",
    adds_only_safe_merges(before, after),
  )
  tx.guard_rule("a new loan doesn't leave its room short", adds_only_safe_loans(before, after))
  tx.guard_rule("nothing new runs past 11:59 pm", adds_nothing_late(before, after))
}

// Nobody counts as cover after they've left, and no child is expected in a room that has closed.
fn uses_only_what_is_there(before: State, after: State, now: Moment) -> Bool {
  after.days.all_changes(before.days, (date, _, _) => after.are_current([date], now))
    and after.adults.all_changes(
      before.adults,
      (id, _, _) => after.are_current(dates_with_adult(after, id), now),
    )
    and after.rooms.all_changes(
      before.rooms,
      (id, _, _) => after.are_current(dates_with_room(after, id), now),
    )
}

// A day that's over stays as it was, whoever has left since.
fn State.are_current(self, dates: [time.Date], now: Moment) -> Bool {
  dates.filter(date => not is_over(date, now)).all(date => {
    plan = @days.get(date)?.plan else return true
    plan.rooms().all(id => @rooms.get(id) is some(room) and room.is_open_on(date))
      and plan.shifts.all(shift => @adults.get(shift.adult) is some(adult) and adult.works_on(date))
  })
}

fn keeps_what_is_used(before: State, after: State) -> Bool {
  keeps_adults = after.adults.all_changes(before.adults, (id, _, adult) => {
    adult is not none or dates_with_adult(after, id).is_empty()
  })

  keeps_rooms = after.rooms.all_changes(before.rooms, (id, _, room) => {
    room is not none or dates_with_room(after, id).is_empty()
  })

  keeps_adults and keeps_rooms
}

fn lists_each_adult_once(before: State, after: State) -> Bool {
  after.adults.all_changes(before.adults, (_, _, changed) => {
    adult = changed else return true
    after.adults.all().values().count(other => is_same_name(other.name, adult.name)) == 1
  })
}

fn adds_only_safe_merges(before: State, after: State) -> Bool {
  after.days.all_changes(before.days, (_, old_day, new_day) => {
    plan = new_day?.plan else return true
    old_plan = old_day?.plan else Day {}
    limits = Limits { ratios: after.ratios, rooms: after.rooms.all().to_map() }
    plan.merges.all(
      merge => old_plan.merges.has(merge) or safe_merges.would_hold(plan, limits, merge)
    )
  })
}

// A loan that follows its shift to another room isn't new.
fn adds_only_safe_loans(before: State, after: State) -> Bool {
  after.days.all_changes(before.days, (_, old_day, new_day) => {
    plan = new_day?.plan else return true
    old_plan = old_day?.plan else Day {}
    plan.shifts.all(shift => shift.loans.all(loan => {
      old_plan.shifts.any(was => was.id == shift.id and was.loans.has(loan))
        or safe_loans.left_short(Timetable(plan), after.ratios, shift.room, loan.span) is none
    }))
  })
}

// A break or a loan is within its shift. An older plan may have a merge that ends at midnight.
fn adds_nothing_late(before: State, after: State) -> Bool {
  after.days.all_changes(before.days, (_, old_day, new_day) => {
    plan = new_day?.plan else return true
    old_plan = old_day?.plan else Day {}
    plan.counts.all(count => count.span.ends_before_midnight())
      and plan.shifts.all(shift => shift.span.ends_before_midnight())
      and plan.merges.all(merge => merge.span.ends_before_midnight() or old_plan.merges.has(merge))
  })
}

// A rule has no `User`, so it calls these two directly. Other code goes through access.stet.
fn dates_with_room(db: State, id: RoomId) -> List<time.Date> {
  db.days.all().keys().filter(date => db.days.read(date, day => day.plan.rooms().has(id)) == true)
}

fn dates_with_adult(db: State, id: AdultId) -> List<time.Date> {
  db.days.all().keys().filter(date => db.days.read(date, day => day.plan.uses_adult(id)) == true)
}
