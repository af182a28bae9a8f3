// These tests break each rule on purpose. The mutations never do, so nothing else would notice if
// one were weakened or removed.

import ../share/ratios { Children }
import ../share/spans { Span, span }
import ./day_plan { HeadCount, Merge }
import ./helpers/plans { acorns, birches, cedars, count_of, lent, shift_of }

// Ines works in Birches tomorrow, and Leo worked in Cedars last month. Tom and Acorns are in no
// plan.
fn sample_state() -> State {
  var sample = State {}
  sample.rooms.put(acorns, Room { name: "Acorns", capacity: 8 })
  sample.rooms.put(birches, Room { name: "Birches", capacity: 20 })
  sample.rooms.put(cedars, Room { name: "Cedars", capacity: 20 })
  for i, name in ["Tom", "Ines", "Leo"] { sample.adults.put(AdultId(i + 1), Adult { name }) }
  save_day(edit sample, today.with_day(2), Day { shifts: [shift_of(2, birches, span(800, 900))] })
  save_day(
    edit sample,
    time.Date { year: 1969, month: 12, day: 1 },
    Day { shifts: [shift_of(3, cedars, span(800, 900))] },
  )
  sample
}

// Returns whether the rules let Ann make this edit in that role.
fn is_allowed(role: Role, make_edit: fn(edit State)) -> Bool {
  is_allowed_from(sample_state(), role, make_edit)
}

fn is_allowed_from(before: State, role: Role, make_edit: fn(edit State)) -> Bool {
  var after = copy before, tx = saved_state.fake_tx("ann", Moment.epoch(), role.rank())
  make_edit(edit after)
  saved_state.run_rules(before, after, edit tx)
  tx.broken_rule is none
}

test "only a coordinator can set someone else's name" {
  expect is_allowed(:educator, current => current.names.put("ann", "Ann"))
  expect not is_allowed(:educator, current => current.names.put("bo", "Bo"))
  expect is_allowed(:coordinator, current => current.names.put("bo", "Bo"))
}

// They have no password, so they count as invited.
fn add_member(edit tx: saved_state.Tx, name: Str, role: Role) -> Text {
  id = members.add_account(edit tx, "{name}@example.com", members.no_password(), database).id
  members.set_role(edit tx, id, role.rank(), members.allowed_by_app(), database)
  id
}

test "an invitation lasts only while its sender could send it" {
  (own, given, is_disabled) = (each(Role.all), each(Role.all), each(false, true))
  var after = State {}, tx = saved_state.fake_tx("ann", Moment.epoch(), Role.director.rank())
  dana = add_member(edit tx, "dana", own)
  after.senders.put(add_member(edit tx, "sam", given), dana)
  if is_disabled {
    members.disable(edit tx, dana, members.allowed_by_app(), database)
  }

  saved_state.run_rules(State {}, after, edit tx)
  may_send = own is :director or (own is :coordinator and given is :educator)
  expect (tx.broken_rule?.text() == "an invitation lasts only while its sender could send it")
    == (is_disabled or not may_send)
}

test "whoever sets an invitation's role is saved as its sender" {
  var tx = saved_state.fake_tx("ann", Moment.epoch(), Role.director.rank())
  _ = add_member(edit tx, "sam", each(Role.all))
  saved_state.run_rules(State {}, State {}, edit tx)
  expect tx.broken_rule?.text() == "whoever sets an invitation's role is saved as its sender"
}

test "only a director can change a room" {
  (role, id) = (each(Role.all), each(acorns, RoomId(9)))
  larger = Room { name: "Hall", capacity: 30 }
  expect is_allowed(role, current => current.rooms.put(id, larger)) == (role is :director)
}

test "only a director can change the ratios" {
  (role, looser) = (each(Role.all), Ratios { ..starting_ratios, infants: 5 })
  expect is_allowed(role, current => { current.ratios = looser }) == (role is :director)
}

test "an educator can't change the staff list" {
  (role, maya) = (each(Role.all), Adult { name: "Maya" })
  expect is_allowed(role, current => current.adults.put(AdultId(9), maya))
    == (role is not :educator)
}

// The rules' clock reads the first moment of 1970.
const today = time.Date { year: 1970, month: 1, day: 1 }

fn save_day(edit current: State, date: time.Date, plan: Day) {
  current.days.put(date, SavedDay {
    plan,
    changed_by: "ann",
    changed_at: Moment.epoch(),
    revision: 1,
  })
}

test "an educator can't change a day" {
  role = each(Role.all)
  expect is_allowed(role, current => save_day(edit current, today, Day {}))
    == (role is not :educator)
}

test "a day that's over can't be changed" {
  date = time.Date { year: 1969, month: 12, day: each(30, 31) }
  expect is_allowed(:director, current => save_day(edit current, date, Day {})) == (date.day == 31)
}

// The proof that past days stay as they are takes `is_over` as it's written.
test "a day is over from noon UTC on the next" (date: time.Date) {
  noon = (date.plus_days(1) else return).start_of_day() + 12h
  expect not is_over(date, noon - 1ms) and is_over(date, noon) and is_over(date, noon + 9000h)
}

// Each of these has one entry more than the first, or has changed one.
fn plans_that_add() -> List<Day> {
  plan = Day { shifts: [shift_of(1, acorns, span(800, 900))] }
  [
    copy plan,
    Day { ..plan, counts: [count_of(acorns, span(800, 900), Children { twos: 1 })] },
    Day { ..plan, merges: [Merge { host: birches, guests: [acorns], span: span(800, 900) }] },
    Day { shifts: plan.shifts + [shift_of(2, acorns, span(800, 900))] },
    Day { shifts: [shift_of(1, acorns, span(800, 901))] },
    Day { shifts: [lent(plan.shifts[0], birches, span(800, 900))] },
  ]
}

test "nothing is added to a day that's too far ahead" {
  (days_ahead, plans) = (each(730, 731), plans_that_add())
  (date, plan) = (time.Date.from_day_number(days_ahead), plans[each(1..6)])
  var begun = sample_state()
  save_day(edit begun, date, plans[0])
  expect is_allowed_from(begun, :director, current => save_day(edit current, date, plan))
    == (days_ahead == 730)
  expect is_allowed(:director, current => save_day(edit current, date, Day {}))
    == (days_ahead == 730)
  expect is_allowed_from(begun, :director, current => save_day(edit current, date, Day {}))
}

test "a day that's too far ahead can lose a loan" {
  (date, shift) = (time.Date.from_day_number(731), shift_of(1, acorns, span(800, 900)))
  var begun = sample_state()
  save_day(edit begun, date, Day { shifts: [lent(shift, birches, span(800, 900))] })
  expect is_allowed_from(begun, :director, current => save_day(edit current, date, Day {
    shifts: [shift],
  }))
}

// The proof of that rule takes `is_too_far` as it's written.
test "a day can be planned from midnight UTC, 730 days before it" (date: time.Date) {
  midnight = (date.plus_days(-731) else return).start_of_day() + 24h
  expect is_too_far(date, midnight - 1ms) and not is_too_far(date, midnight)
  expect not is_too_far(date, midnight + 90_000h)
  expect last_day_to_plan(midnight) == date and last_day_to_plan(midnight + 24h - 1ms) == date
}

test "a new merge leaves no room overfull or short" {
  (preschool, (host, guest)) = (each(8..=11), each((acorns, birches), (birches, acorns)))
  plan = Day {
    counts: [count_of(guest, span(800, 900), Children { preschool })],
    shifts: [shift_of(1, host, span(800, 900))],
    merges: [Merge { host, guests: [guest], span: span(800, 900) }],
  }

  expect is_allowed(:director, current => save_day(edit current, today, plan))
    == (preschool <= if host == acorns { 8 } else { 10 })
}

test "a new loan doesn't leave its room short" {
  (shift, children_from) = (shift_of(1, acorns, span(800, 1000)), each(859, 900))
  counts: List<HeadCount> = [count_of(acorns, span(children_from, 1000), Children { twos: 1 })]
  plan = Day { counts, shifts: [lent(shift, birches, span(800, 900))] }
  expect is_allowed_plan(plan) == (children_from == 900)

  // One that's already there stays, whatever happens to the room.
  var begun = sample_state()
  save_day(edit begun, today, Day { shifts: plan.shifts })
  expect is_allowed_from(begun, :director, current => save_day(edit current, today, plan))
}

test "nothing new runs past 11:59 pm" {
  end = each(2359, 2400)
  plan = each(
    Day { counts: [count_of(acorns, span(2320, end), Children { twos: 1 })] },
    Day { shifts: [shift_of(1, acorns, span(2320, end))] },
    Day { merges: [Merge { host: birches, guests: [acorns], span: span(2320, end) }] },
  )

  expect is_allowed_plan(plan) == (end == 2359)
}

test "a plan uses only the rooms and adults that are there that day" {
  (plan, last_day) =
    (Day { shifts: [shift_of(1, acorns, span(800, 900))] }, today.plus_days(each(-1, 0)))
  expect is_allowed(:director, current => {
    save_day(edit current, today, plan)
    match each("adult", "room") {
      "adult" => current.adults.put(AdultId(1), Adult { name: "Tom", last_day })
      else => current.rooms.put(acorns, Room { name: "Acorns", capacity: 8, last_day })
    }
  }) == (last_day == today)

  stranger = Day { shifts: [shift_of(9, acorns, span(800, 900))] }
  expect not is_allowed(:director, current => save_day(edit current, today, stranger))
}

test "a last day can't be set before a shift that's still to come" {
  expect not is_allowed(:director, current => current.adults.put(AdultId(2), Adult {
    name: "Ines",
    last_day: today,
  }))

  expect not is_allowed(:director, current => current.rooms.put(birches, Room {
    name: "Birches",
    capacity: 20,
    last_day: today,
  }))
}

test "a room or an adult that's in any plan isn't deleted" {
  expect not is_allowed(:director, current => current.adults.remove(AdultId(3)))
  expect not is_allowed(:director, current => current.rooms.remove(cedars))
  expect is_allowed(:director, current => current.adults.remove(AdultId(1)))
  expect is_allowed(:director, current => current.rooms.remove(acorns))
}

test "nobody is on the staff list twice" {
  expect not is_allowed(:director, current => current.adults.put(AdultId(9), Adult { name: "TOM" }))
}

// ## The invariants

fn is_allowed_plan(plan: Day) -> Bool {
  is_allowed(:director, current => save_day(edit current, today, plan))
}

test "a room's head count periods don't overlap" {
  (room, start, twos) = (each(acorns, birches), each(759, 859, 900), Children { twos: 1 })
  var counts = [
    count_of(acorns, span(800, 900), twos),
    count_of(cedars, span(800, 900), twos),
    count_of(room, span(start, 1000), twos),
  ]

  if each(false, true) { counts.reverse() }
  expect is_allowed_plan(Day { counts }) == (room == birches or start == 900)
}

test "a shift's breaks don't overlap" {
  start = each(959, 1014, 1015)
  breaks: List<Span> = [span(1000, 1015), span(1200, 1230), span(start, 1030)]
  plan = Day {
    shifts: [
      shift_of(2, acorns, span(800, 1600)),
      shift_of(1, acorns, span(800, 1600), breaks: breaks),
    ],
  }

  expect is_allowed_plan(plan) == (start == 1015)
}

test "a room that has moved is in no other merge at that time" {
  (first, start) = (Merge { host: birches, guests: [acorns], span: span(800, 900) }, each(859, 900))
  (host, guest) = each(
    (birches, cedars),
    (birches, acorns),
    (cedars, acorns),
    (acorns, cedars),
    (cedars, birches),
  )
  second = Merge { host, guests: [guest], span: span(start, 1000) }
  expect is_allowed_plan(Day { merges: [first, second] })
    == (start == 900 or (host, guest) == (birches, cedars))
  expect not is_allowed_plan(Day { merges: [Merge { ..first, guests: [birches] }] })
}
