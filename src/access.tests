import calls { Edit, Seen }
import server/access_test { Customer }
import server/scenarios { Reply, TestClient, anonymous, wait }
import server/two_worlds
import ../share/center { Adult, AdultId, Room, RoomId, ShiftId }
import ../share/ratios { Children }
import ../share/spans { span }
import ./account
import ./adults
import ./copying
import ./day_plan { Loan, Merge }
import ./head_counts { CountSheet }
import ./helpers/accounts { coordinator, director, educator, id_of, invite, invited }
import ./helpers/entering { add_room, add_shift, hire, loan_of, row, set_counts, working }
import ./helpers/reading { day_of }
import ./lending
import ./main { monday, play }
import ./merging
import ./people
import ./policy
import ./reset
import ./rooms
import ./sample
import ./shifts { ListedShift, ShiftDetails }

// This fails if a user can see or change what's another's, or use what's above their role. It finds
// each export by itself. What every account may read is listed as shared.
test "each route keeps users apart" with scenarios {
  set_time_limit(5m)
  access_test.run(play, set_up_users, [
    :shared("/_calls/reset/*"),
    :shared(reads),
    :untested("/_calls/sample/load"),  // It only works in an empty center. See sample.tests.
    // It adds rooms for each route that it tries, and with all of them at once it would run out.
    :untested(each("/_calls/lending/*", "{not_for_educators} /_calls/lending/*")),
  ])
}

// The test above lets a `:shared` route send anything. This one plays a scene twice, changing only
// a secret, and fails if any route then sends an outsider something different.
test "an educator can't tell what someone's email address is" with scenarios {
  set_time_limit(5m)
  two_worlds.run(play, worlds => {
    (dee, ed) = (director(), educator("ed"))
    _ = worlds.secretly_either(
      owner: dee,
      outsiders: [copy ed, anonymous()],
      () => dee.post_call(Server.people.invite("Ann", "ann@example.com", :educator)),
      () => dee.post_call(Server.people.invite("Ann", "amy@example.com", :educator)),
    )
    try_to_plan(ed)
    try_to_plan(anonymous())
  })
}

// Both worlds of these two make a call in secret. With a call in just one, the random cookies of a
// later sign-in differ, and sign-in would have to be left out.
test "a visitor can't tell whether the center has rooms, staff or plans" with scenarios {
  set_time_limit(5m)
  two_worlds.run(play, worlds => {
    dee = director()
    code = invite(dee, "vic")
    _ = worlds.secretly_either(
      owner: dee,
      outsiders: [anonymous()],
      () => dee.post_call(Server.sample.load(monday)),
      () => dee.post_call(Server.copying.clear(monday, Seen.of(0))),
    )
    try_to_plan(anonymous())
    try_to_get_in(["director"], code)
  })
}

test "a visitor can't tell who is invited, has joined or is disabled" with scenarios {
  set_time_limit(5m)
  two_worlds.run(play, worlds => {
    dee = director()
    code = invite(dee, "vic")
    _ = worlds.secretly_either(
      owner: dee,
      outsiders: [anonymous()],
      () => {
        wait(5s)  // The second world can wait for the first, but not the other way round.
        add_accounts(dee, "ann", "bo", "cy")
      },
      () => add_accounts(dee, "amy", "bea", "cat"),
    )
    try_to_plan(anonymous())
    try_to_get_in(["ann", "bo", "cy"], code)
  })
}

fn add_accounts(dee: TestClient, waiting: Str, joined: Str, disabled: Str) -> Reply {
  _ = invite(dee, waiting)
  for name in [joined, disabled] {
    anonymous().send(Server.reset.set_password(invite(dee, name), "their-own-password"))
  }

  dee.post_call(Server.people.set_disabled(id_of(dee, disabled), true))
}

// This visitor knows some addresses, and has a link of their own, but nobody else's password.
fn try_to_get_in(names: [Str], own_code: Str) {
  visitor = anonymous()
  for name in names {
    email = "{name}@example.com"
    expect visitor.post_call(Server.reset.send_link(email)).status() == 200
    expect visitor.post_call(Server.reset.set_password(email, "a-guess-at-it")).status() == 400

    // After five wrong passwords the server slows a guesser down, which mustn't tell either.
    for _ in 0..7 {
      expect visitor.post_call(Server.account.sign_in(email, "a-guess-at-it")).status() == 400
    }
  }

  expect visitor.post_call(Server.reset.set_password(own_code, "a-password")).status() == 200
}

// These are the calls whose arguments two_worlds can't make up.
fn try_to_plan(outsider: TestClient) {
  (shift, sheet) = (working(AdultId(6), RoomId(1), span(800, 900)), CountSheet { rows: [] })
  listed: List<ListedShift> = [ListedShift { details: shift, loans: [] }]
  replies = [
    outsider.post_call(Server.copying.copy_day(monday, [monday.with_day(8)])),
    outsider.post_call(Server.head_counts.set(monday, RoomId(1), Edit.of(sheet, sheet))),
    outsider.post_call(Server.lending.add(monday, loan_of(AdultId(6), RoomId(2), span(800, 900)))),
    outsider.post_call(Server.sample.load(monday)),
    outsider.post_call(Server.shifts.add(monday, shift)),
    outsider.post_call(Server.shifts.hand_over(monday, AdultId(6), Seen.of(listed), AdultId(17))),
    outsider.post_call(Server.shifts.update(monday, ShiftId(18), Edit.of(shift, shift))),
    outsider.post_call(Server.shifts.remove(monday, ShiftId(18), Seen.of(shift))),
  ]

  expect replies.all(reply => reply.status() is 401 | 403)
}

// What every account may read.
const reads = """
  /_calls/adults/list /_calls/copying/targets /_calls/days/get /_calls/policy/ratios
  /_calls/rooms/list /_calls/weeks/get /_calls/weeks/time_worked
  """

// These list what a lower role may use after `except`, so that a route that's added later is
// refused too.
const for_everyone = "/_calls/account/* /_calls/reset/* /_calls/sign_out /_calls/session {reads}"
const not_for_educators = "/_calls/* except {for_everyone}"
const not_for_coordinators = """
  /_calls/* except {for_everyone}
  /_calls/people/list /_calls/people/invite /_calls/people/withdraw /_calls/people/set_disabled
  /_calls/adults/* /_calls/head_counts/* /_calls/copying/* /_calls/merging/* /_calls/shifts/*
  /_calls/lending/*
  """

// This is called for each of two educators, on one server.
fn set_up_users(name: Str) -> Customer {
  (reader, signed_out, dee) = (educator(name), educator("old-{name}"), director())
  expect signed_out.post("/_calls/sign_out", "").status() == 204
  (cora, (leaver, leaver_id)) = (coordinator("cora-{name}"), invited("left-{name}", :coordinator))
  (room, adult) = change_the_center(dee, name)
  change_a_day(dee, name, room, adult)
  Customer {
    people: [reader],
    staff: [copy dee, copy cora],
    staff_only: [not_for_educators],
    refused: [(signed_out, "/_calls/account/me {reads}"), (cora, not_for_coordinators)],
    leavers: [(leaver, dee.new_call(Server.people.set_disabled(leaver_id, true)))],
  }
}

// This and the next give the test a request that works for each route.
fn change_the_center(dee: TestClient, name: Str) -> (RoomId, AdultId) {
  ratios = dee.send(Server.policy.ratios())
  _ = dee.send(Server.policy.set_ratios(Edit.of(ratios, ratios)))

  (room, adult) = (Room { name: "Room of {name}", capacity: 8 }, Adult { name: "Friend of {name}" })
  dee.send(Server.rooms.delete(dee.send(Server.rooms.add(room)), Seen.of(room)))
  dee.send(Server.adults.delete(dee.send(Server.adults.add(adult)), Seen.of(adult)))
  (room_id, adult_id) = (dee.send(Server.rooms.add(room)), dee.send(Server.adults.add(adult)))
  _ = dee.send(Server.rooms.update(room_id, Edit.of(room, room)))
  _ = dee.send(Server.adults.update(adult_id, Edit.of(adult, adult)))
  (room_id, adult_id)
}

fn change_a_day(dee: TestClient, name: Str, room: RoomId, adult: AdultId) {
  one_of_each = Children { infants: 1, toddlers: 1, twos: 1, preschool: 1, school_age: 1 }
  set_counts(dee, room, [row(800, 1700, one_of_each)])

  shift = working(adult, room, span(700, 1700), breaks: [span(1200, 1230)])
  shift_id = add_shift(dee, shift)
  _ = dee.send(Server.shifts.update(monday, shift_id, Edit.of(shift, shift)))
  loan = Loan { room: add_room("Spare of {name}", 8), span: span(700, 800) }
  dee.send(Server.lending.add(monday, loan_of(adult, loan.room, loan.span)))
  dee.send(Server.lending.remove(monday, shift_id, loan))
  listed: List<ListedShift> = [ListedShift { details: shift, loans: [] }]
  handed = ShiftDetails { ..shift, adult: hire("Substitute of {name}") }
  _ = dee.send(Server.shifts.hand_over(monday, adult, Seen.of(listed), handed.adult))
  dee.send(Server.shifts.remove(monday, shift_id, Seen.of(handed)))

  merge = Merge { host: loan.room, guests: [room], span: span(700, 800) }
  dee.send(Server.merging.add(monday, merge))
  dee.send(Server.merging.remove(monday, merge))

  tuesday = monday.with_day(2)
  dee.send(Server.copying.copy_day(monday, [tuesday]))
  dee.send(Server.copying.clear(tuesday, Seen.of(day_of(dee, date: tuesday).revision)))
}
