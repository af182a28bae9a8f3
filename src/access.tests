import calls { Edit, Seen }
import server/access_test { Customer }
import server/scenarios { TestClient, anonymous }
import server/two_worlds
import ../share/center { Adult, Room }
import ../share/ratios { Children }
import ../share/spans { span }
import ./account { coordinator, director, educator }
import ./day { Merge }
import ./head_counts { add_room, row, set_counts }
import ./main { monday, play }
import ./shifts { add_shift, working }
import ./people { invited }
import ./rooms
import ./policy
import ./adults
import ./merging
import ./copying
import ./days

// This fails if a user can see or change what's another's, or use what's above their role. It finds
// each export by itself. What every account may read is listed as shared.
test "each route keeps users apart" with scenarios {
  set_time_limit(5m)
  access_test.run(play, set_up_users, [
    :shared("/_calls/reset/*"),
    :shared(reads),
    :untested("/_calls/sample/load"),  // It only works in an empty center. See sample.tests.
  ])
}

// The test above lets a `:shared` route send anything. This one plays a scene twice, changing only
// a secret, and fails if any route then sends an outsider something different.
test "an educator can't tell what someone's email address is" with scenarios {
  set_time_limit(5m)
  two_worlds.run(play, worlds => {
    (admin, (bo, _)) = (director(), invited("bo"))
    _ = worlds.secretly_either(
      owner: admin,
      outsiders: [bo, anonymous()],
      () => admin.post_call(Server.people.invite("Ann", "ann@example.com", :educator)),
      () => admin.post_call(Server.people.invite("Ann", "amy@example.com", :educator)),
    )
  })
}

// What every account may read.
const reads = "/_calls/adults/list /_calls/copying/targets /_calls/days/get /_calls/policy/ratios /_calls/rooms/list /_calls/weeks/get"

// These list what a lower role may use after `except`, so that a route that's added later is
// refused too.
const for_everyone = "/_calls/account/* /_calls/reset/* /_calls/sign_out /_calls/session {reads}"
const not_for_educators = "/_calls/* except {for_everyone}"
const not_for_coordinators = """
  /_calls/* except {for_everyone}
  /_calls/people/list /_calls/people/invite /_calls/people/withdraw /_calls/people/set_disabled
  /_calls/adults/* /_calls/head_counts/* /_calls/copying/* /_calls/merging/* /_calls/shifts/*
  """

// This is called for each of two educators, on one server.
fn set_up_users(name: Str) -> Customer {
  (reader, signed_out, dee) = (educator(name), educator("old-{name}"), director())
  expect signed_out.post("/_calls/sign_out", "").status() == 204
  (cora, (leaver, leaver_id)) = (coordinator("cora-{name}"), invited("left-{name}", :coordinator))
  make_each_change(dee, name)
  Customer {
    people: [reader],
    staff: [copy dee, copy cora],
    staff_only: [not_for_educators],
    refused: [(signed_out, "/_calls/account/me {reads}"), (cora, not_for_coordinators)],
    leavers: [(leaver, dee.new_call(Server.people.set_disabled(leaver_id, true)))],
  }
}

// Gives the test a request that works for each route.
fn make_each_change(dee: TestClient, name: Str) {
  room = Room { name: "Room of {name}", capacity: 8 }
  room_id = dee.send(Server.rooms.add(room))
  _ = dee.send(Server.rooms.update(room_id, Edit.of(room, room)))
  adult = Adult { name: "Friend of {name}" }
  adult_id = dee.send(Server.adults.add(adult))
  _ = dee.send(Server.adults.update(adult_id, Edit.of(adult, adult)))
  set_counts(dee, room_id, [
    row(800, 1700, Children { infants: 1, toddlers: 1, twos: 1, preschool: 1, school_age: 1 }),
  ])
  shift = working(adult_id, room_id, span(800, 1700), breaks: [span(1200, 1230)])
  shift_id = add_shift(dee, shift)
  _ = dee.send(Server.shifts.update(monday, shift_id, Edit.of(shift, shift)))
  dee.send(Server.shifts.remove(monday, shift_id, Seen.of(shift)))
  spare_room = add_room("Spare of {name}", 8)
  merge = Merge { host: spare_room, guests: [room_id], span: span(700, 800) }
  dee.send(Server.merging.add(monday, merge))
  dee.send(Server.merging.remove(monday, merge))
  (unused_room, unused_adult) = (Room { ..room, name: "Old {name}" }, Adult { name: "Old {name}" })
  dee.send(Server.rooms.delete(dee.send(Server.rooms.add(unused_room)), Seen.of(unused_room)))
  dee.send(Server.adults.delete(dee.send(Server.adults.add(unused_adult)), Seen.of(unused_adult)))
  tuesday = monday.with_day(2)
  dee.send(Server.copying.copy_day(monday, [tuesday]))
  dee.send(Server.copying.clear(tuesday, Seen.of(dee.send(Server.days.get(tuesday)).revision)))
  ratios = dee.send(Server.policy.ratios())
  _ = dee.send(Server.policy.set_ratios(Edit.of(ratios, ratios)))
}
