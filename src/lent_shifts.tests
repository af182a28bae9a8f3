// What becomes of a loan when its shift, its room or its day is changed.
import calls { Edit, Seen }
import tasks
import test_tabs { css }
import server/scenarios { TestClient, kill, start, wait }
import ../share/center { Adult, Room }
import ../share/spans { span, time_at }
import ./adults
import ./copying
import ./days { ShiftView }
import ./helpers/accounts { coordinator, director }
import ./helpers/entering { add_room, add_shift, hire, lend, load_sample, loan_of, working }
import ./helpers/reading { adult_called, day_of, first_shift_of, room_called }
import ./lending
import ./main { Lag, monday, play }
import ./rooms
import ./shifts { ShiftDetails }

with scenarios

// Returns his shift.
fn lend_ben(cora: TestClient) -> ShiftView {
  expect lend(cora, "Ben", "Maples", span(1400, 1445)) == "saved"
  first_shift_of(day_of(cora), "Ben")
}

fn edit_shift(cora: TestClient, shift: ShiftView, details: ShiftDetails) {
  _ = cora.send(Server.shifts.update(monday, shift.id, Edit.of(shift.details, details)))
}

fn loans_listed(reader: TestClient) -> List<Text> {
  day_of(reader).loans
    .map(it => "{it.shown.adult_name} from {it.shown.rooms_left.join(", ")}: {it.still_works}")
}

test "an edit that a shift's loan wouldn't fit is refused, and names the loan" {
  play(() => {
    cora = load_sample()
    shift = lend_ben(cora)
    (ben, explorers, maples) =
      (shift.details.adult, shift.details.room, room_called(day_of(cora), "Maples"))
    for (details, harm) in [
      (working(ben, explorers, span(1415, 1800)), "outside the shift"),
      (working(ben, explorers, span(1330, 1444)), "outside the shift"),
      (working(ben, explorers, shift.span, breaks: [span(1430, 1440)]), "on a break"),
      (working(ben, maples, shift.span), "to the shift's own room"),
    ] {
      expect edit_shift(cora, shift, details) fails e
        and e.message
          == "That would leave the loan to Maples, 2–2:45 pm, {harm}. Undo the loan first."
    }

    edit_shift(cora, shift, working(ben, explorers, span(1400, 1500), breaks: [span(1445, 1500)]))
    kill()
    start([])
    expect loans_listed(cora) == ["Ben Alvarez from Explorers: true"]
  })
}

test "a loan follows its shift to another adult, and goes when that's removed" with test_tabs {
  play(() => {
    cora = load_sample()
    shift = lend_ben(cora)
    edit_shift(cora, shift, ShiftDetails {
      ..shift.details,
      adult: adult_called(day_of(cora), "Omar"),
    })

    expect loans_listed(cora) == ["Omar Diaz from Explorers: true"]
    expect lend(cora, "Ben", "Maples", span(1400, 1445)) == "Ben Alvarez has no shift at that time."

    tab = cora.open_tab("/")
    tab.click(css("[aria-label=Explorers] .shift button", showing: "Omar"))
    expect tab.has_text(css("dialog"), "Lent to Maples, 2–2:45 pm.")
    tab.click("Remove shift")
    expect day_of(cora).loans.is_empty() and tab.count(css("dialog[open]")) == 0
  })
}

test "a loan follows its shift to another room, and is marked if that room is short" {
  play(() => {
    cora = load_sample()
    shift = lend_ben(cora)
    day = day_of(cora)
    edit_shift(cora, shift, ShiftDetails { ..shift.details, room: room_called(day, "Sprouts") })
    expect loans_listed(cora) == ["Ben Alvarez from Sprouts: true"]

    tom = first_shift_of(day, "Tom")
    edit_shift(cora, tom, ShiftDetails { ..tom.details, to: time_at(14 * 60 + 44) })
    expect loans_listed(cora) == ["Ben Alvarez from Sprouts: false"]
  })
}

test "a loan goes when its adult leaves, or its day is cleared" {
  play(() => {
    cora = load_sample()
    (shift, ben) = (lend_ben(cora), Adult { name: "Ben Alvarez" })
    if each(true, false) {
      left = Adult { ..ben, last_day: monday.plus_days(-1) }
      _ = cora.send(Server.adults.update(shift.details.adult, Edit.of(ben, left)))
    } else {
      cora.send(Server.copying.clear(monday, Seen.of(day_of(cora).revision)))
    }

    expect day_of(cora).loans.is_empty()
  })
}

test "a shift isn't removed by someone who hasn't seen its loan, until they press again"
    with test_tabs {
  play(() => {
    cora = load_sample()
    tab = coordinator("carl").open_tab("/")
    tab.click("Ben Alvarez in Explorers, 1:30–6 pm")
    shift = lend_ben(cora)
    expect cora.send(Server.shifts.remove(monday, shift.id, Seen.of(shift.details))) fails e
      and e.code == "changed_elsewhere"
    wait(each(0s, 15s))
    tab.click("Remove shift")
    expect day_of(cora).loans.size == 1
    wait(15s)
    tab.click("Remove shift")
    expect day_of(cora).loans.is_empty()
  })
}

test "a copy leaves out loans" {
  play(() => {
    (cora, saturday) = (load_sample(), monday.with_day(6))
    _ = lend_ben(cora)
    cora.send(Server.copying.copy_day(monday, [saturday]))
    copied = day_of(cora, date: saturday)
    expect copied.loans.is_empty() and copied.shortages.size == 4 and day_of(cora).loans.size == 1
  })
}

test "a room that only borrows someone is in the plan, and one that has closed can't borrow" {
  play(() => {
    (dee, hall, id) = (director(), Room { name: "Hall", capacity: 8 }, add_room("Hall", 8))
    add_shift(dee, working(hire("Maya"), add_room("Acorns", 8), span(800, 1600)))
    closing = Edit.of(hall, Room { ..hall, last_day: monday.plus_days(-1) })
    details = loan_of(adult_called(day_of(dee), "Maya"), id, span(900, 1000))
    if each(true, false) {
      dee.send(Server.lending.add(monday, details))
      expect dee.send(Server.rooms.update(id, closing)) fails e
        and e.message.starts_with("Hall is in the plan")
      expect dee.send(Server.rooms.delete(id, Seen.of(hall))) fails e
        and e.message.starts_with("Hall is in the plan")
    } else {
      _ = dee.send(Server.rooms.update(id, closing))
      expect dee.send(Server.lending.add(monday, details)) fails e
        and e.message == "Hall will have closed by that day."
    }
  })
}

test "of a loan and a break that are saved for the same time at once, just one is kept" (
  lags: [Lag; 2],
) {
  set_time_limit(5m)
  play(() => {
    (planners, maya) = ([coordinator("ann"), coordinator("bo")], hire("Maya"))
    (acorns, hall) = (add_room("Acorns", 8), add_room("Hall", 8))
    (shift, resting) = (
      working(maya, acorns, span(800, 1600)),
      working(maya, acorns, span(800, 1600), breaks: [span(1200, 1230)]),
    )
    id = add_shift(planners[0], shift)
    simulate(only: [], () => {
      replies = tasks.map_index(2, i => {
        wait(1ms * lags[i])
        if i == 0 {
          planners[i].post_call(Server.lending.add(monday, loan_of(maya, hall, span(1215, 1300))))
        } else {
          planners[i].post_call(Server.shifts.update(monday, id, Edit.of(shift, resting)))
        }
      })

      saved = copy day_of(planners[0]).shifts[0]
      expect replies.count(reply => reply.status() == 400 and reply.contains("on a break")) == 1
      expect replies.map(reply => reply.status() == 200)
        == [saved.loans.size == 1, saved.breaks.size == 1]
    })
  })
}
