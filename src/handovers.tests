// Handing an adult's day to a substitute. Most of these begin from the sample's first day.
import calls { Edit, Seen }
import time
import server/scenarios { TestClient, kill, move_clock, start }
import ../share/center { Adult, AdultId }
import ../share/ratios { Children }
import ../share/spans { span, Span }
import ./account { director, educator }
import ./adults
import ./copying
import ./days { DayView }
import ./head_counts { add_room, row, set_counts }
import ./lending { adult_called, day_of, lend, load_sample, room_called }
import ./main { date_of, monday, play }
import ./shifts { add_shift, hire, ListedShift, ShiftDetails, working }

with scenarios

// What the dialog would list.
pub fn listed(day: DayView, adult: AdultId) -> Seen<List<ListedShift>> {
  own = day.shifts.filter(shift => shift.details.adult == adult)
  Seen.of(own.map(shift => ListedShift {
    details: shift.details,
    loans: shift.loans.map(lent => lent.loan),
  }))
}

// Hands over from a screen that shows `day`. Returns why it's refused, or how many went to whom.
fn hand_over_on(day: DayView, planner: TestClient, adult: Str, substitute: Str) -> Text {
  (from, to) = (adult_called(day, adult), adult_called(day, substitute))
  done = planner.send(Server.shifts.hand_over(day.date, from, listed(day, from), to)) catch e {
    return if e.code == "changed_elsewhere" { "out of date" } else { e.message }
  }

  "{done.shift_count} to {done.substitute_name}"
}

pub fn hand_over(planner: TestClient, adult: Str, substitute: Str) -> Text {
  hand_over_on(day_of(planner), planner, adult, substitute)
}

fn shifts_of(day: DayView, name: Str) -> List<Text> {
  day.shifts
    .filter(shift => shift.adult_name.starts_with(name))
    .map(shift => "{shift.room_name} {shift.span.text()}")
}

test "a handover changes only whose the shifts are, and handing them back restores the plan" {
  play(() => {
    (cora, tuesday) = (load_sample(), monday.with_day(2))
    (before, next_day) = (day_of(cora), day_of(cora, date: tuesday))
    expect hand_over(cora, "Flo", "Omar") == "5 to Omar Diaz"
    kill()
    start([])

    after = day_of(cora)
    expect shifts_of(after, "Omar") == shifts_of(before, "Flo")
      and shifts_of(after, "Flo").is_empty()
    expect (after.rooms, after.adults, after.shortages)
      == (before.rooms, before.adults, before.shortages)
    expect after.last_change?.by == "cora" and day_of(cora, date: tuesday) == next_day

    expect hand_over(cora, "Omar", "Flo") == "5 to Flo Bennett"
    expect DayView { ..day_of(cora), revision: before.revision, last_change: before.last_change }
      == before
  })
}

test "a handover to the same adult, or of no shifts, is refused and changes nothing" {
  play(() => {
    cora = load_sample()
    before = day_of(cora)
    expect hand_over(cora, "Omar", "Flo") == "Omar Diaz has no shifts that day to hand over."
    expect hand_over(cora, "Flo", "Flo")
      == "Flo Bennett can't be their own substitute. Choose someone else."
    expect day_of(cora) == before
  })
}

test "if the substitute is busy for a minute of any shift, none is handed over" {
  play(() => {
    cora = load_sample()
    day = day_of(cora)
    (omar, maples) = (adult_called(day, "Omar"), room_called(day, "Maples"))
    (adult, hours, breaks) = each<(Str, Span, List<Span>)>(
      ("Flo", span(1000, 1131), []),
      ("Flo", span(1629, 1700), []),
      ("Flo", span(1430, 1600), [span(1530, 1600)]),  // He'd be on his own break.
      ("Leo", span(1400, 1445), []),                  // That's Leo's break.
    )

    add_shift(cora, working(omar, maples, hours, breaks: breaks))
    before = day_of(cora)
    expect hand_over(cora, adult, "Omar")
      == "Omar Diaz already has a shift in Maples, {hours.text()}."
    expect day_of(cora) == before
  })
}

test "a substitute's own shift may fill a gap between those that they're handed" {
  play(() => {
    cora = load_sample()
    day = day_of(cora)
    add_shift(
      cora,
      working(adult_called(day, "Omar"), room_called(day, "Maples"), span(1430, 1530)),
    )
    expect hand_over(cora, "Flo", "Omar") == "5 to Omar Diaz"
    expect shifts_of(day_of(cora), "Omar")[3..]
      == ["Acorns 1:30–2:30 pm", "Maples 2:30–3:30 pm", "Ducklings 3:30–4:30 pm"]
  })
}

test "a substitute has to be on that day's staff list" {
  play(() => {
    (cora, zoe, entry) = (load_sample(), hire("Zoe"), Adult { name: "Zoe" })
    before = day_of(cora)
    left = Adult { ..entry, last_day: monday.plus_days(-1) }
    _ = cora.send(Server.adults.update(zoe, Edit.of(entry, left)))
    expect hand_over_on(before, cora, "Flo", "Zoe") == "Zoe will have left by that day."
    cora.send(Server.adults.delete(zoe, Seen.of(left)))
    expect hand_over_on(before, cora, "Flo", "Zoe") == "That person is no longer on the staff list."
    expect day_of(cora).shifts == before.shifts
  })
}

test "a handover needs a coordinator, and a day that's neither over nor too far ahead" {
  play(() => {
    cora = load_sample()
    before = day_of(cora)
    (flo, omar) = (adult_called(before, "Flo"), adult_called(before, "Omar"))
    expect educator("ed")
        .send(Server.shifts.hand_over(monday, flo, listed(before, flo), omar)) fails e
      and e.kind is :forbidden
    expect hand_over_on(day_of(cora, date: date_of("2029-03-01")), cora, "Flo", "Omar")
      == "The last day that can be planned is February 28, 2029."
    move_clock(27h)
    expect hand_over(director(), "Flo", "Omar") == "That day is over, so its plan can't be changed."
    expect day_of(director()).shifts == before.shifts
  })
}

test "a handover is stopped by an unseen change to that adult's shifts, and by no other" {
  play(() => {
    cora = load_sample()
    seen = day_of(cora)
    name = each("Ben Alvarez", "Tom Reed")
    shift = seen.shifts.first_where(it => it.adult_name == name) else panic("he works")
    match each("add", "edit", "lend") {
      "add" => add_shift(cora, working(shift.details.adult, shift.details.room, span(600, 700)))
      "edit" => {
        moved = ShiftDetails { ..shift.details, room: room_called(seen, "Acorns") }
        _ = cora.send(Server.shifts.update(monday, shift.id, Edit.of(shift.details, moved)))
      }
      else => {
        set_counts(cora, shift.details.room, [])
        expect lend(cora, name, "Maples", span(1400, 1445)) == "saved"
      }
    }

    expect hand_over_on(seen, cora, "Ben", "Omar")
      == if name == "Ben Alvarez" { "out of date" } else { "1 to Omar Diaz" }
  })
}

test "a loan that no longer works is handed over with its shift, and stays marked" {
  play(() => {
    cora = load_sample()
    lend(cora, "Ben", "Maples", span(1400, 1445))
    set_counts(cora, room_called(day_of(cora), "Explorers"), [
      row(1400, 1500, Children { school_age: 5 }),
    ])
    expect hand_over(cora, "Ben", "Omar") == "1 to Omar Diaz"
    expect day_of(cora).loans.map(it => "{it.shown.adult_name}: {it.still_works}")
      == ["Omar Diaz: false"]
  })
}

test "shifts that were handed over can be edited, removed, copied and handed over again" {
  play(() => {
    (cora, saturday, _) = (load_sample(), monday.with_day(6), hire("Zoe"))
    expect hand_over(cora, "Hana", "Omar") == "2 to Omar Diaz"
    [early, late] =
      day_of(cora).shifts.filter(shift => shift.adult_name == "Omar Diaz") else panic("he has two")
    longer = working(late.details.adult, late.details.room, span(1500, 1800))
    _ = cora.send(Server.shifts.update(monday, late.id, Edit.of(late.details, longer)))
    cora.send(Server.shifts.remove(monday, early.id, Seen.of(early.details)))
    cora.send(Server.copying.copy_day(monday, [saturday]))

    // A copy has the same ids as its source, and isn't touched all the same.
    expect hand_over(cora, "Omar", "Zoe") == "1 to Zoe"
    expect shifts_of(day_of(cora), "Zoe") == ["Explorers 3–6 pm"]
    expect shifts_of(day_of(cora, date: saturday), "Omar") == ["Explorers 3–6 pm"]
  })
}
