// Handing an adult's day to a substitute. Most of these begin from the sample's first day.
import calls { Edit, Seen }
import tasks
import test_tabs { BrowserTab, css, open_blank_tab }
import server/scenarios { TestClient, kill, move_clock, start, wait }
import ../share/center { Adult }
import ../share/ratios { Children }
import ../share/spans { span, Span }
import ./adults
import ./copying
import ./day_plan { Merge }
import ./days { DayView }
import ./helpers/accounts { coordinator, director, educator, sign_in_by_form }
import ./helpers/entering { add_shift, hire, lend, listed, load_sample, row, set_counts, working }
import ./helpers/reading { adult_called, day_of, drawn_spans, first_shift_of, room_called }
import ./main { date_of, Lag, monday, play }
import ./merging
import ./shifts { ShiftDetails }

with scenarios

// Hands over from a screen that shows `day`. Returns why it's refused, or how many went to whom.
fn hand_over_on(day: DayView, planner: TestClient, adult: Str, substitute: Str) -> Text {
  (from, to) = (adult_called(day, adult), adult_called(day, substitute))
  done = planner.send(Server.shifts.hand_over(day.date, from, listed(day, from), to)) catch e {
    return if e.code == "changed_elsewhere" { "out of date" } else { e.message }
  }

  "{done.shift_count} to {done.substitute_name}"
}

fn hand_over(planner: TestClient, adult: Str, substitute: Str) -> Text {
  hand_over_on(day_of(planner), planner, adult, substitute)
}

fn shifts_of(day: DayView, name: Str) -> List<Text> {
  day.shifts
    .filter(shift => shift.adult_name.starts_with(name))
    .map(shift => "{shift.room_name} {shift.span.text()}")
}

test "a handover changes only whose the shifts are, and handing them back restores the plan" {
  play(() => {
    (cora, tuesday) = (load_sample(), monday.with_day(2))
    (before, next_day) = (day_of(cora), day_of(cora, date: tuesday))
    expect hand_over(cora, "Flo", "Omar") == "5 to Omar Diaz"
    kill()
    start([])

    after = day_of(cora)
    expect shifts_of(after, "Omar") == shifts_of(before, "Flo")
      and shifts_of(after, "Flo").is_empty()
    expect (after.rooms, after.adults, after.shortages)
      == (before.rooms, before.adults, before.shortages)
    expect after.last_change?.by == "cora" and day_of(cora, date: tuesday) == next_day

    expect hand_over(cora, "Omar", "Flo") == "5 to Flo Bennett"
    expect DayView { ..day_of(cora), revision: before.revision, last_change: before.last_change }
      == before
  })
}

test "a handover to the same adult, or of no shifts, is refused and changes nothing" {
  play(() => {
    cora = load_sample()
    before = day_of(cora)
    expect hand_over(cora, "Omar", "Flo") == "Omar Diaz has no shifts that day to hand over."
    expect hand_over(cora, "Flo", "Flo")
      == "Flo Bennett can't be their own substitute. Choose someone else."
    expect day_of(cora) == before
  })
}

test "if the substitute is busy for a minute of any shift, none is handed over" {
  play(() => {
    cora = load_sample()
    day = day_of(cora)
    (omar, maples) = (adult_called(day, "Omar"), room_called(day, "Maples"))
    (adult, hours, breaks) = each<(Str, Span, List<Span>)>(
      ("Flo", span(1000, 1131), []),
      ("Flo", span(1629, 1700), []),
      ("Flo", span(1430, 1600), [span(1530, 1600)]),  // He'd be on his own break.
      ("Leo", span(1400, 1445), []),                  // That's Leo's break.
    )

    add_shift(cora, working(omar, maples, hours, breaks: breaks))
    before = day_of(cora)
    expect hand_over(cora, adult, "Omar")
      == "Omar Diaz already has a shift in Maples, {hours.text()}."
    expect day_of(cora) == before
  })
}

test "a substitute's own shift may fill a gap between those that they're handed" {
  play(() => {
    cora = load_sample()
    day = day_of(cora)
    add_shift(
      cora,
      working(adult_called(day, "Omar"), room_called(day, "Maples"), span(1430, 1530)),
    )
    expect hand_over(cora, "Flo", "Omar") == "5 to Omar Diaz"
    expect shifts_of(day_of(cora), "Omar")[3..]
      == ["Acorns 1:30–2:30 pm", "Maples 2:30–3:30 pm", "Ducklings 3:30–4:30 pm"]
  })
}

test "a substitute has to be on that day's staff list" {
  play(() => {
    (cora, zoe, entry) = (load_sample(), hire("Zoe"), Adult { name: "Zoe" })
    before = day_of(cora)
    left = Adult { ..entry, last_day: monday.plus_days(-1) }
    _ = cora.send(Server.adults.update(zoe, Edit.of(entry, left)))
    expect hand_over_on(before, cora, "Flo", "Zoe") == "Zoe will have left by that day."
    cora.send(Server.adults.delete(zoe, Seen.of(left)))
    expect hand_over_on(before, cora, "Flo", "Zoe") == "That person is no longer on the staff list."
    expect day_of(cora).shifts == before.shifts
  })
}

test "a handover needs a coordinator, and a day that's neither over nor too far ahead" {
  play(() => {
    cora = load_sample()
    before = day_of(cora)
    (flo, omar) = (adult_called(before, "Flo"), adult_called(before, "Omar"))
    expect educator("ed")
        .send(Server.shifts.hand_over(monday, flo, listed(before, flo), omar)) fails e
      and e.kind is :forbidden
    expect hand_over_on(day_of(cora, date: date_of("2029-03-01")), cora, "Flo", "Omar")
      == "The last day that can be planned is February 28, 2029."
    move_clock(27h)
    expect hand_over(director(), "Flo", "Omar") == "That day is over, so its plan can't be changed."
    expect day_of(director()).shifts == before.shifts
  })
}

test "a handover is stopped by an unseen change to that adult's shifts, and by no other" {
  play(() => {
    cora = load_sample()
    seen = day_of(cora)
    name = each("Ben Alvarez", "Tom Reed")
    shift = first_shift_of(seen, name)
    match each("add", "edit", "lend") {
      "add" => add_shift(cora, working(shift.details.adult, shift.details.room, span(600, 700)))
      "edit" => {
        moved = ShiftDetails { ..shift.details, room: room_called(seen, "Acorns") }
        _ = cora.send(Server.shifts.update(monday, shift.id, Edit.of(shift.details, moved)))
      }
      else => {
        set_counts(cora, shift.details.room, [])
        expect lend(cora, name, "Maples", span(1400, 1445)) == "saved"
      }
    }

    expect hand_over_on(seen, cora, "Ben", "Omar")
      == if name == "Ben Alvarez" { "out of date" } else { "1 to Omar Diaz" }
  })
}

test "a loan that no longer works is handed over with its shift, and stays marked" {
  play(() => {
    cora = load_sample()
    lend(cora, "Ben", "Maples", span(1400, 1445))
    set_counts(cora, room_called(day_of(cora), "Explorers"), [
      row(1400, 1500, Children { school_age: 5 }),
    ])
    expect hand_over(cora, "Ben", "Omar") == "1 to Omar Diaz"
    expect day_of(cora).loans.map(it => "{it.shown.adult_name}: {it.still_works}")
      == ["Omar Diaz: false"]
  })
}

test "shifts that were handed over can be edited, removed, copied and handed over again" {
  play(() => {
    (cora, saturday, _) = (load_sample(), monday.with_day(6), hire("Zoe"))
    expect hand_over(cora, "Hana", "Omar") == "2 to Omar Diaz"
    [early, late] =
      day_of(cora).shifts.filter(shift => shift.adult_name == "Omar Diaz") else panic("he has two")
    longer = working(late.details.adult, late.details.room, span(1500, 1800))
    _ = cora.send(Server.shifts.update(monday, late.id, Edit.of(late.details, longer)))
    cora.send(Server.shifts.remove(monday, early.id, Seen.of(early.details)))
    cora.send(Server.copying.copy_day(monday, [saturday]))

    // A copy has the same ids as its source, and isn't touched all the same.
    expect hand_over(cora, "Omar", "Zoe") == "1 to Zoe"
    expect shifts_of(day_of(cora), "Zoe") == ["Explorers 3–6 pm"]
    expect shifts_of(day_of(cora, date: saturday), "Omar") == ["Explorers 3–6 pm"]
  })
}

type Rival = to_someone_else | to_the_same_substitute | shift_for_substitute

test "of a handover and a save that it can't stand beside, just one is kept, and all of it" (
  rival: Rival,
  lags: [Lag; 2],
) {
  set_time_limit(5m)
  play(() => {
    (planners, zoe) = ([load_sample(), coordinator("bo")], hire("Zoe"))
    day = day_of(planners[0])
    (flo, hana, omar) =
      (adult_called(day, "Flo"), adult_called(day, "Hana"), adult_called(day, "Omar"))
    late_shift = working(omar, room_called(day, "Maples"), span(1600, 1700))
    simulate(only: [], () => {
      replies = tasks.map_index(2, i => {
        wait(1ms * lags[i])
        planner = planners[i]
        if i == 0 {
          return planner.post_call(Server.shifts.hand_over(monday, flo, listed(day, flo), omar))
        }

        match rival {
          :to_someone_else =>
            planner.post_call(Server.shifts.hand_over(monday, flo, listed(day, flo), zoe))
          :to_the_same_substitute =>
            planner.post_call(Server.shifts.hand_over(monday, hana, listed(day, hana), omar))
          :shift_for_substitute => planner.post_call(Server.shifts.add(monday, late_shift))
        }
      })

      expect replies.map(reply => reply.status()).sorted() == [200, 400]
      after = day_of(planners[0])
      expect ["Flo", "Hana", "Omar", "Zoe"].map(name => shifts_of(after, name).size)
        == match rival {
          _ if replies[0].status() == 200 => [0, 2, 5, 0]
          :to_someone_else => [0, 2, 0, 5]
          :to_the_same_substitute => [5, 0, 2, 0]
          :shift_for_substitute => [5, 2, 1, 0]
        }
    })
  })
}

test "a handover is saved whole or not at all, even if the server crashes" {
  set_time_limit(2m)
  play(() => {
    cora = load_sample()
    day = day_of(cora)
    (flo, omar) = (adult_called(day, "Flo"), adult_called(day, "Omar"))
    reply =
      simulate(() => cora.post_call(Server.shifts.hand_over(monday, flo, listed(day, flo), omar)))
    kill()
    start([])
    after = day_of(cora)
    counts = (shifts_of(after, "Flo").size, shifts_of(after, "Omar").size)
    expect counts == (0, 5) or (counts == (5, 0) and reply.end is not :status(200))
  })
}

// ## Through the page

const by_adult = "/days/2027-03-01?tab=adults"
const question = "Who will take over?"

fn hand_over_in(tab: BrowserTab, adult: Str, substitute: Str) {
  tab.click("Hand over {adult}'s day")
  tab.type(question, substitute)
  tab.click("Save")
}

fn row_of(name: Str) -> Text { `.chart-row[aria-label="` + name + `"]` }
fn hours_of(tab: BrowserTab, name: Str) -> Text { tab.texts(css("{row_of(name)} small")).join("") }
fn bars_of(tab: BrowserTab, name: Str) -> Int { tab.count(css("{row_of(name)} .shift")) }

test "a floater's five shifts are listed, handed over, and handed back" with test_tabs {
  play(() => {
    cora = load_sample()
    (before, tab) = (day_of(cora), cora.open_tab(by_adult))
    tab.click("Hand over Flo Bennett's day")
    expect tab.texts(css(".handed li")) == [
      "Ducklings, 11:30 am–12 pm",
      "Sprouts, 12–1 pm",
      "Ducklings, 1–1:30 pm",
      "Acorns, 1:30–2:30 pm",
      "Ducklings, 3:30–4:30 pm",
    ]
    tab.type(question, "Omar Diaz")
    tab.click("Save")
    expect tab.is_visible("5 shifts went to Omar Diaz") and tab.count(css("dialog[open]")) == 0
    expect hours_of(tab, "Omar Diaz") == "4 h" and hours_of(tab, "Flo Bennett") == "No shifts"
    expect tab.texts(css("{row_of("Omar Diaz")} .shift b"))
      == ["Ducklings", "Sprouts", "Ducklings", "Acorns", "Ducklings"]
    expect drawn_spans(tab, "{row_of("Omar Diaz")} .shift")
      == ["11:30 am–12 pm", "12–1 pm", "1–1:30 pm", "1:30–2:30 pm", "3:30–4:30 pm"]
    expect tab.texts(css(".figures dd")) == ["4", "2 h 15 min", "59", "11"]

    tab.click("Next day")
    expect bars_of(tab, "Flo Bennett") == 5 and bars_of(tab, "Omar Diaz") == 3
    tab.click("Previous day")
    hand_over_in(tab, "Omar Diaz", "Flo Bennett")
    expect day_of(cora).shifts == before.shifts and tab.stored_keys(:unsent).is_empty()
  })
}

test "a substitute takes the break, and goes with the room's merge" with test_tabs {
  play(() => {
    cora = load_sample()
    day = day_of(cora)
    (host, guest) = (room_called(day, "Explorers"), room_called(day, "Maples"))
    cora.send(Server.merging.add(monday, Merge { host, guests: [guest], span: span(1500, 1530) }))
    tab = cora.open_tab(by_adult)
    tab.click("Hand over Leo Marsh's day")
    expect tab.texts(css(".handed li > *")) == ["Maples, 9 am–6 pm", "Break 2–2:45 pm"]
    tab.type(question, "Omar Diaz")
    tab.click("Save")
    expect tab.is_visible("1 shift went to Omar Diaz")
    expect tab.is_visible(
      "Omar Diaz in Maples, 9 am–6 pm, break 2–2:45 pm, merged into Explorers 3–3:30 pm"
    )
    expect hours_of(tab, "Omar Diaz") == "8 h 15 min" and tab.count(css(".shortage")) == 3
    expect day_of(cora).merges.map(planned => planned.still_works) == [true]
  })
}

test "a substitute takes the loan, which can still be undone" with test_tabs {
  play(() => {
    cora = load_sample()
    lend(cora, "Ben", "Maples", span(1400, 1445))
    tab = cora.open_tab(by_adult)
    tab.click("Hand over Ben Alvarez's day")
    expect tab.texts(css(".handed li > *")) == ["Explorers, 1:30–6 pm", "Lent to Maples, 2–2:45 pm"]
    tab.type(question, "Omar Diaz")
    tab.click("Save")
    expect hours_of(tab, "Omar Diaz") == "4 h 30 min" and tab.count(css(".shortage")) == 3
    expect tab.texts(css(".planned-loan p")) == ["Lend Omar Diaz from Explorers to Maples"]
    tab.click("Undo: Lend Omar Diaz to Maples, 2–2:45 pm")
    expect tab.count(css(".shortage")) == 4
  })
}

test "a substitute keeps their own shift, and one adult fewer is working" with test_tabs {
  play(() => {
    cora = load_sample()
    day = day_of(cora)
    add_shift(
      cora,
      working(adult_called(day, "Omar"), room_called(day, "Sprouts"), span(800, 1000)),
    )
    tab = cora.open_tab(by_adult)
    expect tab.texts(css(".figures dd")).last() == "12"
    hand_over_in(tab, "Flo Bennett", "Omar Diaz")
    expect tab.is_visible("5 shifts went to Omar Diaz")
    expect bars_of(tab, "Omar Diaz") == 6 and hours_of(tab, "Omar Diaz") == "6 h"
    expect tab.texts(css(".figures dd")).last() == "11"
  })
}

test "the others on the day's list are offered, and one who is busy is marked and refused"
    with test_tabs {
  play(() => {
    cora = load_sample()
    _ = cora.send(Server.adults.add(Adult { name: "Zoe", last_day: monday.plus_days(-1) }))
    (before, tab) = (day_of(cora), cora.open_tab(by_adult))
    expect tab.count(css(".hand-over")) == 11 and not tab.is_visible("Hand over Omar Diaz's day")

    // Hana's early shift isn't in the way.
    busy = "Hana Sato (busy in Explorers, 3:30–6 pm)"
    hand_over_in(tab, "Flo Bennett", busy)
    expect tab.texts(css("option")).map(text => text.words().list()[0]).join(" ")
      == "Choose Ben Grace Hana Ines Leo Maya Noor Omar Priya Sam Tom"
    expect tab.is_visible("Hana Sato already has a shift in Explorers, 3:30–6 pm.")
    expect day_of(cora) == before
  })
}

test "there's no button for an educator, or once the day is over" with test_tabs {
  play(() => {
    _ = load_sample()
    is_over = each(false, true)
    if is_over { move_clock(27h) }
    tab = (if is_over { director() } else { educator("ed") }).open_tab(by_adult)
    expect hours_of(tab, "Flo Bennett") == "4 h" and tab.count(css(".hand-over")) == 0
  })
}

test "a shift that's added while the dialog is open stops the handover once" with test_tabs {
  play(() => {
    cora = load_sample()
    (day, tab) = (day_of(cora), coordinator("carl").open_tab(by_adult))
    tab.click("Hand over Flo Bennett's day")
    tab.type(question, "Omar Diaz")
    add_shift(cora, working(adult_called(day, "Flo"), room_called(day, "Maples"), span(800, 900)))
    wait(each(0s, 15s))
    tab.click("Save")
    expect shifts_of(day_of(cora), "Omar").is_empty() and tab.count(css(".form-error")) == 1
    expect tab.count(css(".handed li")) == 6
    tab.click("Save")
    expect tab.is_visible("6 shifts went to Omar Diaz")
  })
}

test "of two coordinators who hand over the same day, the second is told why not" with test_tabs {
  play(() => {
    (cora, _) = (load_sample(), hire("Zoe"))
    tab = coordinator("carl").open_tab(by_adult)
    tab.click("Hand over Flo Bennett's day")
    tab.type(question, "Zoe")
    tab.set_network(:late_request(2s))
    tab.click("Save")
    expect hand_over(cora, "Flo", "Omar") == "5 to Omar Diaz"
    wait(15s)
    expect tab.is_visible("Flo Bennett has no shifts that day to hand over.")
    expect tab.texts(css(".handed li")) == ["No shifts"] and hours_of(tab, "Zoe") == "No shifts"
  })
}

test "a handover is reported as saved, whatever the network does" with test_tabs {
  play(() => {
    tab = load_sample().open_tab(by_adult)
    tab.click("Hand over Flo Bennett's day")
    tab.type(question, "Omar Diaz")
    tab.set_network(each(:lost_request(1), :lost_reply(1), :repeat(5s)))
    tab.click("Save")
    expect test_tabs.becomes_true(45s, () => tab.is_visible("5 shifts went to Omar Diaz"))
    wait(10s)
    expect bars_of(tab, "Omar Diaz") == 5 and tab.count(css("dialog[open]")) == 0
  })
}

test "the substitute who was chosen comes back for that adult, unless it was canceled"
    with test_tabs {
  play(() => {
    tab = load_sample().open_tab(by_adult)
    tab.click("Hand over Flo Bennett's day")
    tab.type(question, "Omar Diaz")
    (chosen, is_canceled) = (tab.value(question), each(false, true))
    if is_canceled { tab.click("Cancel") } else { tab.press("escape") }
    wait(1s)
    tab.click("Hand over Leo Marsh's day")
    expect tab.value(question) == ""
    for target in ["Cancel", "Hand over Flo Bennett's day"] { tab.click(target) }
    expect tab.value(question) == if is_canceled { "" } else { chosen }
  })
}

test "on a phone or a desk, the button is easy to press and leaves the names their lines"
    with test_tabs {
  set_time_limit(2m)
  play(() => {
    cora = load_sample()
    acorns = room_called(day_of(cora), "Acorns")
    add_shift(cora, working(hire("Wilhelmina Wu"), acorns, span(700, 1745)))
    (tab, width) = (open_blank_tab(), each(320, 390, 844, 1400))
    if width < 1400 { tab.add_touch_screen() }
    tab.visit(by_adult)
    sign_in_by_form(tab, "director", "a-password")
    tab.resize(width, 800)

    track_start = tab.bounding_box(css(".axis")).x
    buttons = tab.bounding_boxes(css(".hand-over"))
    hours = tab.bounding_boxes(css(".chart-label:has(.hand-over) small"))
    expect buttons.size == 12
      and tab.bounding_boxes(css(".chart h3")).all(name => name.height < 24.0)
    for i, button in buttons {
      expect button.height >= if width < 844 { 44.0 } else if width == 844 { 36.0 } else { 24.0 }
      expect hours[i].x + hours[i].width <= button.x
      expect width < 844 or button.x + button.width <= track_start
    }

    tab.click("Hand over Flo Bennett's day")
    for part in ["html", row_of("Wilhelmina Wu"), "dialog[open]"] {
      expect not tab.overflows_horizontally(css(part))
    }
  })
}
