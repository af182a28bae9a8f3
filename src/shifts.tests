import tasks
import test_tabs { css }
import server/scenarios { kill, start, wait }
import ../share/center { Adult }
import ../share/ratios { Children }
import ../share/spans { span }
import ./helpers/accounts { coordinator, director, educator }
import ./helpers/entering { add_room, add_shift, hire, load_sample, row, set_counts, working }
import ./helpers/reading { adult_called, day_of, drawn_spans, saved_shifts }
import ./main { Lag, monday, play }

with scenarios

test "when four coordinators place one adult at once, just one of them succeeds" (lags: [Lag; 4]) {
  set_time_limit(5m)
  play(() => {
    maya = hire("Maya")
    planners = ["ann", "bo", "cy", "di"].map(name => (coordinator(name), add_room(name, 8)))
    simulate(only: [], () => {
      replies = tasks.map_index(planners.size, i => {
        (planner, room) = planners[i]
        wait(1ms * lags[i])
        planner.post_call(Server.shifts.add(monday, working(maya, room, span(800 + 100 * i, 1200))))
      })

      expect replies.count(reply => reply.status() == 200) == 1
      expect replies.count(reply => reply.contains("Maya already has a shift in")) == 3
      expect saved_shifts(planners[0].0).size == 1
    })
  })
}

test "two edits that are each fine alone can't together put an adult in two rooms" (
  lags: [Lag; 2],
) {
  set_time_limit(5m)
  play(() => {
    (maya, acorns, birches) = (hire("Maya"), add_room("Acorns", 8), add_room("Birches", 8))
    planners = [coordinator("ann"), coordinator("bo")]
    before = [working(maya, acorns, span(800, 1100)), working(maya, birches, span(1300, 1700))]
    after = [working(maya, acorns, span(800, 1230)), working(maya, birches, span(1200, 1700))]
    ids = before.map(details => add_shift(planners[0], details))
    simulate(only: [], () => {
      replies = tasks.map_index(2, i => {
        wait(1ms * lags[i])
        planners[i].post_call(Server.shifts.update(monday, ids[i], Edit.of(before[i], after[i])))
      })

      expect replies.count(reply => reply.status() == 200) == 1
      saved = saved_shifts(planners[0])
      expect saved == [after[0], before[1]] or saved == [before[0], after[1]]
    })
  })
}

test "a shift is saved once and still holds its adult, even if the server crashes" {
  play(() => {
    (cora, maya, acorns, birches) =
      (coordinator("cora"), hire("Maya"), add_room("Acorns", 8), add_room("Birches", 8))
    (same_call, shift) =
      (cora.with_header("idempotency-key", "k1"), working(maya, acorns, span(800, 1600)))
    _ = simulate(() => same_call.post_call(Server.shifts.add(monday, shift)))
    add_shift(same_call, shift)
    kill()
    start([])
    expect saved_shifts(cora) == [shift]
    expect add_shift(cora, working(maya, birches, span(1500, 1800))) fails e
      and e.message == "Maya already has a shift in Acorns, 8 am–4 pm."
    add_shift(cora, working(maya, birches, span(1500, 1800)), date: monday.with_day(2))
  })
}

test "breaks have to be within their shift, and apart" {
  play(() => {
    (cora, shift) =
      (coordinator("cora"), working(hire("Maya"), add_room("Acorns", 8), span(800, 1600)))
    refusals: List<(List<Span>, Text)> = [
      ([span(759, 830)], "A break has to be within its shift."),
      ([span(1545, 1601)], "A break has to be within its shift."),
      ([span(1200, 1230), span(1229, 1300)], "This overlaps another break."),
      (List.filled_by(11, i => span(900 + i, 901 + i)), "A shift can't have more than 10 breaks."),
    ]

    for (breaks, reason) in refusals {
      rows =
        breaks.map(pause => BreakRow { id: 0, from: time_at(pause.from), to: time_at(pause.to) })
      expect add_shift(cora, ShiftDetails { ..shift, breaks: rows }) fails e and e.message == reason
    }
  })
}

test "a shift isn't edited or removed from a screen that's out of date" {
  play(() => {
    (cora, maya, acorns) = (coordinator("cora"), hire("Maya"), add_room("Acorns", 8))
    (seen, longer) =
      (working(maya, acorns, span(800, 1200)), working(maya, acorns, span(800, 1700)))
    id = add_shift(cora, seen)
    _ = coordinator("carl").send(Server.shifts.update(monday, id, Edit.of(seen, longer)))
    earlier =
      Server.shifts.update(monday, id, Edit.of(seen, working(maya, acorns, span(700, 1200))))
    expect cora.send(earlier) fails e and e.code == "changed_elsewhere"
    expect cora.send(Server.shifts.remove(monday, id, Seen.of(seen))) fails e
      and e.code == "changed_elsewhere"

    cora.send(Server.shifts.remove(monday, id, Seen.of(longer)))
    expect cora.send(earlier) fails e and e.message == "Someone has removed that shift."
  })
}

test "a shift needs a coordinator, a real adult and room, and a day that isn't over" {
  play(() => {
    (cora, ed) = (coordinator("cora"), educator("ed"))
    shift = working(hire("Maya"), add_room("Acorns", 8), span(800, 1600))
    expect add_shift(cora, ShiftDetails { ..shift, adult: AdultId(99) }) fails e
      and e.kind is :not_found
    expect add_shift(cora, ShiftDetails { ..shift, room: RoomId(99) }) fails e
      and e.kind is :not_found
    expect add_shift(cora, shift, date: time.Date { year: 2027, month: 2, day: 26 }) fails e
      and e.message.contains("is over")
    expect add_shift(ed, shift) fails e and e.kind is :forbidden
    id = add_shift(cora, shift)
    expect ed.send(Server.shifts.update(monday, id, Edit.of(shift, shift))) fails e
      and e.kind is :forbidden
    expect ed.send(Server.shifts.remove(monday, id, Seen.of(shift))) fails e
      and e.kind is :forbidden
  })
}

// ## Through the page

test "a coordinator adds a shift with a break, changes it and removes it" with test_tabs {
  play(() => {
    (cora, acorns, _) = (coordinator("cora"), add_room("Acorns", 8), hire("Maya"))
    set_counts(cora, acorns, [row(800, 1600, Children { infants: 4 })])
    tab = cora.open_tab("/")
    tab.click("Add a shift in Acorns")
    tab.type("Adult", "Maya")
    tab.click("Add a break")
    tab.type("Break 1 to", "16:30")
    tab.click("Save")
    expect tab.is_visible("A break has to be within its shift.")
    tab.type("Break 1 to", "12:45")
    tab.click("Save")
    expect drawn_spans(tab, ".shift") == ["8 am–4 pm"]
      and drawn_spans(tab, ".shift .pause") == ["12–12:45 pm"]
    expect drawn_spans(tab, ".steps .missing") == ["12–12:45 pm"]
    expect drawn_spans(tab, ".steps .covered") == ["8 am–12 pm", "12:45–4 pm"]

    tab.click("Maya in Acorns, 8 am–4 pm, break 12–12:45 pm")
    expect not tab.has_text(css("dialog"), "busy")
    tab.click("Remove break 1")
    tab.type("To", "17:00")
    tab.click("Save")
    expect tab.count(css(".steps .missing")) == 0
      and drawn_spans(tab, ".steps .spare") == ["4–5 pm"]

    tab.click("Maya in Acorns, 8 am–5 pm")
    tab.click("Remove shift")
    expect tab.count(css("dialog[open], .shift")) == 0
  })
}

test "a shift that's begun from an adult's row has that adult, and each new break is its own row"
    with test_tabs {
  play(() => {
    cora = load_sample()
    tab = cora.open_tab("/days/{monday}?tab=adults")
    tab.click("Add a shift for Omar Diaz")
    expect ["Adult", "Room", "From", "To"].map(field => tab.value(field))
      == ["{Int(adult_called(day_of(cora), "Omar"))}", "", "08:00", "16:00"]
    for (field, text) in [("Room", "Maples"), ("From", "09:10"), ("To", "12:20")] {
      tab.type(field, text)
    }

    for _ in 0..2 { tab.click("Add a break") }
    for pause in ["Break 1", "Break 2"] {
      expect tab.value("{pause} from") == "10:30" and tab.value("{pause} to") == "11:00"
    }

    tab.click("Save")
    expect tab.is_visible("This overlaps another break.")
    for target in ["Remove break 2", "Save"] { tab.click(target) }
    expect tab.texts(css("[aria-label='Omar Diaz'] small")) == ["2 h 40 min"]
  })
}

test "of two coordinators who both saw an adult as free, the second is told where they are"
    with test_tabs {
  play(() => {
    _ = (add_room("Acorns", 8), add_room("Birches", 8), hire("Maya"))
    (ann, bo) = (coordinator("ann").open_tab("/"), coordinator("bo").open_tab("/"))
    ann.click("Add a shift in Acorns")
    bo.click("Add a shift in Birches")
    ann.type("Adult", "Maya")
    bo.type("Adult", "Maya")
    bo.set_network(:late_request(2s))
    bo.click("Save")
    ann.click("Save")
    wait(10s)
    expect bo.is_visible("Maya already has a shift in Acorns, 8 am–4 pm.")
    expect bo.has_text(css("dialog"), "Maya (busy in Acorns, 8 am–4 pm)")
    expect bo.count(css(".shift")) == 1
  })
}

test "a shift is added once, whatever the network does" with test_tabs {
  play(() => {
    (cora, _, _) = (coordinator("cora"), add_room("Acorns", 8), hire("Maya"))
    tab = cora.open_tab("/")
    tab.click("Add a shift in Acorns")
    tab.type("Adult", "Maya")
    tab.set_network(each(:lost_request(1), :lost_reply(1), :repeat(5s)))
    tab.click("Save")
    wait(45s)
    expect saved_shifts(cora).size == 1 and tab.count(css("dialog[open]")) == 0
  })
}

test "someone who is editing a shift is told if it's removed" with test_tabs {
  play(() => {
    (cora, shift) =
      (coordinator("cora"), working(hire("Maya"), add_room("Acorns", 8), span(800, 1600)))
    id = add_shift(cora, shift)
    tab = cora.open_tab("/")
    tab.click("Maya in Acorns, 8 am–4 pm")
    director().send(Server.shifts.remove(monday, id, Seen.of(shift)))
    wait(15s)
    expect tab.is_visible("This shift has been removed")
  })
}
