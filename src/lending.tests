// Most of these begin from the sample's first day, and find its rooms and adults by name.
import tasks
import test_tabs { css }
import server/scenarios { move_clock, TestClient, wait }
import ../share/load { Load }
import ../share/ratios { Children }
import ../share/spans { span, Span }
import ./day_plan { Merge }
import ./helpers/accounts { coordinator, educator }
import ./helpers/entering {
  add_room, add_shift, hire, lend, load_sample, loan_of, row, set_counts, working,
}
import ./helpers/reading { adult_called, day_of, room_called, shortages_of }
import ./main { Lag, monday, play }
import ./merging

with scenarios

test "a loan is refused, with the reason, unless the adult is free and their room stays covered" {
  play(() => {
    cora = load_sample()
    expect lend(cora, "Ben", "Acorns", span(1329, 1500))
      == "Part of that is outside Ben Alvarez's shift, 1:30–6 pm."
    expect lend(cora, "Ben", "Acorns", span(1300, 1330)) == "Ben Alvarez has no shift at that time."
    expect lend(cora, "Ben", "Acorns", span(1330, 1501))
      == "As the plan stands now, Explorers would be short of adults at 3 pm."
    expect lend(cora, "Ben", "Explorers", span(1400, 1445))
      == "Explorers is Ben Alvarez's own room for that shift."
    expect lend(cora, "Sam", "Maples", span(1400, 1430)) == "Sam Okafor is on a break, 2–2:30 pm."
    expect lend(cora, "Ben", "Acorns", span(1330, 1415)) == "saved"
    expect lend(cora, "Ben", "Maples", span(1400, 1445))
      == "Ben Alvarez is already lent to Acorns, 1:30–2:15 pm."
    expect lend(cora, "Ben", "Maples", span(1415, 1445)) == "saved"
    expect shortages_of(day_of(cora))[1] == "Maples 2–2:15 pm: 1"
  })
}

test "a loan can't run from one of an adult's shifts into the next" {
  play(() => {
    (cora, maya, acorns, _) =
      (coordinator("cora"), hire("Maya"), add_room("Acorns", 8), add_room("Hall", 8))
    for hours in [span(800, 1200), span(1200, 1600)] {
      add_shift(cora, working(maya, acorns, hours))
    }

    expect lend(cora, "Maya", "Hall", span(1100, 1300))
      == "Part of that is outside Maya's shift, 8 am–12 pm."
    expect lend(cora, "Maya", "Hall", span(1200, 1300)) == "saved"
  })
}

test "a day takes 100 loans, and the same loan saved or undone twice counts once" {
  play(() => {
    (cora, maya, acorns, hall) =
      (coordinator("cora"), hire("Maya"), add_room("Acorns", 8), add_room("Hall", 8))
    id = add_shift(cora, working(maya, acorns, span(0, 800)))
    minutes = List.filled_by(101, from => Span { from, to: from + 1 })
    for minute in [minutes[0]] + minutes[..100] + [minutes[99]] {
      cora.send(Server.lending.add(monday, loan_of(maya, hall, minute)))
    }

    expect lend(cora, "Maya", "Hall", minutes[100]) == "A day can't have more than 100 loans."
    for _ in 0..2 {
      cora.send(Server.lending.remove(monday, id, Loan { room: hall, span: minutes[0] }))
    }

    expect lend(cora, "Maya", "Hall", minutes[100]) == "saved"
    expect day_of(cora).rooms.map(room => room.staffing.map(run => run.span.text()))
      == [["12–12:01 am", "1:41–8 am"], ["12:01–1:41 am"]]
  })
}

test "a loan stays in force, and is marked, while the room that it left is short" with test_tabs {
  play(() => {
    cora = load_sample()
    lend(cora, "Ben", "Maples", span(1400, 1445))
    others: List<Text> = ["Maples 12:30–1 pm: 1", "Explorers 3–3:30 pm: 1", "Sprouts 5–5:30 pm: 1"]
    expect shortages_of(day_of(cora)) == others
    tab = cora.open_tab("/weeks/{monday}")
    expect tab.texts(css(".day-card:first-child .badge")) == ["3 shortages"]
    tab.visit("/")
    expect tab.texts(css(".figures dd")) == ["3", "1 h 30 min", "59", "11"]
    expect tab.texts(css(".planned-loan :is(h3, p, .badge)"))
      == ["2–2:45 pm", "Lend Ben Alvarez from Explorers to Maples"]

    set_counts(cora, room_called(day_of(cora), "Explorers"), [
      row(700, 830, Children { school_age: 10 }),
      row(1430, 1500, Children { school_age: 5 }),
      row(1500, 1800, Children { school_age: 15 }),
    ])
    wait(15s)
    expect shortages_of(day_of(cora))
      == [others[0], "Explorers 2:30–2:45 pm: 1", others[1], others[2]]
    expect tab.texts(css(".planned-loan .badge")) == ["No longer works"]

    tab.click("Undo: Lend Ben Alvarez to Maples, 2–2:45 pm")
    expect shortages_of(day_of(cora)) == [others[0], "Maples 2–2:45 pm: 1", others[1], others[2]]
    expect tab.count(css(".planned-loan")) == 0
  })
}

// Al is lent from A to B, from 9 to noon. Returns the three rooms.
fn plan_three_rooms(cora: TestClient) -> List<RoomId> {
  rooms = ["A", "B", "C"].map(name => add_room(name, 20))
  for i, preschool in [5, 12, 3] {
    set_counts(cora, rooms[i], [row(900, 1200, Children { preschool })])
  }

  for (name, i) in [("Al", 0), ("Ann", 0), ("Bea", 1), ("Cy", 2)] {
    add_shift(cora, working(hire(name), rooms[i], span(900, 1200)))
  }

  expect lend(cora, "Al", "B", span(900, 1200)) == "saved"
  rooms
}

test "a lent adult follows the borrowing room into a merge, and doesn't follow their own" {
  play(() => {
    (cora, guest) = (coordinator("cora"), each(0, 1))
    rooms = plan_three_rooms(cora)
    expect day_of(cora).shortages.is_empty()
    cora.send(Server.merging.add(monday, Merge {
      host: rooms[2],
      guests: [rooms[guest]],
      span: span(1000, 1100),
    }))

    day = day_of(cora)
    at_ten = day.rooms.map(room => {
      load = room.loads.first_where(run => run.span.covers(600))?.value else Load {}
      "{load.children.total()} with {load.adults}"
    })

    expect at_ten
      == if guest == 0 {
        ["0 with 0", "12 with 2", "8 with 2"]
      } else {
        ["5 with 1", "0 with 0", "15 with 3"]
      }

    expect day.loans[0].shown.rooms_left.join(", ") == if guest == 0 { "A, C" } else { "A" }
    expect day.loans[0].still_works and day.merges[0].still_works
  })
}

test "a coordinator enters a loan by hand, and is told why one is refused" with test_tabs {
  play(() => {
    tab = load_sample().open_tab("/")
    tab.click("Lend an adult")
    for (field, text) in [
      ("Adult", "Ben Alvarez"), ("Borrowing room", "Acorns"), ("From", "13:30"), ("To", "15:01"),
    ] {
      tab.type(field, text)
    }

    expect tab.has_text(css("dialog"), "Explorers, 1:30–6 pm")
    tab.click("Save")
    expect tab.is_visible("As the plan stands now, Explorers would be short of adults at 3 pm.")
    tab.type("To", "13:30")
    tab.click("Save")
    expect tab.is_visible("The end has to be after the start.")
    tab.type("To", "14:15")
    tab.click("Save")

    tab.click("Lend by hand to Maples, 2–2:45 pm")
    tab.type("Adult", "Ben Alvarez")
    tab.type("From", "14:15")
    tab.click("Save")
    expect tab.texts(css(".planned-loan :is(h3, p)")) == [
      "1:30–2:15 pm",
      "Lend Ben Alvarez from Explorers to Acorns",
      "2:15–2:45 pm",
      "Lend Ben Alvarez from Explorers to Maples",
    ]
    expect tab.count(css("dialog[open]")) == 0
  })
}

test "the dialog for a loan lists the shifts of whoever is chosen" with test_tabs {
  play(() => {
    tab = load_sample().open_tab("/")
    tab.click("Lend an adult")
    tab.type("Adult", "Omar Diaz")
    expect tab.texts(css("dialog small")) == ["No shifts"]
    tab.type("Adult", "Hana Sato")
    expect tab.texts(css("dialog small")) == ["Explorers, 7–9 am · Explorers, 3:30–6 pm"]
    for (field, text) in [("Borrowing room", "Maples"), ("From", "08:30"), ("To", "09:00")] {
      tab.type(field, text)
    }

    tab.click("Save")
    expect tab.texts(css(".planned-loan :is(h3, p)"))
      == ["8:30–9 am", "Lend Hana Sato from Explorers to Maples"]
  })
}

test "when two coordinators lend from a room with one to spare, there's just one loan" (
  lags: [Lag; 2],
  is_same_adult: Bool,
) {
  set_time_limit(5m)
  play(() => {
    planners = [load_sample(), coordinator("bo")]
    day = day_of(planners[0])
    chosen = ["Noor", if is_same_adult { "Noor" } else { "Sam" }].map(name => {
      loan_of(adult_called(day, name), room_called(day, "Sprouts"), span(1700, 1730))
    })

    simulate(only: [], () => {
      replies = tasks.map_index(2, i => {
        wait(1ms * lags[i])
        planners[i].post_call(Server.lending.add(monday, chosen[i]))
      })

      refusals = if is_same_adult { 0 } else { 1 }
      expect replies.count(reply => reply.status() == 200) == 2 - refusals
      expect replies.count(reply => reply.contains("Acorns would be short")) == refusals
      expect day_of(planners[0]).loans.map(it => it.still_works) == [true]
    })
  })
}

test "an educator sees the loans but can't lend or undo, and nor can anyone once the day is over"
    with test_tabs {
  play(() => {
    cora = load_sample()
    lend(cora, "Ben", "Maples", span(1400, 1445))
    is_over = each(false, true)
    if is_over { move_clock(27h) }
    reader = if is_over { cora } else { educator("ed") }
    tab = reader.open_tab("/days/{monday}")
    expect tab.count(css(".planned-loan .loan")) == 1 and tab.count(css(".shortage .loan")) == 2
    expect tab.texts(css(".problems button")).all(label => label.contains("more merge"))

    refusal = if is_over {
      "That day is over, so its plan can't be changed."
    } else {
      "Only a coordinator can do that."
    }

    expect lend(reader, "Noor", "Sprouts", span(1700, 1730)) == refusal
    planned = copy day_of(reader).loans[0]
    expect reader.send(Server.lending.remove(monday, planned.shift, planned.shown.loan)) fails e
      and e.message == refusal
  })
}
