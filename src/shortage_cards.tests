// The shortages beside the chart, and the loans and merges that each one's card suggests.
import calls { Edit, Seen }
import test_tabs { BrowserTab, css }
import server/scenarios { wait }
import ../share/center { Room }
import ../share/ratios { Children }
import ../share/spans { span }
import ./day_plan { Merge }
import ./helpers/accounts { coordinator, director, educator }
import ./helpers/entering {
  add_room, add_shift, hire, lend, load_sample, plan_a_short_day, row, set_counts, working,
}
import ./helpers/reading { caution, day_of, drawn_spans, first_shift_of, room_called, shortages_of }
import ./main { monday, play }
import ./merging
import ./rooms
import ./shifts

with scenarios

test "each shortage is listed in order, with its size and the merges that cover it" with test_tabs {
  play(() => {
    _ = (plan_a_short_day(coordinator("cora")), hire("Off today"))
    tab = educator("ed").open_tab("/")
    expect tab.texts(css(".shortage h3")) == ["Cedars", "Acorns"]
    expect tab.texts(css(".shortage header small")) == ["9–10 am · 1 h", "12–12:45 pm · 45 min"]
    expect tab.texts(css(".shortage .badge")) == ["Needs 2 more adults", "Needs 1 more adult"]
    expect tab.texts(css(".shortage > p"))
      == ["Nobody is spare to lend.", "No merge of two or three rooms would cover this.", caution]
    expect tab.texts(css(".merge p, .merge small"))
      == ["Could move Acorns into Birches", "Fills 10 of 10 places, at 1:5"]
    expect tab.texts(css(".overflow")) == ["Cedars has 3 children more than it holds, 9–10 am."]
    expect tab.texts(css(".stats dd")) == ["2", "2 h 45 min", "19", "3"]
    expect drawn_spans(tab, ".gap") == ["12–12:45 pm", "9–10 am"]
    expect tab.count(css(".problems button")) == 0
  })
}

test "cover is added for just the shortage, which then leaves everyone's screen" with test_tabs {
  play(() => {
    cora = coordinator("cora")
    _ = (plan_a_short_day(cora), hire("Flo"))
    (tab, onlooker) = (cora.open_tab("/"), educator("ed").open_tab("/"))
    tab.click("Add cover in Acorns, 12–12:45 pm")
    tab.type("Adult", "Flo")
    tab.click("Save")
    expect tab.is_visible("Flo in Acorns, 12–12:45 pm")
    wait(15s)
    expect onlooker.texts(css(".shortage h3")) == ["Cedars"]
  })
}

test "a day is only called covered once it has children, and enough adults" with test_tabs {
  play(() => {
    (cora, acorns) = (coordinator("cora"), add_room("Acorns", 6))
    add_shift(cora, working(hire("Maya"), acorns, span(800, 1600)))
    tab = cora.open_tab("/")
    expect not tab.is_visible("Every room has enough adults all day.")
    set_counts(cora, acorns, [row(800, 1600, Children { toddlers: 5 })])
    tab.reload()
    expect tab.is_visible("Every room has enough adults all day.")
  })
}

// ## Loans

// Returns what a shortage's card says below its heading. The first card is 1.
fn remedies(tab: BrowserTab, card: Int) -> List<Text> {
  tab.texts(css(".shortage:nth-of-type({card}) :is(p, .loan small)"))
}

test "each of the sample's shortages lists its loans above its merges" with test_tabs {
  play(() => {
    tab = load_sample().open_tab("/")
    expect remedies(tab, 1)
      == ["Nobody is spare to lend.", "No merge of two or three rooms would cover this."]
    expect remedies(tab, 2) == [
      caution,
      "Could lend Ben Alvarez from Explorers",
      "2–2:45 pm",
      "Could move Explorers into Maples",
      "Could move Maples into Explorers",
    ]
    expect remedies(tab, 3)
      == [caution, "Nobody is spare to lend.", "Could move Maples into Explorers"]
    expect remedies(tab, 4) == [
      caution,
      "Could lend Noor Haddad from Acorns",
      "5–5:30 pm",
      "Could lend Sam Okafor from Acorns",
      "5–5:30 pm",
      "Could move Sprouts into Acorns",
      "Could move Acorns into Sprouts",
    ]

    tab.click("Lend Ben Alvarez to Maples, 2–2:45 pm")
    expect tab.texts(css(".shortage h3")) == ["Maples", "Explorers", "Sprouts"]
    expect tab.texts(css(".planned-loan h3")) == ["2–2:45 pm"]
  })
}

test "a loan that covers part of a shortage says so, and leaves the rest" with test_tabs {
  play(() => {
    cora = load_sample()
    leo = first_shift_of(day_of(cora), "Leo")
    cora.send(Server.shifts.remove(monday, leo.id, Seen.of(leo.details)))
    expect shortages_of(day_of(cora))[2] == "Maples 1–6 pm: 1"
    tab = cora.open_tab("/")
    expect remedies(tab, 3) == [
      caution,
      "Could lend Ben Alvarez from Explorers",
      "1:30–3 pm, covers only part of the time",
      "Could lend Noor Haddad from Acorns",
      "4:30–5:30 pm, covers only part of the time",
      "Could lend Sam Okafor from Acorns",
      "4:30–5:30 pm, covers only part of the time",
      "No merge of two or three rooms would cover this.",
    ]

    tab.click("Lend Ben Alvarez to Maples, 1:30–3 pm")
    expect shortages_of(day_of(cora)).filter(text => text.starts_with("Maples")) == [
      "Maples 9 am–12:30 pm: 1",
      "Maples 12:30–1 pm: 2",
      "Maples 1–1:30 pm: 1",
      "Maples 3–6 pm: 1",
    ]
  })
}

test "six loans at most are listed: the longest, then the earliest, then by name" with test_tabs {
  play(() => {
    (cora, acorns, hall) = (coordinator("cora"), add_room("Acorns", 20), add_room("Hall", 20))
    set_counts(cora, acorns, [row(900, 1200, Children { preschool: 11 })])
    for (name, hours) in [
      ("Zoe", span(800, 1300)), ("amy", span(900, 1200)), ("Al", span(1130, 1300)),
      ("Bo", span(1000, 1100)),
    ] {
      add_shift(cora, working(hire(name), hall, hours))
    }

    // Cy's second shift is the longer, Di's stretches tie, and Ed's longest is after his break.
    cy = hire("Cy")
    for hours in [span(900, 1000), span(1000, 1200)] { add_shift(cora, working(cy, hall, hours)) }
    add_shift(cora, working(hire("Di"), hall, span(900, 1200), breaks: [span(1000, 1100)]))
    add_shift(cora, working(hire("Ed"), hall, span(900, 1200), breaks: [span(1000, 1030)]))

    expect day_of(cora).shortages[0].loans.map(it => "{it.adult_name} {it.loan.span.text()}") == [
      "amy 9 am–12 pm", "Zoe 9 am–12 pm", "Cy 10 am–12 pm", "Ed 10:30 am–12 pm", "Di 9–10 am",
      "Bo 10–11 am",
    ]
    expect cora.open_tab("/").texts(css(".loan small"))[1..3] == [
      "9 am–12 pm. Still needs 1 more adult",
      "10 am–12 pm, covers only part of the time. Still needs 1 more adult",
    ]
  })
}

// ## Merges

test "merges beyond the first two are a press away" with test_tabs {
  play(() => {
    (cora, acorns) = (coordinator("cora"), add_room("Acorns", 6))
    set_counts(cora, acorns, [row(800, 900, Children { twos: 2 })])
    for name in ["Birches", "Cedars"] {
      add_shift(cora, working(hire(name), add_room(name, 6), span(800, 900)))
    }

    tab = cora.open_tab("/")
    expect tab.count(css(".merge")) == 2
    tab.click("2 more merges")
    expect tab.count(css(".merge")) == 4
  })
}

test "overfull times are listed in order, and no merge is into a room that's too small"
    with test_tabs {
  play(() => {
    cora = load_sample()
    for (name, capacity) in [("Maples", 24), ("Sprouts", 14)] {
      smaller = Edit.of(Room { name, capacity }, Room { name, capacity: 9 })
      _ = director().send(Server.rooms.update(room_called(day_of(cora), name), smaller))
    }

    tab = cora.open_tab("/")
    expect tab.texts(css(".overflow")) == [
      "Sprouts has 1 child more than it holds, 8:30 am–4 pm.",
      "Maples has 10 children more than it holds, 9 am–1 pm.",
      "Maples has 5 children more than it holds, 1–4 pm.",
    ]
    expect tab.texts(css(".shortage:nth-of-type(2) :is(header small, .merge p)"))
      == ["2–2:45 pm · 45 min", "Could move Maples into Explorers"]
    expect tab.texts(css(".shortage:nth-of-type(4) :is(header small, .merge p)"))
      == ["5–5:30 pm · 30 min", "Could move Sprouts into Acorns", "Could move Acorns into Sprouts"]
  })
}

test "a merge's ratio is the strictest that it will have" with test_tabs {
  play(() => {
    (cora, acorns, hall) = (coordinator("cora"), add_room("Acorns", 2), add_room("Hall", 9))
    set_counts(cora, acorns, [row(800, 1000, Children { preschool: 2 })])
    set_counts(cora, hall, [row(900, 930, Children { infants: 1 })])
    add_shift(cora, working(hire("Maya"), hall, span(800, 1000)))
    expect cora.open_tab("/").texts(css(".merge small")) == ["Fills 3 of 9 places, at 1:4"]
  })
}

// ## A suggestion can't be taken for the plan

test "a shortage says that its suggestions aren't in the plan, on a phone and on paper"
    with test_tabs {
  set_time_limit(2m)
  play(() => {
    for reader in [load_sample(), educator("ed")] {
      tab = reader.open_tab("/")
      tab.resize(390, 800)
      for is_printing in [false, true] {
        tab.set_printing(is_printing)
        expect tab.texts(css(".shortage:nth-of-type(4) p")) == [
          caution, "Could lend Noor Haddad from Acorns", "Could lend Sam Okafor from Acorns",
          "Could move Sprouts into Acorns", "Could move Acorns into Sprouts",
        ]
        expect tab.texts(css(".shortage:nth-of-type(1) p"))
          == ["Nobody is spare to lend.", "No merge of two or three rooms would cover this."]
        expect not tab.overflows_horizontally(css("html"))
      }
    }
  })
}

test "a loan and a merge that are in the plan read as instructions" with test_tabs {
  play(() => {
    cora = load_sample()
    lend(cora, "Ben", "Maples", span(1400, 1445))
    cora.send(Server.merging.add(monday, Merge {
      host: room_called(day_of(cora), "Explorers"),
      guests: [room_called(day_of(cora), "Maples")],
      span: span(1500, 1530),
    }))

    tab = educator("ed").open_tab("/")
    expect tab.texts(css(".problems h2, :is(.planned-loan, .planned-merge) p")) == [
      "Shortages",
      "Planned loans",
      "Lend Ben Alvarez from Explorers to Maples",
      "Planned merges",
      "Move Maples into Explorers",
    ]
    expect tab.texts(css(".shortage :is(h3, p)")).filter(text => not text.starts_with("Could")) == [
      "Maples",
      "Nobody is spare to lend.",
      "No merge of two or three rooms would cover this.",
      "Sprouts",
      caution,
    ]
  })
}
