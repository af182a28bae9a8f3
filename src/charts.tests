// The charts under "By room" and "By adult", measured against their time axis.
import calls { Seen }
import test_tabs { css }
import server/scenarios { wait }
import ../share/ratios { Children }
import ../share/spans { span, time_at }
import ./day_plan { Merge }
import ./head_counts { CountRow }
import ./helpers/accounts { coordinator, director, educator }
import ./helpers/entering {
  add_room, add_shift, hire, lend, load_sample, plan_a_short_day, row, set_counts, working,
}
import ./helpers/reading { drawn_spans, minute_under }
import ./main { monday, play }
import ./merging
import ./shifts

with scenarios

test "the chart grows to fit early and late hours, and puts each block at its time" with test_tabs {
  play(() => {
    (cora, acorns) = (coordinator("cora"), add_room("Acorns", 12))
    set_counts(cora, acorns, [
      row(430, 800, Children { twos: 1 }),
      row(1200, 1945, Children { twos: 7 }),
    ])
    tab = cora.open_tab("/")
    expect tab.texts(css(".axis span"))
      == ["4 am", "6 am", "8 am", "10 am", "12 pm", "2 pm", "4 pm", "6 pm"]
    expect drawn_spans(tab, ".steps .missing", hours: span(400, 2000))
      == ["4:30–8 am", "12–7:45 pm"]
    expect tab.bounding_boxes(css(".steps .missing")).map(box => box.height) == [18.0, 36.0]
  })
}

test "whatever a day has, at whatever hour, is drawn within the chart" with test_tabs {
  set_time_limit(2m)
  play(() => {
    (cora, acorns) = (coordinator("cora"), add_room("Acorns", 12))
    hours = each(span(0, 1), span(659, 800), span(1700, 1801), span(2358, 2359))
    match each("children", "shift", "merge") {
      "children" => set_counts(cora, acorns, [
        CountRow { id: 0, from: time_at(hours.from), to: time_at(hours.to), twos: 1 },
      ])
      "shift" => add_shift(cora, working(hire("Maya"), acorns, hours, breaks: [hours]))
      else => cora.send(Server.merging.add(monday, Merge {
        host: add_room("Hall", 12),
        guests: [acorns],
        span: hours,
      }))
    }

    tab = cora.open_tab("/")
    (axis, blocks) = (tab.bounding_box(css(".axis")), tab.bounding_boxes(css(".chart .block")))
    expect not blocks.is_empty()
    for block in blocks {
      // However short a merge is, its mark is as wide as its two borders.
      end = if block.width == 2.0 { block.x } else { block.x + block.width }
      expect axis.x - 0.1 <= block.x and end <= axis.x + axis.width + 0.1
    }
  })
}

test "the present is marked on today alone" with test_tabs {
  play(() => {
    _ = add_room("Acorns", 12)
    tab = director().open_tab("/")
    expect minute_under(
      tab.bounding_box(css(".now")).x,
      tab.bounding_box(css(".axis")),
      span(700, 1800),
    ) == 9 * 60
    tab.click("Next day")
    expect tab.count(css(".now")) == 0
  })
}

test "a full room's adults are counted as needed, spare and missing, in lanes that don't collide"
    with test_tabs {
  play(() => {
    (cora, acorns, maya) = (coordinator("cora"), add_room("Acorns", 12), hire("Maya"))
    set_counts(cora, acorns, [
      row(800, 1200, Children { twos: 6 }),
      row(1200, 1600, Children { infants: 12 }),
    ])
    for name in ["Tom", "Ines"] {
      add_shift(cora, working(hire(name), acorns, span(800, 1200)))
    }

    for hours in [span(800, 1200), span(1200, 1600)] {
      add_shift(cora, working(maya, acorns, hours))
    }

    tab = cora.open_tab("/")
    expect tab.texts(css(".steps > *")).map(text => text.words().list().join(" "))
      == ["2 spare", "1 adult", "+2", "1 adult"]
    expect tab.count(css(".overfull")) == 0 and tab.count(css(".lane")) == 3
    expect tab.texts(css(".figures dd")) == ["1", "8 h", "12", "3"]
  })
}

test "the chart by adult shows where each is, and their hours without breaks" with test_tabs {
  play(() => {
    (cora, acorns, birches) = (coordinator("cora"), add_room("Acorns", 8), add_room("Birches", 8))
    (_, maya) = (hire("Tom"), hire("Maya"))
    add_shift(cora, working(maya, birches, span(1300, 1700)))
    add_shift(cora, working(maya, acorns, span(800, 1200), breaks: [span(1000, 1015)]))
    tab = educator("ed").open_tab("/")
    tab.click("By adult")
    expect tab.texts(css(".chart-label > *")) == ["Maya", "7 h 45 min", "Tom", "No shifts"]
    expect tab.texts(css(".shift b")) == ["Acorns", "Birches"]
      and tab.count(css(".chart button")) == 0
    expect drawn_spans(tab, ".shift") == ["8 am–12 pm", "1–5 pm"]
  })
}

test "a name that's too long for its bar is shortened by whole letters" with test_tabs {
  play(() => {
    (cora, acorns, adult) = (coordinator("cora"), add_room("Acorns", 8), hire("Wilhelmina Wu"))
    for hours in [span(700, 720), span(800, 830), span(900, 945), span(1100, 1215)] {
      add_shift(cora, working(adult, acorns, hours))
    }

    tab = cora.open_tab("/")
    tab.resize(390, 2000)
    (bars, names) =
      (tab.bounding_boxes(css(".shift")), tab.bounding_boxes(css(".shift button > b")))

    // The shortest has no name, and the next two have an initial. A box can't show the last one's
    // ellipsis.
    expect bars.size == 4 and names.filter(name => name.width > 0.0).size == 3
    for name in names.filter(name => name.width > 0.0)[..2] {
      expect bars.any(bar => bar.x <= name.x and name.x + name.width <= bar.x + bar.width)
    }
  })
}

// ## Loans and merges

test "both charts draw a lent adult in the borrowing room, and away from their own" with test_tabs {
  play(() => {
    cora = load_sample()
    lend(cora, "Ben", "Maples", span(1400, 1445))
    tab = cora.open_tab("/")
    expect drawn_spans(tab, "[aria-label=Maples] .shift.borrowed") == ["2–2:45 pm"]
    expect drawn_spans(tab, "[aria-label=Explorers] .away") == ["2–2:45 pm"]
    expect tab.is_visible("Ben Alvarez in Maples, 2–2:45 pm, on loan from Explorers")
    expect tab.is_visible("Ben Alvarez in Explorers, 1:30–6 pm, lent to Maples 2–2:45 pm")
    expect drawn_spans(tab, "[aria-label=Explorers] .spare")
      == ["8:30–9 am", "1:30–2 pm", "2:45–3 pm"]

    tab.click("By adult")
    ben = "[aria-label='Ben Alvarez']"
    expect tab.texts(css("{ben} small")) == ["4 h 30 min"]
    expect tab.texts(css("{ben} .shift b")) == ["Explorers", "Maples"]
    expect drawn_spans(tab, "{ben} .shift:not(.borrowed)") == ["1:30–6 pm"]
    expect drawn_spans(tab, "{ben} :is(.away, .borrowed)") == ["2–2:45 pm", "2–2:45 pm"]
  })
}

test "a loan that begins with its shift has a bar of its own, which opens that shift"
    with test_tabs {
  play(() => {
    cora = load_sample()
    expect lend(cora, "Ben", "Acorns", span(1330, 1500)) == "saved"
    tab = cora.open_tab("/days/{monday}?tab=adults")
    expect tab.texts(css("[aria-label='Ben Alvarez'] .shift b")) == ["Explorers", "Acorns"]
    tab.click("Ben Alvarez in Acorns, 1:30–3 pm, on loan from Explorers")
    expect tab.texts(css("dialog h2")) == ["Ben Alvarez's shift"]
    expect tab.is_visible("Lent to Acorns, 1:30–3 pm. The loan goes with this shift.")
  })
}

test "a merge is drawn on a lent adult's bar just while they follow it" with test_tabs {
  play(() => {
    (cora, acorns, birches, hall) =
      (coordinator("cora"), add_room("Acorns", 8), add_room("Birches", 8), add_room("Hall", 8))
    add_shift(cora, working(hire("Al"), acorns, span(800, 1600)))
    for hours in [span(1300, 1400), span(1000, 1100)] { lend(cora, "Al", "Birches", hours) }
    for (guest, hours) in [(acorns, span(900, 1330)), (birches, span(1030, 1200))] {
      cora.send(Server.merging.add(monday, Merge { host: hall, guests: [guest], span: hours }))
    }

    tab = cora.open_tab("/")
    expect drawn_spans(tab, "[aria-label=Acorns] .merged") == ["9–10 am", "11 am–1 pm"]
    expect drawn_spans(tab, "[aria-label=Birches] .merged") == ["10:30–11 am"]
    expect tab.is_visible(
      "Al in Birches, 10–11 am, on loan from Acorns, merged into Hall 10:30–11 am"
    )
  })
}

test "an early merge is still on the chart once its children come later" with test_tabs {
  play(() => {
    (cora, acorns, birches) = (coordinator("cora"), add_room("Acorns", 6), add_room("Birches", 6))
    shift = working(hire("Maya"), birches, span(500, 600))
    id = add_shift(cora, shift)
    set_counts(cora, acorns, [row(500, 600, Children { twos: 2 })])
    tab = cora.open_tab("/")
    tab.click("Move Acorns into Birches, 5–6 am")
    set_counts(cora, acorns, [row(800, 900, Children { twos: 2 })])
    cora.send(Server.shifts.remove(monday, id, Seen.of(shift)))
    wait(15s)
    expect tab.texts(css(".axis span")).first() == "5 am"
    expect drawn_spans(tab, ".moved-out", hours: span(500, 1800)) == ["5–6 am"]
  })
}

// ## By keyboard

test "an educator can find out when a break is with just the keyboard" with test_tabs {
  play(() => {
    shift =
      working(hire("Maya"), add_room("Acorns", 8), span(800, 1600), breaks: [span(1205, 1240)])
    add_shift(director(), shift)
    tab = educator("ed").open_tab("/")
    tab.press_in(css("[role=tabpanel]"), "tab")
    wait(1s)
    expect tab.texts(css("[role=tooltip]")) == ["Maya in Acorns, 8 am–4 pm, break 12:05–12:40 pm"]
  })
}

// The other tips say what's in the table of figures, or in the list of merges.
const unrepeated_tips = "[data-tip]:not(.crowd, .steps, .moved-out)"

test "whatever the pointer can find out on a day, the keyboard can too" with test_tabs {
  set_time_limit(2m)
  play(() => {
    cora = coordinator("cora")
    (acorns, birches, _) = plan_a_short_day(cora)
    merge = Merge { host: birches, guests: [acorns], span: span(1200, 1245) }
    cora.send(Server.merging.add(monday, merge))
    reader = if each(true, false) { educator("ed") } else { cora }
    tab = reader.open_tab("/")
    tab.click(each("By room", "By adult"))
    var tips = Set<Text>()
    for _ in 0..12 {
      tab.press("tab")
      wait(1s)
      for tip in tab.texts(css("[role=tooltip]")) { tips.add(tip) }
    }

    expect tips.size == 3 and tab.count(css(unrepeated_tips)) == tips.size
  })
}

test "a shift's bar gets the focus back from its dialog, even with a new start" with test_tabs {
  play(() => {
    tab = load_sample().open_tab("/")
    tab.click("Ben Alvarez in Explorers, 1:30–6 pm")
    tab.type("From", "13:00")
    tab.click("Save")
    expect tab.is_focused("Ben Alvarez in Explorers, 1–6 pm")
  })
}
