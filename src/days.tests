// What the day's screen shows, read back from the page.
import test_tabs { css, open_blank_tab }
import server/scenarios { move_clock, wait }
import ../share/ratios { Children }
import ../share/spans { span, time_at }
import ./day { Merge }
import ./helpers/accounts { coordinator, director, educator, sign_in_by_form }
import ./helpers/entering { add_room, add_shift, hire, row, set_counts, working }
import ./helpers/reading { day_of, drawn_spans, minute_under }
import ./main { date_of, monday, play, set_today }
import ./merging
import ./sample

with scenarios

test "the first screen is today's, and says what's missing from a new center" with test_tabs {
  play(() => {
    tab = director().open_tab("/")
    expect tab.address() == "/days/2027-03-01" and tab.is_visible("There are no rooms yet")
    tab.click("Previous day")
    expect tab.texts(css("h1")) == ["Sunday, Feb 28"]
    tab.type("Date", "2027-04-15")
    wait(2s)
    expect tab.texts(css("h1")) == ["Thursday, Apr 15"]
  })
}

test "a coordinator enters head counts, and sees the adults that they need" with test_tabs {
  play(() => {
    _ = add_room("Acorns", 12)
    tab = coordinator("cora").open_tab("/")
    tab.click("Children in Acorns")
    tab.click("Add a period")
    tab.type("End of period 1", "12:30")
    tab.type("Preschool in period 1", "11")
    tab.click("Add a period")
    expect tab.value("Preschool in period 2") == "11"
    tab.type("Start of period 2", "12:00")
    tab.type("Infants in period 2", "2")
    tab.click("Save")
    expect tab.is_visible("This overlaps 8 am–12:30 pm.")
    tab.type("Start of period 2", "12:30")
    tab.click("Save")

    expect tab.texts(css(".crowd b")) == ["11", "13"] and tab.texts(css(".overfull b")) == ["13"]
    expect tab.texts(css(".crowd .if-roomy")) == ["at 1:10", "at 1:4"]
    expect tab.attribute(css(".overfull"), "data-tip")
      == "12:30–5 pm: 2 infants, 11 preschoolers, at 1:4"
    expect tab.texts(css(".steps .missing")) == ["+2", "+4"]
    expect tab.has_text(css("hgroup"), "Last changed by cora")
  })
}

test "the chart grows to fit early and late hours, and puts each block at its time" with test_tabs {
  play(() => {
    (cora, acorns) = (coordinator("cora"), add_room("Acorns", 12))
    set_counts(cora, acorns, [
      row(430, 800, Children { twos: 1 }),
      row(1200, 1945, Children { twos: 7 }),
    ])
    tab = cora.open_tab("/")
    expect tab.texts(css(".axis span"))
      == ["4 am", "6 am", "8 am", "10 am", "12 pm", "2 pm", "4 pm", "6 pm"]
    expect drawn_spans(tab, ".steps .missing", hours: span(400, 2000))
      == ["4:30–8 am", "12–7:45 pm"]
    expect tab.bounding_boxes(css(".steps .missing")).map(box => box.height) == [18.0, 36.0]
  })
}

test "there's nothing to press for an educator, or on a day that's over" with test_tabs {
  play(() => {
    _ = add_room("Acorns", 12)
    for tab in [educator("ed").open_tab("/"), director().open_tab("/days/2027-02-26")] {
      expect tab.is_visible("Acorns") and tab.count(css(".chart button")) == 0
    }
  })
}

test "a day that's over says that it's checked against the present limits" with test_tabs {
  play(() => {
    set_today(date_of("2027-01-05"))
    director().send(Server.sample.load(date_of("2027-01-05")))
    move_clock(24h * 4)
    tab = educator("ed").open_tab("/")
    for (date, is_over) in [("2027-01-05", true), ("2027-01-09", false), ("2027-01-10", false)] {
      tab.visit("/days/{date_of(date)}")
      for words in ["This day is over", "checked against the present ratios and capacities"] {
        expect tab.has_text(css("hgroup"), words) == is_over
      }
    }
  })
}

test "a phone shows the whole day without scrolling sideways, and keeps its tab" with test_tabs {
  play(() => {
    dee = director()
    dee.send(Server.sample.load(monday))
    tab = dee.open_tab("/")
    tab.resize(390, 800)
    expect not tab.overflows_horizontally(css("html"))
      and not tab.overflows_horizontally(css(".chart"))
    tab.click("By adult")
    tab.click("Next day")
    expect tab.address() == "/days/2027-03-02?tab=adults"
  })
}

test "the shortages are beside the chart on a desk, and before it on a phone" with test_tabs {
  play(() => {
    dee = director()
    dee.send(Server.sample.load(monday))
    (tab, width) = (dee.open_tab("/"), each(390, 844, 1400))
    tab.resize(width, 800)
    (list, tabs) = (tab.bounding_box(css(".problems")), tab.bounding_box(css("[role=tablist]")))
    expect (list.y + list.height <= tabs.y) == (width < 1400)
    expect (tabs.x + tabs.width <= list.x) == (width == 1400)
  })
}

test "two coordinators edit one room's head counts at once, and neither's work is lost"
    with test_tabs {
  play(() => {
    (ann, acorns) = (coordinator("ann"), add_room("Acorns", 12))
    set_counts(ann, acorns, [
      row(800, 1200, Children { twos: 3 }),
      row(1200, 1600, Children { twos: 4 }),
    ])
    (first, second) = (ann.open_tab("/"), coordinator("bo").open_tab("/"))
    for tab in [first, second] { tab.click("Children in Acorns") }
    first.type("Twos in period 1", "5")
    second.type("Twos in period 2", "9")
    first.click("Save")
    wait(15s)
    second.click("Save")
    expect second.is_visible("Children in Acorns") and second.value("Twos in period 1") == "5"
    second.click("Save")
    expect second.texts(css(".crowd b")) == ["5", "9"]
  })
}

test "today is the device's, and the evening's plan can still be changed there" with test_tabs {
  play(() => {
    _ = add_room("Acorns", 12)
    wait(18h)  // It's Tuesday in UTC, and 7 pm on Monday in California.
    tab = open_blank_tab()
    tab.set_time_zone("America/Los_Angeles")
    tab.visit("/")
    sign_in_by_form(tab, "director", "a-password")
    expect tab.address() == "/days/2027-03-01" and tab.is_enabled("Children in Acorns")
  })
}

test "a full room's adults are counted as needed, spare and missing, in lanes that don't collide"
    with test_tabs {
  play(() => {
    (cora, acorns, maya) = (coordinator("cora"), add_room("Acorns", 12), hire("Maya"))
    set_counts(cora, acorns, [
      row(800, 1200, Children { twos: 6 }),
      row(1200, 1600, Children { infants: 12 }),
    ])
    for name in ["Tom", "Ines"] {
      add_shift(cora, working(hire(name), acorns, span(800, 1200)))
    }

    for hours in [span(800, 1200), span(1200, 1600)] {
      add_shift(cora, working(maya, acorns, hours))
    }

    tab = cora.open_tab("/")
    expect tab.texts(css(".steps > *")).map(text => text.words().list().join(" "))
      == ["2 spare", "1 adult", "+2", "1 adult"]
    expect tab.count(css(".overfull")) == 0 and tab.count(css(".lane")) == 3
    expect tab.texts(css(".figures dd")) == ["1", "8 h", "12", "3"]
  })
}

test "the present is marked on today alone" with test_tabs {
  play(() => {
    _ = add_room("Acorns", 12)
    tab = director().open_tab("/")
    expect minute_under(
      tab.bounding_box(css(".now")).x,
      tab.bounding_box(css(".axis")),
      span(700, 1800),
    ) == 9 * 60
    tab.click("Next day")
    expect tab.count(css(".now")) == 0
  })
}

test "an edit of one period doesn't land on another that someone has moved to its start"
    with test_tabs {
  play(() => {
    (ann, acorns) = (coordinator("ann"), add_room("Acorns", 12))
    (early, late) = (Children { infants: 2, twos: 1 }, Children { infants: 2, twos: 6 })
    set_counts(ann, acorns, [row(800, 900, early), row(900, 1600, late)])
    bo = coordinator("bo").open_tab("/")
    bo.click("Children in Acorns")
    bo.type("Infants in period 1", "")
    set_counts(ann, acorns, [row(700, 800, early), row(800, 1600, late)])
    wait(15s)
    for _ in 0..2 { bo.click("Save") }
    expect day_of(ann).rooms[0].crowds.last()?.value == late
    bo.click("Use theirs")
    bo.click("Save")
    expect bo.texts(css(".crowd b")) == ["3", "8"] and bo.count(css("dialog[open]")) == 0
  })
}

test "whatever a day has, at whatever hour, is drawn within the chart" with test_tabs {
  set_time_limit(2m)
  play(() => {
    (cora, acorns) = (coordinator("cora"), add_room("Acorns", 12))
    hours = each(span(0, 1), span(659, 800), span(1700, 1801), span(2358, 2359))
    match each("children", "shift", "merge") {
      "children" => set_counts(cora, acorns, [
        head_counts.CountRow { id: 0, from: time_at(hours.from), to: time_at(hours.to), twos: 1 },
      ])
      "shift" => add_shift(cora, working(hire("Maya"), acorns, hours, breaks: [hours]))
      else => cora.send(Server.merging.add(monday, Merge {
        host: add_room("Hall", 12),
        guests: [acorns],
        span: hours,
      }))
    }

    tab = cora.open_tab("/")
    (axis, blocks) = (tab.bounding_box(css(".axis")), tab.bounding_boxes(css(".chart .block")))
    expect not blocks.is_empty()
    for block in blocks {
      // However short a merge is, its mark is as wide as its two borders.
      end = if block.width == 2.0 { block.x } else { block.x + block.width }
      expect axis.x - 0.1 <= block.x and end <= axis.x + axis.width + 0.1
    }
  })
}
