import test_tabs { BrowserTab, css }
import server/scenarios { wait }
import ../share/spans { minute_at, time_at }
import ./helpers/accounts { coordinator, educator }
import ./helpers/entering { add_room, load_sample, row, set_counts }
import ./helpers/reading { day_of, sheet_for }
import ./main { date_of, monday, play }

with scenarios

fn clock(at: Int) -> time.TimeOfDay { time_at(minute_at(at)) }

const three_twos = Children { twos: 3 }

test "head counts are saved in order, for just that room and that day" {
  play(() => {
    (cora, acorns, birches) = (coordinator("cora"), add_room("Acorns", 8), add_room("Birches", 8))
    (early, late) = (row(800, 900, three_twos), row(900, 1700, Children { infants: 1, twos: 5 }))
    set_counts(cora, birches, [early])
    set_counts(cora, acorns, [late, early])
    expect sheet_for(cora, acorns).rows == [early, late]
      and sheet_for(cora, birches).rows == [early]
    expect sheet_for(cora, acorns, monday.with_day(2)).rows.is_empty()
  })
}

test "rows that overlap or run backward are refused" {
  play(() => {
    (cora, acorns) = (coordinator("cora"), add_room("Acorns", 8))
    expect set_counts(cora, acorns, [
      row(800, 1200, three_twos),
      row(1159, 1300, three_twos),
    ]) fails e and e.message == "This overlaps 8 am–12 pm."
    backward = CountRow { id: 1, from: clock(900), to: clock(each(800, 900)) }
    expect set_counts(cora, acorns, [backward]) fails e
      and e.message == "The end has to be after the start."
  })
}

test "a sheet from an old screen doesn't replace a newer one" {
  play(() => {
    (cora, acorns) = (coordinator("cora"), add_room("Acorns", 8))
    stale = Edit.of(sheet_for(cora, acorns), CountSheet { rows: [row(800, 900, three_twos)] })
    set_counts(coordinator("carl"), acorns, [row(800, 1700, three_twos)])
    expect cora.send(Server.head_counts.set(monday, acorns, stale)) fails e
      and e.code == "changed_elsewhere"
  })
}

test "head counts need a coordinator and a room that exists" {
  play(() => {
    (acorns, rows) = (add_room("Acorns", 8), [row(800, 900, three_twos)])
    expect set_counts(educator("ed"), acorns, rows) fails e and e.kind is :forbidden
    expect set_counts(coordinator("cora"), RoomId(99), rows) fails e and e.kind is :not_found
  })
}

test "a day can be changed until it's over in every time zone" {
  play(() => {
    (cora, acorns) = (coordinator("cora"), add_room("Acorns", 8))
    wait(26h + 50m)  // It's now about 11:50 UTC on Tuesday.
    set_counts(cora, acorns, [row(800, 900, three_twos)])
    wait(20m)
    expect not day_of(cora).may_change
    expect set_counts(cora, acorns, []) fails e
      and e.message == "That day is over, so its plan can't be changed."
    set_counts(cora, acorns, [row(800, 900, three_twos)], date: date_of("2029-03-01"))
    expect set_counts(
      cora,
      acorns,
      [row(800, 900, three_twos)],
      date: date_of("9999-12-31"),
    ) fails e and e.message == "The last day that can be planned is March 1, 2029."
  })
}

// ## Through the page

test "a coordinator enters head counts, and sees the adults that they need" with test_tabs {
  play(() => {
    _ = add_room("Acorns", 12)
    tab = coordinator("cora").open_tab("/")
    tab.click("Children in Acorns")
    tab.click("Add a period")
    tab.type("End of period 1", "12:30")
    tab.type("Preschool in period 1", "11")
    tab.click("Add a period")
    expect tab.value("Preschool in period 2") == "11"
    tab.type("Start of period 2", "12:00")
    tab.type("Infants in period 2", "2")
    tab.click("Save")
    expect tab.is_visible("This overlaps 8 am–12:30 pm.")
    tab.type("Start of period 2", "12:30")
    tab.click("Save")

    expect tab.texts(css(".crowd b")) == ["11", "13"] and tab.texts(css(".overfull b")) == ["13"]
    expect tab.texts(css(".crowd .if-roomy")) == ["at 1:10", "at 1:4"]
    expect tab.attribute(css(".overfull"), "data-tip")
      == "12:30–5 pm: 2 infants, 11 preschoolers, at 1:4"
    expect tab.texts(css(".steps .missing")) == ["+2", "+4"]
    expect tab.has_text(css("hgroup"), "Last changed by cora")
  })
}

test "a new period carries on from the last, and ends by 11:59 pm" with test_tabs {
  play(() => {
    tab = load_sample().open_tab("/")
    for target in ["Children in Maples", "Add a period"] { tab.click(target) }
    expect period_in(tab, 5) == ["18:00", "19:00", "9"]
    tab.type("End of period 5", "23:30")
    tab.click("Add a period")
    expect period_in(tab, 6) == ["23:30", "23:59", "9"]
    tab.click("Save")
    expect tab.count(css(".shortage")) == 5
    expect tab.texts(css(".shortage:nth-of-type(5) header :is(h3, small, .badge)"))
      == ["Maples", "6–11:59 pm · 5 h 59 min", "Needs 1 more adult"]
  })
}

fn period_in(tab: BrowserTab, number: Int) -> List<Text> {
  ["Start of", "End of", "Preschool in"].map(field => tab.value("{field} period {number}"))
}

test "two coordinators edit one room's head counts at once, and neither's work is lost"
    with test_tabs {
  play(() => {
    (ann, acorns) = (coordinator("ann"), add_room("Acorns", 12))
    set_counts(ann, acorns, [
      row(800, 1200, Children { twos: 3 }),
      row(1200, 1600, Children { twos: 4 }),
    ])
    (first, second) = (ann.open_tab("/"), coordinator("bo").open_tab("/"))
    for tab in [first, second] { tab.click("Children in Acorns") }
    first.type("Twos in period 1", "5")
    second.type("Twos in period 2", "9")
    first.click("Save")
    wait(15s)
    second.click("Save")
    expect second.is_visible("Children in Acorns") and second.value("Twos in period 1") == "5"
    second.click("Save")
    expect second.texts(css(".crowd b")) == ["5", "9"]
  })
}

test "an edit of one period doesn't land on another that someone has moved to its start"
    with test_tabs {
  play(() => {
    (ann, acorns) = (coordinator("ann"), add_room("Acorns", 12))
    (early, late) = (Children { infants: 2, twos: 1 }, Children { infants: 2, twos: 6 })
    set_counts(ann, acorns, [row(800, 900, early), row(900, 1600, late)])
    bo = coordinator("bo").open_tab("/")
    bo.click("Children in Acorns")
    bo.type("Infants in period 1", "")
    set_counts(ann, acorns, [row(700, 800, early), row(800, 1600, late)])
    wait(15s)
    for _ in 0..2 { bo.click("Save") }
    expect day_of(ann).rooms[0].crowds.last()?.value == late
    bo.click("Use theirs")
    bo.click("Save")
    expect bo.texts(css(".crowd b")) == ["3", "8"] and bo.count(css("dialog[open]")) == 0
  })
}
