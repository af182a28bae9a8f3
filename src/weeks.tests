import test_tabs { css }
import server/scenarios { move_clock }
import ../share/ratios { Children }
import ../share/spans { span }
import ./copying
import ./helpers/accounts { coordinator, educator }
import ./helpers/entering { add_shift, hire, plan_a_short_day, row, set_counts, working }
import ./helpers/reading { day_of, drawn_spans }
import ./main { date_of, monday, play }

with scenarios

test "the week says how each day stands, draws its shortages, and leads to it" with test_tabs {
  play(() => {
    (cora, flo, sunday) = (coordinator("cora"), hire("Flo"), monday.with_day(7))
    (acorns, _, _) = plan_a_short_day(cora)
    for date in [monday.with_day(2), sunday] {
      add_shift(cora, working(flo, acorns, span(800, 1600)), date: date)
    }

    set_counts(cora, acorns, [row(800, 1600, Children { twos: 6 })], date: sunday)

    tab = educator("ed").open_tab("/weeks/2027-03-07")
    expect tab.texts(css("h1")) == ["Week of Mar 1, 2027"]
    expect tab.texts(css(".day-card .badge")) == [
      "2 shortages", "Overfull", "No head counts", "No plan", "No plan", "No plan", "No plan",
      "Covered",
    ]
    first_strip = ".day-card:first-child .strip:nth-child(2) .band"
    expect drawn_spans(tab, "{first_strip} .missing", ruler: first_strip) == ["12–12:45 pm"]
    expect drawn_spans(tab, "{first_strip} .covered", ruler: first_strip) == ["8 am–4 pm"]

    tab.click("Next week")
    tab.click(css(".day-card:last-child"))
    expect tab.address() == "/days/2027-03-14"
  })
}

test "a week with a day that's over says that the present ratios are used for it" with test_tabs {
  play(() => {
    hours_later = each(26, 27)  // Monday is over at noon UTC on Tuesday.
    move_clock(1h * hours_later)
    tab = educator("ed").open_tab("/")
    for (date, has_past) in [
      ("2027-02-28", true),
      ("2027-03-07", hours_later == 27),
      ("2027-03-08", false),
    ] {
      tab.visit("/weeks/{date_of(date)}")
      expect tab.has_text(css("hgroup"), "checked against the present ratios") == has_past
    }
  })
}

test "the first and last dates that there are can be read" {
  play(() => {
    (ed, date) = (
      educator("ed"),
      each(time.Date { year: 0, month: 1, day: 1 }, time.Date { year: 9999, month: 12, day: 31 }),
    )
    expect ed.send(Server.weeks.get(date)).any(day => day.date == date)
    expect day_of(ed, date: date).is_empty
  })
}

test "the calendar's last week has each of its days" {
  play(() => {
    (cora, last_monday) = (coordinator("cora"), time.Date { year: 9999, month: 12, day: 27 })
    expect cora.send(Server.weeks.get(last_monday)).size == 5
    expect cora.send(Server.copying.targets(last_monday)).is_empty()  // They're too far ahead.
  })
}

test "a week has just the days that share its Monday, in order" (date: time.Date) {
  nearby = List.filled_by(15, i => i - 7).filter_map(offset => date.plus_days(offset))
  expect week_of(date) == nearby.filter(other => other.monday() == date.monday())
}
