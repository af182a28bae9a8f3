// The day's screen as a whole. Its parts are in charts.tests, figures.tests and
// shortage_cards.tests.
import test_tabs { css, open_blank_tab }
import server/scenarios { move_clock, wait }
import ./helpers/accounts { director, educator, sign_in_by_form }
import ./helpers/entering { add_room, load_sample }
import ./main { date_of, monday, play, set_today }
import ./sample

with scenarios

test "the first screen is today's, and says what's missing from a new center" with test_tabs {
  play(() => {
    tab = director().open_tab("/")
    expect tab.address() == "/days/2027-03-01" and tab.is_visible("There are no rooms yet")
    tab.click("Previous day")
    expect tab.texts(css("h1")) == ["Sunday, Feb 28"]
    tab.type("Date", "2027-04-15")
    wait(2s)
    expect tab.texts(css("h1")) == ["Thursday, Apr 15"]
  })
}

test "an address that has no screen says so, and leads to today" with test_tabs {
  play(() => {
    tab = load_sample().open_tab(each("/nowhere", "/days/2027-02-30"))
    expect tab.texts(css("h1")) == ["There's nothing at this address."]
    tab.click("Go to today's plan")
    expect tab.address() == "/days/{monday}"
  })
}

test "there's nothing to press for an educator, or on a day that's over" with test_tabs {
  play(() => {
    _ = add_room("Acorns", 12)
    for tab in [educator("ed").open_tab("/"), director().open_tab("/days/2027-02-26")] {
      expect tab.is_visible("Acorns") and tab.count(css(".chart button")) == 0
    }
  })
}

test "a day that's over says that it's checked against the present limits" with test_tabs {
  play(() => {
    set_today(date_of("2027-01-05"))
    director().send(Server.sample.load(date_of("2027-01-05")))
    move_clock(24h * 4)
    tab = educator("ed").open_tab("/")
    for (date, is_over) in [("2027-01-05", true), ("2027-01-09", false), ("2027-01-10", false)] {
      tab.visit("/days/{date_of(date)}")
      for words in ["This day is over", "checked against the present ratios and capacities"] {
        expect tab.has_text(css("hgroup"), words) == is_over
      }
    }
  })
}

test "a phone shows the whole day without scrolling sideways, and keeps its tab" with test_tabs {
  play(() => {
    dee = director()
    dee.send(Server.sample.load(monday))
    tab = dee.open_tab("/")
    tab.resize(390, 800)
    expect not tab.overflows_horizontally(css("html"))
      and not tab.overflows_horizontally(css(".chart"))
    tab.click("By adult")
    tab.click("Next day")
    expect tab.address() == "/days/2027-03-02?tab=adults"
  })
}

test "the shortages are beside the chart on a desk, and before it on a phone" with test_tabs {
  play(() => {
    dee = director()
    dee.send(Server.sample.load(monday))
    (tab, width) = (dee.open_tab("/"), each(390, 844, 1400))
    tab.resize(width, 800)
    (list, tabs) = (tab.bounding_box(css(".problems")), tab.bounding_box(css("[role=tablist]")))
    expect (list.y + list.height <= tabs.y) == (width < 1400)
    expect (tabs.x + tabs.width <= list.x) == (width == 1400)
  })
}

test "today is the device's, and the evening's plan can still be changed there" with test_tabs {
  play(() => {
    _ = add_room("Acorns", 12)
    wait(18h)  // It's Tuesday in UTC, and 7 pm on Monday in California.
    tab = open_blank_tab()
    tab.set_time_zone("America/Los_Angeles")
    tab.visit("/")
    sign_in_by_form(tab, "director", "a-password")
    expect tab.address() == "/days/2027-03-01" and tab.is_enabled("Children in Acorns")
  })
}
