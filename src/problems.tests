import test_tabs { css }
import server/scenarios { wait }
import ../share/ratios { Children }
import ../share/spans { span }
import ./helpers/accounts { coordinator, educator }
import ./helpers/entering { add_room, add_shift, hire, plan_a_short_day, row, set_counts, working }
import ./helpers/reading { caution, drawn_spans }
import ./main { play }

with scenarios

test "each shortage is listed in order, with its size and the merges that cover it" with test_tabs {
  play(() => {
    _ = (plan_a_short_day(coordinator("cora")), hire("Off today"))
    tab = educator("ed").open_tab("/")
    expect tab.texts(css(".shortage h3")) == ["Cedars", "Acorns"]
    expect tab.texts(css(".shortage header small")) == ["9–10 am · 1 h", "12–12:45 pm · 45 min"]
    expect tab.texts(css(".shortage .badge")) == ["Needs 2 more adults", "Needs 1 more adult"]
    expect tab.texts(css(".shortage > p"))
      == ["Nobody is spare to lend.", "No merge of two or three rooms would cover this.", caution]
    expect tab.texts(css(".suggestion p, .suggestion small"))
      == ["Could move Acorns into Birches", "Fills 10 of 10 places, at 1:5"]
    expect tab.texts(css(".overflow")) == ["Cedars has 3 children more than it holds, 9–10 am."]
    expect tab.texts(css(".stats dd")) == ["2", "2 h 45 min", "19", "3"]
    expect drawn_spans(tab, ".gap") == ["12–12:45 pm", "9–10 am"]
    expect tab.count(css(".problems button")) == 0
  })
}

test "cover is added for just the shortage, which then leaves everyone's screen" with test_tabs {
  play(() => {
    cora = coordinator("cora")
    _ = (plan_a_short_day(cora), hire("Flo"))
    (tab, onlooker) = (cora.open_tab("/"), educator("ed").open_tab("/"))
    tab.click("Add cover in Acorns, 12–12:45 pm")
    tab.type("Adult", "Flo")
    tab.click("Save")
    expect tab.is_visible("Flo in Acorns, 12–12:45 pm")
    wait(15s)
    expect onlooker.texts(css(".shortage h3")) == ["Cedars"]
  })
}

test "a day is only called covered once it has children, and enough adults" with test_tabs {
  play(() => {
    (cora, acorns) = (coordinator("cora"), add_room("Acorns", 6))
    add_shift(cora, working(hire("Maya"), acorns, span(800, 1600)))
    tab = cora.open_tab("/")
    expect not tab.is_visible("Every room has enough adults all day.")
    set_counts(cora, acorns, [row(800, 1600, Children { toddlers: 5 })])
    tab.reload()
    expect tab.is_visible("Every room has enough adults all day.")
  })
}

test "merges beyond the first two are a press away" with test_tabs {
  play(() => {
    (cora, acorns) = (coordinator("cora"), add_room("Acorns", 6))
    set_counts(cora, acorns, [row(800, 900, Children { twos: 2 })])
    for name in ["Birches", "Cedars"] {
      add_shift(cora, working(hire(name), add_room(name, 6), span(800, 900)))
    }

    tab = cora.open_tab("/")
    expect tab.count(css(".suggestion")) == 2
    tab.click("2 more merges")
    expect tab.count(css(".suggestion")) == 4
  })
}

test "a merge's ratio is the strictest that it will have" with test_tabs {
  play(() => {
    (cora, acorns, hall) = (coordinator("cora"), add_room("Acorns", 2), add_room("Hall", 9))
    set_counts(cora, acorns, [row(800, 1000, Children { preschool: 2 })])
    set_counts(cora, hall, [row(900, 930, Children { infants: 1 })])
    add_shift(cora, working(hire("Maya"), hall, span(800, 1000)))
    expect cora.open_tab("/").texts(css(".suggestion small")) == ["Fills 3 of 9 places, at 1:4"]
  })
}
