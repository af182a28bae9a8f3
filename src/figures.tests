// The table under "In figures".
import test_tabs { BrowserTab, css }
import server/scenarios { wait }
import ../share/ratios { Children }
import ../share/spans { span }
import ./helpers/accounts { coordinator, educator }
import ./helpers/entering { add_room, add_shift, hire, load_sample, row, set_counts, working }
import ./main { play }

with scenarios

test "the table has the figures for each stretch of a room's day" with test_tabs {
  play(() => {
    (cora, acorns) = (coordinator("cora"), add_room("Acorns", 12))
    set_counts(cora, acorns, [row(800, 1200, Children { toddlers: 1, twos: 4, school_age: 6 })])
    add_shift(cora, working(hire("Maya"), acorns, span(900, 1300)))
    tab = educator("ed").open_tab("/")
    tab.click("In figures")
    ages = "1 toddler, 4 two-year-olds, 6 school-agers"
    expect tab.texts(css("tbody td")).chunks(8).map(cells => cells.join("|")) == [
      "Acorns|8–9 am|11|{ages}|1:5|3|0|3",
      "Acorns|9 am–12 pm|11|{ages}|1:5|3|1|2",
      "Acorns|12–1 pm|0|||0|1|",
    ]
  })
}

// ## Searching and sorting

// The table only draws the rows that are in view, so this makes room for them all.
fn open_figures() -> BrowserTab {
  tab = load_sample().open_tab("/")
  tab.resize(1600, 3000)
  tab.click("In figures")
  tab
}

fn search(tab: BrowserTab, typed: Str) {
  tab.type(css("input[type=search]"), typed)
  wait(1s)
}

// Gives each row's room and time.
fn periods(tab: BrowserTab) -> List<Text> {
  tab.texts(css("tbody td:not([colspan])")).chunks(8).map(cells => "{cells[0]} {cells[1]}")
}

test "the search finds a time or a ratio as it's shown, and not the minutes behind it"
    with test_tabs {
  set_time_limit(2m)
  play(() => {
    tab = open_figures()
    search(tab, "12:30")
    expect periods(tab) == ["Maples 9 am–12:30 pm", "Maples 12:30–1 pm"]
    search(tab, "1:4")
    expect periods(tab)
      == ["Ducklings 7–8:30 am", "Ducklings 8:30 am–4:30 pm", "Ducklings 4:30–6 pm"]
    search(tab, "Maples")
    expect periods(tab).size == 7
    search(tab, "750")
    expect periods(tab).is_empty()
  })
}

test "times and ratios are sorted by their values, and not by their text" with test_tabs {
  set_time_limit(2m)
  play(() => {
    tab = open_figures()
    tab.click(css("th button", text: "Time"))
    expect periods(tab)[..2] == ["Ducklings 7–8:30 am", "Explorers 7–8:30 am"]
      and periods(tab).last() == "Acorns 5:30–6 pm"
    tab.click(css("th button", text: "Ratio"))
    expect Set.of(tab.texts(css("tbody td:nth-child(5)"))).keys()
      == ["1:4", "1:5", "1:6", "1:10", "1:12", ""]
    tab.click(css("th button", text: "Missing"))
    expect Set.of(tab.texts(css("tbody td:nth-child(8)"))).keys() == ["", "1"]
  })
}

fn rows(tab: BrowserTab) -> List<Text> {
  tab.texts(css("tbody td:not([colspan])")).chunks(8).map(cells => cells.join(" "))
}

test "any word or number finds just the rows that show it" with test_tabs {
  set_time_limit(5m)
  play(() => {
    tab = open_figures()
    all_rows = rows(tab)
    shown = all_rows.flat_map(row => row.words().map(word => Text(word)))

    // A number that's behind a cell, and isn't drawn, would have one of these digits.
    for typed in Set.of(List.filled_by(10, digit => "{digit}") + shown) {
      search(tab, typed)
      expect rows(tab) == all_rows.filter(row => row.contains(typed))
    }
  })
}
