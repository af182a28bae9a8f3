// Which loans are suggested, read back from the page.
import calls { Seen }
import test_tabs { BrowserTab, css }
import server/scenarios
import ../share/ratios { Children }
import ../share/spans { span }
import ./helpers/accounts { coordinator }
import ./helpers/entering { add_room, add_shift, hire, load_sample, row, set_counts, working }
import ./helpers/reading { caution, day_of, first_shift_of, shortages_of }
import ./main { monday, play }
import ./shifts

with scenarios

// Returns what a shortage's card says below its heading. The first card is 1.
fn remedies(tab: BrowserTab, card: Int) -> List<Text> {
  tab.texts(css(".shortage:nth-of-type({card}) :is(p, .loan small)"))
}

test "each of the sample's shortages lists its loans above its merges" with test_tabs {
  play(() => {
    tab = load_sample().open_tab("/")
    expect remedies(tab, 1)
      == ["Nobody is spare to lend.", "No merge of two or three rooms would cover this."]
    expect remedies(tab, 2) == [
      caution,
      "Could lend Ben Alvarez from Explorers",
      "2–2:45 pm",
      "Could move Explorers into Maples",
      "Could move Maples into Explorers",
    ]
    expect remedies(tab, 3)
      == [caution, "Nobody is spare to lend.", "Could move Maples into Explorers"]
    expect remedies(tab, 4) == [
      caution,
      "Could lend Noor Haddad from Acorns",
      "5–5:30 pm",
      "Could lend Sam Okafor from Acorns",
      "5–5:30 pm",
      "Could move Sprouts into Acorns",
      "Could move Acorns into Sprouts",
    ]

    tab.click("Lend Ben Alvarez to Maples, 2–2:45 pm")
    expect tab.texts(css(".shortage h3")) == ["Maples", "Explorers", "Sprouts"]
    expect tab.texts(css(".planned-loan h3")) == ["2–2:45 pm"]
  })
}

test "a loan that covers part of a shortage says so, and leaves the rest" with test_tabs {
  play(() => {
    cora = load_sample()
    leo = first_shift_of(day_of(cora), "Leo")
    cora.send(Server.shifts.remove(monday, leo.id, Seen.of(leo.details)))
    expect shortages_of(day_of(cora))[2] == "Maples 1–6 pm: 1"
    tab = cora.open_tab("/")
    expect remedies(tab, 3) == [
      caution,
      "Could lend Ben Alvarez from Explorers",
      "1:30–3 pm, covers only part of the time",
      "Could lend Noor Haddad from Acorns",
      "4:30–5:30 pm, covers only part of the time",
      "Could lend Sam Okafor from Acorns",
      "4:30–5:30 pm, covers only part of the time",
      "No merge of two or three rooms would cover this.",
    ]

    tab.click("Lend Ben Alvarez to Maples, 1:30–3 pm")
    expect shortages_of(day_of(cora)).filter(text => text.starts_with("Maples")) == [
      "Maples 9 am–12:30 pm: 1",
      "Maples 12:30–1 pm: 2",
      "Maples 1–1:30 pm: 1",
      "Maples 3–6 pm: 1",
    ]
  })
}

test "six loans at most are listed: the longest, then the earliest, then by name" with test_tabs {
  play(() => {
    (cora, acorns, hall) = (coordinator("cora"), add_room("Acorns", 20), add_room("Hall", 20))
    set_counts(cora, acorns, [row(900, 1200, Children { preschool: 11 })])
    for (name, hours) in [
      ("Zoe", span(800, 1300)), ("amy", span(900, 1200)), ("Al", span(1130, 1300)),
      ("Bo", span(1000, 1100)),
    ] {
      add_shift(cora, working(hire(name), hall, hours))
    }

    // Cy's second shift is the longer, Di's stretches tie, and Ed's longest is after his break.
    cy = hire("Cy")
    for hours in [span(900, 1000), span(1000, 1200)] { add_shift(cora, working(cy, hall, hours)) }
    add_shift(cora, working(hire("Di"), hall, span(900, 1200), breaks: [span(1000, 1100)]))
    add_shift(cora, working(hire("Ed"), hall, span(900, 1200), breaks: [span(1000, 1030)]))

    expect day_of(cora).shortages[0].loans.map(it => "{it.adult_name} {it.loan.span.text()}") == [
      "amy 9 am–12 pm", "Zoe 9 am–12 pm", "Cy 10 am–12 pm", "Ed 10:30 am–12 pm", "Di 9–10 am",
      "Bo 10–11 am",
    ]
    expect cora.open_tab("/").texts(css(".loan small"))[1..3] == [
      "9 am–12 pm. Still needs 1 more adult",
      "10 am–12 pm, covers only part of the time. Still needs 1 more adult",
    ]
  })
}
