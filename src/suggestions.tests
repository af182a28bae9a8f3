// A suggested loan or merge can't be taken for one that's in the plan.
import test_tabs { css }
import server/scenarios
import ../share/spans { span }
import ./day { Merge }
import ./helpers/accounts { educator }
import ./helpers/entering { lend, load_sample }
import ./helpers/reading { caution, day_of, room_called }
import ./main { monday, play }
import ./merging

with scenarios

test "a shortage says that its suggestions aren't in the plan, on a phone and on paper"
    with test_tabs {
  set_time_limit(2m)
  play(() => {
    for reader in [load_sample(), educator("ed")] {
      tab = reader.open_tab("/")
      tab.resize(390, 800)
      for is_printing in [false, true] {
        tab.set_printing(is_printing)
        expect tab.texts(css(".shortage:nth-of-type(4) p")) == [
          caution, "Could lend Noor Haddad from Acorns", "Could lend Sam Okafor from Acorns",
          "Could move Sprouts into Acorns", "Could move Acorns into Sprouts",
        ]
        expect tab.texts(css(".shortage:nth-of-type(1) p"))
          == ["Nobody is spare to lend.", "No merge of two or three rooms would cover this."]
        expect not tab.overflows_horizontally(css("html"))
      }
    }
  })
}

test "a loan and a merge that are in the plan read as instructions" with test_tabs {
  play(() => {
    cora = load_sample()
    lend(cora, "Ben", "Maples", span(1400, 1445))
    cora.send(Server.merging.add(monday, Merge {
      host: room_called(day_of(cora), "Explorers"),
      guests: [room_called(day_of(cora), "Maples")],
      span: span(1500, 1530),
    }))

    tab = educator("ed").open_tab("/")
    expect tab.texts(css(".problems h2, :is(.planned-loan, .planned-merge) p")) == [
      "Shortages",
      "Planned loans",
      "Lend Ben Alvarez from Explorers to Maples",
      "Planned merges",
      "Move Maples into Explorers",
    ]
    expect tab.texts(css(".shortage :is(h3, p)")).filter(text => not text.starts_with("Could")) == [
      "Maples",
      "Nobody is spare to lend.",
      "No merge of two or three rooms would cover this.",
      "Sprouts",
      caution,
    ]
  })
}
