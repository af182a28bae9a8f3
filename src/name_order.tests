// The order that a day puts its adults in.
import test_tabs { css }
import server/scenarios { TestClient }
import ../share/ratios { Children }
import ../share/spans { span }
import ./account { coordinator }
import ./head_counts { add_room, row, set_counts }
import ./lending { day_of, load_sample }
import ./main { play }
import ./shifts { add_shift, hire, working }

with scenarios

test "a day lists an accented name with its plain letter, on the chart and in each dialog"
    with test_tabs {
  play(() => {
    cora = load_sample()
    for name in ["Zoe Park", "Élodie Roy", "Ángel Ruiz", "Angel Ruiz"] { _ = hire(name) }
    in_order: List<Text> = [
      "Angel Ruiz", "Ángel Ruiz", "Ben Alvarez", "Élodie Roy", "Flo Bennett", "Grace Kim",
      "Hana Sato", "Ines Costa", "Leo Marsh", "Maya Lund", "Noor Haddad", "Omar Diaz", "Priya Nair",
      "Sam Okafor", "Tom Reed", "Zoe Park",
    ]

    tab = cora.open_tab("/")
    tab.click("By adult")
    expect tab.texts(css(".by-adult h3")) == in_order
    for (opener, left_out) in [
      ("Add a shift", ""),
      ("Lend an adult", ""),
      ("Hand over Tom Reed's day", "Tom Reed"),
    ] {
      tab.click(opener)
      options = tab.texts(css("dialog form > div:first-of-type option"))
      expect options[1..].map(option => Text(option.cut_text(" (busy").0))
        == in_order.filter(name => name != left_out)
      tab.click("Cancel")
    }
  })
}

// Acorns is an adult short, and these adults are equally spare. Returns a coordinator.
fn plan_spare_adults(names: [Text]) -> TestClient {
  (cora, acorns, birches) = (coordinator("cora"), add_room("Acorns", 8), add_room("Birches", 8))
  set_counts(cora, acorns, [row(900, 1000, Children { twos: 2 })])
  for name in names {
    add_shift(cora, working(hire(name), birches, span(900, 1000)))
  }

  cora
}

test "an accent doesn't leave an adult out of the six suggested loans" {
  play(() => {
    cora = plan_spare_adults(["Zoe", "Ben", "Ángel", "Cy", "Di", "Ed", "Flo"])
    expect day_of(cora).shortages[0].loans.map(it => copy it.adult_name)
      == ["Ángel", "Ben", "Cy", "Di", "Ed", "Flo"]
  })
}
