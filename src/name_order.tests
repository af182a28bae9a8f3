// The order that a day puts its adults in.
import random
import test_tabs { css }
import unicode
import server/scenarios { TestClient }
import ../share/ratios { Children }
import ../share/spans { span }
import ./helpers/accounts { coordinator }
import ./helpers/entering { add_room, add_shift, hire, load_sample, row, set_counts, working }
import ./helpers/reading { day_of }
import ./main { play }
import ./spelling { is_same_name }

with scenarios

test "a day lists an accented name with its plain letter, on the chart and in each dialog"
    with test_tabs {
  play(() => {
    cora = load_sample()
    for name in ["Zoe Park", "Élodie Roy", "Ángel Ruiz", "Angel Ruiz"] { _ = hire(name) }
    in_order: List<Text> = [
      "Angel Ruiz", "Ángel Ruiz", "Ben Alvarez", "Élodie Roy", "Flo Bennett", "Grace Kim",
      "Hana Sato", "Ines Costa", "Leo Marsh", "Maya Lund", "Noor Haddad", "Omar Diaz", "Priya Nair",
      "Sam Okafor", "Tom Reed", "Zoe Park",
    ]

    tab = cora.open_tab("/")
    tab.click("By adult")
    expect tab.texts(css(".by-adult h3")) == in_order
    for (opener, left_out) in [
      ("Add a shift", ""),
      ("Lend an adult", ""),
      ("Hand over Tom Reed's day", "Tom Reed"),
    ] {
      tab.click(opener)
      options = tab.texts(css("dialog form > div:first-of-type option"))
      expect options[1..].map(option => Text(option.cut_text(" (busy").0))
        == in_order.filter(name => name != left_out)
      tab.click("Cancel")
    }
  })
}

// Acorns is an adult short, and these adults are equally spare. Returns a coordinator.
fn plan_spare_adults(names: [Text]) -> TestClient {
  (cora, acorns, birches) = (coordinator("cora"), add_room("Acorns", 8), add_room("Birches", 8))
  set_counts(cora, acorns, [row(900, 1000, Children { twos: 2 })])
  for name in names {
    add_shift(cora, working(hire(name), birches, span(900, 1000)))
  }

  cora
}

test "an accent doesn't leave an adult out of the six suggested loans" {
  play(() => {
    cora = plan_spare_adults(["Zoe", "Ben", "Ángel", "Cy", "Di", "Ed", "Flo"])
    expect day_of(cora).shortages[0].loans.map(it => copy it.adult_name)
      == ["Ángel", "Ben", "Cy", "Di", "Ed", "Flo"]
  })
}

// Unicode can't take the accent off ø, ł or đ, and puts ά before α.
const alike_letters: List<(Text, Text)> = [
  ("a", "á"), ("d", "đ"), ("e", "è"), ("l", "ł"), ("n", "ñ"), ("o", "ø"), ("u", "ü"), ("z", "ž"),
  ("α", "ά"), ("е", "ё"),
]

// These are short and have few letters, so that they often differ only by an accent.
fn names_from(seed: u64) -> List<Text> {
  var dice = random.new(seed), names = List<Text>()
  letters = List.filled_by(3, _ => copy alike_letters[dice.below(alike_letters.size)])
  for _ in 0..12 {
    var name = ""
    for _ in 0..=dice.below(3) {
      (plain, accented) = letters[dice.below(letters.size)]
      ways = [plain, unicode.upper(plain), accented, unicode.upper(accented), unicode.nfd(accented)]
      name.add(ways[dice.below(ways.size)])
    }

    if not names.any(other => is_same_name(other, name)) { names.push(name) }
  }

  names
}

// Staff is sorted by the browser, which shares no code with the server.
test "whatever their accents, a day's adults and its loans are in the order that Staff has" (
  seed: u64,
) with test_tabs {
  set_time_limit(5m)
  play(() => {
    cora = plan_spare_adults(names_from(seed))
    (day, on_staff) = (day_of(cora), cora.open_tab("/staff").texts(css(".person > :last-child")))
    expect day.adults.map(adult => copy adult.name) == on_staff
    expect day.shortages[0].loans.map(it => copy it.adult_name) == on_staff[..min(6, on_staff.size)]
  })
}
