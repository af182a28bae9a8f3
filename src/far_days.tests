// Days that are too far ahead to plan.
import calls { Edit }
import test_tabs { css }
import server/scenarios { move_clock }
import ../share/ratios { Children }
import ../share/spans { span }
import ./copying
import ./day_plan { Merge }
import ./head_counts { CountSheet }
import ./helpers/accounts { coordinator, director }
import ./helpers/entering { add_room, add_shift, hire, loan_of, row, working }
import ./helpers/reading { saved_shifts }
import ./lending
import ./main { date_of, play, set_today }
import ./merging
import ./rooms
import ./sample

with scenarios

const refusal = "The last day that can be planned is January 8, 2029."

test "a shift or a copy is refused after the last day that can be planned" {
  play(() => {
    set_today(date_of("2027-01-09"))
    (cora, shift) =
      (coordinator("cora"), working(hire("Maya"), add_room("Acorns", 8), span(800, 1600)))
    (near, last, far) = (date_of("2029-01-07"), date_of("2029-01-08"), date_of("2029-01-09"))
    add_shift(cora, shift, date: last)
    expect add_shift(cora, shift, date: far) fails e and e.message == refusal
    expect cora.send(Server.copying.copy_day(last, [near, far])) fails e and e.message == refusal
    loan = loan_of(shift.adult, add_room("Hall", 8), span(900, 1000))
    cora.send(Server.lending.add(last, loan))
    expect cora.send(Server.lending.add(far, loan)) fails e and e.message == refusal
    expect [near, last, far].map(date => saved_shifts(cora, date: date).size) == [0, 1, 0]
  })
}

test "head counts and merges are refused too, until midnight UTC brings their day near enough" {
  play(() => {
    set_today(date_of("2027-01-09"))
    (cora, acorns, far) = (coordinator("cora"), add_room("Acorns", 8), date_of("2029-01-09"))
    sheet =
      Edit.of(CountSheet { rows: [] }, CountSheet { rows: [row(800, 900, Children { twos: 1 })] })
    merge = Merge { host: add_room("Hall", 8), guests: [acorns], span: span(700, 800) }
    move_clock(14h + 59m)
    expect cora.send(Server.head_counts.set(far, acorns, sheet)) fails e and e.message == refusal
    expect cora.send(Server.merging.add(far, merge)) fails e and e.message == refusal
    move_clock(1m)
    _ = cora.send(Server.head_counts.set(far, acorns, sheet))
    cora.send(Server.merging.add(far, merge))
  })
}

test "none of the sample is loaded if its fifth day is too far ahead" {
  play(() => {
    set_today(date_of("2027-01-09"))
    dee = director()
    expect dee.send(Server.sample.load(date_of("2029-01-03"))) fails e and e.message == refusal
    expect dee.send(Server.rooms.list()).is_empty()
    dee.send(Server.sample.load(date_of("2029-01-02")))
  })
}

test "the page offers nothing after the last day, and says which that is" with test_tabs {
  play(() => {
    (cora, last) = (coordinator("cora"), date_of("2029-02-28"))
    add_shift(cora, working(hire("Maya"), add_room("Acorns", 8), span(800, 1600)), date: last)
    tab = cora.open_tab("/days/{last}")
    expect tab.is_enabled("Children in Acorns") and not tab.has_text(css("hgroup"), "last day")
    for target in ["More", "Copy to other days"] { tab.click(target) }
    expect tab.texts(css(".calendar span")) == ["Feb 26", "Feb 27", "Feb 28"]
    for target in ["Cancel", "Next day"] { tab.click(target) }
    expect tab.has_text(css("hgroup"), "The last day that can be planned is February 28, 2029.")
    expect tab.is_visible("Acorns") and tab.count(css("main button:not([role=tab])")) == 0
  })
}
