import calls { Edit }
import random
import test_tabs { css }
import server/scenarios { wait }
import ../share/center { Adult, Room }
import ../share/spans { span }
import ./adults
import ./day_plan { Merge }
import ./helpers/accounts { coordinator, director, educator }
import ./helpers/entering { add_room, add_shift, hire, load_sample, plan_a_short_day, working }
import ./helpers/reading { day_of, saved_shifts }
import ./main { monday, play }
import ./merging
import ./rooms
import ./shifts { ShiftDetails }

with scenarios

const tuesday = monday.with_day(2)

test "a day is copied to the days that are ticked, without its merges" with test_tabs {
  play(() => {
    cora = coordinator("cora")
    (acorns, birches, _) = plan_a_short_day(cora)
    cora.send(Server.merging.add(monday, Merge {
      host: birches,
      guests: [acorns],
      span: span(1200, 1245),
    }))

    tab = cora.open_tab("/")
    tab.click("More")
    tab.click("Copy to other days")
    expect tab.is_disabled("Monday, Mar 1")
    tab.click("Copy")
    expect tab.is_visible("Choose from 1 to 21 days.")
    for target in ["Wednesday, Mar 3", "Monday, Mar 8", "Copy"] { tab.click(target) }
    expect tab.is_visible("Copied to 2 days")
    expect [2, 3, 8].map(day => day_of(cora, date: monday.with_day(day)).shortages.size)
      == [0, 2, 2]
    expect saved_shifts(cora, date: monday.with_day(3)) == saved_shifts(cora)
  })
}

test "an empty day can start from a week before, or else from the last that was planned"
    with test_tabs {
  play(() => {
    cora = coordinator("cora")
    _ = plan_a_short_day(cora)
    tab = cora.open_tab("/days/2027-03-04")
    tab.click("Copy Monday, Mar 1")
    expect tab.count(css(".shift")) == 3 and not tab.is_visible("Copy Monday, Mar 1")
    tab.visit("/days/2027-03-08")
    expect tab.is_visible("Copy Monday, Mar 1")
    tab.visit("/days/2027-03-09")
    expect tab.is_visible("Copy Thursday, Mar 4")
  })
}

test "a copy leaves out adults who have left and rooms that have closed" {
  play(() => {
    (dee, tom, acorns_room) =
      (director(), Adult { name: "Tom" }, Room { name: "Acorns", capacity: 6 })
    (acorns, _, _) = plan_a_short_day(dee)
    tom_id = dee.send(Server.adults.list())[1].id
    _ = dee.send(Server.adults.update(tom_id, Edit.of(tom, Adult { ..tom, last_day: monday })))
    _ = dee.send(Server.rooms.update(acorns, Edit.of(acorns_room, Room {
      ..acorns_room,
      last_day: monday,
    })))

    dee.send(Server.copying.copy_day(monday, [tuesday]))
    copied = day_of(dee, date: tuesday)
    expect copied.shifts.map(shift => copy shift.adult_name) == ["Ines"]
      and copied.most_children == 16
  })
}

test "nothing is copied if any of the days has a plan or is over, or by an educator" {
  play(() => {
    (cora, wednesday) = (coordinator("cora"), monday.with_day(3))
    (acorns, _, _) = plan_a_short_day(cora)
    add_shift(cora, working(hire("Flo"), acorns, span(800, 900)), date: wednesday)
    expect cora.send(Server.copying.copy_day(monday, [tuesday, wednesday])) fails e
      and e.message == "March 3, 2027 already has a plan. Clear it first, or leave it out."
    expect cora.send(Server.copying.copy_day(monday, [
      tuesday,
      time.Date { ..monday, year: 2026 },
    ])) fails e and e.message.contains("is over")
    expect educator("ed").send(Server.copying.copy_day(monday, [tuesday])) fails e
      and e.kind is :forbidden
    expect saved_shifts(cora, date: tuesday).is_empty()
      and saved_shifts(cora, date: wednesday).size == 1
  })
}

test "a day isn't cleared if someone has just added to it, until that's been seen" with test_tabs {
  play(() => {
    cora = coordinator("cora")
    (acorns, _, _) = plan_a_short_day(cora)
    tab = coordinator("carl").open_tab("/")
    for target in ["More", "Clear this day"] { tab.click(target) }
    add_shift(cora, working(hire("Flo"), acorns, span(800, 900)))
    wait(15s)
    tab.click("Clear")
    expect tab.has_text(css("body"), "has changed since") and saved_shifts(cora).size == 4

    revision = day_of(cora).revision
    expect cora.send(Server.copying.clear(monday, Seen.of(revision - 1))) fails e
      and e.code == "changed_elsewhere"
    expect educator("ed").send(Server.copying.clear(monday, Seen.of(revision))) fails e
      and e.kind is :forbidden
    for target in ["More", "Clear this day", "Clear"] { tab.click(target) }
    expect tab.count(css(".shift, .crowd")) == 0
  })
}

const next_days: List<Text> = ["Monday, Mar 8", "Tuesday, Mar 9", "Wednesday, Mar 10"]
const next_dates = [8, 9, 10].map(day => monday.with_day(day))

test "a ticked day that gets a plan can be unticked, and the others are then copied"
    with test_tabs {
  play(() => {
    cora = load_sample()
    tab = cora.open_tab("/")
    for target in ["More", "Copy to other days"] { tab.click(target) }
    for day in next_days { tab.click(day) }
    coordinator("carl").send(Server.copying.copy_day(tuesday, [next_dates[0]]))
    wait(each(0s, 15s))
    tab.click("Copy")
    expect tab.is_visible("March 8, 2027 already has a plan. Clear it first, or leave it out.")
    expect next_dates.map(date => day_of(cora, date: date).is_empty) == [false, true, true]

    expect tab.is_checked(next_days[0]) and tab.is_enabled(next_days[0])
    tab.click(next_days[0])
    expect not tab.is_checked(next_days[0]) and tab.is_disabled(next_days[0])
    tab.click("Copy")
    expect tab.is_visible("Copied to 2 days")
    expect next_dates.map(date => day_of(cora, date: date).shortages.size) == [0, 4, 4]
  })
}

// I press a day's box or Copy, or someone else plans a day or clears it.
type Step = press(Int) | press_copy | plan(Int) | clear(Int)

// These come from a seed, since generated steps lean toward repeating one.
fn steps_from(seed: u64) -> List<Step> {
  var dice = random.new(seed)
  List.filled_by(12, _ => {
    day = dice.below(next_days.size)
    choices: List<Step> = [
      :press(day),
      :press(day),
      :press(day),
      :plan(day),
      :clear(day),
      :press_copy,
    ]
    choices[dice.below(choices.size)]
  })
}

test "whatever others plan or clear, my ticks stay mine, and Copy fills all of them or none" (
  seed: u64,
) with test_tabs {
  set_time_limit(5m)
  play(() => {
    (cora, carl, acorns) = (coordinator("cora"), coordinator("carl"), add_room("Acorns", 8))
    (mine, theirs) =
      (working(hire("Maya"), acorns, span(800, 900)), working(hire("Tom"), acorns, span(800, 900)))
    add_shift(cora, mine)
    tab = cora.open_tab("/")
    var is_ticked = [false; 3], plans = List.filled(3, List<ShiftDetails>())
    for step in steps_from(seed) {
      if not tab.is_visible(css("dialog")) {
        for target in ["More", "Copy to other days"] { tab.click(target) }
      }

      match step {
        :press(i) => if is_ticked[i] or plans[i].is_empty() {
          tab.click(next_days[i])
          is_ticked[i] = not is_ticked[i]
        }
        :plan(i) => if plans[i].is_empty() {
          add_shift(carl, theirs, date: next_dates[i])
          plans[i] = [theirs]
        }
        :clear(i) => {
          seen = Seen.of(day_of(carl, date: next_dates[i]).revision)
          carl.send(Server.copying.clear(next_dates[i], seen))
          plans[i] = []
        }
        :press_copy => {
          tab.click("Copy")
          chosen = [0, 1, 2].filter(i => is_ticked[i])
          is_copied = not chosen.is_empty() and chosen.all(i => plans[i].is_empty())
          expect tab.is_visible(css("dialog")) == not is_copied
          if is_copied {
            for i in chosen { (plans[i], is_ticked[i]) = ([mine], false) }
          }
        }
      }

      wait(15s)
      expect next_dates.map(date => saved_shifts(cora, date: date)) == plans
      if not tab.is_visible(css("dialog")) { continue }
      for i, day in next_days {
        expect tab.is_checked(day) == is_ticked[i]
        expect tab.is_enabled(day) == (is_ticked[i] or plans[i].is_empty())
      }
    }
  })
}
