// What an earlier release could save and this one can't. It has to open all the same.
import calls { Edit }
import test_tabs { css }
import time
import server/members
import server/password_reset
import server/saved_state { Tx }
import server/scenarios
import server/store
import ../share/center { Adult, AdultId, Room, RoomId }
import ../share/ratios { Children }
import ../share/spans { span }
import ./adults
import ./day_plan { Day, Merge }
import ./helpers/accounts { ask_for_link, director, id_of, invited, joins_by }
import ./helpers/entering { add_shift, working }
import ./helpers/plans { acorns, birches, count_of, shift_of }
import ./helpers/reading { day_of, saved_shifts }
import ./main { date_of, monday, play_on }
import ./people
import ./roles { Role }
import ./state { SavedDay }
import ./weeks

with scenarios

// These are the tables that the tests fill, with no rules to stop them.
data OldState {
  names: store.Table<Text, Text> = store.Table(),
  rooms: store.Table<RoomId, Room> = store.Table(),
  adults: store.Table<AdultId, Adult> = store.Table(),
  days: store.Table<time.Date, SavedDay> = store.Table(),
  last_id: Int = 0,
}

OldState is store.Tables

OldState is saved_state.Stored {
  keeps_members = true
  keeps_jobs = true

  fn rules(_before: OldState, _after: OldState, edit _tx: Tx) {}
}

const old_database = saved_state.Database<OldState>.new()

const far_day = time.Date { year: 2072, month: 1, day: 12 }

// Acorns is short from 9, when a merge would cover it.
const far_plan = Day {
  counts: [count_of(acorns, span(800, 1000), Children { twos: 2 })],
  shifts: [shift_of(1, acorns, span(800, 900)), shift_of(2, birches, span(800, 1000))],
  merges: [Merge { host: birches, guests: [acorns], span: span(700, 800) }],
}

const late_merge = Merge { host: birches, guests: [acorns], span: span(2320, 2400) }

const friday = monday.with_day(5)
const anns: List<Text> = ["Ann O'Brien", "Ann O´Brien"]

const plan_with_both_anns = Day {
  shifts: [shift_of(3, acorns, span(1230, 1300)), shift_of(4, birches, span(1230, 1300))],
}

// The director has invited Sam, planned a day in 2072, merged two rooms until midnight tonight, and
// listed Ann twice.
fn save_old_data(edit db: OldState, edit tx: Tx) {
  sam = password_reset.invite(edit tx, "sam@example.com", members.allowed_by_app(), old_database)
  db.names.put(sam.id, "sam")
  db.names.put(tx.user_id, "Director")
  db.rooms.put(acorns, Room { name: "Acorns", capacity: 8 })
  db.rooms.put(birches, Room { name: "Birches", capacity: 8 })
  for i, name in ["Maya", "Tom"] { db.adults.put(AdultId(i + 1), Adult { name }) }
  for i, name in anns { db.adults.put(AdultId(i + 3), Adult { name }) }
  for (date, plan) in [
    (far_day, far_plan),
    (monday, Day { merges: [late_merge] }),
    (friday, plan_with_both_anns),
  ] {
    db.days.put(date, SavedDay { plan, changed_by: tx.user_id, changed_at: tx.now, revision: 1 })
  }

  db.last_id = 10_000
}

fn old_main() {
  with saved_state.Store = old_database.open(state.store_options) {
    members.add_admin_from_env_with(
      "ADMIN_EMAIL",
      "ADMIN_PASSWORD",
      old_database,
      Role.director.rank(),
      (draft, _) => save_old_data(edit draft.state, edit draft.tx),
    )
  }
}

fn upgrade() -> u8 {
  old_main() catch e { panic("the old data wasn't saved: {e}") }
  main.main()
}

test "an invitation with no known sender stays, until someone sets its role" {
  play_on(upgrade, () => {
    (dee, (dana, _)) = (director(), invited("dana", :director))
    has_new_role = each(false, true)
    if has_new_role {
      dee.send(Server.people.set_role(id_of(dee, "sam"), :coordinator))
    }

    dana.send(Server.people.set_disabled(id_of(dana, "director"), true))
    expect ask_for_link("sam").map(code => joins_by(code))
      == if has_new_role { none } else { some(true) }
  })
}

test "a plan for 2072 opens, takes nothing new, and can be cleared" with test_tabs {
  play_on(upgrade, () => {
    dee = director()
    shift = copy saved_shifts(dee, date: far_day)[0]
    refusal = "The last day that can be planned is February 28, 2029."
    expect add_shift(dee, working(AdultId(1), acorns, span(900, 1000)), date: far_day) fails e
      and e.message == refusal
    expect dee.send(Server.weeks.get(far_day)).count(day => not day.is_empty) == 1

    tab = dee.open_tab("/days/{far_day}")
    expect tab.count(css(".shortage .merge")) == 2
      and tab.texts(css(".problems button")) == ["Undo"]
    tab.click("Maya in Acorns, 8–9 am")
    tab.type("To", "10:00")
    tab.click("Save")
    expect tab.has_text(css("dialog"), refusal) and saved_shifts(dee, date: far_day)[0] == shift
    for target in ["Cancel", "More", "Clear this day", "Clear"] { tab.click(target) }
    expect day_of(dee, date: far_day).is_empty
  })
}

test "a plan for 2072 can be copied to a near day, and can lose its entries" with test_tabs {
  play_on(upgrade, () => {
    (dee, maya) = (director(), Adult { name: "Maya" })
    tab = dee.open_tab("/days/{far_day}")
    for target in ["More", "Copy to other days", "Tuesday, Mar 2", "Copy"] { tab.click(target) }
    expect saved_shifts(dee, date: date_of("2027-03-02")) == saved_shifts(dee, date: far_day)

    leaving = Adult { ..maya, last_day: date_of("2030-01-01") }
    _ = dee.send(Server.adults.update(AdultId(1), Edit.of(maya, leaving)))
    expect saved_shifts(dee, date: far_day).map(shift => shift.adult) == [AdultId(2)]

    tab.click("Undo: Move Acorns into Birches, 7–8 am")
    for target in ["Tom in Birches, 8–10 am", "Remove shift"] { tab.click(target) }
    shown = day_of(dee, date: far_day)
    expect shown.shifts.is_empty() and shown.merges.is_empty() and shown.most_children == 2
  })
}

test "a merge that ends at midnight opens, lets its day be changed, and can be undone"
    with test_tabs {
  play_on(upgrade, () => {
    dee = director()
    add_shift(dee, working(AdultId(1), acorns, span(800, 1600)))
    tab = dee.open_tab("/")
    expect tab.texts(css(".planned-merge h3")) == ["11:20 pm–12 am"]
    tab.click("Undo: Move Acorns into Birches, 11:20 pm–12 am")
    expect day_of(dee).merges.is_empty()
  })
}

test "an adult who was saved with two kinds of apostrophe opens, but one has to be renamed first"
    with test_tabs {
  play_on(upgrade, () => {
    dee = director()
    tab = dee.open_tab("/days/{friday}")
    expect tab.is_visible("Ann O'Brien in Acorns, 12:30–1 pm")
      and tab.is_visible("Ann O´Brien in Birches, 12:30–1 pm")

    var entries = anns.map(name => Adult { name })
    for i, ann in entries {
      leaving = Edit.of(ann, Adult { ..ann, last_day: friday })
      expect dee.send(Server.adults.update(AdultId(i + 3), leaving)) fails e
        and e.message.starts_with("{anns[1 - i]} is already on the staff list.")
    }

    chosen = each(0, 1)
    renaming = Edit.of(entries[chosen], Adult { name: "Ann B. O'Brien" })
    entries[chosen] = dee.send(Server.adults.update(AdultId(chosen + 3), renaming))
    for i, ann in entries {
      leaving = Edit.of(ann, Adult { ..ann, last_day: friday })
      expect dee.send(Server.adults.update(AdultId(i + 3), leaving)).last_day == friday
    }
  })
}
