// What the server saves, and the rules that every change has to follow. The tables are private, so
// the rest of the server reaches them through access.stet.
part access
part consistency

import calls
import time
import server/backend { Staff, User }
import server/members
import server/saved_state
import server/store
import ../share/center { Adult, AdultId, Room, RoomId }
import ../share/ratios { Ratios }
import ./dates { date_text }
import ./day_plan { Day }
import ./limits { Limits }
import ./roles
import ./roles { Role }
import ./safe_loans
import ./safe_merges
import ./spelling { is_same_name }
import ./timetable { Timetable }

pub type UserName = Text
  where not it.is_blank() and it.char_count() <= 100, "Enter a name of up to 100 characters."

const starting_ratios = Ratios { infants: 4, toddlers: 5, twos: 6, preschool: 10, school_age: 12 }

// `changed_by` is a user id. No two changes have the same `revision`.
pub data SavedDay { plan: Day, changed_by: Text, changed_at: Moment, revision: Int }

pub type State {
  // By user id. Show these to others, and not email addresses.
  pub names: store.Table<Text, UserName> = store.Table(),

  // Who last sent each waiting invitation or set its role, by the invitee's user id. One that was
  // saved before this table has no row.
  senders: store.Table<Text, Text> = store.Table(),
  rooms: store.Table<RoomId, Room> = store.Table(),
  ratios: Ratios = starting_ratios,
  adults: store.Table<AdultId, Adult> = store.Table(),
  days: store.Table<time.Date, SavedDay> = store.Table(),
  last_id: Int = 0,
}

pub State is store.Tables

pub const database = saved_state.Database<State>.new()

// Users sign in with an email address that they've shown is theirs. Their session is in a cookie.
pub const store_options: saved_state.Options = saved_state.Options {
  members: members.Options {
    token_transport: :cookie,
    names: :confirmed_emails,
    top_role: Role.director.rank(),  // So that a director who leaves can be removed by another.
  },
}

pub State is saved_state.Stored {
  keeps_members = true
  keeps_jobs = true
  staff_role = Role.coordinator.rank()  // The lowest rank for an export that takes `Staff`.

  // This runs after every change, whichever mutation made it. If a rule is broken, nothing is
  // saved.
  fn rules(before: State, after: State, edit tx: saved_state.Tx) {
    State { names, senders, rooms, ratios, adults, days, last_id: _ } = after
    is_coordinator = tx.role >= Role.coordinator.rank()
    is_director = tx.role >= Role.director.rank()

    only_own_name = names.all_changes(before.names, (member_id, _, _) => member_id == tx.user_id)
    tx.guard_rule("only a coordinator can set someone else's name", only_own_name or is_coordinator)

    // A rule can't tell whose account has changed, so this looks at every invitation.
    all_stand = senders.all().to_map().all((id, sender) => could_send(tx.members, sender, id))
    tx.guard_rule("an invitation lasts only while its sender could send it", all_stand)

    // Sending an invitation sets its role too.
    has_senders = tx.members.new_roles().all(given => {
      tx.members.get(given.id)?.invited != true or senders.get(given.id) == tx.user_id
    })

    tx.guard_rule("whoever sets an invitation's role is saved as its sender", has_senders)

    may_set_rooms = rooms.all_changes(before.rooms, (_, _, _) => is_director)
    kept_rooms = tx.keeps_rule("only a director can change a room", may_set_rooms)
    proved require kept_rooms

    may_set_ratios = ratios == before.ratios or is_director
    kept_ratios = tx.keeps_rule("only a director can change the ratios", may_set_ratios)
    proved require kept_ratios

    may_list_staff = adults.all_changes(before.adults, (_, _, _) => is_coordinator)
    kept_staff = tx.keeps_rule("an educator can't change the staff list", may_list_staff)
    proved require kept_staff

    may_plan = days.all_changes(before.days, (_, _, _) => is_coordinator)
    kept_plans = tx.keeps_rule("an educator can't change a day", may_plan)
    proved require kept_plans

    only_open_days = days.all_changes(before.days, (date, _, _) => not is_over(date, tx.now))
    kept_past = tx.keeps_rule("a day that's over can't be changed", only_open_days)
    proved require kept_past

    only_near_days = days.all_changes(before.days, (date, old_day, new_day) => {
      not is_too_far(date, tx.now) or adds_nothing(old_day, new_day)
    })

    kept_far = tx.keeps_rule("nothing is added to a day that's too far ahead", only_near_days)
    proved require kept_far

    guard_consistency(before, after, edit tx)

    // No mutation can break the invariants below.
    if not tx.skips_proof {
      proved require if before.is_valid() { after.is_valid() }
    }
  }

  // These are true of every saved day. A new build also tests them on the days that it starts with.
  fn invariants(before: State, after: State, edit checks: saved_state.Checks) {
    periods_apart =
      after.days.all_changes(before.days, (_, _, day) => day?.plan.has_periods_apart() else true)
    checks.guard_rule("a room's head count periods don't overlap", periods_apart)

    breaks_apart =
      after.days.all_changes(before.days, (_, _, day) => day?.plan.has_breaks_apart() else true)
    checks.guard_rule("a shift's breaks don't overlap", breaks_apart)

    merges_apart =
      after.days.all_changes(before.days, (_, _, day) => day?.plan.has_merges_apart() else true)
    checks.guard_rule("a room that has moved is in no other merge at that time", merges_apart)

    proved require if before.is_valid() and checks.have_passed() { after.is_valid() }
  }
}

// This is what the invariants say of the whole store, and what a mutation's proof may start from.
pub spec fn State.is_valid(self) -> Bool {
  every date: time.Date {
    if @days.row(date) is some(day) { day.plan.is_sound() }
  }
}

pub proof fn new_state_is_valid() { claim State {}.is_valid() }

// The server doesn't know the center's time zone, so a day is over once it has ended in the last
// one, which is 12 hours behind UTC.
pub fn is_over(date: time.Date, now: Moment) -> Bool { now >= date.start_of_day() + 36h }

const max_days_ahead = 730

// Today is taken in UTC.
pub fn is_too_far(date: time.Date, now: Moment) -> Bool {
  time.days_between(time.date(now), date) > max_days_ahead
}

pub fn last_day_to_plan(now: Moment) -> time.Date { time.date(now + 24h * max_days_ahead) }

fn adds_nothing(before: SavedDay?, after: SavedDay?) -> Bool {
  day = after else return true
  before is some(earlier) and day.plan.is_part_of(earlier.plan)
}

// This and the next are what a loop that changes several days has to keep.
pub spec fn State.has_same_past(self, before: State, now: Moment) -> Bool {
  every date: time.Date {
    if is_over(date, now) { identical(@days.row(date), before.days.row(date)) }
  }
}

pub spec fn State.has_nothing_new_far_ahead(self, before: State, now: Moment) -> Bool {
  every date: time.Date {
    if is_too_far(date, now) { adds_nothing(before.days.row(date), @days.row(date)) }
  }
}
