// Who may see and do what. Everyone who has an account was invited, and may read the whole plan, so
// each way to read a table asks for a `User`, which a visitor doesn't have. Each mutation begins
// with `permit`, `day_to_change` or `day_to_add_to`, and `State.rules` stops one that doesn't.
part of state

// To plan is to keep the staff list and the days. To direct is to set the rooms and the ratios.
pub type Duty = plan | direct

table Duty.least_role(self) -> Role {
  :plan   => :coordinator
  :direct => :director
}

// The page asks this, so that it offers only what the server would allow.
pub fn may(user: User, duty: Duty) -> Bool { user.role >= duty.least_role().rank() }

pub fn permit(tx: saved_state.Tx, duty: Duty) { roles.check_at_least(tx.role, duty.least_role()) }

// Whether someone could send this invitation, as both accounts are now.
pub fn could_send(accounts: members.Members, sender_id: Str, invitee_id: Str) -> Bool {
  sender = accounts.get(sender_id) else return false
  invitee = accounts.get(invitee_id) else return false
  not sender.disabled and sender.role >= roles.with_rank(invitee.role).least_sender().rank()
}

// ## Reading

// Gives the invitees' user ids.
pub fn State.invitations_from(self, _staff: Staff, sender_id: Str) -> List<Text> {
  @senders.all().keys().filter(id => @senders.get(id) == sender_id)
}

// In the order that they were added.
pub fn State.all_rooms(self, _user: User) -> Map<RoomId, Room> { @rooms.all().to_map() }

pub fn State.room(self, _user: User, id: RoomId) -> Room {
  @rooms.get(id) else fail calls.not_found("That room has been deleted.")
}

pub fn State.current_ratios(self, _user: User) -> Ratios { @ratios }

pub fn State.all_adults(self, _user: User) -> Map<AdultId, Adult> { @adults.all().to_map() }

pub fn State.adult(self, _user: User, id: AdultId) -> Adult {
  @adults.get(id) else fail calls.not_found("That person is no longer on the staff list.")
}

pub fn State.saved_day(self, _user: User, date: time.Date) -> SavedDay? { @days.get(date) }

// A day that hasn't been begun is empty.
pub fn State.plan(self, _user: User, date: time.Date) -> Day { @days.get(date)?.plan else Day {} }

pub fn State.last_planned_before(self, _user: User, date: time.Date) -> time.Date? {
  for row in @days.all().before(date).reversed() {
    if not row.read(day => day.plan.is_empty()) { return row.key() }
  }

  none
}

pub fn State.dates_with_room(self, _user: User, id: RoomId) -> List<time.Date> {
  dates_with_room(self, id)
}

pub fn State.dates_with_adult(self, _user: User, id: AdultId) -> List<time.Date> {
  dates_with_adult(self, id)
}

// Returns the day's plan, which is empty if it hasn't been begun.
pub fn State.day_to_change(self, tx: saved_state.Tx, date: time.Date) -> Day {
  permit(tx, :plan)
  check_not_over(date, tx)
  @days.get(date)?.plan else Day {}
}

// The same, for a change that does more than remove entries.
pub fn State.day_to_add_to(self, tx: saved_state.Tx, date: time.Date) -> Day {
  plan = @day_to_change(tx, date)
  if is_too_far(date, tx.now) {
    last = date_text(last_day_to_plan(tx.now))
    fail calls.invalid("The last day that can be planned is {last}.")
  }

  plan
}

fn check_not_over(date: time.Date, tx: saved_state.Tx) {
  if is_over(date, tx.now) {
    fail calls.invalid("That day is over, so its plan can't be changed.")
  }
}

// ## Reading, for claims
// These look at the tables themselves, so that a claim doesn't share a slip in the code above.

pub spec fn State.saved_plan(self, date: time.Date) -> Day {
  if @days.row(date) is some(day) { day.plan } else { Day {} }
}

pub spec fn State.saved_room(self, id: RoomId) -> Room? { @rooms.row(id) }
pub spec fn State.saved_ratios(self) -> Ratios { @ratios }

// ## Writing

pub fn State.new_id(edit self) -> Int {
  @last_id += 1
  @last_id
}

pub fn State.put_sender(edit self, tx: saved_state.Tx, invitee_id: Str) {
  @senders.put(invitee_id, tx.user_id)
}

pub fn State.remove_sender(edit self, invitee_id: Str) { @senders.remove(invitee_id) }
pub fn State.put_room(edit self, id: RoomId, take room: Room) { @rooms.put(id, room) }
pub fn State.put_ratios(edit self, ratios: Ratios) { @ratios = ratios }
pub fn State.put_adult(edit self, id: AdultId, take adult: Adult) { @adults.put(id, adult) }
pub fn State.remove_room(edit self, id: RoomId) { @rooms.remove(id) }
pub fn State.remove_adult(edit self, id: AdultId) { @adults.remove(id) }

pub fn State.put_day(edit self, tx: saved_state.Tx, date: time.Date, take plan: Day) {
  check_not_over(date, tx)
  revision = @new_id()
  @days.put(date, SavedDay { plan, changed_by: tx.user_id, changed_at: tx.now, revision })
}
