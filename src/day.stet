// One day's plan: which children are expected where, who works where, and which rooms are merged.
// A Day that has an adult in two places can't be made, or read from the disk.
import ../share/center { AdultId, max_head_count, RoomId, ShiftId }
import ../share/ratios { Children }
import ../share/spans { Span }

// This is far above what a center needs. It keeps the sums in range, and a day quick to check.
pub const max_entries = 500

// The children who are expected in a room throughout a span.
pub data HeadCount { room: RoomId, span: Span, children: Children }
  where children.total() <= 5 * max_head_count

// An adult who moves between rooms has a shift in each.
pub data Shift { id: ShiftId, adult: AdultId, room: RoomId, span: Span, breaks: List<Span> = [] }
  where breaks.all(pause => span.contains(pause))

pub fn Shift.is_watching(self, minute: Int) -> Bool {
  @span.covers(minute) and not @breaks.any(pause => pause.covers(minute))
}

pub fn Shift.minutes_worked(self) -> Int { @span.minutes() - @breaks.sum(pause => pause.minutes()) }

// A break is part of its shift, so nobody is sent to another room while they should be resting.
fn Shift.clashes_with(self, other: Shift) -> Bool {
  // They clash just if one adult would have both in the same minute.
  claim result
    == (@adult == other.adult and max(@span.from, other.span.from) < min(@span.to, other.span.to))

  @adult == other.adult and @span.overlaps(other.span)
}

// For this span, the guest rooms' children and adults move into the host.
pub data Merge { host: RoomId, guests: List<RoomId>, span: Span }

pub fn Merge.rooms(self) -> List<RoomId> { [@host] + @guests }
pub fn Merge.involves(self, room: RoomId) -> Bool { room == @host or @guests.has(room) }

pub data Day { counts: List<HeadCount> = [], shifts: List<Shift> = [], merges: List<Merge> = [] }
  where counts.size <= max_entries and has_no_clash(shifts)

fn has_no_clash(shifts: [Shift]) -> Bool {
  claim result == every i, a in shifts {
    every j, b in shifts { i == j or not a.clashes_with(b) }
  }

  for i, shift in shifts {
    if shifts[..i].any(earlier => earlier.clashes_with(shift)) { return false }
  }

  true
}

pub proof fn nobody_is_in_two_rooms(day: Day, a: Shift, b: Shift, minute: Int) {
  require day.shifts.has(a) and day.shifts.has(b) and a.adult == b.adult
  claim if a.span.from <= minute < a.span.to and b.span.from <= minute < b.span.to { a == b }
}

// The adult already has this shift at that time.
pub data Clash { shift: Shift }

// Adds a shift, in place of any that has its id.
pub fn Day.put_shift(edit self, take shift: Shift) fails Clash {
  // It's refused just if the adult has another shift at the same time.
  claim fails == any other in old @shifts { other.id != shift.id and other.clashes_with(shift) }
  claim if fails { identical(self, old self) } else { @shifts.has(shift) }
  claim every other in old @shifts { other.id == shift.id or @shifts.has(other) }
  claim never panics

  var shifts = @shifts.filter(other => other.id != shift.id)
  if shifts.first_where(other => other.clashes_with(shift)) is some(other) {
    fail Clash { shift: other }
  }

  shifts.push(shift)

  // allow(slow-guard): A day has few shifts, and this rule is worth testing twice.
  @shifts = shifts
}

pub fn Day.merges_at(self, minute: Int) -> List<Merge> {
  @merges.filter(merge => merge.span.covers(minute))
}

// Returns where a room's children and adults are while these merges are in force.
pub fn place_of(room: RoomId, in_force: [Merge]) -> RoomId {
  in_force.first_where(merge => merge.guests.has(room))?.host else room
}

// A host can take more guests, but a guest can't be in another merge at the same time.
pub fn Day.is_free_for(self, merge: Merge) -> Bool {
  not merge.guests.has(merge.host) and @merges.all(other => {
    not other.span.overlaps(merge.span)
      or not (merge.guests.any(room => other.involves(room)) or other.guests.has(merge.host))
  })
}

pub fn Day.with_merge(self, merge: Merge) -> Day { Day { ..self, merges: @merges + [merge] } }

pub fn Day.is_empty(self) -> Bool {
  @counts.is_empty() and @shifts.is_empty() and @merges.is_empty()
}

// Returns each room that the day mentions.
pub fn Day.rooms(self) -> Set<RoomId> {
  Set.of(
    @counts.map(count => count.room)
      + @shifts.map(shift => shift.room)
      + @merges.flat_map(merge => merge.rooms())
  )
}

pub fn Day.uses_adult(self, adult: AdultId) -> Bool { @shifts.any(shift => shift.adult == adult) }
