// One day's plan: which children are expected where, who works where or is lent, and which rooms
// are merged. A Day that has an adult in two places can't be made, or read from the disk.
import ../share/center { AdultId, max_head_count, RoomId, ShiftId }
import ../share/ratios { Children }
import ../share/spans { Span }

// This is far above what a center needs. It keeps the sums in range, and a day quick to check.
pub const max_entries = 500

// The children who are expected in a room throughout a span.
pub data HeadCount { room: RoomId, span: Span, children: Children }
  where children.total() <= 5 * max_head_count

// For this span, a shift's adult is in this room and not in the shift's own.
pub data Loan { room: RoomId, span: Span }

// An adult who moves between rooms has a shift in each, or is lent for part of one.
pub data Shift {
  id: ShiftId,
  adult: AdultId,
  room: RoomId,
  span: Span,
  breaks: List<Span> = [],
  loans: List<Loan> = [],
}
  where breaks.all(pause => span.contains(pause))
    and loans.all(loan => {
      loan.room != room
        and span.contains(loan.span)
        and not breaks.any(pause => pause.overlaps(loan.span))
    })
    and has_no_overlap(loans.map(loan => loan.span))

// Why a shift can't have a loan.
pub type Misfit = outside_shift | on_break(Span) | already_lent(Loan) | own_room

pub fn Shift.lend(edit self, loan: Loan) fails Misfit {
  // It's refused just if it's to the shift's own room, or the adult isn't free at some minute of
  // it.
  claim succeeds
    == (loan.room != @room
      and every minute in loan.span.from..loan.span.to { (old self).is_at_home(minute) })

  claim identical(
    self,
    if fails { old self } else { Shift { ..old self, loans: old @loans + [loan] } },
  )

  if not @span.contains(loan.span) {
    prove not @is_at_home(loan.span.from) or not @is_at_home(loan.span.to - 1)
    fail Misfit.outside_shift
  }

  if @breaks.first_where(pause => pause.overlaps(loan.span)) is some(pause) {
    prove not @is_at_home(max(pause.from, loan.span.from))
    fail Misfit.on_break(pause)
  }

  if @loans.first_where(other => other.span.overlaps(loan.span)) is some(other) {
    prove not @is_at_home(max(other.span.from, loan.span.from))
    fail Misfit.already_lent(other)
  }

  if loan.room == @room { fail Misfit.own_room }
  @loans = @loans + [loan]
}

// The adult is on this shift, not on a break and not lent.
pub spec fn Shift.is_at_home(self, minute: Int) -> Bool {
  @span.from <= minute < @span.to
    and (every pause in @breaks { minute < pause.from or pause.to <= minute })
    and every loan in @loans { minute < loan.span.from or loan.span.to <= minute }
}

// Returns the room that the adult works for at that minute, which may itself have moved.
pub fn Shift.room_at(self, minute: Int) -> RoomId {
  @loans.first_where(loan => loan.span.covers(minute))?.room else @room
}

// These include the breaks.
pub fn Shift.spans_not_lent(self) -> List<Span> {
  var spans = List<Span>(), from = @span.from
  for loan in @loans.sorted_by(it => it.span.from) {
    if from < loan.span.from { spans.push(Span { from, to: loan.span.from }) }
    from = loan.span.to
  }

  if from < @span.to { spans.push(Span { from, to: @span.to }) }
  spans
}

pub fn Shift.is_watching(self, minute: Int) -> Bool {
  @span.covers(minute) and not @breaks.any(pause => pause.covers(minute))
}

pub fn Shift.minutes_worked(self) -> Int { @span.minutes() - @breaks.sum(pause => pause.minutes()) }

// A break is part of its shift, so nobody is sent to another room while they should be resting.
fn Shift.clashes_with(self, other: Shift) -> Bool {
  // They clash just if one adult would have both in the same minute.
  claim result
    == (@adult == other.adult and max(@span.from, other.span.from) < min(@span.to, other.span.to))

  @adult == other.adult and @span.overlaps(other.span)
}

// For this span, the guest rooms' children and adults move into the host.
pub data Merge { host: RoomId, guests: List<RoomId>, span: Span }

pub fn Merge.rooms(self) -> List<RoomId> { [@host] + @guests }
pub fn Merge.involves(self, room: RoomId) -> Bool { room == @host or @guests.has(room) }

// A host can take more guests, but a guest can't be in another merge at the same time.
fn Merge.conflicts_with(self, other: Merge) -> Bool {
  @span.overlaps(other.span)
    and (@guests.any(room => other.involves(room)) or other.guests.has(@host))
}

pub data Day { counts: List<HeadCount> = [], shifts: List<Shift> = [], merges: List<Merge> = [] }
  where counts.size <= max_entries and has_no_clash(shifts)

fn has_no_clash(shifts: [Shift]) -> Bool {
  claim result == every i, a in shifts {
    every j, b in shifts { i == j or not a.clashes_with(b) }
  }

  for i, shift in shifts {
    if shifts[..i].any(earlier => earlier.clashes_with(shift)) { return false }
  }

  true
}

pub proof fn nobody_is_in_two_rooms(day: Day, a: Shift, b: Shift, minute: Int) {
  require day.shifts.has(a) and day.shifts.has(b) and a.adult == b.adult
  claim if a.span.from <= minute < a.span.to and b.span.from <= minute < b.span.to { a == b }
}

// The adult already has this shift at that time.
pub data Clash { shift: Shift }

// Adds a shift, in place of any that has its id.
pub fn Day.put_shift(edit self, take shift: Shift) fails Clash {
  // It's refused just if the adult has another shift at the same time.
  claim fails == any other in old @shifts { other.id != shift.id and other.clashes_with(shift) }
  claim if fails { identical(self, old self) } else { @shifts.has(shift) }
  claim every other in old @shifts { other.id == shift.id or @shifts.has(other) }
  claim if (old self).is_sound() and are_apart(shift.breaks) { @is_sound() }
  claim never panics

  var shifts = @shifts.filter(other => other.id != shift.id)
  if shifts.first_where(other => other.clashes_with(shift)) is some(other) {
    fail Clash { shift: other }
  }

  shifts.push(shift)

  // allow(slow-guard): A day has few shifts, and this rule is worth testing twice.
  @shifts = shifts
}

// Gives all of an adult's shifts to the substitute. Each keeps its id, so its loans aren't new.
pub fn Day.handed_over(self, adult: AdultId, substitute: AdultId) -> Day fails Clash {
  require adult != substitute

  // It's refused just if the two of them have a shift in the same minute.
  claim fails == any a in @shifts {
    any b in @shifts {
      a.adult == adult and b.adult == substitute and not share_no_minute(a.span, b.span)
    }
  }

  claim if succeeds { result.is_handover_of(self, adult, substitute) }
  claim if succeeds and @is_sound() { result.is_sound() }
  claim never panics

  handed = @shifts.filter(shift => shift.adult == adult)
  in_the_way = @shifts.filter(own => {
    own.adult == substitute and handed.any(shift => shift.span.overlaps(own.span))
  })

  if in_the_way.min_by(own => own.span.from) is some(own) { fail Clash { shift: own } }
  shifts = @shifts.map(shift => {
    Shift { ..shift, adult: if shift.adult == adult { substitute } else { shift.adult } }
  })

  Day { ..self, shifts }
}

// Each shift that was the adult's is the substitute's, and nothing else differs.
pub spec fn Day.is_handover_of(self, before: Day, adult: AdultId, substitute: AdultId) -> Bool {
  shifts = before.shifts.map(was => {
    if was.adult == adult { Shift { ..was, adult: substitute } } else { was }
  })

  @shifts == shifts and identical(self, Day { ..before, shifts: @shifts })
}

pub fn Day.with_loan(self, index: Size, loan: Loan) -> Day fails Misfit {
  require index < @shifts.size

  var shifts = @shifts
  shifts[index].lend(loan)
  Day { ..self, shifts }
}

pub fn Day.without_loan(self, index: Size, loan: Loan) -> Day {
  require index < @shifts.size
  claim result.is_part_of(self) and (result.is_sound() or not @is_sound())

  var shifts = @shifts
  shifts[index].loans = shifts[index].loans.filter(other => other != loan)
  Day { ..self, shifts }
}

pub fn Day.merges_at(self, minute: Int) -> List<Merge> {
  @merges.filter(merge => merge.span.covers(minute))
}

// Returns where a room's children and adults are while these merges are in force.
pub fn place_of(room: RoomId, in_force: [Merge]) -> RoomId {
  in_force.first_where(merge => merge.guests.has(room))?.host else room
}

// This is quick enough to ask for each minute of each shift.
pub fn Day.place_at(self, room: RoomId, minute: Int) -> RoomId {
  claim result == place_of(room, @merges_at(minute))

  @merges.first_where(merge => merge.span.covers(minute) and merge.guests.has(room))?.host else room
}

pub fn Day.is_free_for(self, merge: Merge) -> Bool {
  // Rooms are free to merge unless, at some minute of it, one of them has moved out already, or one
  // that's to move has guests of its own.
  claim result
    == (not merge.guests.has(merge.host) and every minute in merge.span.from..merge.span.to {
      not @has_moved(merge.host, minute) and every guest in merge.guests {
        not @has_moved(guest, minute) and not @is_host(guest, minute)
      }
    })

  prove every other in @merges {
    first = max(merge.span.from, other.span.from)
    if merge.conflicts_with(other) {
      @has_moved(merge.host, first)
        or any guest in merge.guests { @has_moved(guest, first) or @is_host(guest, first) }
    }
  }

  is_free_among(@merges, merge)
}

fn is_free_among(merges: [Merge], merge: Merge) -> Bool {
  not merge.guests.has(merge.host) and not merges.any(other => merge.conflicts_with(other))
}

pub spec fn Day.has_moved(self, room: RoomId, minute: Int) -> Bool {
  any merge in @merges {
    merge.span.from <= minute < merge.span.to and merge.guests.has(room)
  }
}

spec fn Day.is_host(self, room: RoomId, minute: Int) -> Bool {
  any merge in @merges {
    merge.span.from <= minute < merge.span.to and merge.host == room
  }
}

pub fn Day.with_merge(self, merge: Merge) -> Day {
  claim if @is_sound() and @is_free_for(merge) { result.is_sound() }

  Day { ..self, merges: @merges + [merge] }
}

pub fn Day.is_empty(self) -> Bool {
  @counts.is_empty() and @shifts.is_empty() and @merges.is_empty()
}

// Whether this has no entry that `other` lacks. A loan is an entry of its own.
pub fn Day.is_part_of(self, other: Day) -> Bool {
  @counts.all(count => other.counts.has(count))
    and @shifts.all(shift => other.shifts.any(whole => shift.is_part_of(whole)))
    and @merges.all(merge => other.merges.has(merge))
}

fn Shift.is_part_of(self, other: Shift) -> Bool {
  Shift { id, adult, room, span, breaks, loans } = self
  (id, adult, room, span) == (other.id, other.adult, other.room, other.span)
    and breaks == other.breaks
    and loans.all(loan => other.loans.has(loan))
}

// Returns each room that the day mentions.
pub fn Day.rooms(self) -> Set<RoomId> {
  claim every room: RoomId { result.has(room) == @mentions(room) }

  Set.of(
    @counts.map(count => count.room)
      + @shifts.map(shift => shift.room)
      + @shifts.flat_map(shift => shift.loans.map(loan => loan.room))
      + @merges.flat_map(merge => merge.rooms())
  )
}

pub spec fn Day.mentions(self, room: RoomId) -> Bool {
  (any count in @counts { count.room == room })
    or (any shift in @shifts {
      shift.room == room or any loan in shift.loans { loan.room == room }
    })
    or any merge in @merges { merge.host == room or merge.guests.has(room) }
}

pub fn Day.uses_adult(self, adult: AdultId) -> Bool { @shifts.any(shift => shift.adult == adult) }

// ## What's true of every day that's saved
// These are in `State.invariants`, and not in a `where`, which can't be narrowed on a saved type.

pub spec fn Day.is_sound(self) -> Bool {
  are_periods_apart(@counts) and are_breaks_apart(@shifts) and are_merges_apart(@merges)
}

pub fn Day.has_periods_apart(self) -> Bool {
  claim result == are_periods_apart(@counts)

  for i, count in @counts {
    if @counts[..i].any(other => other.room == count.room and other.span.overlaps(count.span)) {
      return false
    }
  }

  true
}

pub fn Day.has_breaks_apart(self) -> Bool {
  claim result == are_breaks_apart(@shifts)

  @shifts.all(shift => has_no_overlap(shift.breaks))
}

fn has_no_overlap(spans: [Span]) -> Bool {
  claim result == are_apart(spans)

  for i, span in spans {
    if spans[..i].any(other => other.overlaps(span)) { return false }
  }

  true
}

pub fn Day.has_merges_apart(self) -> Bool {
  claim result == are_merges_apart(@merges)

  for i, merge in @merges {
    if not is_free_among(@merges[..i], merge) { return false }
  }

  true
}

// No two periods of one room share a minute, so no child is counted twice.
pub spec fn are_periods_apart(counts: [HeadCount]) -> Bool {
  every i, a in counts {
    every j, b in counts {
      i == j or a.room != b.room or share_no_minute(a.span, b.span)
    }
  }
}

// No minute is taken off an adult's hours twice.
pub spec fn are_breaks_apart(shifts: [Shift]) -> Bool {
  every shift in shifts { are_apart(shift.breaks) }
}

pub spec fn are_apart(breaks: [Span]) -> Bool {
  every i, a in breaks {
    every j, b in breaks { i == j or share_no_minute(a, b) }
  }
}

// A room that has moved isn't its own host, and is in no other merge at that time.
pub spec fn are_merges_apart(merges: [Merge]) -> Bool {
  every i, a in merges {
    not a.guests.has(a.host) and every j, b in merges {
      i == j
        or share_no_minute(a.span, b.span)
        or every guest in a.guests { guest != b.host and not b.guests.has(guest) }
    }
  }
}

spec fn share_no_minute(a: Span, b: Span) -> Bool { a.to <= b.from or b.to <= a.from }
