// An adult's shift, and the rule that nobody has two at once.
part of day_plan

// An adult who moves between rooms has a shift in each, or is lent for part of one.
pub data Shift {
  id: ShiftId,
  adult: AdultId,
  room: RoomId,
  span: Span,
  breaks: List<Span> = [],
  loans: List<Loan> = [],
}
  where breaks.all(pause => span.contains(pause))
    and loans.all(loan => {
      loan.room != room
        and span.contains(loan.span)
        and not breaks.any(pause => pause.overlaps(loan.span))
    })
    and has_no_overlap(loans.map(loan => loan.span))

pub fn Shift.is_watching(self, minute: Int) -> Bool {
  @span.covers(minute) and not @breaks.any(pause => pause.covers(minute))
}

pub fn Shift.minutes_worked(self) -> Int { @span.minutes() - @breaks.sum(pause => pause.minutes()) }

// A break is part of its shift, so nobody is sent to another room while they should be resting.
fn Shift.clashes_with(self, other: Shift) -> Bool {
  // They clash just if one adult would have both in the same minute.
  claim result
    == (@adult == other.adult and max(@span.from, other.span.from) < min(@span.to, other.span.to))

  @adult == other.adult and @span.overlaps(other.span)
}

fn has_no_clash(shifts: [Shift]) -> Bool {
  claim result == every i, a in shifts {
    every j, b in shifts { i == j or not a.clashes_with(b) }
  }

  for i, shift in shifts {
    if shifts[..i].any(earlier => earlier.clashes_with(shift)) { return false }
  }

  true
}

// The adult already has this shift at that time.
pub data Clash { shift: Shift }

// Adds a shift, in place of any that has its id.
// allow(slow-guard): Day's `where` is meant to test this again, on 500 shifts at most.
pub fn Day.put_shift(edit self, take shift: Shift) fails Clash {
  // It's refused just if the adult has another shift at the same time.
  claim fails == any other in old @shifts { other.id != shift.id and other.clashes_with(shift) }
  claim if fails { identical(self, old self) } else { @shifts.has(shift) }
  claim every other in old @shifts { other.id == shift.id or @shifts.has(other) }
  claim if (old self).is_sound() and are_apart(shift.breaks) { @is_sound() }
  claim never panics

  var shifts = @shifts.filter(other => other.id != shift.id)
  if shifts.first_where(other => other.clashes_with(shift)) is some(other) {
    fail Clash { shift: other }
  }

  shifts.push(shift)
  @shifts = shifts
}

// ## Proofs

pub proof fn nobody_is_in_two_rooms(day: Day, a: Shift, b: Shift, minute: Int) {
  require day.shifts.has(a) and day.shifts.has(b) and a.adult == b.adult
  claim if a.span.from <= minute < a.span.to and b.span.from <= minute < b.span.to { a == b }
}
