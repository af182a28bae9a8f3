// Who could be lent to cover a shortage, and whether their room can do without them.
import ../share/center { AdultId, RoomId }
import ../share/ratios { Ratios }
import ../share/spans { Span }
import ./coverage { adults_short, is_within_ratios, load_at }
import ./day_plan { Day, Loan, Misfit, place_of, Shift }
import ./roster { Roster }
import ./spelling
import ./timetable { Timetable }

const max_suggested = 6

// The adult is spare for all of this span, which is within one of their shifts in `home`.
pub data Spare { adult: AdultId, home: RoomId, span: Span }

// Returns each longest stretch in which someone is spare, in the order of their names. This is
// worked out once for all of a day's shortages.
pub fn spare_time(timetable: Timetable, ratios: Ratios, roster: Roster) -> List<Spare> {
  claim is_the_spare_time(timetable.day, ratios, result)

  timetable.day.shifts
    .sorted_by(shift => spelling.order_of(roster.name_of(shift.adult)))
    .flat_map(shift => spare_time_of(timetable, ratios, shift))
}

fn spare_time_of(timetable: Timetable, ratios: Ratios, shift: Shift) -> List<Spare> {
  claim every spare in result { is_spare_for(timetable.day, ratios, shift, spare) }
  claim every minute in shift.span.from..shift.span.to {
    not is_spare(timetable.day, ratios, shift, minute)
      or any spare in result { spare.span.covers(minute) }
  }

  var found = List<Spare>(), from = shift.span.from
  while from < shift.span.to {
    var to = from
    while to < shift.span.to and can_spare(timetable, ratios, shift, to) { to += 1 }
    if to > from {
      found.push(Spare { adult: shift.adult, home: shift.room, span: Span { from, to } })
    }

    from = min(to + 1, shift.span.to)
  }

  found
}

fn can_spare(timetable: Timetable, ratios: Ratios, shift: Shift, minute: Int) -> Bool {
  claim result == is_spare(timetable.day, ratios, shift, minute)

  if not shift.is_watching(minute) or shift.room_at(minute) != shift.room { return false }
  load = timetable.load_at([timetable.day.place_at(shift.room, minute)], minute)
  load.adults > ratios.adults_needed(load.children)
}

// Returns each adult's longest stretch within a shortage: the longest first, then the earliest,
// then in the order of `spares`.
pub fn suggest(spares: [Spare], shortage: Span) -> List<Spare> {
  claim result.size <= 6
    and result.is_empty() == every spare in spares { not spare.span.overlaps(shortage) }
  claim every offer in result {
    shortage.contains(offer.span) and any spare in spares {
      spare.adult == offer.adult and spare.home == offer.home and spare.span.contains(offer.span)
    }
  }

  var left =
    spares.filter_map(spare => Spare { ..spare, span: try spare.span.shared_with(shortage) })
  var found = List<Spare>()
  while found.size < max_suggested {
    best = left.min_by(spare => (-spare.span.minutes(), spare.span.from)) else break
    found.push(best)
    left.retain(other => other.adult != best.adult)
  }

  found
}

// The room that the adult would leave, after merges, and the first minute at which it'd be short.
pub data LeftShort { room: RoomId, minute: Int }

// Returns the day with a loan added to its shift at `index`.
pub fn lend(day: Day, ratios: Ratios, index: Size, loan: Loan) -> Day fails Misfit | LeftShort {
  require index < day.shifts.size
  claim if succeeds {
    result.shifts[index].loans.has(loan)
      and stays_covered(result, ratios, day.shifts[index].room, loan.span)
  }

  claim if succeeds and day.is_sound() { result.is_sound() }

  after = day.with_loan(index, loan)
  if left_short(Timetable(after), ratios, day.shifts[index].room, loan.span) is some(short) {
    fail short
  }

  after
}

// Judges a loan that's in the day, from a shift in `home`.
pub fn left_short(timetable: Timetable, ratios: Ratios, home: RoomId, span: Span) -> LeftShort? {
  claim (result is none) == stays_covered(timetable.day, ratios, home, span)

  for minute in span.from..span.to {
    room = timetable.day.place_at(home, minute)
    if timetable.load_at([room], minute).adults_missing(ratios) > 0 {
      return LeftShort { room, minute }
    }
  }

  none
}

// ## What the claims above mean

// The room that they're in, after merges, would have enough adults without them.
pub spec fn is_spare(day: Day, ratios: Ratios, shift: Shift, minute: Int) -> Bool {
  shift.is_at_home(minute)
    and adults_short(day, place_of(shift.room, day.merges_at(minute)), ratios, minute) < 0
}

pub spec fn is_spare_for(day: Day, ratios: Ratios, shift: Shift, spare: Spare) -> Bool {
  spare.adult == shift.adult
    and spare.home == shift.room
    and every minute in spare.span.from..spare.span.to { is_spare(day, ratios, shift, minute) }
}

// Each stretch is real, and they have each minute at which anyone is spare.
pub spec fn is_the_spare_time(day: Day, ratios: Ratios, spares: [Spare]) -> Bool {
  (every spare in spares {
    any shift in day.shifts { is_spare_for(day, ratios, shift, spare) }
  })
    and every shift in day.shifts {
      every minute in shift.span.from..shift.span.to {
        not is_spare(day, ratios, shift, minute)
          or any spare in spares { spare.span.covers(minute) }
      }
    }
}

// Wherever merges put `home`, that room has enough adults at each minute of the span.
pub spec fn stays_covered(day: Day, ratios: Ratios, home: RoomId, span: Span) -> Bool {
  every minute in span.from..span.to {
    adults_short(day, place_of(home, day.merges_at(minute)), ratios, minute) <= 0
  }
}

// ## Proofs

// This is about the day as it would be after lending someone who is spare. While the loan lasts,
// every child in the room that they leave is within their ratio, and the borrowing room, if that's
// elsewhere, has one more adult. No other room or time changes.
pub proof fn a_spare_adult_can_be_lent(
  day: Day,
  ratios: Ratios,
  index: Size,
  loan: Loan,
  room: RoomId,
  minute: Int,
) {
  require index < day.shifts.size
  require every at in loan.span.from..loan.span.to { is_spare(day, ratios, day.shifts[index], at) }

  spec before = load_at(day, [room], minute)
  spec left = place_of(day.shifts[index].room, day.merges_at(minute))
  spec joined = place_of(loan.room, day.merges_at(minute))
  claim if day.with_loan(index, loan) returns lent {
    after = load_at(lent, [room], minute)
    if not loan.span.covers(minute) or (room != left and room != joined) {
      after == before
    } else if room == left {
      is_within_ratios(after, ratios)
    } else {
      after.children == before.children and after.adults == before.adults + 1
    }
  }
}
