// Whether a room can do without an adult who is lent.
import ../share/center { RoomId }
import ../share/ratios { Ratios }
import ../share/spans { Span }
import ./coverage { adults_short }
import ./day { Day, Loan, Misfit, place_of }
import ./timetable { Timetable }

// The room that the adult would leave, after merges, and the first minute at which it'd be short.
pub data LeftShort { room: RoomId, minute: Int }

// Returns the day with a loan added to its shift at `index`.
pub fn lend(day: Day, ratios: Ratios, index: Size, loan: Loan) -> Day fails Misfit | LeftShort {
  require index < day.shifts.size
  claim if succeeds {
    result.shifts[index].loans.has(loan) and stays_covered(result, ratios, day.shifts[index].room, loan.span)
  }

  claim if succeeds and day.is_sound() { result.is_sound() }

  after = day.with_loan(index, loan)
  if left_short(Timetable(after), ratios, day.shifts[index].room, loan.span) is some(short) {
    fail short
  }

  after
}

// Judges a loan that's in the day, from a shift in `home`.
pub fn left_short(timetable: Timetable, ratios: Ratios, home: RoomId, span: Span) -> LeftShort? {
  claim (result is none) == stays_covered(timetable.day, ratios, home, span)

  for minute in span.from..span.to {
    room = timetable.day.place_at(home, minute)
    if timetable.load_at([room], minute).adults_missing(ratios) > 0 {
      return LeftShort { room, minute }
    }
  }

  none
}

// Wherever merges put `home`, that room has enough adults at each minute of the span.
pub spec fn stays_covered(day: Day, ratios: Ratios, home: RoomId, span: Span) -> Bool {
  every minute in span.from..span.to {
    adults_short(day, place_of(home, day.merges_at(minute)), ratios, minute) <= 0
  }
}
