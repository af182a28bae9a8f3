// The parts of a plan, for tests that make one without the server.
import ../../share/center { AdultId, RoomId, ShiftId }
import ../../share/ratios { Children, Ratios }
import ../../share/spans { Span }
import ../day_plan { HeadCount, Loan, Shift }

pub const acorns = RoomId(1)
pub const birches = RoomId(2)
pub const cedars = RoomId(3)

pub const usual_ratios = Ratios { infants: 4, toddlers: 5, twos: 6, preschool: 10, school_age: 12 }

pub fn count_of(room: RoomId, hours: Span, children: Children) -> HeadCount {
  HeadCount { room, span: hours, children }
}

// Gives a shift whose id is made from its adult and its start.
pub fn shift_of(adult: Int, room: RoomId, hours: Span, breaks: List<Span> = []) -> Shift {
  Shift {
    id: ShiftId(adult * 10_000 + hours.from),
    adult: AdultId(adult),
    room,
    span: hours,
    breaks,
  }
}

pub fn lent(shift: Shift, room: RoomId, hours: Span) -> Shift {
  Shift { ..shift, loans: shift.loans + [Loan { room, span: hours }] }
}
