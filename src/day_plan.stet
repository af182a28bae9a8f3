// One day's plan: which children are expected where, who works where or is lent, and which rooms
// are merged. A Day that has an adult in two places can't be made, or read from the disk.
part day_plan/shift
part day_plan/loan
part day_plan/handover
part day_plan/merge
part day_plan/soundness

import ../share/center { AdultId, max_head_count, RoomId, ShiftId }
import ../share/ratios { Children }
import ../share/spans { Span }

// This is far above what a center needs. It keeps the sums in range, and a day quick to check.
pub const max_entries = 500

// The children who are expected in a room throughout a span.
pub data HeadCount { room: RoomId, span: Span, children: Children }
  where children.total() <= 5 * max_head_count

pub data Day { counts: List<HeadCount> = [], shifts: List<Shift> = [], merges: List<Merge> = [] }
  where counts.size <= max_entries and has_no_clash(shifts)

pub fn Day.is_empty(self) -> Bool {
  @counts.is_empty() and @shifts.is_empty() and @merges.is_empty()
}

// Whether this has no entry that `other` lacks. A loan is an entry of its own.
pub fn Day.is_part_of(self, other: Day) -> Bool {
  @counts.all(count => other.counts.has(count))
    and @shifts.all(shift => other.shifts.any(whole => shift.is_part_of(whole)))
    and @merges.all(merge => other.merges.has(merge))
}

fn Shift.is_part_of(self, other: Shift) -> Bool {
  Shift { id, adult, room, span, breaks, loans } = self
  (id, adult, room, span) == (other.id, other.adult, other.room, other.span)
    and breaks == other.breaks
    and loans.all(loan => other.loans.has(loan))
}

// Returns each room that the day mentions.
pub fn Day.rooms(self) -> Set<RoomId> {
  claim every room: RoomId { result.has(room) == @mentions(room) }

  Set.of(
    @counts.map(count => count.room)
      + @shifts.map(shift => shift.room)
      + @shifts.flat_map(shift => shift.loans.map(loan => loan.room))
      + @merges.flat_map(merge => merge.rooms())
  )
}

pub fn Day.uses_adult(self, adult: AdultId) -> Bool { @shifts.any(shift => shift.adult == adult) }

// ## What the claims above mean

pub spec fn Day.mentions(self, room: RoomId) -> Bool {
  (any count in @counts { count.room == room })
    or (any shift in @shifts {
      shift.room == room or any loan in shift.loans { loan.room == room }
    })
    or any merge in @merges { merge.host == room or merge.guests.has(room) }
}
