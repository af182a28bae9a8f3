// A loan as its shift holds it. safe_loans.stet judges whether a room can spare the adult.
part of day_plan

// For this span, a shift's adult is in this room and not in the shift's own.
pub data Loan { room: RoomId, span: Span }

// Why a shift can't have a loan.
pub type Misfit = outside_shift | on_break(Span) | already_lent(Loan) | own_room

// allow(slow-guard): Shift's `where` is meant to test this again, on a day's 100 loans at most.
pub fn Shift.lend(edit self, loan: Loan) fails Misfit {
  // It's refused just if it's to the shift's own room, or the adult isn't free at some minute of
  // it.
  claim succeeds
    == (loan.room != @room
      and every minute in loan.span.from..loan.span.to { (old self).is_at_home(minute) })

  claim identical(
    self,
    if fails { old self } else { Shift { ..old self, loans: old @loans + [loan] } },
  )

  if not @span.contains(loan.span) { fail Misfit.outside_shift }

  if @breaks.first_where(pause => pause.overlaps(loan.span)) is some(pause) {
    prove not @is_at_home(max(pause.from, loan.span.from))
    fail Misfit.on_break(pause)
  }

  if @loans.first_where(other => other.span.overlaps(loan.span)) is some(other) {
    prove not @is_at_home(max(other.span.from, loan.span.from))
    fail Misfit.already_lent(other)
  }

  if loan.room == @room { fail Misfit.own_room }
  @loans = @loans + [loan]
}

// Returns the room that the adult works for at that minute, which may itself have moved.
pub fn Shift.room_at(self, minute: Int) -> RoomId {
  @loans.first_where(loan => loan.span.covers(minute))?.room else @room
}

// These include the breaks.
pub fn Shift.spans_not_lent(self) -> List<Span> {
  var spans = List<Span>(), from = @span.from
  for loan in @loans.sorted_by(it => it.span.from) {
    if from < loan.span.from { spans.push(Span { from, to: loan.span.from }) }
    from = loan.span.to
  }

  if from < @span.to { spans.push(Span { from, to: @span.to }) }
  spans
}

pub fn Day.with_loan(self, index: Size, loan: Loan) -> Day fails Misfit {
  require index < @shifts.size

  var shifts = @shifts
  shifts[index].lend(loan)
  Day { ..self, shifts }
}

pub fn Day.without_loan(self, index: Size, loan: Loan) -> Day {
  require index < @shifts.size
  claim result.is_part_of(self) and (result.is_sound() or not @is_sound())

  var shifts = @shifts
  shifts[index].loans = shifts[index].loans.filter(other => other != loan)
  Day { ..self, shifts }
}

// ## What the claims above mean

// The adult is on this shift, not on a break and not lent.
pub spec fn Shift.is_at_home(self, minute: Int) -> Bool {
  @span.from <= minute < @span.to
    and (every pause in @breaks { minute < pause.from or pause.to <= minute })
    and every loan in @loans { minute < loan.span.from or loan.span.to <= minute }
}
