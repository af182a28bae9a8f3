// Giving one adult's day to another.
part of day_plan

// Gives all of an adult's shifts to the substitute. Each keeps its id, so its loans aren't new.
pub fn Day.handed_over(self, adult: AdultId, substitute: AdultId) -> Day fails Clash {
  require adult != substitute

  // It's refused just if the two of them have a shift in the same minute.
  claim fails == any a in @shifts {
    any b in @shifts {
      a.adult == adult and b.adult == substitute and not share_no_minute(a.span, b.span)
    }
  }

  claim if succeeds { result.is_handover_of(self, adult, substitute) }
  claim if succeeds and @is_sound() { result.is_sound() }
  claim never panics

  handed = @shifts.filter(shift => shift.adult == adult)
  in_the_way = @shifts.filter(own => {
    own.adult == substitute and handed.any(shift => shift.span.overlaps(own.span))
  })

  if in_the_way.min_by(own => own.span.from) is some(own) { fail Clash { shift: own } }
  shifts = @shifts.map(shift => {
    Shift { ..shift, adult: if shift.adult == adult { substitute } else { shift.adult } }
  })

  Day { ..self, shifts }
}

// ## What the claims above mean

// Each shift that was the adult's is the substitute's, and nothing else differs.
pub spec fn Day.is_handover_of(self, before: Day, adult: AdultId, substitute: AdultId) -> Bool {
  shifts = before.shifts.map(was => {
    if was.adult == adult { Shift { ..was, adult: substitute } } else { was }
  })

  @shifts == shifts and identical(self, Day { ..before, shifts: @shifts })
}
