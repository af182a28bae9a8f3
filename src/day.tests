import ../share/spans { span }

pub const acorns = RoomId(1)
pub const birches = RoomId(2)
pub const cedars = RoomId(3)

// Gives a shift whose id is made from its adult and its start.
pub fn shift_of(adult: Int, room: RoomId, hours: Span, breaks: List<Span> = []) -> Shift {
  Shift {
    id: ShiftId(adult * 10_000 + hours.from),
    adult: AdultId(adult),
    room,
    span: hours,
    breaks,
  }
}

test "an adult can go straight from one room to the next, but can't overlap by a minute" {
  morning = shift_of(1, acorns, span(800, 1200), breaks: [span(1000, 1015)])
  var day = Day { shifts: [copy morning] }
  for hours in [span(1159, 1300), span(700, 801), span(700, 1300), span(1000, 1015)] {
    expect day.put_shift(shift_of(1, each(acorns, birches), hours)) fails e and e.shift == morning
  }

  day.put_shift(shift_of(1, birches, span(1200, 1300)))
  day.put_shift(shift_of(1, birches, span(700, 800)))
  day.put_shift(shift_of(2, birches, span(800, 1200)))
  expect day.shifts.size == 4
}

test "a shift that's edited doesn't clash with itself" {
  var day = Day { shifts: [shift_of(1, acorns, span(800, 1200))] }
  longer = shift_of(1, birches, span(800, 1600))
  day.put_shift(longer)
  expect day.shifts == [longer]
}

test "an adult watches from the start of a shift to its end, apart from their breaks" {
  shift = shift_of(1, acorns, span(100, 200), breaks: [span(110, 120)])
  expect [59, 60, 69, 70, 79, 80, 119, 120].filter(minute => shift.is_watching(minute))
    == [60, 69, 80, 119]
}
