import ../share/spans { span }
import ./helpers/plans { acorns, birches, cedars, shift_of }

test "an adult can go straight from one room to the next, but can't overlap by a minute" {
  morning = shift_of(1, acorns, span(800, 1200), breaks: [span(1000, 1015)])
  var day = Day { shifts: [copy morning] }
  for hours in [span(1159, 1300), span(700, 801), span(700, 1300), span(1000, 1015)] {
    expect day.put_shift(shift_of(1, each(acorns, birches), hours)) fails e and e.shift == morning
  }

  day.put_shift(shift_of(1, birches, span(1200, 1300)))
  day.put_shift(shift_of(1, birches, span(700, 800)))
  day.put_shift(shift_of(2, birches, span(800, 1200)))
  expect day.shifts.size == 4
}

test "a shift that's edited doesn't clash with itself" {
  var day = Day { shifts: [shift_of(1, acorns, span(800, 1200))] }
  longer = shift_of(1, birches, span(800, 1600))
  day.put_shift(longer)
  expect day.shifts == [longer]
}

test "an adult watches from the start of a shift to its end, apart from their breaks" {
  shift = shift_of(1, acorns, span(100, 200), breaks: [span(110, 120)])
  expect [59, 60, 69, 70, 79, 80, 119, 120].filter(minute => shift.is_watching(minute))
    == [60, 69, 80, 119]
}

test "a loan has to be within its shift, off its breaks and other loans, and to another room" {
  var shift = shift_of(1, acorns, span(800, 1200), breaks: [span(1000, 1015)])
  first = Loan { room: birches, span: span(900, 930) }
  shift.lend(first)
  for (room, hours, misfit) in [
    (cedars, span(759, 830), Misfit.outside_shift),
    (cedars, span(1100, 1201), Misfit.outside_shift),
    (cedars, span(930, 1001), Misfit.on_break(span(1000, 1015))),
    (cedars, span(800, 901), Misfit.already_lent(first)),
    (acorns, span(800, 900), Misfit.own_room),
  ] {
    expect shift.lend(Loan { room, span: hours }) fails e and e == misfit
  }

  for hours in [span(800, 900), span(930, 1000), span(1015, 1200)] {
    shift.lend(Loan { room: cedars, span: hours })
  }

  expect [539, 540, 569, 570].map(minute => shift.room_at(minute))
    == [cedars, birches, birches, cedars]
  expect shift.minutes_worked() == 225 and shift.spans_not_lent() == [span(1000, 1015)]
}
