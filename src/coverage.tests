import ../share/spans { span }
import ./helpers/plans { acorns, birches, cedars, count_of, lent, shift_of, usual_ratios }

fn described(found: [Run<Int>]) -> List<Text> { found.map(run => "{run.span.text()}: {run.value}") }

test "a late start, a break and an early finish each leave a shortage" {
  day = Day {
    counts: [count_of(acorns, span(800, 1700), Children { toddlers: 6 })],
    shifts: [
      shift_of(1, acorns, span(830, 1600), breaks: [span(1200, 1230)]),
      shift_of(2, acorns, span(900, 1700)),
      shift_of(3, birches, span(800, 1700)),
    ],
  }

  expect described(shortages(day, acorns, usual_ratios))
    == ["8–8:30 am: 2", "8:30–9 am: 1", "12–12:30 pm: 1", "4–5 pm: 1"]
  expect shortages(day, birches, usual_ratios).is_empty()
}

test "an infant tightens the ratio only while they're there" {
  day = Day {
    counts: [
      count_of(acorns, span(800, 1000), Children { preschool: 9 }),
      count_of(acorns, span(1000, 1001), Children { infants: 1, preschool: 9 }),
      count_of(acorns, span(1001, 1200), Children { preschool: 10 }),
    ],
    shifts: [shift_of(1, acorns, span(800, 1200))],
  }

  expect described(shortages(day, acorns, usual_ratios)) == ["10–10:01 am: 2"]
}

test "a shortage goes on through changes that leave it the same size" {
  day = Day {
    counts: [
      count_of(acorns, span(0, 1200), Children { infants: 4 }),
      count_of(acorns, span(1200, 2400), Children { infants: 7 }),
    ],
    shifts: [shift_of(1, acorns, span(1200, 2400))],
  }

  expect described(shortages(day, acorns, usual_ratios)) == ["12 am–12 am: 1"]
}

test "a room may be full, but no fuller" {
  day = Day {
    counts: [
      count_of(acorns, span(800, 900), Children { twos: 8 }),
      count_of(acorns, span(900, 1000), Children { twos: 8, school_age: 2 }),
    ],
  }

  expect described(overflows(day, acorns, 8)) == ["9–10 am: 2"]
  expect overflows(Day {}, acorns, 8).is_empty()
}

test "a lent adult counts in the borrowing room alone, and follows its merge but not their own's" {
  day = Day {
    shifts: [lent(shift_of(1, acorns, span(800, 1300)), birches, span(900, 1200))],
    merges: [
      Merge { host: cedars, guests: [acorns], span: span(830, 1000) },
      Merge { host: cedars, guests: [birches], span: span(1100, 1230) },
    ],
  }

  stays = [acorns, birches, cedars].map(room => {
    described(runs(day, room, load => Int(load.adults)).filter(run => run.value > 0))
  })

  expect stays[0] == ["8–8:30 am: 1", "12–1 pm: 1"] and stays[1] == ["9–11 am: 1"]
  expect stays[2] == ["8:30–9 am: 1", "11 am–12 pm: 1"]
}
