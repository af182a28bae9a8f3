import ../share/center { Room }
import ../share/ratios { Children }
import ../share/spans { span }
import ./coverage { shortages }
import ./helpers/plans { acorns, birches, cedars, count_of, shift_of, usual_ratios }

const lunch = Span { from: 12 * 60, to: 13 * 60 }

fn limits_of(capacities: [Int]) -> Limits {
  var rooms = Map<RoomId, Room>()
  for i, capacity in capacities {
    rooms[RoomId(i + 1)] = Room { name: "Room {i + 1}", capacity }
  }

  Limits { ratios: usual_ratios, rooms }
}

// Each room has these children and that many adults, from 8 to 5.
fn day_with(rooms: [(Children, Int)]) -> Day {
  var day = Day {}
  for i, (children, adults) in rooms {
    day.counts.push(count_of(RoomId(i + 1), span(800, 1700), children))
    for adult in 0..adults {
      day.shifts.push(shift_of(10 * i + adult, RoomId(i + 1), span(800, 1700)))
    }
  }

  day
}

// Gives each merge as its host, and then its guests.
fn for_acorns(day: Day, capacities: [Int]) -> List<List<RoomId>> {
  suggest(Timetable(day), limits_of(capacities), acorns, lunch).map(merge => merge.rooms())
}

test "rooms can merge into whichever has the places, and the smaller move comes first" {
  day = day_with([(Children { twos: 7 }, 1), (Children { twos: 5 }, 1)])
  expect for_acorns(day, [12, 12]) == [[acorns, birches], [birches, acorns]]
  expect for_acorns(day, [11, 12]) == [[birches, acorns]]
  expect for_acorns(day, [11, 11]).is_empty()
}

test "a merge is judged by the youngest child in either room" {
  expect for_acorns(day_with([(Children { preschool: 11 }, 1), (Children { preschool: 1 }, 1)]), [
    20, 1,
  ]).size == 1
  expect for_acorns(day_with([(Children { preschool: 11 }, 1), (Children { toddlers: 1 }, 1)]), [
    20, 1,
  ]).is_empty()
}

test "a merge isn't suggested if it fails for even the last minute" {
  var day = day_with([(Children { twos: 7 }, 1), (Children { twos: 5 }, 1)])
  match each("break", "arrival") {
    "break" => day.shifts[1] = shift_of(10, birches, span(800, 1700), breaks: [span(1259, 1330)])
    else => {
      day.counts[1].span = span(800, 1259)
      day.counts.push(count_of(birches, span(1259, 1330), Children { twos: 6 }))
    }
  }

  expect for_acorns(day, [12, 12]).is_empty()
}

test "three rooms are merged only if two won't do" {
  needs_two =
    day_with([(Children { twos: 8 }, 0), (Children { twos: 2 }, 1), (Children { twos: 1 }, 1)])
  expect for_acorns(needs_two, [8, 11, 8]) == [[birches, acorns, cedars]]
  needs_one =
    day_with([(Children { twos: 4 }, 0), (Children { twos: 3 }, 1), (Children { twos: 1 }, 1)])
  expect for_acorns(needs_one, [4, 20, 5]) == [[cedars, acorns]]
}

test "a room that has moved out can't be merged again, but its host can take another" {
  apart =
    day_with([(Children { twos: 2 }, 0), (Children { twos: 2 }, 1), (Children { twos: 2 }, 0)])
  day = apart.with_merge(Merge { host: birches, guests: [cedars], span: span(1100, 1400) })
  expect shortages(day, cedars, usual_ratios).map(run => run.span)
    == [span(800, 1100), span(1400, 1700)]
  expect for_acorns(day, [6, 6, 6]) == [[birches, acorns]]
  expect for_acorns(day, [6, 5, 6]).is_empty()
}
