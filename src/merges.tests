import ../share/ratios { Children }
import ../share/spans { span }
import ./coverage { count_of, shortages, usual_ratios }
import ./day { acorns, birches, cedars, Shift, shift_of }

const lunch = Span { from: 12 * 60, to: 13 * 60 }

fn limits_of(capacities: [Int]) -> Limits {
  var rooms = Map<RoomId, Room>()
  for i, capacity in capacities {
    rooms[RoomId(i + 1)] = Room { name: "Room {i + 1}", capacity }
  }

  Limits { ratios: usual_ratios, rooms }
}

// Each room has these children and that many adults, from 8 to 5.
fn day_of(rooms: [(Children, Int)]) -> Day {
  var day = Day {}
  for i, (children, adults) in rooms {
    day.counts.push(count_of(RoomId(i + 1), span(800, 1700), children))
    for adult in 0..adults {
      day.shifts.push(shift_of(10 * i + adult, RoomId(i + 1), span(800, 1700)))
    }
  }

  day
}

// Gives each merge as its host, and then its guests.
fn for_acorns(day: Day, capacities: [Int]) -> List<List<RoomId>> {
  suggest(day, limits_of(capacities), acorns, lunch).map(merge => merge.rooms())
}

test "rooms can merge into whichever has the places, and the smaller move comes first" {
  day = day_of([(Children { twos: 7 }, 1), (Children { twos: 5 }, 1)])
  expect for_acorns(day, [12, 12]) == [[acorns, birches], [birches, acorns]]
  expect for_acorns(day, [11, 12]) == [[birches, acorns]]
  expect for_acorns(day, [11, 11]).is_empty()
}

test "a merge is judged by the youngest child in either room" {
  expect for_acorns(day_of([(Children { preschool: 11 }, 1), (Children { preschool: 1 }, 1)]), [
    20, 1,
  ]).size == 1
  expect for_acorns(day_of([(Children { preschool: 11 }, 1), (Children { toddlers: 1 }, 1)]), [
    20, 1,
  ]).is_empty()
}

test "a merge isn't suggested if it fails for even the last minute" {
  var day = day_of([(Children { twos: 7 }, 1), (Children { twos: 5 }, 1)])
  match each("break", "arrival") {
    "break" => day.shifts[1] = shift_of(10, birches, span(800, 1700), breaks: [span(1259, 1330)])
    else => day.counts.push(count_of(birches, span(1259, 1330), Children { twos: 1 }))
  }

  expect for_acorns(day, [12, 12]).is_empty()
}

test "three rooms are merged only if two won't do" {
  needs_two =
    day_of([(Children { twos: 8 }, 0), (Children { twos: 2 }, 1), (Children { twos: 1 }, 1)])
  expect for_acorns(needs_two, [8, 11, 8]) == [[birches, acorns, cedars]]
  needs_one =
    day_of([(Children { twos: 4 }, 0), (Children { twos: 3 }, 1), (Children { twos: 1 }, 1)])
  expect for_acorns(needs_one, [4, 20, 5]) == [[cedars, acorns]]
}

test "a room that has moved out can't be merged again, but its host can take another" {
  apart = day_of([(Children { twos: 2 }, 0), (Children { twos: 2 }, 1), (Children { twos: 2 }, 0)])
  day = apart.with_merge(Merge { host: birches, guests: [cedars], span: span(1100, 1400) })
  expect shortages(day, cedars, usual_ratios).map(run => run.span)
    == [span(800, 1100), span(1400, 1700)]
  expect for_acorns(day, [6, 6, 6]) == [[birches, acorns]]
  expect for_acorns(day, [6, 5, 6]).is_empty()
}

// ## Against a plain model
// The model follows each child and adult by themselves, and shares no code with the planner. Its
// day has three rooms and four minutes, so that entries often overlap.

type Tick = Int where 0 <= it < 4
type Place = Int where 1 <= it <= 3
type Age = Int where 0 <= it < 5
type Seats = Int where 1 <= it <= 8

// A child has an age, and an adult has none.
data Visitor { age: Age?, place: Place, first: Tick, last: Tick, pause: Tick? }

const model_ratios = [1, 2, 2, 3, 5]

fn Visitor.counts_at(self, tick: Int) -> Bool {
  min(@first, @last) <= tick <= max(@first, @last) and (@age is not none or @pause != tick)
}

// Returns the children in those places, and how many adults they lack.
fn model_at(visitors: [Visitor], places: [Int], tick: Int) -> (Int, Int) {
  present = visitors.filter(visitor => visitor.counts_at(tick) and places.has(visitor.place))
  ages = present.filter_map(visitor => visitor.age)
  var lacking = 0
  while ages.size > (present.size - ages.size + lacking) * model_ratios[ages.min() else 0] {
    lacking += 1
  }

  (ages.size, lacking)
}

fn day_with(visitors: [Visitor]) -> Day {
  var day = Day {}
  for i, visitor in visitors {
    stay = Span { from: min(visitor.first, visitor.last), to: max(visitor.first, visitor.last) + 1 }
    if visitor.age is some(age) {
      child = Children {
        infants: Int(age == 0),
        toddlers: Int(age == 1),
        twos: Int(age == 2),
        preschool: Int(age == 3),
        school_age: Int(age == 4),
      }

      day.counts.push(count_of(RoomId(visitor.place), stay, child))
    } else {
      var breaks = List<Span>()
      if visitor.pause is some(tick) and stay.covers(tick) {
        breaks.push(Span { from: tick, to: tick + 1 })
      }

      day.shifts.push(shift_of(i, RoomId(visitor.place), stay, breaks: breaks))
    }
  }

  day
}

// Each is a host and then its guests.
const model_twos: List<List<Int>> = [[1, 2], [1, 3], [2, 1], [3, 1]]
const model_threes: List<List<Int>> = [[1, 2, 3], [2, 1, 3], [3, 1, 2]]

test "the shortages and merges are those of a plain model" (
  visitors: [Visitor; 9],
  seats: [Seats; 3],
) {
  day = day_with(visitors)
  ratios = Ratios { infants: 1, toddlers: 2, twos: 2, preschool: 3, school_age: 5 }
  limits = Limits { ..limits_of(seats.map(count => Int(count))), ratios }
  found = shortages(day, acorns, ratios)
  for tick in 0..5 {
    expect found.sum(run => if run.span.covers(tick) { run.value } else { 0 })
      == model_at(visitors, [1], tick).1
  }

  for shortage in found {
    twos = model_twos.filter(
      places => model_holds(visitors, places, seats[places[0] - 1], shortage.span)
    )
    threes = model_threes.filter(
      places => model_holds(visitors, places, seats[places[0] - 1], shortage.span)
    )
    suggested =
      suggest(day, limits, acorns, shortage.span).map(merge => merge.rooms().map(room => Int(room)))
    expect suggested.sorted() == if twos.is_empty() { threes } else { twos }
  }
}

fn model_holds(visitors: [Visitor], places: [Int], seats: Int, stretch: Span) -> Bool {
  for tick in stretch.from..stretch.to {
    (children, lacking) = model_at(visitors, places, tick)
    if children > seats or lacking > 0 { return false }
  }

  true
}
