// A plain model of the planner, which follows each child and adult by themselves, and shares no
// code with it. Its day has five rooms and four minutes, so that entries often overlap.
import calls { Edit }
import random
import server/scenarios { TestClient }
import ../share/center { Adult, AdultId, Room, RoomId }
import ../share/ratios { Children, Ratios }
import ../share/spans { Span }
import ./account { director }
import ./adults
import ./day { Day, HeadCount, Merge, Shift, shift_of }
import ./days
import ./head_counts { set_counts }
import ./loans { Roster }
import ./main { monday, play }
import ./merges { Limits }
import ./merging
import ./policy
import ./problems
import ./problems { Overflow, Shortage }
import ./rooms
import ./shifts { add_shift, details_of }
import ./timetable { Timetable }

const places = [1, 2, 3, 4, 5]
const ticks = 4
const ratio_by_age = [1, 2, 2, 3, 5]

// A child has an age, and an adult has none. Only an adult takes their pause.
data Person { age: Int?, place: Int, from: Int, to: Int, pause: Int }
data Move { host: Int, guests: List<Int>, from: Int, to: Int }
data Center { people: List<Person>, seats: List<Int>, moves: List<Move> }

// A room is short of this many adults, or over by this many children.
data Trouble { from: Int, place: Int, to: Int, size: Int }

fn Center.present(self, place: Int, tick: Int) -> List<Person> {
  @people.filter(person => {
    var at = person.place
    for move in @moves {
      if move.from <= tick < move.to and move.guests.has(at) { at = move.host }
    }

    at == place
      and person.from <= tick < person.to
      and (person.age is not none or person.pause != tick)
  })
}

fn Center.ages(self, place: Int, tick: Int) -> List<Int> {
  @present(place, tick).filter_map(person => person.age)
}

fn Center.lacking(self, place: Int, tick: Int) -> Int {
  ages = @ages(place, tick)
  adults = @present(place, tick).size - ages.size
  var lacking = 0
  while ages.size > (adults + lacking) * ratio_by_age[ages.min() else 0] { lacking += 1 }
  lacking
}

fn Center.extra(self, place: Int, tick: Int) -> Int {
  max(0, @ages(place, tick).size - @seats[place - 1])
}

fn troubles(size_at: fn(Int, Int) -> Int) -> List<Trouble> {
  var found = List<Trouble>()
  for from in 0..ticks {
    for place in places {
      size = size_at(place, from)
      if size == 0 or size_at(place, from - 1) == size { continue }
      var to = from
      while size_at(place, to) == size { to += 1 }
      found.push(Trouble { from, place, to, size })
    }
  }

  found
}

// At no time has a room moved out twice, or moved out while it has guests.
fn Center.is_orderly(self) -> Bool {
  for tick in 0..ticks {
    in_force = @moves.filter(move => move.from <= tick < move.to)
    moved = in_force.flat_map(move => copy move.guests)
    if Set.of(moved).size < moved.size or in_force.any(move => moved.has(move.host)) {
      return false
    }
  }

  true
}

fn Center.after(self, move: Move) -> Center { Center { ..self, moves: @moves + [move] } }

fn Center.is_fine_during(self, move: Move) -> Bool {
  for tick in move.from..move.to {
    for place in [move.host] + move.guests {
      if @lacking(place, tick) > 0 or @extra(place, tick) > 0 { return false }
    }
  }

  true
}

// Makes each move that there is, and looks at what comes of it.
fn Center.remedies(self, short: Trouble, guest_count: Int) -> List<Move> {
  var found = List<Move>()
  for host in places {
    for chosen in 0..1 << places.size {
      guests = places.filter(place => (chosen >> (place - 1)) & 1 == 1)
      if guests.size != guest_count or not (host == short.place or guests.has(short.place)) {
        continue
      }

      move = Move { host, guests, from: short.from, to: short.to }
      after = @after(move)
      if after.is_orderly() and after.is_fine_during(move) { found.push(move) }
    }
  }

  found
}

fn Center.children_moved(self, move: Move) -> Int {
  move.guests.sum(guest => @ages(guest, move.from).size)
}

// ## Centers to try
// These come from a seed, since generated numbers lean toward the ends of their ranges, which would
// leave most rooms empty.

fn center_from(seed: u64) -> Center {
  var dice = random.new(seed)
  var center = Center { people: [], seats: places.map(_ => 1 + dice.below(8)), moves: [] }
  for _ in 0..dice.below(30) {
    (from, to) = (dice.below(2), 2 + dice.below(ticks - 1))
    age: Int? = if dice.below(5) < 3 { dice.below(5) } else { none }
    center.people.push(Person { age, place: 1 + dice.below(5), from, to, pause: dice.below(8) })
  }

  for _ in 0..dice.below(5) {
    (host, from) = (1 + dice.below(5), dice.below(ticks))
    guests = List.filled_by(1 + dice.below(2), _ => 1 + dice.below(5)).sorted()
    move = Move { host, guests, from, to: from + 1 + dice.below(ticks - from) }
    if center.after(move).is_orderly() { center.moves.push(move) }
  }

  center
}

// ## The same center, as the planner has it

const tight_ratios = Ratios { infants: 1, toddlers: 2, twos: 2, preschool: 3, school_age: 5 }

fn Center.room(self, place: Int) -> Room {
  Room { name: "Room {place}", capacity: @seats[place - 1] }
}

fn Center.limits(self) -> Limits {
  Limits { ratios: tight_ratios, rooms: Map.of(places, place => (RoomId(place), @room(place))) }
}

fn Center.head_counts(self, place: Int) -> List<HeadCount> {
  unmerged = Center { ..self, moves: [] }
  List.filled_by(ticks, tick => {
    ages = unmerged.ages(place, tick)
    children = Children {
      infants: ages.count(age => age == 0),
      toddlers: ages.count(age => age == 1),
      twos: ages.count(age => age == 2),
      preschool: ages.count(age => age == 3),
      school_age: ages.count(age => age == 4),
    }

    HeadCount { room: RoomId(place), span: Span { from: tick, to: tick + 1 }, children }
  })
}

fn Center.shifts(self) -> List<Shift> {
  var found = List<Shift>()
  for i, adult in @people.filter(person => person.age is none) {
    var breaks = List<Span>()
    if adult.from <= adult.pause < adult.to {
      breaks.push(Span { from: adult.pause, to: adult.pause + 1 })
    }

    stay = Span { from: adult.from, to: adult.to }
    found.push(shift_of(i, RoomId(adult.place), stay, breaks: breaks))
  }

  found
}

fn Center.roster(self) -> Roster {
  Roster { names: Map.of(@shifts(), shift => (shift.adult, "Adult {Int(shift.adult)}")) }
}

fn Center.day(self) -> Day {
  Day {
    counts: places.flat_map(place => @head_counts(place)),
    shifts: @shifts(),
    merges: @moves.map(merge_of),
  }
}

fn merge_of(move: Move) -> Merge {
  Merge {
    host: RoomId(move.host),
    guests: move.guests.map(guest => RoomId(guest)),
    span: Span { from: move.from, to: move.to },
  }
}

fn move_of(merge: Merge) -> Move {
  guests = merge.guests.map(guest => Int(guest)).sorted()  // Their order means nothing.
  Move { host: Int(merge.host), guests, from: merge.span.from, to: merge.span.to }
}

fn trouble_of(room: RoomId, span: Span, size: Int) -> Trouble {
  Trouble { from: span.from, place: Int(room), to: span.to, size }
}

// ## Comparing the two

fn expect_problems(center: Center, shortages: [Shortage], overflows: [Overflow]) {
  expect overflows.map(it => trouble_of(it.room, it.span, it.extra))
    == troubles((place, tick) => center.extra(place, tick))
  expected = troubles((place, tick) => center.lacking(place, tick))
  expect shortages.map(it => trouble_of(it.room, it.span, it.missing)) == expected

  for i, short in expected {
    twos = center.remedies(short, 1)
    remedies = if twos.is_empty() { center.remedies(short, 2) } else { copy twos }
    suggested = shortages[i].suggestions.map(shown => move_of(shown.merge))
    expect suggested.all(move => remedies.has(move)) and Set.of(suggested).size == suggested.size

    var fewest = remedies.map(move => center.children_moved(move)).sorted()
    if twos.is_empty() { fewest.truncate(6) }
    expect suggested.map(move => center.children_moved(move)) == fewest
  }
}

test "the shortages, overflows and merges are those of the model" (seed: u64) {
  center = center_from(seed)
  (day, limits) = (center.day(), center.limits())
  expect_problems(
    center,
    problems.shortages_in(Timetable(day), limits, center.roster()),
    problems.overflows_in(day, limits),
  )
  for move in center.moves {
    expect merges.would_hold(day, limits, merge_of(move)) == center.is_fine_during(move)
  }
}

test "the centers that are tried have each kind of shortage" {
  var kinds = Set<Text>()
  for seed in 0..100 {
    center = center_from(u64(seed))
    for short in troubles((place, tick) => center.lacking(place, tick)) {
      (twos, threes) = (center.remedies(short, 1), center.remedies(short, 2))
      if twos.is_empty() {
        kinds.add(
          if threes.is_empty() {
            "no merge"
          } else if threes.size <= 6 {
            "a few threes"
          } else {
            "many threes"
          }
        )
      }

      for move in twos {
        if center.moves.any(made => made.host == move.host and made.from <= move.from < made.to) {
          kinds.add("a second guest")
        }
      }
    }
  }

  expect kinds == Set.of(["no merge", "a few threes", "many threes", "a second guest"])
}

// ## Through the server
// The proofs begin at what's saved, so this is what checks that it's what was typed.

fn enter(dee: TestClient, center: Center) {
  // A new center numbers its rooms from 1, as the model does.
  for place in places {
    expect dee.send(Server.rooms.add(center.room(place))) == RoomId(place)
  }

  _ = dee.send(Server.policy.set_ratios(Edit.of(dee.send(Server.policy.ratios()), tight_ratios)))

  // The merges go in while the rooms are empty, so what comes after may spoil them.
  for move in center.moves { dee.send(Server.merging.add(monday, merge_of(move))) }
  for place in places {
    set_counts(
      dee,
      RoomId(place),
      center.head_counts(place).map(count => {
        head_counts.row(count.span.from, count.span.to, count.children)
      }),
    )
  }

  for i, shift in center.shifts() {
    adult = dee.send(Server.adults.add(Adult { name: "Adult {i}" }))
    add_shift(dee, details_of(Shift { ..shift, adult }))
  }
}

test "the server shows the model's day, and takes each merge that it suggests" (seed: u64)
    with scenarios {
  set_time_limit(5m)
  play(() => {
    dee = director()
    var center = center_from(seed)
    enter(dee, center)
    loop {
      shown = dee.send(Server.days.get(monday))
      expect_problems(center, shown.shortages, shown.overflows)
      expect shown.merges.map(it => (move_of(it.shown.merge), it.still_works))
        == center.moves
          .sorted_by(move => move.from)
          .map(move => (move, center.is_fine_during(move)))

      offered = shown.shortages.flat_map(shortage => shortage.suggestions.map(it => copy it.merge))
      chosen = offered.last() else break
      dee.send(Server.merging.add(monday, chosen))
      center = center.after(move_of(chosen))
    }
  })
}
