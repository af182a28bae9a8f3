// A plain model of the planner, which follows each child and adult by themselves, and shares no
// code with it. Its day has five rooms and four minutes, so that entries often overlap.
import calls { Edit }
import random
import test_tabs { css }
import server/scenarios { TestClient }
import ../share/center { Adult, AdultId, Room, RoomId }
import ../share/ratios { Children, Ratios }
import ../share/spans { Span }
import ./adults
import ./day_plan { Day, HeadCount, Loan, Merge, Shift }
import ./days { DayView }
import ./helpers/accounts { coordinator, director, educator }
import ./helpers/entering { add_shift, listed, loan_of, row, set_counts }
import ./helpers/plans { shift_of }
import ./helpers/reading { caution, day_of }
import ./lending
import ./limits { Limits }
import ./main { monday, play }
import ./merging
import ./policy
import ./problems
import ./problems { LoanView, Overflow, Shortage }
import ./rooms
import ./roster { Roster }
import ./shifts { details_of }
import ./timetable { Timetable }
import ./safe_merges

const places = [1, 2, 3, 4, 5]
const ticks = 4
const ratio_by_age = [1, 2, 2, 3, 5]

// A child has an age, and an adult has none. Only an adult takes their pause, or is lent.
data Person { age: Int?, place: Int, from: Int, to: Int, pause: Int }

// `who` is a position in the center's people.
data Errand { who: Int, place: Int, from: Int, to: Int }
data Move { host: Int, guests: List<Int>, from: Int, to: Int }

data Center {
  people: List<Person>,
  seats: List<Int>,
  moves: List<Move>,
  errands: List<Errand> = [],
  stand_ins: Map<Int, Int> = Map(),  // Who has each adult's stay, if it has been handed over.
}

// A room is short of this many adults, or over by this many children.
data Trouble { from: Int, place: Int, to: Int, size: Int }

fn Center.whereabouts(self, who: Int, tick: Int) -> Int? {
  person = @people[who]
  if not person.from <= tick < person.to or (person.age is none and person.pause == tick) {
    return none
  }

  @after_moves(@errand_at(who, tick)?.place else person.place, tick)
}

fn Center.errand_at(self, who: Int, tick: Int) -> Errand? {
  @errands.first_where(errand => errand.who == who and errand.from <= tick < errand.to)
}

fn Center.after_moves(self, place: Int, tick: Int) -> Int {
  var at = place
  for move in @moves {
    if move.from <= tick < move.to and move.guests.has(at) { at = move.host }
  }

  at
}

fn Center.present(self, place: Int, tick: Int) -> List<Person> {
  var found = List<Person>()
  for who, person in @people {
    if @whereabouts(who, tick) == place { found.push(person) }
  }

  found
}

fn Center.ages(self, place: Int, tick: Int) -> List<Int> {
  @present(place, tick).filter_map(person => person.age)
}

fn Center.lacking(self, place: Int, tick: Int) -> Int {
  ages = @ages(place, tick)
  adults = @present(place, tick).size - ages.size
  var lacking = 0
  while ages.size > (adults + lacking) * ratio_by_age[ages.min() else 0] { lacking += 1 }
  lacking
}

fn Center.extra(self, place: Int, tick: Int) -> Int {
  max(0, @ages(place, tick).size - @seats[place - 1])
}

fn troubles(size_at: fn(Int, Int) -> Int) -> List<Trouble> {
  var found = List<Trouble>()
  for from in 0..ticks {
    for place in places {
      size = size_at(place, from)
      if size == 0 or size_at(place, from - 1) == size { continue }
      var to = from
      while size_at(place, to) == size { to += 1 }
      found.push(Trouble { from, place, to, size })
    }
  }

  found
}

// At no time has a room moved out twice, or moved out while it has guests.
fn Center.is_orderly(self) -> Bool {
  for tick in 0..ticks {
    in_force = @moves.filter(move => move.from <= tick < move.to)
    moved = in_force.flat_map(move => copy move.guests)
    if Set.of(moved).size < moved.size or in_force.any(move => moved.has(move.host)) {
      return false
    }
  }

  true
}

fn Center.after(self, move: Move) -> Center { Center { ..self, moves: @moves + [move] } }

fn Center.is_fine_during(self, move: Move) -> Bool {
  for tick in move.from..move.to {
    for place in [move.host] + move.guests {
      if @lacking(place, tick) > 0 or @extra(place, tick) > 0 { return false }
    }
  }

  true
}

// Makes each move that there is, and looks at what comes of it.
fn Center.remedies(self, short: Trouble, guest_count: Int) -> List<Move> {
  var found = List<Move>()
  for host in places {
    for chosen in 0..1 << places.size {
      guests = places.filter(place => (chosen >> (place - 1)) & 1 == 1)
      if guests.size != guest_count or not (host == short.place or guests.has(short.place)) {
        continue
      }

      move = Move { host, guests, from: short.from, to: short.to }
      after = @after(move)
      if after.is_orderly() and after.is_fine_during(move) { found.push(move) }
    }
  }

  found
}

fn Center.children_moved(self, move: Move) -> Int {
  move.guests.sum(guest => @ages(guest, move.from).size)
}

fn Center.adults(self) -> List<Int> {
  List.filled_by(@people.size, who => who).filter(who => @people[who].age is none)
}

fn Center.with_errand(self, errand: Errand) -> Center {
  Center { ..self, errands: @errands + [errand] }
}

fn Center.is_free_for(self, errand: Errand) -> Bool {
  for tick in errand.from..errand.to {
    if @whereabouts(errand.who, tick) is none or @errand_at(errand.who, tick) is not none {
      return false
    }
  }

  errand.place != @people[errand.who].place
}

fn Center.leaves_no_gap(self, errand: Errand) -> Bool {
  for tick in errand.from..errand.to {
    if @lacking(@after_moves(@people[errand.who].place, tick), tick) > 0 { return false }
  }

  true
}

// Sends each adult out of the building for each stretch, and looks at what comes of it.
fn Center.lenders(self, short: Trouble) -> List<Errand> {
  var found = List<Errand>()
  for who in @adults() {
    var best: Errand? = none
    for length in 1..=short.to - short.from {
      for from in reverse short.from..=short.to - length {
        outing = Errand { who, place: 0, from, to: from + length }
        if @is_free_for(outing) and @with_errand(outing).leaves_no_gap(outing) {
          best = Errand { ..outing, place: short.place }
        }
      }
    }

    if best is some(errand) { found.push(errand) }
  }

  found.sort_by(errand => (errand.from - errand.to, errand.from, rank_of(@holder(errand.who))))
  found.truncate(6)
  found
}

fn Center.holder(self, who: Int) -> Int { @stand_ins.get(who) else who }

// The last of them begins with no stay.
fn Center.staff(self) -> List<Int> { @adults() + [@people.size] }

// Returns none if it's refused.
fn Center.after_handover(self, absent: Int, substitute: Int) -> Center? {
  var after = self
  stays = @adults().filter(who => @holder(who) == absent)
  if absent == substitute or stays.is_empty() { return none }
  for who in stays { after.stand_ins[who] = substitute }
  for tick in 0..ticks {
    at_once = @adults().count(who => {
      after.holder(who) == substitute and @people[who].from <= tick < @people[who].to
    })

    if at_once > 1 { return none }
  }

  after
}

// Where an adult comes by name, which isn't the order that they're added in.
fn rank_of(who: Int) -> Int { who * 7 % 31 }

// Each plain name is followed by the same one with an accent.
fn name_of(who: Int) -> Text {
  initial = if rank_of(who) % 2 == 0 { "A" } else { "Á" }
  "{initial}dult {(rank_of(who) / 2).zero_pad(2)}"
}

// ## Centers to try
// These come from a seed, since generated numbers lean toward the ends of their ranges, which would
// leave most rooms empty.

fn center_from(seed: u64) -> Center {
  var dice = random.new(seed)
  var center = Center { people: [], seats: places.map(_ => 1 + dice.below(8)), moves: [] }
  for _ in 0..dice.below(30) {
    (from, to) = (dice.below(2), 2 + dice.below(ticks - 1))
    age: Int? = if dice.below(5) < 3 { dice.below(5) } else { none }
    center.people.push(Person { age, place: 1 + dice.below(5), from, to, pause: dice.below(8) })
  }

  for _ in 0..dice.below(5) {
    (host, from) = (1 + dice.below(5), dice.below(ticks))
    guests = List.filled_by(1 + dice.below(2), _ => 1 + dice.below(5)).sorted()
    move = Move { host, guests, from, to: from + 1 + dice.below(ticks - from) }
    if center.after(move).is_orderly() { center.moves.push(move) }
  }

  for _ in 0..dice.below(8) {
    errand = center.any_errand(edit dice) else break
    if center.is_free_for(errand) { center.errands.push(errand) }
  }

  center
}

fn Center.any_errand(self, edit dice: random.Rng) -> Errand? {
  (adults, from) = (@adults(), dice.below(ticks))
  if adults.is_empty() { return none }
  Errand {
    who: adults[dice.below(adults.size)],
    place: 1 + dice.below(5),
    from,
    to: from + 1 + dice.below(min(2, ticks - from)),
  }
}

// ## The same center, as the planner has it

const tight_ratios = Ratios { infants: 1, toddlers: 2, twos: 2, preschool: 3, school_age: 5 }

// A new center gives out its ids in order, and the rooms take the first five.
const first_adult = 6

fn Center.id_of(self, who: Int) -> AdultId {
  AdultId(first_adult + @adults().count(other => other < who))
}

fn Center.room(self, place: Int) -> Room {
  Room { name: "Room {place}", capacity: @seats[place - 1] }
}

fn Center.limits(self) -> Limits {
  Limits { ratios: tight_ratios, rooms: Map.of(places, place => (RoomId(place), @room(place))) }
}

fn Center.head_counts(self, place: Int) -> List<HeadCount> {
  unmerged = Center { ..self, moves: [] }
  List.filled_by(ticks, tick => {
    ages = unmerged.ages(place, tick)
    children = Children {
      infants: ages.count(age => age == 0),
      toddlers: ages.count(age => age == 1),
      twos: ages.count(age => age == 2),
      preschool: ages.count(age => age == 3),
      school_age: ages.count(age => age == 4),
    }

    HeadCount { room: RoomId(place), span: Span { from: tick, to: tick + 1 }, children }
  })
}

fn Center.shifts(self) -> List<Shift> {
  var found = List<Shift>()
  for who in @adults() {
    adult = @people[who]
    var breaks = List<Span>()
    if adult.from <= adult.pause < adult.to {
      breaks.push(Span { from: adult.pause, to: adult.pause + 1 })
    }

    stay = Span { from: adult.from, to: adult.to }
    shift = shift_of(first_adult + found.size, RoomId(adult.place), stay, breaks: breaks)
    found.push(Shift { ..shift, loans: @errands.filter(errand => errand.who == who).map(loan_for) })
  }

  found
}

fn Center.roster(self) -> Roster {
  Roster { names: Map.of(@adults(), who => (@id_of(who), name_of(who))) }
}

fn Center.day(self) -> Day {
  Day {
    counts: places.flat_map(place => @head_counts(place)),
    shifts: @shifts(),
    merges: @moves.map(merge_of),
  }
}

fn merge_of(move: Move) -> Merge {
  Merge {
    host: RoomId(move.host),
    guests: move.guests.map(guest => RoomId(guest)),
    span: Span { from: move.from, to: move.to },
  }
}

fn loan_for(errand: Errand) -> Loan {
  Loan { room: RoomId(errand.place), span: Span { from: errand.from, to: errand.to } }
}

fn move_of(merge: Merge) -> Move {
  guests = merge.guests.map(guest => Int(guest)).sorted()  // Their order means nothing.
  Move { host: Int(merge.host), guests, from: merge.span.from, to: merge.span.to }
}

fn trouble_of(room: RoomId, span: Span, size: Int) -> Trouble {
  Trouble { from: span.from, place: Int(room), to: span.to, size }
}

// ## Comparing the two

fn Center.text_of(self, errand: Errand) -> Text {
  left = List.filled_by(
    errand.to - errand.from,
    i => "Room {@after_moves(@people[errand.who].place, errand.from + i)}",
  )
  "{name_of(@holder(errand.who))} from {Set.of(left).keys().join(", ")} to Room {errand.place}, {errand.from}-{errand.to}"
}

fn text_of_loan(shown: LoanView) -> Text {
  "{shown.adult_name} from {shown.rooms_left.join(", ")} to {shown.room_name}, {shown.loan.span.from}-{shown.loan.span.to}"
}

fn expect_problems(center: Center, shortages: [Shortage], overflows: [Overflow]) {
  expect overflows.map(it => trouble_of(it.room, it.span, it.extra))
    == troubles((place, tick) => center.extra(place, tick))
  expected = troubles((place, tick) => center.lacking(place, tick))
  expect shortages.map(it => trouble_of(it.room, it.span, it.missing)) == expected

  for i, short in expected {
    expect shortages[i].loans.map(text_of_loan)
      == center.lenders(short).map(errand => center.text_of(errand))

    twos = center.remedies(short, 1)
    remedies = if twos.is_empty() { center.remedies(short, 2) } else { copy twos }
    suggested = shortages[i].merges.map(shown => move_of(shown.merge))
    expect suggested.all(move => remedies.has(move)) and Set.of(suggested).size == suggested.size

    var fewest = remedies.map(move => center.children_moved(move)).sorted()
    if twos.is_empty() { fewest.truncate(6) }
    expect suggested.map(move => center.children_moved(move)) == fewest
  }
}

test "the shortages, overflows and merges are those of the model" (seed: u64) {
  center = center_from(seed)
  (day, limits) = (center.day(), center.limits())
  expect_problems(
    center,
    problems.shortages_in(Timetable(day), limits, center.roster()),
    problems.overflows_in(day, limits),
  )
  for move in center.moves {
    expect safe_merges.would_hold(day, limits, merge_of(move)) == center.is_fine_during(move)
  }
}

test "the centers that are tried have each kind of shortage" {
  var kinds = Set<Text>()
  for seed in 0..100 {
    center = center_from(u64(seed))
    for short in troubles((place, tick) => center.lacking(place, tick)) {
      lenders = center.lenders(short)
      kinds.add(
        if lenders.is_empty() {
          "nobody spare"
        } else if lenders.size < 6 {
          "a few loans"
        } else {
          "six loans"
        }
      )
      for errand in lenders {
        if errand.to - errand.from < short.to - short.from { kinds.add("a partial loan") }
        if center.whereabouts(errand.who, errand.from) != center.people[errand.who].place {
          kinds.add("a loan from a merge")
        }

        if center.errands.any(made => made.who == errand.who) { kinds.add("a second loan") }
      }

      (twos, threes) = (center.remedies(short, 1), center.remedies(short, 2))
      if twos.is_empty() {
        kinds.add(
          if threes.is_empty() {
            "no merge"
          } else if threes.size <= 6 {
            "a few threes"
          } else {
            "many threes"
          }
        )
      }

      for move in twos {
        if center.moves.any(made => made.host == move.host and made.from <= move.from < made.to) {
          kinds.add("a second guest")
        }
      }
    }
  }

  expect kinds == Set.of([
    "no merge",
    "a few threes",
    "many threes",
    "a second guest",
    "nobody spare",
    "a few loans",
    "six loans",
    "a partial loan",
    "a loan from a merge",
    "a second loan",
  ])
}

// ## Through the server
// The proofs begin at what's saved, so this is what checks that it's what was typed.

fn enter(dee: TestClient, center: Center) {
  // A new center numbers its rooms from 1, as the model does.
  for place in places {
    expect dee.send(Server.rooms.add(center.room(place))) == RoomId(place)
  }

  _ = dee.send(Server.policy.set_ratios(Edit.of(dee.send(Server.policy.ratios()), tight_ratios)))

  for who in center.staff() {
    expect dee.send(Server.adults.add(Adult { name: name_of(who) })) == center.id_of(who)
  }

  // The loans and merges go in while there are no children, so what comes after may spoil them.
  for shift in center.shifts() { add_shift(dee, details_of(shift)) }
  for errand in center.errands { expect is_lent(dee, center, errand) }
  for move in center.moves { dee.send(Server.merging.add(monday, merge_of(move))) }
  for place in places {
    set_counts(
      dee,
      RoomId(place),
      center.head_counts(place)
        .map(count => { row(count.span.from, count.span.to, count.children) }),
    )
  }
}

fn is_lent(dee: TestClient, center: Center, errand: Errand) -> Bool {
  loan = loan_for(errand)
  reply = dee.post_call(
    Server.lending.add(monday, loan_of(center.id_of(errand.who), loan.room, loan.span))
  )
  expect reply.status() is 200 | 400
  reply.status() == 200
}

// Returns the day that's shown.
fn expect_day(dee: TestClient, center: Center) -> DayView {
  shown = day_of(dee)
  expect_problems(center, shown.shortages, shown.overflows)
  expect shown.merges.map(it => (move_of(it.shown.merge), it.still_works))
    == center.moves.sorted_by(move => move.from).map(move => (move, center.is_fine_during(move)))
  expect shown.loans.map(it => (text_of_loan(it.shown), it.still_works))
    == center.errands
      .sorted_by(errand => (errand.from, errand.who))
      .map(errand => (center.text_of(errand), center.leaves_no_gap(errand)))
  shown
}

test "the server shows the model's day, and takes each merge that it suggests" (seed: u64)
    with scenarios {
  set_time_limit(5m)
  play(() => {
    dee = director()
    var center = center_from(seed)
    enter(dee, center)
    loop {
      shown = expect_day(dee, center)
      offered = shown.shortages.flat_map(shortage => shortage.merges.map(it => copy it.merge))
      chosen = offered.last() else break
      dee.send(Server.merging.add(monday, chosen))
      center = center.after(move_of(chosen))
    }
  })
}

test "the server takes just the loans that the model does, and each that it suggests" (seed: u64)
    with scenarios {
  set_time_limit(5m)
  play(() => {
    dee = director()
    var center = center_from(seed), dice = random.new(~seed)
    enter(dee, center)
    for _ in 0..10 {
      errand = center.any_errand(edit dice) else break
      is_new = center.is_free_for(errand) and center.with_errand(errand).leaves_no_gap(errand)
      expect is_lent(dee, center, errand) == (is_new or center.errands.has(errand))
      if is_new { center.errands.push(errand) }
    }

    loop {
      _ = expect_day(dee, center)
      shortages = troubles((place, tick) => center.lacking(place, tick))
      chosen = shortages.flat_map(short => center.lenders(short)).last() else break
      expect is_lent(dee, center, chosen)
      center = center.with_errand(chosen)
    }
  })
}

test "the server takes just the handovers that the model does, and shows its day" (seed: u64)
    with scenarios {
  set_time_limit(5m)
  play(() => {
    dee = director()
    var center = center_from(seed), dice = random.new(~seed)
    enter(dee, center)
    (staff, at_first) = (center.staff(), expect_day(dee, center))
    var shown = copy at_first, idle = center.people.size
    for _ in 0..6 {
      absent = staff[dice.below(staff.size)]
      substitute = if dice.below(2) == 0 { idle } else { staff[dice.below(staff.size)] }
      (from, to) = (center.id_of(absent), center.id_of(substitute))
      reply = dee.post_call(Server.shifts.hand_over(monday, from, listed(shown, from), to))
      expected = center.after_handover(absent, substitute)
      expect reply.status() == if expected is none { 400 } else { 200 }
      if expected is some(after) { (center, idle) = (after, absent) }

      shown = expect_day(dee, center)
      expect shown.rooms == at_first.rooms
      expect shown.shifts.map(shift => copy shift.adult_name)
        == center.adults()
          .sorted_by(who => center.people[who].from)
          .map(who => name_of(center.holder(who)))
    }
  })
}

// ## On the page

fn sends_someone(line: Str) -> Bool { line.contains(" from Room ") or line.contains(" into Room ") }

test "whoever reads a day is told to do just what's in the plan, and warned about the rest" (
  seed: u64,
) with scenarios, test_tabs {
  set_time_limit(5m)
  play(() => {
    center = center_from(seed)
    enter(director(), center)
    tab = match seed % 3 {
      0 => educator("ed").open_tab("/")
      1 => coordinator("cora").open_tab("/")
      else => director().open_tab("/")
    }

    for i, short in troubles((place, tick) => center.lacking(place, tick)) {
      card = ".shortage:nth-of-type({i + 1})"
      more = css("{card} button", showing: "more merge")
      if tab.is_visible(more) { tab.click(more) }

      twos = center.remedies(short, 1).size
      offers = center.lenders(short).size
        + if twos > 0 { twos } else { min(6, center.remedies(short, 2).size) }
      lines = tab.texts(css("{card} p")).filter(line => line == caution or sends_someone(line))
      expect lines.map(line => line == caution)
        == if offers == 0 { List<Bool>() } else { [true] + List.filled(offers, false) }
      expect lines.all(line => line == caution or line.starts_with("Could "))
    }

    // Anywhere on the page, what doesn't say "Could" is in the plan.
    orders = tab.texts(css("main p"))
      .filter(line => sends_someone(line) and not line.starts_with("Could "))
    expect orders.map(line => Text(line.cut(' ').0))
      == center.errands.map(_ => Text("Lend")) + center.moves.map(_ => Text("Move"))
  })
}
