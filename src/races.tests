// Three coordinators change one day at once. What each is told, and what's saved in the end, has to
// be what a short model gives for some order of their calls.
import calls { Edit }
import concurrency_check { Timing }
import tasks
import server/scenarios { Reply, TestClient }
import ../share/center { Adult, AdultId, RoomId }
import ../share/ratios { Children }
import ../share/spans { span }
import ./adults
import ./day_plan { Merge }
import ./head_counts { CountSheet }
import ./helpers/accounts { coordinator }
import ./helpers/entering { add_room, hire, listed, loan_of, row, working }
import ./helpers/reading { day_of }
import ./lending
import ./main { monday, play }
import ./merging
import ./shifts

with scenarios

type Who = Int where 0 <= it < 2
type Place = Int where 0 <= it < 3
type Start = Int where 8 <= it <= 10
type Crowd = Int where it is 0 | 3 | 4

// A shift lasts two hours, and a loan or a merge is from 9 to 10. Children are there all morning.
type Step =
  | place(adult: Who, room: Place, start: Start)
  | recount(room: Place, was: Crowd, now: Crowd)
  | lend(adult: Who, room: Place)
  | hand_over(adult: Who)  // The other adult is the substitute.
  | merge(host: Place, guest: Place)
  | undo(host: Place, guest: Place)
  | leave(adult: Who)
  | look

data Plan {
  shifts: List<(Int, Int, Int)> = [],  // Each has an adult, a room and a start.
  children: List<Int> = [0, 0, 0],
  loans: List<(Int, Int)> = [],   // Each has an adult and a room.
  merges: List<(Int, Int)> = [],  // Each has a host and a guest.
}

type Answer = saved | refused | shown(Plan)

// ## The model
// Each room has six places, and one adult is enough for that many.

data Model { plan: Plan = Plan {}, gone: List<Int> = [] }

fn Model.answer(edit self, step: Step) -> Answer {
  match step {
    :place(adult, room, start) => {
      is_busy = @plan.shifts.any(shift => shift.0 == adult and (shift.2 - start).abs() < 2)
      if is_busy or @gone.has(adult) { return :refused }
      @plan.shifts.push((adult, room, start))
      @plan.shifts.sort()
    }
    :recount(room, was, now) => {
      if @plan.children[room] != was { return :refused }
      @plan.children[room] = now
    }
    :lend(adult, room) => if not @plan.loans.has((adult, room)) {
      if not @plan.can_lend(adult, room) { return :refused }
      @plan.loans.push((adult, room))
      @plan.loans.sort()
    }
    :hand_over(adult) => {
      (substitute, handed) = (1 - adult, @plan.shifts.filter(shift => shift.0 == adult))
      is_busy = @plan.shifts.any(own => {
        own.0 == substitute and handed.any(shift => (shift.2 - own.2).abs() < 2)
      })

      if handed.is_empty() or is_busy or @gone.has(substitute) { return :refused }
      @plan.shifts = @plan.shifts.map(shift => (substitute, shift.1, shift.2)).sorted()
      @plan.loans = @plan.loans.map(loan => (substitute, loan.1))
    }
    :merge(host, guest) => if not @plan.merges.has((host, guest)) {
      if not @plan.can_merge(host, guest) { return :refused }
      @plan.merges.push((host, guest))
      @plan.merges.sort()
    }
    :undo(host, guest) => @plan.merges.retain(merge => merge != (host, guest))
    :leave(adult) => {
      if @gone.has(adult) { return :refused }
      @gone.push(adult)
      @plan.shifts.retain(shift => shift.0 != adult)
      @plan.loans.retain(loan => loan.0 != adult)
    }
    :look => return :shown(@plan)
  }

  :saved
}

fn Plan.can_merge(self, host: Int, guest: Int) -> Bool {
  if host == guest
      or @merges.any(merge => merge.1 == host or merge.0 == guest or merge.1 == guest) {
    return false
  }

  together = [host, guest] + @merges.filter(merge => merge.0 == host).map(merge => merge.1)
  together.sum(room => @children[room]) <= 6 and @is_covered(together)
}

fn Plan.can_lend(self, adult: Int, room: Int) -> Bool {
  home = @shifts.first_where(shift => shift.0 == adult and shift.2 < 10)?.1 else return false
  if home == room or @loans.any(loan => loan.0 == adult) { return false }
  host = @merges.first_where(merge => merge.1 == home)?.0 else home
  together = [host] + @merges.filter(merge => merge.0 == host).map(merge => merge.1)
  Plan { ..self, loans: @loans + [(adult, room)] }.is_covered(together)
}

// This is from 9 to 10.
fn Plan.is_covered(self, together: [Int]) -> Bool {
  adults = @shifts.count(shift => {
    shift.2 < 10 and together.has(@loans.first_where(loan => loan.0 == shift.0)?.1 else shift.1)
  })

  together.sum(room => @children[room]) <= 10 * adults
}

// ## The server

const names = ["Maya", "Tom"]

data Ids { rooms: List<RoomId>, adults: List<AdultId> }

fn Ids.answer(self, planner: TestClient, step: Step) -> Answer {
  reply = match step {
    :place(adult, room, start) => {
      shift = working(@adults[adult], @rooms[room], span(100 * start, 100 * start + 200))
      planner.post_call(Server.shifts.add(monday, shift))
    }
    :recount(room, was, now) => {
      planner.post_call(
        Server.head_counts.set(monday, @rooms[room], Edit.of(sheet(was), sheet(now)))
      )
    }
    :lend(adult, room) => {
      planner.post_call(
        Server.lending.add(monday, loan_of(@adults[adult], @rooms[room], span(900, 1000)))
      )
    }
    :hand_over(adult) => hand_over(planner, @adults[adult], @adults[1 - adult])
    :merge(host, guest) => planner.post_call(Server.merging.add(monday, @merge(host, guest)))
    :undo(host, guest) => planner.post_call(Server.merging.remove(monday, @merge(host, guest)))
    :leave(adult) => {
      listed = Adult { name: names[adult] }
      left = Adult { ..listed, last_day: monday.plus_days(-1) }
      planner.post_call(Server.adults.update(@adults[adult], Edit.of(listed, left)))
    }
    :look => return :shown(@plan_shown_to(planner))
  }

  // A 500 would mean that a mutation had left it to the rules on every save.
  expect reply.status() is 200 | 400 | 409
  if reply.status() == 200 { :saved } else { :refused }
}

// Like a person, this looks at the shifts again if it's told that they've changed.
fn hand_over(planner: TestClient, adult: AdultId, substitute: AdultId) -> Reply {
  loop {
    shown = day_of(planner) catch e { panic("the day can't be read: {e.message}") }
    reply =
      planner.post_call(Server.shifts.hand_over(monday, adult, listed(shown, adult), substitute))
    if not reply.contains("changed_elsewhere") { return reply }
  }
}

fn sheet(preschool: Int) -> CountSheet {
  CountSheet { rows: if preschool == 0 { [] } else { [row(800, 1200, Children { preschool })] } }
}

fn Ids.merge(self, host: Place, guest: Place) -> Merge {
  Merge { host: @rooms[host], guests: [@rooms[guest]], span: span(900, 1000) }
}

fn Ids.plan_shown_to(self, reader: TestClient) -> Plan {
  shown = day_of(reader) catch e { panic("the day can't be read: {e.message}") }

  Plan {
    shifts: shown.shifts
      .map(
        it => (
          position(@adults, it.details.adult),
          position(@rooms, it.details.room),
          it.span.from / 60,
        )
      )
      .sorted(),
    children: shown.rooms.map(room => room.sheet.rows.sum(it => it.preschool else 0)),
    loans: shown.loans
      .map(it => (position(@adults, it.shown.adult), position(@rooms, it.shown.loan.room)))
      .sorted(),
    merges: shown.merges
      .map(
        it => (position(@rooms, it.shown.merge.host), position(@rooms, it.shown.merge.guests[0]))
      )
      .sorted(),
  }
}

fn position<T: Equal>(ids: [T], id: T) -> Int { ids.find(id) else panic("an id that wasn't added") }

test "saves that are made at once end as if they'd been made in turn" (scripts: [[Step; 5]; 3]) {
  set_time_limit(5m)
  play(() => {
    planners = ["ann", "bo", "cy"].map(name => coordinator(name))
    ids = Ids {
      rooms: ["Acorns", "Birches", "Cedars"].map(name => add_room(name, 6)),
      adults: names.map(name => hire(name)),
    }

    var records = simulate(only: [], () => tasks.map_index(3, i => {
      scripts[i].map(
        step => concurrency_check.call(step, Timing {}, it => ids.answer(planners[i], it))
      )
    }))

    records.push([concurrency_check.call(Step.look, Timing {}, it => ids.answer(planners[0], it))])
    history = concurrency_check.merge(records)
    expect history.all(call => call.result is not none)
    expect concurrency_check.find_violation(Model {}, history, (model, call) => {
      call.result == model.answer(call.request)
    }) is none
  })
}
