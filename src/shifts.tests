import tasks
import server/scenarios { TestClient, kill, start }
import ../share/center { Adult }
import ../share/spans { span }
import ./account { coordinator, director, educator }
import ./adults
import ./days
import ./head_counts { add_room }
import ./main { monday, play }

with scenarios

pub fn hire(name: Str) -> AdultId { director().send(Server.adults.add(Adult { name })) }

pub fn working(adult: AdultId, room: RoomId, hours: Span, breaks: List<Span> = []) -> ShiftDetails {
  details_of(Shift { id: ShiftId(0), adult, room, span: hours, breaks })
}

pub fn add_shift(
  planner: TestClient,
  details: ShiftDetails,
  date: time.Date = monday,
) -> ignorable ShiftId {
  planner.send(Server.shifts.add(date, details))
}

pub fn saved_shifts(reader: TestClient, date: time.Date = monday) -> List<ShiftDetails> {
  reader.send(Server.days.get(date)).shifts.map(shift => copy shift.details)
}

test "when four coordinators place one adult at once, just one of them succeeds" {
  play(() => {
    maya = hire("Maya")
    planners = ["ann", "bo", "cy", "di"].map(name => (coordinator(name), add_room(name, 8)))
    simulate(only: [], () => {
      replies = tasks.map_index(planners.size, i => {
        (planner, room) = planners[i]
        planner.post_call(Server.shifts.add(monday, working(maya, room, span(800 + 100 * i, 1200))))
      })

      expect replies.count(reply => reply.status() == 200) == 1
      expect replies.count(reply => reply.contains("Maya already has a shift in")) == 3
      expect saved_shifts(planners[0].0).size == 1
    })
  })
}

test "two edits that are each fine alone can't together put an adult in two rooms" {
  play(() => {
    (maya, acorns, birches) = (hire("Maya"), add_room("Acorns", 8), add_room("Birches", 8))
    planners = [coordinator("ann"), coordinator("bo")]
    before = [working(maya, acorns, span(800, 1100)), working(maya, birches, span(1300, 1700))]
    after = [working(maya, acorns, span(800, 1230)), working(maya, birches, span(1200, 1700))]
    ids = before.map(details => add_shift(planners[0], details))
    simulate(only: [], () => {
      replies = tasks.map_index(2, i => {
        planners[i].post_call(Server.shifts.update(monday, ids[i], Edit.of(before[i], after[i])))
      })

      expect replies.count(reply => reply.status() == 200) == 1
      saved = saved_shifts(planners[0])
      expect saved == [after[0], before[1]] or saved == [before[0], after[1]]
    })
  })
}

test "a shift is saved once and still holds its adult, even if the server crashes" {
  play(() => {
    (cora, maya, acorns, birches) =
      (coordinator("cora"), hire("Maya"), add_room("Acorns", 8), add_room("Birches", 8))
    (same_call, shift) =
      (cora.with_header("idempotency-key", "k1"), working(maya, acorns, span(800, 1600)))
    _ = simulate(() => same_call.post_call(Server.shifts.add(monday, shift)))
    add_shift(same_call, shift)
    kill()
    start([])
    expect saved_shifts(cora) == [shift]
    expect add_shift(cora, working(maya, birches, span(1500, 1800))) fails e
      and e.message == "Maya already has a shift in Acorns, 8 am–4 pm."
    add_shift(cora, working(maya, birches, span(1500, 1800)), date: monday.with_day(2))
  })
}

test "breaks have to be within their shift, and apart" {
  play(() => {
    (cora, shift) =
      (coordinator("cora"), working(hire("Maya"), add_room("Acorns", 8), span(800, 1600)))
    refusals: List<(List<Span>, Text)> = [
      ([span(759, 830)], "A break has to be within its shift."),
      ([span(1545, 1601)], "A break has to be within its shift."),
      ([span(1200, 1230), span(1229, 1300)], "This overlaps another break."),
      (List.filled_by(11, i => span(900 + i, 901 + i)), "A shift can't have more than 10 breaks."),
    ]

    for (breaks, reason) in refusals {
      rows =
        breaks.map(pause => BreakRow { id: 0, from: time_at(pause.from), to: time_at(pause.to) })
      expect add_shift(cora, ShiftDetails { ..shift, breaks: rows }) fails e and e.message == reason
    }
  })
}

test "a shift isn't edited or removed from a screen that's out of date" {
  play(() => {
    (cora, maya, acorns) = (coordinator("cora"), hire("Maya"), add_room("Acorns", 8))
    (seen, longer) =
      (working(maya, acorns, span(800, 1200)), working(maya, acorns, span(800, 1700)))
    id = add_shift(cora, seen)
    _ = coordinator("carl").send(Server.shifts.update(monday, id, Edit.of(seen, longer)))
    earlier =
      Server.shifts.update(monday, id, Edit.of(seen, working(maya, acorns, span(700, 1200))))
    expect cora.send(earlier) fails e and e.code == "changed_elsewhere"
    expect cora.send(Server.shifts.remove(monday, id, Seen.of(seen))) fails e
      and e.code == "changed_elsewhere"

    cora.send(Server.shifts.remove(monday, id, Seen.of(longer)))
    expect cora.send(earlier) fails e and e.message == "Someone has removed that shift."
  })
}

test "a shift needs a coordinator, a real adult and room, and a day that isn't over" {
  play(() => {
    (cora, ed) = (coordinator("cora"), educator("ed"))
    shift = working(hire("Maya"), add_room("Acorns", 8), span(800, 1600))
    expect add_shift(cora, ShiftDetails { ..shift, adult: AdultId(99) }) fails e
      and e.kind is :not_found
    expect add_shift(cora, ShiftDetails { ..shift, room: RoomId(99) }) fails e
      and e.kind is :not_found
    expect add_shift(cora, shift, date: time.Date { year: 2027, month: 2, day: 26 }) fails e
      and e.message.contains("is over")
    expect add_shift(ed, shift) fails e and e.kind is :forbidden
    id = add_shift(cora, shift)
    expect ed.send(Server.shifts.update(monday, id, Edit.of(shift, shift))) fails e
      and e.kind is :forbidden
    expect ed.send(Server.shifts.remove(monday, id, Seen.of(shift))) fails e
      and e.kind is :forbidden
  })
}
