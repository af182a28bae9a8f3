import calls { Edit }
import tasks
import test_tabs { css }
import server/scenarios { TestClient, wait }
import ../share/center { Room, RoomId }
import ../share/ratios { Children }
import ../share/spans { span }
import ./helpers/accounts { coordinator, director, educator }
import ./helpers/entering { add_room, add_shift, hire, plan_a_short_day, row, set_counts, working }
import ./helpers/reading { day_of, drawn_spans }
import ./main { Lag, monday, play }
import ./rooms

with scenarios

const lunch_merge = "Move Acorns into Birches, 12–12:45 pm"

fn at_lunch(host: RoomId, guests: List<RoomId>) -> Merge {
  Merge { host, guests, span: span(1200, 1245) }
}

test "a merge covers its shortage and is drawn in both rooms, until it's undone" with test_tabs {
  play(() => {
    cora = coordinator("cora")
    _ = plan_a_short_day(cora)
    tab = cora.open_tab("/")
    tab.click(lunch_merge)
    expect tab.texts(css(".shortage h3")) == ["Cedars"] and not tab.is_visible("No longer works")
    expect tab.texts(css(".planned-merge :is(h3, p)"))
      == ["12–12:45 pm", "Move Acorns into Birches"]
    expect drawn_spans(tab, "[aria-label=Acorns] .moved-out") == ["12–12:45 pm"]
    expect drawn_spans(tab, "[aria-label=Birches] .hosting") == ["12–12:45 pm"]
    expect drawn_spans(tab, ".shift .merged") == ["12–12:45 pm"]
    expect tab.texts(css("[aria-label=Birches] .crowd b")) == ["5", "8", "10", "7"]
    expect tab.is_visible(
      "Maya in Acorns, 8 am–4 pm, break 12–12:45 pm, merged into Birches 12–12:45 pm"
    )

    tab.click("Undo: {lunch_merge}")
    expect tab.texts(css(".shortage h3")) == ["Cedars", "Acorns"]
      and tab.count(css(".moved-out")) == 0
  })
}

test "a suggestion that another coordinator has just spoiled is refused" with test_tabs {
  play(() => {
    cora = coordinator("cora")
    (_, birches, _) = plan_a_short_day(cora)
    tab = coordinator("carl").open_tab("/")
    tab.set_network(:late_request(2s))
    tab.click(lunch_merge)
    (children, harm) =
      each((Children { twos: 8 }, "overfull"), (Children { infants: 6 }, "short of adults"))
    set_counts(cora, birches, [row(800, 1600, children)])
    wait(5s)
    expect tab.is_visible("As the plan stands now, that would leave Birches {harm}.")
    expect day_of(cora).merges.is_empty()
  })
}

test "a merge that a later change spoils is flagged" with test_tabs {
  play(() => {
    (cora, room) = (coordinator("cora"), Room { name: "Birches", capacity: 10 })
    (acorns, birches, _) = plan_a_short_day(cora)
    cora.send(Server.merging.add(monday, at_lunch(birches, [acorns])))
    _ = director().send(Server.rooms.update(birches, Edit.of(room, Room { ..room, capacity: 9 })))
    tab = educator("ed").open_tab("/")
    expect tab.is_visible("No longer works") and tab.count(css(".problems button")) == 0
    expect tab.is_visible("Birches has 1 child more than it holds, 12:15–12:45 pm.")
  })
}

test "when two rooms race for the last places in a third, just one gets them" (lags: [Lag; 2]) {
  set_time_limit(5m)
  play(() => {
    (planners, hall) = ([coordinator("ann"), coordinator("bo")], add_room("Hall", 6))
    guests = [add_room("Acorns", 6), add_room("Birches", 6)]
    for guest in guests {
      set_counts(planners[0], guest, [row(1200, 1245, Children { preschool: 4 })])
    }

    add_shift(planners[0], working(hire("Maya"), hall, span(800, 1600)))
    simulate(only: [], () => {
      replies = tasks.map_index(2, i => {
        wait(1ms * lags[i])
        planners[i].post_call(Server.merging.add(monday, at_lunch(hall, [guests[i]])))
      })

      expect replies.count(reply => reply.status() == 200) == 1
      expect replies.count(reply => reply.contains("would leave Hall overfull")) == 1
    })
  })
}

fn refusal_of(planner: TestClient, merge: Merge) -> Text {
  planner.send(Server.merging.add(monday, merge)) catch e { return e.message }
  ""
}

test "the server refuses a merge that the page would never offer" {
  play(() => {
    (cora, ed) = (coordinator("cora"), educator("ed"))
    (acorns, birches, cedars) = plan_a_short_day(cora)
    for guests in [List<RoomId>(), [birches], [acorns, acorns]] {
      expect refusal_of(cora, at_lunch(birches, guests))
        == "A merge needs two or more different rooms."
    }

    expect refusal_of(cora, at_lunch(birches, [RoomId(99)])) == "That room has been deleted."
    expect refusal_of(ed, at_lunch(birches, [acorns])) == "Only a coordinator can do that."

    for _ in 0..2 {
      cora.send(Server.merging.add(monday, at_lunch(birches, [acorns])))
    }

    expect day_of(cora).merges.size == 1
    for merge in [
      at_lunch(cedars, [acorns]),
      at_lunch(acorns, [cedars]),
      at_lunch(cedars, [birches]),
    ] {
      expect refusal_of(cora, merge) == "One of those rooms is already merged at that time."
    }

    expect ed.send(Server.merging.remove(monday, at_lunch(birches, [acorns]))) fails e
      and e.kind is :forbidden
  })
}

test "a merge can run until 11:59 pm, but not until midnight" {
  play(() => {
    (cora, host, guest) = (coordinator("cora"), add_room("Acorns", 6), add_room("Birches", 6))
    expect refusal_of(cora, Merge { host, guests: [guest], span: span(2320, 2400) })
      == "A merge has to end by 11:59 pm."
    cora.send(Server.merging.add(monday, Merge { host, guests: [guest], span: span(2320, 2359) }))
    expect day_of(cora).merges.map(it => it.shown.merge.span) == [span(2320, 2359)]
  })
}
