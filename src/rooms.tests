import test_tabs { css }
import server/scenarios { wait }
import ../share/ratios { Children }
import ../share/spans { time_at }
import ./head_counts { CountRow }
import ./helpers/accounts { coordinator, director }
import ./helpers/entering { load_sample, row, set_counts }
import ./helpers/reading { day_of }
import ./main { monday, play }

with scenarios

test "a director adds a room, and then changes its capacity" with test_tabs {
  play(() => {
    tab = director().open_tab("/center")
    expect tab.is_visible("There are no rooms yet.")
    tab.click("Add a room")
    tab.type("Name", "Acorns")
    tab.type("Most children at once", "0")
    tab.click("Add")
    expect tab.count(css(".field-error")) == 1
    tab.type("Most children at once", "8")
    tab.click("Add")
    expect tab.texts(css("[aria-label=Rooms] td")) == ["Acorns", "8", "Yes", "Edit"]

    tab.click("Edit Acorns")
    tab.type("Most children at once", "10")
    tab.type("Last day, if the room is closing", "2027-06-30")
    tab.click("Save")
    expect tab.texts(css("[aria-label=Rooms] td")) == ["Acorns", "10", "Until Jun 30, 2027", "Edit"]
  })
}

test "a room's name and capacity have limits, and deleting it drops what was typed" with test_tabs {
  play(() => {
    _ = load_sample()
    (tab, too_many) = (director().open_tab("/center"), "Enter a capacity from 1 to 200.")
    tab.click("Add a room")
    for (name, capacity, refusal) in [
      (Text("Oaks"), "201", too_many),
      ("a".repeat(61), "200", "Enter a name of up to 60 characters."),
    ] {
      tab.type("Name", name)
      tab.type("Most children at once", capacity)
      tab.click("Add")
      expect tab.texts(css(".field-error")) == [refusal]
    }

    tab.type("Name", "Oaks")
    for target in ["Add", "Edit Oaks"] { tab.click(target) }
    expect tab.value("Most children at once") == "200"
    tab.type("Most children at once", "201")
    tab.click("Save")
    wait(2s)
    expect tab.is_visible(too_many) and not tab.stored_keys(:unsent).is_empty()
    tab.click("Delete")
    wait(2s)
    expect not tab.has_text(css("body"), "Oaks") and tab.count(css("dialog[open]")) == 0
    expect tab.stored_keys(:unsent).is_empty()
  })
}

test "two rooms can't have the same name, however it's typed" {
  play(() => {
    dee = director()
    _ = dee.send(Server.rooms.add(Room { name: "Acorns", capacity: 8 }))
    expect dee.send(Server.rooms.add(Room { name: " acorns ", capacity: 9 })) fails e
      and e.message == "There's already a room called Acorns."
    _ = dee.send(Server.rooms.add(Room { name: "Noah's Ark", capacity: 8 }))
    expect dee.send(Server.rooms.add(Room { name: "Noah´s Ark", capacity: 8 })) fails e
      and e.message == "There's already a room called Noah's Ark."
  })
}

test "a coordinator sees the rooms, but can't change them" with test_tabs {
  play(() => {
    (room, cora) = (Room { name: "Acorns", capacity: 8 }, coordinator("cora"))
    id = director().send(Server.rooms.add(room))
    tab = cora.open_tab("/center")
    expect tab.is_visible("Acorns") and tab.count(css("main .primary, td button")) == 0
    larger = Room { name: "Oaks", capacity: 30 }
    expect cora.send(Server.rooms.add(larger)) fails e
      and e.message == "Only a director can do that."
    expect cora.send(Server.rooms.update(id, Edit.of(room, larger))) fails e
      and e.kind is :forbidden
  })
}

test "a room can't close or be deleted while children are expected in it" with test_tabs {
  play(() => {
    (dee, room, tuesday) = (director(), Room { name: "Acorns", capacity: 8 }, monday.with_day(2))
    id = dee.send(Server.rooms.add(room))
    rows = [row(800, 900, Children { twos: 1 })]
    set_counts(dee, id, rows, date: tuesday)
    closing = Server.rooms.update(id, Edit.of(room, Room { ..room, last_day: monday }))
    expect dee.send(closing) fails e and e.message.contains("in the plan for March 2, 2027")
    expect dee.send(Server.rooms.delete(id, Seen.of(room))) fails e
      and e.message.contains("last day instead")

    set_counts(dee, id, [], date: tuesday)
    _ = dee.send(closing)
    expect [monday, tuesday].map(date => day_of(dee, date: date).rooms.size) == [1, 0]
    expect set_counts(dee, id, rows, date: tuesday) fails e
      and e.message == "Acorns will have closed by that day."

    tab = dee.open_tab("/center")
    tab.click("Edit Acorns")
    tab.click("Delete")
    expect tab.is_visible("There are no rooms yet.")
  })
}

test "a center has at most 40 rooms, and a day at most 500 head counts" {
  play(() => {
    dee = director()
    ids = List.filled_by(40, i => dee.send(Server.rooms.add(Room {
      name: "Room {i}",
      capacity: 8,
    })))

    expect dee.send(Server.rooms.add(Room { name: "Attic", capacity: 8 })) fails e
      and e.message == "A center can't have more than 40 rooms."

    rows = List.filled_by(500, i => CountRow { id: i, from: time_at(i), to: time_at(i + 1) })
    set_counts(dee, ids[0], rows)
    expect set_counts(dee, ids[1], rows[..1]) fails e
      and e.message == "A day can't have more than 500 head counts."
  })
}

test "a room isn't changed or deleted from a screen that's out of date" {
  play(() => {
    (dee, seen) = (director(), Room { name: "Acorns", capacity: 8 })
    (id, smaller) = (dee.send(Server.rooms.add(seen)), Room { ..seen, capacity: 6 })
    _ = dee.send(Server.rooms.update(id, Edit.of(seen, smaller)))
    expect dee.send(Server.rooms.update(id, Edit.of(seen, Room { ..seen, name: "Oaks" }))) fails e
      and e.code == "changed_elsewhere"
    expect dee.send(Server.rooms.delete(id, Seen.of(seen))) fails e
      and e.code == "changed_elsewhere"
    expect dee.send(Server.rooms.list()) == [ListedRoom { id, room: smaller }]
  })
}
