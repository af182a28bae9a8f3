import test_tabs { css }
import server/scenarios { wait }
import ../share/spans { span }
import ./helpers/accounts { coordinator, educator }
import ./helpers/entering { add_room, add_shift, hire, working }
import ./helpers/reading { saved_shifts }
import ./main { monday, play }

with scenarios

test "a coordinator lists each adult once, and gives one a last day" with test_tabs {
  play(() => {
    tab = coordinator("cora").open_tab("/staff")
    expect tab.is_visible("Nobody is on the staff list yet.")
    for name in ["Tom Reed", "Maya Lund", "maya  LUND"] {
      tab.type("New name", name)
      tab.click("Add to staff")
    }

    expect tab.has_text(css("main"), "Maya Lund is already on the staff list.")

    tab.click("Edit Tom Reed")
    tab.type("Last day, if they're leaving", "2027-03-31")
    tab.click("Save")
    expect tab.texts(css(".person > :last-child")) == ["Maya Lund", "Tom Reed"]
    expect tab.texts(css("td:nth-child(3)")) == ["Yes", "Until Mar 31, 2027"]
  })
}

test "an educator reads the staff list, but can't change it" with test_tabs {
  play(() => {
    (maya, tom, ed) = (Adult { name: "Maya" }, Adult { name: "Tom" }, educator("ed"))
    id = coordinator("cora").send(Server.adults.add(maya))
    tab = ed.open_tab("/staff")
    expect tab.is_visible("Maya") and tab.count(css("main form, td button")) == 0
    expect ed.send(Server.adults.add(tom)) fails e
      and e.message == "Only a coordinator can do that."
    expect ed.send(Server.adults.update(id, Edit.of(maya, tom))) fails e and e.kind is :forbidden
  })
}

test "an adult's last day takes their later shifts off the plan, but not past ones" with test_tabs {
  play(() => {
    (cora, maya, tom, acorns) =
      (coordinator("cora"), hire("Maya"), hire("Tom"), add_room("Acorns", 8))
    dates = [1, 3, 4].map(day => monday.with_day(day))
    for date in dates {
      for adult in [maya, tom] {
        add_shift(cora, working(adult, acorns, span(800, 1600)), date: date)
      }
    }

    wait(48h)
    tab = cora.open_tab("/staff")
    tab.click("Edit Maya")
    (last_day, shifts_left) = each(("2027-03-03", [2, 2, 1]), ("2027-02-20", [2, 1, 1]))
    tab.type("Last day, if they're leaving", last_day)
    expect tab.has_text(css("dialog"), "Saving takes their shifts after")
    tab.click("Save")
    expect dates.map(date => saved_shifts(cora, date: date).size) == shifts_left
    expect add_shift(cora, working(maya, acorns, span(800, 900)), date: dates[2]) fails e
      and e.message == "Maya will have left by that day."
  })
}

test "only someone with no shifts can be deleted" with test_tabs {
  play(() => {
    (cora, maya, typo) = (coordinator("cora"), hire("Maya"), hire("Typo"))
    add_shift(cora, working(maya, add_room("Acorns", 8), span(800, 1600)))
    expect educator("ed").send(Server.adults.delete(typo, Seen.of(Adult { name: "Typo" }))) fails e
      and e.kind is :forbidden
    tab = cora.open_tab("/staff")
    for name in ["Typo", "Maya"] {
      tab.click("Edit {name}")
      tab.click("Delete")
    }

    expect tab.is_visible("Maya has a shift on March 1, 2027, so give them a last day instead.")
    expect cora.send(Server.adults.list()).map(listed => listed.id) == [maya]
  })
}

test "the staff list adds up each adult's hours for this week alone" with test_tabs {
  play(() => {
    (cora, maya, _, acorns) =
      (coordinator("cora"), hire("Maya"), hire("Tom"), add_room("Acorns", 8))
    shift = working(maya, acorns, span(800, 1600), breaks: [span(1200, 1245)])
    for day in [1, 7, 8] { add_shift(cora, shift, date: monday.with_day(day)) }
    expect cora.open_tab("/staff").texts(css("td:nth-child(2)")) == ["14 h 30 min", ""]
  })
}

test "an adult isn't changed or deleted from a screen that's out of date" {
  play(() => {
    (cora, id, seen) = (coordinator("cora"), hire("Maya"), Adult { name: "Maya" })
    leaving = Adult { ..seen, last_day: monday }
    _ = coordinator("carl").send(Server.adults.update(id, Edit.of(seen, leaving)))
    expect cora.send(Server.adults.update(id, Edit.of(seen, Adult { name: "Maya Lund" }))) fails e
      and e.code == "changed_elsewhere"
    expect cora.send(Server.adults.delete(id, Seen.of(seen))) fails e
      and e.code == "changed_elsewhere"
    expect cora.send(Server.adults.list()) == [ListedAdult { id, adult: leaving }]
  })
}

test "a name that's pasted, or typed on a phone, doesn't list an adult a second time" {
  play(() => {
    _ = hire("Jo O'Neil")
    again = each("Jo\u{a0}O'Neil", "Jo\tO'Neil", "\u{202a}Jo O'Neil\u{202c}", "Jo O’Neil")
    expect hire(again) fails e and e.message.starts_with("Jo O'Neil is already on the staff list.")
  })
}

test "no kind of apostrophe or hyphen lists an adult again, but an accent makes a new name" {
  play(() => {
    (cora, omar) = (coordinator("cora"), Adult { name: "Omar Diaz" })
    (_, _, omar_id) = (hire("Ann O'Brien"), hire("Mary-Jo Lee"), hire(omar.name))
    for (listed, mark, others) in [
      ("Ann O'Brien", "'", "´`\u{2032}\u{201b}\u{2bb}\u{2b9}"),
      ("Mary-Jo Lee", "-", "\u{2212}\u{2043}"),
    ] {
      for other in others.chars {
        again = Adult { name: listed.replace(mark, "{other}") }
        refusal = "{listed} is already on the staff list."
        expect cora.send(Server.adults.add(again)) fails e and e.message.starts_with(refusal)
        expect cora.send(Server.adults.update(omar_id, Edit.of(omar, again))) fails e
          and e.message.starts_with(refusal)
      }
    }

    _ = (hire("Ann ÓBrien"), hire("Ánn O'Brien"))
    expect cora.send(Server.adults.list()).size == 5
  })
}
