import test_tabs { css }
import server/scenarios
import ./account { coordinator, educator }
import ./main { play }

with scenarios

test "a coordinator lists each adult once, and gives one a last day" with test_tabs {
  play(() => {
    tab = coordinator("cora").open_tab("/staff")
    expect tab.is_visible("Nobody is on the staff list yet.")
    for name in ["Tom Reed", "Maya Lund", "maya  LUND"] {
      tab.type("New name", name)
      tab.click("Add to staff")
    }

    expect tab.has_text(css("main"), "Maya Lund is already on the staff list.")

    tab.click("Edit Tom Reed")
    tab.type("Last day, if they're leaving", "2027-03-31")
    tab.click("Save")
    expect tab.texts(css(".person > :last-child")) == ["Maya Lund", "Tom Reed"]
    expect tab.texts(css("td:nth-child(2)")) == ["Yes", "Until Mar 31, 2027"]
  })
}

test "an educator reads the staff list, but can't change it" with test_tabs {
  play(() => {
    (maya, tom, ed) = (Adult { name: "Maya" }, Adult { name: "Tom" }, educator("ed"))
    id = coordinator("cora").send(Server.adults.add(maya))
    tab = ed.open_tab("/staff")
    expect tab.is_visible("Maya") and tab.count(css("main form, td button")) == 0
    expect ed.send(Server.adults.add(tom)) fails e
      and e.message == "Only a coordinator can do that."
    expect ed.send(Server.adults.update(id, Edit.of(maya, tom))) fails e and e.kind is :forbidden
  })
}
