import test_tabs { css }
import server/scenarios
import ./helpers/accounts { coordinator, director }
import ./main { play }

with scenarios

test "a director sets the ratios, but not a stricter one for older children" with test_tabs {
  play(() => {
    tab = director().open_tab("/center")
    expect tab.texts(css(".ratios dd")) == ["1:4", "1:5", "1:6", "1:10", "1:12"]
    tab.click("Change ratios")
    tab.type("Infants", "7")
    tab.click("Save")
    expect tab.has_text(css("dialog"), "An older group can't have fewer children for each adult")
    for (group, ratio) in [
      ("Infants", 2), ("Toddlers", 3), ("Twos", 7), ("Preschool", 8), ("School age", 15),
    ] {
      tab.type(group, "{ratio}")
    }

    tab.click("Save")
    expect tab.texts(css(".ratios dd")) == ["1:2", "1:3", "1:7", "1:8", "1:15"]
  })
}

test "the server refuses ratios from a coordinator, from an old screen, or out of order" {
  play(() => {
    dee = director()
    before = dee.send(Server.policy.ratios())
    change = Server.policy.set_ratios(Edit.of(before, Ratios { ..before, infants: 3 }))
    expect coordinator("cora").send(change) fails e and e.kind is :forbidden
    _ = dee.send(change)
    expect dee.send(Server.policy.set_ratios(Edit.of(before, Ratios { ..before, twos: 8 }))) fails e
      and e.code == "changed_elsewhere"

    rest = `"toddlers":5,"twos":6,"preschool":10,"school_age":12`
    out_of_order = `{"change":{"was":{"infants":3,` + rest + `},"now":{"infants":9,` + rest + "}}}"
    expect dee.post("/_calls/policy/set_ratios", out_of_order).contains("An older group")
    expect dee.send(Server.policy.ratios()).infants == 3
  })
}
