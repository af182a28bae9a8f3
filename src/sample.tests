import test_tabs { css }
import server/scenarios
import ./helpers/accounts { coordinator, director }
import ./helpers/entering { hire }
import ./helpers/reading { day_of }
import ./main { monday, play }

with scenarios

test "a director loads the sample, whose first day has four shortages" with test_tabs {
  play(() => {
    tab = director().open_tab("/")
    tab.click("Load a sample center")
    expect tab.texts(css(".shortage header small"))
      == ["12:30–1 pm · 30 min", "2–2:45 pm · 45 min", "3–3:30 pm · 30 min", "5–5:30 pm · 30 min"]
    expect day_of(director(), date: monday.with_day(2)).shortages.is_empty()
  })
}

test "only a director can load the sample, and not over a center's own data" with test_tabs {
  play(() => {
    cora = coordinator("cora")
    expect not cora.open_tab("/").is_visible("Load a sample center")
    expect cora.send(Server.sample.load(monday)) fails e and e.kind is :forbidden
    _ = hire("Maya")
    expect director().send(Server.sample.load(monday)) fails e
      and e.message.contains("no rooms or staff")
  })
}
