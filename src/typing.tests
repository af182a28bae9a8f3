// What's typed in a dialog is kept until it's saved or canceled.
import test_tabs { BrowserTab, css }
import server/scenarios { wait }
import ./account { director }
import ./head_counts { add_room }
import ./main { play }

with scenarios

fn click_beside_dialog(tab: BrowserTab) {
  tab.point_at(css("dialog"), -30.0, -30.0)
  tab.pointer_down()
  tab.pointer_up()
}

test "a stray click beside the head counts doesn't lose them" with test_tabs {
  play(() => {
    _ = add_room("Acorns", 12)
    tab = director().open_tab("/")
    for target in ["Children in Acorns", "Add a period", "Add a period"] { tab.click(target) }
    tab.type("Twos in period 1", "5")
    tab.type("Infants in period 2", "3")
    click_beside_dialog(tab)
    wait(1s)
    for target in ["Children in Acorns", "Save"] { tab.click(target) }
    expect tab.texts(css(".crowd b")) == ["5", "3"]
  })
}
