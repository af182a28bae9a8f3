// What's typed in a dialog is kept until it's saved or canceled.
import test_tabs { BrowserTab, css }
import server/scenarios { wait }
import ../share/ratios { Children }
import ../share/spans { span }
import ./helpers/accounts { director, id_of, sign_in_by_form }
import ./helpers/entering { add_room, add_shift, hire, load_sample, row, set_counts, working }
import ./main { play }
import ./people

with scenarios

fn click_beside_dialog(tab: BrowserTab) {
  tab.point_at(css("dialog"), -30.0, -30.0)
  tab.pointer_down()
  tab.pointer_up()
}

test "a stray click beside the head counts doesn't lose them" with test_tabs {
  play(() => {
    _ = add_room("Acorns", 12)
    tab = director().open_tab("/")
    for target in ["Children in Acorns", "Add a period", "Add a period"] { tab.click(target) }
    tab.type("Twos in period 1", "5")
    tab.type("Infants in period 2", "3")
    click_beside_dialog(tab)
    wait(1s)
    for target in ["Children in Acorns", "Save"] { tab.click(target) }
    expect tab.texts(css(".crowd b")) == ["5", "3"]
  })
}

table Form  | screen: Str | opener: Str                 | field: Str         | typed: Str {
  counts    | "/"         | "Children in Acorns"        | "Twos in period 1" | "7"
  new_shift | "/"         | "Add a shift in Acorns"     | "To"               | "17:15"
  shift     | "/"         | "Maya in Acorns, 8 am–4 pm" | "To"               | "17:15"
  new_loan  | "/"         | "Lend an adult"             | "To"               | "17:15"
  ratios    | "/center"   | "Change ratios"             | "Twos"             | "7"
  new_room  | "/center"   | "Add a room"                | "Name"             | "Oaks"
  room      | "/center"   | "Edit Acorns"               | "Name"             | "Oaks"
  adult     | "/staff"    | "Edit Maya"                 | "Full name"        | "Maya Lund"
}

type WayOut = click_beside | escape | reload | cancel

test "however a form is left, what was typed comes back, unless it was canceled" with test_tabs {
  set_time_limit(5m)
  play(() => {
    (dee, acorns) = (director(), add_room("Acorns", 12))
    set_counts(dee, acorns, [row(800, 1600, Children { twos: 3 })])
    add_shift(dee, working(hire("Maya"), acorns, span(800, 1600)))
    (form, way_out) = (each(Form.all), each(WayOut.all))
    tab = dee.open_tab(form.screen)
    tab.click(form.opener)
    at_first = tab.value(form.field)
    tab.type(form.field, form.typed)
    match way_out {
      :click_beside => click_beside_dialog(tab)
      :escape => tab.press("escape")
      :reload => tab.reload()
      :cancel => tab.click("Cancel")
    }

    wait(1s)
    tab.click(form.opener)
    expect tab.value(form.field) == if way_out is :cancel { at_first } else { form.typed }
  })
}

test "a shift that was left half typed doesn't change the cover for a shortage" with test_tabs {
  play(() => {
    (dee, _, birches, _) =
      (director(), add_room("Acorns", 12), add_room("Birches", 12), hire("Flo"))
    set_counts(dee, birches, [row(1200, 1245, Children { twos: 3 })])
    tab = dee.open_tab("/")
    tab.click("Add a shift in Acorns")
    tab.type("To", "17:15")
    tab.press("escape")
    tab.click("Add cover in Birches, 12–12:45 pm")
    tab.type("Adult", "Flo")
    tab.click("Save")
    expect tab.is_visible("Flo in Birches, 12–12:45 pm")
  })
}

test "nothing that was typed is kept once its shift is saved or removed" with test_tabs {
  play(() => {
    _ = (add_room("Acorns", 12), hire("Flo"))
    tab = director().open_tab("/")
    tab.click("Add a shift in Acorns")
    tab.type("Adult", "Flo")
    for target in ["Save", "Flo in Acorns, 8 am–4 pm"] { tab.click(target) }
    tab.type("To", "17:15")
    wait(2s)
    expect not tab.stored_keys(:unsent).is_empty()
    tab.click(each("Save", "Remove shift"))
    wait(2s)
    expect tab.stored_keys(:unsent).is_empty()
  })
}

test "an open dialog is hidden when a session ends, and is as it was after signing in again"
    with test_tabs {
  play(() => {
    (dee, tab) = (director(), load_sample().open_tab("/"))
    tab.click("Add a shift in Maples")
    tab.type("To", "17:15")
    dee.send(Server.people.set_disabled(id_of(dee, "cora"), true))
    wait(15s)
    expect tab.is_visible("Your session has ended.")
    expect not tab.is_visible("Shortages") and not tab.screen().contains("Maples")

    dee.send(Server.people.set_disabled(id_of(dee, "cora"), false))
    sign_in_by_form(tab, "cora", "a-password")
    expect tab.is_visible("Shortages") and tab.value("To") == "17:15"
    expect tab.texts(css("dialog[open] h2")) == ["New shift"]
  })
}
