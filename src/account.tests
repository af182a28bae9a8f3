import test_tabs { css, open_tab }
import server/scenarios { anonymous }
import ./helpers/accounts { educator, sign_in_by_form }
import ./main
import ./main { play }

test "signing in takes the right password, which its owner can change" with scenarios, test_tabs {
  play(() => {
    (_, tab) = (educator("ann"), open_tab("/"))
    sign_in_by_form(tab, "ann", "a-wrong-one")
    expect tab.is_visible("Those details don't match an account.")
    sign_in_by_form(tab, "ann", "a-password")
    tab.visit("/account")
    tab.type("Current password", "a-password")
    tab.type("New password", "another-password")
    tab.click("Change password")
    expect tab.is_visible("Your password has been changed.")
  })
}

test "a server with no settings starts, and says how to add the director"
    with scenarios, test_tabs {
  hint = "Nobody has an account yet."
  scenarios.run(main.main, () => { expect open_tab("/").has_text(css("body"), hint) })
}

test "a visitor is asked to sign in, and can't make an account" with scenarios, test_tabs {
  play(() => {
    tab = open_tab("/center")
    expect tab.texts(css("button")) == ["Sign in"]
    expect not tab.has_text(css("body"), "Nobody has an account yet.")
    expect anonymous().post("/_calls/account/join", "").status() >= 400
  })
}
