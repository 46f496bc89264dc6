import test_tabs { open_tab }
import server/scenarios
import ./reset
import ./helpers/cast { head, housekeeper, laundry, mailed_code, play, sign_in_by_form }

test "signing in takes the right password, which its owner can change" with scenarios, test_tabs {
  play(() => {
    (_, tab) = (housekeeper("ann"), open_tab("/"))
    sign_in_by_form(tab, "ann", "a-wrong-one")
    expect tab.is_visible("Those details don't match an account.")
    sign_in_by_form(tab, "ann", "a-password")
    tab.visit("/account")
    tab.type("Current password", "a-password")
    tab.type("New password", "another-password")
    tab.click("Change password")
    expect tab.is_visible("Your password has been changed.")
  })
}

// These changes aren't made in the role of whoever is signed in, which mustn't count as losing it.
test "anyone can reset a password or sign in on a browser that's already signed in" with scenarios {
  play(() => {
    (hana, lena) = (head(), laundry())
    scenarios.wait(11m)  // An address is sent at most one link in ten minutes.
    (browser, name, since) =
      ([hana, lena][each(0, 1)], each("hana", "lena"), scenarios.checkpoint())
    browser.send(Server.reset.send_link("{name}@example.com"))
    if each(true, false) {
      browser.send(Server.reset.set_password(mailed_code(name, since), "a-password"))
    }

    browser.send(Server.account.sign_in("{name}@example.com", "a-password"))
  })
}
