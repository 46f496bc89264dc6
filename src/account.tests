import test_tabs { BrowserTab, open_tab }
import server/scenarios { Checkpoint, TestClient, anonymous, as_user, becomes_true, last_as_reply }
import ./main { play }
import ./people { head, housekeeper, laundry }
import ./reset

// A mailbox is a whole address, or else a name at example.com.
pub fn address_of(mailbox: Str) -> Text {
  if mailbox.has('@') { Text(mailbox) } else { "{mailbox.lower_ascii()}@example.com" }
}

// Returns the code at the end of the link in the newest mail to them.
pub fn mailed_code(mailbox: Str, since: Checkpoint) -> Text {
  to_them: Text = "MAIL {address_of(mailbox)}"
  expect becomes_true(20s, () => not since.outgoing_calls(to_them).is_empty())
  line = copy last_as_reply(since.outgoing_calls(to_them)).body.lines()[0]
  Text(line.cut('#').1 else line)
}

pub fn signed_in(mailbox: Str) -> TestClient {
  signing_in = Server.account.sign_in(address_of(mailbox), "a-password")
  as_user(mailbox).with_login(anonymous().post_call(signing_in))
}

pub fn sign_in_by_form(tab: BrowserTab, mailbox: Str, password: Str) {
  tab.type("Email", address_of(mailbox))
  tab.type("Password", password)
  tab.click("Sign in")
}

test "signing in takes the right password, which its owner can change" with scenarios, test_tabs {
  play(() => {
    (_, tab) = (housekeeper("ann"), open_tab("/"))
    sign_in_by_form(tab, "ann", "a-wrong-one")
    expect tab.is_visible("Those details don't match an account.")
    sign_in_by_form(tab, "ann", "a-password")
    tab.visit("/account")
    tab.type("Current password", "a-password")
    tab.type("New password", "another-password")
    tab.click("Change password")
    expect tab.is_visible("Your password has been changed.")
  })
}

// These changes aren't made in the role of whoever is signed in, which mustn't count as losing it.
test "anyone can reset a password or sign in on a browser that's already signed in" with scenarios {
  play(() => {
    (hana, lee) = (head(), laundry())
    scenarios.wait(11m)  // An address is sent at most one link in ten minutes.
    (browser, name, since) = ([hana, lee][each(0, 1)], each("hana", "lee"), scenarios.checkpoint())
    browser.send(Server.reset.send_link("{name}@example.com"))
    if each(true, false) {
      browser.send(Server.reset.set_password(mailed_code(name, since), "a-password"))
    }

    browser.send(Server.account.sign_in("{name}@example.com", "a-password"))
  })
}
