// Scenes run the real main on a simulated network, disk and clock.
import test_tabs { css }
import server/scenarios
import ./account { address_of }
import ./people { head, housekeeper, laundry }  // so that stet eval has them
import ./writing_off { five_missing }

// Whoever a scene makes a contact at one of these mailboxes speaks for the laundry.
const contacts: [Str] = ["lee", "max", "dee", "laundry-avocet", "laundry-bittern"]

// Starts the server and runs a scene.
pub fn play(scene: fn()) {
  play_with(["LAUNDRY_EMAILS={contacts.map(address_of).join(",")}"], scene)
}

pub fn play_with(more_settings: [Str], scene: fn()) {
  scenarios.run(main, settings: usual_settings() + more_settings, scene)
}

// Put any settings that the server always needs here, as in "LIMIT=5".
pub fn usual_settings() -> List<Text> {
  [
    "ADMIN_EMAIL=hana@example.com",
    "ADMIN_PASSWORD=a-password",
    "SMTP={scenarios.mail_relay_address("smtp")}",
    "MAIL_FROM=app@example.com",
    "SITE_URL=https://app.example",
  ]
}

test "each link in the bar leads to its screen, and no screen has a dead link"
    with scenarios, test_tabs {
  set_time_limit(2m)
  play(() => {
    tab = five_missing().0.open_tab("/account")
    for (label, address) in [
      ("Overview", "/"), ("Log", "/log"), ("Write-offs", "/write-offs"),
      ("Statement", "/statement"),
    ] {
      tab.click(label)
      expect tab.address() == address and tab.texts(css("nav [aria-current]"))[0] == label
    }

    for address in [
      "/", "/send", "/receive", "/log", "/log/1", "/write-offs", "/statement", "/terms", "/people",
    ] {
      tab.visit(address)
      expect tab.count(css("a:not([href])")) == 0
    }
  })
}
