// Scenes run the real main on a simulated network, disk and clock.
import server/scenarios
import ./account { address_of }
import ./people { head, housekeeper, laundry }  // so that stet eval has them

// Whoever a scene makes a contact at one of these mailboxes speaks for the laundry.
const contacts: [Str] = ["lee", "max", "dee", "laundry-avocet", "laundry-bittern"]

// Starts the server and runs a scene.
pub fn play(scene: fn()) {
  play_with(["LAUNDRY_EMAILS={contacts.map(address_of).join(",")}"], scene)
}

pub fn play_with(more_settings: [Str], scene: fn()) {
  scenarios.run(main, settings: usual_settings() + more_settings, scene)
}

// Put any settings that the server always needs here, as in "LIMIT=5".
pub fn usual_settings() -> List<Text> {
  [
    "ADMIN_EMAIL=hana@example.com",
    "ADMIN_PASSWORD=a-password",
    "SMTP={scenarios.mail_relay_address("smtp")}",
    "MAIL_FROM=app@example.com",
    "SITE_URL=https://app.example",
  ]
}
