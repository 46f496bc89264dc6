// Starts a scene, which runs the real main on a simulated network, disk and clock, and gives it its
// people.
import test_tabs { BrowserTab }
import server/scenarios {
  Checkpoint, TestClient, anonymous, as_user, becomes_true, checkpoint, last_as_reply, wait,
}
import ../../share/roles { Role }
import ../account
import ../main
import ../people
import ../reset

pub const lenas_address = "lena@example.com"

// The mailboxes in LAUNDRY_EMAILS. Max is a second contact, Dee is given every role in turn, and
// the last two are src/access.tests's.
const listed: [Str] = ["lena", "max", "dee", "laundry-avocet", "laundry-bittern"]

pub fn usual_settings() -> List<Text> {
  [
    "ADMIN_EMAIL=hana@example.com",
    "ADMIN_PASSWORD=a-password",
    "LAUNDRY_EMAILS={listed.map(address_of).join(",")}",
    "SMTP={scenarios.mail_relay_address("smtp")}",
    "MAIL_FROM=app@example.com",
    "SITE_URL=https://app.example",
  ]
}

// Starts the server and runs a scene.
pub fn play(scene: fn()) { play_with([], scene) }

// These settings take the place of the usual ones that have their names.
pub fn play_with(settings: [Str], scene: fn()) {
  scenarios.run(main.main, settings: usual_settings() + settings, scene)
}

// ## People

// Hana is the first head housekeeper, whom the settings add.
pub fn head() -> TestClient { signed_in("hana") }

pub fn housekeeper(name: Str) -> TestClient { invited(name, :housekeeper).0 }

// Lena speaks for the laundry. This fails in a scene whose settings leave her off the list.
pub fn laundry() -> TestClient {
  (lena, _) = invited("Lena", :laundry)
  expect lena.send(Server.account.me()).side == :laundry
  lena
}

// Someone who has the contact's role, but doesn't speak for the laundry.
pub fn unlisted_contact(name: Str = "Una") -> TestClient {
  (contact, _) = invited(name, :laundry)
  expect contact.send(Server.account.me()).side is none
  contact
}

// Returns someone whom the head housekeeper has invited, and their account's id.
pub fn invited(name: Str, role: Role) -> (TestClient, Text) {
  invited_at(name.lower_ascii(), name, role)
}

pub fn invited_at(mailbox: Str, name: Str, role: Role) -> (TestClient, Text) {
  (hana, since) = (head(), checkpoint())
  hana.send(Server.people.invite(name, address_of(mailbox), role))
  anonymous().send(Server.reset.set_password(mailed_code(mailbox, since), "a-password"))
  (signed_in(mailbox), id_of(hana, mailbox))
}

pub fn id_of(staff: TestClient, mailbox: Str) -> Text {
  everyone = staff.send(Server.people.list())
  copy (everyone.first_where(it => it.email == address_of(mailbox)) else panic("not listed")).id
}

pub fn signed_in(mailbox: Str) -> TestClient {
  signing_in = Server.account.sign_in(address_of(mailbox), "a-password")
  as_user(mailbox).with_login(anonymous().post_call(signing_in))
}

pub fn sign_in_by_form(tab: BrowserTab, mailbox: Str, password: Str) {
  tab.type("Email", address_of(mailbox))
  tab.type("Password", password)
  tab.click("Sign in")
}

// ## Their mail

// A mailbox is a whole address, or else a name at example.com.
pub fn address_of(mailbox: Str) -> Text {
  if mailbox.has('@') { Text(mailbox) } else { "{mailbox.lower_ascii()}@example.com" }
}

// Returns the code at the end of the link in the newest mail to them.
pub fn mailed_code(mailbox: Str, since: Checkpoint) -> Text {
  to_them: Text = "MAIL {address_of(mailbox)}"
  expect becomes_true(20s, () => not since.outgoing_calls(to_them).is_empty())
  line = copy last_as_reply(since.outgoing_calls(to_them)).body.lines()[0]
  Text(line.cut('#').1 else line)
}

pub fn latest_news(since: Checkpoint, mailbox: Str) -> Text {
  wait(5s)
  mails = since.outgoing_calls("MAIL {address_of(mailbox)}")
  if mails.is_empty() { "" } else { Text(last_as_reply(mails).body.lines()[0]) }
}
