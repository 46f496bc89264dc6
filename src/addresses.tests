import test_tabs { BrowserTab, css, open_tab }
import server/saved_state
import server/scenarios { Checkpoint, anonymous, as_user, checkpoint, start, wait }
import ../share/roles { Role }
import ./account
import ./main
import ./people
import ./reset
import ./shortages
import ./state { database }
import ./helpers/cast {
  head, id_of, latest_news, mailed_code, play, play_with, sign_in_by_form, signed_in,
  usual_settings,
}
import ./helpers/samples { missing_sheets }
import ./helpers/steps { consent_for_bag, send, tally }

with scenarios

const hanas: [Str] = ["hana@gästehaus.example", "hana@xn--gstehaus-0za.example"]

// Only a real browser rewrites what's typed, and measuring something moves a test to one.
fn real_tab(browser: Str) -> BrowserTab {
  tab = open_tab("/", browser: browser)
  _ = tab.bounding_box("Email")
  tab
}

fn recipients(since: Checkpoint) -> List<Text> {
  wait(5s)
  since.outgoing_calls("MAIL").map(mail => Text(mail.text.words().list()[1]))
}

test "the first head housekeeper signs in and resets by either spelling" with test_tabs {
  set_time_limit(3m)
  (saved, typed) = (each(hanas), each(hanas))
  play_with(["ADMIN_EMAIL={saved}"], () => {
    for setting in hanas { start(["ADMIN_EMAIL={setting}"]) }
    (tab, since) = (real_tab("office"), checkpoint())
    sign_in_by_form(tab, "hana@gastehaus.example", "a-password")
    expect tab.is_visible("Those details don't match an account.")
    tab.click("Forgot your password?")
    for address in ["hana@gastehaus.example", typed] {
      tab.type("Email", address)
      tab.click("Send a link")
      wait(1s)
    }

    expect recipients(since) == [hanas[1]]
    tab.visit("/people")
    sign_in_by_form(tab, typed, "a-password")
    expect tab.count(css("tbody tr")) == 1 and tab.has_text(css("tbody"), saved)
  })
}

const accented = "LAUNDRY_EMAILS=lena@wäscherei.example,max@weiß.example,josé@laundry.example"

fn invite_by_form(office: BrowserTab, address: Str) {
  office.click("Invite someone")
  office.type("Their name", "Contact")
  office.type("Their email", address)
  office.type("Their role", "Laundry contact")
  office.click("Invite")
}

test "a contact with an accent is invited, mailed, listed and can agree" with test_tabs {
  set_time_limit(3m)
  (address, mailbox) = each(
    ("lena@wäscherei.example", "lena@xn--wscherei-0za.example"),
    ("max@weiß.example", "max@xn--wei-7ka.example"),
    ("josé@laundry.example", "josé@laundry.example"),
  )
  play_with([accented], () => {
    (hana, since) = (head(), checkpoint())
    office = hana.open_tab("/people")
    invite_by_form(office, address)
    expect recipients(since) == [mailbox]
    expect office.has_text(css("tbody"), address) and not office.is_visible("Not listed")
    anonymous().send(Server.reset.set_password(mailed_code(mailbox, since), "a-password"))

    tab = real_tab("laundry")
    sign_in_by_form(tab, address, "a-password")
    expect tab.is_visible("Account menu")
    _ = send(hana, tally(20, sheets: 5))
    consent_for_bag(hana, 5)
    expect latest_news(since, mailbox).contains("proposes to write off 5 sheets")
    consent_for_bag(signed_in(address), 5)
    expect hana.send(Server.shortages.written_off()).size == 1
  })
}

test "the other spelling makes no second account, and a look-alike isn't listed" with test_tabs {
  set_time_limit(2m)
  play_with([accented], () => {
    hana = head()
    office = hana.open_tab("/people")
    others: List<Text> = ["lena@wascherei.example", "max@weiss.example", "jose@laundry.example"]
    for address in [
      "lena@wäscherei.example",
      "lena@xn--wscherei-0za.example",
      others[0],
      others[1],
      others[2],
      "lena",
    ] {
      invite_by_form(office, address)
      wait(1s)
    }

    expect office.count(css(".field-error")) == 1
    everyone = hana.send(Server.people.list())
    expect everyone.size == 5
    expect everyone.filter(it => it.is_unlisted_contact).map(it => it.email) == others
  })
}

// Each address, and the mailbox that it names. The xn-- spellings are from Python's punycode.
const spellings: [(Str, Str)] = [
  ("kim@wäsche.example", "kim@xn--wsche-gra.example"),
  ("KIM@WÄSCHE.example", "kim@xn--wsche-gra.example"),
  ("kim@xn--wsche-gra.example", "kim@xn--wsche-gra.example"),
  ("Kim@XN--WSCHE-GRA.example", "kim@xn--wsche-gra.example"),
  ("kim@wasche.example", "kim@wasche.example"),
  ("kím@wäsche.example", "kím@xn--wsche-gra.example"),
  ("KÍM@xn--wsche-gra.example", "kím@xn--wsche-gra.example"),
  ("kim@weiß.wäsche.example", "kim@xn--wei-7ka.xn--wsche-gra.example"),
  ("kim@xn--wei-7ka.wäsche.example", "kim@xn--wei-7ka.xn--wsche-gra.example"),
  ("kim@WEISS.wäsche.example", "kim@weiss.xn--wsche-gra.example"),
]

test "the list, signing in, resets and invitations all go by the mailbox" {
  set_time_limit(5m)
  ((saved, mailbox), (other, others_mailbox)) = (each(spellings), each(spellings))
  is_same = mailbox == others_mailbox
  play_with(["LAUNDRY_EMAILS={other}"], () => {
    (hana, inviting) = (head(), checkpoint())
    hana.send(Server.people.invite("Kim", saved, :laundry))
    [sent_to] = recipients(inviting) else panic("an invitation is one mail")
    expect spellings.any(
      it => it.1 == mailbox and (sent_to == it.0 or unicode.lower(sent_to) == it.1)
    )
    anonymous().send(Server.reset.set_password(mailed_code(sent_to, inviting), "a-password"))
    expect hana.send(Server.people.list())[1].is_unlisted_contact == not is_same
    expect (anonymous().post_call(Server.account.sign_in(other, "a-password")).status() == 200)
      == is_same

    resetting = checkpoint()
    anonymous().send(Server.reset.send_link(other))
    expect recipients(resetting) == if is_same { [sent_to] } else { [] }
    _ = hana.post_call(Server.people.invite("Kim", other, :laundry))
    expect hana.send(Server.people.list()).size == if is_same { 2 } else { 3 }
  })
}

test "two addresses are the same only if they differ in capitals or a domain's spelling" {
  expect is_same_address("kim@wash.example", "Kim@WASH.example")
  expect is_same_address("zoë@wäsche.example", "ZOË@WÄSCHE.example")
  expect is_same_address("max@WEIẞ.example", "max@xn--wei-7ka.example")
  expect not is_same_address("kim@küche.example", "kim@\u{212A}üche.example")
  for other in [
    "\u{212A}im@wash.example",  // the Kelvin sign
    "kim@wa\u{17F}h.example",   // a long s
    "k\u{131}m@wash.example",   // an i with no dot
    "k\u{130}m@wash.example",   // an I with one
    "kim+1@wash.example",
    "akim@wash.example",
    "kim@wash.example.com",
  ] {
    expect not is_same_address("kim@wash.example", other)
  }
}

// server/members takes these for one name, though they're two domains.
test "an invitation isn't sent to an earlier one whose name is nearly the same" {
  play(() => {
    (hana, since) = (head(), checkpoint())
    hana.send(Server.people.invite("Al", "al@οδος.example", :laundry))
    expect recipients(since).size == 1
    expect hana.send(Server.people.invite("Al", "al@οδοσ.example", :head)) fails e
      and e.field == "email"
    expect recipients(since).size == 1
  })
}

test "spaces round an address are dropped, and what isn't one is refused" {
  play(() => {
    (hana, since) = (head(), checkpoint())
    hana.send(Server.people.invite("Al", " al@example.com ", :laundry))
    anonymous().send(Server.reset.send_link(" hana@example.com "))
    anonymous().send(Server.account.sign_in(" hana@example.com ", "a-password"))
    for text in [
      "",
      "lena",
      "lena@",
      "lena@laundry",
      "a b@x.example",
      "a@x.example,b@x.example",
      "a@{"ä".repeat(50_000)}.example",
    ] {
      for call in [
        Server.people.invite("Al", text, :laundry),
        Server.reset.send_link(text),
        Server.account.sign_in(text, "a-password"),
      ] {
        expect hana.send(call) fails e and e.field == "email"
      }
    }

    // These have an address's shape, but can't be mailed.
    for text in ["a@-x.example", "a@x。y.example", "a%evil.example@x.example"] {
      expect hana.send(Server.people.invite("Al", text, :laundry)) fails e and e.field == "email"
    }

    expect recipients(since).sorted() == ["al@example.com", "hana@example.com"]
  })
}

test "the sender's domain can have an accent, and an accent before the @ is refused" {
  play_with(["MAIL_FROM={hanas[0]}"], () => {
    since = checkpoint()
    consent_for_bag(missing_sheets(5).0, 5)
    wait(5s)
    expect since.outgoing_calls("MAIL").map(mail => mail.header("from").contains(hanas[1]))
      == [true, true]
    start(["MAIL_FROM=büro@example.com"])
    expect head().send(Server.people.invite("Al", "al@example.com", :laundry)) fails e
      and e.message == "This site can't send email yet."
  })
}

// An earlier release added a second account when ADMIN_EMAIL had the other spelling.
fn add_twin() {
  with saved_state.Store = database.open(state.store_options) {
    members.add_admin_from_env("TWIN_EMAIL", "TWIN_PASSWORD", database, Role.head.rank)
  }
}

fn main_with_twin() -> u8 {
  add_twin() catch e { panic("{e}") }
  main.main()
}

// Returns the address of the account that this signs in to.
fn account_reached(address: Str, password: Str) -> Text {
  client =
    as_user("hana").with_login(anonymous().post_call(Server.account.sign_in(address, password)))
  copy client.send(Server.people.list()).filter(it => not it.may_change)[0].email
}

test "if an account was saved in each spelling, both keep their passwords" {
  twins_password = each("a-password", "another-password")
  settings = usual_settings() + ["ADMIN_EMAIL={hanas[0]}"]
  scenarios.run(main_with_twin, settings: settings, () => {
    start(["TWIN_EMAIL={hanas[1]}", "TWIN_PASSWORD={twins_password}"])
    for typed in hanas {
      reached = ["a-password", twins_password].map(password => account_reached(typed, password))
      expect reached
        == if twins_password == "a-password" { [typed, typed] } else { [hanas[0], hanas[1]] }
      expect anonymous().send(Server.account.sign_in(typed, "a-wrong-one")) fails _
    }

    // Once one is disabled, either spelling means the other.
    hana = signed_in(hanas[0])
    _ = hana.send(Server.people.set_disabled(id_of(hana, hanas[1]), true))
    since = checkpoint()
    anonymous().send(Server.reset.send_link(hanas[1]))
    anonymous().send(Server.reset.set_password(mailed_code(hanas[1], since), "a-third-password"))
    expect account_reached(hanas[1], "a-third-password") == hanas[0]
  })
}
