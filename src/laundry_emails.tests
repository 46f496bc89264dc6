import server/scenarios { TestClient, run_command }
import ./counting { receive, send, tally }
import ./figures
import ./main { play_with }
import ./people { head, id_of, invited_at }
import ./writing_off { oldest_shortage, says }

const lenas_address = "lena@laundry.example"

fn play_with_lena(scene: fn()) { play_with(["LAUNDRY_EMAILS={lenas_address}"], scene) }

// Bag 1 took 10 sheets 20 days ago, and 4 came back. Returns the head housekeeper and Lena.
fn six_missing() -> (TestClient, TestClient) {
  hana = head()
  _ = send(hana, tally(20, sheets: 10))
  _ = receive(hana, tally(1, sheets: 4))
  (hana, invited_at(lenas_address, "Lena", :laundry).0)
}

fn missing(person: TestClient) -> Int { person.send(Server.figures.overview()).kinds[0].missing }

// ## The setting

test "the server doesn't start if an entry isn't an address" with scenarios {
  entry =
    each("omar", "omar@", "Omar <omar@laundry.example>", "a@laundry.example;b@laundry.example")
  settings: [Str] = ["LAUNDRY_EMAILS={lenas_address},{entry}"]
  scenarios.run(main.main, autostart: false, settings: settings, () => {
    ended = run_command("")
    expect ended.exit_code == 2
    expect ended.stderr.contains("LAUNDRY_EMAILS: \"{entry}\" isn't an email address")
  })
}

test "two addresses are the same only if they differ in nothing but capitals" {
  expect is_same_address("kim@wash.example", "Kim@WASH.example")
  expect is_same_address("zoë@wäsche.example", "ZOË@WÄSCHE.example")
  for other in [
    "\u{212A}im@wash.example",  // the Kelvin sign
    "kim@wa\u{17F}h.example",   // a long s
    "k\u{131}m@wash.example",   // an i with no dot
    "k\u{130}m@wash.example",   // an I with one
    "kim+1@wash.example",
    "akim@wash.example",
    "kim@wash.example.com",
  ] {
    expect not is_same_address("kim@wash.example", other)
  }
}

// ## Who speaks for the laundry

test "the head housekeeper's second address doesn't speak for the laundry" with scenarios {
  play_with_lena(() => {
    (hana, _) = six_missing()
    hana.send(Server.people.set_disabled(id_of(hana, lenas_address), true))
    (mine, _) = invited_at("mine@example.com", "Lena", :laundry)
    says(hana, 4)
    declining = Server.writing_off.decline(oldest_shortage(mine), "No")
    for quantity in [4, 3] { expect says(mine, quantity) fails e and e.kind is :forbidden }
    expect mine.send(declining) fails e and e.kind is :forbidden
    expect missing(mine) == 6 and oldest_shortage(hana).value.proposal_id is not none
  })
}
