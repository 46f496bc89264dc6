import server/scenarios { TestClient }
import ./counting { receive, send, tally }
import ./figures
import ./main { play_with }
import ./people { head, id_of, invited_at }
import ./writing_off { oldest_shortage, says }

const lenas_address = "lena@laundry.example"

fn play_with_lena(scene: fn()) { play_with(["LAUNDRY_EMAILS={lenas_address}"], scene) }

// Bag 1 took 10 sheets 20 days ago, and 4 came back. Returns the head housekeeper and Lena.
fn six_missing() -> (TestClient, TestClient) {
  hana = head()
  _ = send(hana, tally(20, sheets: 10))
  _ = receive(hana, tally(1, sheets: 4))
  (hana, invited_at(lenas_address, "Lena", :laundry).0)
}

fn missing(person: TestClient) -> Int { person.send(Server.figures.overview()).kinds[0].missing }

test "the head housekeeper's second address doesn't speak for the laundry" with scenarios {
  play_with_lena(() => {
    (hana, _) = six_missing()
    hana.send(Server.people.set_disabled(id_of(hana, lenas_address), true))
    (mine, _) = invited_at("mine@example.com", "Lena", :laundry)
    says(hana, 4)
    declining = Server.writing_off.decline(oldest_shortage(mine), "No")
    for quantity in [4, 3] { expect says(mine, quantity) fails e and e.kind is :forbidden }
    expect mine.send(declining) fails e and e.kind is :forbidden
    expect missing(mine) == 6 and oldest_shortage(hana).value.proposal_id is not none
  })
}
