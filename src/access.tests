import calls { Edit, Seen }
import server/access_test { Customer }
import server/scenarios { TestClient, anonymous }
import server/two_worlds
import ./account
import ./notes
import ./people
import ./statements
import ./story
import ./writing_off { Position }
import ./helpers/cast { head, housekeeper, invited, laundry, play, unlisted_contact }
import ./helpers/readings { oldest_shortage }
import ./helpers/steps { days_ago, haggle, receive, send, tally, try_counting }

// Everyone works on the same log, so this doesn't keep users apart. It finds each export by itself,
// and fails if a role can use one that isn't meant for it, or if someone who has left still can.
test "each role is kept to its own routes" with scenarios {
  set_time_limit(5m)
  access_test.run(play, set_up_users, [:shared("/*")])
}

test "someone who leaves loses their own records, and everyone else keeps them" with scenarios {
  play(() => {
    ((hana, lena), (dee, dee_id)) = ((head(), laundry()), with_records("Dee"))
    retrying = dee.with_header("idempotency-key", "note")
    calls_of_theirs = [
      dee.new_call(Server.story.of_entry(1)),
      dee.new_call(Server.notes.of_entry(1)),
      dee.new_request("GET", "/linen-log.csv", ""),
      retrying.new_call(Server.notes.write(1, Edit.of("A note by Dee", "Torn"))),
    ]
    for call in calls_of_theirs { expect call.send().status() == 200 }

    _ = hana.send(Server.people.set_disabled(dee_id, true))
    for call in calls_of_theirs { expect call.send().status() == 401 }
    expect anonymous().send(Server.account.sign_in("dee@example.com", "a-password")) fails _

    expect lena.send(Server.story.of_entry(1)).counted.name == "Dee"
    expect hana.send(Server.notes.of_entry(1)) == "Torn"
    expect oldest_shortage(lena).value.proposal_id is none
  })
}

// This plays a scene twice, changing only a secret, and fails if any route then sends an outsider
// something different. The one exception is an address that has agreed for the laundry.
test "only the head housekeeper can tell what someone's email address is" with scenarios {
  set_time_limit(5m)
  two_worlds.run(play, worlds => {
    (hana, lena, bo) = (head(), laundry(), housekeeper("bo"))
    _ = worlds.secretly_either(
      owner: hana,
      outsiders: [copy bo, copy lena, anonymous()],
      () => hana.post_call(Server.people.invite("Ann", "ann@example.com", :housekeeper)),
      () => hana.post_call(Server.people.invite("Ann", "amy@example.com", :housekeeper)),
    )

    haggle(hana, lena)
    for outsider in [bo, lena, anonymous()] { try_counting(outsider, 1) }
  })
}

const not_for_visitors = "/_calls/* /linen-log.csv except /_calls/account/sign_in /_calls/reset/* /_calls/session /_calls/sign_out"
const not_for_housekeepers = "/_calls/writing_off/*"
const not_for_laundry = "/_calls/counting/* /_calls/amending/* /_calls/notes/write"

fn set_up_users(name: Str) -> Customer {
  (ann, signed_out, hana) = (housekeeper(name), housekeeper("old-{name}"), head())
  expect signed_out.post("/_calls/sign_out", "").status() == 204
  (contact, _) = invited("laundry-{name}", :laundry)
  unlisted = unlisted_contact("unlisted-{name}")

  // `leavers` tests that no more mail is sent, but skips shared routes, which here is all of them.
  // So someone else has already gone, and has to be refused everywhere.
  (leaver, leaver_id) = with_records("left-{name}")
  (gone, gone_id) = with_records("gone-{name}")
  _ = hana.send(Server.people.set_disabled(gone_id, true))
  _ = ann.send(Server.statements.of_month(days_ago(20).year_month()))
  Customer {
    people: [copy ann, copy contact],
    staff: [copy hana],
    staff_only: ["/_calls/people/*", "/_calls/agreement/change"],
    refused: [
      (signed_out, "/_calls/account/me"),
      (ann, not_for_housekeepers),
      (contact, not_for_laundry),
      (unlisted, "{not_for_laundry} {not_for_housekeepers}"),
      (gone, not_for_visitors),
    ],
    leavers: [(leaver, hana.new_call(Server.people.set_disabled(leaver_id, true)))],
  }
}

// A head housekeeper who has counted a bag and a delivery, written a note and proposed a write-off.
fn with_records(name: Str) -> (TestClient, Text) {
  (person, id) = invited(name, :head)
  bag = send(person, tally(20, sheets: 5))
  _ = person.send(Server.notes.write(bag, Edit.of("", "A note by {name}")))
  _ = receive(person, tally(1, towels: 1))
  shortage = Position { bag_id: bag, kind: :sheets, most: 5, proposal_id: none }
  _ = person.send(Server.writing_off.agree(Seen.of(shortage), 2))
  (person, id)
}
