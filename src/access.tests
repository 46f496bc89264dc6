import server/access_test { Customer }
import server/scenarios { anonymous }
import server/two_worlds
import ./main { play }
import ./people { head, housekeeper, invited, laundry }
import ./writing_off { haggle }

// Everyone works on the same log, so this doesn't keep users apart. It finds each export by itself,
// and fails if a role can use one that isn't meant for it, or if someone who has left still can.
test "each role is kept to its own routes" with scenarios {
  set_time_limit(5m)
  access_test.run(play, set_up_users, [:shared("/*")])
}

// This plays a scene twice, changing only a secret, and fails if any route then sends an outsider
// something different.
test "only the head housekeeper can tell what someone's email address is" with scenarios {
  set_time_limit(5m)
  two_worlds.run(play, worlds => {
    (hana, lee) = (head(), laundry())
    _ = worlds.secretly_either(
      owner: hana,
      outsiders: [housekeeper("bo"), copy lee, anonymous()],
      () => hana.post_call(Server.people.invite("Ann", "ann@example.com", :housekeeper)),
      () => hana.post_call(Server.people.invite("Ann", "amy@example.com", :housekeeper)),
    )

    haggle(hana, lee)
  })
}

const not_for_housekeepers = "/_calls/writing_off/*"
const not_for_laundry = "/_calls/counting/* /_calls/amending/* /_calls/notes/write"

fn set_up_users(name: Str) -> Customer {
  (ann, signed_out, hana) = (housekeeper(name), housekeeper("old-{name}"), head())
  expect signed_out.post("/_calls/sign_out", "").status() == 204
  (lee, _) = invited("laundry-{name}", :laundry)
  (leaver, leaver_id) = invited("left-{name}", :head)
  Customer {
    people: [copy ann, copy lee],
    staff: [copy hana],
    staff_only: ["/_calls/people/*", "/_calls/agreement/change"],
    refused: [
      (signed_out, "/_calls/account/me"),
      (ann, not_for_housekeepers),
      (lee, not_for_laundry),
    ],
    leavers: [(leaver, hana.new_call(Server.people.set_disabled(leaver_id, true)))],
  }
}
