import calls { ExportCall }
import server/scenarios { TestClient }
import ../share/roles { Role }
import ./counting
import ./people
import ./shortages
import ./helpers/cast { housekeeper, id_of, invited, play }
import ./helpers/fakes { lena_id, tx_by }
import ./helpers/readings { figures_of, oldest_shortage }
import ./helpers/samples { missing_sheets }
import ./helpers/steps { cancel, consent_for_bag, receive, recount, send, tally }

with scenarios

// The call that `consent_for_bag` makes, for sending later or twice.
fn agreeing(person: TestClient, quantity: Int) -> ExportCall<Bool> {
  Server.writing_off.agree(oldest_shortage(person), quantity)
}

test "nothing is written off until both sides name the same quantity" {
  play(() => {
    (hana, lena) = missing_sheets(5)
    consent_for_bag(hana, 5)
    consent_for_bag(invited("Deputy", :head).0, 5)
    consent_for_bag(lena, 2)
    consent_for_bag(hana, 3)
    consent_for_bag(lena, 5)  // Hana no longer stands by that.
    consent_for_bag(lena, 3)  // Nor by this, which Lena has answered.
    expect figures_of(hana, :sheets).owed == 5
    consent_for_bag(hana, 3)
    expect figures_of(hana, :sheets).owed == 2
    expect consent_for_bag(lena, 3) fails e and e.message == "That bag is only owed 2 sheets."
  })
}

test "returns pass over what's written off, and pieces that turn up after all are extra" {
  play(() => {
    (hana, lena) = missing_sheets(5)
    consent_for_bag(lena, 3)
    consent_for_bag(hana, 3)
    newer = send(hana, tally(2, sheets: 10))
    _ = receive(hana, tally(0, sheets: 6))
    expect oldest_shortage(hana).value
      == Position { bag_id: newer, kind: :sheets, most: 6, proposal_id: none }
    _ = receive(hana, tally(0, sheets: 9))
    expect figures_of(hana, :sheets).extra == 3
  })
}

test "a housekeeper has no say, and each side only withdraws its own or declines the other's" {
  play(() => {
    ((hana, lena), ann) = (missing_sheets(5), housekeeper("Ann"))
    consent_for_bag(lena, 3)
    seen = oldest_shortage(ann)
    (declining, withdrawing) =
      (Server.writing_off.decline(seen, "No"), Server.writing_off.withdraw(seen))
    expect consent_for_bag(ann, 3) fails e and e.kind is :forbidden
    for person in [copy ann, copy lena] {
      expect person.send(declining) fails e and e.kind is :forbidden
    }

    for person in [copy ann, copy hana] {
      expect person.send(withdrawing) fails e and e.kind is :forbidden
    }
  })
}

test "someone who changes sides can't agree to their own proposal" {
  play(() => {
    (hana, lena) = missing_sheets(5)
    consent_for_bag(lena, 5)
    _ = hana.send(Server.people.set_role(id_of(hana, "lena"), :head))
    consent_for_bag(lena, 5)
    expect figures_of(hana, :sheets).owed == 5
  })
}

test "a write-off stands if an earlier delivery is only entered afterward" {
  play(() => {
    (hana, lena) = missing_sheets(5)
    for person in [copy hana, lena] { consent_for_bag(person, 3) }
    _ = receive(hana, tally(15, sheets: 5))
    expect figures_of(hana, :sheets).owed == 0 and figures_of(hana, :sheets).extra == 3
  })
}

test "a proposal stands while its bag is owed that many, and its author keeps their role" {
  play(() => {
    (hana, lena) = missing_sheets(5)
    consent_for_bag(lena, 3)
    _ = receive(hana, tally(0, sheets: 2))
    _ = hana.send(Server.people.set_disabled(invited("Max", :laundry).1, true))
    consent_for_bag(hana, 3)
    expect figures_of(hana, :sheets).owed == 0
  })
}

type Meanwhile = withdrawn | declined | changed | came_back | recounted | demoted | disabled

test "a proposal that no longer stands can't be agreed to" {
  play(() => {
    (hana, lena) = missing_sheets(5)
    consent_for_bag(lena, 4)
    (stale, lena_id) = (agreeing(hana, 4), id_of(hana, "lena"))
    match each(Meanwhile.all) {
      :withdrawn => lena.send(Server.writing_off.withdraw(oldest_shortage(lena)))
      :declined => hana.send(Server.writing_off.decline(oldest_shortage(hana), "Look again"))
      :changed => consent_for_bag(lena, 1)
      :came_back => _ = receive(hana, tally(0, sheets: 2))
      :recounted => recount(hana, 1, tally(20, sheets: 3))
      :demoted => _ = hana.send(Server.people.set_role(lena_id, :housekeeper))
      :disabled => _ = hana.send(Server.people.set_disabled(lena_id, true))
    }

    expect hana.send(stale) fails e and e.code == "changed_elsewhere"
    offer = copy hana.send(Server.shortages.list())[0].offer
    expect offer?.quantity != 4 or offer?.refusal is not none
  })
}

test "a bag with a write-off can't be canceled, or corrected to fewer pieces than that" {
  play(() => {
    (hana, lena) = missing_sheets(5)
    consent_for_bag(hana, 3)
    consent_for_bag(lena, 3)
    refusal = "Both sides have agreed to write off 3 sheets from Bag 1, so it has to keep at least that many."
    expect cancel(hana, 1) fails e and e.message == refusal
    expect recount(hana, 1, tally(20, sheets: 2)) fails e and e.message == refusal
    recount(hana, 1, tally(20, sheets: 3))
    expect figures_of(hana, :sheets).owed == 0
  })
}

test "a write-off is made once, even if the server crashes or its disk fails" {
  set_time_limit(2m)
  play(() => {
    (hana, lena) = missing_sheets(5)
    consent_for_bag(hana, 2)
    (same_call, call) = (lena.with_header("idempotency-key", "agreeing"), agreeing(lena, 2))
    _ = simulate(() => same_call.post_call(call))
    expect same_call.send(call)
    expect figures_of(hana, :sheets).owed == 3 and oldest_shortage(hana).value.proposal_id is none
  })
}

// A change of role drops a person's proposals, so no scene gets this far.
test "one account can't agree for both sides, even if its proposal outlives its role" {
  (user, now) = (backend.fake_user(lena_id()), Clock.now())
  var db = state.with_lena_listed(), as_head = tx_by(user.id, now, Role.head.rank)
  var as_laundry = tx_by(user.id, now, Role.laundry.rank)
  bag = counting.record(user, edit db, edit as_head, :bag, tally(20, sheets: 5))
  bag_id = each(some(bag), none)
  unanswered = Position { bag_id, kind: :sheets, most: 5, proposal_id: none }
  expect not agree(user, edit db, edit as_head, Seen.of(unanswered), 5)

  proposed = Position { ..unanswered, proposal_id: db.open_proposal(bag_id, :sheets)?.id }
  expect agree(user, edit db, edit as_laundry, Seen.of(proposed), 5) fails calls.CallError(e)
    and e.message == "You can't agree for both sides."
}
