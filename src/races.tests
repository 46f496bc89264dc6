// People acting at the same moment, on the real server. Each drawn input is run in a different
// order of its tasks, which tries many more orders than `simulate` can fit in for a whole scene.
import calls { Edit, Seen }
import tasks
import extra/data_table { Query }
import server/scenarios { Call, Reply, TestClient }
import ../share/roles { Role }
import ../share/terms { Terms }
import ./agreement
import ./amending { Revision }
import ./counting
import ./log
import ./notes
import ./people
import ./story
import ./writing_off
import ./shortages
import ./helpers/cast { head, housekeeper, id_of, invited, laundry, play }
import ./helpers/racing { Lag, at_once, race }
import ./helpers/readings { figures_of, first_loss, oldest_shortage, shares_shown }
import ./helpers/samples { log_seven_bags, missing_sheets }
import ./helpers/steps { consent_for_bag, consent_for_loss, miscounted, receive, send, tally }

with scenarios

// Whose call was accepted, in a race between Hana's and a rival's.
type Accepted = hanas | rivals | both

// How a race left the sheets. `shares` has each bag's number, with how many it had written off.
data Outcome { accepted: Accepted, shares: List<(Int, Int)>, owed: Int, extra: Int }

fn Outcome.new(accepted: Accepted, shares: [(Int, Int)], owed: Int, extra: Int = 0) -> Outcome {
  Outcome { accepted, shares, owed, extra }
}

// Hana's call is the first of `racers`.
fn outcome_of(hana: TestClient, racers: [Call], lags: [Lag]) -> Outcome {
  accepted: Accepted = match race(racers, lags) {
    [true, true] => :both
    [true, false] => :hanas
    [false, true] => :rivals
    else => panic("both calls were refused")
  }

  sheets = figures_of(hana, :sheets)
  Outcome(accepted, shares_shown(hana).flat_map(shares => copy shares), sheets.owed, sheets.extra)
}

// ## Racing a bag's write-off

// What may happen just as Hana agrees to Lena's proposal to write off 3 of 5 sheets.
type BagRival =
  | agreeing
  | countering
  | declining
  | withdrawing
  | delivering
  | recounting
  | canceling
  | disabling

fn BagRival.call(self, hana: TestClient, lena: TestClient) -> Call {
  seen = oldest_shortage(hana)
  match self {
    :agreeing => hana.new_call(Server.writing_off.agree(seen, 3))
    :countering => lena.new_call(Server.writing_off.agree(seen, 1))
    :declining => hana.new_call(Server.writing_off.decline(seen, "No"))
    :withdrawing => lena.new_call(Server.writing_off.withdraw(seen))
    :delivering => hana.new_call(Server.counting.record(:delivery, tally(0, sheets: 4)))
    :recounting => {
      fewer = miscounted(tally(20, sheets: 5), tally(20, sheets: 1))
      hana.new_call(Server.amending.correct(1, fewer))
    }
    :canceling => {
      bag = Seen.of(Revision { id: 1, number: 0 })
      hana.new_call(Server.amending.set_canceled(bag, true, "Logged twice"))
    }
    :disabling => hana.new_call(Server.people.set_disabled(id_of(hana, "lena"), true))
  }
}

table bag_outcome(rival: BagRival, is_hana_first: Bool) -> Outcome {
  :delivering                | true  => Outcome(:both, [(1, 3)], owed: 0, extra: 2)
  :disabling                 | true  => Outcome(:both, [(1, 3)], owed: 2)
  _                          | true  => Outcome(:hanas, [(1, 3)], owed: 2)
  :agreeing                  | false => Outcome(:rivals, [(1, 3)], owed: 2)
  :delivering or :recounting | false => Outcome(:rivals, [], owed: 1)
  :canceling                 | false => Outcome(:rivals, [], owed: 0)
  _                          | false => Outcome(:rivals, [], owed: 5)
}

fn race_for_bag(rival: BagRival, lags: [Lag]) -> Outcome {
  (hana, lena) = missing_sheets(5)
  consent_for_bag(lena, 3)
  outcome_of(hana, [BagRival.agreeing.call(hana, lena), rival.call(hana, lena)], lags)
}

test "whatever races an agreement, one of them wholly comes first" (
  rival: BagRival,
  lags: [Lag; 2],
) {
  set_time_limit(5m)
  play(() => {
    expect [bag_outcome(rival, true), bag_outcome(rival, false)].has(race_for_bag(rival, lags))
  })
}

test "each rival can come just before an agreement, or just after" {
  (rival, is_hana_first) = (each(BagRival.all), each(true, false))
  play(() => {
    expect race_for_bag(rival, if is_hana_first { [0, 20] } else { [20, 0] })
      == bag_outcome(rival, is_hana_first)
  })
}

// ## Racing a loss's write-off

// What may happen just as Hana agrees to Lena's proposal to write off the 5 sheets that are
// probably lost. Lena has also proposed the same 5 from Bag 6.
type LossRival =
  | agreeing
  | from_the_bag
  | small_delivery
  | large_delivery
  | longer_terms
  | withdrawing

fn LossRival.call(self, hana: TestClient, lena: TestClient) -> Call {
  match self {
    :agreeing => hana.new_call(Server.writing_off.agree(first_loss(hana), 5))
    :from_the_bag => hana.new_call(Server.writing_off.agree(oldest_shortage(hana), 5))
    :small_delivery => hana.new_call(Server.counting.record(:delivery, tally(0, sheets: 2)))
    :large_delivery => hana.new_call(Server.counting.record(:delivery, tally(0, sheets: 22)))
    :longer_terms =>
      hana.new_call(Server.agreement.change(Edit.of(Terms {}, Terms { missing_days: 21 })))
    :withdrawing => lena.new_call(Server.writing_off.withdraw(first_loss(lena)))
  }
}

table loss_outcome(rival: LossRival, is_hana_first: Bool) -> Outcome {
  :small_delivery            | true  => Outcome(:both, [(6, 5)], owed: 18)
  :large_delivery            | true  => Outcome(:both, [(6, 5)], owed: 0, extra: 2)
  :longer_terms              | true  => Outcome(:both, [(6, 5)], owed: 20)
  _                          | true  => Outcome(:hanas, [(6, 5)], owed: 20)
  :agreeing or :from_the_bag | false => Outcome(:rivals, [(6, 5)], owed: 20)
  :small_delivery            | false => Outcome(:both, [(6, 3), (7, 2)], owed: 18)
  :large_delivery            | false => Outcome(:rivals, [], owed: 3)
  _                          | false => Outcome(:rivals, [], owed: 25)
}

fn race_for_loss(rival: LossRival, lags: [Lag]) -> Outcome {
  (hana, lena) = (head(), laundry())
  log_seven_bags(hana)
  consent_for_loss(lena, 5)
  consent_for_bag(lena, 5)
  outcome_of(hana, [LossRival.agreeing.call(hana, lena), rival.call(hana, lena)], lags)
}

test "whatever races a loss's write-off, it's never written off twice" (
  rival: LossRival,
  lags: [Lag; 2],
) {
  set_time_limit(5m)
  play(() => {
    expect [loss_outcome(rival, true), loss_outcome(rival, false)].has(race_for_loss(rival, lags))
  })
}

test "each rival can come just before a loss is written off, or just after" {
  (rival, is_hana_first) = (each(LossRival.all), each(true, false))
  play(() => {
    expect race_for_loss(rival, if is_hana_first { [0, 20] } else { [20, 0] })
      == loss_outcome(rival, is_hana_first)
  })
}

// ## More than two at once

test "if two contacts agree just as a delivery is counted, no sheet is taken twice" (
  lags: [Lag; 3],
) {
  set_time_limit(5m)
  play(() => {
    ((hana, lena), (other, _)) = (missing_sheets(5), invited("Max", :laundry))
    consent_for_bag(hana, 2)
    agreeing = Server.writing_off.agree(oldest_shortage(hana), 2)
    racers = [
      lena.new_call(agreeing),
      other.new_call(agreeing),
      BagRival.delivering.call(hana, lena),
    ]
    agreements = simulate(only: [], () => race(racers, lags))[..2].count(accepted => accepted)
    sheets = figures_of(hana, :sheets)
    expect (agreements, sheets.owed, sheets.extra) is (0, 1, 0) | (1, 0, 1)
  })
}

// Who counts a bag and then three deliveries, as positions among Hana, Ann and Bo.
const teams: [[Int; 4]] = [[0, 0, 0, 0], [0, 0, 1, 2]]

test "counts that race get their own numbers, and no towel is credited twice" (lags: [Lag; 4]) {
  set_time_limit(5m)
  team = each(teams)
  play(() => {
    staff = [head(), housekeeper("Ann"), housekeeper("Bo")]
    ids = simulate(only: [], () => at_once(lags, i => {
      counter = staff[team[i]]
      if i == 0 {
        send(counter, tally(2, towels: 10))
      } else {
        receive(counter, tally(0, towels: 4))
      }
    }))

    expect ids.sorted() == [1, 2, 3, 4]
    rows = ([ids[0]] + ids[1..].sorted()).map(id => staff[0].send(Server.story.of_entry(id)).row)
    expect rows.map(row => (row.title, row.remainder.total()))
      == [("Bag 1", 0), ("Delivery 1", 0), ("Delivery 2", 0), ("Delivery 3", 2)]
  })
}

// ## Calls that are overtaken by a change of role

// The call begins before `meanwhile` is sent, but its body only arrives afterward.
fn overtaken(call: Call, meanwhile: Call, held: Duration = 5s) -> Reply {
  slow = Call { ..call, send_duration: held }
  replies = tasks.map_index(2, i => {
    if i == 0 { return slow.send() }
    scenarios.wait(1s)
    meanwhile.send()
  })

  expect replies[1].status() == 200
  copy replies[0]
}

test "a contact who becomes a head housekeeper mid-call doesn't speak for the laundry" {
  play(() => {
    (hana, lena) = missing_sheets(5)
    _ = overtaken(
      lena.new_call(Server.writing_off.agree(oldest_shortage(lena), 5)),
      hana.new_call(Server.people.set_role(id_of(hana, "lena"), :head)),
    )

    consent_for_bag(hana, 5)
    expect figures_of(hana, :sheets).owed == 5
  })
}

// Each kind of change, and who may make it when Max has proposals open for the laundry.
table Deed          | housekeeper: Bool | laundry: Bool | head: Bool {
  counting          | true              | false         | true
  correcting        | true              | false         | true
  canceling         | true              | false         | true
  noting            | true              | false         | true
  agreeing_for_bag  | false             | true          | true
  agreeing_for_loss | false             | true          | true
  declining         | false             | false         | true
  withdrawing       | false             | true          | false
  set_terms         | false             | false         | true
  inviting          | false             | false         | true
}

fn Deed.call(self, doer: TestClient) -> Call {
  seen = oldest_shortage(doer)
  match self {
    :counting => BagRival.delivering.call(doer, doer)
    :correcting => BagRival.recounting.call(doer, doer)
    :canceling => BagRival.canceling.call(doer, doer)
    :noting => doer.new_call(Server.notes.write(1, Edit.of("", "Torn")))
    :agreeing_for_bag => doer.new_call(Server.writing_off.agree(seen, 3))
    :agreeing_for_loss => doer.new_call(Server.writing_off.agree(first_loss(doer), 3))
    :declining => doer.new_call(Server.writing_off.decline(seen, "No"))
    :withdrawing => doer.new_call(Server.writing_off.withdraw(seen))
    :set_terms => doer.new_call(Server.agreement.change(Edit.of(Terms {}, Terms { due_days: 1 })))
    :inviting => doer.new_call(Server.people.invite("Cy", "cy@example.com", :head))
  }
}

fn saved_rows() -> List<scenarios.StoredRow> {
  // Giving a role changes the library's own tables.
  scenarios.stored_rows().filter(row => not row.table.starts_with("kit_"))
}

test "nothing is saved in a role that its caller has lost, whatever their new one is" {
  set_time_limit(5m)
  (deed, was, becomes) = (each(Deed.all), each(Role.all), each(Role.all))
  play(() => {
    (hana, (dee, dee_id)) = (head(), invited("Dee", :head))
    _ = send(dee, tally(20, sheets: 5))
    (contact, _) = invited("Max", :laundry)
    consent_for_bag(contact, 3)
    consent_for_loss(contact, 3)
    _ = hana.send(Server.people.set_role(dee_id, was))

    before = saved_rows()
    reply = overtaken(deed.call(dee), hana.new_call(Server.people.set_role(dee_id, becomes)))
    was_allowed = [deed.housekeeper, deed.laundry, deed.head][Int(was)]
    is_saved = was_allowed and becomes == was
    expect (saved_rows() != before) == is_saved and (reply.status() == 200) == is_saved
  })
}

test "a housekeeper who joins the laundry can't hold a query open to read a note" {
  play(() => {
    (hana, (ann, ann_id)) = (head(), invited("Ann", :housekeeper))
    bag = send(hana, tally(0, sheets: 5))
    _ = hana.send(Server.notes.write(bag, Edit.of("", "Room 4")))
    readings = [ann.new_call(Server.notes.of_entry(bag)), ann.new_call(Server.log.page(Query {}))]
    reply = overtaken(
      readings[each(0..readings.size)],
      hana.new_call(Server.people.set_role(ann_id, :laundry)),
      held: 50s,
    )

    expect not reply.contains("Room 4")
  })
}

test "a held query only shows what its caller may still see" {
  // A new role of none stands for being disabled.
  (was, becomes) = (each(Role.all), each(Role.all.map(role => some(role)) + [none]))
  play(() => {
    (hana, (dee, dee_id)) = (head(), invited("Dee", was))
    bag = send(hana, tally(0, sheets: 5))
    _ = hana.send(Server.notes.write(bag, Edit.of("", "Room 4")))
    consent_for_bag(laundry(), 1)
    consent_for_bag(hana, 1)
    readings: List<(Call, Text, List<Role>)> = [
      (dee.new_call(Server.story.of_entry(bag)), "Bag 1", Role.all),
      (dee.new_call(Server.notes.of_entry(bag)), "Room 4", [:housekeeper, :head]),
      (dee.new_call(Server.log.page(Query {})), "Room 4", [:housekeeper, :head]),
      (dee.new_request("GET", "/linen-log.csv", "a body to hold"), "Room 4", [:housekeeper, :head]),
      (dee.new_call(Server.people.list()), "hana@example.com", [:head]),
      (dee.new_call(Server.shortages.written_off()), "lena@example.com", [:laundry, :head]),
    ]
    change = match becomes {
      some(role) => hana.new_call(Server.people.set_role(dee_id, role))
      none => hana.new_call(Server.people.set_disabled(dee_id, true))
    }

    (reading, secret, readers) = readings[each(0..readings.size)]
    reply = overtaken(reading, change, held: 10s)
    if readers.has(was) and readers.any(role => becomes == role) {
      // After a rank is lowered, the server has the page ask again.
      expect (if reply.status() == 503 { reading.send() } else { reply }).contains(secret)
    } else {
      expect not reply.contains(secret)
    }
  })
}
