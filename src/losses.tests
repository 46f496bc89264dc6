import calls { Edit, Seen }
import test_tabs { css }
import server/scenarios { TestClient, checkpoint, start, wait }
import ../share/terms { Terms }
import ./figures { KindRow }
import ./people
import ./shortages
import ./statements
import ./writing_off { Position }
import ./helpers/cast {
  head, housekeeper, id_of, latest_news, laundry, lenas_address, play, unlisted_contact,
}
import ./helpers/readings { figures_of, first_loss, gaps_shown, shares_shown, story_lines }
import ./helpers/samples { log_seven_bags }
import ./helpers/steps {
  cancel, consent_for_bag, consent_for_loss, days_ago, receive, recount, send, set_terms, tally,
}

with scenarios

fn is_back_early(person: TestClient) -> Bool {
  person.send(Server.figures.overview()).is_back_early
}

test "a loss that newer bags keep making up is probably lost, however the bags are split" {
  play(() => {
    hana = head()
    log_seven_bags(hana, parts: each(1, 4))
    kinds = hana.send(Server.figures.overview()).kinds
    expect kinds.map(row => (row.missing, row.probably_lost, row.owed))
      == [(0, 5, 25), (0, 0, 0), (0, 0, 0)]
    expect gaps_shown(hana) == List.filled(12, 5) + [25] and not is_back_early(hana)
  })
}

test "the loss of a whole bag shows too" {
  play(() => {
    hana = head()
    log_seven_bags(hana, [0, 20, 20, 20, 20, 20])
    expect figures_of(hana, :sheets).probably_lost == 20 and not is_back_early(hana)
  })
}

test "nothing is probably lost if the laundry caught up in the period" {
  play(() => {
    hana = head()
    log_seven_bags(hana, [15, 20, 20, 20, 25, 15])
    expect hana.send(Server.figures.overview()).bags.map(bag => bag.owed.sheets) == [5, 20]
    expect figures_of(hana, :sheets).probably_lost == 0
      and hana.send(Server.shortages.probably_lost()).is_empty()
    made_up = Seen.of(Position { bag_id: none, kind: :sheets, most: 5, proposal_id: none })
    expect hana.send(Server.writing_off.agree(made_up, 1)) fails e
      and e.message == "No sheets are probably lost now."
  })
}

test "the terms set the period and when each bag is due, and so can lapse a proposal" {
  (due_days, missing_days, lost) = each((3, 20, 5), (3, 21, 0), (4, 14, 0), (0, 365, 0))
  play(() => {
    hana = head()
    log_seven_bags(hana)
    consent_for_loss(hana, 5)
    set_terms(hana, Terms { due_days, missing_days })
    expect figures_of(hana, :sheets).probably_lost == lost
    set_terms(hana, Terms {})
    expect figures_of(hana, :sheets).probably_lost == 5 and is_proposed(hana) == (lost == 5)
  })
}

test "if the time zone goes back a day, tomorrow's delivery counts and tomorrow's bag isn't due" {
  play(() => {
    hana = head()
    _ = send(hana, tally(20, sheets: 9))
    _ = receive(hana, tally(0, sheets: 4))
    _ = send(hana, tally(0, sheets: 30))
    set_terms(hana, Terms { due_days: 0, missing_days: 1, time_zone: "Pacific/Honolulu" })
    expect gaps_shown(hana) == [9, 9, 5] and figures_of(hana, :sheets).probably_lost == 5
    wait(1h)
    expect gaps_shown(hana) == [9, 9, 35] and figures_of(hana, :sheets).probably_lost == 9
  })
}

// ## Linen that's back early

test "an early delivery only counts while it's in the period" {
  age = each(12, 13)
  play(() => {
    hana = head()
    _ = send(hana, tally(age + 2, pillowcases: 6))
    _ = receive(hana, tally(age, pillowcases: 1))
    expect is_back_early(hana) == (age == 12)
  })
}

test "everyone is told of early linen, and the head housekeeper is led to the terms"
    with test_tabs {
  set_time_limit(2m)
  play(() => {
    hana = head()
    log_seven_bags(hana)
    tab = hana.open_tab("/")
    expect tab.count(css(".early")) == 0
    set_terms(hana, Terms { due_days: 4 })
    note = "Linen is coming back early, which can hide a loss. Linen that was out before the log began can cause this."
    for contact in [laundry(), unlisted_contact()] {
      expect contact.open_tab("/").texts(css(".early")) == [note]
    }

    expect housekeeper("Ann").open_tab("/").texts(css(".early"))
      == ["{note} If there was any, enter it as bags dated the day that they left."]

    wait(3s)
    tab.click("Check the usual days in the terms")
    expect tab.has_text(css("main"), "Enter the laundry's quickest regular turnaround")
  })
}

// ## Writing off a loss

fn is_proposed(person: TestClient) -> Bool { first_loss(person).value.proposal_id is not none }

test "a proposal outlives a delivery, and its pieces come from the bags that are owed by then" {
  play(() => {
    (hana, lena) = (head(), laundry())
    log_seven_bags(hana)
    consent_for_loss(hana, 5)
    _ = receive(hana, tally(0, sheets: 17))
    expect figures_of(hana, :sheets).probably_lost == 5 and is_proposed(hana)
    consent_for_loss(lena, 5)
    expect shares_shown(hana) == [[(7, 5)]]
      and figures_of(hana, :sheets).probably_lost == 0
      and figures_of(hana, :sheets).owed == 3
    wait(24h * 11)
    expect figures_of(hana, :sheets).probably_lost == 0
    wait(24h)
    expect figures_of(hana, :sheets).probably_lost == 3 and gaps_shown(hana) == List.filled(13, 3)
  })
}

test "a loss that spans two bags is one write-off, with a share from each" with test_tabs {
  set_time_limit(2m)
  play(() => {
    (hana, lena) = (head(), laundry())
    log_seven_bags(hana, [0, 15, 20, 20, 20, 20])
    consent_for_bag(hana, 2)
    expect consent_for_loss(lena, 26) fails e
      and e.message == "The probable loss is only 25 sheets."
    consent_for_loss(lena, 22)
    wait(5s)
    since = checkpoint()
    consent_for_loss(hana, 22)

    expect latest_news(since, lenas_address)
      == "Head housekeeper has agreed to write off 22 sheets as probably lost."
    expect since.outgoing_calls("MAIL {lenas_address}").size == 1
    tab = hana.open_tab("/write-offs")
    expect tab.texts(css("tbody tr > :nth-child(1)")) == ["22 sheets"]
    expect tab.texts(css("tbody tr > :nth-child(2)")) == ["5 from Bag 5, 17 from Bag 6"]
    expect tab.texts(css("tbody tr > :nth-child(5)")) == ["Lena {lenas_address}"]
    tab.click(css("tbody a", text: "Bag 6"))
    expect story_lines(tab) == ["Sent: 20 0 0", "Written off: 17 0 0", "Still owed: 3 0 0"]
    expect hana.send(Server.statements.of_month(none)).lines[3].counts.sheets == 22
    expect hana.get("/linen-log.csv").body.replace("\"", "").lines()[13..] == [
      "2027-03-01,Written off,Bag 5,5,0,0,Head housekeeper and Lena,",
      "2027-03-01,Written off,Bag 6,17,0,0,Head housekeeper and Lena,",
    ]

    expect figures_of(hana, :sheets).probably_lost == 3 and figures_of(hana, :sheets).owed == 23
    expect lena.send(Server.shortages.awaiting_me()) == 0
    refusal = "Both sides have agreed to write off 17 sheets from Bag 6, so it has to keep at least that many."
    expect cancel(hana, 6) fails e and e.message == refusal
    expect recount(hana, 6, tally(6, sheets: 16)) fails e and e.message == refusal
  })
}

test "a proposal lapses for good when a count or another write-off lowers the figure" {
  play(() => {
    (hana, lena) = (head(), laundry())
    log_seven_bags(hana)
    consent_for_loss(hana, 5)
    delivery = receive(hana, tally(0, sheets: 22))
    expect figures_of(hana, :sheets).probably_lost == 3 and not is_proposed(hana)
    cancel(hana, delivery)
    expect figures_of(hana, :sheets).probably_lost == 5 and not is_proposed(hana)

    consent_for_loss(hana, 5)
    consent_for_bag(lena, 5)
    expect shares_shown(hana).is_empty() and is_proposed(hana)
    for person in [copy hana, lena] { consent_for_bag(person, 2) }
    expect shares_shown(hana) == [[(6, 2)]]
      and figures_of(hana, :sheets).probably_lost == 3
      and not is_proposed(hana)
  })
}

test "what's missing is probably lost, even if a newer bag's write-off makes the gaps smaller" {
  play(() => {
    (hana, lena) = (head(), laundry())
    _ = send(hana, tally(14, towels: 10))
    _ = send(hana, tally(0, towels: 8))
    expect hana.send(Server.shortages.probably_lost()).is_empty()
    wait(24h)
    expect first_loss(hana).value.most == 10
    for person in [copy hana, copy lena] { consent_for_bag(person, 2, index: 1) }

    expect gaps_shown(hana) == List.filled(13, 8) and first_loss(hana).value.most == 10
    for person in [copy hana, lena] { consent_for_loss(person, 10) }
    towels = figures_of(hana, :towels)
    expect shares_shown(hana) == [[(1, 10)], [(2, 2)]]
    expect towels.probably_lost == 0 and towels.owed == 6
  })
}

test "only the two sides have a say in a loss, and a contact only while they're listed" {
  play(() => {
    (hana, lena) = (head(), laundry())
    log_seven_bags(hana)
    consent_for_loss(lena, 5)
    for other in [housekeeper("Ann"), unlisted_contact()] {
      expect figures_of(other, :sheets).probably_lost == 5 and gaps_shown(other) == gaps_shown(hana)
      seen = first_loss(other)
      for quantity in [4, 5] {
        expect consent_for_loss(other, quantity) fails e and e.kind is :forbidden
      }

      expect other.send(Server.writing_off.decline(seen, "No")) fails e and e.kind is :forbidden
      expect other.send(Server.writing_off.withdraw(seen)) fails e and e.kind is :forbidden
    }

    consent_for_loss(hana, 4)
    lena.send(Server.writing_off.decline(first_loss(lena), "It was five"))
    offer = copy hana.send(Server.shortages.probably_lost())[0].offer
    expect offer?.quantity == 4 and offer?.refusal?.reason == "It was five"

    consent_for_loss(lena, 3)
    start(["LAUNDRY_EMAILS="])
    expect not is_proposed(hana) and shares_shown(hana).is_empty()
  })
}

test "a loss's proposal lapses if its author is disabled or given another role" {
  is_disabled = each(true, false)
  play(() => {
    (hana, lena) = (head(), laundry())
    log_seven_bags(hana)
    consent_for_loss(lena, 5)
    id = id_of(hana, lenas_address)
    _ = hana.send(
      if is_disabled {
        Server.people.set_disabled(id, true)
      } else {
        Server.people.set_role(id, :head)
      }
    )
    expect not is_proposed(hana)
  })
}

test "a loss is written off whole and once, even if the server crashes or its disk fails" {
  set_time_limit(5m)
  play(() => {
    (hana, lena) = (head(), laundry())
    for age in [22, 21, 20] { _ = send(hana, tally(age, sheets: 5)) }
    consent_for_loss(hana, 7)
    same_call = lena.with_header("idempotency-key", "agreeing")
    call = Server.writing_off.agree(first_loss(lena), 7)
    _ = simulate(() => same_call.post_call(call))
    expect figures_of(hana, :sheets).owed is 15 | 8
    expect same_call.send(call)
    expect shares_shown(hana) == [[(1, 5), (2, 2)]] and not is_proposed(hana)
  })
}

// Bag 1 came back 5 sheets short, and Bag 2's return made that up.
fn log_two_rounds(hana: TestClient) {
  _ = send(hana, tally(20, sheets: 20))
  _ = receive(hana, tally(17, sheets: 15))
  _ = send(hana, tally(10, sheets: 20))
  _ = receive(hana, tally(7, sheets: 20))
}

// README.md has this as its example.
test "five late sheets are written off as probably lost, under their signer's present name"
    with test_tabs {
  set_time_limit(2m)
  play(() => {
    (hana, lena) = (head(), laundry())
    log_two_rounds(hana)
    expect figures_of(hana, :sheets)
      is KindRow { owed: 5, late: 5, missing: 0, probably_lost: 5, .. }

    ours = hana.open_tab("/write-offs")
    ours.click("Propose a write-off of sheets that are probably lost")
    ours.click("Propose")
    theirs = lena.open_tab("/write-offs")
    theirs.click("Agree to 5 of the sheets that are probably lost")
    theirs.click("Write off")
    expect figures_of(hana, :sheets) is KindRow { owed: 0, probably_lost: 0, .. }

    _ = hana.send(Server.people.rename(id_of(hana, "lena"), Edit.of("Lena", "Max")))
    expect hana.get("/linen-log.csv").body.replace("\"", "").lines().last()
      == "2027-03-01,Written off,Bag 2,5,0,0,Head housekeeper and Max,"
    ours.reload()
    expect ours.texts(css("tbody tr > :nth-child(5)")) == ["Max {lenas_address}"]
  })
}

// ## The figure's limits

test "a laundry that's always a day slow looks as if it had lost a bag" {
  play(() => {
    hana = head()
    for age in reverse 0..=30 {
      if age <= 26 { _ = receive(hana, tally(age, towels: 10)) }
      _ = send(hana, tally(age, towels: 10))
    }

    expect figures_of(hana, :towels) is KindRow { owed: 40, washing: 40, probably_lost: 10, .. }
  })
}

test "writing off pieces of a new bag lowers an older loss's figure" {
  play(() => {
    (hana, lena) = (head(), laundry())
    log_two_rounds(hana)
    _ = send(hana, tally(0, sheets: 10))
    expect figures_of(hana, :sheets) is KindRow { owed: 15, probably_lost: 5, .. }
    for person in [copy hana, lena] { consent_for_bag(person, 3, index: 1) }
    expect shares_shown(hana) == [[(3, 3)]]
    expect figures_of(hana, :sheets) is KindRow { owed: 12, late: 5, probably_lost: 2, .. }
  })
}

// ## Linen that was out before the log began

const already_out = "linen that's already at the laundry"

test "those who count are told to enter what's already out, until the first count" with test_tabs {
  set_time_limit(2m)
  play(() => {
    (hana, ann, lena, una) = (head(), housekeeper("Ann"), laundry(), unlisted_contact())
    if each(true, false) { set_terms(hana, Terms { due_days: 2 }) }
    for is_empty in [true, false] {
      for (person, counts) in [(hana, true), (ann, true), (lena, false), (una, false)] {
        tab = person.open_tab("/")
        expect tab.screen().contains(already_out) == (counts and is_empty)
        tab.visit("/receive")
        expect tab.screen().contains(already_out) == (counts and is_empty)
        tab.close()
      }

      if is_empty { _ = receive(ann, tally(0, towels: 1)) }
    }
  })
}

test "the note about early linen leads to entering what was out, which shows the loss"
    with test_tabs {
  play(() => {
    ann = housekeeper("Ann")
    for age in reverse 0..=40 {
      _ = receive(ann, tally(age, towels: if age == 30 { 2 } else { 10 }))
      _ = send(ann, tally(age, towels: 10))
    }

    tab = ann.open_tab("/")
    expect figures_of(ann, :towels) is KindRow { owed: 18, extra: 10, probably_lost: 0, .. }
    expect tab.has_text(css(".early"), "Linen that was out before the log began can cause this.")
    tab.click("enter it as bags dated the day that they left")
    tab.type("Towels", "30")
    tab.type("Sent on", "{days_ago(41)}")
    tab.click("Log this bag")
    tab.click("Overview")
    expect figures_of(ann, :towels) is KindRow { owed: 38, extra: 0, probably_lost: 8, .. }
    expect tab.texts(css(".lost")) == ["0", "8", "0"] and tab.count(css(".early")) == 0
  })
}
