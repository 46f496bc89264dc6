import test_tabs { css }
import server/scenarios { becomes_true, wait }
import ../share/terms { Terms }
import ./helpers/cast { head, housekeeper, laundry, play, unlisted_contact }
import ./helpers/readings { first_loss, shares_shown, story_lines }
import ./helpers/samples { log_a_fortnight, log_seven_bags, missing_sheets }
import ./helpers/steps { consent_for_bag, consent_for_loss, receive, send, set_terms, tally }

with scenarios

test "missing pieces and proposals are listed apart from other shortages" with test_tabs {
  play(() => {
    (ann, lena) = (housekeeper("Ann"), laundry())
    tab = ann.open_tab("/write-offs")
    expect tab.is_visible("Nothing is missing or probably lost, and no proposal is waiting.")
    log_a_fortnight(ann)
    theirs = lena.open_tab("/write-offs?show=early")
    theirs.click("Propose a write-off of sheets from Bag 4")
    theirs.click("Propose")

    tab.reload()
    expect tab.texts(css(".shortage h2")) == ["3 towels", "1 sheet"]
    expect tab.texts(css(".shortage small.muted"))[0] == "Bag 1 · sent Feb 14 · out 15 days"
    expect tab.count(css(".shortage button")) == 0 and tab.count(css("nav .badge")) == 0
    tab.click("Not missing yet (4)")
    expect tab.texts(css(".shortage h2")) == ["5 sheets", "7 towels", "20 sheets", "30 pillowcases"]
  })
}

test "the two sides haggle until they agree" with test_tabs {
  set_time_limit(2m)
  play(() => {
    (hana, lena) = missing_sheets(5)
    (ours, theirs) = (hana.open_tab("/write-offs"), lena.open_tab("/write-offs"))
    ours.click("Propose a write-off of sheets from Bag 1")
    ours.click("Propose")
    wait(3s)
    expect theirs.texts(css(".shortage .word strong")) == ["Proposed 5", "Yet to answer"]
    expect theirs.texts(css("nav .badge")) == ["1"] and ours.count(css("nav .badge")) == 0

    theirs.click("Another number of sheets from Bag 1")
    theirs.type("How many, out of 5", "3")
    theirs.type("Message (optional)", "We found two")
    theirs.click("Propose")
    wait(3s)
    expect ours.texts(css(".shortage .word strong")) == ["Yet to answer", "Proposed 3"]
    expect ours.is_visible("We found two") and ours.texts(css(".shortage h2")) == ["5 sheets"]

    ours.click("Agree to 3 of the sheets from Bag 1")
    ours.set_network(each(:ok, :lost_reply(1)))
    ours.click("Write off")
    wait(45s)
    expect theirs.texts(css(".shortage h2")) == ["2 sheets"]
    expect ours.texts(css(".shortage .word strong")) == ["No proposal", "No proposal"]
  })
}

test "a side reads why it was declined, and can propose again or withdraw" with test_tabs {
  play(() => {
    (hana, lena) = missing_sheets(5)
    consent_for_bag(hana, 5)
    theirs = lena.open_tab("/write-offs")
    theirs.click("Decline the proposal for sheets from Bag 1")
    theirs.type("Reason", "They're on Friday's van")
    theirs.click("Send answer")
    expect theirs.count(css("nav .badge")) == 0

    ours = hana.open_tab("/write-offs")
    expect ours.texts(css(".shortage .word strong")) == ["Proposed 5", "Declined"]
    expect ours.is_visible("They're on Friday's van")
    ours.click("Propose a write-off of sheets from Bag 1")
    ours.click("Propose")
    ours.click("Withdraw the proposal for sheets from Bag 1")
    expect ours.texts(css(".shortage .word strong")) == ["No proposal", "No proposal"]
  })
}

test "nothing is agreed if the number changes while the question is open" with test_tabs {
  play(() => {
    (hana, lena) = missing_sheets(5)
    consent_for_bag(hana, 1)
    tab = lena.open_tab("/write-offs")
    if each(true, false) {
      tab.click("Agree to 1 of the sheets from Bag 1")
    } else {
      tab.click("Another number of sheets from Bag 1")
      tab.type("How many, out of 5", "1")
      tab.click("Propose")
    }

    consent_for_bag(hana, 5)
    wait(3s)
    tab.click("Write off")
    expect becomes_true(3s, () => tab.has_text(css("body"), "has changed since"))
    expect tab.texts(css(".shortage .word strong")) == ["Proposed 5", "Yet to answer"]
  })
}

test "asking for another number doesn't agree to the one that was proposed" with test_tabs {
  play(() => {
    (hana, lena) = missing_sheets(5)
    consent_for_bag(hana, 5)
    tab = lena.open_tab("/write-offs")
    tab.click("Another number of sheets from Bag 1")
    tab.type("Message (optional)", "We only lost three")
    tab.click("Propose")
    expect lena.send(Server.shortages.written_off()).is_empty()
  })
}

test "whatever number is named, the page asks before it writes anything off" with test_tabs {
  set_time_limit(5m)
  (proposed, named, is_own) = (each(2, 5), each(2, 5), each(false, true))
  play(() => {
    (hana, lena) = missing_sheets(5)
    consent_for_bag(if is_own { lena } else { hana }, proposed)
    tab = lena.open_tab("/write-offs")
    tab.click(
      "{if is_own { "Change the proposal for" } else { "Another number of" }} sheets from Bag 1"
    )
    began_as = tab.value("How many, out of 5")
    tab.type("How many, out of 5", "{named}")
    tab.click("Propose")
    expect lena.send(Server.shortages.written_off()).is_empty()

    // The field never puts a number in their mouth.
    expect began_as == if is_own { "{proposed}" } else { "" }
    if is_own or named != proposed {
      expect tab.texts(css(".shortage .word strong")) == ["Yet to answer", "Proposed {named}"]
      return
    }

    tab.press("escape")
    expect lena.send(Server.shortages.written_off()).is_empty()
    tab.type("Message (optional)", "Sorry")
    tab.click("Propose")
    tab.click("Write off")
    expect lena.send(Server.shortages.written_off()).map(it => Text("{it.pieces}: {it.remarks}"))
      == ["{named} sheets: Sorry"]
  })
}

test "only agreed write-offs are on record, with who agreed for each side" with test_tabs {
  play(() => {
    (hana, lena) = missing_sheets(5)
    for person in [copy hana, copy lena] { consent_for_bag(person, 1) }
    for person in [copy lena, copy hana] { consent_for_bag(person, 2) }
    consent_for_bag(hana, 2)
    tab = lena.open_tab("/write-offs")
    expect tab.texts(css("tbody .kind")) == ["2 sheets", "1 sheet"]
    expect tab.texts(css("tbody tr > :nth-child(4)")) == ["Head housekeeper", "Head housekeeper"]
    expect tab.texts(css("tbody tr > :nth-child(5)")) == ["Lena lena@example.com"; 2]
    tab.visit("/log/1")
    expect story_lines(tab) == ["Sent: 5 0 0", "Written off: 3 0 0", "Still owed: 2 0 0"]
  })
}

// ## What's probably lost

test "someone with no say still sees a loss, why it's thought lost, and each day's gap"
    with test_tabs {
  set_time_limit(2m)
  play(() => {
    log_seven_bags(head())
    consent_for_loss(laundry(), 5)
    tab = [housekeeper("Ann"), unlisted_contact()][each(0, 1)].open_tab("/")
    tab.click("See why")
    expect tab.is_visible("To settle (1)") and tab.texts(css(".loss h2")) == ["5 sheets"]
    expect tab.has_text(
      css(".loss"),
      "On each of the last 13 days, the bags that were due back were at least 5 sheets short.",
    )
    expect tab.texts(css(".gaps dd")) == List.filled(12, Text("5")) + ["25"]
    days = tab.texts(css(".gaps dt"))
    expect days[0] == "Feb 17" and days[11..] == ["Feb 28", "Today"]
    expect tab.texts(css(".word strong")) == ["Yet to answer", "Proposed 5"]
    expect tab.count(css(".loss button")) == 0
    tab.click("Not missing yet (2)")
    expect tab.count(css(".loss")) == 0
  })
}

test "the two sides write off a loss on the screen, while deliveries go on" with test_tabs {
  set_time_limit(2m)
  play(() => {
    (hana, lena) = (head(), laundry())
    log_seven_bags(hana)
    (ours, theirs) = (hana.open_tab("/write-offs"), lena.open_tab("/write-offs"))
    consent_for_loss(hana, 4)
    wait(3s)
    theirs.click("Decline the proposal for sheets that are probably lost")
    theirs.type("Reason", "It was five")
    theirs.click("Send answer")
    wait(3s)
    expect ours.is_visible("It was five")

    ours.click("Propose a write-off of sheets that are probably lost")
    ours.click("Propose")
    wait(3s)
    expect theirs.texts(css("nav .badge")) == ["1"]
    theirs.click("Agree to 5 of the sheets that are probably lost")
    expect theirs.is_visible("Write off 5 sheets as probably lost?")
    _ = receive(hana, tally(0, sheets: 17))
    wait(3s)
    theirs.click("Write off")
    wait(3s)
    expect ours.is_visible("To settle (0)")
    expect ours.texts(css("tbody tr > *"))[..2] == ["5 sheets", "Bag 7"]
  })
}

test "a loss comes before the bags, and says when it's what's missing that sets it" with test_tabs {
  play(() => {
    (hana, lena) = missing_sheets(5)
    _ = send(hana, tally(0, sheets: 8))
    for person in [copy hana, lena] { consent_for_bag(person, 2, index: 1) }

    tab = hana.open_tab("/write-offs")
    expect tab.texts(css(".shortages .badge")) == ["Probably lost", "Missing"]
    expect tab.has_text(
      css(".loss"),
      "The bags that have been out for over 14 days are missing 5 sheets, which is more than the smallest gap of 3.",
    )
  })
}

test "a loss of over 999 is written off 999 at a time" with test_tabs {
  play(() => {
    (hana, lena) = (head(), laundry())
    for age in [20, 30] { _ = send(hana, tally(age, towels: 600)) }
    tab = hana.open_tab("/write-offs")
    tab.click("Propose a write-off of towels that are probably lost")
    expect tab.value("How many, out of 1200") == "999"
    tab.type("How many, out of 1200", "1000")
    tab.click("Propose")
    expect tab.is_visible("Enter a whole number from 1 to 999.")
    for person in [copy hana, lena] { consent_for_loss(person, 999) }
    expect shares_shown(hana) == [[(2, 600), (1, 399)]] and first_loss(hana).value.most == 201
  })
}

test "more than 31 gaps are folded away until someone opens them" with test_tabs {
  (missing_days, gaps, is_folded) = each((32, 31, false), (33, 32, true))
  play(() => {
    hana = head()
    _ = send(hana, tally(60, towels: 4))
    set_terms(hana, Terms { missing_days })
    tab = hana.open_tab("/write-offs")
    expect tab.is_visible("Today") == not is_folded
    if is_folded { tab.click("Each day's gap") }
    expect tab.is_visible("Today") and tab.texts(css(".gaps dd")) == List.filled(gaps, Text("4"))
  })
}

// A script or a tab from an earlier release goes by these names.
test "a shortage and a loss keep their names in JSON" {
  play(() => {
    (hana, _) = missing_sheets(5)
    consent_for_bag(hana, 2)
    consent_for_loss(hana, 3)
    for (call, quantity) in [("list", 2), ("probably_lost", 3)] {
      listed = hana.post("/_calls/shortages/{call}", "\{}")
      expect listed.int_at("0.position.owed") == 5 and listed.int_at("0.offer.quantity") == quantity
    }
  })
}
