import calls { Edit }
import test_tabs { BrowserTab, css }
import server/scenarios { checkpoint, power_loss, run_command, start, wait }
import ./main
import ./people
import ./shortages
import ./writing_off
import ./helpers/cast {
  head, id_of, invited, invited_at, latest_news, lenas_address, play, play_with, unlisted_contact,
  usual_settings,
}
import ./helpers/readings { figures_of, oldest_shortage }
import ./helpers/samples { missing_sheets }
import ./helpers/steps { consent_for_bag, receive, send, tally }

// ## The setting

test "the server doesn't start if an entry isn't an address" with scenarios {
  entry =
    each("omar", "omar@", "Omar <omar@laundry.example>", "a@laundry.example;b@laundry.example")
  settings: [Str] = ["LAUNDRY_EMAILS={lenas_address},{entry}"]
  scenarios.run(main.main, autostart: false, settings: settings, () => {
    ended = run_command("")
    expect ended.exit_code == 2
    expect ended.stderr.contains("LAUNDRY_EMAILS: \"{entry}\" isn't an email address")
  })
}

test "with the setting empty or absent, nobody speaks for the laundry" with scenarios {
  choices: List<List<Str>> = [[], ["LAUNDRY_EMAILS="], ["LAUNDRY_EMAILS= , "]]
  others = usual_settings().filter(it => not it.starts_with("LAUNDRY_EMAILS="))
  scenarios.run(main.main, settings: others + each(choices), () => {
    (hana, lena) = (head(), unlisted_contact("Lena"))
    _ = send(hana, tally(20, sheets: 6))
    expect consent_for_bag(lena, 1) fails e and e.kind is :forbidden
    expect hana.send(Server.shortages.obstacle()) == :nobody_for_laundry
  })
}

// ## Who speaks for the laundry

test "the head housekeeper's second address doesn't speak for the laundry" with scenarios {
  play(() => {
    (hana, _) = missing_sheets(6, out_of: 10)
    _ = hana.send(Server.people.set_disabled(id_of(hana, lenas_address), true))
    (mine, _) = invited_at("mine@example.com", "Lena", :laundry)
    since = checkpoint()
    consent_for_bag(hana, 4)
    declining = Server.writing_off.decline(oldest_shortage(mine), "No")
    for quantity in [4, 3] {
      expect consent_for_bag(mine, quantity) fails e and e.kind is :forbidden
    }

    expect mine.send(declining) fails e and e.kind is :forbidden
    expect figures_of(mine, :sheets).missing == 6
      and oldest_shortage(hana).value.proposal_id is not none
    expect latest_news(since, "mine") == ""
    expect hana.send(Server.people.list()).map(it => it.is_unlisted_contact) == [false, false, true]
    expect hana.send(Server.shortages.obstacle()) == :nobody_for_laundry
  })
}

test "a housekeeper who is made a contact can't touch the laundry's proposal" with scenarios {
  play(() => {
    ((hana, lena), (ann, ann_id)) = (missing_sheets(6, out_of: 10), invited("Ann", :housekeeper))
    _ = hana.send(Server.people.set_role(ann_id, :laundry))
    since = checkpoint()
    consent_for_bag(lena, 2)
    withdrawing = Server.writing_off.withdraw(oldest_shortage(ann))
    expect ann.send(withdrawing) fails e and e.kind is :forbidden
    expect consent_for_bag(ann, 6) fails e
      and e.message == "Your email address isn't listed as the laundry's."
    consent_for_bag(hana, 2)
    expect figures_of(hana, :sheets).missing == 4
    expect latest_news(since, lenas_address)
      == "Head housekeeper has agreed to write off 2 sheets from Bag 1."
    expect latest_news(since, "ann") == ""
  })
}

test "being listed gives no role, and capitals and spaces don't matter" with scenarios {
  play_with(["LAUNDRY_EMAILS= Lena@Example.com , omar@laundry.example"], () => {
    (hana, lena) = missing_sheets(6, out_of: 10)
    (omar, omar_id) =
      invited_at(each("omar@laundry.example", "OMAR@laundry.example"), "Omar", :housekeeper)
    consent_for_bag(hana, 4)
    expect consent_for_bag(omar, 4) fails e and e.kind is :forbidden
    _ = hana.send(Server.people.set_role(omar_id, :laundry))
    consent_for_bag(omar, 4)
    expect figures_of(hana, :sheets).missing == 2
    consent_for_bag(lena, 2)
    consent_for_bag(hana, 2)
    expect figures_of(hana, :sheets).missing == 0
  })
}

// The first begins with the Kelvin sign, so these are two accounts, and may be two mailboxes.
test "inviting a look-alike of a listed address doesn't make it the laundry's" with scenarios {
  play_with(["LAUNDRY_EMAILS=kim@wash.example"], () => {
    hana = head()
    for address in ["\u{212A}im@wash.example", "kim@wash.example"] {
      hana.send(Server.people.invite("Kim", address, :laundry))
    }

    expect hana.send(Server.people.list()).map(it => it.is_unlisted_contact) == [false, true, false]
  })
}

// ## Changing the list

test "a proposal lapses for good when its author is taken off the list" with scenarios {
  play(() => {
    (hana, lena) = missing_sheets(6, out_of: 10)
    consent_for_bag(lena, 2)
    consent_for_bag(hana, 2)
    consent_for_bag(lena, 1)
    start(["LAUNDRY_EMAILS={each("omar@laundry.example", "")}"])
    expect hana.send(Server.shortages.list())[0].offer is none
      and figures_of(hana, :sheets).missing == 4
    expect hana.send(Server.shortages.written_off()).map(it => it.pieces) == ["2 sheets"]

    power_loss()
    start(["LAUNDRY_EMAILS={lenas_address}"])
    consent_for_bag(hana, 1)
    expect figures_of(hana, :sheets).missing == 4
    consent_for_bag(lena, 1)
    expect figures_of(hana, :sheets).missing == 3
  })
}

test "no other proposal lapses at a start, and a declined one can still be read" with scenarios {
  play(() => {
    (hana, lena) = missing_sheets(6, out_of: 10)
    consent_for_bag(lena, 2)
    start([])
    hana.send(Server.writing_off.decline(oldest_shortage(hana), "Look again"))
    start(["LAUNDRY_EMAILS="])
    expect lena.send(Server.shortages.list())[0].offer?.refusal?.reason == "Look again"
    consent_for_bag(hana, 3)
    start([])
    start(["LAUNDRY_EMAILS={lenas_address}"])
    consent_for_bag(lena, 3)
    expect figures_of(hana, :sheets).missing == 3
  })
}

// ## The screens

const nobody = "Nobody can answer for the laundry."

test "an unlisted contact sees the shortage, is offered no answer, and is told why"
    with scenarios, test_tabs {
  play(() => {
    ((hana, lena), (mine, _)) =
      (missing_sheets(6, out_of: 10), invited_at("mine@example.com", "Lena", :laundry))
    (tab, lenas) = (mine.open_tab("/write-offs"), lena.open_tab("/write-offs"))
    expect tab.texts(css(".shortage h2")) == ["6 sheets"]
      and tab.count(css(".shortage button")) == 0
    for (author, quantity) in [(lena, 2), (hana, 4)] {
      consent_for_bag(author, quantity)
      wait(3s)
      expect tab.texts(css(".word")) == lenas.texts(css(".word"))
      expect tab.count(css(".shortage button")) == 0 and tab.count(css("nav .badge")) == 0
    }

    expect tab.texts(css(".alert strong")) == ["Your email address isn't listed as the laundry's,"]
    expect lenas.count(css(".alert")) == 0 and lenas.texts(css("nav .badge")) == ["1"]
  })
}

test "People marks each contact who isn't listed, and says what to do" with scenarios, test_tabs {
  play(() => {
    ((hana, _), (_, ann_id)) = (missing_sheets(6, out_of: 10), invited("Ann", :housekeeper))
    tab = hana.open_tab("/people")
    expect not tab.has_text(css("main"), "Not listed")
    _ = hana.send(Server.people.set_role(ann_id, :laundry))
    _ = invited_at("mine@example.com", "Lena", :laundry)
    wait(3s)
    expect tab.texts(css("tbody tr")).map(row => row.contains("Not listed"))
      == [false, false, true, true]
    expect tab.has_text(css(".alert"), "add it to the LAUNDRY_EMAILS setting and restart")
  })
}

test "the head housekeeper is told whenever nobody who can sign in speaks for the laundry"
    with scenarios, test_tabs {
  play_with(["LAUNDRY_EMAILS={lenas_address},omar@laundry.example"], () => {
    ((hana, _), (bea, _)) = (missing_sheets(6, out_of: 10), invited("Bea", :housekeeper))

    // Neither of these counts, since one isn't listed and the other never accepts.
    _ = invited_at("mine@example.com", "Lena", :laundry)
    hana.send(Server.people.invite("Omar", "omar@laundry.example", :laundry))

    (tab, lena_id) = (hana.open_tab("/write-offs"), id_of(hana, lenas_address))
    for (change, is_told) in [
      (Server.people.set_role(lena_id, :housekeeper), true),
      (Server.people.set_role(lena_id, :laundry), false),
      (Server.people.set_disabled(lena_id, true), true),
    ] {
      _ = hana.send(change)
      wait(3s)
      expect tab.is_visible(nobody) == is_told
    }

    tab.click("Propose a write-off of sheets from Bag 1")
    tab.click("Propose")
    expect tab.texts(css(".shortage .word strong")) == ["Proposed 6", "Yet to answer"]
    expect bea.open_tab("/write-offs").count(css(".alert")) == 0
  })
}

fn signers(tab: BrowserTab) -> List<Text> { tab.texts(css("tbody tr > :nth-child(5)")) }

test "heads and contacts see the address that agreed, and housekeepers see none"
    with scenarios, test_tabs {
  set_time_limit(2m)
  play_with(["LAUNDRY_EMAILS={lenas_address},omar@laundry.example"], () => {
    (hana, lena) = missing_sheets(6, out_of: 10)
    ((ann, _), (bea, _)) = (invited("Ann", :laundry), invited("Bea", :housekeeper))
    consent_for_bag(lena, 2)
    consent_for_bag(hana, 2)
    _ = hana.send(Server.people.rename(id_of(hana, lenas_address), Edit.of("Lena", "Omar")))
    for person in [hana, lena, ann] {
      tab = person.open_tab("/write-offs")
      expect signers(tab) == ["Omar {lenas_address}"]
      sent = tab.received_text()
      expect sent.contains(lenas_address) and not has_address(sent.replace(lenas_address, ""))
    }

    beas = bea.open_tab("/write-offs")
    expect signers(beas) == ["Omar"]
    for screen in ["/", "/log", "/log/1", "/statement", "/terms", "/people"] { beas.visit(screen) }
    expect not has_address(beas.received_text() + bea.get("/linen-log.csv").body)
  })
}

fn has_address(text: Str) -> Bool {
  text.contains("@laundry.example") or text.contains("@example.com")
}

// Listing the second address at first leaves the rows that were saved before there was a list.
test "with no list, old write-offs stand and show their address, and counting goes on"
    with scenarios, test_tabs {
  play_with(["LAUNDRY_EMAILS={lenas_address},mine@example.com"], () => {
    (hana, _) = missing_sheets(6, out_of: 10)
    _ = hana.send(Server.people.set_disabled(id_of(hana, lenas_address), true))
    (mine, mine_id) = invited_at("mine@example.com", "Lena", :laundry)
    consent_for_bag(hana, 4)
    consent_for_bag(mine, 4)

    start(["LAUNDRY_EMAILS="])
    expect figures_of(hana, :sheets).missing == 2
    expect consent_for_bag(mine, 1) fails e and e.kind is :forbidden
    _ = receive(hana, tally(0, sheets: 1))
    expect figures_of(hana, :sheets).missing == 1

    // Nor can the head housekeeper hide whose account it was.
    _ = hana.send(Server.people.set_role(mine_id, :housekeeper))
    _ = hana.send(Server.people.set_disabled(mine_id, true))
    expect hana.send(Server.people.withdraw(mine_id)) fails e and e.code == "in_use"
    expect signers(hana.open_tab("/write-offs")) == ["Lena mine@example.com"]
  })
}
