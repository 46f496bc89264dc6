import server/scenarios { checkpoint, set_peer, start, wait }
import ../share/terms { Terms }
import ./figures { KindRow }
import ./people
import ./writing_off
import ./helpers/cast { head, housekeeper, invited, latest_news, laundry, lenas_address, play }
import ./helpers/readings { figures_of, oldest_shortage }
import ./helpers/samples { missing_sheets }
import ./helpers/steps { consent_for_bag, receive, send, set_terms, tally }

test "only the other side's people are told of a proposal or an answer" with scenarios {
  play(() => {
    ((hana, lena), _) = (missing_sheets(5), housekeeper("Ann"))
    _ = hana.send(Server.people.set_disabled(invited("Max", :laundry).1, true))
    since = checkpoint()
    consent_for_bag(hana, 5)
    expect latest_news(since, "lena")
      == "Head housekeeper proposes to write off 5 sheets from Bag 1."
    for other in ["hana", "ann", "max"] { expect latest_news(since, other) == "" }

    lena.send(Server.writing_off.decline(oldest_shortage(lena), "Too many"))
    expect latest_news(since, "hana") == "Lena has declined to write off 5 sheets from Bag 1."
    for person in [hana, lena] { consent_for_bag(person, 1) }
    expect latest_news(since, "hana") == "Lena has agreed to write off 1 sheet from Bag 1."
  })
}

test "mail that's still queued doesn't go to a contact who is no longer listed" with scenarios {
  play(() => {
    ((hana, _), _) = (missing_sheets(5), invited("Max", :laundry))
    set_peer("smtp", :down)
    consent_for_bag(hana, 5)
    start(["LAUNDRY_EMAILS=max@example.com"])
    since = checkpoint()
    set_peer("smtp", :ok)
    wait(5m)
    expect latest_news(since, "max") != "" and latest_news(since, "lena") == ""
  })
}

test "no mail tells of a withdrawal, a lapse or new terms" with scenarios {
  play(() => {
    (hana, lena, since) = (head(), laundry(), checkpoint())
    _ = send(hana, tally(2, towels: 40))
    consent_for_bag(hana, 30)
    hana.send(Server.writing_off.withdraw(oldest_shortage(hana)))
    consent_for_bag(hana, 30)
    _ = receive(hana, tally(0, towels: 15))
    expect oldest_shortage(hana).value.proposal_id is none
    set_terms(hana, Terms { due_days: 0, missing_days: 1 })
    expect figures_of(lena, :towels) is KindRow { missing: 25, probably_lost: 25, .. }

    wait(5m)
    expect since.outgoing_calls("MAIL").map(mail => Text(mail.body.lines()[0]))
      == ["Head housekeeper proposes to write off 30 towels from Bag 1."; 2]
    expect since.outgoing_calls("MAIL {lenas_address}").size == 2
  })
}
