import server/scenarios { checkpoint, set_peer, start, wait }
import ./people
import ./writing_off
import ./helpers/cast { housekeeper, invited, latest_news, play }
import ./helpers/readings { oldest_shortage }
import ./helpers/samples { missing_sheets }
import ./helpers/steps { consent_for_bag }

test "only the other side's people are told of a proposal or an answer" with scenarios {
  play(() => {
    ((hana, lena), _) = (missing_sheets(5), housekeeper("Ann"))
    _ = hana.send(Server.people.set_disabled(invited("Max", :laundry).1, true))
    since = checkpoint()
    consent_for_bag(hana, 5)
    expect latest_news(since, "lena")
      == "Head housekeeper proposes to write off 5 sheets from Bag 1."
    for other in ["hana", "ann", "max"] { expect latest_news(since, other) == "" }

    lena.send(Server.writing_off.decline(oldest_shortage(lena), "Too many"))
    expect latest_news(since, "hana") == "Lena has declined to write off 5 sheets from Bag 1."
    for person in [hana, lena] { consent_for_bag(person, 1) }
    expect latest_news(since, "hana") == "Lena has agreed to write off 1 sheet from Bag 1."
  })
}

test "mail that's still queued doesn't go to a contact who is no longer listed" with scenarios {
  play(() => {
    ((hana, _), _) = (missing_sheets(5), invited("Max", :laundry))
    set_peer("smtp", :down)
    consent_for_bag(hana, 5)
    start(["LAUNDRY_EMAILS=max@example.com"])
    since = checkpoint()
    set_peer("smtp", :ok)
    wait(5m)
    expect latest_news(since, "max") != "" and latest_news(since, "lena") == ""
  })
}
