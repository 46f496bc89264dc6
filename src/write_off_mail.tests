import server/scenarios { Checkpoint, checkpoint, last_as_reply, wait }
import ./main { play }
import ./people { housekeeper, invited }
import ./writing_off { five_missing, oldest_shortage, says }

fn latest_news(since: Checkpoint, mailbox: Str) -> Text {
  wait(5s)
  mails = since.outgoing_calls("MAIL {mailbox}@example.com")
  if mails.is_empty() { "" } else { Text(last_as_reply(mails).body.lines()[0]) }
}

test "only the other side's people are told of a proposal or an answer" with scenarios {
  play(() => {
    ((hana, lee), _) = (five_missing(), housekeeper("Ann"))
    hana.send(Server.people.set_disabled(invited("Max", :laundry).1, true))
    since = checkpoint()
    says(hana, 5)
    expect latest_news(since, "lee")
      == "Head housekeeper proposes to write off 5 sheets from Bag 1."
    for other in ["hana", "ann", "max"] { expect latest_news(since, other) == "" }

    lee.send(Server.writing_off.decline(oldest_shortage(lee), "Too many"))
    expect latest_news(since, "hana") == "Lee has declined to write off 5 sheets from Bag 1."
    for person in [hana, lee] { says(person, 1) }
    expect latest_news(since, "hana") == "Lee has agreed to write off 1 sheet from Bag 1."
  })
}
