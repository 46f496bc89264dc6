import test_tabs { css }
import server/scenarios { anonymous, kill, start, wait }
import ../share/terms { Terms }
import ./story
import ./helpers/cast { head, housekeeper, laundry, play }
import ./helpers/steps { cancel, days_ago, receive, send, set_terms, tally }

test "a bag is logged once, even if it's sent again after the server is killed" with scenarios {
  play(() => {
    (ann, recording) = (housekeeper("Ann"), Server.counting.record(:bag, tally(0, sheets: 4)))
    same_call = ann.with_header("idempotency-key", "first-bag")
    expect same_call.send(recording) == 1
    kill()
    start([])
    expect same_call.send(recording) == 1
    expect ann.send(recording) == 2
    expect anonymous().send(recording) fails e and e.kind is :signed_out
  })
}

test "an empty count is refused" with scenarios {
  play(() => {
    expect housekeeper("Ann").send(Server.counting.record(:bag, tally(0))) fails e
      and e.message == "Count at least one piece."
  })
}

test "the laundry can't count" with scenarios {
  play(() => {
    expect laundry().send(Server.counting.record(:delivery, tally(0, sheets: 4))) fails e
      and e.message == "Only the guesthouse's housekeepers can enter or change a count."
  })
}

test "a count is dated from 90 days ago to today, in the guesthouse's time zone" with scenarios {
  play(() => {
    hana = head()
    _ = send(hana, tally(90, sheets: 1))
    expect send(hana, tally(91, sheets: 1)) fails e and e.message.contains("more than 90 days ago")
    expect send(hana, tally(-1, sheets: 1)) fails e and e.message == "That day hasn't come yet."

    // It's still eleven last night there.
    set_terms(hana, Terms { time_zone: "Pacific/Honolulu" })
    expect send(hana, tally(0, sheets: 1)) fails e and e.message == "That day hasn't come yet."
    wait(1h)
    _ = send(hana, tally(0, sheets: 1))
  })
}

// ## Through the page

test "a housekeeper taps out a bag, which is logged once on a bad network"
    with scenarios, test_tabs {
  set_time_limit(2m)
  play(() => {
    tab = housekeeper("Ann").open_tab("/send")
    tab.click("One towel fewer")
    for _ in 0..3 { tab.click("One more sheet") }
    tab.click("One sheet fewer")
    tab.type("Pillowcases", "1200")
    tab.click("Log this bag")
    expect tab.is_visible("Enter a whole number from 0 to 999.")
    tab.type("Pillowcases", "12")
    tab.set_network(each(:lost_request(1), :lost_reply(1), :repeat(5s)))
    tab.click("Log this bag")
    wait(45s)
    expect housekeeper("Bo").open_tab("/send").texts(css(".alert"))
      == ["Ann has already logged Bag 1 for this day: 2 sheets, 12 pillowcases."]
  })
}

test "the delivery form shows where the pieces will go, as of its date" with scenarios, test_tabs {
  play(() => {
    ann = housekeeper("Ann")
    _ = send(ann, tally(5, sheets: 2, towels: 4))
    _ = send(ann, tally(2, sheets: 10))
    tab = ann.open_tab("/receive")
    tab.type("Sheets", "9")
    tab.type("Towels", "5")
    expect tab.texts(css(".counter small"))
      == ["2 to Bag 1 · 7 to Bag 2 · 3 still owed", "4 to Bag 1 · 1 extra", "None owed"]
    tab.type("Delivered on", "{days_ago(3)}")
    expect tab.texts(css(".counter small"))[0] == "2 to Bag 1 · 7 extra"
    tab.type("Delivered on", "{days_ago(2)}")
    expect tab.texts(css(".counter small"))[0] == "2 to Bag 1 · 7 to Bag 2 · 3 still owed"
  })
}

test "a form that was left open overnight logs the new day" with scenarios, test_tabs {
  play(() => {
    ann = housekeeper("Ann")
    wait(14h + 59m)
    tab = ann.open_tab("/send")
    expect tab.value("Sent on") == "2027-03-01"
    wait(70s)
    expect tab.value("Sent on") == "2027-03-02"
  })
}

test "the form only mentions that day's bags that still stand" with scenarios, test_tabs {
  play(() => {
    hana = head()
    _ = send(hana, tally(1, sheets: 2))
    _ = receive(hana, tally(0, sheets: 2))
    cancel(hana, send(hana, tally(0, sheets: 2)))
    expect hana.open_tab("/send").count(css(".alert")) == 0
  })
}

test "a count that was tapped out is still there after a reload" with scenarios, test_tabs {
  play(() => {
    tab = housekeeper("Ann").open_tab("/send")
    for _ in 0..3 { tab.click("One more towel") }
    tab.reload()
    expect tab.value("Towels") == "3"
  })
}

type Interruption = reload | link_and_back | link_and_link

test "an unfinished count outlasts an interruption, until it's logged or canceled"
    with scenarios, test_tabs {
  set_time_limit(5m)
  (direction, interruption) = (each(Direction.all), each(Interruption.all))
  play(() => {
    (hana, address) = (head(), if direction is :bag { "/send" } else { "/receive" })
    tab = hana.open_tab(address)
    tab.type("Sheets", "12")
    tab.click("One sheet fewer")
    tab.click("One more towel")
    tab.type("Pillowcases", "7")
    match interruption {
      :reload => tab.reload()
      :link_and_back => {
        tab.click("Log")
        tab.back()
      }
      :link_and_link => {
        tab.click("Back From the Laundry")
        tab.click(if direction is :bag { "Send a bag" } else { "Count a delivery" })
      }
    }

    expect Kind.all.map(kind => tab.value(kind.title)) == ["11", "1", "7"]
    if each(true, false) {
      tab.click("Log this {direction.name}")
      expect hana.send(Server.story.of_entry(1)).row.counts == tally(0, 11, 1, 7).counts
    } else {
      tab.click("Cancel")
    }

    tab.visit(address)
    expect Kind.all.map(kind => tab.value(kind.title)) == ["0", "0", "0"]
  })
}

test "yesterday's unfinished count keeps its date, and is the first count even once canceled"
    with scenarios, test_tabs {
  set_time_limit(2m)
  play(() => {
    ann = housekeeper("Ann")
    yesterdays = ann.open_tab("/send")
    yesterdays.type("Towels", "7")
    wait(5s)
    yesterdays.close()

    wait(24h)
    tab = ann.open_tab("/send")
    expect tab.value("Towels") == "0" and tab.value("Sent on") == "2027-03-02"
    tab.click("Continue here")
    expect tab.value("Towels") == "7" and tab.value("Sent on") == "2027-03-01"
    tab.click("Log this bag")
    row = ann.send(Server.story.of_entry(1)).row
    expect Tally { date: row.date, counts: row.counts } == tally(0, towels: 7)

    cancel(ann, 1)
    for (address, heading) in [("/", "At the laundry"), ("/receive", "Count a delivery")] {
      tab.visit(address)
      expect tab.texts(css("h1")) == [heading]
      expect not tab.screen().contains("linen that's already at the laundry")
    }
  })
}
