import test_tabs { BrowserTab, css }
import server/scenarios
import ../share/terms { Terms }
import ./helpers/cast { head, laundry, play }
import ./helpers/readings { row_figures }
import ./helpers/samples { log_a_fortnight, missing_sheets }
import ./helpers/steps { cancel, consent_for_bag, receive, recount, send, set_terms, tally }

// These are what was owed, sent, returned, written off and owed in the end, and then the extras.
fn rows(tab: BrowserTab) -> List<Text> { List.filled_by(6, i => row_figures(tab, i + 1)) }

test "each month begins where the last one ended" with scenarios, test_tabs {
  play(() => {
    (hana, lena) = (head(), laundry())
    log_a_fortnight(hana)
    _ = send(hana, tally(1, sheets: 999))
    cancel(hana, send(hana, tally(0, sheets: 50)))
    _ = send(hana, tally(0, towels: 9))
    for person in [copy hana, copy lena] { consent_for_bag(person, 2) }
    _ = receive(hana, tally(0, sheets: 5, pillowcases: 34))

    tab = lena.open_tab("/statement")
    expect tab.texts(css("h1")) == ["March 2027"] and not tab.is_visible("Next month")
    expect rows(tab) == ["1025 10 30", "0 9 0", "5 0 30", "0 2 0", "1020 17 0", "0 0 4"]
    tab.click("Previous month")
    expect tab.texts(css("h1")) == ["February 2027"] and not tab.is_visible("Previous month")
    expect rows(tab) == ["0 0 0", "1036 15 34", "11 5 4", "0 0 0", "1025 10 30", "0 0 2"]
  })
}

test "a write-off moves with its bag if that's given a date in a later month" with scenarios {
  play(() => {
    (hana, lena) = missing_sheets(5)

    // It's February 28 there for one more hour.
    set_terms(hana, Terms { time_zone: "Pacific/Honolulu" })
    for person in [copy hana, lena] { consent_for_bag(person, 2) }
    scenarios.wait(1h)
    recount(hana, 1, tally(0, sheets: 5))
    march = hana.send(Server.statements.of_month(none))
    expect march.lines.map(line => line.counts.sheets) == [0, 5, 0, 2, 3, 0]
  })
}

test "a new month's bag stays on the latest statement if the time zone goes back" with scenarios {
  play(() => {
    hana = head()
    _ = send(hana, tally(0, sheets: 5))
    set_terms(hana, Terms { time_zone: "Pacific/Honolulu" })
    latest = hana.send(Server.statements.of_month(none))
    expect latest.month.text() == "2027-03"
    expect latest.lines.map(line => line.counts.sheets) == [0, 5, 0, 0, 5, 0]
  })
}
