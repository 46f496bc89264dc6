import test_tabs { css }
import server/scenarios { becomes_true, wait }
import ../share/terms { Terms }
import ./helpers/cast { head, housekeeper, laundry, play }
import ./helpers/readings { figures_of, row_figures }
import ./helpers/samples { log_a_fortnight, log_seven_bags }
import ./helpers/steps { consent_for_bag, receive, send, set_terms, tally }

test "the overview sorts what's owed by age, and keeps the extras apart" with scenarios, test_tabs {
  play(() => {
    log_a_fortnight(housekeeper("Ann"))
    tab = laundry().open_tab("/")
    expect tab.texts(css(".zone .total")) == ["31", "32", "3"]
    expect tab.texts(css(".zone .ages"))
      == ["Out up to 3 days", "Out 4 to 14 days", "Out over 14 days"]
    expect tab.texts(css(".bag strong")) == ["3 days", "4 days", "14 days", "15 days"]
    expect tab.texts(css(".bag small")) == ["Bag 4", "Bag 3", "Bag 2", "Bag 1"]
    expect tab.texts(css(".washing .cloth")) == ["1 sheet", "30 pillowcases"]
    expect tab.texts(css(".late .cloth")) == ["20 sheets", "5 sheets", "7 towels"]
    expect tab.texts(css(".missing .cloth")) == ["3 towels"]

    // The fullest bag has 31 pieces and hangs by 120 pixels.
    expect tab.attribute(css(".late .towels"), "style") == "padding-bottom: 27px;"
    expect row_figures(tab, 1) == "1 25 0 26 0"
    expect row_figures(tab, 2) == "0 7 3 10 0"
    expect row_figures(tab, 3) == "30 0 0 30 2"
    expect tab.texts(css(".extras strong")) == ["2 pillowcases"]
    expect not tab.is_visible("Send a bag") and not tab.is_visible("Count a delivery")
  })
}

test "an open overview follows other people's counts, and new terms" with scenarios, test_tabs {
  play(() => {
    (tab, hana) = (housekeeper("Ann").open_tab("/"), head())
    expect tab.texts(css(".zone .total")) == ["0", "0", "0"] and tab.is_visible("Send a bag")
    _ = send(hana, tally(8, towels: 6))
    expect becomes_true(5s, () => tab.texts(css(".zone .total")) == ["0", "6", "0"])
    set_terms(hana, Terms { missing_days: 7 })
    expect becomes_true(5s, () => tab.texts(css(".zone .total")) == ["0", "0", "6"])
  })
}

test "a bag goes missing at midnight, and a late return still settles it first" with scenarios {
  play(() => {
    ann = housekeeper("Ann")
    _ = send(ann, tally(14, sheets: 3))
    _ = send(ann, tally(0, sheets: 5))
    wait(14h)
    expect figures_of(ann, :sheets).missing == 0
    wait(1h)
    expect figures_of(ann, :sheets).missing == 3
    _ = receive(ann, tally(-1, sheets: 4))
    sheets = figures_of(ann, :sheets)
    expect sheets.missing == 0 and sheets.washing == 4
  })
}

test "everyone sees what's probably lost as part of what's owed, until it's written off"
    with scenarios, test_tabs {
  set_time_limit(2m)
  play(() => {
    (hana, lena) = (head(), laundry())
    log_seven_bags(hana)
    tab = [copy hana, copy lena, housekeeper("Ann")][each(0..3)].open_tab("/")
    expect tab.texts(css(".zone .total")) == ["20", "5", "0"]
    expect tab.texts(css(".probably-lost dd"))
      == ["5", "of the 25 owed", "0", "none owed", "0", "none owed"]
    expect tab.is_visible("See why")
    for person in [hana, lena] { consent_for_bag(person, 5) }
    expect becomes_true(
      5s,
      () => tab.texts(css(".probably-lost dd"))[..2] == ["0", "of the 20 owed"],
    )
    expect not tab.is_visible("See why")
  })
}

test "the newest five extras are listed, and the log has the rest" with scenarios, test_tabs {
  play(() => {
    hana = head()
    for age in 2..=7 { _ = receive(hana, tally(age, towels: age)) }
    _ = send(hana, tally(0, towels: 1))
    tab = hana.open_tab("/")
    expect tab.texts(css(".extras strong"))
      == ["2 towels", "3 towels", "4 towels", "5 towels", "6 towels"]
    expect row_figures(tab, 2) == "1 0 0 1 27"
    tab.click("See all extras")
    expect tab.count(css(".row-link")) == 6
  })
}
