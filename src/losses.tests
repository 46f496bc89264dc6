import calls { Edit }
import test_tabs { css }
import server/scenarios { TestClient, wait }
import ../share/terms { Terms }
import ./agreement
import ./counting { receive, send, tally }
import ./figures
import ./laundry_emails { play_with_lena }
import ./people { head, housekeeper, laundry }
import ./shortages

with scenarios

// A bag of 20 sheets left every third day, from 21 days ago until 3 days ago. Each but the last was
// followed 3 days later by a delivery, unless that's 0 here. `parts` splits each bag into several.
pub fn log_seven_bags(hana: TestClient, brought: [Int] = [15, 20, 20, 20, 20, 20], parts: Int = 1) {
  for age in [21, 18, 15, 12, 9, 6, 3] {
    for _ in 0..parts { _ = send(hana, tally(age, sheets: 20 / parts)) }
  }

  for i, sheets in brought {
    if sheets > 0 { _ = receive(hana, tally(18 - 3 * i, sheets: sheets)) }
  }
}

pub fn sheets_lost(person: TestClient) -> Int {
  person.send(Server.figures.overview()).kinds[0].probably_lost
}

// These are for the first kind that has a loss, and end with today's.
pub fn gaps_shown(person: TestClient) -> List<Int> {
  person.send(Server.shortages.probably_lost())[0].estimate.gaps.map(gap => gap.pieces)
}

fn is_back_early(person: TestClient) -> Bool {
  person.send(Server.figures.overview()).is_back_early
}

pub fn set_terms(hana: TestClient, wanted: Terms) {
  saved = hana.send(Server.agreement.current()).terms
  _ = hana.send(Server.agreement.change(Edit.of(saved, wanted)))
}

test "a loss that newer bags keep making up is probably lost, however the bags are split" {
  play_with_lena(() => {
    hana = head()
    log_seven_bags(hana, parts: each(1, 4))
    kinds = hana.send(Server.figures.overview()).kinds
    expect kinds.map(row => (row.missing, row.probably_lost, row.owed))
      == [(0, 5, 25), (0, 0, 0), (0, 0, 0)]
    expect gaps_shown(hana) == List.filled(12, 5) + [25] and not is_back_early(hana)
  })
}

test "the loss of a whole bag shows too" {
  play_with_lena(() => {
    hana = head()
    log_seven_bags(hana, [0, 20, 20, 20, 20, 20])
    expect sheets_lost(hana) == 20 and not is_back_early(hana)
  })
}

test "nothing is probably lost if the laundry caught up in the period" {
  play_with_lena(() => {
    hana = head()
    log_seven_bags(hana, [15, 20, 20, 20, 25, 15])
    expect hana.send(Server.figures.overview()).bags.map(bag => bag.owed.sheets) == [5, 20]
    expect sheets_lost(hana) == 0 and hana.send(Server.shortages.probably_lost()).is_empty()
  })
}

test "the terms set the period, and when each bag is due" {
  (due_days, missing_days, lost) = each((3, 20, 5), (3, 21, 0), (4, 14, 0), (0, 365, 0))
  play_with_lena(() => {
    hana = head()
    log_seven_bags(hana)
    set_terms(hana, Terms { due_days, missing_days })
    expect sheets_lost(hana) == lost
  })
}

test "if the time zone goes back a day, tomorrow's delivery counts and tomorrow's bag isn't due" {
  play_with_lena(() => {
    hana = head()
    _ = send(hana, tally(20, sheets: 9))
    _ = receive(hana, tally(0, sheets: 4))
    _ = send(hana, tally(0, sheets: 30))
    set_terms(hana, Terms { due_days: 0, missing_days: 1, time_zone: "Pacific/Honolulu" })
    expect gaps_shown(hana) == [9, 9, 5] and sheets_lost(hana) == 5
    wait(1h)
    expect gaps_shown(hana) == [9, 9, 35] and sheets_lost(hana) == 9
  })
}

// ## Linen that's back early

test "an early delivery only counts while it's in the period" {
  age = each(12, 13)
  play_with_lena(() => {
    hana = head()
    _ = send(hana, tally(age + 2, pillowcases: 6))
    _ = receive(hana, tally(age, pillowcases: 1))
    expect is_back_early(hana) == (age == 12)
  })
}

test "everyone is told of early linen, and the head housekeeper is led to the terms"
    with test_tabs {
  set_time_limit(2m)
  play_with_lena(() => {
    hana = head()
    log_seven_bags(hana)
    tab = hana.open_tab("/")
    expect tab.count(css(".early")) == 0
    set_terms(hana, Terms { due_days: 4 })
    for other in [laundry(), housekeeper("Ann")] {
      expect other.open_tab("/").texts(css(".early"))
        == ["Linen is coming back early, which can hide a loss."]
    }

    wait(3s)
    tab.click("Check the usual days in the terms")
    expect tab.has_text(css("main"), "Enter the laundry's quickest regular turnaround")
  })
}
