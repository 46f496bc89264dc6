import test_tabs
import server/scenarios
import ./helpers/cast { housekeeper, play }
import ./helpers/readings { story_lines }
import ./helpers/samples { log_a_fortnight }

test "a bag shows which deliveries settled it, and a delivery which bags"
    with scenarios, test_tabs {
  play(() => {
    ann = housekeeper("Ann")
    log_a_fortnight(ann)
    tab = ann.open_tab("/log/2")
    expect story_lines(tab) == [
      "Sent: 6 7 4",
      "Back in Delivery 1: 1 0 1",
      "Back in Delivery 2: 0 0 3",
      "Still owed: 5 7 0",
    ]
    tab.click("Back in Delivery 2")
    expect story_lines(tab) == [
      "Delivered: 0 1 5",
      "Credited to Bag 1: 0 1 0",
      "Credited to Bag 2: 0 0 3",
      "Extra: 0 0 2",
    ]
    tab.visit("/log/99")
    expect tab.is_visible("There's no such bag or delivery.")
  })
}
