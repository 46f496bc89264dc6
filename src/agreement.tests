import test_tabs { css }
import server/scenarios
import ./helpers/cast { head, housekeeper, laundry, play }

test "the head housekeeper sets the terms, and the laundry reads them" with scenarios, test_tabs {
  play(() => {
    tab = head().open_tab("/terms")
    tab.type("Due back within", "7")
    tab.type("Missing after", "7")
    tab.click("Save")
    expect tab.is_visible("Allow more days than the laundry usually takes.")
    tab.type("Missing after", "21")
    tab.type("Time zone", "lisbon")
    tab.click("Europe/Lisbon")
    tab.click("Save")

    theirs = laundry().open_tab("/terms")
    expect theirs.value("Due back within") == "7" and theirs.value("Missing after") == "21"
    expect theirs.value("Time zone") == "Europe/Lisbon" and not theirs.is_visible("Save")
    expect theirs.has_text(css("main"), "Last set by Head housekeeper")
  })
}

test "nobody else can change the terms, and the time zone has to exist" with scenarios {
  play(() => {
    lenient = Server.agreement.change(Edit.of(Terms {}, Terms { missing_days: 300 }))
    for other in [laundry(), housekeeper("Ann")] {
      expect other.send(lenient) fails e and e.message == "Only the head housekeeper can do that."
    }

    nowhere = Server.agreement.change(Edit.of(Terms {}, Terms { time_zone: "Atlantis" }))
    expect head().send(nowhere) fails e and e.message == "Choose a time zone from the list."
  })
}
