import test_tabs
import extra/data_table { Query }
import server/scenarios { anonymous, becomes_true }
import server/two_worlds
import ./log
import ./helpers/cast { head, housekeeper, laundry, play }
import ./helpers/steps { haggle, send, tally, try_counting }

test "housekeepers share a note on a bag, and the laundry isn't offered it"
    with scenarios, test_tabs {
  play(() => {
    (hana, lena) = (head(), laundry())
    bag = send(hana, tally(0, towels: 3))
    (tab, office) = (housekeeper("Ann").open_tab("/log/{bag}"), hana.open_tab("/log/{bag}"))
    tab.type("House note", "Room 4, wine stain")
    tab.click("Save the note")
    expect becomes_true(5s, () => office.value("House note") == "Room 4, wine stain")
    expect hana.open_tab("/log/{bag}").value("House note") == "Room 4, wine stain"
    expect not lena.open_tab("/log/{bag}").is_visible("Save the note")

    overwriting = Server.notes.write(bag, Edit.of("", "All fine"))
    expect hana.send(overwriting) fails e and e.code == "changed_elsewhere"
    expect lena.send(overwriting) fails e and e.kind is :forbidden
  })
}

test "nothing tells the laundry that there's a note" with scenarios {
  set_time_limit(5m)
  two_worlds.run(play, worlds => {
    (hana, lena) = (head(), laundry())
    bag = send(hana, tally(0, towels: 3))
    _ = worlds.secretly(owner: hana, outsiders: [lena, anonymous()], () => {
      hana.post_call(Server.notes.write(bag, Edit.of("", "Lipstick")))
    })

    haggle(hana, lena)
    for outsider in [lena, anonymous()] {
      try_counting(outsider, bag)
      _ = outsider.post_call(Server.log.page(Query { search: "lipstick" }))
    }
  })
}
