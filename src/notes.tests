import test_tabs
import extra/data_table { Query }
import server/scenarios { TestClient, anonymous, becomes_true }
import server/two_worlds
import ./access { try_counting }
import ./counting { receive, send, tally }
import ./log
import ./main { play }
import ./people { head, housekeeper, laundry }
import ./writing_off { haggle }

pub fn write_note(writer: TestClient, id: Int, text: Str) {
  saved = writer.send(Server.notes.of_entry(id)) else panic("they may not read notes")
  _ = writer.send(Server.notes.write(id, Edit.of(saved, text)))
}

// Logs Bags 1 to 3 and Delivery 1, whose ids are 1 to 4, and returns Ann and Bo. Bag 3 has no note.
pub fn log_with_notes() -> (TestClient, TestClient) {
  (ann, bo) = (housekeeper("Ann"), housekeeper("Bo"))
  write_note(ann, send(ann, tally(6, sheets: 10)), "Room 12, wine stain")
  write_note(bo, send(bo, tally(5, towels: 8)), "Room 7, torn hem")
  _ = send(ann, tally(4, sheets: 6))
  write_note(bo, receive(bo, tally(2, sheets: 10)), "Stain still there. Café napkin mixed in")
  (ann, bo)
}

// It has 1,000 characters, and ends in "zipper".
pub fn longest_note(filler: Str) -> Text { "{filler.repeat(994 / filler.char_count())}zipper" }

pub const tricky_note = "=2+2, \"blue\" set\n<b>Room 9</b>"

test "housekeepers share a note on a bag, and the laundry isn't offered it"
    with scenarios, test_tabs {
  play(() => {
    (hana, lee) = (head(), laundry())
    bag = send(hana, tally(0, towels: 3))
    (tab, office) = (housekeeper("Ann").open_tab("/log/{bag}"), hana.open_tab("/log/{bag}"))
    tab.type("House note", "Room 4, wine stain")
    tab.click("Save the note")
    expect becomes_true(5s, () => office.value("House note") == "Room 4, wine stain")
    expect hana.open_tab("/log/{bag}").value("House note") == "Room 4, wine stain"
    expect not lee.open_tab("/log/{bag}").is_visible("Save the note")

    overwriting = Server.notes.write(bag, Edit.of("", "All fine"))
    expect hana.send(overwriting) fails e and e.code == "changed_elsewhere"
    expect lee.send(overwriting) fails e and e.kind is :forbidden
  })
}

test "nothing tells the laundry that there's a note" with scenarios {
  set_time_limit(5m)
  two_worlds.run(play, worlds => {
    (hana, lee) = (head(), laundry())
    bag = send(hana, tally(0, towels: 3))
    _ = worlds.secretly(owner: hana, outsiders: [lee, anonymous()], () => {
      hana.post_call(Server.notes.write(bag, Edit.of("", "Lipstick")))
    })

    haggle(hana, lee)
    for outsider in [lee, anonymous()] {
      try_counting(outsider, bag)
      _ = outsider.post_call(Server.log.page(Query { search: "lipstick" }))
    }
  })
}
