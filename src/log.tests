import test_tabs { css }
import server/scenarios
import ./counting { send, tally }
import ./figures { log_a_fortnight, row_figures }
import ./main { play }
import ./people { head, housekeeper, laundry }

test "the log lists every count, newest first, with what became of it" with scenarios, test_tabs {
  play(() => {
    tab = laundry().open_tab("/log")
    expect tab.is_visible("No bags have been sent yet.")
    log_a_fortnight(housekeeper("Ann"))
    tab.reload()
    expect tab.texts(css(".row-link"))
      == ["Bag 4", "Delivery 2", "Bag 3", "Delivery 1", "Bag 2", "Bag 1"]
    expect tab.texts(css("tbody .badge"))
      == ["31 in the wash", "2 extra", "20 late", "All credited", "12 late", "3 missing"]
    expect row_figures(tab, 4) == "11 4 1"
  })
}

test "the log can be searched, filtered, turned round and paged" with scenarios {
  play(() => {
    ann = housekeeper("Ann")
    log_a_fortnight(ann)
    _ = send(head(), tally(20, towels: 1))
    expect titles(ann, Query { search: "head" }) == ["Bag 5"]
    expect titles(ann, Query { filter: "status:settled,status:extra" }) == ["Delivery 2", "Bag 5"]
    expect titles(ann, Query { filter: "direction:delivery", sort: "date" })
      == ["Delivery 1", "Delivery 2"]
    expect titles(ann, Query { page: 2, page_size: 5 }) == ["Bag 1", "Bag 5"]
  })
}

test "every box can be checked, but a far longer filter is refused" with scenarios {
  play(() => {
    hana = head()
    _ = send(hana, tally(0, towels: 1))
    every_box = Status.all.map(it => Text("status:{it.name}"))
      + Direction.all.map(it => Text("direction:{it.name}"))
    expect titles(hana, Query { filter: every_box.join(",") }) == ["Bag 1"]

    made_up = List.filled_by(1_000, i => Text("status:{i}"))
    expect titles(hana, Query { filter: made_up.join(",") }) fails e and e.kind is :invalid
  })
}

fn titles(reader: scenarios.TestClient, query: Query) -> List<Text> {
  reader.send(Server.log.page(query)).rows.map(row => row.title)
}
