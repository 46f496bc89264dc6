import test_tabs { BrowserTab, css }
import server/scenarios { becomes_true, kill, start }
import ./helpers/cast { head, housekeeper, laundry, play }
import ./helpers/readings { row_figures }
import ./helpers/samples { log_a_fortnight, log_with_notes, longest_note, tricky_note }
import ./helpers/steps { cancel, send, tally, write_note }

test "the log lists every count, newest first, with what became of it" with scenarios, test_tabs {
  play(() => {
    tab = laundry().open_tab("/log")
    expect tab.is_visible("No bags have been sent yet.")
    log_a_fortnight(housekeeper("Ann"))
    tab.reload()
    expect tab.texts(css(".row-link"))
      == ["Bag 4", "Delivery 2", "Bag 3", "Delivery 1", "Bag 2", "Bag 1"]
    expect tab.texts(css("tbody .badge"))
      == ["31 in the wash", "2 extra", "20 late", "All credited", "12 late", "3 missing"]
    expect row_figures(tab, 4) == "11 4 1"
  })
}

test "the log can be searched, filtered, turned round and paged" with scenarios {
  play(() => {
    ann = housekeeper("Ann")
    log_a_fortnight(ann)
    _ = send(head(), tally(20, towels: 1))
    expect titles(ann, Query { search: "head" }) == ["Bag 5"]
    expect titles(ann, Query { filter: "status:settled,status:extra" }) == ["Delivery 2", "Bag 5"]
    expect titles(ann, Query { filter: "direction:delivery", sort: "date" })
      == ["Delivery 1", "Delivery 2"]
    expect titles(ann, Query { page: 2, page_size: 5 }) == ["Bag 1", "Bag 5"]
  })
}

test "every box can be checked, but a far longer filter is refused" with scenarios {
  play(() => {
    hana = head()
    _ = send(hana, tally(0, towels: 1))
    every_box = Status.all.map(it => Text("status:{it.name}"))
      + Direction.all.map(it => Text("direction:{it.name}"))
    expect titles(hana, Query { filter: every_box.join(",") }) == ["Bag 1"]

    made_up = List.filled_by(1_000, i => Text("status:{i}"))
    expect titles(hana, Query { filter: made_up.join(",") }) fails e and e.kind is :invalid
  })
}

test "a search of 2,000 bytes is answered, and one of 2,001 is refused" with scenarios {
  play(() => {
    hana = head()
    _ = send(hana, tally(0, towels: 1))
    expect found(hana, "a".repeat(2_000)).is_empty()
    expect found(hana, "a".repeat(2_001)) fails e and e.message == "That search is too long."
  })
}

// ## Notes

const note_start = css(".note-start")

// Each row's title, and then any note that it shows.
fn headings(tab: BrowserTab) -> List<Text> { tab.texts(css(".row-link, .note-start")) }

test "each row shows its own note, which was saved before a restart" with scenarios, test_tabs {
  play(() => {
    (ann, _) = log_with_notes()
    kill()
    start([])
    for reader in [ann, head()] {
      expect headings(reader.open_tab("/log")) == [
        "Delivery 1",
        "Stain still there. Café napkin mixed in",
        "Bag 3",
        "Bag 2",
        "Room 7, torn hem",
        "Bag 1",
        "Room 12, wine stain",
      ]
    }
  })
}

test "an open log follows a note, and shows nothing for a blank one" with scenarios, test_tabs {
  play(() => {
    (ann, bo) = log_with_notes()
    tab = ann.open_tab("/log")
    for blank in ["", " \n\u{a0}\t"] {
      write_note(bo, 1, "Room 12, candle wax")
      expect becomes_true(5s, () => headings(tab).last() == "Room 12, candle wax")
      write_note(bo, 1, blank)
      expect becomes_true(5s, () => tab.count(note_start) == 2)
      expect headings(tab).last() == "Bag 1"
    }
  })
}

test "a row has two lines of a long note, and its page has it all" with scenarios, test_tabs {
  play(() => {
    (ann, _) = log_with_notes()
    tab = ann.open_tab("/log")
    for note in [longest_note("a torn "), longest_note("W")] {
      expect note.char_count() == 1_000
      write_note(ann, 3, note)
      tab.visit("/log")
      for width in [1280, 390, 320] {
        tab.resize(width, 800)
        [_, long, short, _] = tab.bounding_boxes(note_start) else panic("each row has a note")
        expect (long.height / short.height).round() == 2.0 and long.x + long.width <= F64(width)
        expect not tab.overflows_horizontally(css("html"))
      }

      tab.click("Bag 3")
      expect tab.value("House note") == note
    }
  })
}

test "a note is shown as it was typed, without its blank lines" with scenarios, test_tabs {
  play(() => {
    (ann, _) = log_with_notes()
    write_note(ann, 3, tricky_note)
    write_note(ann, 2, "\n \nTorn hem\n\n")
    tab = ann.open_tab("/log")
    expect tab.texts(note_start)[1..3] == ["=2+2, \"blue\" set <b>Room 9</b>", "Torn hem"]
    heights = tab.bounding_boxes(note_start).map(box => box.height)
    expect heights.map(height => (height / heights[0]).round()) == [1.0, 2.0, 1.0, 1.0]
  })
}

test "no note is on a printout of the log, or sent to the laundry" with scenarios, test_tabs {
  play(() => {
    (ann, _) = log_with_notes()
    (printed, theirs) = (ann.open_tab("/log"), laundry().open_tab("/log"))
    printed.set_printing(true)
    for tab in [printed, theirs] {
      expect headings(tab) == ["Delivery 1", "Bag 3", "Bag 2", "Bag 1"]
    }

    expect not theirs.received_text().contains("wine stain")
  })
}

test "a search looks in the notes, and the filters and order apply to it" with scenarios {
  play(() => {
    (ann, _) = log_with_notes()
    for reader in [ann, head()] {
      expect found(reader, "STAIN") == ["Delivery 1", "Bag 1"]
      expect titles(reader, Query { search: "STAIN", sort: "date" }) == ["Bag 1", "Delivery 1"]
      expect titles(reader, Query { search: "STAIN", filter: "direction:bag" }) == ["Bag 1"]
      expect titles(reader, Query { search: "STAIN", filter: "status:credited" }) == ["Delivery 1"]
    }
  })
}

test "each word has to be in a count's own title, counter or note" with scenarios {
  play(() => {
    (ann, _) = log_with_notes()
    for search in ["cafe", "CAFÉ", "napk", "stain bo", "delivery bo napkin"] {
      expect found(ann, search) == ["Delivery 1"]
    }

    expect found(ann, "room 12") == ["Bag 1"] and found(ann, "ann") == ["Bag 3", "Bag 1"]
    expect found(ann, "wine hem").is_empty() and found(ann, "annroom").is_empty()
    write_note(ann, 3, longest_note("a torn "))
    expect found(ann, "zipper") == ["Bag 3"]
  })
}

test "a search goes by the note as it is now, even on a canceled count" with scenarios, test_tabs {
  play(() => {
    (ann, bo) = log_with_notes()
    write_note(bo, 1, "Room 12, candle wax")
    expect found(ann, "wine").is_empty() and found(ann, "wax") == ["Bag 1"]
    write_note(bo, 1, "")
    expect found(ann, "wax").is_empty()

    cancel(bo, 2)
    tab = ann.open_tab("/log")
    tab.type(css("input[type=search]"), "hem")
    expect becomes_true(5s, () => headings(tab) == ["Bag 2", "Room 7, torn hem"])
    expect tab.texts(css("tbody .badge")) == ["Canceled"]
  })
}

test "what a search finds is counted and paged" with scenarios {
  play(() => {
    (ann, _) = log_with_notes()
    for _ in 0..30 { write_note(ann, send(ann, tally(0, towels: 1)), "Attic") }
    for (page, size, first) in [(1, 25, "Bag 33"), (2, 5, "Bag 8")] {
      shown = ann.send(Server.log.page(Query { search: "attic", page }))
      expect shown.total == 30 and shown.rows.size == size and shown.rows[0].title == first
      expect shown.rows.all(row => row.note == "Attic")
    }
  })
}

test "the laundry's search only looks in titles and names" with scenarios {
  play(() => {
    _ = log_with_notes()
    lena = laundry()
    for search in ["stain", "stain bo", "room 12"] {
      expect lena.send(Server.log.page(Query { search })).total == 0
    }

    expect found(lena, "ann") == ["Bag 3", "Bag 1"]
  })
}

// A few letters, so that words often match. Some fold to another letter, to two, or to none.
const letters: [Str] = ["a", "N", "é", "E", "\u{301}", "ß", "s", "İ", "i", "Σ", "ς", "1", " ", "\n"]

fn spelled(picks: [u8]) -> Text {
  picks.map(pick => Text(letters[pick % letters.size])).join("")
}

test "a note is matched just as a title or a name is" (
  name: List<u8>,
  note: List<u8>,
  typed: [u8; 3],
) {
  row = LogRow {
    id: 1,
    title: "Bag 1",
    direction: :bag,
    date: tally(0).date,
    counts: tally(0, towels: 1).counts,
    counter: spelled(name),
    status: :settled,
    remainder: Counts {},
  }

  (words, text) = (Query { search: spelled(typed) }.search_words(), spelled(note))
  places: List<Text> = [row.title, row.counter, text]
  expect has_words(row, text, words)
    == words.all(word => places.any(place => text_search.contains(place, word)))
}

fn found(reader: scenarios.TestClient, search: Str) -> List<Text> {
  titles(reader, Query { search })
}

fn titles(reader: scenarios.TestClient, query: Query) -> List<Text> {
  reader.send(Server.log.page(query)).rows.map(row => row.title)
}
