import time
import server/scenarios { TestClient, anonymous, wait }
import ./helpers/cast { head, laundry, play }
import ./helpers/samples { log_with_notes, longest_note, missing_sheets, tricky_note }
import ./helpers/steps { cancel, consent_for_bag, receive, recount, send, tally, write_note }

// Adds up one kind's column, as a bookkeeper would, over the rows of that month that say `what`.
// This isn't among the helpers, since `sheet_of` is private.
pub fn month_total(db: State, month: time.YearMonth, what: Str, kind: Kind) -> Int {
  var sheet = sheet_of(db, _ => ""), total = 0
  for line in sheet.take_text().replace("\"", "").lines() {
    cells = line.split(',').list()
    if cells[0].starts_with(month.text()) and cells[1] == what {
      total += cells[3 + Int(kind)].to_int() else panic("not a number")
    }
  }

  total
}

test "the spreadsheet has each count and write-off that stands, by date" with scenarios {
  play(() => {
    (hana, lena) = missing_sheets(5)
    for person in [copy lena, copy hana] { consent_for_bag(person, 2) }
    _ = receive(hana, tally(21, towels: 4, pillowcases: 1))
    cancel(hana, send(hana, tally(0, towels: 9)))
    expect lena.get("/linen-log.csv").body.replace("\"", "").lines() == [
      "Date,What,Entry,Sheets,Towels,Pillowcases,By,Note",
      "2027-02-08,Delivered,Delivery 1,0,4,1,Head housekeeper,",
      "2027-02-09,Sent,Bag 1,5,0,0,Head housekeeper,",
      "2027-03-01,Written off,Bag 1,2,0,0,Head housekeeper and Lena,",
    ]
    expect anonymous().get("/linen-log.csv").status() == 401
  })
}

test "a write-off isn't listed before its bag was sent" with scenarios {
  play(() => {
    (hana, lena) = missing_sheets(5)
    for person in [copy lena, copy hana] { consent_for_bag(person, 2) }
    wait(24h)
    recount(hana, 1, tally(-1, sheets: 5))
    expect lena.get("/linen-log.csv").body.replace("\"", "").lines()[1..] == [
      "2027-03-02,Sent,Bag 1,5,0,0,Head housekeeper,",
      "2027-03-02,Written off,Bag 1,2,0,0,Head housekeeper and Lena,",
    ]
  })
}

// The spreadsheet's last column, with its heading.
fn note_column(reader: TestClient) -> List<Text> {
  rows = csv.rows(reader.get("/linen-log.csv").body, ',')
  expect rows.all(row => row.size == 8) and rows[0][6] == "By"
  rows.map(row => row[7])
}

test "the last column has each count's note, but not for a write-off or the laundry"
    with scenarios {
  play(() => {
    ((ann, _), hana, lena) = (log_with_notes(), head(), laundry())
    for person in [copy lena, copy hana] { consent_for_bag(person, 2) }
    for reader in [hana, ann] {
      expect note_column(reader) == [
        "Note",
        "Room 12, wine stain",
        "Room 7, torn hem",
        "",
        "Stain still there. Café napkin mixed in",
        "",
      ]
    }

    expect lena.get("/linen-log.csv").body.contains("Written off,Bag 2,0,2,0")
    expect note_column(lena) == ["Note", "", "", "", "", ""]
  })
}

test "a note stays with its count when others are canceled or redated" with scenarios {
  play(() => {
    (ann, bo) = log_with_notes()
    cancel(bo, 2)
    recount(ann, 1, tally(1, sheets: 10))
    expect note_column(ann)
      == ["Note", "", "Stain still there. Café napkin mixed in", "Room 12, wine stain"]
  })
}

test "a whole note is in one cell, which isn't run or converted" with scenarios {
  play(() => {
    (ann, _) = log_with_notes()
    cells: List<(Text, Text)> = [
      (longest_note("a torn "), longest_note("a torn ")),
      (tricky_note, "'{tricky_note}"),
      ("Room 12\n- wine stain\n- torn hem", "Room 12\n'- wine stain\n'- torn hem"),
      ("3-4", "'3-4"),
      ("007", "'007"),
      ("12", "12"),
      (" \n", ""),
    ]
    for (note, cell) in cells {
      write_note(ann, 3, note)
      column = note_column(ann)
      expect column.size == 5 and column[3] == cell
    }
  })
}
