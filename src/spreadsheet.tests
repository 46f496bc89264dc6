import time
import server/scenarios { anonymous, wait }
import ./amending { cancel, recount }
import ./counting { receive, send, tally }
import ./main { play }
import ./writing_off { five_missing, says }

// Adds up one kind's column, as a bookkeeper would, over the rows of that month that say `what`.
pub fn month_total(db: State, month: time.YearMonth, what: Str, kind: Kind) -> Int {
  var sheet = sheet_of(db), total = 0
  for line in sheet.take_text().replace("\"", "").lines() {
    cells = line.split(',').list()
    if cells[0].starts_with(month.text()) and cells[1] == what {
      total += cells[3 + Int(kind)].to_int() else panic("not a number")
    }
  }

  total
}

test "the spreadsheet has each count and write-off that stands, by date" with scenarios {
  play(() => {
    (hana, lee) = five_missing()
    for person in [copy lee, copy hana] { says(person, 2) }
    _ = receive(hana, tally(21, towels: 4, pillowcases: 1))
    cancel(hana, send(hana, tally(0, towels: 9)))
    expect lee.get("/linen-log.csv").body.replace("\"", "").lines() == [
      "Date,What,Entry,Sheets,Towels,Pillowcases,By",
      "2027-02-08,Delivered,Delivery 1,0,4,1,Head housekeeper",
      "2027-02-09,Sent,Bag 1,5,0,0,Head housekeeper",
      "2027-03-01,Written off,Bag 1,2,0,0,Head housekeeper and Lee",
    ]
    expect anonymous().get("/linen-log.csv").status() == 401
  })
}

test "a write-off isn't listed before its bag was sent" with scenarios {
  play(() => {
    (hana, lee) = five_missing()
    for person in [copy lee, copy hana] { says(person, 2) }
    wait(24h)
    recount(hana, 1, tally(-1, sheets: 5))
    expect lee.get("/linen-log.csv").body.replace("\"", "").lines()[1..] == [
      "2027-03-02,Sent,Bag 1,5,0,0,Head housekeeper",
      "2027-03-02,Written off,Bag 1,2,0,0,Head housekeeper and Lee",
    ]
  })
}
