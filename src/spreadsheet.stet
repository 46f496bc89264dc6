// The whole log and its write-offs, as a file for the accounts.
import csv
import server/backend
import server/http { Request, SignedIn }
import server/sheets
import server/verbs { Verbs }
import ../share/linen { Counts, Kind }
import ./account
import ./entry { Tally }
import ./state { database, State }
import ./write_off { Side, WriteOff }

pub fn add_routes(edit router: backend.Router) {
  router.read("GET /linen-log.csv", (_caller: SignedIn<Text>, request: Request) => {
    database.read(request, db => sheets.download("linen-log.csv", sheet_of(db)))
  })
}

data Row { what: Text, title: Text, tally: Tally, by: Text }

fn sheet_of(db: State) -> csv.Writer {
  var rows = db.entries.all().values().filter(it => not it.is_canceled()).map(it => Row {
    what: if it.direction is :bag { "Sent" } else { "Delivered" },
    title: it.title(),
    tally: it.tally,
    by: account.name_of(db, it.counted.user_id),
  })

  rows.append(db.write_offs.all().map(row => write_off_row(db, row.key().0, row.value())))

  var sheet = csv.Writer.for_people(',')
  sheet.write_row(["Date", "What", "Entry", "Sheets", "Towels", "Pillowcases", "By"])
  for row in rows.sorted_by(row => row.tally.date) {
    sheet.write_cell(row.tally.date.text())
    sheet.write_cell(row.what)
    sheet.write_cell(row.title)
    for kind in Kind.all { sheet.write_cell("{row.tally.counts.get(kind)}") }
    sheet.write_cell(row.by)
    sheet.end_row()
  }

  sheet
}

fn write_off_row(db: State, bag_id: Int, agreed: WriteOff) -> Row {
  var counts = Counts {}
  counts.set(agreed.proposal.kind, agreed.from_its_bag())
  Row {
    what: "Written off",
    title: db.bag(bag_id).title(),
    tally: Tally { date: db.date_in_accounts(bag_id, agreed), counts },
    by: Side.all.map(side => Text(account.name_of(db, agreed.signer(side)))).join(" and "),
  }
}
