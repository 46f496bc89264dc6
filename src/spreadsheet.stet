// The whole log and its write-offs, as a file for the accounts.
import csv
import server/backend { User }
import server/http { Request }
import server/sheets
import server/verbs { Verbs }
import ../share/linen { Counts, Kind }
import ./account
import ./entry { Tally }
import ./notes
import ./state { database, State }
import ./write_off { Side, WriteOff }

pub fn add_routes(edit router: backend.Router) {
  router.read("GET /linen-log.csv", (user: User, request: Request) => {
    accounts = database.members()
    database.read(request, db => {
      sheets.download("linen-log.csv", sheet_of(db, id => notes.in_log(user, db, accounts, id)))
    })
  })
}

data Row { what: Text, title: Text, tally: Tally, by: Text, note: Text = "" }

fn sheet_of(db: State, note_of: fn(Int) -> Text) -> csv.Writer {
  standing = db.entries.all().to_list().filter(((_, it)) => not it.is_canceled())
  var rows = standing.map(((id, it)) => Row {
    what: if it.direction is :bag { "Sent" } else { "Delivered" },
    title: it.title(),
    tally: it.tally,
    by: account.name_of(db, it.counted.user_id),
    note: note_of(id),
  })

  rows.append(db.write_offs.all().map(row => write_off_row(db, row.key().0, row.value())))

  // The note is marked as words, so that a spreadsheet doesn't turn rooms 3-4 into a date.
  var sheet = csv.Writer.for_people(',', List.filled(7, csv.ColumnFormat.general) + [:words])
  sheet.write_row(["Date", "What", "Entry", "Sheets", "Towels", "Pillowcases", "By", "Note"])
  for row in rows.sorted_by(row => row.tally.date) {
    sheet.write_cell(row.tally.date.text())
    sheet.write_cell(row.what)
    sheet.write_cell(row.title)
    for kind in Kind.all { sheet.write_cell("{row.tally.counts.get(kind)}") }
    sheet.write_cell(row.by)
    sheet.write_cell(row.note)
    sheet.end_row()
  }

  sheet
}

fn write_off_row(db: State, bag_id: Int, agreed: WriteOff) -> Row {
  var counts = Counts {}
  counts.set(agreed.proposal.kind, agreed.from_its_bag())
  Row {
    what: "Written off",
    title: db.bag(bag_id).title(),
    tally: Tally { date: db.date_in_accounts(bag_id, agreed), counts },
    by: Side.all.map(side => Text(account.name_of(db, agreed.signer(side)))).join(" and "),
  }
}
