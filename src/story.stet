// What became of one bag's pieces, or where one delivery's went.
import calls
import fields
import time
import server/backend { Now, User }
import ../share/linen { Counts, Kind }
import ./account { Byline }
import ./books { Books }
import ./entry { Entry }
import ./log { LogRow }
import ./portions { Portions }
import ./state { State }

// The first line is the count and the last is the remainder. Those between make up the difference.
pub data Line { what: Text, link_id: Int? = none, date: time.Date? = none, counts: Counts }

pub Line is fields.Fields

pub data Story { row: LogRow, counted: Byline, lines: List<Line> }

export query of_entry(_user: User, db: State, now: Now, id: Int) -> Story {
  entry = db.entries.get(id) else fail calls.not_found("There's no such bag or delivery.")
  current = Books(db)
  row = LogRow(db, current, books.today(db, now), id, entry)
  (first, last) = if entry.direction is :bag {
    ("Sent", "Still owed")
  } else {
    ("Delivered", "Extra")
  }

  var lines: List<Line> = [Line { what: first, date: row.date, counts: row.counts }]
  lines.append(credit_lines(current, id, entry))
  lines.push(Line { what: last, counts: row.remainder })
  Story { row, counted: Byline(db, entry.counted), lines }
}

// A line for each delivery that this bag was credited from, or each bag that this delivery settled.
fn credit_lines(current: Books, id: Int, entry: Entry) -> List<Line> {
  var credited = Portions {}
  for kind in Kind.all {
    for receipt in current.ledger(kind).receipts {
      for credit in receipt.credits {
        if credit.bag.id == id { credited.set(receipt.delivery, kind, credit.quantity) }
        if receipt.delivery.id == id { credited.set(credit.bag, kind, credit.quantity) }
      }
    }
  }

  lead = if entry.direction is :bag { "Back in Delivery" } else { "Credited to Bag" }
  credited.oldest_first().map(other => Line {
    what: "{lead} {other.label.number}",
    link_id: other.label.id,
    date: other.label.date,
    counts: other.counts,
  })
}
