// What became of one bag's pieces, or where one delivery's went.
import fields
import time
import server/backend { Now, User }
import ../share/linen { Counts, Direction, Kind }
import ./access
import ./account { Byline }
import ./amending { Revision }
import ./books { Books }
import ./entry { Change, Tally }
import ./log { LogRow }
import ./portions { Portions }
import ./state { State }

// The first line is the count and the last is the remainder. Those between make up the difference.
pub data Line { what: Text, link_id: Int? = none, date: time.Date? = none, counts: Counts }

pub Line is fields.Fields

pub data ShownAmendment { change: Change, was: Tally, reason: Text, by: Byline }

pub data Story {
  row: LogRow,
  counted: Byline,
  lines: List<Line>,
  amendments: List<ShownAmendment>,
  revision: Revision,
  may_amend: Bool,
}

export query of_entry(user: User, db: State, now: Now, id: Int) -> Story {
  entry = access.entry_to_read(db, id)
  current = Books(db)
  row = LogRow(db, current, books.today(db, now), id, entry)
  Story {
    lines: lines_of(db, current, row),
    row,
    counted: Byline(db, entry.counted),
    amendments: entry.amendments.map(it => ShownAmendment {
      change: it.change,
      was: it.was,
      reason: it.reason,
      by: Byline(db, it.stamp),
    }),
    revision: Revision(id, entry),
    may_amend: access.may_amend(user.id, user.role, entry),
  }
}

fn lines_of(db: State, current: Books, row: LogRow) -> List<Line> {
  (first, last) = if row.direction is :bag {
    ("Sent", "Still owed")
  } else {
    ("Delivered", "Extra")
  }

  var lines: List<Line> = [Line { what: first, date: row.date, counts: row.counts }]
  if row.status is :canceled { return lines }
  lines.append(credit_lines(current, row.id, row.direction))
  if write_off_line(db, row.id) is some(line) { lines.push(line) }
  lines.push(Line { what: last, counts: row.remainder })
  lines
}

// A line for each delivery that this bag was credited from, or each bag that this delivery settled.
fn credit_lines(current: Books, id: Int, direction: Direction) -> List<Line> {
  var credited = Portions()
  for kind in Kind.all {
    for receipt in current.ledger(kind).receipts {
      for credit in receipt.credits {
        if credit.bag.id == id { credited.set(receipt.delivery, kind, credit.quantity) }
        if receipt.delivery.id == id { credited.set(credit.bag, kind, credit.quantity) }
      }
    }
  }

  lead = if direction is :bag { "Back in Delivery" } else { "Credited to Bag" }
  credited.oldest_first().map(other => Line {
    what: "{lead} {other.label.number}",
    link_id: other.label.id,
    date: other.label.date,
    counts: other.counts,
  })
}

// All of a bag's write-offs share one line, which has the date of the latest.
fn write_off_line(db: State, id: Int) -> Line? {
  date = try db.write_offs.all().under(id).values().map(agreed => agreed.date).max()
  var counts = Counts {}
  for kind in Kind.all { counts.set(kind, db.written_off(id, kind)) }
  Line { what: "Written off", date, counts }
}
