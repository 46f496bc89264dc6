// Reads the saved log as a ledger for each kind.
import time
import tzdata
import ../share/linen { Kind }
import ./ledger { Ledger, Movement }
import ./state { State }

// The date at the guesthouse.
pub fn today(db: State, now: Moment) -> time.Date {
  zone = tzdata.load(db.agreement.terms.time_zone) else panic("only a known zone is saved")
  zone.to_local(now).date
}

pub fn ledger(db: State, kind: Kind) -> Ledger { Ledger(movements(db, kind)) }

// Leaves out the counts that are dated after `last_day`.
pub fn ledger_through(db: State, kind: Kind, last_day: time.Date) -> Ledger {
  Ledger(movements(db, kind).filter(movement => movement.label.date <= last_day))
}

fn movements(db: State, kind: Kind) -> List<Movement> {
  var found = List<Movement>()
  for row in db.entries.all() {
    (id, entry) = (row.key(), row.value())
    quantity = entry.tally.counts.get(kind)
    found.push(Movement { label: entry.label(id), direction: entry.direction, quantity })
  }

  found
}
