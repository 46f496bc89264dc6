// Reads the saved log as a ledger for each kind.
import time
import tzdata
import ../share/linen { Kind }
import ../share/settling { Label }
import ./ledger { Ledger, Movement }
import ./portions { Portions }
import ./state { State }

// The date at the guesthouse.
pub fn today(db: State, now: Moment) -> time.Date {
  zone = tzdata.load(db.agreement.terms.time_zone) else panic("only a known zone is saved")
  zone.to_local(now).date
}

// A change of time zone can put the guesthouse back before a bag's date, so this stops at 0.
pub fn age(bag: Label, on: time.Date) -> Int { max(0, on.day_number() - bag.date.day_number()) }

// Every kind's ledger, with the bags that are still short and the deliveries that brought too much.
pub type Books { ledgers: List<Ledger>, pub owed: Portions, pub excess: Portions }

pub fn Books.new(db: State) -> Books {
  ledgers = Kind.all.map(kind => Ledger(movements(db, kind)))
  var owed = Portions {}, excess = Portions {}
  for i, kind in Kind.all {
    for shortage in ledgers[i].shortages { owed.set(shortage.bag, kind, shortage.quantity) }
    for receipt in ledgers[i].receipts {
      if receipt.excess > 0 { excess.set(receipt.delivery, kind, receipt.excess) }
    }
  }

  Books { ledgers, owed, excess }
}

pub fn Books.ledger(self, kind: Kind) -> read Ledger { @ledgers[Int(kind)] }

// Leaves out the counts that are dated after `last_day`.
pub fn ledger_through(db: State, kind: Kind, last_day: time.Date) -> Ledger {
  Ledger(movements(db, kind).filter(movement => movement.label.date <= last_day))
}

pub fn owed_to(db: State, bag_id: Int, kind: Kind) -> Int {
  shortages = Ledger(movements(db, kind)).shortages
  shortages.first_where(shortage => shortage.bag.id == bag_id)?.quantity else 0
}

// A proposal lapses once its bag is owed less than that. Call this after any change to the log.
pub fn drop_overtaken_proposals(edit db: State) {
  if db.pending.size() == 0 { return }  // This saves going through the log for nothing.
  current = Books(db)
  db.drop_proposals(it => it.consent.quantity > current.owed.counts_for(it.bag_id).get(it.kind))
}

// A bag isn't due the pieces that were written off, so returns pass on to the next.
fn movements(db: State, kind: Kind) -> List<Movement> {
  var found = List<Movement>()
  for row in db.entries.all() {
    (id, entry) = (row.key(), row.value())
    if entry.is_canceled() { continue }
    quantity = entry.tally.counts.get(kind) - db.written_off(id, kind)
    found.push(Movement { label: entry.label(id), direction: entry.direction, quantity })
  }

  found
}
