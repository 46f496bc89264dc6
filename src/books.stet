// Reads the saved log as a ledger for each kind.
import time
import tzdata
import ../share/linen { Counts, Kind }
import ../share/settling { Label }
import ./ledger { Ledger, Movement, place }
import ./state { State }

// The date at the guesthouse.
pub fn today(db: State, now: Moment) -> time.Date {
  zone = tzdata.load(db.agreement.terms.time_zone) else panic("only a known zone is saved")
  zone.to_local(now).date
}

// A change of time zone can put the guesthouse back before a bag's date, so this stops at 0.
pub fn age(bag: Label, on: time.Date) -> Int { max(0, on.day_number() - bag.date.day_number()) }

// Every kind's ledger. The maps have the bags that are still short, and the deliveries that brought
// too much, by id.
pub type Books {
  ledgers: List<Ledger> = [],
  owed: Map<Int, Remainder> = Map(),
  excess: Map<Int, Remainder> = Map(),
}

data Remainder { label: Label, counts: Counts = Counts {} }

pub fn Books.new(db: State) -> Books {
  var books = Books {}
  for kind in Kind.all { books.add(kind, Ledger(movements(db, kind))) }
  books
}

fn Books.add(edit self, kind: Kind, take account: Ledger) {
  for shortage in account.shortages {
    label = shortage.bag
    @owed.get_or_insert(label.id, Remainder { label }).counts.set(kind, shortage.quantity)
  }

  for receipt in account.receipts.filter(it => it.excess > 0) {
    label = receipt.delivery
    @excess.get_or_insert(label.id, Remainder { label }).counts.set(kind, receipt.excess)
  }

  @ledgers.push(account)
}

pub fn Books.ledger(self, kind: Kind) -> read Ledger { @ledgers[Int(kind)] }
pub fn Books.owed_to(self, bag_id: Int) -> Counts { @owed.get(bag_id)?.counts else Counts {} }

pub fn Books.excess_in(self, delivery_id: Int) -> Counts {
  @excess.get(delivery_id)?.counts else Counts {}
}

pub fn Books.open_bags(self) -> List<Label> { oldest_first(@owed) }
pub fn Books.overfull_deliveries(self) -> List<Label> { oldest_first(@excess) }

fn oldest_first(remainders: Map<Int, Remainder>) -> List<Label> {
  remainders.values().map(remainder => remainder.label).sorted_by(place)
}

// Leaves out the counts that are dated after `last_day`.
pub fn ledger_through(db: State, kind: Kind, last_day: time.Date) -> Ledger {
  Ledger(movements(db, kind).filter(movement => movement.label.date <= last_day))
}

fn movements(db: State, kind: Kind) -> List<Movement> {
  var found = List<Movement>()
  for row in db.entries.all() {
    (id, entry) = (row.key(), row.value())
    quantity = entry.tally.counts.get(kind)
    found.push(Movement { label: entry.label(id), direction: entry.direction, quantity })
  }

  found
}
