// Reads the saved log as a ledger for each kind.
import time
import tzdata
import ../share/linen { Direction, Kind }
import ../share/settling { Label, Share, pieces_in }
import ./ledger {
  Ledger, Movement, moved, moved_in_entry, only_listing_is_its_share, share_of, times_listed,
}
import ./portions { Portions }
import ./state { State }
import ./proofs/on_record {
  all_counted, all_written_off, counted, covers_write_offs, is_logged, written_off,
}

part proofs/books

// The date at the guesthouse.
pub fn today(db: State, now: Moment) -> time.Date {
  zone = tzdata.load(db.agreement.terms.time_zone) else panic("only a known zone is saved")
  zone.to_local(now).date
}

// A change of time zone can put the guesthouse back before a bag's date, so this stops at 0.
pub fn age(bag: Label, on: time.Date) -> Int { max(0, on.day_number() - bag.date.day_number()) }

// Every kind's ledger, with the bags that are still short and the deliveries that brought too much.
pub type Books { ledgers: List<Ledger>, pub owed: Portions, pub excess: Portions }

pub fn Books.new(db: State) -> Books {
  claim result.are_of(db)

  ledgers = Kind.all.map(kind => ledger_of(db, kind))
  var owed = Portions(), excess = Portions()
  for i, kind in Kind.all {
    invariant every other: Kind {
      owed.holds(other, if Int(other) < i { ledgers[Int(other)].shortages } else { [] })
    }

    invariant every _, bag in owed.by_id { is_logged(db, bag.label) }

    owed.set_all(kind, ledgers[i].shortages)
    for receipt in ledgers[i].receipts {
      if receipt.excess > 0 { excess.set(receipt.delivery, kind, receipt.excess) }
    }
  }

  Books { ledgers, owed, excess }
}

pub fn Books.ledger(self, kind: Kind) -> read Ledger { @ledgers[Int(kind)] }

pub fn ledger_of(db: State, kind: Kind) -> Ledger {
  // Each of a bag's pieces of this kind is back, written off or still out.
  claim if covers_write_offs(db) {
    every id: Int {
      result.credited_to(id) + written_off(db, id, kind) + share_of(result.shortages, id)
        == counted(db, :bag, id, kind)
    }
  }

  // A delivery's credits and excess come to just what it brought of this kind.
  claim if covers_write_offs(db) {
    every id: Int {
      result.brought_in_delivery(id) == counted(db, :delivery, id, kind)
    }
  }

  // So the same is true of the whole log.
  claim if covers_write_offs(db) {
    result.credited() + all_written_off(db, kind) + pieces_in(result.shortages)
        == all_counted(db, :bag, kind)
      and result.credited() + result.excess() == all_counted(db, :delivery, kind)
  }

  // The oldest bag is settled first, by the dates that the log has now.
  claim result.settles_oldest_first()
  claim every shortage in result.shortages { is_logged(db, shortage.bag) }
  claim every receipt in result.receipts {
    is_logged(db, receipt.delivery)
      and every credit in receipt.credits { is_logged(db, credit.bag) }
  }

  // No bag is listed as short twice.
  claim every id: Int { times_listed(result.shortages, id) <= 1 }

  claim if covers_write_offs(db) { is_ledger_of(result, db, kind) }

  found = movements(db, kind)
  proof {
    if covers_write_offs(db) { movements_add_up(found, db, kind) }
  }

  Ledger(found)
}

// Leaves out the counts that are dated after `last_day`.
pub fn ledger_through(db: State, kind: Kind, last_day: time.Date) -> Ledger {
  Ledger(movements(db, kind).filter(movement => movement.label.date <= last_day))
}

pub fn owed_to(db: State, bag_id: Int, kind: Kind) -> Int {
  claim result == share_of(ledger_of(db, kind).shortages, bag_id)
  claim if covers_write_offs(db) { result == still_out(db, bag_id, kind) }

  // So no piece can be written off twice, or without having been sent.
  claim if covers_write_offs(db) {
    result + written_off(db, bag_id, kind) <= counted(db, :bag, bag_id, kind)
  }

  account = ledger_of(db, kind)
  prove every receipt in account.receipts { share_of(receipt.credits, bag_id) >= 0 }
  proof only_listing_is_its_share(account.shortages, bag_id)
  account.shortages.first_where(shortage => shortage.bag.id == bag_id)?.quantity else 0
}

// A bag isn't due the pieces that were written off, so returns pass on to the next.
fn movements(db: State, kind: Kind) -> List<Movement> {
  claim every id: Int { has_entry_once(result, db, id, kind) }
  claim every movement in result { is_logged(db, movement.label) }

  var found = List<Movement>()
  for row in db.entries.all() {
    invariant every other: Int {
      if _rest.rows_left().has(other) {
        every movement in found { movement.label.id != other }
      } else {
        has_entry_once(found, db, other, kind)
      }
    }

    invariant every movement in found { is_logged(db, movement.label) }

    (id, entry) = (row.key(), row.value())
    if entry.is_canceled() { continue }
    quantity = entry.tally.counts.get(kind) - db.written_off(id, kind)
    found.push(Movement { label: entry.label(id), direction: entry.direction, quantity })
  }

  found
}
