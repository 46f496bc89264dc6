// What the claims know of a ledger's totals up to a point in the log. Nothing runs any of this.
import time
import ../../share/linen { Direction, Kind }
import ../../share/settling { Label, Share, pieces_in }
import ../books { is_ledger_of, sum_by_entry }
import ../ledger { Ledger, Receipt, share_of }
import ./on_record { counted, is_logged, pieces_of, written_off }
import ../state { State }

// The log goes by date, and within a day by id. A name that ends in `up_to` takes one of these.
pub spec data Point { day: Int, id: Int }

pub spec fn end_of(day: Int) -> Point { Point { day, id: Int.max_value() } }
pub spec fn end_of_log() -> Point { end_of(Int.max_value()) }

spec fn just_before(label: Label) -> Point {
  Point { day: label.date.day_number(), id: label.id - 1 }
}

spec fn just_after(label: Label) -> Point { Point { day: label.date.day_number(), id: label.id } }

pub spec fn Point.has(self, date: time.Date, id: Int) -> Bool {
  date.day_number() < @day or (date.day_number() == @day and id <= @id)
}

pub spec fn counted_up_to(db: State, direction: Direction, kind: Kind, point: Point) -> Int {
  db.entries.entries().sum(row => if point.has(row.1.tally.date, row.0) {
    pieces_of(row.1, direction, kind)
  } else {
    0
  })
}

// This goes by when the bags left, and not by when the write-offs were agreed.
pub spec fn written_off_up_to(db: State, kind: Kind, sent: Point) -> Int {
  db.entries.entries()
    .sum(row => if sent.has(row.1.tally.date, row.0) { written_off(db, row.0, kind) } else { 0 })
}

pub spec fn pieces_up_to(shares: [Share], sent: Point) -> Int {
  claim 0 <= result <= pieces_in(shares)

  shares.sum(it => if sent.has(it.bag.date, it.bag.id) { it.quantity } else { 0 })
}

pub spec fn credited_up_to(account: Ledger, then: Point) -> Int {
  account.receipts.sum(it => if then.has(it.delivery.date, it.delivery.id) {
    pieces_in(it.credits)
  } else {
    0
  })
}

// What the bags that had left by `sent` were still owed `then`. It's either out now, or came later.
pub spec fn owed_at(account: Ledger, sent: Point, then: Point) -> Int {
  pieces_up_to(account.shortages, sent)
    + account.receipts.sum(it => if then.has(it.delivery.date, it.delivery.id) {
      0
    } else {
      pieces_up_to(it.credits, sent)
    })
}

spec fn back_to(account: Ledger, sent: Point) -> Int {
  account.receipts.sum(it => pieces_up_to(it.credits, sent))
}

spec fn brought_up_to(account: Ledger, then: Point) -> Int {
  account.receipts.sum(it => receipt_up_to(it, then))
}

spec fn receipt_up_to(receipt: Receipt, then: Point) -> Int {
  if not then.has(receipt.delivery.date, receipt.delivery.id) { return 0 }
  pieces_in(receipt.credits) + receipt.excess
}

// ## Adding up an entry at a time

pub proof fn shares_by_entry(db: State, shares: [Share], sent: Point) {
  require every share in shares { is_logged(db, share.bag) }
  claim pieces_up_to(shares, sent)
    == db.entries.entries()
      .sum(row => if sent.has(row.1.tally.date, row.0) { share_of(shares, row.0) } else { 0 })

  sum_by_entry(
    db,
    shares,
    it => it.bag.id,
    it => if sent.has(it.bag.date, it.bag.id) { it.quantity } else { 0 },
  )
}

proof fn credits_by_entry(account: Ledger, db: State, kind: Kind, sent: Point) {
  require is_ledger_of(account, db, kind)
  claim back_to(account, sent)
    == db.entries.entries()
      .sum(row => if sent.has(row.1.tally.date, row.0) { account.credited_to(row.0) } else { 0 })

  rows = db.entries.entries()
  prove every it in account.receipts {
    pieces_up_to(it.credits, sent) == rows.sum(row => if sent.has(row.1.tally.date, row.0) {
      share_of(it.credits, row.0)
    } else {
      0
    })
  } by {
    shares_by_entry(db, it.credits, sent)
  }

  sum_by_rows_or_columns(
    account.receipts,
    rows,
    (it, row) => if sent.has(row.1.tally.date, row.0) { share_of(it.credits, row.0) } else { 0 },
    it => pieces_up_to(it.credits, sent),
    row => if sent.has(row.1.tally.date, row.0) { account.credited_to(row.0) } else { 0 },
  )
}

proof fn bags_balance(account: Ledger, db: State, kind: Kind, sent: Point) {
  require is_ledger_of(account, db, kind)
  claim back_to(account, sent)
      + written_off_up_to(db, kind, sent)
      + pieces_up_to(account.shortages, sent)
    == counted_up_to(db, :bag, kind, sent)

  shares_by_entry(db, account.shortages, sent)
  credits_by_entry(account, db, kind, sent)
}

proof fn deliveries_balance(account: Ledger, db: State, kind: Kind, then: Point) {
  require is_ledger_of(account, db, kind)
  claim brought_up_to(account, then) == counted_up_to(db, :delivery, kind, then)

  prove every row in db.entries.entries() {
    account.receipts.sum(it => if it.delivery.id == row.0 { receipt_up_to(it, then) } else { 0 })
      == if then.has(row.1.tally.date, row.0) { pieces_of(row.1, :delivery, kind) } else { 0 }
  } by {
    prove account.brought_in_delivery(row.0) == pieces_of(row.1, :delivery, kind)
    prove every it in account.receipts {
      it.delivery.id != row.0 or it.delivery.date == row.1.tally.date
    }
  }

  sum_by_entry(db, account.receipts, it => it.delivery.id, it => receipt_up_to(it, then))
}

// ## What follows from settling the oldest bag first

// While any of these bags is short, every return has gone to one of them.
pub proof fn owed_is_a_balance(account: Ledger, db: State, kind: Kind, sent: Point, then: Point) {
  require is_ledger_of(account, db, kind)
  claim owed_at(account, sent, then) == max(
    0,
    counted_up_to(db, :bag, kind, sent)
      - written_off_up_to(db, kind, sent)
      - credited_up_to(account, then),
  )

  bags_balance(account, db, kind, sent)
  short_bags_have_every_return(account, sent, then)
}

proof fn short_bags_have_every_return(account: Ledger, sent: Point, then: Point) {
  require account.settles_oldest_first()
  claim owed_at(account, sent, then) == max(
    0,
    pieces_up_to(account.shortages, sent) + back_to(account, sent) - credited_up_to(account, then),
  )

  if account.receipts.find_where(
    it => then.has(it.delivery.date, it.delivery.id)
      and pieces_up_to(it.credits, sent) < pieces_in(it.credits)
  ) is some(i) {
    prove any newer in account.receipts[i].credits { not sent.has(newer.bag.date, newer.bag.id) }
    prove pieces_up_to(account.shortages, sent) == 0
    prove every it in account.receipts {
      then.has(it.delivery.date, it.delivery.id) or pieces_up_to(it.credits, sent) == 0
    }

    prove owed_at(account, sent, then) == 0
    prove back_to(account, sent) <= credited_up_to(account, then)
  }
}

// Deliveries are credited as early as can be. So no other write-offs would have let more be
// credited, unless they let some bag get back more than it's due here.
pub proof fn nothing_credits_more(
  ours: Ledger,
  db: State,
  theirs: Ledger,
  other: State,
  kind: Kind,
  then: Point,
) {
  require is_ledger_of(ours, db, kind) and is_ledger_of(theirs, other, kind)
  require identical(db.entries, other.entries)
  require fits_within(theirs, ours)
  claim credited_up_to(theirs, then) <= credited_up_to(ours, then)

  deliveries_balance(ours, db, kind, then)
  deliveries_balance(theirs, other, kind, then)
  if ours.receipts.find_last_where(
    it => it.excess > 0 and then.has(it.delivery.date, it.delivery.id)
  ) is some(i) {
    // That delivery settled every earlier bag, and all that has come since was credited.
    last = ours.receipts[i].delivery
    (sent, spill) = (just_before(last), just_after(last))
    excess_leaves_no_bag_short(ours, i)
    prove theirs.credited_to(last.id) <= 0 by { prove ours.brought_in_delivery(last.id) > 0 }
    returns_go_to_earlier_bags(theirs, last)
    bags_get_back_no_more(ours, db, theirs, other, kind, sent)
    prove credited_up_to(theirs, spill) <= credited_up_to(ours, spill)

    deliveries_balance(ours, db, kind, spill)
    deliveries_balance(theirs, other, kind, spill)
    only_excess_is_not_credited(ours, spill, then)
    only_excess_is_not_credited(theirs, spill, then)
    prove has_no_excess_between(ours, spill, then)
  } else {
    prove credited_up_to(ours, then) == brought_up_to(ours, then)
    prove credited_up_to(theirs, then) <= brought_up_to(theirs, then)
  }
}

proof fn excess_leaves_no_bag_short(account: Ledger, i: Int) {
  require account.settles_oldest_first()
  require 0 <= i < account.receipts.size and account.receipts[i].excess > 0

  spec sent = just_before(account.receipts[i].delivery)
  spec spill = just_after(account.receipts[i].delivery)
  claim pieces_up_to(account.shortages, sent) == 0
  claim back_to(account, sent) <= credited_up_to(account, spill)

  prove every it in account.receipts {
    spill.has(it.delivery.date, it.delivery.id) or pieces_up_to(it.credits, sent) == 0
  }
}

proof fn returns_go_to_earlier_bags(account: Ledger, last: Label) {
  require account.settles_oldest_first()
  claim credited_up_to(account, just_after(last))
    <= back_to(account, just_before(last)) + account.credited_to(last.id)

  prove every it in account.receipts {
    if just_after(last).has(it.delivery.date, it.delivery.id) {
      pieces_in(it.credits)
        <= pieces_up_to(it.credits, just_before(last)) + share_of(it.credits, last.id)
    }
  } by {
    prove every credit in it.credits {
      just_before(last).has(credit.bag.date, credit.bag.id) or credit.bag.id == last.id
    }
  }
}

proof fn bags_get_back_no_more(
  ours: Ledger,
  db: State,
  theirs: Ledger,
  other: State,
  kind: Kind,
  sent: Point,
) {
  require is_ledger_of(ours, db, kind) and is_ledger_of(theirs, other, kind)
  require identical(db.entries, other.entries) and fits_within(theirs, ours)
  claim back_to(theirs, sent) <= back_to(ours, sent) + pieces_up_to(ours.shortages, sent)

  credits_by_entry(theirs, other, kind, sent)
  credits_by_entry(ours, db, kind, sent)
  shares_by_entry(db, ours.shortages, sent)
}

proof fn only_excess_is_not_credited(account: Ledger, from: Point, to: Point) {
  require from.day < to.day or (from.day == to.day and from.id <= to.id)

  spec credited = credited_up_to(account, to) - credited_up_to(account, from)
  spec brought = brought_up_to(account, to) - brought_up_to(account, from)
  claim credited <= brought
  claim if has_no_excess_between(account, from, to) { credited == brought }
}

spec fn has_no_excess_between(account: Ledger, from: Point, to: Point) -> Bool {
  every it in account.receipts {
    it.excess == 0
      or from.has(it.delivery.date, it.delivery.id)
      or not to.has(it.delivery.date, it.delivery.id)
  }
}

// No bag gets back more in `theirs` than it's due in `ours`.
pub spec fn fits_within(theirs: Ledger, ours: Ledger) -> Bool {
  every id: Int {
    theirs.credited_to(id) <= ours.credited_to(id) + share_of(ours.shortages, id)
  }
}
