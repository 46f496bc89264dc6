// Works out what's owed by going through the log in order. None of this is saved, so a count that's
// entered late or corrected can't leave a stale figure behind.
import ../share/linen { Direction, Pieces }
import ../share/settling { Label, Share, pieces_in }

// The pieces of one kind that a bag is due to get back, or that a delivery brought.
pub data Movement { label: Label, direction: Direction, quantity: Pieces }

// Where one delivery's pieces went.
pub data Receipt { delivery: Label, credits: List<Share>, excess: Pieces }

// One kind's account. It lists the bags that are still short, and the deliveries, oldest first.
pub data Ledger { shortages: List<Share> = [], receipts: List<Receipt> = [] }

pub fn Ledger.new(movements: [Movement]) -> Ledger {
  // Every piece that's due has come back or is still owed, and every piece that came back was
  // credited to a bag or is excess.
  claim pieces_in(result.shortages) + result.credited() == moved(movements, :bag)
  claim result.credited() + result.excess() == moved(movements, :delivery)

  // The same goes for each bag and each delivery by itself.
  claim result.balances_each_of(movements)

  // Each receipt's pieces went to the oldest bags that had left by then, and none was excess while
  // one of those was short.
  claim result.settles_oldest_first()
  claim result.takes_labels_from(movements)
  claim every id: Int {
    times_listed(result.shortages, id) <= movements.count(it => it.label.id == id)
  }

  var ledger = Ledger {}
  in_order = movements.sorted_by(movement => place(movement.label))
  for at, movement in in_order {
    invariant pieces_in(ledger.shortages) + ledger.credited() == moved(in_order[..at], :bag)
    invariant ledger.credited() + ledger.excess() == moved(in_order[..at], :delivery)
    invariant ledger.balances_each_of(in_order[..at])
    invariant ledger.takes_labels_from(movements)
    invariant every id: Int {
      times_listed(ledger.shortages, id) <= in_order[..at].count(it => it.label.id == id)
    }

    // The ledger stays in order, since nothing in it is newer than the next movement.
    invariant ledger.settles_oldest_first()
    invariant at == in_order.size or ledger.ends_by(in_order[at].label)

    if movement.quantity == 0 { continue }
    match movement.direction {
      :bag => ledger.shortages.push(Share { bag: movement.label, quantity: movement.quantity })
      :delivery => ledger.receive(movement.label, movement.quantity)
    }
  }

  ledger
}

fn Ledger.receive(edit self, delivery: Label, quantity: Pieces) {
  // A delivery is offered to the bags in the order that they left, and only to those that had left.
  proved require is_oldest_first(@shortages) and were_sent_by(@shortages, delivery)
  claim is_oldest_first(@shortages) and were_sent_by(@shortages, delivery)
  claim pieces_in(@shortages) + @credited() == pieces_in(old @shortages) + (old self).credited()
  claim @credited() + @excess() == (old self).credited() + (old self).excess() + quantity

  // It adds one receipt, whose credits are just what each bag is no longer owed.
  claim @receipts.last() is some(receipt)
    and identical(@receipts, old @receipts + [receipt])
    and identical(receipt.delivery, delivery)
    and pieces_in(receipt.credits) + receipt.excess == quantity
    and is_split(old @shortages, receipt.credits, @shortages)

  // If a bag is still short, no newer one was credited and nothing is excess.
  claim @receipts.last() is some(receipt) and every shortage in @shortages {
    were_sent_by(receipt.credits, shortage.bag) and receipt.excess == 0
  }

  settlement = settling.settle(edit @shortages, quantity)
  credits = settlement.credits.filter(credit => credit.quantity > 0)
  @receipts.push(Receipt { delivery, credits, excess: settlement.excess })
  @shortages.retain(shortage => shortage.quantity > 0)
}

// Counts go by their dates, and within a day by the order that they were entered in.
pub fn place(label: Label) -> (Int, Int) { (label.date.day_number(), label.id) }

// ## For the claims

pub spec fn moved(movements: [Movement], direction: Direction) -> Int {
  movements.sum(movement => if movement.direction == direction { movement.quantity } else { 0 })
}

pub spec fn Ledger.credited(self) -> Int { @receipts.sum(receipt => pieces_in(receipt.credits)) }
pub spec fn Ledger.excess(self) -> Int { @receipts.sum(receipt => receipt.excess) }

spec fn is_no_newer(a: Label, b: Label) -> Bool {
  a.date.day_number() < b.date.day_number()
    or (a.date.day_number() == b.date.day_number() and a.id <= b.id)
}

spec fn is_oldest_first(shortages: [Share]) -> Bool {
  every later in 0..shortages.size {
    every earlier in 0..later { is_no_newer(shortages[earlier].bag, shortages[later].bag) }
  }
}

spec fn were_sent_by(shortages: [Share], label: Label) -> Bool {
  every shortage in shortages { is_no_newer(shortage.bag, label) }
}

spec fn Ledger.ends_by(self, label: Label) -> Bool {
  were_sent_by(@shortages, label) and every it in @receipts { is_no_newer(it.delivery, label) }
}

pub spec fn Ledger.settles_oldest_first(self) -> Bool {
  is_oldest_first(@shortages)
    and every receipt in @receipts {
      were_sent_by(receipt.credits, receipt.delivery) and receipt.may_leave_short(@shortages)
    }
    // Whatever a later delivery was credited with, an earlier one had left short.
    and every later in 0..@receipts.size {
      every earlier in 0..later {
        is_no_newer(@receipts[earlier].delivery, @receipts[later].delivery)
          and @receipts[earlier].may_leave_short(@receipts[later].credits)
      }
    }
}

// A delivery may leave a bag short if it gave nothing to a newer one, and either had no excess or
// came before that bag left.
spec fn Receipt.may_leave_short(self, shares: [Share]) -> Bool {
  every share in shares {
    were_sent_by(@credits, share.bag) and (@excess == 0 or is_no_newer(@delivery, share.bag))
  }
}

spec fn Ledger.balances_each_of(self, movements: [Movement]) -> Bool {
  every id: Int {
    share_of(@shortages, id) + @credited_to(id) == moved_by(movements, :bag, id)
      and @brought_by(id) == moved_by(movements, :delivery, id)
  }
}

// How many of these pieces belong to the bag with this id.
pub spec fn share_of(shares: [Share], id: Int) -> Int {
  shares.sum(share => if share.bag.id == id { share.quantity } else { 0 })
}

pub spec fn times_listed(shares: [Share], id: Int) -> Int {
  shares.count(share => share.bag.id == id)
}

pub proof fn only_listing_is_its_share(shares: [Share], id: Int) {
  require times_listed(shares, id) <= 1
  claim share_of(shares, id) == (shares.first_where(share => share.bag.id == id)?.quantity else 0)

  if shares.size > 0 { only_listing_is_its_share(shares[1..], id) }
}

pub spec fn moved_by(movements: [Movement], direction: Direction, id: Int) -> Int {
  movements.sum(it => if it.direction == direction and it.label.id == id { it.quantity } else { 0 })
}

pub spec fn Ledger.credited_to(self, id: Int) -> Int {
  @receipts.sum(receipt => share_of(receipt.credits, id))
}

pub spec fn Ledger.brought_by(self, id: Int) -> Int {
  @receipts.sum(it => if it.delivery.id == id { pieces_in(it.credits) + it.excess } else { 0 })
}

// The dates that it goes by are the movements' own.
spec fn Ledger.takes_labels_from(self, movements: [Movement]) -> Bool {
  every shortage in @shortages { has_label(movements, shortage.bag) }
    and every receipt in @receipts {
      has_label(movements, receipt.delivery)
        and every credit in receipt.credits { has_label(movements, credit.bag) }
    }
}

spec fn has_label(movements: [Movement], label: Label) -> Bool {
  any movement in movements { identical(movement.label, label) }
}

// Each bag's pieces in `whole` are either in `credits` or in `rest`.
spec fn is_split(whole: [Share], credits: [Share], rest: [Share]) -> Bool {
  are_among(credits, whole) and are_among(rest, whole) and every id: Int {
    share_of(credits, id) + share_of(rest, id) == share_of(whole, id)
  }
}

spec fn are_among(shares: [Share], others: [Share]) -> Bool {
  every share in shares {
    any other in others { identical(share.bag, other.bag) }
  }
}
