// What the ledger's claims mean. Nothing runs any of this.
part of ledger

pub spec fn moved(movements: [Movement], direction: Direction) -> Int {
  movements.sum(movement => if movement.direction == direction { movement.quantity } else { 0 })
}

pub spec fn Ledger.credited(self) -> Int { @receipts.sum(receipt => pieces_in(receipt.credits)) }
pub spec fn Ledger.excess(self) -> Int { @receipts.sum(receipt => receipt.excess) }

spec fn is_no_newer(a: Label, b: Label) -> Bool {
  a.date.day_number() < b.date.day_number()
    or (a.date.day_number() == b.date.day_number() and a.id <= b.id)
}

spec fn is_oldest_first(shortages: [Share]) -> Bool {
  every later in 0..shortages.size {
    every earlier in 0..later { is_no_newer(shortages[earlier].bag, shortages[later].bag) }
  }
}

spec fn are_no_newer(shortages: [Share], label: Label) -> Bool {
  every shortage in shortages { is_no_newer(shortage.bag, label) }
}

spec fn Ledger.has_nothing_after(self, label: Label) -> Bool {
  are_no_newer(@shortages, label) and every it in @receipts { is_no_newer(it.delivery, label) }
}

pub spec fn Ledger.settles_oldest_first(self) -> Bool {
  is_oldest_first(@shortages)
    and every receipt in @receipts {
      are_no_newer(receipt.credits, receipt.delivery) and receipt.may_leave_short(@shortages)
    }
    // Whatever a later delivery was credited with, an earlier one had left short.
    and every later in 0..@receipts.size {
      every earlier in 0..later {
        is_no_newer(@receipts[earlier].delivery, @receipts[later].delivery)
          and @receipts[earlier].may_leave_short(@receipts[later].credits)
      }
    }
}

// A delivery may leave a bag short if it gave nothing to a newer one, and either had no excess or
// came before that bag left.
spec fn Receipt.may_leave_short(self, shares: [Share]) -> Bool {
  every share in shares {
    are_no_newer(@credits, share.bag) and (@excess == 0 or is_no_newer(@delivery, share.bag))
  }
}

spec fn Ledger.balances_each_of(self, movements: [Movement]) -> Bool {
  every id: Int {
    share_of(@shortages, id) + @credited_to(id) == moved_in_entry(movements, :bag, id)
      and @brought_in_delivery(id) == moved_in_entry(movements, :delivery, id)
  }
}

// How many of these pieces belong to the bag with this id.
pub spec fn share_of(shares: [Share], id: Int) -> Int {
  shares.sum(share => if share.bag.id == id { share.quantity } else { 0 })
}

pub spec fn times_listed(shares: [Share], id: Int) -> Int {
  shares.count(share => share.bag.id == id)
}

pub proof fn only_listing_is_its_share(shares: [Share], id: Int) {
  require times_listed(shares, id) <= 1
  claim share_of(shares, id) == (shares.first_where(share => share.bag.id == id)?.quantity else 0)

  if shares.size > 0 { only_listing_is_its_share(shares[1..], id) }
}

pub spec fn moved_in_entry(movements: [Movement], direction: Direction, id: Int) -> Int {
  movements.sum(it => if it.direction == direction and it.label.id == id { it.quantity } else { 0 })
}

pub spec fn Ledger.credited_to(self, id: Int) -> Int {
  @receipts.sum(receipt => share_of(receipt.credits, id))
}

pub spec fn Ledger.brought_in_delivery(self, id: Int) -> Int {
  @receipts.sum(it => if it.delivery.id == id { pieces_in(it.credits) + it.excess } else { 0 })
}

// The dates that it goes by are the movements' own.
spec fn Ledger.takes_labels_from(self, movements: [Movement]) -> Bool {
  every shortage in @shortages { has_label(movements, shortage.bag) }
    and every receipt in @receipts {
      has_label(movements, receipt.delivery)
        and every credit in receipt.credits { has_label(movements, credit.bag) }
    }
}

spec fn has_label(movements: [Movement], label: Label) -> Bool {
  any movement in movements { identical(movement.label, label) }
}

// Each bag's pieces in `whole` are either in `credits` or in `rest`.
spec fn is_split(whole: [Share], credits: [Share], rest: [Share]) -> Bool {
  are_among(credits, whole) and are_among(rest, whole) and every id: Int {
    share_of(credits, id) + share_of(rest, id) == share_of(whole, id)
  }
}

spec fn are_among(shares: [Share], others: [Share]) -> Bool {
  every share in shares {
    any other in others { identical(share.bag, other.bag) }
  }
}
