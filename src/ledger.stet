// Works out what's owed by going through the log in order. None of this is saved, so a count that's
// entered late or corrected can't leave a stale figure behind.
import ../share/linen { Direction, Pieces }
import ../share/settling { Label, Share, pieces_in }

// The pieces of one kind that a bag is due to get back, or that a delivery brought.
pub data Movement { label: Label, direction: Direction, quantity: Pieces }

// Where one delivery's pieces went. `left_short` is what the last bag that it reached was still
// owed.
pub data Receipt { delivery: Label, credits: List<Share>, excess: Pieces, left_short: Pieces }

// One kind's account. It lists the bags that are still short, and the deliveries, oldest first.
pub data Ledger { shortages: List<Share> = [], receipts: List<Receipt> = [] }

pub fn Ledger.new(movements: [Movement]) -> Ledger {
  // Every piece that's due has come back or is still owed, and every piece that came back was
  // credited to a bag or is excess.
  claim pieces_in(result.shortages) + result.credited() == moved(movements, :bag)
  claim result.credited() + result.excess() == moved(movements, :delivery)
  claim is_oldest_first(result.shortages)

  var ledger = Ledger {}
  in_order = movements.sorted_by(movement => place(movement.label))
  for at, movement in in_order {
    invariant pieces_in(ledger.shortages) + ledger.credited() == moved(in_order[..at], :bag)
    invariant ledger.credited() + ledger.excess() == moved(in_order[..at], :delivery)

    // The shortages stay in order, since none of them is newer than the next movement.
    invariant is_oldest_first(ledger.shortages)
    invariant at == in_order.size or were_sent_by(ledger.shortages, in_order[at].label)

    if movement.quantity == 0 { continue }
    match movement.direction {
      :bag => ledger.shortages.push(Share { bag: movement.label, quantity: movement.quantity })
      :delivery => ledger.receive(movement.label, movement.quantity)
    }
  }

  ledger
}

fn Ledger.receive(edit self, delivery: Label, quantity: Pieces) {
  // A delivery is offered to the bags in the order that they left, and only to those that had left.
  proved require is_oldest_first(@shortages) and were_sent_by(@shortages, delivery)
  claim is_oldest_first(@shortages) and were_sent_by(@shortages, delivery)
  claim pieces_in(@shortages) + @credited() == pieces_in(old @shortages) + (old self).credited()
  claim @credited() + @excess() == (old self).credited() + (old self).excess() + quantity

  settlement = settling.settle(edit @shortages, quantity)
  credits = settlement.credits.filter(credit => credit.quantity > 0)
  last_reached = settlement.credits.find_last_where(credit => credit.quantity > 0)
  left_short = if last_reached is some(i) { @shortages[i].quantity } else { 0 }
  @receipts.push(Receipt { delivery, credits, excess: settlement.excess, left_short })
  @shortages.retain(shortage => shortage.quantity > 0)
}

// Counts go by their dates, and within a day by the order that they were entered in.
pub fn place(label: Label) -> (Int, Int) { (label.date.day_number(), label.id) }

// Lost pieces are made up from the next bag, and so never grow old while deliveries keep coming.
// What gives them away is that bag after bag is left short. This returns the least that the last
// few were left short by, or 0 if there haven't been that many.
pub fn Ledger.carried_shortfall(self, bags_in_a_row: Int) -> Int {
  var by_bag = Map<Int, Int>()
  for receipt in reverse @receipts {
    last_credit = receipt.credits.last() else return 0
    if not by_bag.has(last_credit.bag.id) { by_bag[last_credit.bag.id] = receipt.left_short }
    if by_bag.size == bags_in_a_row { return by_bag.values().min() else 0 }
  }

  0
}

// ## For the claims

spec fn moved(movements: [Movement], direction: Direction) -> Int {
  movements.sum(movement => if movement.direction == direction { movement.quantity } else { 0 })
}

spec fn Ledger.credited(self) -> Int { @receipts.sum(receipt => pieces_in(receipt.credits)) }
spec fn Ledger.excess(self) -> Int { @receipts.sum(receipt => receipt.excess) }

spec fn is_no_newer(a: Label, b: Label) -> Bool {
  a.date.day_number() < b.date.day_number()
    or (a.date.day_number() == b.date.day_number() and a.id <= b.id)
}

spec fn is_oldest_first(shortages: [Share]) -> Bool {
  every later in 0..shortages.size {
    every earlier in 0..later { is_no_newer(shortages[earlier].bag, shortages[later].bag) }
  }
}

spec fn were_sent_by(shortages: [Share], label: Label) -> Bool {
  every shortage in shortages { is_no_newer(shortage.bag, label) }
}
