// Works out what's owed by going through the log in order. None of this is saved, so a count that's
// entered late or corrected can't leave a stale figure behind.
import ../share/linen { Direction, Pieces }
import ../share/settling { Label, Share, pieces_in }

part proofs/ledger

// The pieces of one kind that a bag is due to get back, or that a delivery brought.
pub data Movement { label: Label, direction: Direction, quantity: Pieces }

// Where one delivery's pieces went.
pub data Receipt { delivery: Label, credits: List<Share>, excess: Pieces }

// One kind's account. It lists the bags that are still short, and the deliveries, oldest first.
pub data Ledger { shortages: List<Share> = [], receipts: List<Receipt> = [] }

pub fn Ledger.new(movements: [Movement]) -> Ledger {
  // Every piece that's due has come back or is still owed, and every piece that came back was
  // credited to a bag or is excess.
  claim pieces_in(result.shortages) + result.credited() == moved(movements, :bag)
  claim result.credited() + result.excess() == moved(movements, :delivery)

  // The same goes for each bag and each delivery by itself.
  claim result.balances_each_of(movements)

  // Each receipt's pieces went to the oldest bags that had left by then, and none was excess while
  // one of those was short.
  claim result.settles_oldest_first()
  claim result.takes_labels_from(movements)
  claim every id: Int {
    times_listed(result.shortages, id) <= movements.count(it => it.label.id == id)
  }

  var ledger = Ledger {}
  in_order = movements.sorted_by(movement => place(movement.label))
  for at, movement in in_order {
    invariant pieces_in(ledger.shortages) + ledger.credited() == moved(in_order[..at], :bag)
    invariant ledger.credited() + ledger.excess() == moved(in_order[..at], :delivery)
    invariant ledger.balances_each_of(in_order[..at])
    invariant ledger.takes_labels_from(movements)
    invariant every id: Int {
      times_listed(ledger.shortages, id) <= in_order[..at].count(it => it.label.id == id)
    }

    // The ledger stays in order, since nothing in it is newer than the next movement.
    invariant ledger.settles_oldest_first()
    invariant at == in_order.size or ledger.has_nothing_after(in_order[at].label)

    if movement.quantity == 0 { continue }
    match movement.direction {
      :bag => ledger.shortages.push(Share { bag: movement.label, quantity: movement.quantity })
      :delivery => ledger.receive(movement.label, movement.quantity)
    }
  }

  ledger
}

fn Ledger.receive(edit self, delivery: Label, quantity: Pieces) {
  // A delivery is offered to the bags in the order that they left, and only to those that had left.
  proved require is_oldest_first(@shortages) and are_no_newer(@shortages, delivery)
  claim is_oldest_first(@shortages) and are_no_newer(@shortages, delivery)
  claim pieces_in(@shortages) + @credited() == pieces_in(old @shortages) + (old self).credited()
  claim @credited() + @excess() == (old self).credited() + (old self).excess() + quantity

  // It adds one receipt, whose credits are just what each bag is no longer owed.
  claim @receipts.last() is some(receipt)
    and identical(@receipts, old @receipts + [receipt])
    and identical(receipt.delivery, delivery)
    and pieces_in(receipt.credits) + receipt.excess == quantity
    and is_split(old @shortages, receipt.credits, @shortages)

  // If a bag is still short, no newer one was credited and nothing is excess.
  claim @receipts.last() is some(receipt) and every shortage in @shortages {
    are_no_newer(receipt.credits, shortage.bag) and receipt.excess == 0
  }

  settlement = settling.settle(edit @shortages, quantity)
  credits = settlement.credits.filter(credit => credit.quantity > 0)
  @receipts.push(Receipt { delivery, credits, excess: settlement.excess })
  @shortages.retain(shortage => shortage.quantity > 0)
}

// Counts go by their dates, and within a day by the order that they were entered in.
pub fn place(label: Label) -> (Int, Int) { (label.date.day_number(), label.id) }
