// Gathers figures from the kinds' separate ledgers under the bag or delivery that they belong to.
import ../share/linen { Counts, Kind, Pieces }
import ../share/settling { Label, Share, pieces_in }
import ./ledger { share_of, times_listed }

part proofs/portions

pub data Portion { label: Label, counts: Counts = Counts {} }

pub type Portions { pub readonly by_id: Map<Int, Portion> = Map() }
  claim every id, portion in @by_id { portion.label.id == id }

pub fn Portions.new() -> Portions { Portions {} }

pub fn Portions.set(edit self, label: Label, kind: Kind, quantity: Pieces) {
  @by_id.get_or_insert(label.id, Portion { label }).counts.set(kind, quantity)
}

pub fn Portions.set_all(edit self, kind: Kind, shares: [Share]) {
  proved require @holds(kind, [])
  proved require every id: Int { times_listed(shares, id) <= 1 }
  claim @holds(kind, shares)
  claim every other: Kind { other == kind or @agrees_with(old self, other) }
  claim every id, portion in @by_id {
    identical((old @by_id).get(id)?.label, some(portion.label))
      or any share in shares { identical(share.bag, portion.label) }
  }

  for at, share in shares {
    invariant @holds(kind, shares[..at])
    invariant every other: Kind { other == kind or @agrees_with(old self, other) }
    invariant every id, portion in @by_id {
      identical((old @by_id).get(id)?.label, some(portion.label))
        or any it in shares { identical(it.bag, portion.label) }
    }

    prove times_listed(shares[..at], share.bag.id) == 0
    prove share_of(shares[..at], share.bag.id) == 0
    @set(share.bag, kind, share.quantity)
  }
}

pub fn Portions.counts_for(self, id: Int) -> Counts { @by_id.get(id)?.counts else Counts {} }

pub fn Portions.oldest_first(self) -> List<Portion> {
  @by_id.values().sorted_by(portion => ledger.place(portion.label))
}
