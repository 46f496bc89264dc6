// Gathers figures from the kinds' separate ledgers under the bag or delivery that they belong to.
import ../share/linen { Counts, Kind, Pieces }
import ../share/settling { Label, Share, pieces_in }
import ./ledger { share_of, times_listed }

pub data Portion { label: Label, counts: Counts = Counts {} }

pub type Portions { pub readonly by_id: Map<Int, Portion> = Map() }
  claim every id, portion in @by_id { portion.label.id == id }

pub fn Portions.new() -> Portions { Portions {} }

pub fn Portions.set(edit self, label: Label, kind: Kind, quantity: Pieces) {
  @by_id.get_or_insert(label.id, Portion { label }).counts.set(kind, quantity)
}

pub fn Portions.set_all(edit self, kind: Kind, shares: [Share]) {
  proved require @holds(kind, [])
  proved require every id: Int { times_listed(shares, id) <= 1 }
  claim @holds(kind, shares)
  claim every other: Kind { other == kind or @agrees_with(old self, other) }
  claim every id, portion in @by_id {
    identical((old @by_id).get(id)?.label, some(portion.label))
      or any share in shares { identical(share.bag, portion.label) }
  }

  for at, share in shares {
    invariant @holds(kind, shares[..at])
    invariant every other: Kind { other == kind or @agrees_with(old self, other) }
    invariant every id, portion in @by_id {
      identical((old @by_id).get(id)?.label, some(portion.label))
        or any it in shares { identical(it.bag, portion.label) }
    }

    prove times_listed(shares[..at], share.bag.id) == 0
    prove share_of(shares[..at], share.bag.id) == 0
    @set(share.bag, kind, share.quantity)
  }
}

pub spec fn Portions.total(self, kind: Kind) -> Int {
  @by_id.values().sum(it => it.counts.get(kind))
}

// Its figures for this kind are just these shares.
pub spec fn Portions.holds(self, kind: Kind, shares: [Share]) -> Bool {
  @total(kind) == pieces_in(shares)
    and every id: Int { @counts_for(id).get(kind) == share_of(shares, id) }
}

spec fn Portions.agrees_with(self, other: Portions, kind: Kind) -> Bool {
  @total(kind) == other.total(kind)
    and every id: Int { @counts_for(id).get(kind) == other.counts_for(id).get(kind) }
}

pub fn Portions.counts_for(self, id: Int) -> Counts { @by_id.get(id)?.counts else Counts {} }

pub fn Portions.oldest_first(self) -> List<Portion> {
  @by_id.values().sorted_by(portion => ledger.place(portion.label))
}

pub proof fn each_is_listed_once(portions: Portions, id: Int, kind: Kind) {
  claim portions.by_id.values().sum(it => if it.label.id == id { it.counts.get(kind) } else { 0 })
    == portions.counts_for(id).get(kind)

  map_sum_without(portions.by_id.entry_list(), id, it => if it.value.label.id == id {
    it.value.counts.get(kind)
  } else {
    0
  })
}
