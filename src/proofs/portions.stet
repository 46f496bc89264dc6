// What Portions' claims mean. Nothing runs any of this.
part of portions

pub spec fn Portions.total(self, kind: Kind) -> Int {
  @by_id.values().sum(it => it.counts.get(kind))
}

// Its figures for this kind are just these shares.
pub spec fn Portions.holds(self, kind: Kind, shares: [Share]) -> Bool {
  @total(kind) == pieces_in(shares)
    and every id: Int { @counts_for(id).get(kind) == share_of(shares, id) }
}

spec fn Portions.agrees_with(self, other: Portions, kind: Kind) -> Bool {
  @total(kind) == other.total(kind)
    and every id: Int { @counts_for(id).get(kind) == other.counts_for(id).get(kind) }
}

pub proof fn each_is_listed_once(portions: Portions, id: Int, kind: Kind) {
  claim portions.by_id.values().sum(it => if it.label.id == id { it.counts.get(kind) } else { 0 })
    == portions.counts_for(id).get(kind)

  map_sum_without(portions.by_id.entry_list(), id, it => if it.value.label.id == id {
    it.value.counts.get(kind)
  } else {
    0
  })
}
