// Gathers figures from the kinds' separate ledgers under the bag or delivery that they belong to.
import ../share/linen { Counts, Kind, Pieces }
import ../share/settling { Label }
import ./ledger

pub data Portion { label: Label, counts: Counts = Counts {} }

pub data Portions { by_id: Map<Int, Portion> = Map() }

pub fn Portions.set(edit self, label: Label, kind: Kind, quantity: Pieces) {
  @by_id.get_or_insert(label.id, Portion { label }).counts.set(kind, quantity)
}

pub fn Portions.counts_for(self, id: Int) -> Counts { @by_id.get(id)?.counts else Counts {} }

pub fn Portions.oldest_first(self) -> List<Portion> {
  @by_id.values().sorted_by(portion => ledger.place(portion.label))
}
