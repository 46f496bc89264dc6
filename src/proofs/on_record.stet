// What the saved rows say, in the plainest terms. Claims compare the app's figures with these, so
// they mustn't call the code that works those out. Nothing runs any of this.
import server/private_rows
import ../../share/linen { Direction, Kind }
import ../../share/settling { Label }
import ../entry { Entry }
import ../state { State }
import ../write_off { WriteOff }

// How many of this kind an entry sent out or brought back.
pub spec fn pieces_of(entry: Entry, direction: Direction, kind: Kind) -> Int {
  if entry.direction != direction { return 0 }
  if entry.amendments.last() is some(latest) and latest.change is :canceled { return 0 }
  match kind {
    :sheets => entry.tally.counts.sheets
    :towels => entry.tally.counts.towels
    :pillowcases => entry.tally.counts.pillowcases
  }
}

pub spec fn counted(db: State, direction: Direction, id: Int, kind: Kind) -> Int {
  if db.entries.row(id) is some(entry) { pieces_of(entry, direction, kind) } else { 0 }
}

pub spec fn is_logged(db: State, label: Label) -> Bool {
  db.entries.row(label.id) is some(entry) and entry.tally.date == label.date
}

pub spec fn note_on(db: State, id: Int) -> Str {
  stored = db.notes.row(id) else return ""
  if stored.read(private_rows.read_as(stored.owner)) is some(note) { note.text } else { "" }
}

// How many of this kind one row writes off from its bag.
pub spec fn lost_in(agreed: WriteOff, kind: Kind) -> Int {
  if agreed.proposal.kind == kind { agreed.share else agreed.acceptance.quantity } else { 0 }
}

pub spec fn written_off(db: State, bag_id: Int, kind: Kind) -> Int {
  claim result >= 0
  claim result == 0 or any (key, _) in db.write_offs.entries() { key.0 == bag_id }

  db.write_offs.entries()
    .sum(((key, agreed)) => if key.0 == bag_id { lost_in(agreed, kind) } else { 0 })
}

// Pieces are only written off from a bag that stands, and had at least that many of that kind.
pub spec fn covers_write_offs(db: State) -> Bool {
  every id: Int {
    every kind: Kind { written_off(db, id, kind) <= counted(db, :bag, id, kind) }
  }
}

pub spec fn taken(before: State, after: State, bag_id: Int, kind: Kind) -> Int {
  written_off(after, bag_id, kind) - written_off(before, bag_id, kind)
}

// ## Totals

pub spec fn all_counted(db: State, direction: Direction, kind: Kind) -> Int {
  db.entries.entries().sum(((_, entry)) => pieces_of(entry, direction, kind))
}

pub spec fn all_written_off(db: State, kind: Kind) -> Int {
  db.write_offs.entries().sum(((_, agreed)) => lost_in(agreed, kind))
}

// How many of this kind were written off by a proposal that named no bag. It's none unless the two
// are from the same change.
pub spec fn taken_from_loss(before: State, after: State, kind: Kind) -> Int? {
  after.write_offs.sum_change(before.write_offs, it => it.from_loss(kind))
}
