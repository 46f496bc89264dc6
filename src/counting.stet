// Counting bags out and deliveries in.
import calls
import server/backend { Tx, User }
import ../share/linen { Direction }
import ./access
import ./entry { Entry, Stamp, Tally }
import ./state { State }

// Returns the new entry's id.
export mutation record(
  user: User,
  edit db: State,
  edit tx: Tx,
  direction: Direction,
  tally: Tally,
) -> Int {
  access.permit(user, :count)
  if tally.counts.total() == 0 { fail calls.invalid("Count at least one piece.") }

  // Entries are never removed, so counting them gives a number that hasn't been used.
  id = db.entries.size() + 1
  number = db.entries.count_by(it => it.direction, direction.name) + 1
  counted = Stamp { user_id: tx.user_id, at: tx.now }
  db.entries.insert(id, Entry { direction, number, tally, counted })
  id
}
