// Putting a wrong count right. The entry keeps what it said before.
import calls { Edit, Seen }
import time
import server/backend { Tx, User }
import ../share/linen { Counts, Kind }
import ./access
import ./books
import ./counting
import ./entry { Amendment, Change, Entry, Reason, Stamp, Tally }
import ./lapsing
import ./state { State }

// All that the form has, so that the page keeps the reason with the numbers. It begins with none.
pub data Correction { date: time.Date, counts: Counts, reason: Reason? = none }

pub fn Correction.new(tally: Tally) -> Correction {
  Correction { date: tally.date, counts: tally.counts }
}

export mutation correct(
  _user: User,
  edit db: State,
  edit tx: Tx,
  id: Int,
  change: Edit<Correction>,
) -> Correction {
  saved = access.entry_to_amend(db, tx, id)
  if saved.is_canceled() {
    fail calls.invalid("{saved.title()} has been canceled. Restore it first.")
  }

  wanted = change.over(Correction(saved.tally))
  reason = wanted.reason else fail calls.invalid("Give a reason.", field: "reason")
  tally = Tally { date: wanted.date, counts: wanted.counts }
  if tally == saved.tally { fail calls.invalid("Change a number or the date first.") }
  if tally.counts.total() == 0 {
    fail calls.invalid("That leaves no pieces. Cancel the count instead.")
  }

  if tally.date != saved.tally.date { counting.check_date(tally.date, books.today(db, tx.now)) }
  save(edit db, tx.now, id, amended(saved, tx, :corrected, tally, reason))
  Correction(tally)
}

// An entry as someone saw it. Every amendment adds 1 to `number`.
pub data Revision { id: Int, number: Int }

pub fn Revision.new(id: Int, entry: Entry) -> Revision {
  Revision { id, number: entry.amendments.size }
}

export mutation set_canceled(
  _user: User,
  edit db: State,
  edit tx: Tx,
  seen: Seen<Revision>,
  is_canceled: Bool,
  reason: Reason,
) {
  id = seen.value.id
  saved = access.entry_to_amend(db, tx, id)
  seen.check_unchanged(Revision(id, saved))
  if saved.is_canceled() == is_canceled { return }
  change: Change = if is_canceled { :canceled } else { :restored }
  save(edit db, tx.now, id, amended(saved, tx, change, saved.tally, reason))
}

fn amended(saved: Entry, tx: Tx, change: Change, tally: Tally, reason: Reason) -> Entry {
  var amendments = copy saved.amendments
  amendments.push(Amendment { change, was: saved.tally, reason, stamp: Stamp(tx) })
  Entry { ..saved, tally, amendments }
}

fn save(edit db: State, now: Moment, id: Int, entry: Entry) {
  for kind in Kind.all {
    agreed = db.written_off(id, kind)
    kept = if entry.is_canceled() { 0 } else { entry.tally.counts.get(kind) }
    if kept < agreed {
      fail calls.invalid(
        "Both sides have agreed to write off {kind.counted(agreed)} from {entry.title()}, so it has to keep at least that many."
      )
    }
  }

  db.entries.put(id, entry)
  lapsing.after_figures_change(edit db, now)
}
