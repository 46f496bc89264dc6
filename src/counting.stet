// Counting bags out and deliveries in.
import calls
import time
import server/backend { Now, Tx, User }
import ../share/linen { Counts, Direction, Kind }
import ../share/settling { Share }
import ./access
import ./account
import ./books
import ./entry { Entry, Stamp, Tally }
import ./lapsing
import ./state { State }

// Returns the new entry's id.
export mutation record(
  _user: User,
  edit db: State,
  edit tx: Tx,
  direction: Direction,
  tally: Tally,
) -> Int {
  access.permit_change(tx, :count)
  if tally.counts.total() == 0 { fail calls.invalid("Count at least one piece.") }
  check_date(tally.date, books.today(db, tx.now))

  // Entries are never removed, so counting them gives a number that hasn't been used.
  id = db.entries.size() + 1
  number = db.entries.count_by(it => it.direction, direction.name) + 1
  db.entries.insert(id, Entry { direction, number, tally, counted: Stamp(tx) })
  lapsing.after_figures_change(edit db, tx.now)
  id
}

// A mistyped year would otherwise make a bag the oldest of all, and take other bags' returns.
const max_days_back = 90

pub fn check_date(date: time.Date, latest: time.Date) {
  if date > latest {
    fail calls.invalid("That day hasn't come yet.", field: "date")
  }

  if latest.day_number() - date.day_number() > max_days_back {
    fail calls.invalid(
      "That's more than {max_days_back} days ago. Check the month and the year.",
      field: "date",
    )
  }
}

// ## What the form shows

export query today(user: User, db: State, now: Now) -> time.Date {
  access.permit(user, :count)
  books.today(db, now)
}

pub data SameDayEntry { key title: Text, counter: Text, counts: Counts }

// `owed` has each kind's shortages, in the order of `Kind.all`.
pub data DaySoFar { logged: List<SameDayEntry>, owed: List<List<Share>> }

export query day_so_far(user: User, db: State, direction: Direction, date: time.Date) -> DaySoFar {
  access.permit(user, :count)
  alike = db.entries.all_with_key(it => it.direction, direction.name).values()
  DaySoFar {
    logged: alike
      .filter(it => it.tally.date == date and not it.is_canceled())
      .map(it => SameDayEntry {
        title: it.title(),
        counter: account.name_of(db, it.counted.user_id),
        counts: it.tally.counts,
      }),
    owed: Kind.all.map(kind => books.ledger_through(db, kind, date).shortages),
  }
}
