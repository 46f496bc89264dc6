// What the figure means, and why settling a loss lowers it by just that many. Nothing runs any of
// this.
part of losses

// ## The figure, in the words of NOTES.md

spec fn gap_on(db: State, kind: Kind, account: Ledger, today: time.Date, day: Int) -> Int {
  due = end_of(day - db.agreement.terms.due_days)
  then = as_of(day, today)
  not_due_but_written_off = all_written_off(db, kind) - written_off_by(db, kind, due)
  max(0, owed_at(account, due, then) - not_due_but_written_off)
}

// Today's gap is as things stand.
spec fn as_of(day: Int, today: time.Date) -> Point {
  if day == today.day_number() { end_of_log() } else { end_of(day) }
}

pub spec fn missing_on(db: State, account: Ledger, today: time.Date) -> Int {
  pieces_by(account.shortages, end_of(today.day_number() - db.agreement.terms.missing_days - 1))
}

spec fn first_day(db: State, today: time.Date) -> Int {
  today.day_number() + 1 - (db.agreement.terms.missing_days - db.agreement.terms.due_days + 2)
}

spec fn are_daily(gaps: [Gap], db: State, today: time.Date) -> Bool {
  first_day(db, today) + gaps.size == today.day_number() + 1
    and every i in 0..gaps.size { gaps[i].date.day_number() == first_day(db, today) + i }
}

// It's the period's smallest gap, or the number missing if that's more.
pub spec fn is_the_figure(
  pieces: Int,
  db: State,
  kind: Kind,
  account: Ledger,
  today: time.Date,
) -> Bool {
  (first, last, missing) =
    (first_day(db, today), today.day_number(), missing_on(db, account, today))
  pieces >= missing
    and any day in first..=last { pieces >= gap_on(db, kind, account, today, day) }
    and (pieces == missing
      or every day in first..=last { pieces <= gap_on(db, kind, account, today, day) })
}

// A gap only depends on three totals, and not on which bags had the write-offs or the returns.
proof fn gap_is_a_balance(db: State, kind: Kind, account: Ledger, today: time.Date, day: Int) {
  require is_ledger_of(account, db, kind)
  claim gap_on(db, kind, account, today, day) == max(0, balance_on(db, kind, account, today, day))

  due = end_of(day - db.agreement.terms.due_days)
  owed_is_a_balance(account, db, kind, due, as_of(day, today))
  write_offs_by_entry(db, kind)
  prove written_off_by(db, kind, due) <= all_written_off(db, kind)
}

spec fn balance_on(db: State, kind: Kind, account: Ledger, today: time.Date, day: Int) -> Int {
  then = as_of(day, today)
  counted_by(db, :bag, kind, end_of(day - db.agreement.terms.due_days))
    - all_written_off(db, kind)
    - credited_by(account, then)
}
