// What the figure means, and why writing off a loss lowers it by just that many. Nothing runs any
// of this.
part of losses

// ## The figure, in the words of README.md and NOTES.md

spec fn gap_on(db: State, kind: Kind, account: Ledger, today: time.Date, day: Int) -> Int {
  due = end_of(day - db.agreement.terms.due_days)
  then = as_of(day, today)
  not_due_but_written_off = all_written_off(db, kind) - written_off_up_to(db, kind, due)
  max(0, owed_at(account, due, then) - not_due_but_written_off)
}

// Today's gap is as things stand.
spec fn as_of(day: Int, today: time.Date) -> Point {
  if day == today.day_number() { end_of_log() } else { end_of(day) }
}

pub spec fn missing_on(db: State, account: Ledger, today: time.Date) -> Int {
  pieces_up_to(account.shortages, end_of(today.day_number() - db.agreement.terms.missing_days - 1))
}

spec fn first_day(db: State, today: time.Date) -> Int {
  today.day_number() + 1 - (db.agreement.terms.missing_days - db.agreement.terms.due_days + 2)
}

spec fn are_daily(gaps: [Gap], db: State, today: time.Date) -> Bool {
  first_day(db, today) + gaps.size == today.day_number() + 1
    and every i in 0..gaps.size { gaps[i].date.day_number() == first_day(db, today) + i }
}

// It's the period's smallest gap, or the number missing if that's more.
pub spec fn is_the_figure(
  pieces: Int,
  db: State,
  kind: Kind,
  account: Ledger,
  today: time.Date,
) -> Bool {
  (first, last, missing) =
    (first_day(db, today), today.day_number(), missing_on(db, account, today))
  pieces >= missing
    and any day in first..=last { pieces >= gap_on(db, kind, account, today, day) }
    and (pieces == missing
      or every day in first..=last { pieces <= gap_on(db, kind, account, today, day) })
}

// A gap only depends on three totals, and not on which bags had the write-offs or the returns.
proof fn gap_is_a_balance(db: State, kind: Kind, account: Ledger, today: time.Date, day: Int) {
  require is_ledger_of(account, db, kind)
  claim gap_on(db, kind, account, today, day) == max(0, balance_on(db, kind, account, today, day))

  due = end_of(day - db.agreement.terms.due_days)
  owed_is_a_balance(account, db, kind, due, as_of(day, today))
  write_offs_by_entry(db, kind)
  prove written_off_up_to(db, kind, due) <= all_written_off(db, kind)
}

spec fn balance_on(db: State, kind: Kind, account: Ledger, today: time.Date, day: Int) -> Int {
  then = as_of(day, today)
  counted_up_to(db, :bag, kind, end_of(day - db.agreement.terms.due_days))
    - all_written_off(db, kind)
    - credited_up_to(account, then)
}

// ## Writing off a loss

// That many have been written off from the bags in `owed`, oldest first, and none has given more
// than it was owed. The log and the terms are as they were.
pub spec fn is_shared_out(
  before: State,
  after: State,
  kind: Kind,
  owed: [Share],
  quantity: Int,
) -> Bool {
  identical(after.entries, before.entries)
    and identical(after.agreement, before.agreement)
    and books.takes_at_most(before, after, kind, owed)
    and every sent: Point {
      written_off_up_to(after, kind, sent) - written_off_up_to(before, kind, sent)
        == min(quantity, pieces_up_to(owed, sent))
    }
}

// Only pieces that were still out are written off, so each delivery is credited as much as before.
proof fn writing_off_moves_no_credit(
  earlier: Ledger,
  before: State,
  later: Ledger,
  after: State,
  kind: Kind,
  then: Point,
) {
  require is_ledger_of(earlier, before, kind) and is_ledger_of(later, after, kind)
  require identical(after.entries, before.entries)
    and books.takes_at_most(before, after, kind, earlier.shortages)
  claim credited_up_to(later, then) == credited_up_to(earlier, then)

  prove every id: Int { share_of(later.shortages, id) >= 0 }

  running_totals.nothing_credits_more(earlier, before, later, after, kind, then)
  running_totals.nothing_credits_more(later, after, earlier, before, kind, then)
}

// Every gap falls by that many, or to 0, and so does what's missing.
pub proof fn writing_off_lowers_the_figure(
  earlier: Ledger,
  before: State,
  was: Int,
  later: Ledger,
  after: State,
  now: Int,
  kind: Kind,
  today: time.Date,
  quantity: Int,
) {
  require is_ledger_of(earlier, before, kind) and is_the_figure(was, before, kind, earlier, today)
  require is_ledger_of(later, after, kind) and is_the_figure(now, after, kind, later, today)
  require 0 <= quantity <= was <= pieces_in(earlier.shortages)
  require is_shared_out(before, after, kind, earlier.shortages, quantity)
  claim now == was - quantity
  claim pieces_in(later.shortages) == pieces_in(earlier.shortages) - quantity

  prove every then: Point { credited_up_to(later, then) == credited_up_to(earlier, then) } by {
    writing_off_moves_no_credit(earlier, before, later, after, kind, then)
  }

  prove later.credited() == earlier.credited() by {
    prove credited_up_to(later, end_of_log()) == later.credited()
      and credited_up_to(earlier, end_of_log()) == earlier.credited()
  }

  prove all_written_off(after, kind) == all_written_off(before, kind) + quantity by {
    write_offs_by_entry(before, kind)
    write_offs_by_entry(after, kind)
    prove pieces_up_to(earlier.shortages, end_of_log()) == pieces_in(earlier.shortages)
    prove written_off_up_to(before, kind, end_of_log()) == all_written_off(before, kind)
    prove written_off_up_to(after, kind, end_of_log()) == all_written_off(after, kind)
  }

  prove every day: Int {
    gap_on(after, kind, later, today, day)
      == max(0, gap_on(before, kind, earlier, today, day) - quantity)
  } by {
    gap_is_a_balance(before, kind, earlier, today, day)
    gap_is_a_balance(after, kind, later, today, day)
  }

  prove missing_on(after, later, today)
      == max(0, missing_on(before, earlier, today) - quantity) by {
    sent = end_of(today.day_number() - before.agreement.terms.missing_days - 1)
    owed_is_a_balance(earlier, before, kind, sent, end_of_log())
    owed_is_a_balance(later, after, kind, sent, end_of_log())
    prove owed_at(earlier, sent, end_of_log()) == pieces_up_to(earlier.shortages, sent)
    prove owed_at(later, sent, end_of_log()) == pieces_up_to(later.shortages, sent)
  }
}
