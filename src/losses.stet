// Estimates what the laundry has lost. Newer linen makes up a loss, so it may never grow old enough
// to be missing. What gives it away is that the bags that are due stay short, day after day.
import time
import ../share/linen { Kind }
import ../share/settling { Share, pieces_in }
import ../share/terms { Terms }
import ./books { is_ledger_of, write_offs_by_entry }
import ./ledger { Ledger, share_of }
import ./state { State }
import ./proofs/on_record { all_counted, all_written_off, covers_write_offs }
import ./proofs/running_totals {
  Point, counted_up_to, credited_up_to, end_of, end_of_log, owed_at, owed_is_a_balance,
  pieces_up_to, written_off_up_to,
}

part proofs/losses

// What the bags that were due by this day were still owed at its end, after every write-off.
pub data Gap { key date: time.Date, pieces: Int }

// One kind's gaps, which end with today's, and the figure that they give.
pub data Estimate { gaps: List<Gap>, smallest_gap: Int, probably_lost: Int }

// `account` is that kind's ledger.
pub fn Estimate.new(db: State, kind: Kind, account: Ledger, today: time.Date) -> Estimate {
  // The figure is never less than what's missing, or more than what's owed.
  claim missing_on(db, account, today) <= result.probably_lost <= pieces_in(account.shortages)

  claim are_daily(result.gaps, db, today)
  claim if is_ledger_of(account, db, kind) {
    every gap in result.gaps {
      gap.pieces == gap_on(db, kind, account, today, gap.date.day_number())
    }
  }

  claim if is_ledger_of(account, db, kind) {
    is_the_figure(result.probably_lost, db, kind, account, today)
  }

  gaps = gaps_of(db, kind, account, today)
  smallest_gap = gaps.map(gap => gap.pieces).min() else panic("the period has today in it")
  missing = account.shortages
    .filter(it => db.agreement.terms.standing(books.age(it.bag, today)) is :missing)
    .sum(it => Int(it.quantity))
  prove every day in first_day(db, today)..=today.day_number() {
    if is_ledger_of(account, db, kind) { smallest_gap <= gap_on(db, kind, account, today, day) }
  } by {
    prove gaps[day - first_day(db, today)].date.day_number() == day
  }

  Estimate { gaps, smallest_gap, probably_lost: max(smallest_gap, missing) }
}

pub fn probably_lost(db: State, kind: Kind, today: time.Date) -> Int {
  claim 0 <= result <= pieces_in(books.ledger_of(db, kind).shortages)
  claim if covers_write_offs(db) {
    is_the_figure(result, db, kind, books.ledger_of(db, kind), today)
  }

  Estimate(db, kind, books.ledger_of(db, kind), today).probably_lost
}

// Linen that's back before it's due makes up for older pieces, and so can hide a loss.
pub fn has_early_return(account: Ledger, agreed: Terms, today: time.Date) -> Bool {
  account.receipts.any(receipt => {
    books.age(receipt.delivery, today) < agreed.period_days()
      and receipt.credits.any(it => books.age(it.bag, receipt.delivery.date) < agreed.due_days)
  })
}

// Once every bag is due, the gap is all that's owed. So an earlier day's is that total, with each
// later shift undone. Returns go to the oldest bag, so if one had reached a bag that wasn't due,
// those that were due had been settled, and the gap was 0.
fn gaps_of(db: State, kind: Kind, account: Ledger, today: time.Date) -> List<Gap> {
  claim are_daily(result, db, today)
  claim if is_ledger_of(account, db, kind) {
    every gap in result {
      gap.pieces == gap_on(db, kind, account, today, gap.date.day_number())
    }
  } by {
    prove every day: Int {
      gap_on(db, kind, account, today, day) == max(0, balance_on(db, kind, account, today, day))
    } by {
      gap_is_a_balance(db, kind, account, today, day)
    }

    prove every gap in result {
      gap.pieces == max(0, balance_on(db, kind, account, today, gap.date.day_number()))
    }
  }

  claim if result.last() is some(todays) { todays.pieces <= pieces_in(account.shortages) }

  days = db.agreement.terms.period_days()
  owed = account.shortages.sum(it => Int(it.quantity))
  recent = shifts(db, kind, account, today).filter(it => it.day > today.day_number() - days)
  prove every day in first_day(db, today)..=today.day_number() {
    if is_ledger_of(account, db, kind) {
      owed - recent.sum(it => if it.day > day { it.pieces } else { 0 })
        == balance_on(db, kind, account, today, day)
    }
  }

  List.filled_by(days, i => {
    date = today.plus_days(i + 1 - days) else panic("the period is within the calendar")
    day = date.day_number()
    Gap { date, pieces: max(0, owed - recent.sum(it => if it.day > day { it.pieces } else { 0 })) }
  })
}

// A bag widens the gap on the day that it falls due, and a delivery's credits narrow it.
data Shift { day: Int, pieces: Int }

fn shifts(db: State, kind: Kind, account: Ledger, today: time.Date) -> List<Shift> {
  claim every it in result { it.pieces >= 0 or it.day <= today.day_number() }

  claim every day: Int {
    if day <= today.day_number() {
      result.sum(it => if it.day > day { it.pieces } else { 0 })
        == all_counted(db, :bag, kind)
          - all_written_off(db, kind)
          - account.credited()
          - balance_on(db, kind, account, today, day)
    }
  }

  // This is all that the bag took, so until it's due, its write-offs come off the gap.
  widening = db.entries.all()
    .values()
    .filter(entry => entry.direction is :bag and not entry.is_canceled())
    .map(bag => Shift {
      day: bag.tally.date.day_number() + db.agreement.terms.due_days,
      pieces: bag.tally.counts.get(kind),
    })

  // Today's gap is as things stand, even if a new time zone has left a delivery dated tomorrow.
  narrowing = account.receipts.map(receipt => Shift {
    day: min(receipt.delivery.date.day_number(), today.day_number()),
    pieces: -receipt.credits.sum(it => Int(it.quantity)),
  })

  prove every day: Int {
    widening.sum(it => if it.day > day { it.pieces } else { 0 })
      == all_counted(db, :bag, kind)
        - counted_up_to(db, :bag, kind, end_of(day - db.agreement.terms.due_days))
  }

  prove every day: Int {
    if day <= today.day_number() {
      narrowing.sum(it => if it.day > day { it.pieces } else { 0 })
        == credited_up_to(account, as_of(day, today)) - account.credited()
    }
  }

  widening + narrowing
}
