// What's at the laundry now, by age and by kind.
import fields
import time
import server/backend { Now, User }
import ../share/linen { Counts, Kind }
import ../share/settling { Label, pieces_in }
import ../share/terms { Standing }
import ./books { Books }
import ./ledger { Ledger, share_of }
import ./losses { Estimate }
import ./portions { Portion }
import ./state { State }
import ./proofs/on_record { all_counted, all_written_off, covers_write_offs, is_logged }
import ./proofs/running_totals { end_of, shares_by_entry }

part proofs/figures

pub data OpenBag { label: Label, age: Int, standing: Standing, owed: Counts }

// `owed` is the sum of the three before it, and `probably_lost` is part of that. `extra` isn't, and
// is since the log began.
pub data KindRow {
  kind: Kind,
  washing: Int,
  late: Int,
  missing: Int,
  owed: Int,
  probably_lost: Int,
  extra: Int,
}

pub KindRow is fields.Fields

// The bags are oldest first, and the extras newest first.
pub data Overview {
  today: time.Date,
  bags: List<OpenBag>,
  kinds: List<KindRow>,
  latest_extras: List<Portion>,
  is_back_early: Bool,
}

const extras_shown = 5

export query overview(_user: User, db: State, now: Now) -> Overview {
  Overview(db, books.today(db, now))
}

pub fn Overview.new(db: State, today: time.Date) -> Overview {
  claim result.today == today and result.kinds.map(row => row.kind) == Kind.all

  // Every piece that was sent is back, written off or shown as owed, and every piece that was
  // delivered is back or shown as extra.
  claim if covers_write_offs(db) {
    every row in result.kinds {
      back = books.ledger_of(db, row.kind).credited()
      back + all_written_off(db, row.kind) + row.owed == all_counted(db, :bag, row.kind)
        and back + row.extra == all_counted(db, :delivery, row.kind)
    }
  }

  // Each bag is shown with what it's still owed.
  claim if covers_write_offs(db) {
    every bag in result.bags {
      every kind: Kind {
        bag.owed.get(kind) == books.still_out(db, bag.label.id, kind)
      }
    }
  }

  // A bag's age, and whether it's late or missing, go by its date in the log.
  claim every bag in result.bags {
    is_logged(db, bag.label) and bag.is_aged_on(db, result.today)
  }

  claim every row in result.kinds { row.sums_up(result.bags) }

  // What's probably lost is never less than what's missing, or more than what's owed.
  claim every row in result.kinds { row.missing <= row.probably_lost <= row.owed }
  claim if covers_write_offs(db) {
    every row in result.kinds {
      losses.is_the_figure(row.probably_lost, db, row.kind, books.ledger_of(db, row.kind), today)
    }
  }

  current = Books(db)
  bags = open_bags(db, current, today)
  prove every kind: Kind {
    missing_in(bags, kind) == losses.missing_on(db, current.ledger(kind), today)
  } by {
    bags_agree_on_missing(db, bags, current.ledger(kind), kind, today)
  }

  var latest_extras = current.excess.oldest_first().reversed()
  latest_extras.truncate(extras_shown)
  Overview {
    today,
    kinds: Kind.all.map(kind => kind_row(db, current, today, bags, kind)),
    bags,
    latest_extras,
    is_back_early: Kind.all.any(
      kind => losses.has_early_return(current.ledger(kind), db.agreement.terms, today)
    ),
  }
}

pub fn open_bags(db: State, current: Books, today: time.Date) -> List<OpenBag> {
  claim every kind: Kind {
    result.sum(bag => bag.owed.get(kind)) == current.owed.total(kind)
  }

  claim every bag in result {
    identical(
      current.owed.by_id.get(bag.label.id),
      some(Portion { label: bag.label, counts: bag.owed }),
    )
  }

  claim every bag in result { bag.is_aged_on(db, today) }
  claim every kind: Kind {
    every id: Int {
      shown_for_bag(result, id, kind) == current.owed.counts_for(id).get(kind)
    }
  } by {
    portions.each_is_listed_once(current.owed, id, kind)
  }

  current.owed.oldest_first().map(bag => {
    age = books.age(bag.label, today)
    OpenBag { label: bag.label, age, standing: db.agreement.terms.standing(age), owed: bag.counts }
  })
}

fn kind_row(db: State, current: Books, today: time.Date, bags: [OpenBag], kind: Kind) -> KindRow {
  claim result.kind == kind and result.sums_up(bags)
  claim result.extra == current.ledger(kind).excess()
  claim losses.missing_on(db, current.ledger(kind), today)
    <= result.probably_lost
    <= pieces_in(current.ledger(kind).shortages)
  claim if books.is_ledger_of(current.ledger(kind), db, kind) {
    losses.is_the_figure(result.probably_lost, db, kind, current.ledger(kind), today)
  }

  KindRow {
    kind,
    washing: owed_with(bags, kind, :washing),
    late: owed_with(bags, kind, :late),
    missing: owed_with(bags, kind, :missing),
    owed: bags.sum(bag => Int(bag.owed.get(kind))),
    probably_lost: Estimate(db, kind, current.ledger(kind), today).probably_lost,
    extra: current.ledger(kind).receipts.sum(receipt => Int(receipt.excess)),
  }
}

fn owed_with(bags: [OpenBag], kind: Kind, standing: Standing) -> Int {
  bags.filter(bag => bag.standing == standing).sum(bag => Int(bag.owed.get(kind)))
}
