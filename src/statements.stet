// A month's account with the laundry, to check its invoice against.
import fields
import time { YearMonth }
import server/backend { Now, User }
import ../share/linen { Kind }
import ../share/settling { pieces_in }
import ./books { ledger_of }
import ./figures { Overview }
import ./state { State }
import ./proofs/on_record { all_counted, all_written_off, covers_write_offs, lost_in, pieces_of }

part proofs/statements

// Unlike Counts, these can be more than fits in a bag.
pub data Totals { sheets: Int, towels: Int, pillowcases: Int }
pub data StatementLine { what: Text, is_balance: Bool, counts: Totals }

pub StatementLine is fields.Fields

// `previous` and `next` are none before the log begins and after this month.
pub data Statement {
  month: YearMonth,
  previous: YearMonth?,
  next: YearMonth?,
  lines: List<StatementLine>,
}

table Heading | title: Str {
  opening     | "Owed at the start"
  sent        | "Sent"
  back        | "Came back"
  written_off | "Written off"
  closing     | "Owed at the end"
  extra       | "Extra, not counted above"
}

export query of_month(_user: User, db: State, now: Now, wanted: YearMonth?) -> Statement {
  Statement(db, books.today(db, now), wanted)
}

fn Statement.new(db: State, today: time.Date, wanted: YearMonth?) -> Statement {
  claim result.lines.size == Heading.all.size

  // Each kind's column adds up.
  claim every kind: Kind {
    result.figure(:opening, kind)
        + result.figure(:sent, kind)
        - result.figure(:back, kind)
        - result.figure(:written_off, kind)
      == result.figure(:closing, kind)
  }

  // It's for the month that was wanted, and each figure has just the flows that belong there.
  claim if wanted is some(month) { result.month == month } else { result.next is none }
  claim every kind: Kind {
    every heading: Heading {
      result.figure(heading, kind) == total_under(flows_of(db, kind), heading, result.month)
    }
  }

  // The latest one leaves nothing out.
  claim if wanted is none {
    every kind: Kind { result.figure(:closing, kind) == all_still_out(db, kind) }
  }

  by_kind = Kind.all.map(kind => flows_of(db, kind))
  this_month = latest_date(by_kind, today).year_month()
  month = wanted else this_month
  prove every kind: Kind { adds_up(by_kind[Int(kind)], month) } by {
    any_flows_add_up(by_kind[Int(kind)], month)
  }

  prove every kind: Kind {
    total_under(by_kind[Int(kind)], :closing, this_month) == by_kind[Int(kind)].sum(change_in_debt)
  }

  has_earlier = by_kind.any(flows => flows.any(flow => flow.date < month.first_day()))
  Statement {
    month,
    previous: if has_earlier { month.plus_months(-1) } else { none },
    next: if month < this_month { month.plus_months(1) } else { none },
    lines: Heading.all.map(heading => {
      [sheets, towels, pillowcases] = by_kind.map(flows => amount(flows, heading, month)) else never
      is_balance = heading is :opening | :closing
      StatementLine {
        what: heading.title,
        is_balance,
        counts: Totals { sheets, towels, pillowcases },
      }
    }),
  }
}

data Flow { heading: Heading, date: time.Date, quantity: Size }

fn flows_of(db: State, kind: Kind) -> List<Flow> {
  claim result.sum(change_in_debt) == all_still_out(db, kind)

  var flows = List<Flow>()
  entries = db.entries.all().values()
  for at, entry in entries {
    invariant flows.sum(change_in_debt) == entries[..at].sum(it => pieces_of(it, :bag, kind))

    if entry.direction is :delivery or entry.is_canceled() { continue }
    flows.push(Flow {
      heading: :sent,
      date: entry.tally.date,
      quantity: entry.tally.counts.get(kind),
    })
  }

  spec sent = flows.sum(change_in_debt)
  account = ledger_of(db, kind)
  for at, receipt in account.receipts {
    invariant flows.sum(change_in_debt)
      == sent - account.receipts[..at].sum(it => pieces_in(it.credits))

    (date, credited) = (receipt.delivery.date, receipt.credits.sum(it => Int(it.quantity)))
    flows.push(Flow { heading: :back, date, quantity: credited })
    flows.push(Flow { heading: :extra, date, quantity: receipt.excess })
  }

  write_offs = db.write_offs.all().to_list()
  for at, (key, agreed) in write_offs {
    invariant flows.sum(change_in_debt)
      == sent - account.credited() - write_offs[..at].sum(it => lost_in(it.1, kind))

    if agreed.proposal.kind != kind { continue }
    date = db.date_in_accounts(key.0, agreed)
    flows.push(Flow { heading: :written_off, date, quantity: agreed.from_its_bag() })
  }

  flows
}

// A change of time zone can put the guesthouse back before a date that's already in the log.
fn latest_date(by_kind: [List<Flow>], today: time.Date) -> time.Date {
  claim every flows in by_kind {
    every flow in flows { flow.date <= result }
  }

  var latest = today
  for flows in by_kind {
    for flow in flows { latest = max(latest, flow.date) }
  }

  latest
}

fn amount(flows: [Flow], heading: Heading, month: YearMonth) -> Int {
  claim result == total_under(flows, heading, month)

  match heading {
    :opening => flows.filter(it => it.date < month.first_day()).sum(change_in_debt)
    :closing => flows.filter(it => it.date <= month.last_day()).sum(change_in_debt)
    else => flows
      .filter(it => it.heading == heading and it.date.year_month() == month)
      .sum(it => it.quantity)
  }
}

fn change_in_debt(flow: Flow) -> Int {
  match flow.heading {
    :sent => flow.quantity
    :back | :written_off => -flow.quantity
    else => 0
  }
}
