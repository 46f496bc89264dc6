// A month's account with the laundry, to check its invoice against.
import fields
import time { YearMonth }
import server/backend { Now, User }
import ../share/linen { Kind }
import ./books { Books }
import ./ledger { Ledger }
import ./state { State }

// Unlike Counts, these can be more than fits in a bag.
pub data Totals { sheets: Int, towels: Int, pillowcases: Int }
pub data StatementLine { what: Text, is_balance: Bool, counts: Totals }

pub StatementLine is fields.Fields

// `previous` and `next` are none before the log begins and after this month.
pub data Statement {
  month: YearMonth,
  previous: YearMonth?,
  next: YearMonth?,
  lines: List<StatementLine>,
}

table Heading | title: Str {
  opening     | "Owed at the start"
  sent        | "Sent"
  back        | "Came back"
  written_off | "Written off"
  closing     | "Owed at the end"
  extra       | "Extra, not counted above"
}

export query of_month(_user: User, db: State, now: Now, wanted: YearMonth?) -> Statement {
  current = Books(db)
  by_kind = Kind.all.map(kind => flows_of(db, current.ledger(kind), kind))
  this_month = latest_date(by_kind, books.today(db, now)).year_month()
  month = wanted else this_month
  has_earlier = by_kind.any(flows => flows.any(flow => flow.date < month.first_day()))
  Statement {
    month,
    previous: if has_earlier { month.plus_months(-1) } else { none },
    next: if month < this_month { month.plus_months(1) } else { none },
    lines: Heading.all.map(heading => {
      [sheets, towels, pillowcases] = by_kind.map(flows => amount(flows, heading, month)) else never
      is_balance = heading is :opening | :closing
      StatementLine {
        what: heading.title,
        is_balance,
        counts: Totals { sheets, towels, pillowcases },
      }
    }),
  }
}

data Flow { heading: Heading, date: time.Date, quantity: Int }

fn flows_of(db: State, account: Ledger, kind: Kind) -> List<Flow> {
  var flows = List<Flow>()
  for entry in db.entries.all().values() {
    if entry.direction is :delivery or entry.is_canceled() { continue }
    flows.push(Flow {
      heading: :sent,
      date: entry.tally.date,
      quantity: entry.tally.counts.get(kind),
    })
  }

  for receipt in account.receipts {
    (date, credited) = (receipt.delivery.date, receipt.credits.sum(it => Int(it.quantity)))
    flows.push(Flow { heading: :back, date, quantity: credited })
    flows.push(Flow { heading: :extra, date, quantity: receipt.excess })
  }

  for agreed in db.write_offs.all().values().filter(it => it.proposal.kind == kind) {
    // If the bag has since been given a later date, the months between would owe less than nothing.
    date = max(agreed.date, db.bag_of(agreed.proposal).tally.date)
    flows.push(Flow { heading: :written_off, date, quantity: agreed.acceptance.quantity })
  }

  flows
}

// A change of time zone can put the guesthouse back before a date that's already in the log.
fn latest_date(by_kind: [List<Flow>], today: time.Date) -> time.Date {
  var latest = today
  for flows in by_kind {
    for flow in flows { latest = max(latest, flow.date) }
  }

  latest
}

fn amount(flows: [Flow], heading: Heading, month: YearMonth) -> Int {
  match heading {
    :opening => flows.filter(it => it.date < month.first_day()).sum(change_in_debt)
    :closing => flows.filter(it => it.date <= month.last_day()).sum(change_in_debt)
    else => flows
      .filter(it => it.heading == heading and it.date.year_month() == month)
      .sum(it => it.quantity)
  }
}

fn change_in_debt(flow: Flow) -> Int {
  match flow.heading {
    :sent => flow.quantity
    :back | :written_off => -flow.quantity
    else => 0
  }
}
