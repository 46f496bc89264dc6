// How a statement agrees with the next one and with the overview. Nothing runs any of this.
part of statements

pub fn the_latest_ends_at_the_overviews_total(db: State, today: time.Date) -> ProofOnly<Bool> {
  claim if covers_write_offs(db) { result }

  (overview, latest) = (Overview(db, today), Statement(db, today, none))
  proof_only(every row in overview.kinds { latest.figure(:closing, row.kind) == row.owed })
}

pub fn each_begins_where_the_last_ended(
  db: State,
  today: time.Date,
  month: YearMonth,
) -> ProofOnly<Bool> {
  claim result

  next_month = month.plus_months(1) else return proof_only(true)
  (earlier, later) = (Statement(db, today, month), Statement(db, today, next_month))
  prove every flow: Flow {
    part_under(flow, :opening, next_month) == part_under(flow, :closing, month)
  }

  proof_only(
    every kind: Kind {
      later.figure(:opening, kind) == earlier.figure(:closing, kind)
    }
  )
}

spec fn Statement.figure(self, heading: Heading, kind: Kind) -> Int {
  counts = @lines.get(Int(heading))?.counts else return 0
  match kind {
    :sheets => counts.sheets
    :towels => counts.towels
    :pillowcases => counts.pillowcases
  }
}

spec fn all_still_out(db: State, kind: Kind) -> Int {
  all_counted(db, :bag, kind) - ledger_of(db, kind).credited() - all_written_off(db, kind)
}

spec fn month_number(year: Int, month: Int) -> Int { year * 12 + month }

// What one flow adds to a line of that month's statement.
spec fn part_under(flow: Flow, heading: Heading, month: YearMonth) -> Int {
  months_ago = month_number(month.year, month.month) - month_number(flow.date.year, flow.date.month)
  match heading {
    :opening => if months_ago > 0 { change_in_debt(flow) } else { 0 }
    :closing => if months_ago >= 0 { change_in_debt(flow) } else { 0 }
    else => if months_ago == 0 and flow.heading == heading { flow.quantity } else { 0 }
  }
}

spec fn total_under(flows: [Flow], heading: Heading, month: YearMonth) -> Int {
  flows.sum(flow => part_under(flow, heading, month))
}

spec fn adds_up(flows: [Flow], month: YearMonth) -> Bool {
  total_under(flows, :opening, month)
      + total_under(flows, :sent, month)
      - total_under(flows, :back, month)
      - total_under(flows, :written_off, month)
    == total_under(flows, :closing, month)
}

proof fn any_flows_add_up(flows: [Flow], month: YearMonth) {
  claim adds_up(flows, month)

  if flows.size > 0 { any_flows_add_up(flows[..flows.size - 1], month) }
}
