// What the overview's claims mean, and why its missing pieces are the ledger's. Nothing runs any of
// this.
part of figures

spec fn OpenBag.is_aged_on(self, db: State, today: time.Date) -> Bool {
  (days_out, agreed) = (today.day_number() - @label.date.day_number(), db.agreement.terms)
  @age == max(0, days_out)
    and (@standing is :missing) == (days_out > agreed.missing_days)
    and (@standing is :late) == (agreed.due_days < days_out <= agreed.missing_days)
}

spec fn KindRow.sums_up(self, bags: [OpenBag]) -> Bool {
  @owed == bags.sum(bag => bag.owed.get(@kind))
    and @missing == missing_in(bags, @kind)
    and @late == bags.sum(bag => if bag.standing is :late { bag.owed.get(@kind) } else { 0 })
    and @washing + @late + @missing == @owed
}

spec fn missing_in(bags: [OpenBag], kind: Kind) -> Int {
  bags.sum(bag => if bag.standing is :missing { bag.owed.get(kind) } else { 0 })
}

// What this list says that the bag with this id is owed.
spec fn shown_for_bag(bags: [OpenBag], id: Int, kind: Kind) -> Int {
  bags.sum(bag => if bag.label.id == id { bag.owed.get(kind) } else { 0 })
}

proof fn bags_agree_on_missing(
  db: State,
  bags: [OpenBag],
  account: Ledger,
  kind: Kind,
  today: time.Date,
) {
  require every bag in bags { is_logged(db, bag.label) and bag.is_aged_on(db, today) }
  require every shortage in account.shortages { is_logged(db, shortage.bag) }
  require every id: Int {
    shown_for_bag(bags, id, kind) == share_of(account.shortages, id)
  }

  claim missing_in(bags, kind) == losses.missing_on(db, account, today)

  sent = end_of(today.day_number() - db.agreement.terms.missing_days - 1)
  shares_by_entry(db, account.shortages, sent)
  books.sum_by_entry(
    db,
    bags,
    bag => bag.label.id,
    bag => if bag.standing is :missing { bag.owed.get(kind) } else { 0 },
  )
  prove every row in db.entries.entries() {
    bags.sum(bag => if bag.label.id == row.0 {
      if bag.standing is :missing { bag.owed.get(kind) } else { 0 }
    } else {
      0
    }) == if sent.has(row.1.tally.date, row.0) { share_of(account.shortages, row.0) } else { 0 }
  } by {
    prove shown_for_bag(bags, row.0, kind) == share_of(account.shortages, row.0)
    prove every bag in bags {
      bag.label.id != row.0 or (bag.standing is :missing) == sent.has(row.1.tally.date, row.0)
    }
  }
}
