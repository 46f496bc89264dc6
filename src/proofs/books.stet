// What the books' claims mean, and why the log's totals balance if each of its entries does.
// Nothing runs any of this.
part of books

// What a bag took, less what has been written off and what has come back.
pub spec fn still_out(db: State, id: Int, kind: Kind) -> Int {
  counted(db, :bag, id, kind) - written_off(db, id, kind) - ledger_of(db, kind).credited_to(id)
}

spec fn has_entry_once(found: [Movement], db: State, id: Int, kind: Kind) -> Bool {
  found.count(it => it.label.id == id) <= 1
    and if covers_write_offs(db) {
      moved_in_entry(found, :bag, id) == counted(db, :bag, id, kind) - written_off(db, id, kind)
        and moved_in_entry(found, :delivery, id) == counted(db, :delivery, id, kind)
    }
}

// What `ledger_of` claims, for a lemma to require.
pub spec fn is_ledger_of(account: Ledger, db: State, kind: Kind) -> Bool {
  covers_write_offs(db)
    and every id: Int {
      account.credited_to(id) + written_off(db, id, kind) + share_of(account.shortages, id)
          == counted(db, :bag, id, kind)
        and account.brought_in_delivery(id) == counted(db, :delivery, id, kind)
    }
    and account.credited() + all_written_off(db, kind) + pieces_in(account.shortages)
      == all_counted(db, :bag, kind)
    and account.settles_oldest_first()
    and every shortage in account.shortages { is_logged(db, shortage.bag) }
    and every receipt in account.receipts {
      is_logged(db, receipt.delivery)
        and every credit in receipt.credits { is_logged(db, credit.bag) }
    }
}

pub spec fn Books.are_of(self, db: State) -> Bool {
  @ledgers.size == 3
    and every kind: Kind {
      identical(@ledgers[Int(kind)], ledger_of(db, kind))
        and @owed.holds(kind, @ledgers[Int(kind)].shortages)
    }
    and every _, bag in @owed.by_id { is_logged(db, bag.label) }
}

// No bag has more of this kind written off than it has in `owed`, and none has any of another kind.
pub spec fn takes_at_most(before: State, after: State, kind: Kind, owed: [Share]) -> Bool {
  every id: Int {
    every other: Kind {
      0
        <= on_record.taken(before, after, id, other)
        <= if other == kind { share_of(owed, id) } else { 0 }
    }
  }
}

// ## Adding up the entries

proof fn movements_add_up(found: [Movement], db: State, kind: Kind) {
  require covers_write_offs(db)
  require every id: Int { has_entry_once(found, db, id, kind) }
  require every movement in found { is_logged(db, movement.label) }
  claim moved(found, :bag) == all_counted(db, :bag, kind) - all_written_off(db, kind)
  claim moved(found, :delivery) == all_counted(db, :delivery, kind)

  rows = db.entries.entries()
  prove every direction: Direction {
    moved(found, direction) == rows.sum(row => moved_in_entry(found, direction, row.0))
  } by {
    sum_by_entry(
      db,
      found,
      it => it.label.id,
      it => if it.direction == direction { it.quantity } else { 0 },
    )
  }

  write_offs_by_entry(db, kind)
  prove every (id, entry) in rows {
    moved_in_entry(found, :bag, id) + written_off(db, id, kind)
        == on_record.pieces_of(entry, :bag, kind)
      and moved_in_entry(found, :delivery, id) == on_record.pieces_of(entry, :delivery, kind)
  }
}

pub proof fn write_offs_by_entry(db: State, kind: Kind) {
  require covers_write_offs(db)
  claim all_written_off(db, kind) == db.entries.entries().sum(row => written_off(db, row.0, kind))

  prove every (key, agreed) in db.write_offs.entries() {
    on_record.lost_in(agreed, kind) <= written_off(db, key.0, kind)
  }

  sum_by_entry(db, db.write_offs.entries(), row => row.0.0, row => on_record.lost_in(row.1, kind))
}

// Amounts that each belong to an entry can be added up an entry at a time.
pub proof fn sum_by_entry<T: Exact>(
  db: State,
  items: [T],
  id_of: fn(T) -> Int,
  amount: fn(T) -> Int,
) {
  require every item in items {
    amount(item) == 0 or any row in db.entries.entries() { row.0 == id_of(item) }
  }

  claim items.sum(amount)
    == db.entries.entries()
      .sum(row => items.sum(item => if id_of(item) == row.0 { amount(item) } else { 0 }))

  rows = db.entries.entries()

  sum_by_rows_or_columns(
    items,
    rows,
    (item, row) => if id_of(item) == row.0 { amount(item) } else { 0 },
    amount,
    row => items.sum(item => if id_of(item) == row.0 { amount(item) } else { 0 }),
  )
}
