// The lemmas about the saved write-offs. Nothing runs any of this.
part of state

pub proof fn a_new_state_covers_its_write_offs() { claim covers_write_offs(State {}) }

// A walk finds just this bag's rows, in the table's order.
proof fn walk_finds_the_bags_rows(db: State, bag_id: Int) {
  spec rows = db.write_offs.all().under(bag_id).to_list()
  spec its_rows = db.write_offs.entries().filter(row => row.0.0 == bag_id)
  claim identical(rows, its_rows)

  prove every row in rows {
    row.0.0 == bag_id and any it in db.write_offs.entries() { identical(it, row) }
  }

  prove every row in rows {
    any it in its_rows { identical(it, row) }
  }

  prove every it in its_rows {
    any row in rows { identical(it, row) }
  }

  same_members_sorted(rows, its_rows, (a, b) => a.0 < b.0)
}
