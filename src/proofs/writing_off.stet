// What the claims about a write-off mean, and what a loss's does to the overview. Nothing runs any
// of this.
part of writing_off

// Only pieces that were owed are written off. With no bag named, that many are shared out.
spec fn writes_off(before: State, after: State, bag_id: Int?, kind: Kind, quantity: Int) -> Bool {
  owed = books.ledger_of(before, kind).shortages
  takes_at_most(before, after, kind, owed)
    and takes_from_loss(before, after, kind, if bag_id is none { quantity } else { 0 })
    and if bag_id is none { is_shared_out(before, after, kind, owed, quantity) }
}

// The only change to the write-offs is new shares of this one, which come to `total`.
spec fn adds_shares_of(before: State, after: State, agreed: WriteOff, total: Int) -> Bool {
  every key: (Int, Text) {
    identical(after.write_offs.row(key), before.write_offs.row(key))
      or (before.write_offs.row(key) is none
        and key.1 == agreed.proposal.id
        and after.write_offs.row(key) is some(added)
        and identical(added.proposal, agreed.proposal)
        and identical(added.acceptance, agreed.acceptance))
  } and takes_from_loss(before, after, agreed.proposal.kind, total)
}

spec fn takes_from_loss(before: State, after: State, kind: Kind, total: Int) -> Bool {
  every other: Kind {
    taken_from_loss(before, after, other) == if other == kind { total } else { 0 }
  }
}

spec fn most_for(db: State, now: Moment, bag_id: Int?, kind: Kind) -> Int {
  id = bag_id else return losses.probably_lost(db, kind, books.today(db, now))
  share_of(books.ledger_of(db, kind).shortages, id)
}

// Each bag has just its share written off.
spec fn takes(before: State, after: State, kind: Kind, shares: [Share]) -> Bool {
  every id: Int {
    every other: Kind {
      taken(before, after, id, other) == if other == kind { share_of(shares, id) } else { 0 }
    }
  }
}

// ## Writing off a loss

pub fn no_loss_is_written_off_twice(
  user: User,
  edit db: State,
  edit tx: Tx,
  seen: Seen<Position>,
  quantity: Quantity,
  remark: Remark,
) -> ProofOnly<Bool> {
  claim if succeeds and covers_write_offs(old db) { result }

  (before, kind, today) = (copy db, seen.value.kind, books.today(db, tx.now))
  is_agreed = agree(user, edit db, edit tx, seen, quantity, remark)
  if not is_agreed or seen.value.bag_id is not none { return proof_only(true) }
  both_fall_by(before, db, kind, today, quantity)
}

fn both_fall_by(
  before: State,
  after: State,
  kind: Kind,
  today: time.Date,
  quantity: Quantity,
) -> ProofOnly<Bool> {
  claim if covers_write_offs(before)
      and covers_write_offs(after)
      and quantity <= losses.probably_lost(before, kind, today)
      and is_shared_out(before, after, kind, books.ledger_of(before, kind).shortages, quantity) {
    result
  }

  (was, now) = (row_of(before, kind, today), row_of(after, kind, today))
  (earlier, later) = (books.ledger_of(before, kind), books.ledger_of(after, kind))
  proof {
    if covers_write_offs(before)
        and covers_write_offs(after)
        and quantity <= was.probably_lost
        and is_shared_out(before, after, kind, earlier.shortages, quantity) {
      losses.writing_off_lowers_the_figure(
        earlier, before, was.probably_lost, later, after, now.probably_lost, kind, today, quantity,
      )
    }
  }

  proof_only(now.probably_lost == was.probably_lost - quantity and now.owed == was.owed - quantity)
}

fn row_of(db: State, kind: Kind, today: time.Date) -> KindRow {
  claim if covers_write_offs(db) {
    result.owed == pieces_in(books.ledger_of(db, kind).shortages)
      and result.probably_lost == losses.probably_lost(db, kind, today)
      and losses.is_the_figure(result.probably_lost, db, kind, books.ledger_of(db, kind), today)
  }

  copy Overview(db, today).kinds[Int(kind)]
}

// `shares` and `left` are what `settling.settle` makes of the shortages.
proof fn oldest_are_first(account: Ledger, shares: [Share], left: [Share], sent: Point) {
  spec owed = account.shortages

  require account.settles_oldest_first() and shares.size == owed.size and left.size == owed.size
  require every i in 0..owed.size {
    identical(shares[i].bag, owed[i].bag)
      and identical(left[i].bag, owed[i].bag)
      and left[i].quantity + shares[i].quantity == owed[i].quantity
  }

  require every newer in 0..owed.size {
    every older in 0..newer { shares[newer].quantity == 0 or left[older].quantity == 0 }
  }

  claim pieces_up_to(shares, sent) == min(pieces_in(shares), pieces_up_to(owed, sent))

  prove pieces_up_to(shares, sent) + pieces_up_to(left, sent) == pieces_up_to(owed, sent)
  if shares.find_where(it => it.quantity > 0 and not sent.has(it.bag.date, it.bag.id))
      is some(newer) {
    prove every i in 0..left.size { i < newer or not sent.has(left[i].bag.date, left[i].bag.id) }
    prove pieces_up_to(left, sent) == 0
  } else {
    prove pieces_up_to(shares, sent) == pieces_in(shares)
  }
}

proof fn shares_are_written_off(
  before: State,
  after: State,
  kind: Kind,
  shares: [Share],
  sent: Point,
) {
  require identical(after.entries, before.entries) and takes(before, after, kind, shares)
  require every share in shares { is_logged(before, share.bag) }
  claim written_off_up_to(after, kind, sent) - written_off_up_to(before, kind, sent)
    == pieces_up_to(shares, sent)

  running_totals.shares_by_entry(before, shares, sent)
}
