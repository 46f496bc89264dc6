// What each of the longer rules in `State.rules` tests, given the State before and after a change.
import server/saved_state { Tx }
import ../share/linen { Kind }
import ../share/roles { Role }
import ./books { Books }
import ./losses
import ./state { State }
import ./write_off { Pending, pending_key }
import ./proofs/on_record

// A job or a visitor has no user id, but has a housekeeper's rank.
pub fn is_from_guesthouse(tx: Tx) -> Bool { tx.user_id != "" and tx.role != Role.laundry.rank }

// `tx.role` is from when the call began. The store refuses a caller whose rank has since been
// lowered, but here a higher rank takes rights away too.
pub fn role_is_current(tx: Tx) -> Bool {
  caller = tx.members.get(tx.caller_id) else return true
  caller.role == tx.role
}

// Disabling someone changes no row of the State, so this looks at them all.
pub fn inviters_are_heads(after: State, tx: Tx) -> Bool {
  after.inviters.all().to_list().all(((invitee_id, sender_id)) => {
    tx.members.get(invitee_id)?.invited != true
      or (tx.members.get(sender_id) is some(sender)
        and sender.role == Role.head.rank
        and not sender.disabled)
  })
}

// ## Counts

pub fn counts_are_own(before: State, after: State, tx: Tx) -> Bool {
  after.entries.all_new_values(before.entries, it => it.counted.user_id, id => id == tx.user_id)
}

pub fn counts_are_kept(before: State, after: State, tx: Tx) -> Bool {
  after.entries.all_changes(before.entries, (_, old_entry, new_entry) => {
    previous = old_entry else return true
    new_entry is some(next) and next.amends(previous, tx.user_id)
  })
}

pub fn counter_is_allowed(before: State, after: State, tx: Tx) -> Bool {
  if tx.role == Role.head.rank { return true }
  after.entries.all_changes(before.entries, (_, _, _) => is_from_guesthouse(tx))
    and after.entries.all_old_rows(before.entries, it => it.counted.user_id == tx.user_id)
}

pub fn dates_have_come(before: State, after: State, tx: Tx) -> Bool {
  after.entries.all_new_values(
    before.entries,
    it => it.tally.date,
    date => date <= books.today(before, tx.now),
  )
}

// ## Write-offs
// WriteOff's own `where` says that its two consents are from different sides, for one quantity.

pub fn consents_are_own(before: State, after: State, tx: Tx) -> Bool {
  after.pending.all_new_values(
    before.pending,
    it => it.proposal,
    it => it.consent.is_from(tx.user_id, tx.role),
  )
    and after.write_offs.all_new_values(
      before.write_offs,
      it => it.acceptance,
      it => it.is_from(tx.user_id, tx.role),
    )
}

// Taking a refusal away would open the proposal again, which is only for its author to do.
pub fn refusals_are_own(before: State, after: State, tx: Tx) -> Bool {
  after.pending.all_changes(before.pending, (_, old_pending, new_pending) => {
    Pending { proposal, refusal } = new_pending else return true
    given = refusal else return proposal.consent.is_from(tx.user_id, tx.role)
    old_pending == Pending { proposal }
      and given.stamp.user_id == tx.user_id
      and write_off.side_of(tx.role) is some(side)
      and side != proposal.consent.side
  })
}

pub fn proposals_were_someone_elses(before: State, after: State, tx: Tx) -> Bool {
  after.write_offs.all_new_values(
    before.write_offs,
    it => it.proposal.consent.stamp.user_id,
    id => id != tx.user_id,
  )
}

// This goes by the address, since the guesthouse can give any account a name and a role.
pub fn write_offs_have_a_listed_signer(before: State, after: State, tx: Tx) -> Bool {
  after.write_offs.all_new_values(
    before.write_offs,
    it => it.signer(:laundry),
    id => tx.members.get(id) is some(signer) and before.is_listed(signer.name),
  )
}

// It covers proposing, agreeing, declining and withdrawing, since each changes `pending`.
pub fn contact_is_listed(before: State, after: State, tx: Tx) -> Bool {
  is_contact = tx.user_id != "" and tx.role == Role.laundry.rank
  not is_contact
    or (tx.members.get(tx.user_id) is some(contact) and before.is_listed(contact.name))
    or after.pending.all_changes(before.pending, (_, _, _) => false)
}

pub fn write_offs_were_proposed(before: State, after: State) -> Bool {
  after.write_offs.all_changes(before.write_offs, (key, _, agreed) => {
    proposal = agreed?.proposal else return true
    proposed_at = pending_key(proposal.bag_id, proposal.kind)
    key == (proposal.bag_id else key.0, proposal.id)
      and before.pending.get(proposed_at) == Pending { proposal }
      and not after.pending.has(proposed_at)
  })
}

// This goes by each bag's total, so that two write-offs can't take the same pieces in one change.
pub fn write_offs_were_owed(before: State, after: State) -> Bool {
  claim every kind: Kind {
    if books.takes_at_most(before, after, kind, books.ledger_of(before, kind).shortages) { result }
  }

  // This saves going through the log for nothing.
  if after.write_offs.all_changes(before.write_offs, (_, _, _) => false) { return true }
  owed = Books(before).owed
  after.write_offs.all_changes(before.write_offs, (key, _, agreed) => {
    kind = agreed?.proposal.kind else return true
    after.written_off(key.0, kind) - before.written_off(key.0, kind)
      <= owed.counts_for(key.0).get(kind)
  })
}

// `write_offs_were_proposed` says that all of a kind's new shares are from this one proposal.
pub fn shares_add_up(before: State, after: State) -> Bool {
  Kind.all.all(kind => {
    proposed = before.pending.get(pending_key(none, kind))?.proposal.consent.quantity
    taken = newly_taken_from_loss(before, after, kind)
    taken == 0 or (proposed is some(quantity) and taken == i128(quantity))
  })
}

pub fn losses_are_within_the_figure(before: State, after: State, tx: Tx) -> Bool {
  Kind.all.all(kind => {
    taken = newly_taken_from_loss(before, after, kind)
    taken == 0 or taken <= i128(losses.probably_lost(before, kind, books.today(before, tx.now)))
  })
}

fn newly_taken_from_loss(before: State, after: State, kind: Kind) -> i128 {
  claim if on_record.taken_from_loss(before, after, kind) is some(pieces) { result == pieces }

  after.write_offs.total_change(before.write_offs, it => it.from_loss(kind))
}

pub fn write_offs_are_covered(before: State, after: State) -> Bool {
  // At a start `before` is empty, so the server only starts on rows that its proofs hold for.
  claim if result and before.write_offs.size() == 0 { on_record.covers_write_offs(after) }

  if before.write_offs.size() == 0 {
    return after.write_offs.all().keys().all(key => bag_has_enough(after, key.0))
  }

  after.write_offs.all_changes(before.write_offs, (key, _, _) => bag_has_enough(after, key.0))
    and after.entries.all_changes(before.entries, (id, _, _) => bag_has_enough(after, id))
}

fn bag_has_enough(db: State, id: Int) -> Bool {
  claim if result {
    every kind: Kind {
      on_record.written_off(db, id, kind) <= on_record.counted(db, :bag, id, kind)
    }
  }

  if db.write_offs.count_under(id) == 0 { return true }
  bag = db.entries.get(id) else return false
  bag.direction is :bag
    and not bag.is_canceled()
    and Kind.all.all(kind => db.written_off(id, kind) <= bag.tally.counts.get(kind))
}
