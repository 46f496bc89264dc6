// Proposing a write-off, and answering one.
import calls { Seen }
import json { Json }
import time
import server/backend { Tx, User }
import ../share/linen { Kind }
import ../share/settling { Share, pieces_in }
import ./access
import ./books { takes_at_most }
import ./entry { Reason, Stamp }
import ./figures { KindRow, Overview }
import ./lapsing
import ./ledger { Ledger, share_of }
import ./losses { is_shared_out }
import ./state { State }
import ./write_off { Consent, Pending, Proposal, Quantity, Refusal, Remark, WriteOff, pending_key }
import ./write_off_mail { tell_other_side }
import ./proofs/on_record { covers_write_offs, is_logged, taken_from_loss, taken }
import ./proofs/running_totals { Point, pieces_up_to, written_off_up_to }

part proofs/writing_off

// All that a decision about a write-off depends on. `most` is how many it could take, which is what
// the bag is owed, or with no bag, what's probably lost. A proposal never changes, so the open
// one's id is enough.
pub data Position { bag_id: Int?, kind: Kind, most: Int, proposal_id: Text? }

// Scripts, and tabs from an earlier release, know it by this name.
pub Position is Json { most as "owed" }

pub fn Position.new(db: State, bag_id: Int?, kind: Kind, most: Int) -> Position {
  Position { bag_id, kind, most, proposal_id: db.open_proposal(bag_id, kind)?.id }
}

fn check_position(db: State, now: Moment, seen: Seen<Position>) -> Position {
  claim if succeeds {
    result.bag_id == seen.value.bag_id and result.kind == seen.value.kind
  }

  claim if succeeds { result.most == most_for(db, now, result.bag_id, result.kind) }

  Position { bag_id, kind, .. } = seen.value
  most = match bag_id {
    some(id) => books.owed_to(db, id, kind)
    none => losses.probably_lost(db, kind, books.today(db, now))
  }

  if most == 0 {
    if bag_id is none { fail calls.invalid("No {kind.name} are probably lost now.") }
    fail calls.invalid("That bag is no longer owed any {kind.name}.")
  }

  position = Position(db, bag_id, kind, most)
  seen.check_unchanged(position)
  position
}

// Gives the caller's word for their side, and returns whether that made a write-off. It does if the
// other side has proposed the same quantity. Otherwise it becomes the proposal for them to answer.
export mutation agree(
  _user: User,
  edit db: State,
  edit tx: Tx,
  seen: Seen<Position>,
  quantity: Quantity,
  remark: Remark = "",
) -> Bool {
  claim if covers_write_offs(old db) { covers_write_offs(db) }
  claim if succeeds and not result { identical(db.write_offs, old db.write_offs) }

  // A write-off is for the number that was proposed, and no more than was owed or probably lost.
  claim if succeeds and result {
    Position { bag_id, kind, .. } = seen.value
    writes_off(old db, db, bag_id, kind, quantity)
      and quantity <= most_for(old db, old tx.now, bag_id, kind)
      and (old db).pending.row(pending_key(bag_id, kind)) is some(open)
      and open.proposal.consent.quantity == quantity
  }

  consent = Consent { side: access.own_side(db, tx), quantity, remark, stamp: Stamp(tx) }
  Position { bag_id, kind, most, .. } = check_position(db, tx.now, seen)
  if quantity > most {
    limit = if bag_id is none { "The probable loss is only" } else { "That bag is only owed" }
    fail calls.invalid("{limit} {kind.counted(most)}.", field: "quantity")
  }

  if db.open_proposal(bag_id, kind) is some(theirs)
      and theirs.consent.side != consent.side
      and theirs.consent.quantity == quantity {
    if theirs.consent.side is :laundry
        and not access.has_listed_address(db, tx.members, theirs.consent.stamp.user_id) {
      panic("an unlisted contact's proposal lapses when the server starts")
    }

    conclude(edit db, theirs, consent)
    lapsing.after_figures_change(edit db, tx.now)
    tell_other_side(db, edit tx, :agreed, theirs)
    return true
  }

  proposal = Proposal { id: tx.new_id(), bag_id, kind, consent }
  db.pending.put(pending_key(bag_id, kind), Pending { proposal })
  tell_other_side(db, edit tx, :proposed, proposal)
  false
}

fn conclude(edit db: State, proposal: Proposal, acceptance: Consent) {
  proved require acceptance.quantity == proposal.consent.quantity
  proved require acceptance.side != proposal.consent.side
  proved require acceptance.quantity
    <= most_for(db, acceptance.stamp.at, proposal.bag_id, proposal.kind)
  claim if succeeds {
    writes_off(old db, db, proposal.bag_id, proposal.kind, acceptance.quantity)
  }

  claim if proposal.bag_id is none and covers_write_offs(old db) { covers_write_offs(db) }

  // It writes off just what was proposed.
  claim if succeeds and proposal.bag_id is not none {
    every id: Int {
      every kind: Kind {
        taken(old db, db, id, kind)
          == if id == proposal.bag_id and kind == proposal.kind {
            proposal.consent.quantity
          } else {
            0
          }
      }
    }
  }

  if acceptance.stamp.user_id == proposal.consent.stamp.user_id {
    fail calls.forbidden("You can't agree for both sides.")
  }

  date = books.today(db, acceptance.stamp.at)
  agreed = WriteOff(proposal, acceptance, date)
  match proposal.bag_id {
    some(bag_id) => db.write_offs.insert((bag_id, proposal.id), agreed)
    none => share_out(edit db, agreed)
  }

  db.pending.remove(pending_key(proposal.bag_id, proposal.kind))
}

// The pieces come from the bags that a delivery of that many would settle.
fn share_out(edit db: State, agreed: WriteOff) {
  spec owed = books.ledger_of(old db, agreed.proposal.kind).shortages
  proved require agreed.proposal.bag_id is none
  proved require agreed.acceptance.quantity
    <= pieces_in(books.ledger_of(db, agreed.proposal.kind).shortages)
  claim adds_shares_of(old db, db, agreed, agreed.acceptance.quantity)
  claim is_shared_out(old db, db, agreed.proposal.kind, owed, agreed.acceptance.quantity)
  claim if covers_write_offs(old db) { covers_write_offs(db) }

  account = books.ledger_of(db, agreed.proposal.kind)
  var shortages = copy account.shortages
  shares = settling.settle(edit shortages, agreed.acceptance.quantity).credits
  prove every id: Int { 0 <= share_of(shares, id) <= share_of(owed, id) }
  prove every id: Int { account.credited_to(id) >= 0 }
  save_shares(edit db, agreed, shares)
  prove every sent: Point {
    written_off_up_to(db, agreed.proposal.kind, sent)
        - written_off_up_to(old db, agreed.proposal.kind, sent)
      == min(pieces_in(shares), pieces_up_to(owed, sent))
  } by {
    oldest_are_first(account, shares, shortages, sent)
    shares_are_written_off(old db, db, agreed.proposal.kind, shares, sent)
  }
}

fn save_shares(edit db: State, agreed: WriteOff, shares: [Share]) {
  proved require agreed.proposal.bag_id is none
  claim adds_shares_of(old db, db, agreed, pieces_in(shares))
  claim takes(old db, db, agreed.proposal.kind, shares)

  for at, share in shares {
    invariant adds_shares_of(old db, db, agreed, pieces_in(shares[..at]))
    invariant takes(old db, db, agreed.proposal.kind, shares[..at])

    if share.quantity == 0 { continue }
    db.write_offs.insert((share.bag.id, agreed.proposal.id), WriteOff {
      ..agreed,
      share: share.quantity,
    })
  }
}

export mutation decline(
  _user: User,
  edit db: State,
  edit tx: Tx,
  seen: Seen<Position>,
  reason: Reason,
) {
  side = access.own_side(db, tx)
  proposal = proposal_at(db, tx.now, seen)
  if proposal.consent.side == side {
    fail calls.forbidden("That's your own side's proposal, so withdraw it instead.")
  }

  refusal = Refusal { reason, stamp: Stamp(tx) }
  db.pending.put(pending_key(proposal.bag_id, proposal.kind), Pending { proposal, refusal })
  tell_other_side(db, edit tx, :declined, proposal)
}

export mutation withdraw(_user: User, edit db: State, edit tx: Tx, seen: Seen<Position>) {
  side = access.own_side(db, tx)
  proposal = proposal_at(db, tx.now, seen)
  if proposal.consent.side != side {
    fail calls.forbidden("That's the other side's proposal, so decline it instead.")
  }

  db.pending.remove(pending_key(proposal.bag_id, proposal.kind))
}

fn proposal_at(db: State, now: Moment, seen: Seen<Position>) -> Proposal {
  position = check_position(db, now, seen)
  db.open_proposal(position.bag_id, position.kind)
    else fail calls.invalid("There's no proposal to answer.")
}
