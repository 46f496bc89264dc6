// Proposing a write-off, and answering one.
import calls { Seen }
import server/backend { Tx, User }
import ../share/linen { Kind }
import ./access
import ./books
import ./entry { Reason, Stamp }
import ./on_record { covers_write_offs, written_off }
import ./state { State }
import ./write_off { Consent, Pending, Proposal, Quantity, Refusal, Remark, WriteOff, shortage_key }
import ./write_off_mail { tell_other_side }

// All that a decision about a shortage depends on. A proposal never changes, so its id is enough.
pub data Position { bag_id: Int, kind: Kind, owed: Int, proposal_id: Text? }

fn check_position(db: State, seen: Seen<Position>) -> Position {
  Position { bag_id, kind, .. } = seen.value
  owed = books.owed_to(db, bag_id, kind)
  if owed == 0 {
    fail calls.invalid("That bag is no longer owed any {kind.name}.")
  }

  position = Position { bag_id, kind, owed, proposal_id: db.open_proposal(bag_id, kind)?.id }
  seen.check_unchanged(position)
  position
}

// Gives the caller's word for their side, and returns whether that made a write-off. It does if the
// other side has proposed the same quantity. Otherwise it becomes the proposal for them to answer.
export mutation agree(
  _user: User,
  edit db: State,
  edit tx: Tx,
  seen: Seen<Position>,
  quantity: Quantity,
  remark: Remark = "",
) -> Bool {
  claim if covers_write_offs(old db) { covers_write_offs(db) }

  consent = Consent { side: access.own_side(db, tx), quantity, remark, stamp: Stamp(tx) }
  Position { bag_id, kind, owed, .. } = check_position(db, seen)
  if quantity > owed {
    fail calls.invalid("That bag is only owed {kind.counted(owed)}.", field: "quantity")
  }

  if db.open_proposal(bag_id, kind) is some(theirs)
      and theirs.consent.side != consent.side
      and theirs.consent.quantity == quantity {
    if theirs.consent.side is :laundry
        and not access.has_listed_address(db, tx.members, theirs.consent.stamp.user_id) {
      panic("an unlisted contact's proposal lapses when the server starts")
    }

    conclude(edit db, theirs, consent)
    tell_other_side(db, edit tx, :agreed, theirs)
    return true
  }

  proposal = Proposal { id: tx.new_id(), bag_id, kind, consent }
  db.pending.put(shortage_key(bag_id, kind), Pending { proposal })
  tell_other_side(db, edit tx, :proposed, proposal)
  false
}

fn conclude(edit db: State, proposal: Proposal, acceptance: Consent) {
  proved require acceptance.quantity == proposal.consent.quantity
  proved require acceptance.side != proposal.consent.side

  // It writes off just what was proposed.
  claim if succeeds {
    every id: Int {
      every kind: Kind {
        written_off(db, id, kind) - written_off(old db, id, kind)
          == if id == proposal.bag_id and kind == proposal.kind {
            proposal.consent.quantity
          } else {
            0
          }
      }
    }
  }

  if acceptance.stamp.user_id == proposal.consent.stamp.user_id {
    fail calls.forbidden("You can't agree for both sides.")
  }

  date = books.today(db, acceptance.stamp.at)
  db.write_offs.insert((proposal.bag_id, proposal.id), WriteOff(proposal, acceptance, date))
  db.pending.remove(shortage_key(proposal.bag_id, proposal.kind))
}

export mutation decline(
  _user: User,
  edit db: State,
  edit tx: Tx,
  seen: Seen<Position>,
  reason: Reason,
) {
  side = access.own_side(db, tx)
  proposal = proposal_at(db, seen)
  if proposal.consent.side == side {
    fail calls.forbidden("That's your own side's proposal, so withdraw it instead.")
  }

  refusal = Refusal { reason, stamp: Stamp(tx) }
  db.pending.put(shortage_key(proposal.bag_id, proposal.kind), Pending { proposal, refusal })
  tell_other_side(db, edit tx, :declined, proposal)
}

export mutation withdraw(_user: User, edit db: State, edit tx: Tx, seen: Seen<Position>) {
  side = access.own_side(db, tx)
  proposal = proposal_at(db, seen)
  if proposal.consent.side != side {
    fail calls.forbidden("That's the other side's proposal, so decline it instead.")
  }

  db.pending.remove(shortage_key(proposal.bag_id, proposal.kind))
}

fn proposal_at(db: State, seen: Seen<Position>) -> Proposal {
  position = check_position(db, seen)
  db.open_proposal(position.bag_id, position.kind)
    else fail calls.invalid("There's no proposal to answer.")
}
