// Every cause for which the app ends what someone left open. What has lapsed never comes back.
//
// A proposal lapses if:
// - fewer pieces could now be written off than it names (`after_figures_change`)
// - its author is disabled or given another role (`after_role_ends`)
// - it's open, and is by a contact who isn't on a new list of addresses (`after_relisting`).
//
// An invitation lapses if its sender stops being a head housekeeper (`after_role_ends`).
import server/backend { Staff, Tx }
import server/members { Members }
import ../share/roles { Role }
import ./access
import ./books { Books }
import ./losses { Estimate }
import ./people
import ./state { State }
import ./write_off { Pending, Proposal }

// Call this after any change to the log, the terms or the write-offs. Time alone lowers neither
// what a bag is owed nor what's probably lost.
pub fn after_figures_change(edit db: State, now: Moment) {
  claim identical(db.entries, old db.entries) and identical(db.write_offs, old db.write_offs)

  if db.pending.size() == 0 { return }  // This saves going through the log for nothing.
  current = Books(db)
  drop_proposals(edit db, (saved, it) => is_overtaken(saved, current, now, it.proposal))
}

fn is_overtaken(db: State, current: Books, now: Moment, proposal: Proposal) -> Bool {
  Proposal { bag_id, kind, consent, .. } = proposal
  consent.quantity > match bag_id {
    some(id) => Int(current.owed.counts_for(id).get(kind))
    none => Estimate(db, kind, current.ledger(kind), books.today(db, now)).probably_lost
  }
}

// Call this once someone has been disabled, or has lost the role that had `old_rank`. Returns the
// addresses whose invitations it has withdrawn.
pub fn after_role_ends(
  staff: Staff,
  edit db: State,
  edit tx: Tx,
  user_id: Str,
  old_rank: Int?,
) -> List<Text> {
  // Someone who no longer speaks for a side can't leave its word standing.
  drop_proposals(edit db, (_, it) => it.proposal.consent.stamp.user_id == user_id)
  if old_rank != Role.head.rank { return [] }

  // An invitation may be to its sender's own second address, and so let them back in.
  invitees =
    tx.members.list().items.filter(it => it.invited and may_have_invited(db, user_id, it.id))
  for invitee in invitees { people.withdraw(staff, edit db, edit tx, invitee.id) }
  invitees.map(invitee => invitee.name)
}

fn may_have_invited(db: State, head_id: Str, invitee_id: Str) -> Bool {
  match db.inviters.get(invitee_id) {
    some(sender_id) => sender_id == head_id
    none => true  // It's from before senders were saved, so any head housekeeper could have.
  }
}

// Call this once the laundry's addresses have been set. A proposal that was declined stays, so that
// the reason can still be read.
pub fn after_relisting(edit db: State, accounts: Members) {
  drop_proposals(edit db, (saved, it) => {
    consent = it.proposal.consent
    it.refusal is none
      and consent.side is :laundry
      and not access.has_listed_address(saved, accounts, consent.stamp.user_id)
  })
}

// `has_lapsed` is given the State, since it can't capture one that's being edited.
fn drop_proposals(edit db: State, has_lapsed: fn(State, Pending) -> Bool) {
  for (key, pending) in db.pending.all().to_list() {
    if has_lapsed(db, pending) { db.pending.remove(key) }
  }
}
