// A write-off, and the two consents that make one.
import time
import ../share/linen { Kind }
import ../share/roles { Role }
import ./entry { Reason, Stamp }

pub type Side = guesthouse | laundry

// The side that someone of this rank speaks for. A housekeeper speaks for neither.
pub fn side_of(rank: Int) -> Side? {
  claim (result == :guesthouse) == (rank == Role.head.rank)
  claim (result == :laundry) == (rank == Role.laundry.rank)

  match roles.with_rank(rank) {
    :head => :guesthouse
    :laundry => :laundry
    :housekeeper => none
  }
}

pub type Quantity = Int where 1 <= it <= 999, "Enter a whole number from 1 to 999."
pub type Remark = Text where it.char_count() <= 200, "Keep the message to 200 characters."

// One person's word, for their side, that this many pieces may be written off.
pub data Consent { side: Side, quantity: Quantity, remark: Remark, stamp: Stamp }

pub fn Consent.is_from(self, user_id: Str, rank: Int) -> Bool {
  @stamp.user_id == user_id and side_of(rank) == @side
}

// The first side's consent, for one bag's shortage of one kind, or with no bag, for what's probably
// lost of that kind. It changes no figure by itself.
pub data Proposal { id: Text, bag_id: Int?, kind: Kind, consent: Consent }

pub data Refusal { reason: Reason, stamp: Stamp }

// The latest proposal for a shortage or a loss. One that's declined stays, so that its side can
// read why.
pub data Pending { proposal: Proposal, refusal: Refusal? = none }

// Entries' ids begin at 1, which leaves 0 for a proposal that names no bag.
pub fn pending_key(bag_id: Int?, kind: Kind) -> (Int, Text) { (bag_id else 0, kind.name) }

// `date` is the day that the second side agreed. If the proposal named no bag, the write-off is
// saved under each bag that it came from, with that bag's `share`.
pub data WriteOff {
  proposal: Proposal,
  acceptance: Consent,
  date: time.Date,
  share: Quantity? = none,
}
  where acceptance.quantity == proposal.consent.quantity
    and acceptance.side != proposal.consent.side
    and acceptance.stamp.user_id != proposal.consent.stamp.user_id
    and (share is none or proposal.bag_id is none)

// Callers prove what the `where` tests, so a user is refused before it could panic.
pub fn WriteOff.new(proposal: Proposal, acceptance: Consent, date: time.Date) -> WriteOff {
  proved require acceptance.quantity == proposal.consent.quantity
  proved require acceptance.side != proposal.consent.side
  proved require acceptance.stamp.user_id != proposal.consent.stamp.user_id

  WriteOff { proposal, acceptance, date }
}

// How many come from the bag that this is saved under.
pub fn WriteOff.from_its_bag(self) -> Quantity { @share else @acceptance.quantity }

// How many of those were written off from this kind's loss, by a proposal that named no bag.
pub fn WriteOff.from_loss(self, kind: Kind) -> Int {
  if @proposal.bag_id is none and @proposal.kind == kind { @from_its_bag() } else { 0 }
}

// The id of the person who agreed for this side.
pub fn WriteOff.signer(self, side: Side) -> Text {
  if @acceptance.side == side { @acceptance.stamp.user_id } else { @proposal.consent.stamp.user_id }
}
