// What could be written off, which is a bag's shortage or a kind's loss, and what has been.
import fields
import time
import server/backend { Now, Request, User }
import server/members { Members }
import ../share/linen { Kind }
import ../share/settling { Share }
import ./access { Obstacle }
import ./account { Byline }
import ./books { Books }
import ./figures { OpenBag }
import ./ledger
import ./losses { Estimate }
import ./state { database, State }
import ./write_off { Side, WriteOff, pending_key }
import ./writing_off { Position }

pub data ShownRefusal { reason: Text, by: Byline }
pub data Offer { side: Side, quantity: Int, remark: Text, by: Byline, refusal: ShownRefusal? }

// What one bag is still owed of one kind. This and Loss each have a position and an offer, and not
// one record with both, since a tab from an earlier release is refused if a result's names change.
pub data Shortage { bag: OpenBag, position: Position, offer: Offer? }

// What's probably lost of one kind, whichever bags it's from.
pub data Loss { estimate: Estimate, position: Position, offer: Offer? }

// The oldest come first.
export query list(_user: User, db: State, now: Now) -> List<Shortage> {
  figures.open_bags(db, Books(db), books.today(db, now)).flat_map(bag => {
    Kind.all.filter(kind => bag.owed.get(kind) > 0).map(kind => Shortage(db, bag, kind))
  })
}

// Leaves out the kinds whose figure is 0.
export query probably_lost(_user: User, db: State, now: Now) -> List<Loss> {
  today = books.today(db, now)
  Kind.all.map(kind => Loss(db, kind, today)).filter(loss => loss.estimate.probably_lost > 0)
}

// How many proposals are waiting for this user's answer.
export query awaiting_me(user: User, request: Request) -> Int {
  accounts = database.members()
  database.read(request, db => {
    side = access.side(db, accounts, user) else return 0
    db.pending.all().values().count(it => it.refusal is none and it.proposal.consent.side != side)
  })
}

export query obstacle(user: User) -> Obstacle? {
  access.obstacle(database.state(), database.members(), user)
}

fn Shortage.new(db: State, bag: OpenBag, kind: Kind) -> Shortage {
  position = Position(db, bag.label.id, kind, most: bag.owed.get(kind))
  Shortage { bag, offer: latest_offer(db, position), position }
}

fn Loss.new(db: State, kind: Kind, today: time.Date) -> Loss {
  estimate = Estimate(db, kind, books.ledger_of(db, kind), today)
  position = Position(db, none, kind, most: estimate.probably_lost)
  Loss { estimate, offer: latest_offer(db, position), position }
}

// Unlike the position's open proposal, this may have been declined.
fn latest_offer(db: State, position: Position) -> Offer? {
  pending = try db.pending.get(pending_key(position.bag_id, position.kind))
  consent = pending.proposal.consent
  Offer {
    side: consent.side,
    quantity: consent.quantity,
    remark: consent.remark,
    by: Byline(db, consent.stamp),
    refusal: pending.refusal.map(it => ShownRefusal {
      reason: it.reason,
      by: Byline(db, it.stamp),
    }),
  }
}

pub data AgreedRow {
  id: Text,
  date: time.Date,
  shares: List<Share>,  // oldest bag first
  kind: Kind,
  pieces: Text,
  for_guesthouse: Text,
  for_laundry: Text,
  laundry_email: Text?,  // none for a housekeeper
  remarks: Text,
}

pub AgreedRow is fields.Fields

// The newest come first.
export query written_off(user: User, request: Request) -> List<AgreedRow> {
  accounts = database.members()
  database.read(request, db => {
    by_proposal = db.write_offs.all().to_list().group_by(((key, _)) => key.1).values()
    in_order = by_proposal.sorted_by(saved => saved[0].1.acceptance.stamp.at)
    in_order.reversed().map(saved => AgreedRow(db, accounts, user, saved))
  })
}

// `saved` is one write-off's rows, which differ only in their bags and shares.
fn AgreedRow.new(
  db: State,
  accounts: Members,
  user: User,
  saved: [((Int, Text), WriteOff)],
) -> AgreedRow {
  shares =
    saved.map(((key, it)) => Share { bag: db.bag(key.0).label(key.0), quantity: it.from_its_bag() })
  (_, agreed) = saved[0]
  proposal = agreed.proposal
  remarks: List<Text> = [proposal.consent.remark, agreed.acceptance.remark]
  AgreedRow {
    id: proposal.id,
    date: agreed.date,
    shares: shares.sorted_by(share => ledger.place(share.bag)),
    kind: proposal.kind,
    pieces: proposal.kind.counted(agreed.acceptance.quantity),
    for_guesthouse: account.name_of(db, agreed.signer(:guesthouse)),
    for_laundry: account.name_of(db, agreed.signer(:laundry)),
    laundry_email: access.signer_address(accounts, user, agreed),
    remarks: remarks.filter(remark => not remark.is_blank()).join(" · "),
  }
}
