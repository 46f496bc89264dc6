// What's at the laundry now, by age and by kind.
import fields
import time
import server/backend { Now, User }
import ../share/linen { Counts, Kind }
import ../share/settling { Label }
import ../share/terms { Standing }
import ./books { Books }
import ./portions { Portion }
import ./state { State }

pub data OpenBag { label: Label, age: Int, standing: Standing, owed: Counts }

// `owed` is the sum of the three before it. `extra` is since the log began, and isn't part of that.
pub data KindRow { kind: Kind, washing: Int, late: Int, missing: Int, owed: Int, extra: Int }

pub KindRow is fields.Fields

// Each of the last `bags` bags to come back was left at least `quantity` short.
pub data Carried { key kind: Kind, quantity: Int, bags: Int }

// The bags are oldest first, and the extras newest first.
pub data Overview {
  today: time.Date,
  bags: List<OpenBag>,
  kinds: List<KindRow>,
  latest_extras: List<Portion>,
  carried: List<Carried>,
}

const extras_shown = 5
const short_bags_for_warning = 3

export query overview(_user: User, db: State, now: Now) -> Overview {
  (today, current) = (books.today(db, now), Books(db))
  bags = open_bags(db, current, today)
  var latest_extras = current.excess.oldest_first().reversed()
  latest_extras.truncate(extras_shown)
  Overview {
    today,
    kinds: Kind.all.map(kind => kind_row(current, bags, kind)),
    bags,
    latest_extras,
    carried: Kind.all.filter_map(kind => carried(current, kind)),
  }
}

fn carried(current: Books, kind: Kind) -> Carried? {
  quantity = current.ledger(kind).carried_shortfall(short_bags_for_warning)
  if quantity == 0 { none } else { Carried { kind, quantity, bags: short_bags_for_warning } }
}

pub fn open_bags(db: State, current: Books, today: time.Date) -> List<OpenBag> {
  current.owed.oldest_first().map(bag => {
    age = books.age(bag.label, today)
    OpenBag { label: bag.label, age, standing: db.agreement.terms.standing(age), owed: bag.counts }
  })
}

fn kind_row(current: Books, bags: [OpenBag], kind: Kind) -> KindRow {
  KindRow {
    kind,
    washing: owed_with(bags, kind, :washing),
    late: owed_with(bags, kind, :late),
    missing: owed_with(bags, kind, :missing),
    owed: bags.sum(bag => Int(bag.owed.get(kind))),
    extra: current.ledger(kind).receipts.sum(receipt => Int(receipt.excess)),
  }
}

fn owed_with(bags: [OpenBag], kind: Kind, standing: Standing) -> Int {
  bags.filter(bag => bag.standing == standing).sum(bag => Int(bag.owed.get(kind)))
}
