// Reading and changing the terms.
import calls { Edit }
import tzdata
import server/backend { Tx, User }
import ../share/terms { Terms }
import ./access
import ./account { Byline }
import ./entry { Stamp }
import ./lapsing
import ./state { Agreement, State }

pub data ShownTerms { terms: Terms, last_set: Byline? }

export query current(_user: User, db: State) -> ShownTerms {
  Agreement { terms: agreed, last_set } = db.agreement
  ShownTerms { terms: agreed, last_set: last_set.map(stamp => Byline(db, stamp)) }
}

export query time_zones(_user: User, _db: State) -> List<Text> { tzdata.names() }

export mutation change(_user: User, edit db: State, edit tx: Tx, change: Edit<Terms>) -> Terms {
  access.permit_change(tx, :manage)
  wanted = change.over(db.agreement.terms)
  if wanted.missing_days <= wanted.due_days {
    fail calls.invalid("Allow more days than the laundry usually takes.", field: "missing_days")
  }

  if tzdata.load(wanted.time_zone) is none {
    fail calls.invalid("Choose a time zone from the list.", field: "time_zone")
  }

  db.agreement = Agreement { terms: wanted, last_set: Stamp(tx) }
  lapsing.after_figures_change(edit db, tx.now)
  wanted
}
