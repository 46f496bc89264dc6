// The laundry's addresses, from the setting LAUNDRY_EMAILS. The head housekeeper gives out names
// and roles, but can't join at an address without reading its mail.
import settings
import server/account
import server/members { Members }
import server/rules
import ./lapsing
import ./state { database, State }

pub fn from_settings() -> List<Text> {
  addresses = settings.list("LAUNDRY_EMAILS") else []
  if addresses.first_where(it => not account.is_email(it)) is some(entry) {
    fail settings.invalid("LAUNDRY_EMAILS", "{entry} isn't an email address")
  }

  addresses
}

// The list is kept in the State, where `State.rules` can see it.
pub fn put_in_force(addresses: [Text]) {
  database.change(rules.no_caller(), (db, tx) => relist(edit db, tx.members, addresses))
}

pub fn relist(edit db: State, accounts: Members, addresses: [Text]) {
  // No figure can change, since they're all worked out from these.
  claim identical(db.entries, old db.entries) and identical(db.write_offs, old db.write_offs)
  claim db.agreement == old db.agreement

  db.set_laundry_emails(addresses)
  lapsing.after_relisting(edit db, accounts)
}
