// The laundry's addresses, from the setting LAUNDRY_EMAILS. The head housekeeper gives out names
// and roles, but can't join at an address without reading its mail.
import settings
import unicode
import server/account
import server/rules
import ./state { database }

pub fn from_settings() -> List<Text> {
  addresses = settings.list("LAUNDRY_EMAILS") else []
  if addresses.first_where(it => not account.is_email(it)) is some(entry) {
    fail settings.invalid("LAUNDRY_EMAILS", "{entry} isn't an email address")
  }

  addresses
}

// The list is kept in the State, where `State.rules` can see it.
pub fn put_in_force(addresses: [Text]) {
  database.change(rules.no_caller(), (db, _) => db.set_laundry_emails(addresses))
}

// Only capitals may differ. Either test alone would let another mailbox pass for a listed one,
// since the Kelvin sign's lower case is k, and the long s's capital is S.
pub fn is_same_address(a: Str, b: Str) -> Bool {
  unicode.lower(a) == unicode.lower(b) and unicode.upper(a) == unicode.upper(b)
}
