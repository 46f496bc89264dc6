// Email addresses. An account keeps its address as it was first typed, and server/members takes a
// domain's xn-- spelling for another address. So give it the spelling that's saved.
import calls
import smtp
import unicode
import server/account as logins
import server/members { Members }

// Reads a form's field called "email". A phone's keyboard may add a space.
pub fn from_field(typed: Str) -> Text {
  address = typed.trim()
  if not logins.is_email(address) { fail not_an_address() }
  address
}

pub fn not_an_address() -> calls.CallError {
  calls.invalid("Enter an email address, such as name@example.com.", field: "email")
}

// Gives the domain its xn-- spelling where it can, since not every relay takes any other.
pub fn for_mail(address: Str) -> smtp.Address? {
  smtp.Address.parse_international(address)?.with_ascii_domain()
}

// Only capitals may differ, and whether the domain has its xn-- spelling.
pub fn is_same_address(a: Str, b: Str) -> Bool {
  differ_only_in_capitals(with_ascii_domain(a), with_ascii_domain(b))
}

// Either test alone would let another mailbox pass for a listed one, since the Kelvin sign's lower
// case is k, and the long s's capital is S.
fn differ_only_in_capitals(a: Str, b: Str) -> Bool {
  unicode.lower(a) == unicode.lower(b) and unicode.upper(a) == unicode.upper(b)
}

fn with_ascii_domain(address: Str) -> Text {
  (local_part, rest) = address.cut('@')
  domain = rest else return address

  // Converting would turn a look-alike, such as the Kelvin sign, into the letter itself.
  if domain.chars.any(c => unicode.nfc("{c}") != "{c}") { return address }

  "{local_part}@{ascii_spelling(domain) else domain}"
}

// smtp only converts the domain of a whole address, and not if the part before the @ has an accent.
// So this lends the domain an x, which is plain and can't make the address too long.
fn ascii_spelling(domain: Str) -> Text? {
  converted = try for_mail("x@{domain}")
  Text(try converted.as_str().cut('@').1)
}

// ## Finding an account

// This address as each of its accounts spells it, or as it's given if it has none. Older data can
// have an account in each spelling. Then one that can sign in comes first, and next the one that
// was typed.
pub fn saved_spellings(accounts: Members, address: Str) -> List<Text> {
  var found = accounts.list().items.filter(member => is_same_address(member.name, address))
  if found.is_empty() { return [address] }
  found.sort_by(it => (it.disabled, it.invited, not differ_only_in_capitals(it.name, address)))
  found.map(member => member.name)
}

// For when there's no password to say which account is meant.
pub fn likeliest_spelling(accounts: Members, address: Str) -> Text {
  copy saved_spellings(accounts, address)[0]
}

pub fn is_saved_in_another_spelling(accounts: Members, address: Str) -> Bool {
  saved_spellings(accounts, address).any(spelling => spelling != address)
}
