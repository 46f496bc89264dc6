// Who may do what. Queries and mutations ask these functions, and don't test the user themselves.
// Everyone who is signed in has been invited, and may see the figures.
import calls
import server/backend { Tx, User }
import server/members { Member, Members }
import server/private_rows { Private }
import ../share/roles { Role }
import ./entry { Entry }
import ./state { Note, State }
import ./write_off { Side, WriteOff }

pub table Action | refusal: Str {
  count          | "Only the guesthouse's housekeepers can enter or change a count."
  use_notes      | "The notes are only for the guesthouse."
  manage         | "Only the head housekeeper can do that."
}

// The first row that matches wins.
table role_may(role: Role, action: Action) -> Bool {
  :head        | _                    => true
  :housekeeper | :count or :use_notes => true
  _            | _                    => false
}

pub fn may(user: User, action: Action) -> Bool { role_may(roles.with_rank(user.role), action) }

pub fn permit(user: User, action: Action) {
  if not may(user, action) { fail calls.forbidden(action.refusal) }
}

// A mutation asks this one, since `State.rules` and its proofs go by the Tx. A job or a visitor has
// no user id there, but has a housekeeper's rank.
pub fn permit_change(tx: Tx, action: Action) {
  if tx.user_id == "" or not role_may(roles.with_rank(tx.role), action) {
    fail calls.forbidden(action.refusal)
  }
}

// Everyone who is signed in may read every entry.
pub fn entry_to_read(db: State, id: Int) -> Entry {
  db.entries.get(id) else fail calls.not_found("There's no such bag or delivery.")
}

pub fn may_amend(user_id: Str, rank: Int, saved: Entry) -> Bool {
  role = roles.with_rank(rank)
  role_may(role, :manage) or (role_may(role, :count) and saved.counted.user_id == user_id)
}

pub fn entry_to_amend(db: State, tx: Tx, id: Int) -> Entry {
  permit_change(tx, :count)
  saved = entry_to_read(db, id)
  if not may_amend(tx.user_id, tx.role, saved) {
    fail calls.forbidden(
      "Someone else counted that. Ask them or the head housekeeper to change it."
    )
  }

  saved
}

pub fn side(db: State, accounts: Members, user: User) -> Side? {
  side_spoken_for(db, try accounts.get(user.id))
}

pub fn own_side(db: State, tx: Tx) -> Side {
  own = write_off.side_of(tx.role)
    else fail calls.forbidden("Write-offs are for the head housekeeper and the laundry to agree.")
  if own is :laundry and not has_listed_address(db, tx.members, tx.user_id) {
    fail calls.forbidden("Your email address isn't listed as the laundry's.")
  }

  own
}

pub fn has_listed_address(db: State, accounts: Members, user_id: Str) -> Bool {
  accounts.get(user_id) is some(member) and db.is_listed(member.name)
}

// An invitation that hasn't been accepted may have gone to a mistyped address.
pub fn side_spoken_for(db: State, member: Member) -> Side? {
  if member.disabled or member.invited or is_unlisted_contact(db, member) { return none }
  write_off.side_of(member.role)
}

pub fn is_unlisted_contact(db: State, member: Member) -> Bool {
  member.role == Role.laundry.rank and not db.is_listed(member.name)
}

// Why someone whose role is to agree write-offs can't get one agreed.
pub type Obstacle = not_listed | nobody_for_laundry

pub fn obstacle(db: State, accounts: Members, user: User) -> Obstacle? {
  if is_unlisted_contact(db, try accounts.get(user.id)) { return :not_listed }
  if side(db, accounts, user) != :guesthouse { return none }
  has_answerer = accounts.list().items.any(member => side_spoken_for(db, member) == :laundry)
  if has_answerer { none } else { :nobody_for_laundry }
}

// The address that agreed for the laundry, which is the only one that a contact sees. An account
// that has signed in is never removed and keeps its address, so this is what it was then.
pub fn signer_address(accounts: Members, user: User, agreed: WriteOff) -> Text? {
  claim if user.role == Role.housekeeper.rank { result is none }
  claim if accounts.get(user.id)?.role == Role.housekeeper.rank { result is none }

  reader = try accounts.get(user.id)
  if [user.role, reader.role].any(rank => roles.with_rank(rank) is :housekeeper) { return none }
  accounts.get(agreed.signer(:laundry))?.name
}

// `user.role` is from when the call began, and a caller can hold a query open. The server only
// stops that if their rank has been lowered, and the laundry's is above a housekeeper's.
pub fn may_read_notes(accounts: Members, user: User) -> Bool {
  account = accounts.get(user.id) else return false
  may(user, :use_notes) and role_may(roles.with_rank(account.role), :use_notes)
}

pub fn open_note(accounts: Members, user: User, stored: Private<Note>) -> read Note? {
  from stored

  claim if user.role == Role.laundry.rank { result is none }
  claim if accounts.get(user.id)?.role == Role.laundry.rank { result is none }

  if not may_read_notes(accounts, user) { return none }
  stored.read(private_rows.read_as(stored.owner))
}
