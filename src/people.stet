// What a head housekeeper does to other people's accounts. Nobody can change their own, so a head
// housekeeper is always left.
//
// Nothing here sets a password or an address, since whoever can do that can sign in as anyone, and
// read what's private to them. People choose their own passwords, by a link that's mailed to them.
import calls { Edit }
import fields
import server/backend { After, Staff, Tx }
import server/members
import server/password_reset
import ../share/roles { Role }
import ./access
import ./account
import ./account_mail
import ./addresses
import ./lapsing
import ./state { database, State, UserName }

// The first head housekeeper comes from the settings. If none can sign in, a new ADMIN_EMAIL adds
// another, who can then disable the old ones.
pub fn add_first_head() {
  // The call below skips an account that's spelled as the setting is, but would add a second one
  // beside any other spelling.
  address = (Env.get("ADMIN_EMAIL") else "").trim()
  if addresses.is_saved_in_another_spelling(database.members(), address) { return }

  members.add_admin_from_env_with(
    "ADMIN_EMAIL",
    "ADMIN_PASSWORD",
    database,
    Role.head.rank,
    (draft, head) => { draft.state.names.insert(head.id, "Head housekeeper") },
  )
}

pub data Person {
  key id: Text,
  name: UserName,
  email: Text,
  role: Role,
  is_invited: Bool,
  is_disabled: Bool,
  is_unlisted_contact: Bool,
  may_change: Bool,
}

pub Person is fields.Fields

export query list(staff: Staff) -> List<Person> {
  database.members().list().items.map(member => Person {
    id: member.id,
    name: account.name_of(database.state(), member.id),
    email: member.name,
    role: roles.with_rank(member.role),
    is_invited: member.invited,
    is_disabled: member.disabled,
    is_unlisted_contact: access.is_unlisted_contact(database.state(), member),
    may_change: member.id != staff.id,
  })
}

// Adds a member, and mails them a link. Until they've used it, inviting them again sends a new one.
// Checking the mail settings needs a port, which a transaction can't use. So this returns `After`,
// and Invitation's `save` is the transaction.
export mutation invite(_: Staff, name: UserName, email: Text, role: Role) -> After<Invitation, ()> {
  account_mail.check_can_send()
  address = addresses.from_field(email)
  if addresses.for_mail(address) is none { fail addresses.not_an_address() }
  After(Invitation { name, email: address, role })
}

data Invitation { name: UserName, email: Text, role: Role }

Invitation is backend.Change {
  fn save(self, staff: Staff, edit db: State, edit tx: Tx) {
    address = addresses.likeliest_spelling(tx.members, @email)
    member = password_reset.invite(edit tx, address, members.as_staff(staff), database)

    // server/members takes a few different letters for the same, such as σ and ς.
    if not addresses.is_same_address(member.name, @email) {
      fail calls.invalid("That's too like {member.name}, which has been invited.", field: "email")
    }

    members.set_role(edit tx, member.id, @role.rank, members.as_staff(staff), database)
    db.names.put(member.id, @name)
    db.inviters.put(member.id, tx.user_id)
  }
}

// Removes someone who hasn't accepted, which ends their link and frees their address.
export mutation withdraw(staff: Staff, edit db: State, edit tx: Tx, id: Text) {
  members.withdraw_invitation(edit tx, id, members.as_staff(staff), database)
  db.names.remove(id)
  db.inviters.remove(id)
}

export mutation rename(_: Staff, edit db: State, id: Text, name: Edit<UserName>) -> UserName {
  saved = db.names.get(id) else fail calls.not_found("That invitation has been withdrawn.")
  new_name = name.over(saved)
  db.names.put(id, new_name)
  new_name
}

// Returns the addresses whose invitations this has withdrawn, as `set_disabled` does.
export mutation set_role(
  staff: Staff,
  edit db: State,
  edit tx: Tx,
  id: Text,
  role: Role,
) -> List<Text> {
  old_rank = tx.members.get(id)?.role
  members.set_role(edit tx, id, role.rank, members.as_staff(staff), database)
  if old_rank == role.rank { return [] }
  lapsing.after_role_ends(staff, edit db, edit tx, id, old_rank)
}

// For someone who has left. They're signed out and can't sign in, and their rows stay.
export mutation set_disabled(
  staff: Staff,
  edit db: State,
  edit tx: Tx,
  id: Text,
  is_disabled: Bool,
) -> List<Text> {
  if not is_disabled {
    members.enable(edit tx, id, members.as_staff(staff), database)
    return []
  }

  old_rank = tx.members.get(id)?.role
  members.disable(edit tx, id, members.as_staff(staff), database)
  lapsing.after_role_ends(staff, edit db, edit tx, id, old_rank)
}
