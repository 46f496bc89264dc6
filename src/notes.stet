// The guesthouse's own note on a bag or a delivery. It may name a room or a guest, so the laundry
// doesn't see it.
import calls { Edit }
import server/backend { Request, Tx, User }
import server/members { Members }
import server/private_rows { Private }
import ../share/roles { Role }
import ./access
import ./state { database, Note, NoteText, State }
import ./proofs/on_record

// This is none for someone who may not read notes, whether or not there is one.
export query of_entry(user: User, request: Request, id: Int) -> NoteText? {
  accounts = database.members()
  database.read(request, db => text_for(user, db, accounts, id))
}

fn text_for(user: User, db: State, accounts: Members, id: Int) -> NoteText? {
  if not access.may_read_notes(accounts, user) { return none }
  stored = db.notes.get(id) else return ""
  access.open_note(accounts, user, stored)?.text
}

// What the log has for a count. It's empty if the note is blank, or if this user may not read
// notes.
pub fn in_log(user: User, db: State, accounts: Members, id: Int) -> Text {
  spec saved = on_record.note_on(db, id)
  spec is_laundry =
    user.role == Role.laundry.rank or accounts.get(user.id)?.role == Role.laundry.rank
  claim if is_laundry or saved.is_blank() { result == "" }
  claim if result != saved { result == "" }
  claim if accounts.get(user.id) is not none and not is_laundry and not saved.is_blank() {
    result == saved
  }

  text = text_for(user, db, accounts, id) else ""
  if text.is_blank() { "" } else { text }
}

export mutation write(
  user: User,
  edit db: State,
  edit tx: Tx,
  id: Int,
  change: Edit<NoteText>,
) -> NoteText {
  access.permit_change(tx, :use_notes)
  _ = access.entry_to_read(db, id)
  text = change.over(text_for(user, db, tx.members, id) else "")
  db.notes.put(id, Private("guesthouse", Note { text }))
  text
}
