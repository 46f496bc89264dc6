// The guesthouse's own note on a bag or a delivery. It may name a room or a guest, so the laundry
// doesn't see it.
import calls { Edit }
import server/backend { User }
import server/private_rows { Private }
import ./access
import ./state { Note, NoteText, State }

// This is none for someone who may not read notes, whether or not there is one.
export query of_entry(user: User, db: State, id: Int) -> NoteText? {
  if not access.may(user, :use_notes) { return none }
  stored = db.notes.get(id) else return ""
  access.open_note(user, stored)?.text
}

export mutation write(user: User, edit db: State, id: Int, change: Edit<NoteText>) -> NoteText {
  access.permit(user, :use_notes)
  _ = access.entry_to_read(db, user, id)
  text = change.over(of_entry(user, db, id) else "")
  db.notes.put(id, Private("guesthouse", Note { text }))
  text
}
