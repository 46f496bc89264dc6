// What the server saves, and the rules that it follows. Rows are held in memory, and each change is
// synced to a log on disk before the reply is sent.
import server/members
import server/saved_state
import server/store
import ../share/roles { Role }
import ../share/terms { Terms }
import ./books
import ./entry { Entry, Stamp }

// A form shows the message that follows each `where`.
pub type UserName = Text
  where not it.is_blank() and it.char_count() <= 100, "Enter a name of up to 100 characters."

// `last_set` is none until the head housekeeper has first saved the terms.
pub data Agreement { terms: Terms = Terms {}, last_set: Stamp? = none }

pub data EntryIndexes { direction: store.Index<Text> }

pub EntryIndexes is store.Indexes<Int, Entry> {
  fn add_keys(edit self, _id: Int, entry: Entry) { @direction.add(entry.direction.name) }
}

pub type State {
  // By user id. Show these to others, and not email addresses.
  pub names: store.Table<Text, UserName> = store.Table(),
  // By id, which is the order that they were entered in.
  pub entries: store.Table<Int, Entry, store.InMemory, EntryIndexes> = store.Table(),
  pub agreement: Agreement = Agreement {},
}

pub State is store.Tables

pub const database = saved_state.Database<State>.new()

// Users sign in with an email address that they've shown is theirs. Their session is in a cookie.
pub const store_options: saved_state.Options = saved_state.Options {
  members: members.Options {
    token_transport: :cookie,
    names: :confirmed_emails,
    // So that a head housekeeper who leaves can be removed by the next.
    top_role: Role.head.rank,
  },
}

pub State is saved_state.Stored {
  keeps_members = true
  keeps_jobs = true
  staff_role = Role.head.rank  // The lowest rank for an export that takes `Staff`.

  // This runs after every change, whichever mutation, job or sign-up made it. If a rule is broken,
  // nothing is saved. To add a rule, copy one of these, and test it in state.tests.
  fn rules(before: State, after: State, edit tx: saved_state.Tx) {
    // A new table won't compile until it's listed here. Give it a rule, or write `name: _`.
    State { names, entries, agreement } = after

    only_own_name = names.all_changes(before.names, (member_id, _, _) => member_id == tx.user_id)
    tx.guard_rule(
      "only the head housekeeper can set someone else's name",
      only_own_name or tx.role >= Role.head.rank,
    )

    tx.guard_rule(
      "only the head housekeeper sets the terms",
      agreement == before.agreement or tx.role == Role.head.rank,
    )

    is_own_count =
      entries.all_new_values(before.entries, it => it.counted.user_id, id => id == tx.user_id)
    kept_own_counts = tx.keeps_rule("nobody counts in someone else's name", is_own_count)
    proved require kept_own_counts

    is_from_guesthouse = tx.user_id != "" and tx.role != Role.laundry.rank
    only_guesthouse_counts = entries.all_changes(before.entries, (_, _, _) => is_from_guesthouse)
    tx.guard_rule("only the guesthouse enters or changes a count", only_guesthouse_counts)

    is_past = entries.all_new_values(
      before.entries,
      it => it.tally.date,
      date => date <= books.today(before, tx.now),
    )
    tx.guard_rule("no count is dated in the future", is_past)

    only_own_counts = entries.all_old_rows(
      before.entries,
      it => it.counted.user_id == tx.user_id or tx.role == Role.head.rank,
    )
    tx.guard_rule("only the head housekeeper changes someone else's count", only_own_counts)

    is_all_kept = entries.all_changes(before.entries, (_, old_entry, new_entry) => {
      previous = old_entry else return true
      new_entry is some(next) and next.amends(previous, tx.user_id)
    })

    kept_history = tx.keeps_rule("no count is ever erased", is_all_kept)
    proved require kept_history
  }
}
