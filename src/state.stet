// What the server saves, and the rules that it follows. Rows are held in memory, and each change is
// synced to a log on disk before the reply is sent.
import server/members
import server/saved_state
import server/store
import ../share/linen { Kind }
import ../share/roles { Role }
import ../share/terms { Terms }
import ./books
import ./entry { Entry, Stamp }
import ./write_off { Pending, Proposal, WriteOff, shortage_key }

// A form shows the message that follows each `where`.
pub type UserName = Text
  where not it.is_blank() and it.char_count() <= 100, "Enter a name of up to 100 characters."

// `last_set` is none until the head housekeeper has first saved the terms.
pub data Agreement { terms: Terms = Terms {}, last_set: Stamp? = none }

pub data EntryIndexes { direction: store.Index<Text> }

pub EntryIndexes is store.Indexes<Int, Entry> {
  fn add_keys(edit self, _id: Int, entry: Entry) { @direction.add(entry.direction.name) }
}

pub type State {
  // By user id. Show these to others, and not email addresses.
  pub names: store.Table<Text, UserName> = store.Table(),
  // By id, which is the order that they were entered in.
  pub entries: store.Table<Int, Entry, store.InMemory, EntryIndexes> = store.Table(),
  pub agreement: Agreement = Agreement {},
  // By `shortage_key`.
  pub pending: store.Table<(Int, Text), Pending> = store.Table(),
  // By the ids of the bag and the proposal.
  pub write_offs: store.Table<(Int, Text), WriteOff> = store.Table(),
}

pub State is store.Tables

pub fn State.written_off(self, bag_id: Int, kind: Kind) -> Int {
  agreed = @write_offs.all().under(bag_id).values()
  agreed.filter(it => it.proposal.kind == kind).sum(it => Int(it.acceptance.quantity))
}

pub fn State.open_proposal(self, bag_id: Int, kind: Kind) -> Proposal? {
  Pending { proposal, refusal } = try @pending.get(shortage_key(bag_id, kind))
  if proposal.bag_id != bag_id or proposal.kind != kind {
    panic("it's saved under its own shortage")
  }

  if refusal is none { proposal } else { none }
}

pub fn State.drop_proposals(edit self, has_lapsed: fn(Proposal) -> Bool) {
  for (key, pending) in @pending.all().to_list() {
    if has_lapsed(pending.proposal) { @pending.remove(key) }
  }
}

pub const database = saved_state.Database<State>.new()

// Users sign in with an email address that they've shown is theirs. Their session is in a cookie.
pub const store_options: saved_state.Options = saved_state.Options {
  members: members.Options {
    token_transport: :cookie,
    names: :confirmed_emails,
    // So that a head housekeeper who leaves can be removed by the next.
    top_role: Role.head.rank,
  },
}

pub State is saved_state.Stored {
  keeps_members = true
  keeps_jobs = true
  staff_role = Role.head.rank  // The lowest rank for an export that takes `Staff`.

  // This runs after every change, whichever mutation, job or sign-up made it. If a rule is broken,
  // nothing is saved. Those that say `keeps_rule` are also proved for every mutation.
  fn rules(before: State, after: State, edit tx: saved_state.Tx) {
    // A new table won't compile until it's listed here. Give it a rule, or write `name: _`.
    State { names, agreement, entries: _, pending: _, write_offs: _ } = after

    only_own_name = names.all_changes(before.names, (member_id, _, _) => member_id == tx.user_id)
    tx.guard_rule(
      "only the head housekeeper can set someone else's name",
      only_own_name or tx.role >= Role.head.rank,
    )

    tx.guard_rule(
      "only the head housekeeper sets the terms",
      agreement == before.agreement or tx.role == Role.head.rank,
    )

    count_rules(before, after, edit tx)
    write_off_rules(before, after, edit tx)
  }

  fn invariants(before: State, after: State, edit checks: saved_state.Checks) {
    is_covered = after.write_offs.all_changes(
      before.write_offs,
      (key, _, _) => after.covers_write_offs(key.0),
    ) and after.entries.all_changes(before.entries, (id, _, _) => after.covers_write_offs(id))
    checks.guard_rule("a bag had at least as many pieces as were written off", is_covered)
  }
}

fn count_rules(before: State, after: State, edit tx: saved_state.Tx) {
  entries = after.entries
  is_own_count =
    entries.all_new_values(before.entries, it => it.counted.user_id, id => id == tx.user_id)
  kept_own_counts = tx.keeps_rule("nobody counts in someone else's name", is_own_count)
  proved require kept_own_counts

  is_from_guesthouse = tx.user_id != "" and tx.role != Role.laundry.rank
  only_guesthouse_counts = entries.all_changes(before.entries, (_, _, _) => is_from_guesthouse)
  tx.guard_rule("only the guesthouse enters or changes a count", only_guesthouse_counts)

  is_past = entries.all_new_values(
    before.entries,
    it => it.tally.date,
    date => date <= books.today(before, tx.now),
  )
  tx.guard_rule("no count is dated in the future", is_past)

  only_own_counts = entries.all_old_rows(
    before.entries,
    it => it.counted.user_id == tx.user_id or tx.role == Role.head.rank,
  )
  tx.guard_rule("only the head housekeeper changes someone else's count", only_own_counts)

  is_all_kept = entries.all_changes(before.entries, (_, old_entry, new_entry) => {
    previous = old_entry else return true
    new_entry is some(next) and next.amends(previous, tx.user_id)
  })

  kept_history = tx.keeps_rule("no count is ever erased", is_all_kept)
  proved require kept_history
}

// WriteOff's own `where` says that its two consents are from different sides, for one quantity.
fn write_off_rules(before: State, after: State, edit tx: saved_state.Tx) {
  State { pending, write_offs, .. } = after
  is_own_word = pending.all_new_values(
    before.pending,
    it => it.proposal,
    it => it.consent.is_from(tx.user_id, tx.role),
  )
    and write_offs.all_new_values(
      before.write_offs,
      it => it.acceptance,
      it => it.is_from(tx.user_id, tx.role),
    )
  kept_own_word =
    tx.keeps_rule("people only agree in their own name, for their own side", is_own_word)
  proved require kept_own_word

  was_proposed = write_offs.all_changes(before.write_offs, (key, _, agreed) => {
    proposal = agreed?.proposal else return true
    shortage = shortage_key(proposal.bag_id, proposal.kind)
    key == (proposal.bag_id, proposal.id)
      and before.pending.get(shortage) == Pending { proposal }
      and not pending.has(shortage)
  })

  kept_proposed = tx.keeps_rule("a write-off uses up the other side's open proposal", was_proposed)
  proved require kept_proposed

  is_final = write_offs.all_old_rows(before.write_offs, _ => false)
  kept_final = tx.keeps_rule("an agreed write-off is never changed or removed", is_final)
  proved require kept_final

  was_owed = write_offs.all_new_values(
    before.write_offs,
    it => it.proposal,
    it => it.consent.quantity <= books.owed_to(before, it.bag_id, it.kind),
  )
  tx.guard_rule("nobody writes off more than a bag is still owed", was_owed)
}

fn State.covers_write_offs(self, id: Int) -> Bool {
  if @write_offs.count_under(id) == 0 { return true }
  bag = @entries.get(id) else return false
  bag.direction is :bag
    and not bag.is_canceled()
    and Kind.all.all(kind => @written_off(id, kind) <= bag.tally.counts.get(kind))
}
