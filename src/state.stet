// What the server saves, and the rules that it follows. Rows are held in memory, and each change is
// synced to a log on disk before the reply is sent.
import time
import server/members
import server/private_rows { Private }
import server/saved_state
import server/store
import ../share/linen { Kind }
import ../share/roles { Role }
import ../share/terms { Terms }
import ./addresses { is_same_address }
import ./entry { Entry, Stamp }
import ./house_rules
import ./write_off { Pending, Proposal, WriteOff, pending_key }
import ./proofs/on_record { covers_write_offs }

part proofs/state

// A form shows the message that follows each `where`.
pub type UserName = Text
  where not it.is_blank() and it.char_count() <= 100, "Enter a name of up to 100 characters."

// `last_set` is none until the head housekeeper has first saved the terms.
pub data Agreement { terms: Terms = Terms {}, last_set: Stamp? = none }

pub type NoteText = Text where it.char_count() <= 1_000, "Keep the note to 1,000 characters."

pub data Note { text: NoteText }

pub data EntryIndexes { direction: store.Index<Text> }

pub EntryIndexes is store.Indexes<Int, Entry> {
  fn add_keys(edit self, _id: Int, entry: Entry) { @direction.add(entry.direction.name) }
}

pub type State {
  // By user id. Show these to others, and not email addresses.
  pub names: store.Table<Text, UserName> = store.Table(),
  // By id, which is the order that they were entered in.
  pub entries: store.Table<Int, Entry, store.InMemory, EntryIndexes> = store.Table(),
  pub notes: store.Table<Int, Private<Note>> = store.Table(),  // by entry id
  pub agreement: Agreement = Agreement {},
  // By `pending_key`.
  pub pending: store.Table<(Int, Text), Pending> = store.Table(),
  // By the ids of the bag and the proposal. A loss's write-off has a row for each bag's share.
  pub write_offs: store.Table<(Int, Text), WriteOff> = store.Table(),
  // LAUNDRY_EMAILS, as it was when the server last started.
  pub readonly laundry_emails: List<Text> = [],
  // Who last sent each person's invitation, by user id. Older invitations have no row.
  pub inviters: store.Table<Text, Text> = store.Table(),
}

pub State is store.Tables

pub fn State.written_off(self, bag_id: Int, kind: Kind) -> Int {
  claim result == on_record.written_off(self, bag_id, kind)

  rows = @write_offs.all().under(bag_id).to_list()
  proof walk_finds_the_bags_rows(self, bag_id)
  rows.sum(((_, it)) => if it.proposal.kind == kind { Int(it.from_its_bag()) } else { 0 })
}

pub fn State.bag(self, id: Int) -> Entry { @entries.get(id) else panic("a bag is never removed") }

// A write-off follows its bag to a later date, or the months between would owe less than nothing.
pub fn State.date_in_accounts(self, bag_id: Int, agreed: WriteOff) -> time.Date {
  max(agreed.date, @bag(bag_id).tally.date)
}

pub fn State.open_proposal(self, bag_id: Int?, kind: Kind) -> Proposal? {
  Pending { proposal, refusal } = try @pending.get(pending_key(bag_id, kind))
  if proposal.bag_id != bag_id or proposal.kind != kind { panic("it's saved under its own key") }

  if refusal is none { proposal } else { none }
}

pub fn State.is_listed(self, address: Str) -> Bool {
  @laundry_emails.any(listed => is_same_address(listed, address))
}

pub fn State.set_laundry_emails(edit self, addresses: [Text]) { @laundry_emails = addresses }

pub const database = saved_state.Database<State>.new()

// Users sign in with an email address that they've shown is theirs. Their session is in a cookie.
pub const store_options: saved_state.Options = saved_state.Options {
  members: members.Options {
    token_transport: :cookie,
    names: :confirmed_emails,
    // So that a head housekeeper who leaves can be removed by the next.
    top_role: Role.head.rank,
  },
}

pub State is saved_state.Stored {
  keeps_members = true
  keeps_jobs = true
  staff_role = Role.head.rank  // The lowest rank for an export that takes `Staff`.

  // This runs after every change, whichever mutation or job made it. If a rule is broken,
  // nothing is saved. Those that say `keeps_rule` are also proved for every mutation.
  fn rules(before: State, after: State, edit tx: saved_state.Tx) {
    // A new table won't compile until it's listed here. Give it a rule, or write `name: _`.
    State {
      names,
      notes,
      agreement,
      entries: _,
      pending: _,
      write_offs,
      laundry_emails: _,
      inviters,
    } = after

    // The other rules go by `tx.role`. No mutation tests this one, so it has its own message.
    tx.guard_rule(
      "nobody acts in a role that they've lost",
      house_rules.role_is_current(tx),
      message: "Your role has just been changed, so that wasn't saved.",
    )

    only_own_name = names.all_changes(before.names, (member_id, _, _) => member_id == tx.user_id)
    may_name = only_own_name or tx.role >= Role.head.rank
    kept_names = tx.keeps_rule("only the head housekeeper can set someone else's name", may_name)
    proved require kept_names

    is_own_invitation = inviters.all_new_values(before.inviters, id => id, id => id == tx.user_id)
    kept_inviters = tx.keeps_rule("nobody invites in someone else's name", is_own_invitation)
    proved require kept_inviters

    tx.guard_rule(
      "an invitation ends when its sender stops being a head housekeeper",
      house_rules.inviters_are_heads(after, tx),
    )

    may_set_terms = agreement == before.agreement or tx.role == Role.head.rank
    kept_terms = tx.keeps_rule("only the head housekeeper sets the terms", may_set_terms)
    proved require kept_terms

    // A visitor has no user id either. The claim on `routes.add` covers them.
    may_list = after.laundry_emails == before.laundry_emails or tx.user_id == ""
    kept_list = tx.keeps_rule("no account changes the laundry's addresses", may_list)
    proved require kept_list

    kept_counters = tx.keeps_rule(
      "only the guesthouse counts, and only its head changes someone else's count",
      house_rules.counter_is_allowed(before, after, tx),
    )
    proved require kept_counters

    have_come = house_rules.dates_have_come(before, after, tx)
    kept_dates = tx.keeps_rule("no count is dated in the future", have_come)
    proved require kept_dates

    only_house_notes =
      notes.all_changes(before.notes, (_, _, _) => house_rules.is_from_guesthouse(tx))
    kept_notes = tx.keeps_rule("only the guesthouse writes its notes", only_house_notes)
    proved require kept_notes

    is_own_count = house_rules.counts_are_own(before, after, tx)
    kept_own_counts = tx.keeps_rule("nobody counts in someone else's name", is_own_count)
    proved require kept_own_counts

    is_all_kept = house_rules.counts_are_kept(before, after, tx)
    kept_history = tx.keeps_rule("no count is ever erased", is_all_kept)
    proved require kept_history

    is_own_word = house_rules.consents_are_own(before, after, tx)
    kept_own_word =
      tx.keeps_rule("people only agree in their own name, for their own side", is_own_word)
    proved require kept_own_word

    is_own_refusal = house_rules.refusals_are_own(before, after, tx)
    kept_own_refusal =
      tx.keeps_rule("only the other side declines, and only the author reopens", is_own_refusal)
    proved require kept_own_refusal

    took_two = house_rules.proposals_were_someone_elses(before, after, tx)
    kept_two = tx.keeps_rule("nobody concludes their own proposal", took_two)
    proved require kept_two

    is_signed = house_rules.write_offs_have_a_listed_signer(before, after, tx)
    kept_signed = tx.keeps_rule("a write-off has the consent of a listed address", is_signed)
    proved require kept_signed

    has_a_say = house_rules.contact_is_listed(before, after, tx)
    kept_say = tx.keeps_rule("a contact who isn't listed has no say in a proposal", has_a_say)
    proved require kept_say

    was_proposed = house_rules.write_offs_were_proposed(before, after)
    kept_proposed =
      tx.keeps_rule("a write-off uses up the other side's open proposal", was_proposed)
    proved require kept_proposed

    was_owed = house_rules.write_offs_were_owed(before, after)
    kept_owed = tx.keeps_rule("nobody writes off more than a bag is still owed", was_owed)
    proved require kept_owed

    is_whole = house_rules.shares_add_up(before, after)
    kept_whole = tx.keeps_rule("a write-off's shares add up to what was agreed", is_whole)
    proved require kept_whole

    was_lost = house_rules.losses_are_within_the_figure(before, after, tx)
    kept_lost = tx.keeps_rule("writing off a loss takes no more than the figure", was_lost)
    proved require kept_lost

    is_final = write_offs.all_old_rows(before.write_offs, _ => false)
    kept_final = tx.keeps_rule("an agreed write-off is never changed or removed", is_final)
    proved require kept_final

    // A bag keeps the pieces that were written off. `invariants` guards that.
    if not tx.skips_proof {
      proved require if covers_write_offs(before) { covers_write_offs(after) }
    }
  }

  fn invariants(before: State, after: State, edit checks: saved_state.Checks) {
    is_covered = house_rules.write_offs_are_covered(before, after)
    checks.guard_rule("a bag had at least as many pieces as were written off", is_covered)
  }
}
