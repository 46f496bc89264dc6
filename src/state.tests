// These tests break each rule in `State.rules` on purpose. The mutations never do, so nothing else
// would notice if a rule were weakened or removed.
import clock
import ./entry { Amendment }
import ./write_off { Consent, Proposal, Refusal, Side }
import ./helpers/fakes { lena_id, tx_by }
import ./helpers/steps { days_ago, tally }

fn bag_by(user_id: Str) -> Entry {
  counted = Stamp { user_id, at: Moment.epoch() }
  Entry { direction: :bag, number: 1, tally: tally(20, sheets: 5), counted }
}

// A new State, in which Lena's address is the laundry's. This isn't among the helpers, since only
// this module can build a State.
pub fn with_lena_listed() -> State { State { laundry_emails: ["lena@example.com"] } }

// Ann has sent one bag, of 5 sheets.
fn one_bag() -> State {
  var sample = with_lena_listed()
  sample.entries.insert(1, bag_by("ann"))
  sample
}

fn is_allowed(user_id: Str, role: Int = 0, make_edit: fn(edit State)) -> Bool {
  is_allowed_in(one_bag(), user_id, role, make_edit)
}

fn is_allowed_in(before: State, user_id: Str, role: Int, make_edit: fn(edit State)) -> Bool {
  var after = copy before, tx = tx_by(user_id, days_ago(0).start_of_day(), role)
  make_edit(edit after)
  saved_state.run_rules(before, after, edit tx)
  tx.broken_rule is none
}

test "only the head housekeeper can set someone else's name" {
  expect is_allowed("ann", current => current.names.put("ann", "Ann"))
  expect not is_allowed("bo", current => current.names.put("ann", "Ann"))
  expect is_allowed("bo", Role.head.rank, current => current.names.put("ann", "Ann"))
}

test "nobody invites in someone else's name" {
  expect is_allowed("hana", Role.head.rank, current => current.inviters.put("bo", "hana"))
  expect not is_allowed("hana", Role.head.rank, current => current.inviters.put("bo", "dee"))
}

test "an open invitation's sender is a head housekeeper who isn't disabled" {
  (role, is_disabled) = (each(Role.all), each(true, false))
  with Random = clock.FakeRandom.new() {
    var tx = saved_state.fake_tx("hana", Moment.epoch(), Role.head.rank), current = State {}
    dee = members.add_account(edit tx, "dee@example.com", members.no_password(), database)
    bo = members.add_account(edit tx, "bo@example.com", members.no_password(), database)
    current.inviters.put(bo.id, dee.id)
    members.set_role(edit tx, dee.id, role.rank, members.allowed_by_app(), database)
    if is_disabled {
      members.disable(edit tx, dee.id, members.allowed_by_app(), database)
    }

    saved_state.run_rules(current, current, edit tx)
    expect (tx.broken_rule is none) == (role is :head and not is_disabled)
  }
}

test "nobody counts in someone else's name" {
  expect is_allowed("ann", current => current.entries.put(2, bag_by("ann")))
  expect not is_allowed("bo", current => current.entries.put(2, bag_by("ann")))
}

test "only the guesthouse enters or changes a count" {
  expect not is_allowed(
    lena_id(),
    Role.laundry.rank,
    current => current.entries.put(2, bag_by(lena_id())),
  )
  expect not is_allowed("", current => current.entries.put(2, bag_by("")))
}

test "only the head housekeeper sets the terms" {
  role = each(Role.all)
  expect is_allowed("bo", role.rank, current => { current.agreement.terms.missing_days = 30 })
    == (role is :head)
}

test "no account changes the laundry's addresses" {
  role = each(Role.all)
  expect not is_allowed("bo", role.rank, current => current.set_laundry_emails(["bo@example.com"]))
}

test "no count is dated in the future" {
  tomorrows = Entry { ..bag_by("ann"), tally: tally(-1, sheets: 5) }
  expect not is_allowed("ann", current => current.entries.put(2, tomorrows))
}

fn corrected_by(user_id: Str, was: Int = 5) -> Entry {
  stamp = Stamp { user_id, at: Moment.epoch() }
  amendment = Amendment { change: :corrected, was: tally(20, sheets: was), reason: "Oops", stamp }
  Entry { ..bag_by("ann"), tally: tally(20, sheets: 1), amendments: [amendment] }
}

test "only the head housekeeper changes someone else's count" {
  expect is_allowed("hana", Role.head.rank, current => current.entries.put(1, corrected_by("hana")))
  expect not is_allowed("bo", current => current.entries.put(1, corrected_by("bo")))
}

test "no count is ever erased" {
  expect is_allowed("ann", current => current.entries.put(1, corrected_by("ann")))
  expect not is_allowed("ann", current => current.entries.remove(1))
  forged = each(
    Entry { ..corrected_by("ann"), amendments: [] },
    corrected_by("ann", was: 2),
    corrected_by("bo"),
  )
  expect not is_allowed("ann", current => current.entries.put(1, forged))
}

test "only the guesthouse writes its notes" {
  (role, note) = (each(Role.all), Private("guesthouse", Note { text: "Torn" }))
  expect is_allowed("bo", role.rank, current => current.notes.put(1, note))
    == (role is not :laundry)
}

// ## Write-offs

fn consent(user_id: Str, side: Side, quantity: Int) -> Consent {
  Consent { side, quantity, remark: "", stamp: Stamp { user_id, at: Moment.epoch() } }
}

fn hanas_proposal(quantity: Int) -> Proposal {
  Proposal { id: "p", bag_id: 1, kind: :sheets, consent: consent("hana", :guesthouse, quantity) }
}

fn propose(edit current: State, quantity: Int, refusal: Refusal? = none) {
  current.pending.put((1, "sheets"), Pending { proposal: hanas_proposal(quantity), refusal })
}

fn proposed(quantity: Int, refusal: Refusal? = none) -> State {
  var sample = one_bag()
  propose(edit sample, quantity, refusal)
  sample
}

// Records that Hana proposed this many and Lena agreed, whether or not they did.
fn accept(edit current: State, quantity: Int) {
  acceptance = consent(lena_id(), :laundry, quantity)
  current.write_offs.put((1, "p"), WriteOff {
    proposal: hanas_proposal(quantity),
    acceptance,
    date: days_ago(0),
  })

  current.pending.remove((1, "sheets"))
}

fn lena_may(before: State, make_edit: fn(edit State)) -> Bool {
  is_allowed_in(before, lena_id(), Role.laundry.rank, make_edit)
}

test "people only agree in their own name, for their own side" {
  (user_id, role) = (each("hana", lena_id()), each(Role.all))
  expect is_allowed(user_id, role.rank, current => propose(edit current, 2))
    == (user_id == "hana" and role is :head)
  expect is_allowed_in(proposed(2), user_id, role.rank, current => accept(edit current, 2))
    == (user_id == lena_id() and role is :laundry)
}

fn lenas_refusal() -> Refusal {
  Refusal { reason: "No", stamp: Stamp { user_id: lena_id(), at: Moment.epoch() } }
}

test "only the other side declines, and only the author reopens" {
  (user_id, role) = (each("hana", lena_id()), each(Role.all))
  (open, declined) = (proposed(2), proposed(2, lenas_refusal()))
  expect is_allowed_in(
    open,
    user_id,
    role.rank,
    current => propose(edit current, 2, lenas_refusal()),
  ) == (user_id == lena_id() and role is :laundry)
  expect is_allowed_in(declined, user_id, role.rank, current => propose(edit current, 2))
    == (user_id == "hana" and role is :head)
}

// WriteOff's `where` keeps this rule from being broken alone, so it's called by itself.
test "nobody concludes their own proposal" {
  (before, user_id) = (proposed(2), each("hana", lena_id()))
  var after = copy before
  accept(edit after, 2)
  tx = saved_state.fake_tx(user_id, Moment.epoch())
  expect house_rules.proposals_were_someone_elses(before, after, tx) == (user_id == lena_id())
}

test "a write-off has the consent of a listed address, even if that came first" {
  listed = each("lena@example.com", "max@example.com")
  proposal = Proposal { ..hanas_proposal(2), consent: consent(lena_id(), :laundry, 2) }
  agreed = WriteOff { proposal, acceptance: consent("hana", :guesthouse, 2), date: days_ago(0) }
  var before = one_bag()
  before.set_laundry_emails([listed])
  before.pending.put((1, "sheets"), Pending { proposal })
  expect is_allowed_in(before, "hana", Role.head.rank, current => {
    current.write_offs.put((1, "p"), agreed)
    current.pending.remove((1, "sheets"))
  }) == (listed == "lena@example.com")
}

test "a contact who isn't listed has no say in a proposal" {
  listed = each("lena@example.com", "max@example.com")
  var before = proposed(2)
  before.set_laundry_emails([listed])
  expect [
    lena_may(before, current => accept(edit current, 2)),
    lena_may(before, current => propose(edit current, 2, lenas_refusal())),
    lena_may(before, current => current.pending.remove((1, "sheets"))),
  ] == [listed == "lena@example.com"; 3]
}

test "a write-off uses up the other side's open proposal" {
  for before in [one_bag(), proposed(3), proposed(2, lenas_refusal())] {
    expect not lena_may(before, current => accept(edit current, 2))
  }

  expect not lena_may(proposed(2), current => {
    accept(edit current, 2)
    propose(edit current, 2)
  })
}

test "nobody writes off more than a bag is still owed" {
  quantity = each(2, 3)
  var before = proposed(quantity)
  before.entries.put(2, Entry { ..bag_by("ann"), direction: :delivery, tally: tally(1, sheets: 3) })
  expect lena_may(before, current => accept(edit current, quantity)) == (quantity == 2)
}

// Bags 1 and 2 are each missing 5 sheets, and Bag 3 took 5 today. Hana has proposed to write off
// some as probably lost.
fn loss_proposed(quantity: Int) -> State {
  var sample = one_bag()
  sample.entries.put(2, bag_by("ann"))
  sample.entries.put(3, Entry { ..bag_by("ann"), tally: tally(0, sheets: 5) })
  sample.pending.put((0, "sheets"), Pending { proposal: hanas_loss_proposal(quantity) })
  sample
}

fn hanas_loss_proposal(quantity: Int) -> Proposal {
  Proposal { ..hanas_proposal(quantity), id: "s", bag_id: none }
}

// Records that Lena agreed to write off this much of the loss, with these shares for Bags 1, 2
// and 3.
fn accept_loss(edit current: State, quantity: Int, shares: [Int]) {
  agreed = WriteOff {
    proposal: hanas_loss_proposal(quantity),
    acceptance: consent(lena_id(), :laundry, quantity),
    date: days_ago(0),
  }

  for i, share in shares {
    current.write_offs.put((i + 1, "s"), WriteOff { ..agreed, share })
  }

  current.pending.remove((0, "sheets"))
}

test "a write-off's shares add up to what was agreed, and none is more than its bag was owed" {
  expect lena_may(loss_proposed(7), current => accept_loss(edit current, 7, [5, 2]))
  wrong: List<List<Int>> = [[5], [5, 1], [5, 3], [6, 1]]
  for shares in wrong {
    expect not lena_may(loss_proposed(7), current => accept_loss(edit current, 7, shares))
  }
}

test "writing off a loss takes no more than the figure" {
  expect lena_may(loss_proposed(10), current => accept_loss(edit current, 10, [5, 5]))
  expect not lena_may(loss_proposed(11), current => accept_loss(edit current, 11, [5, 5, 1]))
}

test "a bag's proposal doesn't write off a loss, and the two can't take the same pieces" {
  expect not lena_may(proposed(3), current => {
    accept_loss(edit current, 3, [3])
    current.pending.remove((1, "sheets"))
  })

  quantity = each(2, 3)
  var before = loss_proposed(3)
  propose(edit before, quantity)
  expect lena_may(before, current => {
    accept_loss(edit current, 3, [3])
    accept(edit current, quantity)
  }) == (quantity == 2)
}

test "an agreed write-off stays, and so do the pieces that it's for" {
  var before = one_bag()
  accept(edit before, 2)
  expect not lena_may(before, current => current.write_offs.remove((1, "p")))
  expect not is_allowed_in(before, "ann", 0, current => current.entries.put(1, corrected_by("ann")))
}

test "a write-off's bag stands, and has that many of its kind" {
  var before = one_bag()
  accept(edit before, 2)
  var canceled = Entry { ..corrected_by("ann"), tally: tally(20, sheets: 5) }
  canceled.amendments[0].change = :canceled
  (just_enough, other_kinds) = (tally(20, sheets: 2), tally(20, towels: 5, pillowcases: 5))
  for next in [
    Entry { ..corrected_by("ann"), tally: just_enough },
    Entry { ..corrected_by("ann"), tally: other_kinds },
    canceled,
  ] {
    expect is_allowed_in(before, "ann", 0, current => current.entries.put(1, next))
      == (next.tally == just_enough)
  }
}
