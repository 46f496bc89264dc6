// These tests break each rule in `State.rules` on purpose. The mutations never do, so nothing else
// would notice if a rule were weakened or removed.
import ./counting { days_ago, tally }
import ./entry { Amendment }

fn bag_by(user_id: Str) -> Entry {
  counted = Stamp { user_id, at: Moment.epoch() }
  Entry { direction: :bag, number: 1, tally: tally(20, sheets: 5), counted }
}

// Returns whether the rules let `user_id` make this edit, starting from a State in which Ann has
// sent one bag.
fn is_allowed(user_id: Str, role: Int = 0, make_edit: fn(edit State)) -> Bool {
  var before = State {}
  before.entries.insert(1, bag_by("ann"))
  var after = copy before, tx = saved_state.fake_tx(user_id, days_ago(0).start_of_day(), role)
  make_edit(edit after)
  saved_state.run_rules(before, after, edit tx)
  tx.broken_rule is none  // It's an Error, whose text() is the rule's message, or else its name.
}

test "only the head housekeeper can set someone else's name" {
  expect is_allowed("ann", current => current.names.put("ann", "Ann"))
  expect not is_allowed("bo", current => current.names.put("ann", "Ann"))
  expect is_allowed("bo", Role.head.rank, current => current.names.put("ann", "Ann"))
}

test "nobody counts in someone else's name" {
  expect is_allowed("ann", current => current.entries.put(2, bag_by("ann")))
  expect not is_allowed("bo", current => current.entries.put(2, bag_by("ann")))
}

test "only the guesthouse enters or changes a count" {
  expect not is_allowed("lee", Role.laundry.rank, current => current.entries.put(2, bag_by("lee")))
  expect not is_allowed("", current => current.entries.put(2, bag_by("")))
}

test "only the head housekeeper sets the terms" {
  role = each(Role.all)
  expect is_allowed("bo", role.rank, current => { current.agreement.terms.missing_days = 30 })
    == (role is :head)
}

test "no count is dated in the future" {
  tomorrows = Entry { ..bag_by("ann"), tally: tally(-1, sheets: 5) }
  expect not is_allowed("ann", current => current.entries.put(2, tomorrows))
}

fn corrected_by(user_id: Str, was: Int = 5) -> Entry {
  stamp = Stamp { user_id, at: Moment.epoch() }
  amendment = Amendment { change: :corrected, was: tally(20, sheets: was), reason: "Oops", stamp }
  Entry { ..bag_by("ann"), tally: tally(20, sheets: 1), amendments: [amendment] }
}

test "only the head housekeeper changes someone else's count" {
  expect is_allowed("hana", Role.head.rank, current => current.entries.put(1, corrected_by("hana")))
  expect not is_allowed("bo", current => current.entries.put(1, corrected_by("bo")))
}

test "no count is ever erased" {
  expect is_allowed("ann", current => current.entries.put(1, corrected_by("ann")))
  expect not is_allowed("ann", current => current.entries.remove(1))
  forged = each(
    Entry { ..corrected_by("ann"), amendments: [] },
    corrected_by("ann", was: 2),
    corrected_by("bo"),
  )
  expect not is_allowed("ann", current => current.entries.put(1, forged))
}
