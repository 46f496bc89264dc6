// A Tx for the tests that call a rule or a mutation with no server in between.
import clock
import server/members
import server/saved_state
import ../../share/roles { Role }
import ../state { database }

// Only Lee has an account. A new FakeRandom gives it the same id each time.
fn accounts(lees_role: Int = Role.laundry.rank) -> members.Members {
  with Random = clock.FakeRandom.new() {
    var tx = saved_state.fake_tx("", Moment.epoch())
    lee = members.add_account(edit tx, "lee@example.com", members.no_password(), database)
    members.set_role(edit tx, lee.id, lees_role, members.allowed_by_app(), database)
    tx.members
  }
}

pub fn lee_id() -> Text { copy accounts().list().items[0].id }

pub fn tx_by(user_id: Str, now: Moment, role: Int) -> saved_state.Tx {
  var tx = saved_state.fake_tx(user_id, now, role)
  tx.members = if user_id == lee_id() { accounts(role) } else { accounts() }
  tx
}
