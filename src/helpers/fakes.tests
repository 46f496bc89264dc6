// A Tx for the tests that call a rule or a mutation with no server in between.
import clock
import server/members
import server/saved_state
import ../../share/roles { Role }
import ../state { database }

// Only Lena has an account. A new FakeRandom gives it the same id each time.
fn accounts(lenas_role: Int = Role.laundry.rank) -> members.Members {
  with Random = clock.FakeRandom.new() {
    var tx = saved_state.fake_tx("", Moment.epoch())
    lena = members.add_account(edit tx, "lena@example.com", members.no_password(), database)
    members.set_role(edit tx, lena.id, lenas_role, members.allowed_by_app(), database)
    tx.members
  }
}

pub fn lena_id() -> Text { copy accounts().list().items[0].id }

pub fn tx_by(user_id: Str, now: Moment, role: Int) -> saved_state.Tx {
  var tx = saved_state.fake_tx(user_id, now, role)
  tx.members = if user_id == lena_id() { accounts(role) } else { accounts() }
  tx
}
