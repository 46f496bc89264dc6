// What people do in a scene, without opening the page.
import calls { Edit, Seen }
import time
import server/scenarios { TestClient }
import ../../share/linen { Counts }
import ../../share/terms { Terms }
import ../agreement
import ../amending { Correction }
import ../counting
import ../entry { Tally }
import ../notes
import ../story
import ../writing_off
import ./readings { first_loss, oldest_shortage, shortage_at }

// ## Counts

// A scene starts on this day.
pub fn days_ago(days: Int) -> time.Date { time.Date.of(2027, 3, 1)?.plus_days(-days) else never }

pub fn tally(age: Int, sheets: Int = 0, towels: Int = 0, pillowcases: Int = 0) -> Tally {
  Tally { date: days_ago(age), counts: Counts { sheets, towels, pillowcases } }
}

pub fn send(counter: TestClient, counted: Tally) -> Int {
  counter.send(Server.counting.record(:bag, counted))
}

pub fn receive(counter: TestClient, counted: Tally) -> Int {
  counter.send(Server.counting.record(:delivery, counted))
}

pub fn miscounted(was: Tally, now: Tally) -> Edit<Correction> {
  Edit.of(Correction(was), Correction { ..Correction(now), reason: "Miscounted" })
}

pub fn recount(person: TestClient, id: Int, counted: Tally) {
  row = person.send(Server.story.of_entry(id)).row
  change = miscounted(Tally { date: row.date, counts: row.counts }, counted)
  _ = person.send(Server.amending.correct(id, change))
}

pub fn cancel(person: TestClient, id: Int) {
  seen = Seen.of(person.send(Server.story.of_entry(id)).revision)
  person.send(Server.amending.set_canceled(seen, true, "Logged twice"))
}

// ## Notes and terms

pub fn write_note(writer: TestClient, id: Int, text: Str) {
  saved = writer.send(Server.notes.of_entry(id)) else panic("they may not read notes")
  _ = writer.send(Server.notes.write(id, Edit.of(saved, text)))
}

pub fn set_terms(hana: TestClient, wanted: Terms) {
  saved = hana.send(Server.agreement.current()).terms
  _ = hana.send(Server.agreement.change(Edit.of(saved, wanted)))
}

// ## Write-offs
// Each of these gives a person's consent to a quantity. That makes a write-off if the other side
// has proposed the same, and otherwise it's a proposal.

// For one bag's shortage, which is the oldest unless `index` says otherwise.
pub fn consent_for_bag(person: TestClient, quantity: Int, index: Int = 0) {
  _ = person.send(Server.writing_off.agree(shortage_at(person, index), quantity))
}

// For the first kind's loss, naming no bag.
pub fn consent_for_loss(person: TestClient, quantity: Int) {
  _ = person.send(Server.writing_off.agree(first_loss(person), quantity))
}

// ## For the tests of leaks

// Has the laundry make each of its calls, which the tests for leaks can't make up by themselves.
pub fn haggle(hana: TestClient, lena: TestClient) {
  _ = send(hana, tally(20, sheets: 5))
  consent_for_bag(hana, 5)
  lena.send(Server.writing_off.decline(oldest_shortage(lena), "No"))
  consent_for_bag(lena, 1)
  lena.send(Server.writing_off.withdraw(oldest_shortage(lena)))
}

// Makes two more calls that the tests for leaks can't make up, whether or not they're refused.
pub fn try_counting(outsider: TestClient, id: Int) {
  _ = outsider.post_call(Server.counting.day_so_far(:bag, days_ago(0)))
  _ = outsider.post_call(Server.counting.day_so_far(:bag, days_ago(20)))
  fewer = miscounted(tally(0, towels: 3), tally(0, towels: 2))
  _ = outsider.post_call(Server.amending.correct(id, fewer))
}
