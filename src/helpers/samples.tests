// The logs and notes that several files' scenes begin with.
import server/scenarios { TestClient }
import ./cast { head, housekeeper, laundry }
import ./steps { receive, send, tally, write_note }

// Bag 1 left 20 days ago, and is missing this many sheets. If it took more, the rest came back
// yesterday. Returns Hana and Lena.
pub fn missing_sheets(missing: Int, out_of: Int? = none) -> (TestClient, TestClient) {
  (hana, sent) = (head(), out_of else missing)
  _ = send(hana, tally(20, sheets: sent))
  if sent > missing { _ = receive(hana, tally(1, sheets: sent - missing)) }
  (hana, laundry())
}

// With 3 days to come back and 14 until they're missing, this leaves a bag on each side of both
// limits, and 2 extra pillowcases that don't settle Bag 4. The deliveries' ids are 3 and 5.
pub fn log_a_fortnight(ann: TestClient) {
  _ = send(ann, tally(15, sheets: 10, towels: 8))
  _ = send(ann, tally(14, sheets: 6, towels: 7, pillowcases: 4))
  _ = receive(ann, tally(10, sheets: 11, towels: 4, pillowcases: 1))
  _ = send(ann, tally(4, sheets: 20))
  _ = receive(ann, tally(4, towels: 1, pillowcases: 5))
  _ = send(ann, tally(3, sheets: 1, pillowcases: 30))
}

// A bag of 20 sheets left every third day, from 21 days ago until 3 days ago. Each but the last was
// followed 3 days later by a delivery, unless that's 0 here. `parts` splits each bag into several.
pub fn log_seven_bags(hana: TestClient, brought: [Int] = [15, 20, 20, 20, 20, 20], parts: Int = 1) {
  for age in [21, 18, 15, 12, 9, 6, 3] {
    for _ in 0..parts { _ = send(hana, tally(age, sheets: 20 / parts)) }
  }

  for i, sheets in brought {
    if sheets > 0 { _ = receive(hana, tally(18 - 3 * i, sheets: sheets)) }
  }
}

// ## Notes

// Logs Bags 1 to 3 and Delivery 1, whose ids are 1 to 4, and returns Ann and Bo. Bag 3 has no note.
pub fn log_with_notes() -> (TestClient, TestClient) {
  (ann, bo) = (housekeeper("Ann"), housekeeper("Bo"))
  write_note(ann, send(ann, tally(6, sheets: 10)), "Room 12, wine stain")
  write_note(bo, send(bo, tally(5, towels: 8)), "Room 7, torn hem")
  _ = send(ann, tally(4, sheets: 6))
  write_note(bo, receive(bo, tally(2, sheets: 10)), "Stain still there. Café napkin mixed in")
  (ann, bo)
}

// It has 1,000 characters, and ends in "zipper".
pub fn longest_note(filler: Str) -> Text { "{filler.repeat(994 / filler.char_count())}zipper" }

pub const tricky_note = "=2+2, \"blue\" set\n<b>Room 9</b>"
