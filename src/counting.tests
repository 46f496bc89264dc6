import time
import server/scenarios { anonymous, kill, start }
import ../share/linen { Counts }
import ./main { play }
import ./people { housekeeper, laundry }

// A scene starts on this day.
pub fn days_ago(days: Int) -> time.Date { time.Date.of(2027, 3, 1)?.plus_days(-days) else never }

pub fn tally(age: Int, sheets: Int = 0, towels: Int = 0, pillowcases: Int = 0) -> Tally {
  Tally { date: days_ago(age), counts: Counts { sheets, towels, pillowcases } }
}

test "a bag is logged once, even if it's sent again after the server is killed" with scenarios {
  play(() => {
    (ann, recording) = (housekeeper("Ann"), Server.counting.record(:bag, tally(0, sheets: 4)))
    same_call = ann.with_header("idempotency-key", "first-bag")
    expect same_call.send(recording) == 1
    kill()
    start([])
    expect same_call.send(recording) == 1
    expect ann.send(recording) == 2
    expect anonymous().send(recording) fails e and e.kind is :signed_out
  })
}

test "an empty count is refused" with scenarios {
  play(() => {
    expect housekeeper("Ann").send(Server.counting.record(:bag, tally(0))) fails e
      and e.message == "Count at least one piece."
  })
}

test "the laundry can't count" with scenarios {
  play(() => {
    expect laundry().send(Server.counting.record(:delivery, tally(0, sheets: 4))) fails e
      and e.message == "Only the guesthouse's housekeepers can enter or change a count."
  })
}
