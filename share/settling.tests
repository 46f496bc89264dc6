// Returns what each bag is credited, what it's still owed, and the excess.
fn outcome(owed: [Int], returned: Pieces) -> (List<Int>, List<Int>, Int) {
  bag = Label { id: 1, number: 1, date: time.date(Moment.epoch()) }
  var shortages = owed.map(quantity => Share { bag, quantity })
  settlement = settle(edit shortages, returned)
  (quantities(settlement.credits), quantities(shortages), settlement.excess)
}

fn quantities(shares: [Share]) -> List<Int> { shares.map(share => Int(share.quantity)) }

expect outcome([2, 10, 5], 7) == ([2, 5, 0], [0, 5, 5], 0)
expect outcome([2, 10], 12) == ([2, 10], [0, 0], 0)
expect outcome([2, 10], 15) == ([2, 10], [0, 0], 3)
expect outcome([2], 0) == ([0], [2], 0)
expect outcome([], 4) == ([], [], 4)
