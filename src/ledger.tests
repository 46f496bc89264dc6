import ./helpers/steps { days_ago }

type Few = Int where 0 <= it <= 6
data Step { direction: Direction, age: Few, quantity: Few }

fn sent(age: Few, quantity: Few) -> Step { Step { direction: :bag, age, quantity } }
fn back(age: Few, quantity: Few) -> Step { Step { direction: :delivery, age, quantity } }

// Each step's id is its position.
fn ledger_of(steps: [Step]) -> Ledger {
  Ledger(List.filled_by(steps.size, id => {
    Step { direction, age, quantity } = steps[id]
    Movement { label: Label { id, number: id, date: days_ago(age) }, direction, quantity }
  }))
}

fn owed(ledger: Ledger) -> List<(Int, Int)> {
  ledger.shortages.map(shortage => (shortage.bag.id, Int(shortage.quantity)))
}

test "the oldest bag is the one that left first, even if it was entered last" {
  expect owed(ledger_of([sent(2, 5), back(1, 4), sent(3, 3)])) == [(0, 4)]
}

test "excess doesn't settle a bag that's sent later, even on the same day" {
  ledger = ledger_of([sent(3, 2), back(1, 5), sent(each(1, 0), 4)])
  expect owed(ledger) == [(2, 4)] and ledger.receipts[0].excess == 3
}

test "a bag can come back on the day that it left" {
  expect owed(ledger_of([sent(0, 4), back(0, 3)])) == [(0, 1)]
}

test "the ledger agrees with a queue that has a ticket for each piece" (steps: List<Step>) {
  // Each returned piece is noted with its delivery, and the bag whose ticket it took, if any.
  var tickets = Deque<Int>(), expected = List<(Int, Int?)>()
  for age in reverse 0..=6 {
    for id, step in steps {
      if step.age != age { continue }
      for _ in 0..step.quantity {
        if step.direction is :bag {
          tickets.push_back(id)
        } else {
          expected.push((id, tickets.pop_front()))
        }
      }
    }
  }

  ledger = ledger_of(steps)
  var actual = List<(Int, Int?)>()
  for receipt in ledger.receipts {
    for credit in receipt.credits {
      actual.grow_by(credit.quantity, (receipt.delivery.id, some(credit.bag.id)))
    }

    actual.grow_by(receipt.excess, (receipt.delivery.id, none))
  }

  expect actual == expected
  for shortage in ledger.shortages {
    for _ in 0..shortage.quantity { expect tickets.pop_front() == shortage.bag.id }
  }

  expect tickets.pop_front() is none
}
