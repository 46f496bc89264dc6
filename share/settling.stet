// How one delivery settles what's owed of one kind. The server's ledger and the page's preview both
// use this. In the code, only returns "settle", and a loss is "written off".
import time
import ./linen { Pieces }

// Enough of a bag or a delivery to name it, link to it and tell its age.
pub data Label { id: Int, number: Int, date: time.Date }

// Some of one bag's pieces, all of one kind.
pub data Share { bag: Label, quantity: Pieces }

// `credits` says how many went to each bag, and `excess` how many nobody was owed.
pub data Settlement { credits: List<Share>, excess: Pieces }

pub spec fn pieces_in(shares: [Share]) -> Int { shares.sum(share => share.quantity) }

// Takes the returned pieces off the shortages, which are listed oldest first. The result has a
// credit for each shortage, even if that's 0.
pub fn settle(edit shortages: List<Share>, returned: Pieces) -> Settlement {
  claim shortages.size == old shortages.size and result.credits.size == shortages.size

  // Each bag's shortage falls by just what it's credited.
  claim every i in 0..shortages.size {
    identical(shortages[i].bag, (old shortages)[i].bag)
      and identical(result.credits[i].bag, shortages[i].bag)
      and shortages[i].quantity + result.credits[i].quantity == (old shortages)[i].quantity
  }

  // No bag gets a piece while an older one is still short.
  claim every newer in 0..shortages.size {
    every older in 0..newer {
      result.credits[newer].quantity == 0 or shortages[older].quantity == 0
    }
  }

  // Every piece is credited or is excess, and none is excess while a bag is short.
  claim pieces_in(result.credits) + result.excess == returned
  claim pieces_in(shortages) + pieces_in(result.credits) == pieces_in(old shortages)
  claim result.excess == 0 or every shortage in shortages { shortage.quantity == 0 }

  var credits = List<Share>(), left: Pieces = returned
  for edit shortage in shortages {
    quantity = min(left, shortage.quantity)
    credits.push(Share { bag: shortage.bag, quantity })
    shortage.quantity -= quantity
    left -= quantity
  }

  Settlement { credits, excess: left }
}
