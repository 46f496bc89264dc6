// What the two sides have said of a write-off, on a shortage's card or a loss's.
import locale
import ../../share/terms { Terms }
import ../../src/account { Byline }
import ../../src/shortages { Offer }
import ../../src/write_off { Side }
import ../../src/writing_off { Position }
import ./answers { Answers, Phrases }

// Someone who speaks for a side also gets the ways to answer.
pub view Sides(position: Position, offer: Offer?, phrases: Phrases, my_side: Side?, terms: Terms) {
  live open_offer: Offer? = if position.proposal_id is none { none } else { offer }

  <div class="sides">
    <Word side={:guesthouse} name={terms.guesthouse} offer={offer}/>
    <Word side={:laundry} name={terms.laundry} offer={offer}/>
  </div>
  if my_side is some(side) {
    <Answers position={position} open_offer={@open_offer} phrases={phrases} my_side={side}/>
  }
}

view Word(side: Side, name: Str, offer: Offer?) {
  <div class="word" class.given={offer?.side == side}>
    <small>{name}</small>
    match (offer, offer?.refusal) {
      (none, _) => <strong class="muted">"No proposal"</strong>
      (some(own), _) if own.side == side => <Said
        what="Proposed {own.quantity}"
        remark={own.remark}
        by={own.by}
      />
      (_, some(refusal)) => <Said what="Declined" remark={refusal.reason} by={refusal.by}/>
      else => <strong class="warning">"Yet to answer"</strong>
    }
  </div>
}

view Said(what: Str, remark: Str, by: Byline) {
  <strong>{what}</strong>
  if not remark.is_blank() { <q>{remark}</q> }
  <small>"{by.name}, {locale.moment_date(by.at, :month_and_day)}"</small>
}
