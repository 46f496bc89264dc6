// One bag's shortage of one kind, with what each side has said about writing it off.
import locale
import ../../share/terms { Terms }
import ../../src/account { Byline }
import ../../src/shortages { Offer, Shortage }
import ../../src/write_off { Side }
import ./shortage_answers { Answers, Matter }
import ./wording

pub view ShortageCard(shortage: Shortage, my_side: Side?, terms: Terms) {
  live bag = shortage.bag
  live kind = shortage.position.kind

  <article class="card stack shortage">
    <div>
      <div class="row">
        <h2 class="kind {@kind.name}">{@kind.counted(shortage.position.owed)}</h2>
        <span
          class="badge end"
          class.warning={@bag.standing is :late}
          class.danger={@bag.standing is :missing}
        >
          {@bag.standing.title}
        </span>
      </div>
      <small class="muted">
        <a href="/log/{@bag.label.id}">"Bag {@bag.label.number}"</a>
        " · sent {locale.date(@bag.label.date, :month_and_day)} · out {wording.days(@bag.age)}"
      </small>
    </div>
    <Sides
      matter={Matter {
        position: shortage.position,
        offer: shortage.offer,
        bag_number: @bag.label.number,
      }}
      my_side={my_side}
      terms={terms}
    />
  </article>
}

// What each side has said, and this person's ways to answer.
pub view Sides(matter: Matter, my_side: Side?, terms: Terms) {
  <div class="sides">
    <Word side={:guesthouse} name={terms.guesthouse} offer={matter.offer}/>
    <Word side={:laundry} name={terms.laundry} offer={matter.offer}/>
  </div>
  if my_side is some(side) { <Answers matter={matter} my_side={side}/> }
}

view Word(side: Side, name: Str, offer: Offer?) {
  <div class="word" class.given={offer?.side == side}>
    <small>{name}</small>
    match (offer, offer?.refusal) {
      (none, _) => <strong class="muted">"No proposal"</strong>
      (some(own), _) if own.side == side => <Said
        what="Proposed {own.quantity}"
        remark={own.remark}
        by={own.by}
      />
      (_, some(refusal)) => <Said what="Declined" remark={refusal.reason} by={refusal.by}/>
      else => <strong class="warning">"Yet to answer"</strong>
    }
  </div>
}

view Said(what: Str, remark: Str, by: Byline) {
  <strong>{what}</strong>
  if not remark.is_blank() { <q>{remark}</q> }
  <small>"{by.name}, {locale.moment_date(by.at, :month_and_day)}"</small>
}
