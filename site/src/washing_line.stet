// Draws each bag that's still owed something as linen on a line, from the newest to the oldest.
import ../../share/linen { Kind }
import ../../share/terms { Standing, Terms }
import ../../src/figures { OpenBag }
import ./wording

pub view WashingLine(bags: List<OpenBag>, terms: Terms) {
  live fullest = bags.map(bag => bag.owed.total()).max() else 0

  <div class="washing-line">
    for standing in Standing.all {
      <Zone
        standing={standing}
        ages={ages_in(terms, standing)}
        bags={bags.filter(bag => bag.standing == standing).reversed()}
        fullest={@fullest}
      />
    }
  </div>
}

view Zone(standing: Standing, ages: Str, bags: List<OpenBag>, fullest: Int) {
  live total = bags.sum(bag => bag.owed.total())

  <div class="zone {standing.name}" style.flex-grow="{bags.size.clamp(2, 5)}">
    <div class="heading">
      <span class="total">"{@total}"</span>
      <div><h2>{standing.title}</h2><p class="ages">{ages}</p></div>
    </div>
    if bags.is_empty() {
      <p class="bare">{when_empty(standing)}</p>
    } else {
      <ul>
        for bag in bags key bag.label.id { <li><HangingBag bag={bag} fullest={fullest}/></li> }
      </ul>
      if standing is :missing {
        <a class="to-write-offs" href="/write-offs">"Go to write-offs"</a>
      }
    }
  </div>
}

// How many pixels the fullest bag hangs by, beyond what its labels need.
const longest_drop = 120

view HangingBag(bag: OpenBag, fullest: Int) {
  <a class="bag" href="/log/{bag.label.id}">
    <span class="tag">
      <strong>
        if bag.age == 0 { "Today" } else { "{wording.days(bag.age)}" }
      </strong>
      <small>"Bag {bag.label.number}"</small>
    </span>
    for kind in Kind.all if bag.owed.get(kind) > 0 {
      quantity = bag.owed.get(kind)
      <span
        class="cloth {kind.name}"
        style.padding-bottom="{quantity * longest_drop / max(fullest, 1)}px"
      >
        {kind.counted(quantity)}
      </span>
    }
  </a>
}

fn ages_in(agreed: Terms, standing: Standing) -> Text {
  match standing {
    :washing if agreed.due_days == 0 => "Sent today"
    :washing => "Out up to {wording.days(agreed.due_days)}"
    :late if agreed.due_days + 1 == agreed.missing_days => "Out {wording.days(agreed.missing_days)}"
    :late => "Out {agreed.due_days + 1} to {wording.days(agreed.missing_days)}"
    :missing => "Out over {wording.days(agreed.missing_days)}"
  }
}

table when_empty(standing: Standing) -> Str {
  :washing => "Nothing is in the wash."
  :late    => "Nothing is late."
  :missing => "Nothing is missing."
}
