// One bag's shortage of one kind, with what each side has said about writing it off.
import locale
import ../../share/terms { Terms }
import ../../src/shortages { Shortage }
import ../../src/write_off { Side }
import ./answers { Phrases }
import ./sides { Sides }
import ./wording

pub view ShortageCard(shortage: Shortage, my_side: Side?, terms: Terms) {
  live bag = shortage.bag
  live kind = shortage.position.kind
  live phrases = Phrases {
    subject: "{@kind.name} from Bag {@bag.label.number}",
    source: "from Bag {@bag.label.number}",
    lapses_if: "the pieces come back first.",
  }

  <article class="card stack shortage">
    <div>
      <div class="row">
        <h2 class="kind {@kind.name}">{@kind.counted(@bag.owed.get(@kind))}</h2>
        <span
          class="badge end"
          class.warning={@bag.standing is :late}
          class.danger={@bag.standing is :missing}
        >
          {@bag.standing.title}
        </span>
      </div>
      <small class="muted">
        <a href="/log/{@bag.label.id}">"Bag {@bag.label.number}"</a>
        " · sent {locale.date(@bag.label.date, :month_and_day)} · out {wording.days(@bag.age)}"
      </small>
    </div>
    <Sides
      position={shortage.position}
      offer={shortage.offer}
      phrases={@phrases}
      my_side={my_side}
      terms={terms}
    />
  </article>
}
