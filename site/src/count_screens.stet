// Counting a bag out, and counting a delivery in.
import drafts
import editing { Draft }
import router
import time
import widgets/toasts
import ../../share/linen { Direction, Pieces }
import ../../share/settling { Share }
import ../../src/counting { SameDayEntry }
import ../../src/entry { Tally }
import ../../src/log
import ./layout { Shell }
import ./parts { AlreadyOutAlert }
import ./tally_fields { TallyFields }

view SendScreen() at "/send" in Shell {
  live today = await Server.counting.today()

  <title>"Send a bag"</title>
  <hgroup><h1>"Send a bag"</h1><p>"Count each kind as it goes in."</p></hgroup>
  <CountForm direction={:bag} today={@today}/>
}

view ReceiveScreen() at "/receive" in Shell {
  live today = await Server.counting.today()
  live is_log_empty = await Server.log.is_empty()

  <title>"Count a delivery"</title>
  <hgroup>
    <h1>"Count a delivery"</h1>
    <p>"Just count what came back. Each piece settles the oldest bag that's owed one."</p>
  </hgroup>
  if @is_log_empty { <AlreadyOutAlert/> }
  <CountForm direction={:delivery} today={@today}/>
}

view CountForm(direction: Direction, today: time.Date) {
  var draft = Draft<Tally>.blank().preset((edit new) => new.date.set(today))
  live date = @draft.date.value() else today
  live day = Server.counting.day_so_far(direction, @date)

  <form
    class="card short-form"
    edits={edit @draft}
    key={direction}
    on.submit={
      id = await Server.counting.record(direction, form)
      form.reset()
      toasts.show("The {direction.name} has been logged.", kind: :success)
      router.push("/log/{id}")
    }
  >
    if @day is some(day) {
      for earlier in day.logged { <AlreadyLogged earlier={earlier}/> }
    }
    <TallyFields counts={edit @draft.counts} date={edit @draft.date} direction={direction}>
      view hint(kind) {
        if direction is :delivery and @day?.owed.get(Int(kind)) is some(shortages) {
          "{preview(shortages, tally_fields.typed(@draft, kind))}"
        }
      }
    </TallyFields>
    // By itself the page keeps what's typed, but not what's tapped.
    <drafts.Autosave name="count"/>
    <footer>
      <button
        type="button"
        on.click={
          form.reset()
          router.push("/")
        }
      >
        "Cancel"
      </button>
      <button class="primary">"Log this {direction.name}"</button>
    </footer>
  </form>
}

// Two housekeepers may each set out to log the same bag.
view AlreadyLogged(earlier: SameDayEntry) {
  <p class="alert">
    "{earlier.counter} has already logged {earlier.title} for this day: {earlier.counts.in_words()}."
  </p>
}

// Says where the pieces will go if the delivery is logged now.
fn preview(take shortages: List<Share>, returned: Pieces) -> Text {
  settlement = settling.settle(edit shortages, returned)
  var parts = settlement.credits
    .filter(credit => credit.quantity > 0)
    .map(credit => Text("{credit.quantity} to Bag {credit.bag.number}"))
  still_owed = shortages.sum(shortage => Int(shortage.quantity))
  if settlement.excess > 0 { parts.push("{settlement.excess} extra") }
  if still_owed > 0 { parts.push("{still_owed} still owed") }
  if parts.is_empty() { "None owed" } else { parts.join(" · ") }
}
