// The buttons with which one side proposes a write-off, or answers the other's.
import calls
import widgets/dialog
import widgets/toasts
import ../../src/shortages { Offer }
import ../../src/write_off { Quantity, Remark, Side }
import ../../src/writing_off { Position }
import ./layout { Field }

// How a card's buttons and dialogs speak of what would be written off. Each completes a sentence.
pub data Phrases {
  subject: Text,    // "Propose a write-off of …"
  source: Text,     // "Write off 5 sheets …?"
  lapses_if: Text,  // "It lapses if …"
}

type Asking = quantity | reason

// `open_offer` is the proposal that's waiting for an answer.
pub view Answers(position: Position, open_offer: Offer?, phrases: Phrases, my_side: Side) {
  live decision = calls.deciding_on(position)
  live subject = phrases.subject
  var asking: Asking? = none

  fn accept(quantity: Int) {
    if await confirm_write_off(position, phrases, quantity) {
      announce(await Server.writing_off.agree(@decision.seen, quantity))
    }
  }

  <div class="row">
    match open_offer {
      none => <button aria-label="Propose a write-off of {@subject}" on.click={@asking = :quantity}>
        "Propose a write-off"
      </button>
      some(offer) if offer.side == my_side => {
        <button aria-label="Change the proposal for {@subject}" on.click={@asking = :quantity}>
          "Change"
        </button>
        <button
          class="ghost"
          aria-label="Withdraw the proposal for {@subject}"
          on.click={await Server.writing_off.withdraw(@decision.seen)}
        >
          "Withdraw"
        </button>
      }
      some(offer) => {
        <button
          class="primary"
          aria-label="Agree to {offer.quantity} of the {@subject}"
          on.click={await accept(offer.quantity)}
        >
          "Agree to {offer.quantity}"
        </button>
        <button aria-label="Another number of {@subject}" on.click={@asking = :quantity}>
          "Another number"
        </button>
        <button
          class="ghost"
          aria-label="Decline the proposal for {@subject}"
          on.click={@asking = :reason}
        >
          "Decline"
        </button>
      }
    }
  </div>
  if @asking == :quantity {
    <ProposeDialog
      position={position}
      open_offer={open_offer}
      phrases={phrases}
      my_side={my_side}
      on.close={@asking = none}
    />
  }
  if @asking == :reason {
    <DeclineDialog position={position} subject={@subject} on.close={@asking = none}/>
  }
}

fn confirm_write_off(position: Position, phrases: Phrases, quantity: Int) -> Bool {
  question: Text = "Write off {position.kind.counted(quantity)} {phrases.source}?"
  await dialog.confirm(question, detail: "This can't be undone.", accept: "Write off")
}

// The person names their own number here, so only a change since this opened has to stop them.
view ProposeDialog(
  position: Position,
  open_offer: Offer?,
  phrases: Phrases,
  my_side: Side,
  on.close,
) {
  live decision = calls.deciding_on(position)
  live suggested: Text = match open_offer {
    none => "{min(position.most, 999)}"  // A loss can be more than one write-off takes.
    some(own) if own.side == my_side => "{own.quantity}"
    some(_) => ""
  }

  fn propose(quantity: Quantity, remark: Remark) {
    is_final = open_offer is some(offer) and offer.side != my_side and offer.quantity == quantity
    if is_final and not await confirm_write_off(position, phrases, quantity) { return }
    announce(await Server.writing_off.agree(@decision.seen, quantity, remark))
    await on.close()
  }

  <dialog.Dialog aria-label="Proposal" on.close={on.close()}>
    // allow(unchecked-edit): `propose` sends a Seen, which stops it if the proposal has changed.
    <form on.submit={await propose(form)}>
      <h2>"Write off {phrases.subject}"</h2>
      <Field
        label="How many, out of {position.most}"
        name="quantity"
        inputmode="numeric"
        value={@suggested}
        required
      />
      <Field label="Message (optional)" name="remark" autocomplete="off"/>
      <small class="muted">
        "This is your side's word. It's final once both sides have named the same number, and lapses if {phrases.lapses_if}"
      </small>
      <DialogButtons send="Propose" on.cancel={on.close()}/>
    </form>
  </dialog.Dialog>
}

view DeclineDialog(position: Position, subject: Str, on.close) {
  live decision = calls.deciding_on(position)

  <dialog.Dialog aria-label="Decline" on.close={on.close()}>
    <form
      on.submit={
        await Server.writing_off.decline(@decision.seen, form)
        await on.close()
      }
    >
      <h2>"Decline to write off {subject}"</h2>
      <Field label="Reason" name="reason" autocomplete="off" required/>
      <DialogButtons send="Send answer" on.cancel={on.close()}/>
    </form>
  </dialog.Dialog>
}

view DialogButtons(send: Str, on.cancel) {
  <footer>
    <button type="button" on.click={on.cancel()}>"Cancel"</button>
    <button class="primary">{send}</button>
  </footer>
}

fn announce(is_written_off: Bool) {
  text = if is_written_off {
    "Both sides agree, so that's written off."
  } else {
    "Proposed. It's now for the other side to answer."
  }

  toasts.show(text, kind: :success)
}
