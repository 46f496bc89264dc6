// The fields of a count, with buttons that are large enough to tap while holding a sheet.
import browser
import editing { Draft }
import icons { Icon }
import time
import ../../share/linen { Counts, Direction, Kind, Pieces }
import ../../src/entry { Tally }
import ./layout { Field }
import ./parts { KindName }

// `hint` is drawn under each kind's name.
pub view TallyFields(
  edit counts: Draft<Counts>,
  edit date: Draft<time.Date>,
  direction: Direction,
  hint: view(Kind),
) {
  <div class="counters">
    <Counter kind={:sheets} pieces={edit @counts.sheets}>hint(Kind.sheets)</Counter>
    <Counter kind={:towels} pieces={edit @counts.towels}>hint(Kind.towels)</Counter>
    <Counter kind={:pillowcases} pieces={edit @counts.pillowcases}>hint(Kind.pillowcases)</Counter>
  </div>
  <Field
    label={if direction is :bag { "Sent on" } else { "Delivered on" }}
    type="date"
    value={edit @date}
    required
  />
}

// What's in one kind's field, or 0 while that isn't a valid count.
pub fn typed(tally: Draft<Tally>, kind: Kind) -> Pieces {
  match kind {
    :sheets => tally.counts.sheets.value() else 0
    :towels => tally.counts.towels.value() else 0
    :pillowcases => tally.counts.pillowcases.value() else 0
  }
}

view Counter(kind: Kind, edit pieces: Draft<Pieces>, children: view()) {
  live count: Int = @pieces.value() else 0

  fn step(change: Int) {
    if Pieces.of(@count + change) is some(next) { @pieces.set(next) }
  }

  <div class="counter">
    <KindName kind={kind}/>
    <button type="button" class="icon" aria-label="One {kind.singular} fewer" on.click={step(-1)}>
      <Icon name={icons.minus}/>
    </button>
    <input
      aria-label={kind.title}
      inputmode="numeric"
      autocomplete="off"
      on.mount={select_on_focus(element)}
      value={edit @pieces}
      required
    />
    <button type="button" class="icon" aria-label="One more {kind.singular}" on.click={step(1)}>
      <Icon name={icons.plus}/>
    </button>
    <small class="muted">children()</small>
  </div>
}

// Otherwise, typing 12 in front of the field's 0 would make it 120.
fn select_on_focus(field: HTMLInputElement) { field.on_focus(_ => field.select()) }
