// The terms, which everyone can read and the head housekeeper can change.
import editing { Draft }
import text_search
import widgets/combobox
import widgets/toasts
import ../../share/terms { Days }
import ../../src/account
import ../../src/agreement
import ./layout { Field, Shell }
import ./wording

view TermsScreen() at "/terms" in Shell {
  live me = await Server.account.me()
  live agreed = await Server.agreement.current()
  live may_change = @me.allowed.has(:manage)
  var draft = Draft.of(@agreed.terms)

  <title>"Terms"</title>
  <hgroup>
    <h1>"Terms with the laundry"</h1>
    <p>
      if @agreed.last_set is some(byline) {
        "Last set by {wording.byline(byline)}"
      } else {
        "These are suggestions until the head housekeeper saves them."
      }
    </p>
  </hgroup>
  <form
    class="card short-form"
    edits={edit @draft}
    key={1}
    on.submit={
      await Server.agreement.change(form)
      toasts.show("The terms have been saved.", kind: :success)
    }
  >
    <fieldset class="stack" disabled={not @may_change}>
      <Field label="Guesthouse" value={edit @draft.guesthouse} required/>
      <Field label="Laundry" value={edit @draft.laundry} required/>
      <DaysField label="Due back within" days={edit @draft.due_days}>
        "The usual days. Enter the laundry's quickest regular turnaround, since linen that's back sooner can hide a loss. Pieces that have been out for longer are running late."
      </DaysField>
      <DaysField label="Missing after" days={edit @draft.missing_days}>
        "The agreed days. Pieces that have been out for longer are missing. This also applies to bags that are out now."
      </DaysField>
      <ZoneField zone={edit @draft.time_zone}/>
    </fieldset>
    if @may_change { <footer><button class="primary">"Save"</button></footer> }
  </form>
}

view DaysField(label: Str, edit days: Draft<Days>, children: view()) {
  <div>
    <label>
      {label}
      <span class="input days-input">
        <input aria-label={label} inputmode="numeric" value={edit @days} required/>
        <span>"days"</span>
      </span>
      <small>children()</small>
    </label>
  </div>
}

view ZoneField(edit zone: Draft<Text>) {
  live zones = Server.agreement.time_zones()
  live matches =
    (@zones else []).filter(name => text_search.contains(spaced(name), spaced(@zone.text())))

  <div>
    <label>
      "Time zone"
      <combobox.Combobox
        aria-label="Time zone"
        form-part={edit @zone}
        text={@zone.text()}
        options={@matches}
        on.input={@zone.set(value)}
        on.pick={@zone.set(value)}
      >
        view row(name) { {name} }
      </combobox.Combobox>
      <small>"Type a large city near you. Every bag turns a day older at midnight there."</small>
    </label>
  </div>
}

// People type "New York", and the zone is called New_York.
fn spaced(name: Str) -> Text { name.replace("_", " ") }
