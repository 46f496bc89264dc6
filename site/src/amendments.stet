// Correcting, canceling and restoring a count, and the record of that.
import calls
import drafts
import editing { Draft }
import icons { Icon }
import locale
import widgets/dialog
import ../../src/amending { Correction }
import ../../src/log { LogRow }
import ../../src/story { ShownAmendment, Story }
import ./layout { Field }
import ./tally_fields { TallyFields }
import ./wording

pub view CorrectButton(row: LogRow) {
  var is_open = false

  <button on.click={@is_open = true}><Icon name={icons.pencil}/>"Correct"</button>
  if @is_open {
    <CorrectionDialog row={row} on.close={@is_open = false}/>
  }
}

view CorrectionDialog(row: LogRow, on.close) {
  var draft = Draft.of(Correction { date: row.date, counts: row.counts })

  <dialog.Dialog aria-label="Correct {row.title}" on.close={on.close()}>
    <form
      edits={edit @draft}
      key={row.id}
      on.submit={
        await Server.amending.correct(row.id, form)
        await on.close()
      }
    >
      <h2>"Correct {row.title}"</h2>
      <TallyFields counts={edit @draft.counts} date={edit @draft.date} direction={row.direction}/>
      <ReasonField value={edit @draft.reason}/>
      <drafts.Autosave name="correction"/>
      <footer>
        <button
          type="button"
          on.click={
            form.reset()
            on.close()
          }
        >
          "Leave it"
        </button>
        <button class="primary">"Save the correction"</button>
      </footer>
    </form>
  </dialog.Dialog>
}

// Cancels the entry, or restores it if it's canceled.
pub view CancelButton(told: Story) {
  live decision = calls.deciding_on(told.revision)
  live is_canceling = told.row.status is not :canceled
  live verb: Text = if @is_canceling { "Cancel" } else { "Restore" }
  var is_open = false

  <button on.click={@is_open = true}>"{@verb} count"</button>
  if @is_open {
    <dialog.Dialog aria-label="{@verb} this count?" on.close={@is_open = false}>
      <form
        on.submit={
          await Server.amending.set_canceled(@decision.seen, @is_canceling, form)
          @is_open = false
        }
      >
        <h2>"{@verb} this count?"</h2>
        <p>"A canceled count stays in the log, but is left out of every figure."</p>
        <ReasonField name="reason"/>
        <footer>
          <button type="button" on.click={@is_open = false}>"Leave it"</button>
          <button class={if @is_canceling { "danger" } else { "primary" }}>
            "{@verb} {told.row.title}"
          </button>
        </footer>
      </form>
    </dialog.Dialog>
  }
}

view ReasonField(...Field) {
  <Field
    label="Reason"
    placeholder="The laundry can read this too"
    autocomplete="off"
    required
    ...
  />
}

pub view AmendmentList(amendments: List<ShownAmendment>) {
  <ul class="list amendments">
    for i, amendment in amendments key i {
      <li>
        <div>
          <p><strong>"{amendment.change.title}: "</strong>{amendment.reason}</p>
          if amendment.change is :corrected {
            <p>
              "Before this, it was {amendment.was.counts.in_words()} on {locale.date(amendment.was.date)}."
            </p>
          }
          <small>{wording.byline(amendment.by)}</small>
        </div>
      </li>
    }
  </ul>
}
