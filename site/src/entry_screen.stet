// One bag or delivery. A bag's printout can go in with the linen, as its docket.
import editing { Draft }
import locale
import extra/data_table
import widgets/toasts
import ../../src/agreement
import ../../src/notes
import ../../src/state { NoteText }
import ../../src/story { Line }
import ./amendments { AmendmentList, CancelButton, CorrectButton }
import ./layout { Shell }
import ./parts { Figure, PrintButton, StatusBadge }
import ./wording

view EntryScreen(id: Int) at "/log/{id}" in Shell {
  live agreed = await Server.agreement.current()
  live told = await Server.story.of_entry(id)
  live note = await Server.notes.of_entry(id)

  <title>{@told.row.title}</title>
  <header>
    <hgroup>
      <h1 class="row">{@told.row.title} <StatusBadge row={@told.row}/></h1>
      <p>"Counted by {wording.byline(@told.counted)}"</p>
      <p class="print-only">"{@agreed.terms.guesthouse} · {@agreed.terms.laundry}"</p>
    </hgroup>
    <PrintButton/>
    if @told.may_amend {
      <CancelButton told={@told}/>
      if @told.row.status is not :canceled { <CorrectButton row={@told.row}/> }
    }
  </header>
  <div class="card docket" class.canceled={@told.row.status is :canceled}>
    <LineTable lines={@told.lines}/>
  </div>
  if @note is some(note) { <NoteForm id={id} note={note}/> }
  if not @told.amendments.is_empty() {
    <section>
      <h2>"Changes to this count"</h2><AmendmentList amendments={@told.amendments}/>
    </section>
  }
}

view LineTable(lines: List<Line>) {
  live table = data_table.table(lines, line => line.what, parts.line_columns(), is_paged: false)

  <data_table.Table table={@table} label="Pieces" class="compact" cards={false}>
    view cell(line, field) {
      if field == "what" {
        <LineName line={line}/>
      } else {
        <Figure text={@table.cell_text(line, field)} is_total={line.date is none}/>
      }
    }
  </data_table.Table>
}

view LineName(line: Line) {
  if line.link_id is some(other) {
    <a class="what" href="/log/{other}">{line.what}</a>
  } else {
    <span class="what" class.sum={line.date is none}>{line.what}</span>
  }
  if line.date is some(date) { <small class="when muted">{locale.date(date)}</small> }
}

view NoteForm(id: Int, note: NoteText) {
  var draft = Draft.of(note)

  // The printout may go to the laundry, so it leaves this out. With autocomplete on, the browser
  // would save the note with the tab's history.
  <form
    class="screen-only"
    edits={edit @draft}
    key={id}
    on.submit={
      await Server.notes.write(id, form)
      toasts.show("The note has been saved.", kind: :success)
    }
  >
    <label>
      "House note"
      <textarea
        value={edit @draft}
        autocomplete="off"
        placeholder="Rooms, stains or damage. The laundry can't see this."
      ></textarea>
    </label>
    if @draft.text() != note { <div><button class="primary">"Save the note"</button></div> }
  </form>
}
