// One bag or delivery. A bag's printout can go in with the linen, as its docket.
import icons { Icon }
import extra/data_table
import ../../src/agreement
import ../../src/story { Line }
import ./amendments { AmendmentList, CancelButton, CorrectButton }
import ./layout { Shell }
import ./parts { Figure, StatusBadge }
import ./wording

view EntryScreen(id: Int) at "/log/{id}" in Shell {
  live agreed = await Server.agreement.current()
  live told = await Server.story.of_entry(id)

  <title>{@told.row.title}</title>
  <header>
    <hgroup>
      <h1 class="row">{@told.row.title} <StatusBadge row={@told.row}/></h1>
      <p>"Counted by {wording.byline(@told.counted)}"</p>
      <p class="print-only">"{@agreed.terms.guesthouse} · {@agreed.terms.laundry}"</p>
    </hgroup>
    <button class="ghost wide-only" on.click={Window.print()}>
      <Icon name={icons.printer}/>"Print"
    </button>
    if @told.may_amend {
      <CancelButton told={@told}/>
      if @told.row.status is not :canceled { <CorrectButton row={@told.row}/> }
    }
  </header>
  <div class.canceled={@told.row.status is :canceled}><LineTable lines={@told.lines}/></div>
  if not @told.amendments.is_empty() {
    <section>
      <h2>"Changes to this count"</h2><AmendmentList amendments={@told.amendments}/>
    </section>
  }
}

view LineTable(lines: List<Line>) {
  live columns = [
    data_table.column("what", "Pieces", sortable: false, cell_class: "wrap"),
    data_table.column("date", "Date", sortable: false),
  ] + parts.count_columns()
  live table = data_table.table(lines, line => line.what, @columns, is_paged: false)

  <data_table.Table table={@table} label="Pieces" class="compact" cards={false}>
    view cell(line, field) {
      is_total = line.date is none
      match (field, line.link_id) {
        ("what", some(other)) => <a class="what" href="/log/{other}">{line.what}</a>
        ("what", none) => <span class="what" class.sum={is_total}>{line.what}</span>
        ("date", _) => "{@table.cell_text(line, field)}"
        else => <Figure text={@table.cell_text(line, field)} is_total={is_total}/>
      }
    }
  </data_table.Table>
}
