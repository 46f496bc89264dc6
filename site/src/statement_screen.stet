// One month's account with the laundry.
import icons { Icon }
import locale
import time { YearMonth }
import extra/data_table
import ../../src/agreement
import ../../src/statements
import ./layout { Shell }
import ./parts { Figure, PrintButton }

view StatementScreen(month: YearMonth? = none) at "/statement" in Shell {
  live agreed = await Server.agreement.current()
  live statement = await Server.statements.of_month(month)
  live table = data_table.table(@statement.lines, line => line.what, parts.line_columns())

  <title>"Statement"</title>
  <header>
    <hgroup>
      <h1>{locale.date(@statement.month.first_day(), :month_and_year)}</h1>
      <p>"{@agreed.terms.guesthouse} · {@agreed.terms.laundry}"</p>
    </hgroup>
    if @statement.previous is some(previous) {
      <a class="button" href="/statement?month={previous.text()}" aria-label="Previous month">
        <Icon name={icons.chevron_left}/>{locale.month_name(previous.month)}
      </a>
    }
    if @statement.next is some(next) {
      <a class="button" href="/statement?month={next.text()}" aria-label="Next month">
        {locale.month_name(next.month)}<Icon name={icons.chevron_right}/>
      </a>
    }
    <PrintButton/>
  </header>
  <div class="card docket">
    <data_table.Table table={@table} label="Statement" class="compact" cards={false}>
      view cell(line, field) {
        if field == "what" {
          <span class.sum={line.is_balance}>{line.what}</span>
        } else {
          <Figure text={@table.cell_text(line, field)} is_total={line.is_balance}/>
        }
      }
    </data_table.Table>
  </div>
  <p class="muted">
    if @statement.next is none { "This month isn't over yet. " }
    "A statement follows the log, so it changes if a count is entered late or corrected."
  </p>
}
