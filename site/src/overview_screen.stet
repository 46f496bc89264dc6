// The first screen: what's at the laundry, and how worried to be about it.
import icons { Icon }
import locale
import extra/data_table
import ../../src/account
import ../../src/agreement
import ../../src/figures { KindRow }
import ../../src/log
import ../../src/portions { Portion }
import ./layout { Shell }
import ./parts { AlreadyOutAlert, Figure, KindName }
import ./probably_lost { ProbablyLost }
import ./washing_line { WashingLine }

view OverviewScreen() at "/" in Shell {
  live me = await Server.account.me()
  live agreed = await Server.agreement.current()
  live overview = await Server.figures.overview()
  live is_log_empty = await Server.log.is_empty()

  <header>
    <hgroup>
      <h1>"At the laundry"</h1>
      <p>{locale.date(@overview.today, :full)}</p>
    </hgroup>
    if @me.allowed.has(:count) {
      <a class="button" href="/send"><Icon name={icons.arrow_up_right}/>"Send a bag"</a>
      <a class="button primary" href="/receive">
        <Icon name={icons.arrow_down_left}/>"Count a delivery"
      </a>
    }
  </header>
  if @agreed.last_set is none and @me.allowed.has(:manage) {
    <p class="alert primary">
      <span>
        "To begin, "
        <a href="/terms">"enter the days that you've agreed with the laundry"</a>
        ", and "
        <a href="/people">"invite your people"</a> "."
      </span>
    </p>
  }
  if @is_log_empty and @me.allowed.has(:count) { <AlreadyOutAlert/> }
  <ProbablyLost
    rows={@overview.kinds}
    is_back_early={@overview.is_back_early}
    allowed={@me.allowed}
  />
  <WashingLine bags={@overview.bags} terms={@agreed.terms}/>
  <div class="columns">
    <section class="wide"><h2>"By kind"</h2><KindTable rows={@overview.kinds}/></section>
    <section class="extras">
      <h2>"Latest extras"</h2><Extras extras={@overview.latest_extras}/>
    </section>
  </div>
}

view KindTable(rows: List<KindRow>) {
  live columns = [
    data_table.column("kind", "Kind", sortable: false),
    parts.figure_column("washing", "In the wash"),
    parts.figure_column("late", "Late"),
    parts.figure_column("missing", "Missing"),
    parts.figure_column("owed", "Total owed"),
    parts.figure_column("extra", "Extra to date"),
  ]
  live table = data_table.table(rows, row => row.kind.name, @columns)

  <data_table.Table table={@table} label="By kind" class="compact" cards={false}>
    view cell(row, field) {
      if field == "kind" {
        <KindName kind={row.kind}/>
      } else {
        <Figure text={@table.cell_text(row, field)} is_total={field == "owed"}/>
      }
    }
  </data_table.Table>
}

view Extras(extras: List<Portion>) {
  if extras.is_empty() {
    <p class="empty">"No delivery has brought more than was owed."</p>
  } else {
    <ul class="list">
      for extra in extras key extra.label.id {
        <li>
          <div>
            <strong>{extra.counts.in_words()}</strong>
            <small>{locale.date(extra.label.date)}</small>
          </div>
          <a href="/log/{extra.label.id}">"Delivery {extra.label.number}"</a>
        </li>
      }
    </ul>
    <small class="muted">
      "These came back when none were owed. They aren't set against later bags. "
      <a href="/log?filter=status:extra">"See all extras"</a>
    </small>
  }
}
