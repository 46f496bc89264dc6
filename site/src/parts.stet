// Small pieces that several screens draw.
import icons { Icon }
import extra/data_table { Column }
import ../../share/linen { Kind }
import ../../src/log { LogRow, Status }

pub view KindName(kind: Kind) { <strong class="kind {kind.name}">{kind.title}</strong> }

pub fn figure_column(field: Str, label: Str) -> Column {
  data_table.column(field, label, sortable: false)
}

// A column for each kind, for rows that have `counts`.
pub fn count_columns() -> List<Column> {
  Kind.all.map(kind => figure_column("counts.{kind.name}", kind.title))
}

// The same, after a column that says `what` each row is.
pub fn line_columns() -> List<Column> {
  [data_table.column("what", "Pieces", sortable: false)] + count_columns()
}

// Zeros fade, so that the numbers that matter stand out.
pub view Figure(text: Str, is_total: Bool = false) {
  <span class="figure" class.muted={text == "0"} class.sum={is_total}>{text}</span>
}

pub table status_title(status: Status) -> Str {
  :washing  => "In the wash"
  :late     => "Late"
  :missing  => "Missing"
  :settled  => "Settled"
  :credited => "All credited"
  :extra    => "Extra"
  :canceled => "Canceled"
}

table tone(status: Status) -> Literal {
  :washing => "primary"
  :late    => "warning"
  :missing => "danger"
  :extra   => "success"
  _        => ""
}

pub view StatusBadge(row: LogRow) {
  live pieces = row.remainder.total()
  live title: Text = status_title(row.status)

  <span class="badge {tone(row.status)}">
    if @pieces > 0 { "{@pieces} {@title.lower_ascii()}" } else { "{@title}" }
  </span>
}

pub view PrintButton() {
  <button class="wide-only" on.click={Window.print()}><Icon name={icons.printer}/>"Print"</button>
}

// For those who count, while the log is empty.
pub view AlreadyOutAlert() {
  <p class="alert primary">
    <span>
      "Before you count a delivery, "
      <a href="/send">"enter any linen that's already at the laundry"</a>
      ", as bags dated the day that they left. Otherwise its return can hide a loss."
    </span>
  </p>
}
