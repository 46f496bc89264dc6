// Small pieces that several screens draw.
import extra/data_table { Column }
import ../../share/linen { Kind }

pub view KindName(kind: Kind) { <strong class="kind {kind.name}">{kind.title}</strong> }

// A column of a table that has a row for each kind, which is too short to need sorting.
pub fn figure_column(field: Str, label: Str) -> Column {
  data_table.column(field, label, sortable: false)
}

// Zeros fade, so that the numbers that matter stand out.
pub view Figure(text: Str, is_total: Bool = false) {
  <span class="figure" class.muted={text == "0"} class.sum={is_total}>{text}</span>
}
