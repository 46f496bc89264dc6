// The log's columns and rows.
import icons { Icon }
import locale
import extra/data_table { Column, DataTable, FilterOption, Query, ServerPage }
import ../../share/linen { Direction }
import ../../src/log { LogRow, Status }
import ./parts { Figure, StatusBadge }

// `found` is the server's latest answer, which may be to an earlier query.
pub view LogTable(query: Query, found: ServerPage<LogRow>?, on.query: Query) {
  live table = data_table.table(
    found?.rows,
    row => row.title,
    columns(),
    query,
    default_sort: "-date",
    server_total: found?.total else 0,
    is_loading: found?.query != query,
    on.query: on.query(value),
  )

  <DataTable table={@table} label="Log" empty="No bags have been sent yet.">
    view cell(row, field) {
      match field {
        "title" => {
          <a class="row-link" class.canceled={row.status is :canceled} href="/log/{row.id}">
            {row.title}
          </a>
          if row.note != "" { <NoteStart note={row.note}/> }
        }
        "direction" => <Way direction={row.direction}/>
        "status" => <StatusBadge row={row}/>
        "date" => "{locale.date(row.date)}"
        "counter" => "{row.counter}"
        else => <Figure text={@table.cell_text(row, field)}/>
      }
    }
  </DataTable>
}

// The style sheet cuts it to two lines, which blank ones mustn't use up. A printout may go to the
// laundry, so it leaves this out.
view NoteStart(note: Str) {
  <p class="note-start muted screen-only">
    {note.lines().filter(line => not line.is_blank()).join("\n")}
  </p>
}

view Way(direction: Direction) {
  <span class="row">
    <Icon name={if direction is :bag { icons.arrow_up_right } else { icons.arrow_down_left }}/>
    {way(direction)}
  </span>
}

fn way(direction: Direction) -> Text {
  if direction is :bag { "Out" } else { "Back" }
}

fn columns() -> List<Column> {
  ways = Direction.all.map(it => FilterOption { value: it.name, label: way(it) })
  statuses = Status.all.map(it => FilterOption { value: it.name, label: parts.status_title(it) })
  var all: List<Column> = [
    data_table.column("title", "Entry", sortable: false),
    data_table.column(
      "direction",
      "Direction",
      sortable: false,
      options: ways,
      cell_class: "wide-only",
    ),
    data_table.column("date", "Date"),
    data_table.column(
      "status",
      "Status",
      sortable: false,
      options: statuses,
      cell_class: "card-top",
    ),
    data_table.column("counter", "Counted by", sortable: false, cell_class: "wide-only"),
  ]
  all.append(parts.count_columns())
  all
}
