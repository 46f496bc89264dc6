// Every bag and delivery. The server does the paging, since the log grows for years.
import icons { Icon }
import locale
import extra/data_table { Column, DataTable, FilterOption, Query }
import ../../share/linen { Direction }
import ../../src/log { Status }
import ./layout { Shell }
import ./parts { Figure, StatusBadge }

view LogScreen(
  edit search: Text = "",
  edit filter: Text = "",
  edit sort: Text = "",
  edit page: Int = 1,
  edit page_size: Int = 25,
) at "/log" in Shell {
  live found = await Server.log.page(Query {
    search: @search,
    filter: @filter,
    sort: @sort,
    page: @page,
    page_size: @page_size,
  })

  live query = Query {
    search: @search,
    filter: @filter,
    sort: @sort,
    page: @page,
    page_size: @page_size,
  }

  live table = data_table.table(
    @found.rows,
    row => row.title,
    columns(),
    @query,
    default_sort: "-date",
    server_total: @found.total,
    is_loading: @found.query != @query,
    on.query: (@search, @filter, @sort, @page, @page_size) = value.parts(),
  )

  <title>"Log"</title>
  <header>
    <hgroup>
      <h1>"Log"</h1><p>"Every bag that went out, and every delivery that came back."</p>
    </hgroup>
    <a class="button" href="/linen-log.csv" download="linen-log.csv">
      <Icon name={icons.download}/>"Spreadsheet"
    </a>
  </header>
  <DataTable table={@table} label="Log" empty="No bags have been sent yet.">
    view cell(row, field) {
      match field {
        "title" => {
          <a class="row-link" class.canceled={row.status is :canceled} href="/log/{row.id}">
            {row.title}
          </a>
          if row.note != "" { <NoteStart note={row.note}/> }
        }
        "direction" => <Way direction={row.direction}/>
        "status" => <StatusBadge row={row}/>
        "date" => "{locale.date(row.date)}"
        "counter" => "{row.counter}"
        else => <Figure text={@table.cell_text(row, field)}/>
      }
    }
  </DataTable>
}

// The style sheet cuts it to two lines, which blank ones mustn't use up. A printout may go to the
// laundry, so it leaves this out.
view NoteStart(note: Str) {
  <p class="note-start muted screen-only">
    {note.lines().filter(line => not line.is_blank()).join("\n")}
  </p>
}

view Way(direction: Direction) {
  <span class="row">
    <Icon name={if direction is :bag { icons.arrow_up_right } else { icons.arrow_down_left }}/>
    {way(direction)}
  </span>
}

fn way(direction: Direction) -> Text {
  if direction is :bag { "Out" } else { "Back" }
}

fn columns() -> List<Column> {
  ways = Direction.all.map(it => FilterOption { value: it.name, label: way(it) })
  statuses = Status.all.map(it => FilterOption { value: it.name, label: parts.status_title(it) })
  var all: List<Column> = [
    data_table.column("title", "Entry", sortable: false),
    data_table.column(
      "direction",
      "Direction",
      sortable: false,
      options: ways,
      cell_class: "wide-only",
    ),
    data_table.column("date", "Date"),
    data_table.column(
      "status",
      "Status",
      sortable: false,
      options: statuses,
      cell_class: "card-top",
    ),
    data_table.column("counter", "Counted by", sortable: false, cell_class: "wide-only"),
  ]
  all.append(parts.count_columns())
  all
}
