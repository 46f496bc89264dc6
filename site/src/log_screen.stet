// Every bag and delivery. The server does the paging, since the log grows for years.
import browser
import calls
import icons { Icon }
import locale
import extra/data_table { Column, DataTable, FilterOption, Query }
import ../../share/linen { Direction }
import ../../src/log { Status }
import ./layout { Shell }
import ./parts { Figure, StatusBadge }

// A search may be for a guest's name, so its words are only kept here, and go at a reload or a
// sign-out. The address has a random id in their place, by which Back finds them.
var searches = Map<Int, Text>()

view LogScreen(
  edit search: Text = "",
  edit search_id: Int? = none,
  edit filter: Text = "",
  edit sort: Text = "",
  edit page: Int = 1,
  edit page_size: Int = 25,
) at "/log" in Shell {
  live query = Query {
    search: if @search_id is some(id) { @searches.get(id) else "" } else { "" },
    filter: @filter,
    sort: @sort,
    page: @page,
    page_size: @page_size,
  }

  live latest = Server.log.page(@query)
  live found = calls.keep_previous(@latest)

  // The rows may still be those of a search that has been cleared.
  live is_search = @query.search != "" or (@found.value?.query.search else "") != ""
  live table = data_table.table(
    @found.value?.rows,
    row => row.title,
    columns(),
    @query,
    default_sort: "-date",
    server_total: @found.value?.total else 0,
    is_loading: @found.value?.query != @query,
    on.query: show(value),
  )

  // Only an older bookmark or history entry has `search`, which would otherwise be carried on.
  task drop_words_from_address {
    run while @search != ""

    @search = ""
  }

  fn show(next: Query) {
    id = @search_id else Random.below(1 << 50)
    @searches[id] = next.search
    @search_id = if next.search != "" { id } else { none }
    (@filter, @sort, @page, @page_size) = (next.filter, next.sort, next.page, next.page_size)
  }

  <title>"Log"</title>
  <header>
    <hgroup>
      <h1>"Log"</h1>
      <p class.screen-only={@is_search}>
        "Every bag that went out, and every delivery that came back."
      </p>
      if @is_search { <p class="print-only">"This is part of the log."</p> }
    </hgroup>
    <a class="button" href="/linen-log.csv" download="linen-log.csv">
      <Icon name={icons.download}/>"Spreadsheet"
    </a>
  </header>
  if @latest.failure is some(failure) { <p class="alert danger" role="alert">{failure.message}</p> }
  <div
    class="log"
    class.searched={@is_search}
    data-never-store=""
    on.mount={turn_off_autofill(element)}
  >
    <DataTable table={@table} label="Log" empty="No bags have been sent yet.">
      view cell(row, field) {
        match field {
          "title" => {
            <a class="row-link" class.canceled={row.status is :canceled} href="/log/{row.id}">
              {row.title}
            </a>
            if row.note != "" { <NoteStart note={row.note}/> }
          }
          "direction" => <Way direction={row.direction}/>
          "status" => <StatusBadge row={row}/>
          "date" => "{locale.date(row.date)}"
          "counter" => "{row.counter}"
          else => <Figure text={@table.cell_text(row, field)}/>
        }
      }
    </DataTable>
  </div>
}

// Otherwise the browser saves what's searched for, in its autofill and with the tab's history.
fn turn_off_autofill(table: HTMLElement) {
  box = table.query_selector("input[type=search]")?.as<HTMLInputElement>()
    else panic("the toolbar has one")
  box.autocomplete = "off"
}

// The style sheet cuts it to two lines, which blank ones mustn't use up. A printout may go to the
// laundry, so it leaves this out.
view NoteStart(note: Str) {
  <p class="note-start muted screen-only">
    {note.lines().filter(line => not line.is_blank()).join("\n")}
  </p>
}

view Way(direction: Direction) {
  <span class="row">
    <Icon name={if direction is :bag { icons.arrow_up_right } else { icons.arrow_down_left }}/>
    {way(direction)}
  </span>
}

fn way(direction: Direction) -> Text {
  if direction is :bag { "Out" } else { "Back" }
}

fn columns() -> List<Column> {
  ways = Direction.all.map(it => FilterOption { value: it.name, label: way(it) })
  statuses = Status.all.map(it => FilterOption { value: it.name, label: parts.status_title(it) })
  var all: List<Column> = [
    data_table.column("title", "Entry", sortable: false),
    data_table.column(
      "direction",
      "Direction",
      sortable: false,
      options: ways,
      cell_class: "wide-only",
    ),
    data_table.column("date", "Date"),
    data_table.column(
      "status",
      "Status",
      sortable: false,
      options: statuses,
      cell_class: "card-top",
    ),
    data_table.column("counter", "Counted by", sortable: false, cell_class: "wide-only"),
  ]
  all.append(parts.count_columns())
  all
}
