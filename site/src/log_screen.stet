// Every bag and delivery. The server does the paging, since the log grows for years.
import icons { Icon }
import extra/data_table { Query }
import ./log_table { LogTable }
import ./private_search { SearchGuard, Subtitle, WithoutOldWords, private_search }

view LogScreen(
  edit search_id: Int? = none,
  edit filter: Text = "",
  edit sort: Text = "",
  edit page: Int = 1,
  edit page_size: Int = 25,
) at "/log" in WithoutOldWords {
  live search = private_search(@search_id, Query {
    filter: @filter,
    sort: @sort,
    page: @page,
    page_size: @page_size,
  })

  fn show(next: Query) {
    @search_id = @search.remember(next.search)
    (@filter, @sort, @page, @page_size) = (next.filter, next.sort, next.page, next.page_size)
  }

  <title>"Log"</title>
  <header>
    <hgroup>
      <h1>"Log"</h1>
      <Subtitle search={@search}>
        "Every bag that went out, and every delivery that came back."
      </Subtitle>
    </hgroup>
    <a class="button" href="/linen-log.csv" download="linen-log.csv">
      <Icon name={icons.download}/>"Spreadsheet"
    </a>
  </header>
  if @search.failure is some(failure) { <p class="alert danger" role="alert">{failure.message}</p> }
  <SearchGuard search={@search}>
    <LogTable query={@search.query} found={@search.found} on.query={show(value)}/>
  </SearchGuard>
}
