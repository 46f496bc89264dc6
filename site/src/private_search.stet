// Searches the log. A search may be for a guest's name, so this file and its style sheet keep the
// words out of the address, off the printout, and from whoever uses the browser next.
// src/searching.tests looks for them in each of those places.
import browser
import calls
import extra/data_table { Query }
import ../../src/log
import ./layout { Shell }

// The words are only kept here, so they go at a reload or a sign-out.
var words_by_id = Map<Int, Text>()

// Fetches a page of the log. `others` has the filters, order and page. `id` stands for the words in
// the address, so that Back finds them again.
pub helper private_search(id: Int?, others: Query) {
  pub live query = Query {
    ..others,
    search: if id is some(key) { @words_by_id.get(key) else "" } else { "" },
  }

  live latest = Server.log.page(@query)
  live previous = calls.keep_previous(@latest)
  pub live found = @previous.value
  pub live failure = @latest.failure

  // The rows may still be those of a search that has been cleared.
  pub live is_showing = @query.search != "" or (@found?.query.search else "") != ""

  // Returns the id to put in the address.
  pub fn remember(words: Str) -> Int? {
    // It's random, so that an id from before a reload doesn't find a newer search.
    kept_as = id else Random.below(1 << 50)
    @words_by_id[kept_as] = words
    if words != "" { kept_as } else { none }
  }
}

// Goes around the table that has the search box.
pub view SearchGuard(search: private_search, children: view()) {
  <div
    class="guard"
    class.searched={search.is_showing}
    data-never-store=""
    on.mount={turn_off_autofill(element)}
  >
    children()
  </div>
}

// Otherwise the browser saves what's searched for, in its autofill and with the tab's history.
fn turn_off_autofill(guard: HTMLElement) {
  box = guard.query_selector("input[type=search]")?.as<HTMLInputElement>()
    else panic("the table's toolbar has one")
  box.autocomplete = "off"
}

// Describes the whole log. A printout of a search says only that it's a part.
pub view Subtitle(search: private_search, children: view()) {
  <p class.screen-only={search.is_showing}>children()</p>
  if search.is_showing { <p class="print-only">"This is part of the log."</p> }
}

// A bookmark from an earlier release has the words themselves, as /log?search=…. The router keeps
// whatever no view names, so this layout names that part of the address in order to remove it.
pub view WithoutOldWords(edit search: Text = "", children: view()) at "/log" in Shell {
  task drop_words {
    run while @search != ""

    @search = ""
  }

  children()
}
