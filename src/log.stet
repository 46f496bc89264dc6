// The list of every bag and delivery.
import calls
import fields
import text_search
import time
import extra/data_table { Query, ServerPage }
import server/backend { Now, Request, User }
import server/members { Members }
import ../share/linen { Counts, Direction }
import ../share/terms { Standing }
import ./account
import ./books { Books }
import ./entry { Entry }
import ./notes
import ./state { database, State }

// The first four are for bags, and the next two for deliveries.
pub type Status = washing | late | missing | settled | credited | extra | canceled

// `remainder` is what a bag is still owed, or what a delivery brought beyond what was owed.
pub data LogRow {
  id: Int,
  title: Text,
  direction: Direction,
  date: time.Date,
  counts: Counts,
  counter: Text,
  status: Status,
  remainder: Counts,
  note: Text = "",  // Only `page` fills this in, since it depends on who is looking.
}

pub LogRow is fields.Fields

pub fn LogRow.new(db: State, current: Books, today: time.Date, id: Int, entry: Entry) -> LogRow {
  remainder = if entry.direction is :bag {
    current.owed.counts_for(id)
  } else {
    current.excess.counts_for(id)
  }

  standing = db.agreement.terms.standing(books.age(entry.label(id), today))
  status = status_of(entry.direction, has_remainder: remainder.total() > 0, standing)
  LogRow {
    id,
    title: entry.title(),
    direction: entry.direction,
    date: entry.tally.date,
    counts: entry.tally.counts,
    counter: account.name_of(db, entry.counted.user_id),
    status: if entry.is_canceled() { :canceled } else { status },
    remainder,
  }
}

table status_of(direction: Direction, has_remainder: Bool, standing: Standing) -> Status {
  :delivery | false | _        => :credited
  :delivery | true  | _        => :extra
  :bag      | false | _        => :settled
  :bag      | true  | :washing => :washing
  :bag      | true  | :late    => :late
  :bag      | true  | :missing => :missing
}

// Returns the whole log, oldest first.
pub fn all_rows(db: State, now: Moment) -> List<LogRow> {
  (current, today) = (Books(db), books.today(db, now))
  var rows = db.entries.all().map(row => LogRow(db, current, today, row.key(), row.value()))
  rows.sort_by(row => (row.date, row.id))
  rows
}

// A canceled count is still in the log.
export query is_empty(_user: User, db: State) -> Bool { db.entries.size() == 0 }

// A very long search or filter takes seconds. Checking every box takes under 150 bytes.
const max_query_bytes = 2_000

export query page(user: User, request: Request, now: Now, query: Query) -> ServerPage<LogRow> {
  if query.search.size + query.filter.size + query.sort.size > max_query_bytes {
    fail calls.invalid("That search is too long.")
  }

  accounts = database.members()
  database.read(request, db => page_for(user, db, accounts, now, query))
}

fn page_for(
  user: User,
  db: State,
  accounts: Members,
  now: Moment,
  query: Query,
) -> ServerPage<LogRow> {
  claim every row in result.rows { row.note == notes.in_log(user, db, accounts, row.id) }

  (directions, statuses) = (query.filter_values("direction"), query.filter_values("status"))
  var rows = all_rows(db, now)
  rows.retain(row => directions.is_empty() or directions.has(row.direction.name))
  rows.retain(row => statuses.is_empty() or statuses.has(row.status.name))
  keep_found(edit rows, user, db, accounts, query.search_words())
  if query.order("-date").is_descending { rows.reverse() }
  var shown = query.page_of(rows)
  for edit row in shown.rows { row.note = notes.in_log(user, db, accounts, row.id) }
  shown
}

fn keep_found(edit rows: List<LogRow>, user: User, db: State, accounts: Members, words: [Text]) {
  claim every row in old rows {
    rows.has(row) == every word in words {
      text_search.contains("{row.title} {row.counter}", word)
        or text_search.fold(notes.in_log(user, db, accounts, row.id)).contains(word)
    }
  }

  // No note ever hides a count.
  claim every row in old rows {
    if words.all(word => text_search.contains("{row.title} {row.counter}", word)) { rows.has(row) }
  }

  if words.is_empty() { return }
  rows.retain(row => has_words(row, notes.in_log(user, db, accounts, row.id), words))
}

// The words are already folded. A note can be long, so it's folded once, and not for each word.
fn has_words(row: LogRow, note: Str, words: [Text]) -> Bool {
  (heading, folded_note) = ("{row.title} {row.counter}", text_search.fold(note))
  words.all(word => folded_note.contains(word) or text_search.contains(heading, word))
}
