// The write-offs that both sides have agreed to.
import locale
import extra/data_table
import ../../share/settling { Share }
import ../../src/shortages { AgreedRow }

pub view AgreedTable(rows: List<AgreedRow>) {
  live columns = [
    data_table.column("pieces", "Pieces", sortable: false),
    data_table.column("shares", "From", sortable: false, cell_class: "wrap"),
    data_table.column("date", "Agreed on"),
    data_table.column("for_guesthouse", "For the guesthouse"),
    data_table.column("for_laundry", "For the laundry"),
    data_table.column("remarks", "Messages", sortable: false, cell_class: "wrap"),
  ]
  live table = data_table.table(rows, row => row.id, @columns)

  <data_table.Table table={@table} label="Written off" empty="Nothing has been written off.">
    view cell(row, field) {
      match field {
        "pieces" => <strong class="kind {row.kind.name}">{row.pieces}</strong>
        "shares" => <Shares shares={row.shares}/>
        "date" => "{locale.date(row.date)}"
        "for_laundry" => {
          "{row.for_laundry}"
          if row.laundry_email is some(email) { " " <small class="muted">{email}</small> }
        }
        else => "{@table.cell_text(row, field)}"
      }
    }
  </data_table.Table>
  if @table.page_count > 1 { <data_table.Footer table={@table}/> }
}

// A lone bag's share is the whole write-off, which its row already gives.
view Shares(shares: List<Share>) {
  <span>
    for i, share in shares key share.bag.id {
      if i > 0 { ", " }
      <span class="share">
        if shares.size > 1 { "{share.quantity} from " }
        <a href="/log/{share.bag.id}">"Bag {share.bag.number}"</a>
      </span>
    }
  </span>
}
