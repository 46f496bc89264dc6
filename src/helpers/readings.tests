// What someone is shown in a scene.
import calls { Seen }
import test_tabs { BrowserTab, css }
import server/scenarios { TestClient }
import ../../share/linen { Kind }
import ../figures { KindRow }
import ../shortages
import ../writing_off { Position }

// One kind's row of the overview.
pub fn figures_of(person: TestClient, kind: Kind) -> KindRow {
  copy person.send(Server.figures.overview()).kinds[Int(kind)]
}

// Counts from 0, which is the oldest bag's shortage.
pub fn shortage_at(person: TestClient, index: Int) -> Seen<Position> {
  Seen.of(person.send(Server.shortages.list())[index].position)
}

pub fn oldest_shortage(person: TestClient) -> Seen<Position> { shortage_at(person, 0) }

// The first kind that has any pieces probably lost.
pub fn first_loss(person: TestClient) -> Seen<Position> {
  Seen.of(person.send(Server.shortages.probably_lost())[0].position)
}

// These are for the first kind that has a loss, and end with today's.
pub fn gaps_shown(person: TestClient) -> List<Int> {
  person.send(Server.shortages.probably_lost())[0].estimate.gaps.map(gap => gap.pieces)
}

// Each write-off's bags, by number, with their shares. The newest write-off comes first.
pub fn shares_shown(person: TestClient) -> List<List<(Int, Int)>> {
  person.send(Server.shortages.written_off())
    .map(row => row.shares.map(it => (it.bag.number, Int(it.quantity))))
}

// ## On the page

// The figures in one row of the screen's table, counting from 1.
pub fn row_figures(tab: BrowserTab, row: Int) -> Text {
  tab.texts(css("tbody tr:nth-of-type({row}) .figure")).join(" ")
}

// Each line of the entry's table, without its date.
pub fn story_lines(tab: BrowserTab) -> List<Text> {
  names = tab.texts(css(".what"))
  List.filled_by(names.size, i => Text("{names[i]}: {row_figures(tab, i + 1)}"))
}
