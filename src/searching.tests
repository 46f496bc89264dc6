// A search of the log may be for a guest's name, which is as private as the note that has it.
import test_tabs { BrowserTab, TabStorageArea, css, open_tab }
import server/scenarios { becomes_true, wait }
import ./people
import ./helpers/cast { head, housekeeper, id_of, laundry, play, sign_in_by_form }
import ./helpers/steps { send, tally, write_note }

with scenarios, test_tabs

const search_box = css("input[type=search]")

// Ann signs in, and opens the log. Only Bag 1 has a note.
fn anns_log() -> BrowserTab {
  (ann, _) = (housekeeper("Ann"), laundry())
  write_note(ann, send(ann, tally(2, sheets: 4)), "Mrs Okafor, wine stain")
  _ = send(ann, tally(1, sheets: 4))
  tab = open_tab("/")
  sign_in_by_form(tab, "ann", "a-password")
  tab.click("Log")
  tab
}

fn search(tab: BrowserTab, words: Str) {
  tab.type(search_box, words)
  wait(2s)
}

// Typing it would send a query for each key.
fn paste_too_much(tab: BrowserTab) {
  tab.paste(search_box, "Okafor ".repeat(300))
  wait(2s)
}

fn titles(tab: BrowserTab) -> List<Text> { tab.texts(css(".row-link")) }

// This has the address and the title too, as a browser's printout does.
fn printout(tab: BrowserTab) -> Text {
  tab.set_printing(true)
  printed: Text = "{tab.title()} {tab.screen()}"
  tab.set_printing(false)
  printed
}

fn sign_out(tab: BrowserTab) {
  tab.click("Account menu")
  tab.click("Sign out")
}

test "a search outlasts opening a count, but isn't printed or left for the laundry" {
  set_time_limit(2m)
  play(() => {
    tab = anns_log()
    expect not printout(tab).contains("part of the log")
    search(tab, "Okafor")
    expect titles(tab) == ["Bag 1"] and not tab.address().contains("Okafor")
    printed = printout(tab)
    expect printed.contains("Bag 1") and printed.contains("part of the log")
    expect not printed.contains("Okafor") and not printed.contains("Every bag")

    tab.click("Bag 1")
    tab.back()
    expect tab.value(search_box) == "Okafor" and titles(tab) == ["Bag 1"]

    // Signing out replaces the screen that it's on, so this leaves the search in the history.
    tab.click("Bag 1")
    sign_out(tab)
    sign_in_by_form(tab, "lena", "a-password")
    tab.back()
    expect titles(tab) == ["Bag 2", "Bag 1"] and not tab.screen().contains("Okafor")
    tab.back()
    expect tab.address() == "/" and not tab.screen().contains("Okafor")
  })
}

// What Ann does next.
type Sequel =
  | nothing
  | opening
  | sorting
  | finding_none
  | overfilling
  | reloading
  | leaving
  | losing_the_network

fn Sequel.play(self, tab: BrowserTab) {
  match self {
    :nothing => {}
    :opening => tab.click("Bag 1")
    :sorting => tab.click("Date")
    :finding_none => search(tab, "Okafor zipper")
    :overfilling => paste_too_much(tab)
    :reloading => tab.reload()
    :leaving => tab.click("Statement")
    :losing_the_network => {
      tab.set_network(:offline)
      search(tab, "Okafor wine")
      wait(1m)
      tab.set_network(:ok)
    }
  }
}

// All that's printed or stored, or that anyone sees in the address.
fn traces(tab: BrowserTab) -> Text {
  var found = printout(tab)
  for area in TabStorageArea.all {
    for key in tab.stored_keys(area) { found.add(" {key} {tab.stored(area, key) else ""}") }
  }

  found
}

test "whatever follows a search, its words aren't printed, stored or shown to the next account" {
  set_time_limit(10m)
  (sequel, signs_out) = (each(Sequel.all), each(true, false))
  play(() => {
    tab = anns_log()
    search(tab, "Okafor")
    sequel.play(tab)
    expect not traces(tab).contains("Okafor")
    if signs_out {
      sign_out(tab)
    } else {
      hana = head()
      _ = hana.send(Server.people.set_disabled(id_of(hana, "ann"), true))
      expect becomes_true(2m, () => tab.is_visible("Your session has ended."))
      expect not traces(tab).contains("Okafor")
    }

    sign_in_by_form(tab, "lena", "a-password")
    expect not "{tab.screen()} {traces(tab)}".contains("Okafor")
    for _ in 0..if sequel is :opening | :leaving { 2 } else { 1 } {
      tab.back()
      expect not "{tab.screen()} {traces(tab)}".contains("Okafor")
    }

    expect tab.address() == "/"
  })
}

test "Back finds each search again, and a link to the log begins with none" {
  set_time_limit(2m)
  play(() => {
    tab = anns_log()
    expect tab.attribute(search_box, "autocomplete") == "off"
    search(tab, "Okafor")
    tab.click("Bag 1")
    tab.click("Log")
    expect tab.value(search_box) == "" and titles(tab) == ["Bag 2", "Bag 1"]
    search(tab, "bag 2")
    for _ in 0..2 { tab.back() }
    expect tab.value(search_box) == "Okafor" and titles(tab) == ["Bag 1"]
    for _ in 0..2 { tab.forward() }
    expect tab.value(search_box) == "bag 2" and titles(tab) == ["Bag 2"]
    tab.click("Reset")
    expect tab.address() == "/log" and titles(tab) == ["Bag 2", "Bag 1"]
  })
}

test "a search that's too long says so, and can be shortened" {
  play(() => {
    tab = anns_log()
    paste_too_much(tab)
    expect tab.is_visible("That search is too long.")
    search(tab, "wine")
    expect titles(tab) == ["Bag 1"] and tab.count(css(".alert")) == 0
  })
}

test "an older address loses its words, and keeps its order and page" {
  play(() => {
    tab = anns_log()
    tab.visit("/log?search=Okafor&sort=date&page=2&page_size=1")
    wait(1s)
    expect not tab.screen().contains("Okafor") and titles(tab) == ["Bag 2"]
    expect tab.address() == "/log?sort=date&page=2&page_size=1"
  })
}
