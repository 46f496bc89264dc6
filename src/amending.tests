import test_tabs { BrowserTab, css }
import server/scenarios { wait }
import ./story
import ./helpers/cast { head, housekeeper, laundry, play, sign_in_by_form }
import ./helpers/readings { figures_of, story_lines }
import ./helpers/steps { cancel, miscounted, receive, recount, send, tally }

test "a correction changes the credits, and the laundry sees what it was"
    with scenarios, test_tabs {
  play(() => {
    ann = housekeeper("Ann")
    _ = send(ann, tally(5, sheets: 10))
    tab = ann.open_tab("/log/{receive(ann, tally(1, sheets: 80))}")
    tab.click("Correct")
    tab.type("Sheets", "8")
    tab.type("Reason", "Typed an extra 0")
    tab.click("Save the correction")
    expect story_lines(tab) == ["Delivered: 8 0 0", "Credited to Bag 1: 8 0 0", "Extra: 0 0 0"]

    theirs = laundry().open_tab("/log/2")
    expect theirs.texts(css(".amendments p"))
      == ["Corrected: Typed an extra 0", "Before this, it was 80 sheets on Feb 28, 2027."]
    expect not theirs.is_visible("Correct") and not theirs.is_visible("Cancel count")
  })
}

test "a tapped correction outlasts a reload, until it's left" with scenarios, test_tabs {
  play(() => {
    hana = head()
    tab = hana.open_tab("/log/{send(hana, tally(5, sheets: 10))}")
    tab.click("Correct")
    tab.click("One more sheet")
    tab.reload()
    tab.click("Correct")
    expect tab.value("Sheets") == "11"
    tab.click("Leave it")
    tab.click("Correct")
    expect tab.value("Sheets") == "10"
  })
}

const reason = "Two were still in room 4"

// What's in the open correction's fields.
fn entered(tab: BrowserTab) -> List<Text> {
  ["Sheets", "Sent on", "Reason"].map(label => tab.value(label))
}

test "an unfinished correction keeps its reason, for that bag and that account"
    with scenarios, test_tabs {
  set_time_limit(2m)
  play(() => {
    ann = housekeeper("Ann")
    for _ in 0..2 { _ = send(ann, tally(5, sheets: 10)) }
    tab = ann.open_tab("/log/1")
    tab.click("Correct")
    tab.type("Sheets", "8")
    tab.type("Reason", reason)
    tab.press("escape")
    tab.click("Correct")
    expect entered(tab) == ["8", "2027-02-24", reason]
    tab.reload()
    tab.click("Correct")
    expect entered(tab) == ["8", "2027-02-24", reason]
      and not tab.screen().contains("may not have been saved")

    tab.visit("/log/2")
    tab.click("Correct")
    expect entered(tab) == ["10", "2027-02-24", ""]
    for (name, expected) in [("hana", ""), ("ann", reason)] {
      tab.press("escape")
      tab.click("Account menu")
      tab.click("Sign out")
      sign_in_by_form(tab, name, "a-password")
      tab.visit("/log/1")
      tab.click("Correct")
      expect tab.value("Reason") == expected
    }

    tab.click("Save the correction")
    expect tab.texts(css(".amendments p"))[0] == "Corrected: {reason}"
    tab.click("Correct")
    expect entered(tab) == ["8", "2027-02-24", ""]
  })
}

// This finds the fields by itself, so that it covers any that's added.
test "each field of a correction is kept by itself, and goes when that's left or discarded"
    with scenarios, test_tabs {
  set_time_limit(5m)
  (reloads, ending) = (each(true, false), each("Leave it", "Discard"))
  play(() => {
    hana = head()
    tab = hana.open_tab("/log/{send(hana, tally(5, sheets: 10))}")
    tab.click("Correct")
    var labels = tab.screen().split('<').list()[1..].map(field => Text(field.cut(':').0))
    labels.retain(label => label != "House note")  // which is behind the dialog
    expect labels.size == tab.count(css("dialog :is(input, textarea, select)"))
    saved = labels.map(label => tab.value(label))
    for i, label in labels {
      var typed = copy saved
      typed[i] = if tab.attribute(label, "type") == "date" { "2027-02-20" } else { "7" }
      tab.type(label, typed[i])
      if reloads { tab.reload() } else { tab.press("escape") }
      tab.click("Correct")
      expect labels.map(it => tab.value(it)) == typed

      tab.click(ending)
      if reloads { tab.reload() } else { tab.press("escape") }
      tab.click("Correct")
      expect labels.map(it => tab.value(it)) == saved
    }
  })
}

test "a canceled delivery settles nothing until it's restored" with scenarios, test_tabs {
  play(() => {
    ann = housekeeper("Ann")
    _ = send(ann, tally(5, sheets: 10))
    tab = ann.open_tab("/log/{receive(ann, tally(0, sheets: 6))}")
    tab.click("Cancel count")
    tab.type("Reason", "Logged twice")
    tab.click("Cancel Delivery 1")
    expect tab.texts(css("h1 .badge")) == ["Canceled"]
    expect figures_of(ann, :sheets).owed == 10
    expect recount(ann, 2, tally(0, sheets: 5)) fails e and e.message.contains("Restore it first")

    tab.click("Restore count")
    tab.type("Reason", "It did come")
    tab.click("Restore Delivery 1")
    expect figures_of(ann, :sheets).owed == 4
  })
}

test "only its counter or the head housekeeper can amend a count" with scenarios {
  play(() => {
    bag = send(housekeeper("Ann"), tally(5, sheets: 10))
    for other in [housekeeper("Bo"), laundry()] {
      expect not other.send(Server.story.of_entry(bag)).may_amend
      expect recount(other, bag, tally(5, sheets: 9)) fails e and e.kind is :forbidden
      expect cancel(other, bag) fails e and e.kind is :forbidden
    }

    recount(head(), bag, tally(5, sheets: 9))
    cancel(head(), bag)
  })
}

test "a screen that's out of date can't undo someone else's correction" with scenarios {
  play(() => {
    ann = housekeeper("Ann")
    bag = send(ann, tally(5, sheets: 10))
    recount(head(), bag, tally(5, sheets: 12))
    stale = miscounted(tally(5, sheets: 10), tally(5, sheets: 11))
    expect ann.send(Server.amending.correct(bag, stale)) fails e and e.code == "changed_elsewhere"
    canceling =
      Server.amending.set_canceled(Seen.of(Revision { id: bag, number: 0 }), true, "Wrong")
    expect ann.send(canceling) fails e and e.code == "changed_elsewhere"
  })
}

test "a correction can keep an old date, but can't be empty or in the future" with scenarios {
  play(() => {
    ann = housekeeper("Ann")
    bag = send(ann, tally(90, sheets: 10))
    wait(24h)
    recount(ann, bag, tally(90, sheets: 9))
    expect recount(ann, bag, tally(90, sheets: 9)) fails e and e.message.contains("Change a number")
    expect recount(ann, bag, tally(90)) fails e and e.message.contains("Cancel the count instead")
    expect recount(ann, bag, tally(-2, sheets: 9)) fails e and e.message.contains("hasn't come yet")
  })
}

test "a correction needs a reason, and a refusal is shown at its field" with scenarios, test_tabs {
  play(() => {
    ann = housekeeper("Ann")
    bag = send(ann, tally(5, sheets: 10))
    unexplained = Edit.of(Correction(tally(5, sheets: 10)), Correction(tally(5, sheets: 8)))
    expect ann.send(Server.amending.correct(bag, unexplained)) fails e and e.field == "reason"

    tab = ann.open_tab("/log/{bag}")
    tab.click("Correct")
    tab.type("Sent on", "2027-03-02")
    for (typed, field) in [(" ", "Reason"), ("x".repeat(201)[..], "Reason"), (reason, "Sent on")] {
      tab.type("Reason", typed)
      tab.click("Save the correction")
      wait(1s)
      expect tab.count(css(".field-error")) == 1 and tab.attribute(field, "aria-invalid") == "true"
    }
  })
}
