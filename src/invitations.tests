// What becomes of an invitation that's withdrawn, or whose sender is disabled or demoted.
import calls { Edit }
import test_tabs { css }
import server/rules
import server/saved_state
import server/scenarios { TestClient, anonymous, checkpoint, kill, set_peer, start, wait }
import ../share/roles { Role }
import ./account
import ./main
import ./state { database }
import ./people
import ./reset
import ./helpers/cast {
  address_of, head, id_of, invited, mailed_code, play, signed_in, usual_settings,
}
import ./helpers/racing { Lag, race }

with scenarios

// Returns the code in their link.
fn invite(sender: TestClient, mailbox: Str, role: Role = :housekeeper) -> Text {
  since = checkpoint()
  sender.send(Server.people.invite(mailbox, address_of(mailbox), role))
  mailed_code(mailbox, since)
}

// Tries a link, and returns whether it worked.
fn accepts(code: Str) -> Bool {
  anonymous().send(Server.reset.set_password(code, "a-password")) catch e {
    expect e.code == "bad-link"
    return false
  }

  true
}

fn mailboxes(staff: TestClient) -> List<Text> {
  staff.send(Server.people.list()).map(person => Text(person.email.cut('@').0))
}

test "a disabled head housekeeper's invitations are withdrawn for good" {
  play(() => {
    (hana, (dee, dee_id)) = (head(), invited("Dee", :head))
    (doras, bos) = (invite(dee, "dora", :head), invite(dee, "bo"))
    expect accepts(invite(dee, "cy"))
    eves = invite(hana, "eve")
    kill()
    start([])
    expect hana.send(Server.people.set_disabled(dee_id, true))
      == ["dora@example.com", "bo@example.com"]
    expect not accepts(doras) and not accepts(bos)
    expect mailboxes(hana) == ["hana", "dee", "cy", "eve"]

    _ = hana.send(Server.people.set_disabled(dee_id, false))
    expect not accepts(doras) and not accepts(bos)
    expect signed_in("cy").send(Server.account.me()).name == "cy" and accepts(eves)
    newer = invite(hana, "bo")
    expect not accepts(bos) and accepts(newer)
  })
}

test "a withdrawn invitation's link stays dead, even if they're invited again" with test_tabs {
  play(() => {
    hana = head()
    (first, tab) = (invite(hana, "bo"), hana.open_tab("/people"))
    tab.click("Change bo@example.com")
    tab.click("Withdraw invitation")
    expect not tab.has_text(css("tbody"), "bo@example.com") and mailboxes(hana) == ["hana"]
    expect not accepts(first)
    second = invite(hana, "bo")
    expect not accepts(first) and accepts(second)
  })
}

test "an invitation belongs to whoever last sent it" {
  play(() => {
    (hana, (dee, dee_id)) = (head(), invited("Dee", :head))
    (doras, _) = (invite(dee, "dora"), invite(dee, "bo"))
    bos = invite(hana, "bo")
    expect hana.send(Server.people.set_role(dee_id, :housekeeper)) == ["dora@example.com"]
    expect not accepts(doras) and accepts(bos)
  })
}

test "invitations stand if their sender is only renamed, or a housekeeper is disabled" {
  play(() => {
    (hana, (dee, dee_id), (_, ann_id)) =
      (head(), invited("Dee", :head), invited("Ann", :housekeeper))
    codes = [invite(dee, "dora"), invite(dee, "bo")]
    _ = hana.send(Server.people.rename(dee_id, Edit.of("Dee", "Deirdre")))
    _ = hana.send(Server.people.set_role(dee_id, :head))
    _ = hana.send(Server.people.set_disabled(ann_id, true))
    for code in codes { expect accepts(code) }
  })
}

test "whoever disables or demotes them is told which invitations went" with test_tabs {
  play(() => {
    (tab, (dee, _)) = (head().open_tab("/people"), invited("Dee", :head))
    _ = (invite(dee, "dora", :head), invite(dee, "bo"))
    tab.click("Change dee@example.com")
    for button in each<List<Str>>(["Disable"], ["Make laundry contact", "Change role"]) {
      tab.click(button)
    }

    wait(1m)
    expect tab.is_visible("Withdrew 2 invitations: dora@example.com, bo@example.com")
    expect tab.count(css("tbody tr")) == 2
  })
}

// Leaves the data as it was before senders were saved.
fn forget_senders() {
  with saved_state.Store = database.open(state.store_options) {
    database.change(rules.no_caller(), (db, _) => {
      for id in db.inviters.all().keys() { db.inviters.remove(id) }
    })
  }
}

fn forgetful_main() -> u8 {
  if Env.get("FORGET") == "senders" {
    forget_senders() catch e { panic("{e}") }
  }

  main.main()
}

test "an invitation with no known sender goes with any head housekeeper, and nobody else" {
  scenarios.run(forgetful_main, settings: usual_settings(), () => {
    (hana, (_, dee_id), (_, ann_id)) = (head(), invited("Dee", :head), invited("Ann", :housekeeper))
    (doras, _) = (invite(hana, "dora", :head), invite(hana, "bo"))
    start(["FORGET=senders"])
    bos = invite(hana, "bo")
    for change in [
      Server.people.set_role(ann_id, :laundry),
      Server.people.set_disabled(ann_id, true),
      Server.people.set_disabled(dee_id, false),
    ] {
      expect hana.send(change).is_empty()
    }

    // Dora has the role too, though she hasn't accepted.
    id = each(dee_id, id_of(hana, "dora"))
    leaving = each(Server.people.set_disabled(id, true), Server.people.set_role(id, :laundry))
    expect hana.send(leaving) == ["dora@example.com"]
    expect not accepts(doras) and accepts(bos)
    expect mailboxes(hana) == ["hana", "dee", "ann", "bo"]
  })
}

test "an invitation that's still waiting for the mail relay is never sent" {
  play(() => {
    (hana, (dee, dee_id)) = (head(), invited("Dee", :head))
    set_peer("smtp", :down)
    for (sender, name) in [(dee, "dora"), (hana, "eve")] {
      sender.send(Server.people.invite(name, address_of(name), :head))
    }

    _ = hana.send(Server.people.set_disabled(dee_id, true))
    since = checkpoint()
    set_peer("smtp", :ok)
    wait(5m)
    expect accepts(mailed_code("eve", since)) and since.outgoing_calls("MAIL").size == 1
  })
}

test "an invitation that's sent or accepted as its sender is disabled is never left open" (
  lags: [Lag; 3],
) {
  set_time_limit(5m)
  play(() => {
    (hana, (dee, dee_id)) = (head(), invited("Dee", :head))
    [is_disabled, _, has_joined] = race(
      [
        hana.new_call(Server.people.set_disabled(dee_id, true)),
        dee.new_call(Server.people.invite("Bo", "bo@example.com", :head)),
        anonymous().new_call(Server.reset.set_password(invite(dee, "dora", :head), "a-password")),
      ],
      lags,
    ) else panic("each call has an answer")

    expect is_disabled and not hana.send(Server.people.list()).any(person => person.is_invited)
    expect mailboxes(hana).has("dora") == has_joined
  })
}

// ## Drawn histories

const everyone: [Str] = ["hana", "dee", "al", "bo"]

type Pick = Int where 0 <= it <= 3
type Deed = invite(Role) | accept | give(Role) | disable | enable

// One of the head housekeepers who can sign in does this to one of `everyone`.
data Step { by: Pick, whom: Pick, deed: Deed }

// `sender` is none once they've accepted, and `code` is that of their one link that should work.
data Account { role: Role, is_disabled: Bool = false, sender: Text? = none, code: Text? = none }

type History { accounts: Map<Text, Account>, clients: Map<Text, TestClient>, codes: List<Text> }

fn History.play(edit self, step: Step) {
  heads = @accounts.keys().filter(name => {
    @accounts.get(name) is some(it)
      and it.role is :head
      and not it.is_disabled
      and it.sender is none
  })

  (doer, whom) = (copy heads[step.by % heads.size], everyone[step.whom])
  if doer == whom { return }
  staff = copy (@clients.get(doer) else panic("they've signed in"))
  if step.deed is :invite(role) {
    if @accounts.get(whom) is some(it) and (it.sender is none or it.is_disabled) { return }
    code = invite(staff, whom, role)
    @accounts[whom] = Account { role, sender: doer, code }
    @codes.push(code)
    return
  }

  var now = copy (@accounts.get(whom) else return)
  id = id_of(staff, whom)
  match step.deed {
    :invite(_) => {}
    :accept => {
      expect accepts(now.code else return)
      (now.sender, now.code) = (none, none)
      @clients[whom] = signed_in(whom)
    }
    :give(role) => {
      _ = staff.send(Server.people.set_role(id, role))
      now.role = role
    }
    :disable => {
      _ = staff.send(Server.people.set_disabled(id, true))
      (now.is_disabled, now.code) = (true, none)
    }
    :enable => {
      _ = staff.send(Server.people.set_disabled(id, false))
      now.is_disabled = false
      if now.sender is none { @clients[whom] = signed_in(whom) }
    }
  }

  if now.is_disabled or now.role != :head { @accounts.retain((_, it) => it.sender != whom) }
  @accounts[whom] = now
  expect mailboxes(staff).sorted() == @accounts.keys().sorted()
}

test "a link only works while whoever sent it has been a head housekeeper ever since" (
  steps: [Step; 10],
) {
  set_time_limit(5m)
  play(() => {
    var history = History { accounts: Map(), clients: Map(), codes: [] }
    for (name, client) in [("hana", head()), ("dee", invited("Dee", :head).0)] {
      history.accounts[name] = Account { role: :head }
      history.clients[name] = copy client
    }

    // Each begins with an invitation to lose.
    history.play(Step { by: 1, whom: 2, deed: :invite(:head) })
    history.play(Step { by: 0, whom: 3, deed: :invite(:housekeeper) })
    for step in steps { history.play(step) }
    for code in history.codes {
      expect accepts(code) == history.accounts.any((_, it) => it.code == code)
    }
  })
}
