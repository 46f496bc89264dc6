// What becomes of a head housekeeper's invitations when they're disabled or given another role.
import calls { Edit }
import server/scenarios { TestClient, anonymous, checkpoint, kill, start }
import ../share/roles { Role }
import ./account { address_of, mailed_code, signed_in }
import ./main { play }
import ./people { head, id_of, invited }
import ./reset

with scenarios

// Returns the code in their link.
fn invite(sender: TestClient, mailbox: Str, role: Role = :housekeeper) -> Text {
  since = checkpoint()
  sender.send(Server.people.invite(mailbox, address_of(mailbox), role))
  mailed_code(mailbox, since)
}

// Tries a link, and returns whether it worked.
fn accepts(code: Str) -> Bool {
  anonymous().send(Server.reset.set_password(code, "a-password")) catch e {
    expect e.code == "bad-link"
    return false
  }

  true
}

fn mailboxes(staff: TestClient) -> List<Text> {
  staff.send(Server.people.list()).map(person => Text(person.email.cut('@').0))
}

test "a disabled head housekeeper's invitations are withdrawn for good" {
  play(() => {
    (hana, (dee, dee_id)) = (head(), invited("Dee", :head))
    (doras, bos) = (invite(dee, "dora", :head), invite(dee, "bo"))
    expect accepts(invite(dee, "cy"))
    eves = invite(hana, "eve")
    kill()
    start([])
    _ = hana.send(Server.people.set_disabled(dee_id, true))
    expect not accepts(doras) and not accepts(bos)
    expect mailboxes(hana) == ["hana", "dee", "cy", "eve"]

    _ = hana.send(Server.people.set_disabled(dee_id, false))
    expect not accepts(doras) and not accepts(bos)
    expect signed_in("cy").send(Server.account.me()).name == "cy" and accepts(eves)
    newer = invite(hana, "bo")
    expect not accepts(bos) and accepts(newer)
  })
}

test "an invitation belongs to whoever last sent it" {
  play(() => {
    (hana, (dee, dee_id)) = (head(), invited("Dee", :head))
    (doras, _) = (invite(dee, "dora"), invite(dee, "bo"))
    bos = invite(hana, "bo")
    _ = hana.send(Server.people.set_role(dee_id, :housekeeper))
    expect not accepts(doras) and accepts(bos)
  })
}

test "invitations stand if their sender is only renamed, or a housekeeper is disabled" {
  play(() => {
    (hana, (dee, dee_id), (_, ann_id)) =
      (head(), invited("Dee", :head), invited("Ann", :housekeeper))
    codes = [invite(dee, "dora"), invite(dee, "bo")]
    _ = hana.send(Server.people.rename(dee_id, Edit.of("Dee", "Deirdre")))
    _ = hana.send(Server.people.set_role(dee_id, :head))
    _ = hana.send(Server.people.set_disabled(ann_id, true))
    for code in codes { expect accepts(code) }
  })
}

// ## Drawn histories

const everyone: [Str] = ["hana", "dee", "al", "bo"]

type Pick = Int where 0 <= it <= 3
type Deed = invite(Role) | accept | give(Role) | disable | enable

// One of the head housekeepers who can sign in does this to one of `everyone`.
data Step { by: Pick, whom: Pick, deed: Deed }

// `sender` is none once they've accepted, and `code` is that of their one link that should work.
data Account { role: Role, is_disabled: Bool = false, sender: Text? = none, code: Text? = none }

type History { accounts: Map<Text, Account>, clients: Map<Text, TestClient>, codes: List<Text> }

fn History.play(edit self, step: Step) {
  heads = @accounts.keys().filter(name => {
    @accounts.get(name) is some(it)
      and it.role is :head
      and not it.is_disabled
      and it.sender is none
  })

  (doer, whom) = (copy heads[step.by % heads.size], everyone[step.whom])
  if doer == whom { return }
  staff = copy (@clients.get(doer) else panic("they've signed in"))
  if step.deed is :invite(role) {
    if @accounts.get(whom) is some(it) and (it.sender is none or it.is_disabled) { return }
    code = invite(staff, whom, role)
    @accounts[whom] = Account { role, sender: doer, code }
    @codes.push(code)
    return
  }

  var now = copy (@accounts.get(whom) else return)
  id = id_of(staff, whom)
  match step.deed {
    :invite(_) => {}
    :accept => {
      expect accepts(now.code else return)
      (now.sender, now.code) = (none, none)
      @clients[whom] = signed_in(whom)
    }
    :give(role) => {
      _ = staff.send(Server.people.set_role(id, role))
      now.role = role
    }
    :disable => {
      _ = staff.send(Server.people.set_disabled(id, true))
      (now.is_disabled, now.code) = (true, none)
    }
    :enable => {
      _ = staff.send(Server.people.set_disabled(id, false))
      now.is_disabled = false
      if now.sender is none { @clients[whom] = signed_in(whom) }
    }
  }

  if now.is_disabled or now.role != :head { @accounts.retain((_, it) => it.sender != whom) }
  @accounts[whom] = now
  expect mailboxes(staff).sorted() == @accounts.keys().sorted()
}

test "a link only works while whoever sent it has been a head housekeeper ever since" (
  steps: [Step; 10],
) {
  set_time_limit(5m)
  play(() => {
    var history = History { accounts: Map(), clients: Map(), codes: [] }
    for (name, client) in [("hana", head()), ("dee", invited("Dee", :head).0)] {
      history.accounts[name] = Account { role: :head }
      history.clients[name] = copy client
    }

    // Each begins with an invitation to lose.
    history.play(Step { by: 1, whom: 2, deed: :invite(:head) })
    history.play(Step { by: 0, whom: 3, deed: :invite(:housekeeper) })
    for step in steps { history.play(step) }
    for code in history.codes {
      expect accepts(code) == history.accounts.any((_, it) => it.code == code)
    }
  })
}
