// What becomes of a head housekeeper's invitations when they're disabled or given another role.
import calls { Edit }
import server/scenarios { TestClient, anonymous, checkpoint, kill, start }
import ../share/roles { Role }
import ./account { address_of, mailed_code, signed_in }
import ./main { play }
import ./people { head, invited }
import ./reset

with scenarios

// Returns the code in their link.
fn invite(sender: TestClient, mailbox: Str, role: Role = :housekeeper) -> Text {
  since = checkpoint()
  sender.send(Server.people.invite(mailbox, address_of(mailbox), role))
  mailed_code(mailbox, since)
}

// Tries a link, and returns whether it worked.
fn accepts(code: Str) -> Bool {
  anonymous().send(Server.reset.set_password(code, "a-password")) catch e {
    expect e.code == "bad-link"
    return false
  }

  true
}

fn mailboxes(staff: TestClient) -> List<Text> {
  staff.send(Server.people.list()).map(person => Text(person.email.cut('@').0))
}

test "a disabled head housekeeper's invitations are withdrawn for good" {
  play(() => {
    (hana, (dee, dee_id)) = (head(), invited("Dee", :head))
    (doras, bos) = (invite(dee, "dora", :head), invite(dee, "bo"))
    expect accepts(invite(dee, "cy"))
    eves = invite(hana, "eve")
    kill()
    start([])
    _ = hana.send(Server.people.set_disabled(dee_id, true))
    expect not accepts(doras) and not accepts(bos)
    expect mailboxes(hana) == ["hana", "dee", "cy", "eve"]

    _ = hana.send(Server.people.set_disabled(dee_id, false))
    expect not accepts(doras) and not accepts(bos)
    expect signed_in("cy").send(Server.account.me()).name == "cy" and accepts(eves)
    newer = invite(hana, "bo")
    expect not accepts(bos) and accepts(newer)
  })
}

test "an invitation belongs to whoever last sent it" {
  play(() => {
    (hana, (dee, dee_id)) = (head(), invited("Dee", :head))
    (doras, _) = (invite(dee, "dora"), invite(dee, "bo"))
    bos = invite(hana, "bo")
    _ = hana.send(Server.people.set_role(dee_id, :housekeeper))
    expect not accepts(doras) and accepts(bos)
  })
}

test "invitations stand if their sender is only renamed, or a housekeeper is disabled" {
  play(() => {
    (hana, (dee, dee_id), (_, ann_id)) =
      (head(), invited("Dee", :head), invited("Ann", :housekeeper))
    codes = [invite(dee, "dora"), invite(dee, "bo")]
    _ = hana.send(Server.people.rename(dee_id, Edit.of("Dee", "Deirdre")))
    _ = hana.send(Server.people.set_role(dee_id, :head))
    _ = hana.send(Server.people.set_disabled(ann_id, true))
    for code in codes { expect accepts(code) }
  })
}
