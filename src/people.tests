import test_tabs { css }
import server/scenarios { anonymous, checkpoint }
import ./account
import ./people
import ./reset
import ./helpers/cast { head, id_of, invited, laundry, mailed_code, play, signed_in }

test "the head housekeeper invites a deputy, demotes them, and disables them"
    with scenarios, test_tabs {
  play(() => {
    (office, since) = (head().open_tab("/people"), checkpoint())
    office.click("Invite someone")
    office.type("Their name", "Ann")
    office.type("Their email", "ann@example.com")
    office.type("Their role", "Head housekeeper")
    office.click("Invite")
    anonymous().send(Server.reset.set_password(mailed_code("ann", since), "a-password"))

    ann = signed_in("ann")
    expect ann.send(Server.people.list()).size == 2
    office.click("Change ann@example.com")
    office.click("Make housekeeper")
    office.click("Change role")
    expect ann.send(Server.people.list()) fails e and e.kind is :forbidden
    office.click("Change ann@example.com")
    office.click("Disable")
    expect ann.send(Server.people.list()) fails e and e.kind is :signed_out
  })
}

test "nobody else can invite someone, give a role or disable an account" with scenarios {
  play(() => {
    (other, id) = invited("ann", each(Role.housekeeper, Role.laundry))
    expect other.send(Server.people.invite("Cy", "cy@example.com", :housekeeper)) fails e
      and e.kind is :forbidden
    expect other.send(Server.people.set_role(id, :head)) fails e and e.kind is :forbidden
    expect other.send(Server.people.set_disabled(id_of(head(), "hana"), true)) fails e
      and e.kind is :forbidden
  })
}

// Only `set_role` drops a person's proposals, so there mustn't be another way to change a role.
test "inviting someone who has joined doesn't change their role" with scenarios {
  play(() => {
    (hana, lena) = (head(), laundry())
    expect hana.send(Server.people.invite("Lena", "lena@example.com", :housekeeper)) fails _
    expect lena.send(Server.account.me()).role is :laundry
  })
}

test "a head housekeeper can disable another, even the first, but not themselves" with scenarios {
  play(() => {
    ((ann, ann_id), first) = (invited("ann", :head), head())
    _ = ann.send(Server.people.set_disabled(id_of(ann, "hana"), true))
    expect first.send(Server.people.list()) fails e and e.kind is :signed_out
    expect ann.send(Server.people.set_disabled(ann_id, true)) fails e and e.kind is :forbidden
  })
}

test "the first head housekeeper puts in their own name" with scenarios, test_tabs {
  play(() => {
    office = head().open_tab("/")
    office.click("Account menu")
    office.click("People")
    office.click("Change hana@example.com")
    office.click("Rename")
    office.type("Their name", "Hana Brandt")
    office.click("Save")
    expect office.has_text(css("tbody"), "Hana Brandt")
  })
}
