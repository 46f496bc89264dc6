// Scenes get their people from `head`, `housekeeper` and `laundry`.
import test_tabs { css, open_tab }
import server/scenarios { TestClient, anonymous, checkpoint }
import ./account { address_of, mailed_code, signed_in }
import ./main { play }
import ./people
import ./reset

// The settings in `play` add the first head housekeeper.
pub fn head() -> TestClient { signed_in("hana") }
pub fn housekeeper(name: Str) -> TestClient { invited(name, :housekeeper).0 }
pub fn laundry() -> TestClient { invited("Lee", :laundry).0 }

// Returns someone whom the head housekeeper has invited, and their account's id.
pub fn invited(name: Str, role: Role) -> (TestClient, Text) {
  invited_at(name.lower_ascii(), name, role)
}

pub fn invited_at(mailbox: Str, name: Str, role: Role) -> (TestClient, Text) {
  (hana, since) = (head(), checkpoint())
  hana.send(Server.people.invite(name, address_of(mailbox), role))
  anonymous().send(Server.reset.set_password(mailed_code(mailbox, since), "a-password"))
  (signed_in(mailbox), id_of(hana, mailbox))
}

pub fn id_of(staff: TestClient, mailbox: Str) -> Text {
  everyone = staff.send(Server.people.list())
  copy (everyone.first_where(it => it.email == address_of(mailbox)) else panic("not listed")).id
}

test "the head housekeeper invites a deputy, demotes them, and disables them"
    with scenarios, test_tabs {
  play(() => {
    (office, since) = (head().open_tab("/people"), checkpoint())
    office.click("Invite someone")
    office.type("Their name", "Ann")
    office.type("Their email", "ann@example.com")
    office.type("Their role", "Head housekeeper")
    office.click("Invite")
    anonymous().send(Server.reset.set_password(mailed_code("ann", since), "a-password"))

    ann = signed_in("ann")
    expect ann.send(Server.people.list()).size == 2
    office.click("Change ann@example.com")
    office.click("Make housekeeper")
    office.click("Change role")
    expect ann.send(Server.people.list()) fails e and e.kind is :forbidden
    office.click("Change ann@example.com")
    office.click("Disable")
    expect ann.send(Server.people.list()) fails e and e.kind is :signed_out
  })
}

test "nobody else can invite someone, give a role or disable an account" with scenarios {
  play(() => {
    (other, id) = invited("ann", each(Role.housekeeper, Role.laundry))
    expect other.send(Server.people.invite("Cy", "cy@example.com", :housekeeper)) fails e
      and e.kind is :forbidden
    expect other.send(Server.people.set_role(id, :head)) fails e and e.kind is :forbidden
    expect other.send(Server.people.set_disabled(id_of(head(), "hana"), true)) fails e
      and e.kind is :forbidden
  })
}

// Only `set_role` drops a person's proposals, so there mustn't be another way to change a role.
test "inviting someone who has joined doesn't change their role" with scenarios {
  play(() => {
    (hana, lee) = (head(), laundry())
    expect hana.send(Server.people.invite("Lee", "lee@example.com", :housekeeper)) fails _
    expect lee.send(Server.account.me()).role is :laundry
  })
}

test "a head housekeeper can disable another, even the first, but not themselves" with scenarios {
  play(() => {
    ((ann, ann_id), first) = (invited("ann", :head), head())
    _ = ann.send(Server.people.set_disabled(id_of(ann, "hana"), true))
    expect first.send(Server.people.list()) fails e and e.kind is :signed_out
    expect ann.send(Server.people.set_disabled(ann_id, true)) fails e and e.kind is :forbidden
  })
}

test "the first head housekeeper puts in their own name" with scenarios, test_tabs {
  play(() => {
    office = head().open_tab("/")
    office.click("Account menu")
    office.click("People")
    office.click("Change hana@example.com")
    office.click("Rename")
    office.type("Their name", "Hana Brandt")
    office.click("Save")
    expect office.has_text(css("tbody"), "Hana Brandt")
  })
}
