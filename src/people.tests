import calls { ExportCall }
import test_tabs { BrowserTab, css, open_tab }
import server/scenarios { Checkpoint, TestClient, anonymous, checkpoint, wait }
import ./account { mailed_code, signed_in }
import ./main { play }
import ./people
import ./reset
import ./roles { Role }
import ./desk

// Returns someone whom the admin has invited, and their account's id.
pub fn invited(name: Str, role: Role = :grower) -> (TestClient, Text) {
  (admin, since) = (signed_in("admin"), checkpoint())
  admin.send(Server.people.invite(name, "{name}@example.com", role))
  anonymous().send(Server.reset.set_password(mailed_code(name, since), "a-password"))
  (signed_in(name), id_of(admin, name))
}

pub fn id_of(staff: TestClient, name: Str) -> Text {
  everyone = staff.send(Server.people.list())
  copy (everyone.first_where(it => it.email == "{name}@example.com") else panic("not listed")).id
}

pub fn disabling(staff: TestClient, name: Str) -> ExportCall<()> {
  Server.people.set_disabled(id_of(staff, name), true)
}

pub fn enabling(staff: TestClient, name: Str) -> ExportCall<()> {
  Server.people.set_disabled(id_of(staff, name), false)
}

test "an admin invites a librarian, demotes them, and disables them" with scenarios, test_tabs {
  play(() => {
    (office, since) = (signed_in("admin").open_tab("/account"), checkpoint())
    office.click("People")
    office.type("Their name", "ann")
    office.type("Their email", "ann@example.com")
    office.type("Their role", "librarian")
    office.click("Invite")
    anonymous().send(Server.reset.set_password(mailed_code("ann", since), "a-password"))

    ann = signed_in("ann")
    expect ann.send(Server.people.list()).size == 2
    office.click("Manage ann@example.com")
    office.click("Make grower")
    expect ann.send(Server.people.list()) fails e and e.kind is :forbidden
    office.click("Manage ann@example.com")
    office.click("Disable")
    expect ann.send(Server.people.list()) fails e and e.kind is :signed_out
  })
}

test "librarians can't give a role, or change their equals or an admin" with scenarios {
  play(() => {
    ((ann, _), _) = (invited("ann", :librarian), invited("bo", :librarian))
    inviting = Server.people.invite("cy", "cy@example.com", :librarian)
    expect ann.send(inviting) fails e and e.kind is :forbidden
    for person in ann.send(Server.people.list()) {
      expect ann.send(Server.people.set_disabled(person.id, true)) fails e and e.kind is :forbidden
    }
  })
}

test "an admin can disable another, even the first, but not themselves" with scenarios {
  play(() => {
    ((ann, ann_id), first) = (invited("ann", :admin), signed_in("admin"))
    ann.send(Server.people.set_disabled(id_of(ann, "admin"), true))
    expect first.send(Server.people.list()) fails e and e.kind is :signed_out
    expect ann.send(Server.people.set_disabled(ann_id, true)) fails e and e.kind is :forbidden
  })
}

// ## Removing an admin

fn accept(name: Str, since: Checkpoint) -> TestClient {
  anonymous().send(Server.reset.set_password(mailed_code(name, since), "a-password"))
  signed_in(name)
}

fn row_of(office: BrowserTab, name: Str) -> Text {
  office.texts(css("tbody tr", showing: "{name}@example.com")).join("")
}

test "a removed admin can't get back in by an invitation" with scenarios, test_tabs {
  removal = each("Disable", "Make librarian")
  play(() => {
    (first, (max, _), since) = (signed_in("admin"), invited("max", :admin), checkpoint())
    max.send(Server.people.invite("Max Two", "max2@example.com", :admin))
    first.send(Server.people.invite("Lia", "lia@example.com", :librarian))
    first.send(Server.people.invite("Gus", "gus@example.com", :grower))
    office = first.open_tab("/people")
    office.click("Manage max@example.com")
    office.click(removal)
    for name in ["max2", "lia"] { expect row_of(office, name).ends_with("Grower Invited") }

    // The notice stays until it's dismissed.
    wait(1m)
    expect office.is_visible(
      "These invitations were lowered to grower: Max Two (max2@example.com) and Lia (lia@example.com). Their links still work, and you can give a role again."
    )

    second = accept("max2", since)
    expect second.send(Server.people.list()) fails e and e.kind is :forbidden
    expect second.send(Server.desk.list()) fails e and e.kind is :forbidden

    office.click("Manage lia@example.com")
    office.click("Make librarian")
    lia = accept("lia", since)
    expect lia.send(Server.account.is_librarian()) and not lia.send(Server.account.is_admin())
  })
}

test "disabling a grower or a librarian lowers no invitation" with scenarios, test_tabs {
  role = each(Role.grower, Role.librarian)
  play(() => {
    (first, _) = (signed_in("admin"), invited("ann", role))
    first.send(Server.people.invite("Lia", "lia@example.com", :librarian))
    office = first.open_tab("/people")
    office.click("Manage ann@example.com")
    office.click("Disable")
    expect row_of(office, "lia").ends_with("Librarian Invited")
    expect not office.screen().contains("lowered")
  })
}
