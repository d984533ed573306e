import test_tabs { BrowserTab, css }
import server/scenarios { TestClient, checkpoint, wait }
import ./desk
import ./helpers/accounts { accept, disabling, id_of, invited, signed_in }
import ./helpers/races { race }
import ./main { play }
import ./people
import ./roles { Role }

test "an admin invites a librarian, demotes them, and disables them" with scenarios, test_tabs {
  play(() => {
    (office, since) = (signed_in("admin").open_tab("/account"), checkpoint())
    office.click("People")
    office.type("Their name", "ann")
    office.type("Their email", "ann@example.com")
    office.type("Their role", "librarian")
    office.click("Invite")

    ann = accept("ann", since)
    expect ann.send(Server.people.list()).size == 2
    office.click("Manage ann@example.com")
    office.click("Make grower")
    expect ann.send(Server.people.list()) fails e and e.kind is :forbidden
    office.click("Manage ann@example.com")
    office.click("Disable")
    expect ann.send(Server.people.list()) fails e and e.kind is :signed_out
  })
}

test "librarians can't give a role, or change their equals or an admin" with scenarios {
  play(() => {
    ((ann, _), _) = (invited("ann", :librarian), invited("bo", :librarian))
    inviting = Server.people.invite("cy", "cy@example.com", :librarian)
    expect ann.send(inviting) fails e and e.kind is :forbidden
    for person in ann.send(Server.people.list()) {
      expect ann.send(Server.people.set_disabled(person.id, true)) fails e and e.kind is :forbidden
    }
  })
}

test "an admin can disable another, even the first, but not themselves" with scenarios {
  play(() => {
    ((ann, ann_id), first) = (invited("ann", :admin), signed_in("admin"))
    _ = ann.send(Server.people.set_disabled(id_of(ann, "admin"), true))
    expect first.send(Server.people.list()) fails e and e.kind is :signed_out
    expect ann.send(Server.people.set_disabled(ann_id, true)) fails e and e.kind is :forbidden
  })
}

// ## Removing an admin

fn row_of(office: BrowserTab, name: Str) -> Text {
  office.texts(css("tbody tr", showing: "{name}@example.com")).join("")
}

test "a removed admin can't get back in by an invitation" with scenarios, test_tabs {
  removal = each("Disable", "Make librarian")
  play(() => {
    (first, (max, _), since) = (signed_in("admin"), invited("max", :admin), checkpoint())
    max.send(Server.people.invite("Max Two", "max2@example.com", :admin))
    first.send(Server.people.invite("Lia", "lia@example.com", :librarian))
    first.send(Server.people.invite("Gus", "gus@example.com", :grower))
    office = first.open_tab("/people")
    office.click("Manage max@example.com")
    office.click(removal)
    for name in ["max2", "lia"] { expect row_of(office, name).ends_with("Grower Invited") }

    // The notice stays until it's dismissed.
    wait(1m)
    expect office.is_visible(
      "These invitations were lowered to grower: Max Two (max2@example.com) and Lia (lia@example.com). Their links still work, and you can give a role again."
    )

    second = accept("max2", since)
    expect second.send(Server.people.list()) fails e and e.kind is :forbidden
    expect second.send(Server.desk.list()) fails e and e.kind is :forbidden

    office.click("Manage lia@example.com")
    office.click("Make librarian")
    lia = accept("lia", since)
    expect lia.send(Server.account.is_librarian()) and not lia.send(Server.account.is_admin())
  })
}

test "an admin is told what was lowered, even if the first reply is lost"
    with scenarios, test_tabs {
  play(() => {
    (first, _) = (signed_in("admin"), invited("max", :admin))
    first.send(Server.people.invite("Lia", "lia@example.com", :librarian))
    office = first.open_tab("/people")
    office.click("Manage max@example.com")
    office.set_network(:lost_reply(1))
    office.click("Disable")
    wait(20s)
    expect office.screen().contains("This invitation was lowered to grower: Lia (lia@example.com).")
  })
}

test "a long list of lowered invitations fits on a phone" with scenarios, test_tabs {
  set_time_limit(2m)
  play(() => {
    (first, (max, _)) = (signed_in("admin"), invited("max", :admin))
    for i in 0..20 {
      max.send(Server.people.invite("Zed", "{"zed".repeat(20)}{i}@example.com", :admin))
    }

    office = first.open_tab("/people")
    office.resize(390, 800)
    office.click("Manage max@example.com")
    office.click("Disable")
    expect office.has_text(css(".notices"), "zed19@example.com")
    expect not office.overflows_horizontally(css(".notices"))
    expect office.bounding_box(css(".notices")).y >= 0.0
  })
}

test "disabling a grower or a librarian lowers no invitation" with scenarios, test_tabs {
  role = each(Role.grower, Role.librarian)
  play(() => {
    (first, _) = (signed_in("admin"), invited("ann", role))
    first.send(Server.people.invite("Lia", "lia@example.com", :librarian))
    office = first.open_tab("/people")
    office.click("Manage ann@example.com")
    office.click("Disable")
    expect row_of(office, "lia").ends_with("Librarian Invited")
    expect not office.screen().contains("lowered")
  })
}

// There's an invitation for each role, and one that's disabled, which could be enabled later.
fn invite_one_of_each(inviter: TestClient) {
  for role in Role.all {
    inviter.send(Server.people.invite(role.name, "new-{role.name}@example.com", role))
  }

  inviter.send(Server.people.invite("Off", "off@example.com", :admin))
  _ = inviter.send(disabling(inviter, "off"))
}

test "whatever is done to an account, invitations are lowered just if that removes an admin"
    with scenarios {
  set_time_limit(5m)
  (role, has_joined) = (Role.all[each(0..3)], each(true, false))
  (was_disabled, step) = (each(false, true), each(0..7))
  play(() => {
    (first, (amy, _), _) = (signed_in("admin"), invited("amy", :admin), invited("liz", :librarian))
    if has_joined {
      _ = invited("max", role)
    } else {
      first.send(Server.people.invite("max", "max@example.com", role))
    }

    if was_disabled { _ = first.send(disabling(first, "max")) }
    invite_one_of_each(amy)
    (id, before) = (id_of(first, "max"), first.send(Server.people.list()))
    var told = List<Lowered>()
    match step {
      0..=2 => told = first.send(Server.people.set_role(id, Role.all[step]))
      3 | 4 => told = first.send(Server.people.set_disabled(id, step == 3))
      5 => _ = first.post_call(Server.people.withdraw(id))
      else => _ = first.post_call(Server.people.invite("max", "max@example.com", :grower))
    }

    after = first.send(Server.people.list())
    is_removed = role is :admin
      and has_joined
      and not after.any(
        it => it.id == id and it.role is :admin and (was_disabled or not it.is_disabled)
      )
    expect after.filter(it => it.id != id) == before.filter(it => it.id != id).map(it => Person {
      ..it,
      role: if is_removed and it.is_invited { :grower } else { it.role },
    })

    expect told.map(it => it.name).join(" ") == if is_removed { "librarian admin Off" } else { "" }
  })
}

test "an invitation that races its sender's removal is refused or lowered" with scenarios {
  set_time_limit(2m)
  (is_demoted, is_slow) = (each(false, true), each(false, true))
  play(() => {
    (first, (max, id)) = (signed_in("admin"), invited("max", :admin))
    removal = if is_demoted {
      Server.people.set_role(id, :librarian)
    } else {
      disabling(first, "max")
    }

    invitation = Server.people.invite("Max", "max2@example.com", :admin)
    saved = race(max, invitation, first, removal, is_first_slow: is_slow)
    waiting = first.send(Server.people.list()).filter(it => it.is_invited)
    expect saved[1] and waiting.size == if saved[0] { 1 } else { 0 }
    expect waiting.all(it => it.role is :grower)
  })
}
