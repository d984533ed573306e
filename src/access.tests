import calls { Edit, Seen }
import server/access_test { Customer }
import server/request_search
import server/scenarios { TestClient, anonymous, checkpoint, wait }
import server/two_worlds
import ../share/jar { Shortfall }
import ./account
import ./batches { Plan }
import ./desk
import ./exclusions
import ./handover
import ./helpers/accounts { disabling, id_of, invited, joined, mailed_code, signed_in }
import ./helpers/growers { changing, holding, reporting, withdrawing }
import ./helpers/librarians {
  confirming, count_all, counting, finishing, open_beans, putting_back, review_and_confirm,
  reviewing, set_target, setting_aside, topping_up,
}
import ./helpers/seasons { Season, anns_note, open_season }
import ./main { play }
import ./people
import ./reset
import ./short_jars

// This fails if a user can see or change what's another's, or use what's only for staff. It finds
// each export by itself, so only what's meant to be shared is listed here.
test "each route keeps users apart" with scenarios {
  set_time_limit(5m)
  access_test.run(play, set_up_users, [
    :shared("/_calls/account/join"),
    :shared("/_calls/reset/*"),
    :shared("/_calls/batches/list_open"),
    // Every grower may report to the same batch, and see its totals.
    :shared_input("/_calls/returns/*", "batch_id"),
  ])
}

// The test above lets a `:shared` route send anything. This one plays a scene twice, changing only
// a secret, and fails if any route then sends an outsider something different.
test "only a librarian can tell what a member's email address is" with scenarios {
  set_time_limit(5m)
  two_worlds.run(play, worlds => {
    (admin, (bo, _)) = (signed_in("admin"), invited("bo"))
    _ = worlds.secretly_either(
      owner: admin,
      outsiders: [bo, anonymous()],
      () => admin.post_call(Server.people.invite("Ann", "ann@example.com", :grower)),
      () => admin.post_call(Server.people.invite("Ann", "amy@example.com", :grower)),
    )
  })
}

test "a grower can't tell who else has a return, or what they wrote" with scenarios {
  set_time_limit(5m)
  two_worlds.run(play, worlds => {
    (librarian, ann, bo, cy) = (signed_in("admin"), joined("ann"), joined("bo"), joined("cy"))
    beans = open_beans(librarian)
    cy.send(reporting(beans, 400, 10))
    _ = worlds.secretly_either(
      owner: ann,
      outsiders: [cy, anonymous()],
      () => ann.post_call(reporting(beans, 900, 30, note: "12 Elm Street")),
      () => bo.post_call(reporting(beans, 900, 30, note: "Plot 7")),
    )
    _ = cy.send(changing(cy, beans, 450, 10))
    cy.send(withdrawing(cy, beans))
    for (outsider, name) in [(cy, "cy"), (anonymous(), "nobody")] {
      pry(outsider, name, librarian, beans)
    }
  })
}

// Cy's own return is set aside too, so that Cy is sent a reason, and could be sent the wrong one.
test "a grower can't tell why another's return was set aside" with scenarios {
  set_time_limit(5m)
  is_confirmed = each(false, true)
  two_worlds.run(play, worlds => {
    Season { librarian, beans, bo, cy, .. } = open_season()
    librarian.send(setting_aside(librarian, beans, "Cy", reason: "Weevils"))
    (moldy, crossed) = (
      setting_aside(librarian, beans, "Ann", reason: "Moldy"),
      setting_aside(librarian, beans, "Ann", reason: "Crossed with a neighbor's beans"),
    )
    _ = worlds.secretly_either(
      owner: librarian,
      outsiders: [bo, cy, anonymous()],
      () => librarian.post_call(moldy),
      () => librarian.post_call(crossed),
    )
    for grower in [bo, cy] {
      _ = grower.send(changing(grower, beans, 450, 10))
      grower.send(withdrawing(grower, beans))
      grower.send(reporting(beans, 900, 30))
    }

    if is_confirmed { review_and_confirm(librarian, beans) }
    for (outsider, name) in [(bo, "Bo"), (cy, "Cy"), (anonymous(), "nobody")] {
      pry(outsider, name, librarian, beans)
    }
  })
}

// The totals move either way, and mustn't show which it was. Ann's own password does tell, and
// two_worlds would try it, so the scene signs in with a wrong one instead.
test "a grower can't tell that another was disabled, and not just set aside" with scenarios {
  set_time_limit(5m)
  is_confirmed = each(false, true)
  two_worlds.run(
    play,
    worlds => {
      Season { librarian, beans, bo, .. } = open_season()
      (disabled, crossed) = (disabling(librarian, "Ann"), setting_aside(librarian, beans, "Ann"))
      _ = worlds.secretly_either(
        owner: librarian,
        outsiders: [bo, anonymous()],
        () => librarian.post_call(disabled),
        () => librarian.post_call(crossed),
      )

      // Ann is then in the blend, whether or not she's disabled.
      if is_confirmed {
        librarian.send(putting_back(librarian, beans, "Ann"))
        review_and_confirm(librarian, beans)
      }

      for (outsider, name) in [(bo, "Bo"), (anonymous(), "nobody")] {
        _ = outsider.post_call(Server.reset.send_link("Ann@example.com"))
        _ = outsider.post_call(Server.account.join("Ann", "Ann@example.com", "a-guess-at-it", none))
        expect outsider.send(Server.account.sign_in("Ann@example.com", "a-guess-at-it")) fails e
          and e.message == "Those details don't match an account."
        _ = outsider.post_call(setting_aside(librarian, beans, "Cy"))
        pry(outsider, name, librarian, beans)
      }
    },
    except: ["POST /_calls/account/sign_in"],
  )
}

test "a grower can't tell that they have a namesake" with scenarios {
  set_time_limit(5m)
  two_worlds.run(play, worlds => {
    Season { librarian, beans, ann, bo, cy } = open_season()
    _ = worlds.secretly_either(
      owner: cy,
      outsiders: [ann, bo, anonymous()],
      () => cy.post_call(Server.account.rename(Edit.of("Cy", "Ann"))),
      () => cy.post_call(Server.account.rename(Edit.of("Cy", "Cyd"))),
    )
    for (outsider, name) in [(ann, "Ann"), (bo, "Bo"), (anonymous(), "nobody")] {
      pry(outsider, name, librarian, beans)
    }
  })
}

// Ann and Bo saved the same, so the totals are alike whichever of them came short.
test "a grower can't tell who came short" with scenarios {
  set_time_limit(5m)
  is_topped_up = each(false, true)
  two_worlds.run(play, worlds => {
    (librarian, ann, bo, cy) = (signed_in("admin"), joined("Ann"), joined("Bo"), joined("Cy"))
    beans = open_beans(librarian)
    for grower in [ann, bo, cy] { grower.send(reporting(beans, 900, 30)) }
    review_and_confirm(librarian, beans)
    count_all(librarian, beans, [("Ann", 200), ("Bo", 200), ("Cy", 200)])
    (of_ann, of_bo) = (counting(librarian, beans, "Ann", 20), counting(librarian, beans, "Bo", 20))
    _ = worlds.secretly_either(
      owner: librarian,
      outsiders: [cy, anonymous()],
      () => librarian.post_call(of_ann),
      () => librarian.post_call(of_bo),
    )
    if is_topped_up { librarian.send(topping_up(librarian, beans)) }
    for (outsider, name) in [(cy, "Cy"), (anonymous(), "nobody")] {
      _ = outsider.post_call(setting_aside(librarian, beans, "Ann"))
      pry(outsider, name, librarian, beans)
    }
  })
}

// Ann and Bo saved the same, so the totals are alike whichever of them holds seed back.
test "a grower can't tell who holds seed back" with scenarios {
  set_time_limit(5m)
  is_confirmed = each(false, true)
  two_worlds.run(play, worlds => {
    (librarian, ann, bo, cy) = (signed_in("admin"), joined("Ann"), joined("Bo"), joined("Cy"))
    beans = open_beans(librarian)
    for grower in [ann, bo, cy] { grower.send(reporting(beans, 900, 30)) }
    if is_confirmed { review_and_confirm(librarian, beans) }
    (by_ann, by_bo) = (holding(ann, beans, 700), holding(bo, beans, 700))
    _ = worlds.secretly_either(
      owner: ann,
      outsiders: [cy, anonymous()],
      () => ann.post_call(by_ann),
      () => bo.post_call(by_bo),
    )
    _ = cy.send(holding(cy, beans, 50))
    for (outsider, name) in [(cy, "Cy"), (anonymous(), "nobody")] {
      _ = outsider.post_call(setting_aside(librarian, beans, "Ann"))
      pry(outsider, name, librarian, beans)
    }
  })
}

// Sends the writes that two_worlds can't make up arguments for, so that it compares their replies.
fn pry(outsider: TestClient, name: Str, librarian: TestClient, batch_id: Str) {
  sheet = librarian.send(Server.desk.sheet(batch_id))
  plan = Plan { target: sheet.batch.target, instructions: sheet.batch.instructions }
  _ = outsider.post_call(Server.batches.change_plan(batch_id, Edit.of(plan, plan)))
  _ = outsider.post_call(reviewing(librarian, batch_id))
  _ = outsider.post_call(confirming(librarian, batch_id))
  line = sheet.lines[0]
  _ = outsider.post_call(Server.exclusions.put_back(batch_id, line.grower_id, Seen.of(line.state)))
  _ = outsider.post_call(
    Server.handover.count_in(batch_id, line.grower_id, Seen.of(sheet.round), 1)
  )
  guess = Seen.of(Shortfall { round: 1, seeds: [(20, 0), (200, 90), (200, 90)] })
  _ = outsider.post_call(Server.short_jars.top_up(batch_id, guess))
  _ = outsider.post_call(Server.short_jars.finish(batch_id, guess))
  _ = outsider.post_call(Server.account.rename(Edit.of(name, name)))

  (guest, since) = ("guest-of-{name.lower_ascii()}", checkpoint())
  librarian.send(Server.people.invite("Guest", "{guest}@example.com", :grower))
  outsider.send(Server.reset.set_password(mailed_code(guest, since), "a-password"))
}

// The tests above only compare replies.
test "a note or a reason is never mailed or logged" with scenarios {
  play(() => {
    since = checkpoint()
    Season { librarian, beans, .. } = open_season()
    librarian.send(setting_aside(librarian, beans, "Cy", reason: "Full of weevils"))
    review_and_confirm(librarian, beans)
    wait(1m)
    for secret in [anns_note, "Full of weevils"] { expect since.places_reached(secret).is_empty() }

    expect not since.places_reached("Leave it at the front desk.").is_empty()
  })
}

test "no request breaks a rule or panics" (seed: request_search.Seed) with scenarios {
  set_time_limit(10m)
  request_search.run(play, seed, set_up_search)
}

// Gives the search a role that it can change, and an invitation that it can withdraw.
fn set_up_search(name: Str) -> Customer {
  (customer, admin, guest) = (set_up_users(name), signed_in("admin"), "guest-{name}")
  admin.send(Server.people.invite("Guest", "{guest}@example.com", :grower))
  _ = admin.send(Server.people.set_role(id_of(admin, guest), :librarian))
  admin.send(Server.people.withdraw(id_of(admin, guest)))
  admin.send(Server.people.invite("Guest", "{guest}@example.com", :grower))
  customer
}

// List what a lower role may use after `except`, so that a route that's added later is refused too.
const only_for_admins = """
  /_calls/people/* except /_calls/people/list /_calls/people/invite /_calls/people/withdraw
  /_calls/people/set_disabled
  """

// This is called for each of two users, on one server. If the test can't make an export work, it
// prints a line to add here, and a release waits for that.
fn set_up_users(name: Str) -> Customer {
  (user, signed_out, admin) = (joined(name), joined("old-{name}"), signed_in("admin"))
  expect signed_out.post("/_calls/sign_out", "").status() == 204
  ((clerk, _), (leaver, leaver_id)) =
    (invited("clerk-{name}", :librarian), invited("left-{name}", :librarian))
  grow_batches(admin, user, name)
  Customer {
    people: [user],
    staff: [copy admin, copy clerk],  // They may see every user's data.
    staff_only: [
      "/_calls/people/*",
      "/_calls/desk/*",
      "/_calls/exclusions/*",
      "/_calls/handover/*",
      "/_calls/reviews/*",
      "/_calls/short_jars/*",
      "/_calls/batches/* except /_calls/batches/list_open",
    ],
    refused: [(signed_out, "/_calls/account/my_name"), (clerk, only_for_admins)],
    leavers: [(leaver, admin.new_call(Server.people.set_disabled(leaver_id, true)))],
  }
}

// Leaves one batch in review, one finished and one topped up. Every grower may see a variety's
// name, so that mustn't have the user's name in it, which the test would take for a leak.
fn grow_batches(librarian: TestClient, grower: TestClient, name: Str) {
  late = open_beans(librarian, name: "Late No. {name.size}")
  grower.send(reporting(late, 800, 25))
  grower.send(withdrawing(grower, late))
  grower.send(reporting(late, 900, 30, note: "From {name}"))
  set_target(librarian, late, 500, 20)
  librarian.send(reviewing(librarian, late))

  // The first batch stays open, so that the test can send its requests again. That goes for Confirm
  // too, since these are confirmed at the revision that the first has reached.
  early = short_batch(librarian, grower, name, "Early")
  spare = short_batch(librarian, grower, name, "Spare")

  // These only work once, and are only tried as other people if no later request is about the
  // grower.
  for call in [finishing(librarian, early), topping_up(librarian, spare)] { librarian.send(call) }
}

fn short_batch(librarian: TestClient, grower: TestClient, name: Str, kind: Str) -> Text {
  id = open_beans(librarian, name: "{kind} No. {name.size}")
  grower.send(reporting(id, 900, 30, note: "From {name}"))
  librarian.send(reporting(id, 900, 30))
  librarian.send(setting_aside(librarian, id, name, reason: "Ask {name}"))
  librarian.send(putting_back(librarian, id, name))
  review_and_confirm(librarian, id)
  count_all(librarian, id, [("admin", 300), (name, 100)])
  _ = librarian.send(holding(librarian, id, 350))
  id
}
