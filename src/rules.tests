// These tests break each rule on purpose. The mutations never do, so nothing else would notice if a
// rule were weakened or removed.
import server/private_rows { Private }
import ../share/blend { Share }
import ../share/jar { Part, Tally }
import ../share/seeds { Harvest, Target, Variety }
import ./state { Return, Review }

// Ann has a return for the beans, and Bo has one for the peas.
fn collecting() -> State {
  var db = State {}
  db.batches.put("beans", batch_of("Bean"))
  db.batches.put("peas", batch_of("Pea"))
  put_return(edit db, "beans", "ann", 500, 10)
  put_return(edit db, "peas", "bo", 500, 10)
  db
}

fn batch_of(crop: Str) -> Batch {
  Batch {
    variety: Variety { crop, name: "Early" },
    target: Target { seeds: 100, fewest_plants: 10 },
    instructions: "",
    opened_at: Moment.epoch(),
  }
}

fn put_return(edit db: State, batch_id: Str, grower_id: Str, seeds: Int, plants: Int) {
  saved = Return { harvest: Harvest { seeds, plants }, note: Private(grower_id, ""), revision: 0 }
  db.returns.put((batch_id, grower_id), saved)
  _ = db.batches.update(batch_id, batch => { batch.revision += 1 })
}

// Returns the name of the rule that refuses this edit, or "" if none does. Lee and Liz are
// librarians.
fn refusal(before: State, user_id: Str, make_edit: fn(edit State)) -> Text {
  role = if user_id is "lee" | "liz" { Role.librarian } else { Role.grower }
  var after = copy before, tx = saved_state.fake_tx(user_id, Moment.epoch(), role.rank())
  make_edit(edit after)
  saved_state.run_rules(before, after, edit tx)
  if tx.broken_rule is some(rule) { "{rule.text()}" } else { "" }
}

test "only a librarian can set someone else's name" {
  expect refusal(State {}, each("ann", "lee"), db => db.names.put("ann", "Ann")) == ""
  expect refusal(State {}, "bo", db => db.names.put("ann", "Ann")).contains("name")
}

test "only a librarian can open or change a batch" {
  (id, batch) =
    (each("beans", "more"), Batch { ..batch_of("Bean"), instructions: "Mail it.", revision: 2 })
  before = if id == "beans" { collecting() } else { State {} }
  expect refusal(before, "lee", db => db.batches.put(id, batch)) == ""
  expect refusal(before, "ann", db => db.batches.put(id, batch)).contains("only a librarian")
}

test "only its grower can change what a return says" {
  expect refusal(collecting(), "ann", db => put_return(edit db, "beans", "ann", 900, 10)) == ""
  (user, batch_id) = (each("bo", "lee"), each("beans", "peas"))
  expect refusal(collecting(), user, db => put_return(edit db, batch_id, "ann", 900, 10))
    .contains("only its grower")
  expect refusal(collecting(), user, db => db.returns.remove(("beans", "ann")))
    .contains("only its grower")
}

test "a batch is never removed, and keeps its variety" {
  expect refusal(collecting(), "lee", db => db.batches.put("beans", batch_of("Corn")))
    .contains("variety")
  expect refusal(collecting(), "lee", db => db.batches.remove("beans")).contains("variety")
}

test "a change to a return or a target makes a new revision of a batch" {
  expect refusal(collecting(), "ann", db => put_return(edit db, "corn", "ann", 9, 1))
    .contains("revision")
  expect refusal(collecting(), "ann", db => db.returns.remove(("beans", "ann")))
    .contains("revision")
  expect refusal(collecting(), "lee", db => edit_beans(edit db, beans => { beans.revision = 0 }))
    .contains("revision")
  larger = Target { seeds: 200, fewest_plants: 10 }
  expect refusal(collecting(), "lee", db => edit_beans(edit db, beans => { beans.target = larger }))
    .contains("revision")
}

fn edit_beans(edit db: State, make_edit: fn(edit Batch)) {
  _ = db.batches.update("beans", beans => make_edit(edit beans))
}

fn share(grower_id: Str, drawn: Int, seeds: Int = 500, plants: Int = 10) -> Share {
  Share { grower_id, harvest: Harvest { seeds, plants }, drawn }
}

// Has Lee review the beans as a blend of these shares.
fn reviewed(take db: State, shares: List<Share>) -> State {
  edit_beans(edit db, beans => {
    blend = Blend { target: beans.target, shares }
    beans.stage = :in_review(Review { librarian_id: "lee", revision: beans.revision, blend })
  })

  db
}

fn confirm(edit db: State) {
  edit_beans(edit db, beans => {
    :in_review(review) = copy beans.stage else panic("it hasn't been reviewed")
    beans.stage = :confirmed(review, Moment.epoch())
  })
}

fn confirmed() -> State {
  var db = reviewed(collecting(), [share("ann", 100)])
  confirm(edit db)
  db
}

test "a librarian begins their own review, of the current revision" {
  (user, revision) = (each("lee", "liz"), each(0, 1, 2))
  reason = refusal(collecting(), user, db => edit_beans(edit db, beans => {
    blend = Blend { target: beans.target, shares: [] }
    beans.stage = :in_review(Review { librarian_id: "lee", revision, blend })
  }))

  expect if user == "lee" and revision == 1 { reason == "" } else { reason.contains("begins") }
}

test "a librarian confirms just the blend that they reviewed" {
  var before = reviewed(collecting(), [share("ann", 100)])
  expect refusal(before, "lee", confirm) == ""
  expect refusal(before, "liz", confirm).contains("reviewed")
  put_return(edit before, "beans", "bo", 500, 10)
  expect refusal(before, "lee", confirm).contains("reviewed")

  unreviewed = confirmed().batches.get("beans") else panic("there are beans")
  expect refusal(collecting(), "lee", db => db.batches.put("beans", unreviewed))
    .contains("reviewed")
}

test "a blend draws only on what was saved for its batch" {
  with_peas: List<Share> = [share("ann", 50), share("bo", 50)]
  twice: List<Share> = [share("ann", 50), share("ann", 50)]
  overstated: List<Share> = [share("ann", 100, seeds: 501)]
  before = reviewed(collecting(), each(with_peas, twice, overstated))
  expect refusal(before, "lee", confirm).contains("what was saved")
}

test "a blend leaves out no return, unless it's set aside" {
  var db = collecting()
  put_return(edit db, "beans", "bo", 500, 10)
  expect refusal(reviewed(copy db, [share("ann", 50), share("bo", 50)]), "lee", confirm) == ""
  expect refusal(reviewed(copy db, [share(each("ann", "bo"), 100)]), "lee", confirm)
    .contains("leaves out")

  set_ann_aside(edit db)
  expect refusal(reviewed(db, [share("bo", 100)]), "lee", confirm) == ""
}

test "a confirmed blend is fair" {
  (bo_saved, from_bo, is_fair) =
    each((500, 50, true), (500, 49, false), (500, 0, false), (20, 20, true), (20, 19, false))
  var db = collecting()
  put_return(edit db, "beans", "bo", bo_saved, 10)
  shares: List<Share> = [share("ann", 100 - from_bo), share("bo", from_bo, seeds: bo_saved)]
  reason = refusal(reviewed(db, shares), "lee", confirm)
  expect if is_fair { reason == "" } else { reason.contains("fair") }
}

test "a confirmed blend has its seeds and its parent plants" {
  (drawn, plants) = each((99, 10), (101, 10), (100, 9))
  var db = collecting()
  put_return(edit db, "beans", "ann", 500, plants)
  expect refusal(reviewed(db, [share("ann", drawn, plants: plants)]), "lee", confirm)
    .contains("parent plants")
}

test "only a librarian ticks seed off, once its blend is confirmed" {
  expect refusal(confirmed(), "lee", tick_off_ann) == ""
  expect refusal(confirmed(), "ann", tick_off_ann).contains("ticks off or counts")
  expect refusal(collecting(), "lee", tick_off_ann).contains("ticks off or counts")
}

test "seed is only ticked off for a grower whom the blend draws on" {
  var before = collecting()
  put_return(edit before, "beans", "cy", 5, 1)
  before = reviewed(before, [share("ann", 100), share("cy", 0, seeds: 5, plants: 1)])
  confirm(edit before)
  expect refusal(before, "lee", tick_off_ann) == ""

  // Bo has no share of the beans, and Cy's is of no seeds.
  key = ("beans", 0, each("bo", "cy"))
  expect refusal(before, "lee", db => db.counts.put(key, 0)).contains("asked for")
}

test "only a librarian counts seed in, and no more than was asked for" {
  expect refusal(confirmed(), "lee", db => db.counts.put(("beans", 0, "ann"), each(0, 99))) == ""
  (user, key, came) = each(
    ("ann", ("beans", 0, "ann"), 99),
    ("lee", ("beans", 0, "ann"), 101),
    ("lee", ("beans", 0, "bo"), 0),
    ("lee", ("peas", 0, "bo"), 0),
  )
  expect refusal(confirmed(), user, db => db.counts.put(key, came)).contains("ticks off or counts")
}

fn with_count(came: Int) -> State {
  var db = confirmed()
  db.counts.put(("beans", 0, "ann"), came)
  db
}

fn finish(edit db: State) { db.finished.put("beans", Moment.epoch()) }

test "only a librarian finishes a jar, and only while it's short" {
  expect refusal(with_count(99), "lee", finish) == ""
  expect refusal(with_count(99), "ann", finish).contains("finishes")
  expect refusal(each(collecting(), confirmed(), with_count(100)), "lee", finish)
    .contains("finishes")
}

test "changing a tick or a count undoes finishing" {
  var before = with_count(99)
  finish(edit before)
  expect refusal(before, "lee", tick_off_ann).contains("undoes")
  expect refusal(before, "lee", db => db.counts.remove(("beans", 0, "ann"))).contains("undoes")
}

// Ann and Bo were asked for 50 each. Hers came, and only 20 of his.
fn short_jar() -> State {
  var db = collecting()
  put_return(edit db, "beans", "bo", 500, 10)
  db = reviewed(db, [share("ann", 50), share("bo", 50)])
  confirm(edit db)
  db.counts.put(("beans", 0, "ann"), 50)
  db.counts.put(("beans", 0, "bo"), 20)
  db
}

fn top_up_of(ann: Tally, bo: Tally = Tally { settled: 20, was_short: true, asked: 0 }) -> Jar {
  parts: List<Part> = [
    Part { share: share("ann", 50), tally: ann },
    Part { share: share("bo", 50), tally: bo },
  ]
  Jar { target: batch_of("Bean").target, round: 1, parts }
}

fn top_up(edit db: State) {
  db.top_ups.put("beans", top_up_of(Tally { settled: 50, asked: 30 }))
}

test "only a librarian tops a jar up, while it's short" {
  expect refusal(short_jar(), "lee", top_up) == ""
  expect refusal(short_jar(), "ann", top_up).contains("tops a jar up")

  var awaiting = short_jar(), finished = short_jar(), topped_up = short_jar()
  awaiting.counts.remove(("beans", 0, "bo"))
  finish(edit finished)
  top_up(edit topped_up)
  expect refusal(each(collecting(), awaiting, finished), "lee", top_up).contains("tops a jar up")
  expect refusal(topped_up, "lee", db => db.top_ups.remove("beans")).contains("tops a jar up")
}

test "a top-up carries over what really came, and leaves out whoever came short" {
  ann = Tally { settled: 50, asked: 30 }
  next = each(
    top_up_of(Tally { settled: 51, asked: 29 }),
    top_up_of(Tally { settled: 50, asked: 29 }, bo: Tally {
      settled: 20,
      was_short: true,
      asked: 1,
    }),
    top_up_of(ann, bo: Tally { settled: 20, asked: 0 }),
    Jar { ..top_up_of(ann), round: 2 },
  )
  expect refusal(short_jar(), "lee", db => db.top_ups.put("beans", next)).contains("really came")
}

test "a top-up would give the jar its seeds" {
  next = top_up_of(Tally { settled: 50, asked: each(29, 31) })
  expect refusal(short_jar(), "lee", db => db.top_ups.put("beans", next)).contains("its seeds")
}

test "a top-up makes the earlier ticks and counts final" {
  var before = short_jar()
  top_up(edit before)
  expect refusal(before, "lee", db => db.counts.put(("beans", 1, "ann"), 30)) == ""
  expect refusal(before, "lee", db => db.counts.put(("beans", 1, "ann"), 31)).contains("asked for")
  expect refusal(before, "lee", db => db.counts.put(("beans", 0, "bo"), 0)).contains("asked for")
  expect refusal(before, "lee", db => db.counts.put(("beans", each(0, 2), "ann"), 1))
    .contains("final")
  expect refusal(before, "lee", db => db.counts.remove(("beans", 0, "ann"))).contains("final")
}

// In `confirmed()`, her share is 100.
fn tick_off_ann(edit db: State) { db.counts.put(("beans", 0, "ann"), 100) }

fn with_old_tick(take db: State) -> State {
  db.old_ticks.put(("beans", "ann"), Moment.epoch())
  db
}

fn move_old_tick(edit db: State, came: Int? = 100) {
  db.old_ticks.remove(("beans", "ann"))
  if came is some(seeds) { db.counts.put(("beans", 0, "ann"), seeds) }
}

test "an earlier release's tick only ever becomes a count of the whole share" {
  before = with_old_tick(confirmed())
  expect refusal(before, "", db => move_old_tick(edit db)) == ""
  for came in [none, some(99), some(101)] {
    expect refusal(before, "", db => move_old_tick(edit db, came: came)).contains("earlier release")
  }

  expect refusal(with_old_tick(with_count(20)), "", db => move_old_tick(edit db))
    .contains("earlier release")
  expect refusal(confirmed(), "lee", db => { db = with_old_tick(copy db) })
    .contains("earlier release")
}

test "an earlier release's tick lets no other count past the rules" {
  before = with_old_tick(confirmed())
  expect refusal(before, "", tick_off_ann).contains("ticks off or counts")
  key = each(("beans", 1, "ann"), ("beans", 0, "bo"), ("peas", 0, "ann"))
  expect refusal(before, "", db => {
    move_old_tick(edit db)
    db.counts.put(key, 1)
  }).contains("ticks off or counts")
}

test "setting aside takes a librarian and an open batch, and keeps the return out" {
  expect refusal(collecting(), "lee", set_ann_aside) == ""
  expect refusal(collecting(), "bo", set_ann_aside).contains("aside")
  expect refusal(confirmed(), "lee", set_ann_aside).contains("only an open")

  var before = collecting()
  set_ann_aside(edit before)
  expect refusal(before, "lee", db => db.exclusions.remove(("beans", "ann"))).contains("revision")
  expect refusal(reviewed(before, [share("ann", 100)]), "lee", confirm).contains("what was saved")
}

test "a note or a reason belongs to the grower whom it's about" {
  expect refusal(collecting(), "lee", db => {
    set_ann_aside(edit db)
    db.exclusions.put(("beans", "ann"), Private("lee", "Crossed"))
  }).contains("belongs")

  expect refusal(collecting(), "ann", db => {
    put_return(edit db, "beans", "ann", 900, 10)
    _ = db.returns.update(("beans", "ann"), saved => { saved.note = Private("bo", "") })
  }).contains("belongs")
}

fn set_ann_aside(edit db: State) {
  db.exclusions.put(("beans", "ann"), Private("ann", "Crossed"))
  edit_beans(edit db, beans => { beans.revision += 1 })
}

test "only an open batch and its returns can change" {
  expect refusal(confirmed(), "ann", db => put_return(edit db, "beans", "ann", 50, 10))
    .contains("only an open")
  expect refusal(confirmed(), "lee", db => edit_beans(edit db, beans => {
    beans.stage = :collecting
  })).contains("only an open")
}

// ## Seed that's held back

fn hold_back(edit db: State, grower_id: Str, seeds: Int) {
  db.held_back.put(("beans", grower_id), seeds)
  edit_beans(edit db, beans => {
    if beans.is_open() { beans.revision += 1 }
  })
}

test "only its grower alters what's held back, and that makes a new revision" {
  expect refusal(collecting(), "ann", db => hold_back(edit db, "ann", 500)) == ""
  expect refusal(collecting(), each("bo", "lee"), db => hold_back(edit db, "ann", 1))
    .contains("only its grower alters")
  expect refusal(collecting(), "ann", db => db.held_back.put(("beans", "ann"), 1))
    .contains("revision")
}

test "nobody holds back more than they saved" {
  expect refusal(collecting(), "ann", db => hold_back(edit db, "ann", 501))
    .contains("more than they saved")
  expect refusal(collecting(), "bo", db => hold_back(edit db, "bo", 1))
    .contains("more than they saved")

  var before = collecting()
  hold_back(edit before, "ann", 50)
  expect refusal(before, "ann", db => put_return(edit db, "beans", "ann", 49, 10))
    .contains("more than they saved")
}

test "a blend goes by what's held back, and takes none of that" {
  (held, in_share, is_kept) =
    each((400, 400, true), (401, 401, false), (400, 0, false), (0, 400, false))
  var db = collecting()
  hold_back(edit db, "ann", held)
  reason =
    refusal(reviewed(db, [Share { ..share("ann", 100), held_back: in_share }]), "lee", confirm)
  expect if is_kept { reason == "" } else { reason.contains("takes none of that") }
}

test "what's held back is only altered until the batch is called off or in the library" {
  var called_off = collecting(), ticked = confirmed(), finished = with_count(99)
  edit_beans(edit called_off, beans => { beans.stage = :called_off(Moment.epoch()) })
  tick_off_ann(edit ticked)
  finish(edit finished)
  expect refusal(each(confirmed(), with_count(99)), "ann", db => hold_back(edit db, "ann", 1)) == ""
  expect refusal(each(called_off, ticked, finished), "ann", db => hold_back(edit db, "ann", 1))
    .contains("until the batch")
}

test "a jar never asks for, or counts, seed that's held back" {
  expect refusal(confirmed(), "ann", db => hold_back(edit db, "ann", 400)) == ""
  expect refusal(confirmed(), "ann", db => hold_back(edit db, "ann", 401)).contains("never asks")

  var counted = with_count(20)
  hold_back(edit counted, "ann", 450)
  expect refusal(counted, "lee", db => db.counts.put(("beans", 0, "ann"), 50)) == ""
  expect refusal(counted, "lee", db => db.counts.put(("beans", 0, "ann"), 51))
    .contains("never asks")
  expect refusal(counted, "lee", db => db.counts.remove(("beans", 0, "ann"))).contains("never asks")
  expect refusal(counted, "lee", tick_off_ann).contains("never asks")

  var short = short_jar()
  hold_back(edit short, "ann", 420)
  expect refusal(short, "lee", top_up) == ""
  hold_back(edit short, "ann", 421)
  expect refusal(short, "lee", top_up).contains("never asks")
}

// A start has no change to look at, so it tests every row as if it were new.
test "a stored blend that takes more than was saved is noticed at a start" {
  var db = confirmed()
  expect draws_were_saved(State {}, db) and confirmed_returns_stay(State {}, db)
  put_return(edit db, "beans", "ann", 50, 10)
  expect not draws_were_saved(State {}, db)
}

// `refusal` only names the first rule that's broken, and another comes before this one.
test "a confirmed blend's returns stay as they were" {
  before = confirmed()
  var after = copy before
  put_return(edit after, "peas", "bo", 50, 10)
  expect confirmed_returns_stay(before, after)
  if each(true, false) { after.returns.remove(("beans", "ann")) } else { set_ann_aside(edit after) }
  expect not confirmed_returns_stay(before, after)
}

// For a change, other rules come before this one.
test "a stored jar that's too full, or isn't of its batch's blend, is noticed at a start" {
  good = top_up_of(Tally { settled: 50, asked: 30 })
  var db = short_jar()
  db.top_ups.put("beans", good)
  expect jars_fit_their_blends(State {}, db)

  (id, jar) = each(
    ("beans", top_up_of(Tally { settled: 50, asked: 31 })),
    ("beans", Jar { ..good, parts: good.parts.reversed() }),
    ("peas", good),
    ("corn", good),
  )
  db.top_ups.put(id, jar)
  expect not jars_fit_their_blends(State {}, db)
}
