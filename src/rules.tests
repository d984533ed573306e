// These tests break each rule on purpose. The mutations never do, so nothing else would notice if a
// rule were weakened or removed.
import server/private_rows { Private }
import ../share/seeds { Harvest, Target, Variety }
import ./state { Batch, Return }

// Ann has a return for the beans, and Bo has one for the peas.
fn collecting() -> State {
  var db = State {}
  db.batches.put("beans", batch_of("Bean"))
  db.batches.put("peas", batch_of("Pea"))
  put_return(edit db, "beans", "ann", 500, 10)
  put_return(edit db, "peas", "bo", 500, 10)
  db
}

fn batch_of(crop: Str) -> Batch {
  Batch {
    variety: Variety { crop, name: "Early" },
    target: Target { seeds: 100, fewest_plants: 10 },
    instructions: "",
    opened_at: Moment.epoch(),
  }
}

fn put_return(edit db: State, batch_id: Str, grower_id: Str, seeds: Int, plants: Int) {
  saved = Return { harvest: Harvest { seeds, plants }, note: Private(grower_id, "") }
  db.returns.put((batch_id, grower_id), saved)
}

// Returns the name of the rule that refuses this edit, or "" if none does. Lee and Liz are
// librarians.
fn refusal(before: State, user_id: Str, make_edit: fn(edit State)) -> Text {
  role = if user_id is "lee" | "liz" { Role.librarian } else { Role.grower }
  var after = copy before, tx = saved_state.fake_tx(user_id, Moment.epoch(), role.rank())
  make_edit(edit after)
  saved_state.run_rules(before, after, edit tx)
  if tx.broken_rule is some(rule) { "{rule.text()}" } else { "" }
}

test "only a librarian can set someone else's name" {
  expect refusal(State {}, each("ann", "lee"), db => db.names.put("ann", "Ann")) == ""
  expect refusal(State {}, "bo", db => db.names.put("ann", "Ann")).contains("name")
}

test "only a librarian can open or change a batch" {
  (id, batch) = (each("beans", "more"), Batch { ..batch_of("Bean"), instructions: "Mail it." })
  before = if id == "beans" { collecting() } else { State {} }
  expect refusal(before, "lee", db => db.batches.put(id, batch)) == ""
  expect refusal(before, "ann", db => db.batches.put(id, batch)).contains("only a librarian")
}

test "only its grower can change what a return says" {
  expect refusal(collecting(), "ann", db => put_return(edit db, "beans", "ann", 900, 10)) == ""
  (user, batch_id) = (each("bo", "lee"), each("beans", "peas"))
  expect refusal(collecting(), user, db => put_return(edit db, batch_id, "ann", 900, 10))
    .contains("only its grower")
  expect refusal(collecting(), user, db => db.returns.remove(("beans", "ann")))
    .contains("only its grower")
}

test "a batch is never removed, and keeps its variety" {
  expect refusal(collecting(), "lee", db => db.batches.put("beans", batch_of("Corn")))
    .contains("variety")
  expect refusal(collecting(), "lee", db => db.batches.remove("beans")).contains("variety")
}

test "a return is for a batch" {
  expect refusal(collecting(), "ann", db => put_return(edit db, "corn", "ann", 9, 1))
    .contains("for a batch")
}
