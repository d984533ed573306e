// Plays generated seasons on the server, and on a plain model that's written from NOTES.md.
import server/scenarios { TestClient, kill, start }
import ../share/jar { Tally }
import ../share/seeds { plants_text, seeds_text }
import ../share/status { Status }
import ./batches { Totals }
import ./desk
import ./helpers/accounts { disabling, enabling, invited, joined, signed_in }
import ./helpers/growers { changing, holding, reporting, withdrawing }
import ./helpers/librarians {
  confirming, counting, finishing, open_beans, putting_back, reviewing, set_target, setting_aside,
  topping_up,
}
import ./main { play }
import ./returns

// These are in the order that they join.
type Grower = ann | bo | cy
type Librarian = admin | liz

// The numbers are small, so that shortages, ties and shares of nothing are common.
type Count = Int where 1 <= it <= 6
type Came = Int where 0 <= it <= 3
type Held = Int where 0 <= it <= 5

type Action =
  | save(Grower, plants: Count, spare_seeds: Count)  // This leaves "Seeds to hold back" blank.
  | hold_back(Grower, Held)
  | withdraw(Grower)
  | set_aside(Grower)
  | put_back(Grower)
  | disable(Grower)
  | enable(Grower)
  | retarget(plants: Count, spare_seeds: Count)
  | review(Librarian)
  | confirm(Librarian)
  | tick(Grower, is_received: Bool)
  | count(Grower, Came)
  | top_up
  | finish
  | restart

type Actions = List<Action> where it.size <= 12

data Saved { seeds: Int, plants: Int, held_back: Int = 0 }

// One grower's part in the blend, which is round 0, or in a top-up.
data Request { grower: Int, round: Int, asked: Int, came: Int? = none }

data Model {
  size: Int = 4,
  fewest_plants: Int = 2,
  saved: List<Saved?> = [none, none, none],  // by grower, as the next two are
  is_aside: List<Bool> = [false, false, false],
  is_disabled: List<Bool> = [false, false, false],
  reviewer: Librarian? = none,
  has_changed: Bool = false,  // since the review began
  is_confirmed: Bool = false,
  requests: List<Request> = [],
  round: Int = 0,
  is_finished: Bool = false,
}

fn Model.shares(self) -> List<Int> {
  if @is_confirmed {
    return [0, 1, 2].map(
      i => @requests.filter(it => it.grower == i and it.round == 0).sum(it => it.asked)
    )
  }

  divide(@size, Grower.all.map(grower => @in_blend(grower)
    .map(it => Saved { ..it, seeds: it.seeds - it.held_back })))
}

// Takes all the seed of each grower who is short, divides the rest of the batch by plants, and
// gives each odd seed to the largest remainder.
fn divide(size: Int, offers: [Saved?]) -> List<Int> {
  var shares: List<Int> = [0, 0, 0], left = size, others = List<(Int, Saved)>()
  for i, saved in offers {
    if saved is some(it) { others.push((i, it)) }
  }

  loop {
    total = others.sum(it => it.1.plants)
    short = others.find_where(it => it.1.seeds * total < it.1.plants * left) else break
    (i, saved) = others.remove(short)
    shares[i] = saved.seeds
    left -= saved.seeds
  }

  if others.is_empty() { return shares }
  plants = others.sum(it => it.1.plants)
  for (i, saved) in others { shares[i] = left * saved.plants / plants }
  odd_seeds = size - shares.sum()
  in_line = others.sorted_by(it => (-(left * it.1.plants % plants), it.0))
  for (i, _) in in_line[..odd_seeds] { shares[i] += 1 }
  shares
}

fn Model.handed_over(self, grower: Int) -> Int {
  @requests.filter(it => it.grower == grower).sum(it => it.came else 0)
}

fn Model.still_asked(self, grower: Int) -> Int {
  if not @is_confirmed { return @shares()[grower] }
  @requests.filter(it => it.grower == grower and it.came is none).sum(it => it.asked)
}

fn Model.seeds(self) -> List<Int> { [0, 1, 2].map(i => @handed_over(i) + @still_asked(i)) }

fn Model.has_come_short(self, grower: Int) -> Bool {
  @requests.any(it => it.grower == grower and (it.came else it.asked) < it.asked)
}

// A seed is cut into this many crumbs, which any three growers' plants, from 1 to 18, divide
// evenly.
const crumbs = 12_252_240

// How many crumbs it would take to raise a grower to this many a plant, as far as they can spare.
fn Model.crumbs_to_reach(self, grower: Int, level: Int) -> Int {
  saved = @in_blend(Grower.all[grower]) else return 0
  if @is_disabled[grower] or @has_come_short(grower) { return 0 }
  (level * saved.plants - @handed_over(grower) * crumbs).clamp(0, @spare(grower) * crumbs)
}

// Finds the lowest level that would fill the jar, and gives each odd seed to the largest remainder.
fn Model.top_up(self) -> List<Int> {
  missing = @size - @seeds().sum()
  var low = 0, high = 100 * crumbs
  while low < high {
    middle = (low + high) / 2
    if [0, 1, 2].sum(i => @crumbs_to_reach(i, middle)) < missing * crumbs {
      low = middle + 1
    } else {
      high = middle
    }
  }

  exact = [0, 1, 2].map(i => @crumbs_to_reach(i, low))
  var asks = exact.map(it => it / crumbs)
  odd_seeds = exact.sum() / crumbs - asks.sum()
  for i in [0, 1, 2].sorted_by(i => (-(exact[i] % crumbs), i))[..odd_seeds] { asks[i] += 1 }
  asks
}

fn Model.ask(edit self, amounts: [Int]) {
  for grower, asked in amounts {
    if asked > 0 { @requests.push(Request { grower, round: @round, asked }) }
  }
}

// What a tick stands for. It's 0 if the latest round asks nothing of them.
fn Model.last_asked(self, grower: Grower) -> Int {
  @requests.filter(it => it.grower == Int(grower) and it.round == @round).sum(it => it.asked)
}

fn Model.count(edit self, grower: Grower, came: Int?) -> Bool {
  at = @requests.find_where(it => it.grower == Int(grower) and it.round == @round) else return false
  if (came else 0) > @requests[at].asked { return false }
  was = copy self
  if came != @requests[at].came { @is_finished = false }
  @requests[at].came = came
  if @spare(Int(grower)) >= 0 { return true }
  self = was
  false
}

// What a grower keeps, and isn't holding back.
fn Model.spare(self, grower: Int) -> Int {
  saved = @saved[grower] else return 0
  saved.seeds - saved.held_back - @seeds()[grower]
}

fn Model.is_warned(self, grower: Int) -> Bool {
  @status() is :awaiting_seed | :short
    and not @is_aside[grower]
    and not @has_come_short(grower)
    and @spare(grower) > 0
}

fn Model.parent_plants(self) -> Int {
  seeds = @seeds()
  [0, 1, 2].sum(i => min(seeds[i], @saved[i]?.plants else 0))
}

fn Model.totals(self) -> Totals {
  Totals {
    growers: @seeds().count(seeds => seeds > 0),
    seeds: Grower.all
      .filter_map(grower => @in_blend(grower))
      .sum(it => if @is_confirmed { it.seeds } else { it.seeds - it.held_back }),
    parent_plants: @parent_plants(),
  }
}

fn Model.is_enough(self) -> Bool {
  @seeds().sum() == @size and @parent_plants() >= @fewest_plants
}

fn Model.status(self) -> Status {
  if @is_confirmed {
    if @requests.any(it => it.came is none) { return :awaiting_seed }
    return if @seeds().sum() == @size or @is_finished { :complete } else { :short }
  }

  if @reviewer is none {
    return if @is_enough() { :ready } else { :collecting }
  }

  if @has_changed { :changed } else { :in_review }
}

// Returns whether the action is accepted.
fn Model.apply(edit self, action: Action) -> Bool {
  was = copy self
  match action {
    :save(grower, plants, spare) => @saved[Int(grower)] = Saved {
      seeds: plants + spare - 1,
      plants,
    }
    :hold_back(grower, held_back) =>
      @saved[Int(grower)] = was.saved[Int(grower)].map(it => Saved { ..it, held_back })
    :withdraw(grower) => @saved[Int(grower)] = none
    :set_aside(grower) => @is_aside[Int(grower)] = true
    :put_back(grower) => @is_aside[Int(grower)] = false
    :retarget(plants, spare) => (@size, @fewest_plants) = (plants + spare - 1, plants)
    :review(librarian) => {
      if @is_confirmed or not @is_enough() { return false }
      (@reviewer, @has_changed) = (some(librarian), false)
      return true
    }
    :confirm(librarian) => {
      if @is_confirmed or @reviewer != librarian or @has_changed { return false }
      @is_confirmed = true
      @ask(was.shares())
      return true
    }
    :tick(grower, is_received) =>
      return @count(grower, if is_received { @last_asked(grower) } else { none })
    :count(grower, came) => return @count(grower, came)
    :top_up => {
      if @status() is not :short { return false }
      @round += 1
      @ask(was.top_up())
      if @is_enough() { return true }
      self = was
      return false
    }
    :finish => {
      if @status() is not :short { return false }
      @is_finished = true
      return true
    }
    :disable(grower) => {
      i = Int(grower)
      if not @is_disabled[i] and not @is_confirmed and @in_blend(grower) is not none {
        @is_aside[i] = true
        @has_changed = true
      }

      @is_disabled[i] = true
      return true
    }
    :enable(grower) => {
      @is_disabled[Int(grower)] = false
      return true
    }
    :restart => return true
  }

  if @is_confirmed {
    if action is :save(grower, _, _) | :hold_back(grower, _) {
      i = Int(grower)
      if self == was { return true }
      is_same_harvest = @saved[i]?.words() == was.saved[i]?.words()
      if is_same_harvest and @status() is not :complete and @spare(i) >= 0 { return true }
    }

    self = was
    return false
  }

  // Setting a return aside again gives it a new reason.
  if self != was or action is :set_aside(_) { @has_changed = true }
  true
}

data Library { beans: Text, growers: List<TestClient>, librarians: List<TestClient> }

fn Library.send(edit self, action: Action, before: Model) {
  admin = copy @librarians[0]
  match action {
    :save(grower, plants, spare) => {
      (client, seeds) = (@growers[Int(grower)], plants + spare - 1)
      if before.saved[Int(grower)] is none { return client.send(reporting(@beans, seeds, plants)) }
      _ = client.send(changing(client, @beans, seeds, plants))
    }
    :hold_back(grower, seeds) =>
      _ = @growers[Int(grower)].send(holding(@growers[Int(grower)], @beans, seeds))
    :withdraw(grower) => @growers[Int(grower)].send(withdrawing(@growers[Int(grower)], @beans))
    :set_aside(grower) => admin.send(setting_aside(admin, @beans, grower.name))
    :put_back(grower) => admin.send(putting_back(admin, @beans, grower.name))
    :disable(grower) => _ = admin.send(disabling(admin, grower.name))
    :enable(grower) => {
      _ = admin.send(enabling(admin, grower.name))
      if before.is_disabled[Int(grower)] { @growers[Int(grower)] = signed_in(grower.name) }
    }
    :retarget(plants, spare) => set_target(admin, @beans, plants + spare - 1, plants)
    :review(librarian) => @librarians[Int(librarian)].send(reviewing(admin, @beans))
    :confirm(librarian) => @librarians[Int(librarian)].send(confirming(admin, @beans))
    :tick(grower, is_received) => {
      came = if is_received { some(before.last_asked(grower)) } else { none }
      admin.send(counting(admin, @beans, grower.name, came))
    }
    :count(grower, came) => admin.send(counting(admin, @beans, grower.name, came))
    :top_up => admin.send(topping_up(admin, @beans))
    :finish => admin.send(finishing(admin, @beans))
    :restart => {
      kill()
      start([])
    }
  }
}

fn Library.play_out(edit self, edit model: Model, action: Action) {
  // The page only offers these beside a return.
  if action is :withdraw(grower) | :set_aside(grower) | :put_back(grower)
      and model.saved[Int(grower)] is none {
    return
  }

  // Its form can't be sent with more than was saved, as holding_back.tests checks.
  if action is :hold_back(grower, seeds) and seeds > (model.saved[Int(grower)]?.seeds else -1) {
    return
  }

  // A disabled grower can't reach the page at all, as the loop below checks.
  if action is :save(grower, _, _) | :hold_back(grower, _) | :withdraw(grower)
      and model.is_disabled[Int(grower)] {
    return
  }

  before = copy model
  if model.apply(action) {
    @send(action, before)
  } else {
    expect @send(action, before) fails e and e.kind is :invalid
  }

  (shares, seeds) = (model.shares(), model.seeds())
  for i, grower in @growers {
    if model.is_disabled[i] {
      expect grower.send(Server.returns.standing(@beans)) fails e and e.kind is :signed_out
      continue
    }

    shown = grower.send(Server.returns.standing(@beans))
    expect shown.batch.status == model.status()
    expect shown.batch.totals == model.totals()
    expect shown.own.map(own => (own.handed_over, own.still_asked, own.keep)) == model.saved[i].map(
      saved => (model.handed_over(i), model.still_asked(i), saved.seeds - seeds[i])
    )
    expect shown.own.map(own => own.why_set_aside is not none)
      == model.saved[i].map(_ => model.is_aside[i])
    expect shown.own.map(own => (own.report.held_back else 0, own.may_be_asked_for_more))
      == model.saved[i].map(saved => (saved.held_back, model.is_warned(i)))
  }

  sheet = @librarians[0].send(Server.desk.sheet(@beans))
  expect sheet.batch.status == model.status()
  for i, grower in Grower.all {
    line = sheet.lines.first_where(it => it.name == grower.name)
    expect line.map(
      it => (it.original_share, it.state.why_set_aside is not none, it.state.is_disabled)
    ) == model.saved[i].map(_ => (shares[i], model.is_aside[i], model.is_disabled[i]))
    expect line?.held_back == model.saved[i]?.held_back

    (id, tally) = (line?.grower_id else "", line?.tally else Tally { asked: 0 })
    top_ups = model.requests.filter(it => it.grower == i and it.round > 0).map(it => it.asked)
    expect (tally.top_ups, tally.handed_over()) == (top_ups, model.handed_over(i))
    expect tally.has_come_short() == model.has_come_short(i)
    expect sheet.blend.drawn_from(id) == seeds[i]
    expect sheet.top_up?.tally_of(id).asked
      == if model.status() is :short { some(model.top_up()[i]) } else { none }
  }
}

// ## What a librarian is told has changed

fn Saved.words(self) -> Text { "{seeds_text(@seeds)} from {plants_text(@plants)}" }

fn Model.in_blend(self, grower: Grower) -> Saved? {
  if @is_aside[Int(grower)] { none } else { @saved[Int(grower)] }
}

fn Model.goal(self) -> Text { "{seeds_text(@size)} and {plants_text(@fewest_plants)}" }

// Each thing that could be said about a grower, and whether it's so.
fn statements(grower: Grower, reviewed: Model, now: Model) -> List<(Text, Bool)> {
  (name, i) = (grower.name, Int(grower))
  (was, saved) = (reviewed.saved[i]?.words() else "", now.saved[i]?.words() else "")
  (was_aside, is_aside) = (reviewed.is_aside[i], now.is_aside[i])
  (was_held, held) = (reviewed.saved[i]?.held_back else 0, now.saved[i]?.held_back else 0)
  new_number: Text = "went from holding back {seeds_text(was_held)} to {held}."
  [
    (
      "{name}'s {saved} came into the blend.",
      reviewed.in_blend(grower) is none and now.in_blend(grower) is not none,
    ),
    ("{name} changed {was} to {saved}.", was != saved and was_held == held),
    ("{name} changed {was} to {saved}, and {new_number}", was != saved and was_held != held),
    ("{name} {new_number}", was == saved and was_held != held),
    ("{name} withdrew {was}.", saved == ""),
    (
      "{name}'s return was edited. Its counts are the same, so check its note.",
      was == saved and was_held == held,
    ),
    ("{name}'s return was set aside.", is_aside and not was_aside),
    ("{name}'s return was put back.", was_aside and not is_aside),
    ("{name}'s return is new or edited, and is set aside.", is_aside),
  ]
}

fn check_changes(told: [Text], reviewed: Model, now: Model) {
  new_target: Text = "The target went from {reviewed.goal()} to {now.goal()}."
  var possible = Grower.all.flat_map(grower => statements(grower, reviewed, now))
  possible.push((new_target, true))
  possible.push(
    (
      "The blend has the same returns. Perhaps a change was undone, or was to one that's set aside.",
      Grower.all.all(grower => reviewed.in_blend(grower) == now.in_blend(grower)),
    )
  )

  // All that's said is so, and all that alters the blend is said.
  for sentence in told { expect possible.has((sentence, true)) }
  expect told.is_empty() == (now.status() is not :changed)
  expect told.has(new_target) == (reviewed.goal() != now.goal())
  for grower in Grower.all {
    if reviewed.in_blend(grower) == now.in_blend(grower) { continue }
    expect told.any(sentence => sentence.starts_with(grower.name))
  }
}

// ## Seasons

fn open_library() -> Library {
  librarians: List<TestClient> = [signed_in("admin"), invited("liz", :librarian).0]
  beans = open_beans(librarians[0], seeds: 4, fewest_plants: 2)
  Library { beans, growers: Grower.all.map(it => joined(it.name)), librarians }
}

// Chance seldom takes a batch to its end, so each season also has a review, a Confirm and its
// ticks.
test "the server agrees with a plain model of a season" (
  counts: [(Count, Count); 3],
  collecting: Actions,
  interruption: Action?,
  afterward: Actions,
) with scenarios {
  set_time_limit(2m)
  play(() => {
    var library = open_library()
    var actions = List<Action>(), model = Model {}
    for i, (plants, spare) in counts { actions.push(:save(Grower.all[i], plants, spare)) }
    actions.extend(collecting)
    actions.push(:review(:liz))
    if interruption is some(action) { actions.push(action) }
    actions.push(:confirm(:liz))
    actions.extend(afterward)
    for grower in Grower.all { actions.push(:tick(grower, true)) }
    for action in actions { library.play_out(edit model, action) }
  })
}

// Everyone who was asked is ticked off, and then one of them turns out to have come short.
data Round { who: Came, came: Came, held_back: (Grower, Held)?, interruption: Action? }

// Everyone has some seed to spare, or chance would seldom allow a second top-up.
test "the server agrees with the model while a jar is topped up again and again" (
  counts: [(Count, Count); 3],
  size: Count,
  held_at_first: (Grower, Held),
  rounds: [Round; 3],
  afterward: Action,
) with scenarios {
  set_time_limit(2m)
  play(() => {
    var library = open_library()
    var model = Model {}
    for i, (plants, spare) in counts {
      library.play_out(edit model, :save(Grower.all[i], plants, max(spare, 4)))
    }

    // Seed that's held back until the blend is confirmed leaves the others further ahead.
    (holder, held) = held_at_first
    opening: [Action] = [
      :retarget(2, size),
      :hold_back(holder, held),
      :review(:liz),
      :confirm(:liz),
      :hold_back(holder, 0),
    ]
    for action in opening { library.play_out(edit model, action) }
    for round in rounds {
      asked = Grower.all.filter(grower => model.last_asked(grower) > 0)
      for grower in asked { library.play_out(edit model, :tick(grower, true)) }
      short = asked[round.who % asked.size]
      came = round.came % model.last_asked(short)
      library.play_out(edit model, :count(short, came))
      if round.held_back is some((grower, seeds)) {
        library.play_out(edit model, :hold_back(grower, seeds))
      }

      if round.interruption is some(action) { library.play_out(edit model, action) }
      library.play_out(edit model, :top_up)
    }

    for action in [Action.finish, afterward] { library.play_out(edit model, action) }
  })
}

// Chance seldom has a number and a count run into each other. Ann's share is 3 of her 5 seeds.
test "the server agrees with the model on any number, between any two counts" with scenarios {
  set_time_limit(5m)
  counts: [Action] = [:tick(:ann, false), :count(:ann, 0), :count(:ann, 2), :tick(:ann, true)]
  (first, held, second) = (counts[each(0..4)], each(0..6), counts[each(0..4)])
  play(() => {
    var library = open_library()
    var model = Model {}
    actions: [Action] = [
      :save(:ann, 3, 3), :save(:bo, 1, 6), :review(:liz), :confirm(:liz), :tick(:bo, true),
      first, :hold_back(:ann, held), second, :top_up, :hold_back(:ann, 5),
    ]
    for action in actions { library.play_out(edit model, action) }
  })
}

// Ann can meet the target alone, so the review begins however Bo's return stands.
test "a librarian is told just what changed, after any two changes to a return" with scenarios {
  set_time_limit(5m)
  past: [List<Action>] = [
    [],
    [:save(:bo, 2, 3)],
    [:save(:bo, 2, 3), :hold_back(:bo, 2)],
    [:save(:bo, 2, 3), :set_aside(:bo)],
    [:save(:bo, 2, 3), :set_aside(:bo), :withdraw(:bo)],
  ]
  changes: [Action] = [
    :save(:bo, 2, 3),
    :save(:bo, 3, 3),
    :hold_back(:bo, 1),
    :withdraw(:bo),
    :set_aside(:bo),
    :put_back(:bo),
    :disable(:bo),
    :retarget(3, 3),
  ]
  before_review = past[each(0..past.size)]
  during_review = [changes[each(0..changes.size)], changes[each(0..changes.size)]]
  play(() => {
    var library = open_library()
    var model = Model {}
    library.play_out(edit model, :save(:ann, 6, 6))
    for action in before_review { library.play_out(edit model, action) }
    library.play_out(edit model, :review(:liz))
    reviewed = copy model
    for action in during_review {
      library.play_out(edit model, action)
      told = library.librarians[1].send(Server.desk.sheet(library.beans)).changes
      check_changes(told, reviewed, model)
    }
  })
}
