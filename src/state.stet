// What the server saves. Rows are held in memory, and each change is synced to a log on disk before
// the reply is sent. state/rule_list.stet says how they may change, and access.stet who may see
// them. The other files in state/ read them.
import server/members
import server/private_rows { Private }
import server/saved_state
import server/store
import ../share/blend { Blend, Offer }
import ../share/jar { Jar, Part, Tally }
import ../share/portions { Portions }
import ../share/seeds { Harvest, HeldBack, Note, Reason, SeedsCame, Target, Variety, name_key }
import ./roles { Role }
import ./rules

part state/rule_list, state/blends, state/jars, state/held_seed

// A form shows the message that follows each `where`.
pub type UserName = Text
  where not it.is_blank() and it.char_count() <= 100, "Enter a name of up to 100 characters."

pub data NameIndexes { namesakes: store.Index<Text> }

pub NameIndexes is store.Indexes<Text, UserName> {
  fn add_keys(edit self, _id: Text, name: UserName) { @namesakes.add(name_key(name)) }
}

// The blend that a librarian is looking over, as it was at that revision of its batch.
pub data Review { librarian_id: Text, revision: Int, blend: Blend }

pub type Stage =
  | collecting
  | in_review(Review)
  | confirmed(review: Review, at: Moment)
  | called_off(at: Moment)

// The library's next jar of one variety.
pub data Batch {
  variety: Variety,
  target: Target,
  instructions: Note,  // These tell growers how to hand their seed over.
  opened_at: Moment,
  revision: Int = 0,  // This goes up whenever the target or any of the returns changes.
  stage: Stage = :collecting,
}

pub fn Batch.is_open(self) -> Bool {
  // The rules rest on this, so only this claim would notice a mistake in it.
  claim result != (@stage is :confirmed(_, _) | :called_off(_))

  @stage is :collecting | :in_review(_)
}

pub fn Batch.revised(take self) -> Batch { Batch { ..self, revision: @revision + 1 } }

// Whether nothing has changed since the review began, given the batch's draft blend. The blends are
// compared too, in case a new release has changed how they're worked out.
pub fn Review.is_current(self, batch: Batch, draft: Blend) -> Bool {
  @revision == batch.revision and @blend == draft
}

pub data BatchIndexes { open_variety: store.Index<(Text, Text)> }

pub BatchIndexes is store.Indexes<Text, Batch> {
  fn add_keys(edit self, _id: Text, batch: Batch) {
    if batch.is_open() { @open_variety.add_unique(batch.variety.key()) }
  }
}

// What one grower saved for one batch. It's of that batch's variety. A note may say where they live
// or garden, so it's private. `revision` is the batch's, as of this return's last change.
pub data Return { harvest: Harvest, note: Private<Note>, revision: Int }

pub data ReturnIndexes { grower: store.Index<Text> }

pub ReturnIndexes is store.Indexes<(Text, Text), Return> {
  fn add_keys(edit self, key: (Text, Text), _saved: Return) { @grower.add(key.1) }
}

// A jar as a top-up left it, before any of what that asked for was counted in.
pub type TopUp = Jar where it.round > 0

pub type State {
  // By user id. Only librarians see another's, and two may be the same.
  pub names: store.Table<Text, UserName, store.InMemory, NameIndexes> = store.Table(),
  pub batches: store.Table<Text, Batch, store.InMemory, BatchIndexes> = store.Table(),  // by id
  // By batch id and grower id.
  pub returns: store.Table<(Text, Text), Return, store.InMemory, ReturnIndexes> = store.Table(),
  // What growers hold back to sow, unless that's 0, by batch id and grower id. It isn't part of a
  // return, since it can still be altered once the blend is confirmed.
  pub held_back: store.Table<(Text, Text), HeldBack> = store.Table(),
  // Why a return is set aside, by batch id and grower id. This outlasts a withdrawal, so that
  // reporting again doesn't undo it.
  pub exclusions: store.Table<(Text, Text), Private<Reason>> = store.Table(),
  // How many seeds came of each request, by batch id, round and grower id. A tick is a count of all
  // that was asked for.
  pub counts: store.Table<(Text, Int, Text), SeedsCame> = store.Table(),
  // Each jar's latest top-up, by batch id.
  pub top_ups: store.Table<Text, TopUp> = store.Table(),
  // When each short jar was finished as it is, by batch id.
  pub finished: store.Table<Text, Moment> = store.Table(),
  // Ticks as earlier releases saved them. old_ticks.stet empties this before any request is served.
  pub old_ticks: store.Table<(Text, Text), Moment> = store.Table(),
}

pub State is store.Tables { old_ticks as "receipts" }

pub const database = saved_state.Database<State>.new()

// Users sign in with an email address that they've shown is theirs. Their session is in a cookie.
pub const store_options: saved_state.Options = saved_state.Options {
  members: members.Options {
    token_transport: :cookie,
    names: :confirmed_emails,
    // So that an admin who leaves can be removed by another. Any admin can then demote or disable
    // the rest.
    top_role: Role.admin.rank(),
  },
}
