// What the server saves. Rows are held in memory, and each change is synced to a log on disk before
// the reply is sent. rules.stet says how they may change, and access.stet who may see them.
import server/members
import server/private_rows { Private }
import server/saved_state
import server/store
import ../share/blend { Blend, Offer }
import ../share/seeds { Harvest, Note, Target, Variety }
import ./roles { Role }
import ./rules

// A form shows the message that follows each `where`.
pub type UserName = Text
  where not it.is_blank() and it.char_count() <= 100, "Enter a name of up to 100 characters."

// The library's next jar of one variety. `instructions` tell growers how to hand their seed over.
pub data Batch { variety: Variety, target: Target, instructions: Note, opened_at: Moment }

pub data BatchIndexes { open_variety: store.Index<(Text, Text)> }

pub BatchIndexes is store.Indexes<Text, Batch> {
  fn add_keys(edit self, _id: Text, batch: Batch) { @open_variety.add_unique(batch.variety.key()) }
}

// What one grower saved for one batch. It's of that batch's variety. A note may say where they live
// or garden, so it's private.
pub data Return { harvest: Harvest, note: Private<Note> }

pub data ReturnIndexes { grower: store.Index<Text> }

pub ReturnIndexes is store.Indexes<(Text, Text), Return> {
  fn add_keys(edit self, key: (Text, Text), _saved: Return) { @grower.add(key.1) }
}

pub type State {
  // By user id. Show these to others, and not email addresses.
  pub names: store.Table<Text, UserName> = store.Table(),
  pub batches: store.Table<Text, Batch, store.InMemory, BatchIndexes> = store.Table(),  // by id
  // By batch id and grower id.
  pub returns: store.Table<(Text, Text), Return, store.InMemory, ReturnIndexes> = store.Table(),
}

pub State is store.Tables

pub const database = saved_state.Database<State>.new()

// Users sign in with an email address that they've shown is theirs. Their session is in a cookie.
pub const store_options: saved_state.Options = saved_state.Options {
  members: members.Options {
    token_transport: :cookie,
    names: :confirmed_emails,
    // So that an admin who leaves can be removed by another. Any admin can then demote or disable
    // the rest, so say that in your README.
    top_role: Role.admin.rank(),
  },
}

pub State is saved_state.Stored {
  keeps_members = true
  keeps_jobs = true
  staff_role = Role.librarian.rank()  // The lowest rank for an export that takes `Staff`.

  // This runs after every change, whichever mutation, job or sign-up made it. If a rule is broken,
  // nothing is saved. A `proved require` has `stet prove` show that no mutation can break it.
  fn rules(before: State, after: State, edit tx: saved_state.Tx) {
    // A new table won't compile until it's listed here. Give it a rule first.
    State { names: _, batches: _, returns: _ } = after

    tx.guard_rule(
      "only a librarian can set someone else's name",
      rules.names_are_own(before, after, tx),
    )

    kept_batches = tx.keeps_rule(
      "only a librarian can open or change a batch",
      rules.librarians_run_batches(before, after, tx),
    )
    proved require kept_batches

    kept_returns = tx.keeps_rule(
      "only its grower can change what a return says",
      rules.growers_own_returns(before, after, tx),
    )
    proved require kept_returns

    kept_variety = tx.keeps_rule(
      "a batch is never removed, and keeps its variety",
      rules.varieties_are_fixed(before, after),
    )
    proved require kept_variety

    kept_open = tx.keeps_rule("a return is for a batch", rules.returns_have_batches(before, after))
    proved require kept_open
  }
}

// The blend that a batch's returns would make now.
pub fn State.draft_blend(self, batch_id: Str, target: Target) -> Blend {
  rows = @returns.all().under(batch_id).to_list()
  Blend(target, rows.map(((key, saved)) => Offer { grower_id: key.1, harvest: saved.harvest }))
}
