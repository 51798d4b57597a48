// The stored data, and the rules that it follows. Rows are kept in memory, and each change is
// synced to a log on disk before its response is sent.
import server/attachments
import server/private_rows { Private }
import server/saved_state { Tx }
import server/store
import ./access
import ./analysis { Analysis }
import ./copies

pub type SampleName = Text where 1 <= it.char_count() <= 200
pub type FileName = Text where it.size <= 255

pub data Run {
  sample: SampleName,
  uploaded: Moment,
  file_name: FileName,     // The client chose this, so it's only for display.
  file: attachments.File,  // The instrument's export, as it was uploaded.
  analysis: Analysis,
  reanalysis_of: Text? = none,  // The id of the run that the file came from, which may be gone.
  copy_name: Text? = none,      // Its file's name in copies.stet. Older runs have no copy.
}

pub data RunIndexes { copy_name: store.Index<Text> }

pub RunIndexes is store.Indexes<(Text, Text), Private<Run>> {
  fn add_keys(edit self, _key: (Text, Text), stored: Private<Run>) {
    if stored.read_for_index(@copy_name).copy_name is some(name) { @copy_name.add_unique(name) }
  }
}

// A run's key is its owner and its id.
pub type State {
  pub runs: store.Table<(Text, Text), Private<Run>, store.InMemory, RunIndexes> = store.Table(),
}

pub State is store.Tables

pub const database = saved_state.Database<State>.new()

// Deletes a removed member's runs, and so their files. The library calls it as that member.
pub fn State.remove_member(edit self, edit tx: Tx, _member_id: Str) {
  State { runs: _ } = self  // A new table won't compile until it's listed here.
  viewer = access.writer_for(tx)
  for (_, stored) in @runs.remove_range(:under(tx.user_id)) {
    run = access.read_run(viewer, stored) else panic("a run is stored under its owner's name")
    if run.copy_name is some(name) { copies.erase_later(edit tx, name) }
  }
}

pub State is saved_state.Stored {
  keeps_members = true
  keeps_files = true
  keeps_jobs = true

  // This runs after every change, whichever route made it. If a rule is broken, nothing is saved.
  fn rules(before: State, after: State, edit tx: Tx) {
    State { runs } = after  // A new table won't compile until it's listed here.

    only_own_runs = runs.all_changes(before.runs, ((owner, _), _, _) => owner == tx.user_id)
    kept_only_own_runs = tx.keeps_rule("a member can change only their own runs", only_own_runs)
    proved require kept_only_own_runs

    // A run's owner decides who can read it.
    true_owner = runs.all_new_values(before.runs, row => row.owner, id => id == tx.user_id)
    kept_true_owner = tx.keeps_rule("a run belongs to the member who uploaded it", true_owner)
    proved require kept_true_owner

    never_edited = runs.all_changes(before.runs, (_, was, now) => was is none or now is none)
    kept_never_edited = tx.keeps_rule("a saved run is never edited", never_edited)
    proved require kept_never_edited

    // A request may break this rule. It has a message, so that gets 409 and not 500.
    run_count = runs.count_under(tx.user_id)
    within_limit = run_count <= 10_000 or run_count <= before.runs.count_under(tx.user_id)
    tx.guard_rule(
      "a member has at most 10,000 runs",
      within_limit,
      message: "You have too many runs.",
    )
  }
}
