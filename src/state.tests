// These tests break each rule in `State.rules` on purpose. The routes never do, so nothing else
// would notice if a rule were weakened or removed.
import ./curve { Curve, Reading }

// Returns whether the rules let `user_id` make this edit, starting from a State in which Ann has
// one run.
fn is_allowed(user_id: Str, make_edit: fn(edit State)) -> Bool {
  var before = State {}
  add_run(edit before, "ann", 0)
  var after = copy before, tx = saved_state.fake_tx(user_id, Moment.epoch())
  make_edit(edit after)
  saved_state.run_rules(before, after, edit tx)
  tx.broken_rule is none  // It's an Error, whose text() is the rule's message, or else its name.
}

fn a_run(sample: SampleName = "vinegar") -> Run {
  measured = Curve([Reading { row: 1, volume: 0, ph: 2 }, Reading { row: 2, volume: 1, ph: 12 }])
  Run {
    sample,
    uploaded: Moment.epoch(),
    file_name: "run.csv",
    file: attachments.fake_file(),
    analysis: Analysis(measured, [0.5], 0.1, 0.5),
  }
}

fn add_run(edit state: State, owner: Str, number: Int) {
  state.runs.put((owner, "{number}"), Private(owner, a_run()))
}

test "a member can change only their own runs" {
  expect is_allowed("ann", state => state.runs.remove(("ann", "0")))
  expect not is_allowed("bo", state => state.runs.remove(("ann", "0")))
  expect not is_allowed("bo", state => add_run(edit state, "ann", 1))
}

test "a run belongs to the member who uploaded it" {
  run = Private("ann", a_run())
  expect not is_allowed("bo", state => state.runs.insert(("bo", "1"), run))
}

test "a saved run is never edited" {
  renamed = Private("ann", a_run("lemon juice"))
  expect not is_allowed("ann", state => state.runs.put(("ann", "0"), renamed))
}

test "a member has at most 10,000 runs" {
  expect is_allowed("ann", state => for i in 1..10_000 { add_run(edit state, "ann", i) })
  expect not is_allowed("ann", state => for i in 1..10_001 { add_run(edit state, "ann", i) })
}

test "a removed member's runs are deleted, and nobody else's are" {
  var state = State {}, tx = saved_state.fake_tx("ann", Moment.epoch())
  for owner in ["ann", "bo"] { add_run(edit state, owner, 0) }
  state.remove_member(edit tx, "ann")
  expect state.runs.size() == 1 and state.runs.has(("bo", "0"))
}
