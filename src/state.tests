// These tests break each rule in `State.rules` on purpose. The routes never do, so nothing else
// would notice if a rule were weakened or removed.
import ./access { Role }
import ./property { Form }
import ./survey { Survey }

const note = Property {
  form: Form { shape: :stretch, single_valued: true },
  values: :text,
  unit: none,
  must_cover: false,
}

fn pipe_with(name: Text, form: Form) -> Pipe {
  var known = Survey(100)
  known.apply(name, form, 0, 50, :record(:text("old")))
  Pipe { name: "High Street", survey: known }
}

fn sample() -> State {
  var state = State {}
  state.properties.put("note", note)
  state.pipes.put("p", pipe_with("note", note.form))
  state
}

// Returns whether the rules let Ann make this edit to the sample, if she has this role.
fn is_allowed(role: Role, make_edit: fn(edit State)) -> Bool {
  before = sample()
  var after = copy before, tx = saved_state.fake_tx("ann", Moment.epoch(), role.rank)
  make_edit(edit after)
  saved_state.run_rules(before, after, edit tx)
  tx.broken_rule is none
}

test "only administrators define properties" {
  role = each(Role.all)
  expect is_allowed(role, state => state.properties.put("a", note)) == (role is :administrator)
}

test "there are at most 1,000 properties" {
  count = each(999, 1_000)
  expect is_allowed(
    :administrator,
    state => for i in 0..count { state.properties.put("{i}", note) },
  ) == (count == 999)
}

test "only surveyors change pipes, and only administrators delete them" {
  role = each(Role.all)
  emptied = Pipe { ..pipe_with("note", note.form), survey: Survey(100) }
  expect is_allowed(role, state => state.pipes.put("p", emptied)) == (role is not :planner)
  expect is_allowed(role, state => state.pipes.remove("p")) == (role is :administrator)
}

test "a pipe keeps each property in the form that it's defined with" {
  several = Form { ..note.form, single_valued: false }
  expect not is_allowed(:surveyor, state => state.pipes.put("p", pipe_with("note", several)))
  expect not is_allowed(:surveyor, state => state.pipes.put("p", pipe_with("other", note.form)))
}
