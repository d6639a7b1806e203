// These tests break each rule in `State.rules` on purpose. The routes never do, so nothing else
// would notice if a rule were weakened or removed.
import ./access { Role }
import ./property { Form }

const note = Property {
  form: Form { shape: :stretch, single_valued: true },
  values: :text,
  unit: none,
  must_cover: false,
}

fn sample() -> State {
  var state = State {}
  state.properties.put("note", note)
  state
}

// Returns whether the rules let Ann make this edit to the sample, if she has this role.
fn is_allowed(role: Role, make_edit: fn(edit State)) -> Bool {
  before = sample()
  var after = copy before, tx = saved_state.fake_tx("ann", Moment.epoch(), role.rank)
  make_edit(edit after)
  saved_state.run_rules(before, after, edit tx)
  tx.broken_rule is none
}

test "only administrators define properties" {
  role = each(Role.all)
  expect is_allowed(role, state => state.properties.put("a", note)) == (role is :administrator)
}

test "there are at most 1,000 properties" {
  count = each(999, 1_000)
  expect is_allowed(
    :administrator,
    state => for i in 0..count { state.properties.put("{i}", note) },
  ) == (count == 999)
}
