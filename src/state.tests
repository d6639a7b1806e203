// These tests break each rule in `State.rules` on purpose. The routes never do, so nothing else
// would notice if a rule were weakened or removed.
import ./access { Role }
import ./pipe { Reroute }
import ./property { Form }
import ./survey { Survey }

const note = Property {
  form: Form { shape: :stretch, single_valued: true },
  values: :text,
  unit: none,
  must_cover: false,
}

fn pipe_with(name: Text, form: Form) -> Pipe {
  var known = Survey(100)
  known.apply(name, form, 0, 50, :record(:text("old")))
  Pipe { name: "High Street", survey: known, revision: 1 }
}

const entry = LogEntry {
  at: Moment.epoch(),
  by: "ann",
  note: "",
  work: :reroute(Reroute { from_cm: 0, to_cm: 1, new_length_cm: 1 }),
}

fn view_by(author: Str) -> View {
  View { name: "No notes", author, condition: :unknown("note") }
}

fn sample() -> State {
  var state = State {}
  state.properties.put("note", note)
  state.pipes.put("p", pipe_with("note", note.form))
  state.log.put(("p", 1), entry)
  state.views.put("v", view_by("bo"))
  state
}

// Returns whether the rules let Ann make this edit to the sample, if she has this role.
fn is_allowed(role: Role, make_edit: fn(edit State)) -> Bool {
  before = sample()
  var after = copy before, tx = saved_state.fake_tx("ann", Moment.epoch(), role.rank)
  make_edit(edit after)
  saved_state.run_rules(before, after, edit tx)
  tx.broken_rule is none
}

test "only administrators define properties" {
  role = each(Role.all)
  expect is_allowed(role, state => state.properties.put("a", note)) == (role is :administrator)
}

test "a property that's in use stays, and keeps its form" {
  points = Property { ..note, form: Form { ..note.form, shape: :point } }
  expect not is_allowed(:administrator, state => state.properties.put("note", points))

  (drops_pipe, drops_view) = (each(false, true), each(false, true))
  allowed = is_allowed(:administrator, state => {
    if drops_pipe { state.pipes.remove("p") }
    if drops_view { state.views.remove("v") }
    state.properties.remove("note")
  })

  expect allowed == (drops_pipe and drops_view)
}

test "there are at most 1,000 properties" {
  count = each(999, 1_000)
  expect is_allowed(
    :administrator,
    state => for i in 0..count { state.properties.put("{i}", note) },
  ) == (count == 999)
}

test "only surveyors change pipes, and only administrators delete them" {
  role = each(Role.all)
  emptied = Pipe { ..pipe_with("note", note.form), survey: Survey(100) }
  expect is_allowed(role, state => state.pipes.put("p", emptied)) == (role is not :planner)
  expect is_allowed(role, state => state.pipes.remove("p")) == (role is :administrator)
}

test "a pipe keeps each property in the form that it's defined with" {
  several = Form { ..note.form, single_valued: false }
  expect not is_allowed(:surveyor, state => state.pipes.put("p", pipe_with("note", several)))
  expect not is_allowed(:surveyor, state => state.pipes.put("p", pipe_with("other", note.form)))
}

test "the log only grows" {
  expect not is_allowed(:administrator, state => state.log.remove(("p", 1)))
  expect not is_allowed(:administrator, state => state.log.put(("p", 1), LogEntry {
    ..entry,
    by: "bo",
  }))
}

test "a pipe's length and revision change only with an entry in its log" {
  (revision, is_logged) = (each(1, 2), each(false, true))
  allowed = is_allowed(:surveyor, state => {
    state.pipes.put("p", Pipe { name: "High Street", survey: Survey(99), revision })
    if is_logged { state.log.put(("p", 2), entry) }
  })

  expect allowed == (revision == 2 and is_logged)
}

test "planners save their own views, and only administrators change another's" {
  role = each(Role.all)
  expect is_allowed(role, state => state.views.put("w", view_by("ann"))) == (role is not :surveyor)
  expect not is_allowed(role, state => state.views.put("w", view_by("bo")))
  expect is_allowed(role, state => state.views.remove("v")) == (role is :administrator)
}

test "a person has at most 1,000 views" {
  count = each(1_000, 1_001)
  allowed =
    is_allowed(:planner, state => for i in 0..count { state.views.put("{i}", view_by("ann")) })
  expect allowed == (count == 1_000)
}

test "a pipe isn't saved by a route that measured on another revision, even if it never checked" {
  revision = each(0, 1, 2)
  var state = sample()
  emptied = Pipe { ..pipe_with("note", note.form), survey: Survey(100) }
  state.save_pipe("p", emptied, MeasuredOn(revision)) catch error.Error { status: 409, .. } {}
  expect (state.pipes.get("p") == emptied) == (revision == 1)
}
