// These tests break each rule in `State.rules` on purpose. The routes never do, so nothing else
// would notice if a rule were weakened or removed.
import ./access { Role }
import ./change { Earlier, Heading }
import ./history
import ./pipe { Reroute }
import ./property { Choices, Form, OneOf, Range }
import ./survey { Length, Survey }
import ./works { NewCut }

const note = Property {
  form: Form { shape: :stretch, single_valued: true },
  values: :text,
  unit: none,
  must_cover: false,
}

fn pipe_with(name: Text, form: Form) -> Pipe {
  var known = Survey(100)
  known.apply(name, form, 0, 50, :record(:text("old")))
  Pipe { name: "High Street", survey: known, revision: 1 }
}

const entry = LogEntry {
  at: Moment.epoch(),
  by: "ann",
  note: "",
  work: :reroute(Reroute { from_cm: 0, to_cm: 1, new_length_cm: 1 }),
}

fn view_by(author: Str) -> View {
  View { name: "No notes", author, condition: :unknown("note") }
}

fn sample() -> State {
  var state = State {}
  state.properties.put("note", note)
  state.pipes.put("p", pipe_with("note", note.form))
  state.log.put(("p", 1), entry)
  state.views.put("v", view_by("bo"))
  state
}

fn first_broken(role: Role, before: State, after: State) -> Text? {
  var tx = saved_state.fake_tx("ann", Moment.epoch(), role.rank)
  saved_state.run_rules(before, after, edit tx)
  tx.broken_rule.map(broken => "{broken.text()}")
}

const no_entry = "no pipe changes without an entry in the history"

// The same, but if the history's entry is all that's missing, this adds the one that a route would.
fn first_broken_with_entry(role: Role, before: State, after: State) -> Text? {
  broken = first_broken(role, before, after)
  if broken != no_entry { return broken }

  var kept = copy before
  id = if after.pipes.get("p") == before.pipes.get("p") { "q" } else { "p" }
  tx = saved_state.fake_tx("ann", Moment.epoch(), role.rank)
  history.keep(edit kept, tx, :record, id, [], it => it = copy after)
  first_broken(role, before, kept)
}

// Returns the first rule that Ann breaks by this edit to the sample, if she has this role.
fn broken_rule(role: Role, make_edit: fn(edit State)) -> Text? {
  var after = sample()
  make_edit(edit after)
  first_broken_with_entry(role, sample(), after)
}

fn is_allowed(role: Role, make_edit: fn(edit State)) -> Bool {
  broken_rule(role, make_edit) is none
}

// Saves a revision of a pipe, and a log entry for it.
fn State.put_work(edit self, id: Text, revision: Int, known: Survey, work: Work) {
  @pipes.put(id, Pipe { name: "Pipe {id}", survey: known, revision })
  @log.put((id, revision), LogEntry { ..entry, work })
}

// A survey that has the sample's note on these stretches.
fn noted(length: Length, stretches: [(Size, Size)]) -> Survey {
  var known = Survey(length)
  for (from, to) in stretches {
    known.apply("note", note.form, from, to, :record(:text("old")))
  }

  known
}

test "only administrators define properties" {
  role = each(Role.all)
  expect is_allowed(role, state => state.properties.put("a", note)) == (role is :administrator)
}

test "a property that's in use stays, and keeps its form" {
  points = Property { ..note, form: Form { ..note.form, shape: :point } }
  expect broken_rule(:administrator, state => state.properties.put("note", points))
    == "a definition only gains choices, or changes whether it must cover a pipe"

  (drops_pipe, drops_view) = (each(false, true), each(false, true))
  allowed = is_allowed(:administrator, state => {
    if drops_pipe { state.pipes.remove("p") }
    if drops_view { state.views.remove("v") }
    state.properties.remove("note")
  })

  expect allowed == (drops_pipe and drops_view)
}

fn choice_of(choices: Choices) -> Property {
  Property { ..note, values: :choice(OneOf { choices }) }
}

test "a definition only gains choices, or changes whether it must cover a pipe" {
  (iron, both) = (choice_of(["iron"]), choice_of(["iron", "steel"]))
  from_year = Property { ..note, values: :number(Range { min: 1800 }) }
  for (was, now, is_fair) in [
    (iron, both, true),
    (iron, Property { ..iron, must_cover: true }, true),
    (both, iron, false),
    (iron, choice_of(["steel"]), false),
    (iron, note, false),
    (from_year, Property { ..note, values: :number(Range { min: 1900 }) }, false),
    (from_year, Property { ..from_year, unit: "day" }, false),
    (note, Property { ..note, form: Form { ..note.form, single_valued: false } }, false),
  ] {
    var before = State {}
    before.properties.put("a", was)
    var after = copy before
    after.properties.put("a", now)
    expect (first_broken(:administrator, before, after) is none) == is_fair
  }
}

test "there are at most 1,000 properties" {
  count = each(999, 1_000)
  expect is_allowed(
    :administrator,
    state => for i in 0..count { state.properties.put("{i}", note) },
  ) == (count == 999)
}

test "only surveyors change pipes, and only administrators delete them" {
  role = each(Role.all)
  emptied = Pipe { ..pipe_with("note", note.form), survey: Survey(100) }
  expect is_allowed(role, state => state.pipes.put("p", emptied)) == (role is not :planner)
  expect is_allowed(role, state => state.pipes.remove("p")) == (role is :administrator)
}

test "a pipe keeps each property in the form that it's defined with" {
  several = Form { ..note.form, single_valued: false }
  expect not is_allowed(:surveyor, state => state.pipes.put("p", pipe_with("note", several)))
  expect not is_allowed(:surveyor, state => state.pipes.put("p", pipe_with("other", note.form)))
}

test "the log only grows" {
  expect broken_rule(:administrator, state => state.log.remove(("p", 1))) == "the log only grows"

  forged = LogEntry { ..entry, by: "bo" }
  expect broken_rule(:administrator, state => state.log.put(("p", 1), forged))
    == "the log only grows"
}

test "a pipe's length and revision change only with an entry in its log" {
  (revision, is_logged) = (each(1, 2), each(false, true))
  allowed = is_allowed(:surveyor, state => {
    state.pipes.put("p", Pipe { name: "High Street", survey: noted(99, [(0, 50)]), revision })
    shortened = LogEntry { ..entry, work: :cut(Cut { from_cm: 99, to_cm: 100 }) }
    if is_logged { state.log.put(("p", 2), shortened) }
  })

  expect allowed == (revision == 2 and is_logged)

  unexplained = Pipe { name: "Mill Lane", survey: Survey(1), revision: 1 }
  expect broken_rule(:surveyor, state => state.pipes.put("q", unexplained))
    == "a pipe's revision is the number of entries in its log"

  shorter = Pipe { ..pipe_with("note", note.form), survey: noted(99, [(0, 50)]) }
  expect broken_rule(:surveyor, state => state.pipes.put("p", shorter))
    == "each cut or reroute takes a pipe to its next revision"
}

test "each cut or reroute takes a pipe to its next revision" {
  broken = broken_rule(:surveyor, state => {
    for revision in [2, 3] {
      state.put_work("p", revision, noted(100, [(1, 50)]), entry.work)
    }
  })

  expect broken == "each cut or reroute takes a pipe to its next revision"
}

const not_as_logged = "a logged work leaves just the pipes that it says"

fn rerouting_to(known: Survey) -> Text? {
  work = Work.reroute(Reroute { from_cm: 10, to_cm: 20, new_length_cm: 15 })
  broken_rule(:surveyor, state => state.put_work("p", 2, known, work))
}

test "a logged reroute can't keep the old material, or lose or misplace the rest" {
  expect rerouting_to(noted(105, [(0, 10), (25, 55)])) is none
  for wrong in [
    noted(105, [(0, 55)]),
    noted(105, [(0, 11), (25, 55)]),
    noted(105, [(0, 10), (25, 50)]),
    noted(105, [(0, 10)]),
    noted(100, [(0, 10), (25, 55)]),
  ] {
    expect rerouting_to(wrong) == not_as_logged
  }
}

// The log says that 20 to 30 was cut out of "p", and that the rest became "q".
fn cutting_into(first: Survey, second: Survey?, source: Text = "p") -> Text? {
  broken_rule(:surveyor, state => {
    state.put_work("p", 2, first, :cut(Cut { from_cm: 20, to_cm: 30, new_pipe: "q" }))
    split = Work.split_off(SplitOff { pipe: source, from_cm: 30 })
    if second is some(known) { state.put_work("q", 1, known, split) }
  })
}

test "a logged cut saves each piece under the right pipe" {
  (first, second) = (noted(20, [(0, 20)]), noted(70, [(0, 20)]))
  expect cutting_into(first, second) is none
  expect cutting_into(second, first) == not_as_logged
  expect cutting_into(Survey(20), second) == not_as_logged
  expect cutting_into(first, noted(70, [(0, 30)])) == not_as_logged
  expect cutting_into(first, none) == not_as_logged
  expect cutting_into(first, second, source: "r") == not_as_logged
}

test "a cut isn't logged without its pieces, or a piece without its cut" {
  for (id, revision, known, work) in [
    ("p", 2, noted(20, [(0, 20)]), Work.cut(Cut { from_cm: 20, to_cm: 30 })),
    ("p", 2, noted(70, [(0, 50)]), Work.cut(Cut { from_cm: 0, to_cm: 30 })),
    ("q", 1, noted(70, [(0, 20)]), Work.split_off(SplitOff { pipe: "p", from_cm: 30 })),
    ("q", 1, Survey(1), entry.work),
  ] {
    expect broken_rule(:surveyor, state => state.put_work(id, revision, known, work))
      == not_as_logged
  }

  expect broken_rule(:surveyor, state => state.log.put(("p", 2), entry)) == not_as_logged
}

test "a work isn't logged on a pipe that stays at its revision" {
  var before = sample()
  before.pipes.put("q", Pipe { name: "Mill Lane", survey: Survey(100) })
  var after = copy before

  // Nothing is known of the pipe, so it would look the same after this reroute.
  after.log.put(("q", 0), entry)
  expect first_broken(each(Role.all), before, after) is not none
}

test "a pipe and its log only move on together, by one revision and for a surveyor" {
  (role, revision) = (each(Role.all), each(-1..3))
  logged = [-1, 0, 1, 2].filter(_ => each(false, true))
  unsurveyed = Pipe { name: "Mill Lane", survey: Survey(100) }
  var before = sample()
  before.pipes.put("q", unsurveyed)
  var after = copy before
  if revision != 0 { after.pipes.put("q", Pipe { ..unsurveyed, revision }) }
  for number in logged { after.log.put(("q", number), entry) }

  is_unchanged = revision == 0 and logged.is_empty()
  is_one_work = revision == 1 and logged == [1] and role is not :planner
  expect (first_broken_with_entry(role, before, after) is none) == (is_unchanged or is_one_work)
}

test "planners save their own views, and only administrators change another's" {
  role = each(Role.all)
  expect is_allowed(role, state => state.views.put("w", view_by("ann"))) == (role is not :surveyor)
  expect not is_allowed(role, state => state.views.put("w", view_by("bo")))
  expect is_allowed(role, state => state.views.remove("v")) == (role is :administrator)
}

const not_in_step = "a version goes up just when the pipes or its view change"

test "a view isn't changed without a later version" {
  version = each(-1, 0, 1)
  changed = View { ..view_by("bo"), condition: :opposite(:unknown("note")), version }
  expect broken_rule(:administrator, state => state.views.put("v", changed))
    == if version == 1 { none } else { not_in_step }
}

test "the pipes' version stays while they're left alone" {
  expect broken_rule(:administrator, state => state.pipes_version += each(-1, 1)) == not_in_step
}

test "a version goes up even if the clock goes back, and isn't given again after a restore" {
  at = Moment.epoch() + 24h
  (backed_up, lost) = (5, next_version(5, saved_state.fake_tx("ann", at)))
  expect next_version(lost, saved_state.fake_tx("ann", at - 1h)) > lost
  expect next_version(backed_up, saved_state.fake_tx("ann", at + 1s)) > lost
}

test "a person has at most 1,000 views" {
  count = each(1_000, 1_001)
  allowed =
    is_allowed(:planner, state => for i in 0..count { state.views.put("{i}", view_by("ann")) })
  expect allowed == (count == 1_000)
}

test "a pipe isn't saved by a route that measured on another revision, even if it never checked" {
  revision = each(0, 1, 2)
  var state = sample()
  emptied = Pipe { ..pipe_with("note", note.form), survey: Survey(100) }
  state.save_pipe("p", emptied, MeasuredOn(revision)) catch error.Error { status: 409, .. } {}
  expect (state.pipes.get("p") == emptied) == (revision == 1)
}

const by_ann = Change { at: Moment.epoch(), by: "ann", kind: :add, request: "\{}", pipe: "r" }

test "no pipe changes without an entry in the history" {
  (way, is_another_pipes) = (each(0..3), each(false, true))
  var after = sample()
  match way {
    0 => after.add_pipe("q", Pipe { name: "Mill Lane", survey: Survey(1) })
    1 => _ = after.rename_pipe("p", "Low Street")
    else => after.delete_pipe("p")
  }

  if is_another_pipes { after.add_change(by_ann) }
  expect first_broken(:administrator, sample(), after) == no_entry
}

test "the history only grows, by the next number, and says who and when" {
  var before = sample()
  before.add_change(Change { ..by_ann, by: "bo" })
  removed: Change? = none
  for (number, saved, is_fair) in [
    (2, some(by_ann), true),
    (3, by_ann, false),
    (1, by_ann, false),
    (1, removed, false),
    (2, Change { ..by_ann, by: "bo" }, false),
    (2, Change { ..by_ann, at: Moment.epoch() + 1s }, false),
  ] {
    var after = copy before
    if saved is some(made) { after.changes.put(number, made) } else { after.changes.remove(number) }
    expect (first_broken(:administrator, before, after) is none) == is_fair
  }
}

test "a change leads back to just the pipes that it found" {
  was = pipe_with("note", note.form)
  var after = sample()
  after.pipes.put("p", Pipe { ..was, survey: noted(100, [(10, 60)]) })
  right = change.difference(Pair { first: was }, :unmoved, Pair { first: after.pipes.get("p") })
    else panic("there was a pipe")
  for earlier in [
    some(right),
    none,
    Earlier { ..right, first: Heading { name: "Low Street", revision: 1 } },
    Earlier { ..right, first: Heading { ..right.first, revision: 0 } },
    Earlier { ..right, lost: noted(100, [(0, 9)]) },
    Earlier { ..right, gained: Survey(100) },
  ] {
    var kept = copy after
    kept.add_change(Change { ..by_ann, kind: :record, pipe: "p", earlier })
    expect first_broken(:surveyor, sample(), kept)
      == if earlier == right { none } else { "a change leads back to just the pipes that it found" }
  }
}

test "a property says which change it was defined after" {
  (name, defined_after) = (each("note", "new"), each(0..3))
  var before = sample()
  before.add_change(by_ann)
  var after = copy before
  after.properties.put(name, Property { ..note, defined_after })
  expect (first_broken(:administrator, before, after) is none)
    == (defined_after == if name == "new" { 1 } else { 0 })
}

fn as_ann() -> Tx {
  saved_state.fake_tx("ann", Moment.epoch(), Role.administrator.rank)
}

// Change 1 cuts "p" into itself and "q", and change 2 renames or deletes "q".
fn after_two_changes(deletes: Bool) -> State {
  var state = sample()
  tx = as_ann()
  new = NewCut { revision: MeasuredOn(1), from_cm: 20, to_cm: 30, new_pipe_name: "East" }
  _ = history.keep(edit state, tx, :cut, "p", [], it => works.cut(edit it, tx, "p", new, "q"))
  history.keep(edit state, tx, if deletes { :delete } else { :rename }, "q", [], it => {
    if deletes { it.delete_pipe("q") } else { _ = it.rename_pipe("q", "West") }
  })

  state
}

test "a surveyor removes a pipe only by undoing its cut, and never undoes a deletion" {
  (role, deletes) = (each(Role.all), each(false, true))
  var state = after_two_changes(deletes)
  for number in [2, 1] {
    before = copy state
    state.undo(as_ann(), number, "", [])
    expect (first_broken(role, before, state) is none)
      == if deletes and number == 2 { role is :administrator } else { role is not :planner }
  }
}

const not_undone = "an undo puts back what its pipes' newest standing change found"

test "an undo doesn't discard a later change that stands, or take one back twice" {
  before = after_two_changes(deletes: false)
  var after = copy before
  for number in [2, 1] { after.undo(as_ann(), number, "", []) }
  (of_rename, of_cut) = (error.found(after.changes.get(3)), error.found(after.changes.get(4)))

  var skipping = copy after
  skipping.changes.put(3, of_cut)
  skipping.changes.remove(4)
  expect first_broken(:administrator, before, skipping) == not_undone

  var once = copy before
  once.undo(as_ann(), 2, "", [])
  var twice = copy once
  twice.add_change(of_rename)
  expect first_broken(:administrator, once, twice) == not_undone
}

test "an undo restores its pipes exactly, and touches no other" {
  before = after_two_changes(deletes: false)
  var after = copy before
  after.undo(as_ann(), 2, "", [])
  (id, is_renamed) = (each("q", "p"), each(false, true))
  _ = after.pipes.update(id, it => {
    if is_renamed { it.name = "North" } else { it.survey = Survey(it.survey.length) }
  })

  expect first_broken(:administrator, before, after)
    == if id == "q" { not_undone } else { no_entry }
}

test "an undo isn't logged without being made" {
  work = Work.undo(Undo { undoes: 1 })
  expect broken_rule(:surveyor, state => state.put_work("p", 2, Survey(5), work)) == not_as_logged
}
