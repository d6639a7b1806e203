// The rules that every change to the tables has to pass. src/state.tests breaks each on purpose.
part of state

pub State is saved_state.Stored {
  keeps_members = true

  fn add_to_change(before: State, edit after: State, edit tx: Tx) {
    if not after.pipes.all_changes(before.pipes, (_, was, now) => was == now) {
      after.pipes_version = next_version(before.pipes_version, tx)
    }
  }

  fn rules(before: State, after: State, edit tx: Tx) {
    // A new table won't compile until it's listed here.
    State {
      properties: _,
      pipes: _,
      log: _,
      views: _,
      pipes_version: _,
      changes: _,
      password_keys: _,
    } = after

    property_rules(before, after, edit tx)
    pipe_rules(before, after, edit tx)
    log_rules(before, after, edit tx)
    view_rules(after, edit tx)

    // These are also proved for every route, which only works in this function.
    kept_definers = tx.keeps_rule(
      "only administrators define properties",
      is_defined_by_administrator(before, after, tx),
    )
    proved require kept_definers

    kept_surveyors = tx.keeps_rule(
      "only surveyors change pipes, and only administrators delete them",
      is_surveyed_by_surveyor(before, after, tx),
    )
    proved require kept_surveyors

    kept_planners = tx.keeps_rule(
      "planners save their own views, and only administrators change another's",
      is_saved_by_planner(before, after, tx),
    )
    proved require kept_planners

    kept_definitions = tx.keeps_rule(
      "a definition only gains choices, or changes whether it must cover a pipe",
      definitions_only_grow(before, after),
    )
    proved require kept_definitions

    kept_log = tx.keeps_rule("the log only grows", after.log.all_old_rows(before.log, _ => false))
    proved require kept_log

    kept_revisions = tx.keeps_rule(
      "each cut or reroute takes a pipe to its next revision",
      revisions_move_on(before, after),
    )
    proved require kept_revisions

    kept_works = tx.keeps_rule(
      "a logged work leaves just the pipes that it says",
      works_are_carried_out(before, after),
    )
    proved require kept_works

    kept_versions = tx.keeps_rule(
      "a version goes up just when the pipes or its view change",
      versions_follow_changes(before, after),
    )
    proved require kept_versions

    kept_history = tx.keeps_rule(
      "the history only grows, by the next number, and says who and when",
      history_grows(before, after, tx),
    )
    proved require kept_history

    kept_entries = tx.keeps_rule(
      "no pipe changes without an entry in the history",
      changed_pipes_have_entry(before, after),
    )
    proved require kept_entries

    kept_undos = tx.keeps_rule(
      "an undo puts back what its pipes' newest standing change found",
      undo_is_carried_out(before, after),
    )
    proved require kept_undos

    tx.guard_rule("a change leads back to just the pipes that it found", leads_back(before, after))
  }
}

fn property_rules(before: State, after: State, edit tx: Tx) {
  stays_if_used = after.properties.all_changes(before.properties, (name, was, now) => {
    was is none or now is not none or not after.uses_property(name)
  })

  tx.guard_rule("a property that's in use stays", stays_if_used)

  is_dated = after.properties.all_changes(before.properties, (_, was, now) => {
    (now else return true).defined_after == (was?.defined_after else before.last_change())
  })

  tx.guard_rule("a property says which change it was defined after", is_dated)

  tx.guard_rule(
    "there are at most 1,000 properties",
    after.properties.size() <= 1_000,
    message: "There are too many properties.",
  )
}

fn pipe_rules(before: State, after: State, edit tx: Tx) {
  // With the claim on Layer, this keeps a single-valued property from having two values.
  as_defined = after.pipes.all_changes(before.pipes, (_, _, saved) => {
    layers = (saved else return true).survey.layers
    layers.all((name, each) => after.properties.get(name)?.form == each.form)
  })

  tx.guard_rule("a pipe keeps each property in the form that it's defined with", as_defined)
}

fn log_rules(before: State, after: State, edit tx: Tx) {
  counts_entries = after.pipes.all_changes(before.pipes, (id, _, now) => {
    (now else return true).revision == after.log.count_under(id)
  })

  tx.guard_rule("a pipe's revision is the number of entries in its log", counts_entries)
}

fn view_rules(after: State, edit tx: Tx) {
  tx.guard_rule(
    "a person has at most 1,000 views",
    after.views.count_by(it => it.author, tx.user_id) <= 1_000,
    message: "You have too many views.",
  )
}

fn is_defined_by_administrator(before: State, after: State, tx: Tx) -> Bool {
  may_define = access.may(tx, :define_properties)
  after.properties.all_changes(before.properties, (_, _, _) => may_define)
}

fn is_surveyed_by_surveyor(before: State, after: State, tx: Tx) -> Bool {
  mistake = undone_change(before, after)
  may_undo = if mistake is some(made) {
    access.may(tx, access.needed_to_undo(made.kind))
  } else {
    true
  }

  may_undo and after.pipes.all_changes(before.pipes, (id, _, saved) => {
    // Undoing a cut removes its second pipe, but what's on it goes back to the first.
    is_deleted = saved is none and mistake?.second_pipe != id
    access.may(tx, if is_deleted { :delete_pipes } else { :survey })
  })
}

fn is_saved_by_planner(before: State, after: State, tx: Tx) -> Bool {
  after.views.all_old_rows(before.views, row => access.may_change_view(tx, row.author))
    and after.views.all_new_values(
      before.views,
      row => row.author,
      author => author == tx.user_id and access.may(tx, :save_views),
    )
}

// Any other change could alter what a saved record or view means, or make it invalid.
fn definitions_only_grow(before: State, after: State) -> Bool {
  after.properties.all_changes(before.properties, (_, was, now) => {
    (earlier, saved) = (was else return true, now else return true)
    keeps_values = match (earlier.values, saved.values) {
      (:choice(fewer), :choice(more)) =>
        more.choices.first_items(fewer.choices.size) == fewer.choices
      else => saved.values == earlier.values
    }

    keeps_values and saved.form == earlier.form and saved.unit == earlier.unit
  })
}

// Surveyors' old distances would fit again if a revision came back.
fn revisions_move_on(before: State, after: State) -> Bool {
  after.pipes.all_changes(before.pipes, (id, was, now) => {
    (earlier, saved) = (was else return true, now else return true)
    if saved.revision == earlier.revision { return saved.survey.length == earlier.survey.length }
    saved.revision == earlier.revision + 1 and is_new_entry(before, after, id, saved.revision)
  })
}

// A reading of a view takes the same versions to mean the same matches, and any others as stale.
fn versions_follow_changes(before: State, after: State) -> Bool {
  follows_pipes = if after.pipes.all_changes(before.pipes, (_, was, now) => was == now) {
    after.pipes_version == before.pipes_version
  } else {
    after.pipes_version > before.pipes_version
  }

  follows_pipes and after.views.all_changes(before.views, (_, was, now) => {
    (earlier, saved) = (was else return true, now else return true)
    saved.version > earlier.version
  })
}

fn works_are_carried_out(before: State, after: State) -> Bool {
  after.log.all_changes(before.log, ((id, revision), _, added) => {
    is_carried_out(before, after, id, revision, (added else return true).work)
  })
}

fn is_new_entry(before: State, after: State, id: Text, revision: Int) -> Bool {
  after.log.has((id, revision)) and not before.log.has((id, revision))
}

// Does the work again from its log entry, and compares that with what's being saved. So a change
// can't also record on the new pipe, which would look just like inheriting.
fn is_carried_out(before: State, after: State, id: Text, revision: Int, work: Work) -> Bool {
  saved = after.pipes.get(id) else return false
  next_revision = (before.pipes.get(id)?.revision else 0) + 1
  saved.revision == revision == next_revision and match (before.pipes.get(id), work) {
    (some(was), :reroute(Reroute { from_cm, to_cm, new_length_cm })) =>
      saved.survey == was.survey.rerouted(from_cm, to_cm, new_length_cm)
    (some(was), :cut(Cut { from_cm, to_cm, new_pipe })) => {
      Pieces { upstream, downstream } = was.survey.cut(from_cm, to_cm)
      match (upstream, downstream, new_pipe) {
        (some(only), none, none) | (none, some(only), none) => saved.survey == only
        (some(first), some(second), some(new_id)) => saved.survey == first
          and after.pipes.get(new_id)?.survey == second
          and is_new_entry(before, after, new_id, 1)
          and after.log.get((new_id, 1))?.work
            == Work.split_off(SplitOff { pipe: id, from_cm: to_cm })
        else => false
      }
    }

    // The cut's own entry checks what's on this pipe.
    (none, :split_off(SplitOff { pipe: source, .. })) => after.pipes.get(source) is some(rest)
      and is_new_entry(before, after, source, rest.revision)
      and after.log.get((source, rest.revision))?.work is some(:cut(cut))
      and cut.new_pipe == id

    // The rule for an undo checks what's on the pipe.
    (some(_), :undo(Undo { undoes })) =>
      new_change(before, after) is some(made) and made.undoes == undoes and made.pipe == id
    else => false
  }
}

fn history_grows(before: State, after: State, tx: Tx) -> Bool {
  after.changes.all_changes(before.changes, (number, was, now) => {
    was is none
      and number == before.last_change() + 1
      and now is some(made)
      and made.by == tx.user_id
      and made.at == tx.now
  })
}

fn new_change(before: State, after: State) -> Change? {
  number = before.last_change() + 1
  if before.changes.has(number) { none } else { after.changes.get(number) }
}

fn changed_pipes_have_entry(before: State, after: State) -> Bool {
  after.pipes.all_changes(before.pipes, (id, _, _) => {
    new_change(before, after) is some(made) and (made.pipe == id or made.second_pipe == id)
  })
}

fn undone_change(before: State, after: State) -> Change? {
  before.changes.get(try new_change(before, after)?.undoes)
}

// The undo's entry names the same pipes as the mistake's, so no other pipe can change.
fn undo_is_carried_out(before: State, after: State) -> Bool {
  made = new_change(before, after) else return true
  number = made.undoes else return made.kind is not :undo
  mistake = before.changes.get(number) else return false
  made.kind is :undo
    and made.pipe == mistake.pipe
    and made.second_pipe == mistake.second_pipe
    and before.is_undoable(number, mistake)
    and before.in_the_way(number, mistake) is none
    and before.has_properties_lost_by(number, mistake)
    and after.pipes_of(mistake)
      == Pair { first: pipe_after_undo(mistake, before.pipes_of(mistake)) }
}

// The past is worked out by rewinding changes, so this is what keeps it from ever changing.
fn leads_back(before: State, after: State) -> Bool {
  made = new_change(before, after) else return true
  made.rewound(after.pipes_of(made)) == before.pipes_of(made)
}
