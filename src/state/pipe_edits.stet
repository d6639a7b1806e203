// The only ways to add, change or delete a pipe, apart from an undo.
part of state

// The saved pipe, if it's at this revision.
pub spec fn pipe_at(state: State, id: Text, revision: MeasuredOn) -> Pipe? {
  if state.pipes.row(id)?.revision == Int(revision) { state.pipes.row(id) } else { none }
}

// Nothing has changed but this pipe, and perhaps the log.
pub spec fn changes_only(before: State, after: State, id: Text) -> Bool {
  after.pipes.differs_only_at(before.pipes, id)
    and identical(after.properties, before.properties)
    and identical(after.views, before.views)
    and after.pipes_version == before.pipes_version  // It goes up as the change ends.
}

// Returns a pipe, unless distances were measured on another revision, since they may now be
// somewhere else.
pub fn State.pipe_as_measured(self, id: Text, measured_on: MeasuredOn) -> Pipe {
  claim succeeds == (@pipes.row(id)?.revision == Int(measured_on))

  found = @pipes.get(id) else fail error.not_found()
  if Int(measured_on) != found.revision {
    fail error.conflict(
      "the pipe is at revision {found.revision}, so check your distances against its log",
      code: "stale_revision",
    )
  }

  found
}

// Apart from an undo, this is the only way to change a saved pipe's survey or revision, so no route
// can do that without saying which revision it measured on.
pub fn State.save_pipe(edit self, id: Text, take saved: Pipe, measured_on: MeasuredOn) {
  claim identical(self, old self) or (old @pipes).row(id)?.revision == Int(measured_on)

  _ = @pipe_as_measured(id, measured_on)
  @check_name(id, saved)
  @pipes.put(id, saved)
}

pub fn State.add_pipe(edit self, id: Text, take added: Pipe) {
  claim if succeeds { (old @pipes).row(id) is none }

  @check_name(id, added)
  @pipes.insert(id, added)
}

pub fn State.rename_pipe(edit self, id: Text, name: Label) -> Pipe {
  claim if succeeds {
    (old @pipes).row(id) is some(was) and @pipes.row(id) == Pipe { ..was, name }
  }

  var renamed = @pipes.get(id) else fail error.not_found()
  renamed.name = name
  @check_name(id, renamed)
  @pipes.put(id, renamed)
  renamed
}

pub fn State.delete_pipe(edit self, id: Text) {
  if not @pipes.has(id) { fail error.not_found() }
  @pipes.remove(id)
}

fn State.check_name(self, id: Text, saved: Pipe) {
  if @pipes.has_conflict(id, saved) {
    fail error.conflict("another pipe has that name", code: "taken")
  }
}
