// A work is a reroute or a cut, and this saves one on a pipe. The claims say what the tables hold
// afterwards, and what a valid request may be refused for.
import error
import json { Json }
import server/saved_state { Tx }
import ./pipe { Cut, LogEntry, MeasuredOn, Note, Pipe, Reroute, SplitOff, Work }
import ./property { Label }
import ./records
import ./state { State, changes_only, pipe_at }
import ./survey { Distance, Length, Pieces, Survey }

// The pipe's next revision has this survey, and the log says that it came from this work.
spec fn is_saved(after: State, id: Text, was: Pipe, known: Survey, work: Work) -> Bool {
  after.pipes.row(id) is some(now)
    and now.name == was.name
    and now.survey == known
    and now.revision == was.revision + 1
    and after.log.row((id, now.revision))?.work == work
}

pub data NewReroute {
  revision: MeasuredOn,
  from_cm: Distance,
  to_cm: Distance,
  new_length_cm: Length,
  note: Note = "",
}

pub NewReroute is Json

// Returns the pipe as it's saved.
pub fn reroute(edit state: State, tx: Tx, id: Text, new: NewReroute) -> Pipe {
  spec work = Work.reroute(Reroute {
    from_cm: new.from_cm,
    to_cm: new.to_cm,
    new_length_cm: new.new_length_cm,
  })

  claim if succeeds {
    pipe_at(old state, id, new.revision) is some(was)
      and is_saved(
        state,
        id,
        was,
        was.survey.rerouted(new.from_cm, new.to_cm, new.new_length_cm),
        work,
      )
  }

  claim if succeeds {
    state.pipes.row(id) == result and changes_only(old state, state, id)
  }

  // No centimeter of the new pipe is saved with a material, or any other property of stretches.
  claim if succeeds
      and state.pipes.row(id) is some(now)
      and (old state).pipes.row(id) is some(was) {
    every name: Text {
      every spot in new.from_cm..new.from_cm + new.new_length_cm {
        now.survey.at(name, spot).is_empty() or was.survey.has_points(name)
      }
    }
  }

  claim if pipe_at(old state, id, new.revision) is some(was)
      and new.from_cm < new.to_cm <= was.survey.length
      and was.survey.length - (new.to_cm - new.from_cm) + new.new_length_cm <= 1_000_000_000 {
    succeeds or records.check_quotas failed _ or State.check_name failed _
  }

  NewReroute { revision, from_cm, to_cm, new_length_cm, note } = new
  var changed = state.pipe_as_measured(id, revision)
  length = changed.survey.length
  if not (from_cm < to_cm <= length) {
    fail error.bad_request("a reroute needs from_cm < to_cm <= {length}", code: "bad_place")
  }

  if Length.of(length - (to_cm - from_cm) + new_length_cm) is none {
    fail error.bad_request("a pipe is at most 10,000 km long", code: "too_long")
  }

  changed.survey = changed.survey.rerouted(from_cm, to_cm, new_length_cm)
  records.check_quotas(changed.survey)
  done = Work.reroute(Reroute { from_cm, to_cm, new_length_cm })
  log_work(edit state, tx, id, edit changed, done, note)
  state.save_pipe(id, changed, revision)
  changed
}

pub data NewCut {
  revision: MeasuredOn,
  from_cm: Distance,
  to_cm: Distance,
  new_pipe_name: Label? = none,
  note: Note = "",
}

pub NewCut is Json

// A cut in the middle names its new pipe. One at an end doesn't, and takes some pipe but not all.
spec fn NewCut.fits(self, length: Int) -> Bool {
  if @new_pipe_name is not none { return 0 < @from_cm <= @to_cm < length }
  @from_cm < @to_cm <= length and (@from_cm == 0) != (@to_cm == length)
}

// Returns the pipe as it's saved, and the second pipe if the cut leaves two. That one gets
// `new_id`.
pub fn cut(edit state: State, tx: Tx, id: Text, new: NewCut, new_id: Text) -> (Pipe, Pipe?) {
  claim if succeeds {
    pipe_at(old state, id, new.revision) is some(was)
      and are_pieces_saved(
        old state,
        state,
        id,
        was,
        was.survey.cut(new.from_cm, new.to_cm),
        new,
        new_id,
      )
  }

  claim if succeeds {
    state.pipes.row(id) == result.0
      and result.1 == if new.new_pipe_name is none { none } else { state.pipes.row(new_id) }
  }

  claim if succeeds {
    identical(state.properties, (old state).properties)
      and identical(state.views, (old state).views)
      and every other: Text {
        other == id or other == new_id or state.pipes.row(other) == (old state).pipes.row(other)
      }
  }

  claim if pipe_at(old state, id, new.revision) is some(was) and new.fits(was.survey.length) {
    succeeds or State.check_name failed _
  }

  NewCut { revision, from_cm, to_cm, new_pipe_name, note } = new
  var changed = state.pipe_as_measured(id, revision)
  (kept, rest) = cut_survey(changed.survey, from_cm, to_cm)

  // The name also shows that the surveyor expects two pipes, so a mistyped distance is caught.
  second: Pipe? = match (rest, new_pipe_name) {
    (none, none) => none
    (some(beyond), some(name)) => {
      var added = Pipe { name, survey: beyond }
      split = Work.split_off(SplitOff { pipe: id, from_cm: to_cm })
      log_work(edit state, tx, new_id, edit added, split, note)
      state.add_pipe(new_id, added)
      added
    }
    else => fail error.bad_request(
      "give new_pipe_name if the cut leaves two pipes, and only then",
      code: "bad_pieces",
    )
  }

  changed.survey = kept
  done = Work.cut(Cut { from_cm, to_cm, new_pipe: if second is none { none } else { new_id } })
  log_work(edit state, tx, id, edit changed, done, note)
  state.save_pipe(id, changed, revision)
  (changed, second)
}

// The first piece that's left is saved as the pipe, and a second as a new pipe that replaces none.
spec fn are_pieces_saved(
  before: State,
  after: State,
  id: Text,
  was: Pipe,
  pieces: Pieces,
  new: NewCut,
  new_id: Text,
) -> Bool {
  NewCut { from_cm, to_cm, .. } = new
  match (pieces.upstream, pieces.downstream) {
    (some(first), some(second)) => {
      name = new.new_pipe_name else return false
      split = Work.split_off(SplitOff { pipe: id, from_cm: to_cm })
      is_saved(after, id, was, first, :cut(Cut { from_cm, to_cm, new_pipe: new_id }))
        and before.pipes.row(new_id) is none
        and is_saved(after, new_id, Pipe { name, survey: second }, second, split)
    }
    (some(only), none) | (none, some(only)) => is_saved(after, id, was, only, :cut(Cut {
      from_cm,
      to_cm,
    })) and changes_only(before, after, id)
    (none, none) => false
  }
}

// Returns the first piece that's left, which keeps the pipe's id, and the second if there is one.
fn cut_survey(whole: Survey, from: Distance, to: Distance) -> (Survey, Survey?) {
  length = whole.length
  if not (from <= to <= length and from < length and to > 0) {
    fail error.bad_request(
      "a cut needs from_cm <= to_cm <= {length}, and has to change the pipe",
      code: "bad_place",
    )
  }

  Pieces { upstream, downstream } = whole.cut(from, to)
  if upstream is some(first) { return (first, downstream) }
  (downstream else fail error.bad_request("a cut has to leave some pipe", code: "bad_place"), none)
}

// Moves a pipe on to its next revision, and saves the log entry that explains it.
fn log_work(edit state: State, tx: Tx, id: Str, edit changed: Pipe, take work: Work, note: Note) {
  changed.revision += 1
  state.log.insert((id, changed.revision), LogEntry { at: tx.now, by: tx.user_id, note, work })
}
