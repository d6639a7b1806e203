// The routes by which surveyors log works that change a pipe's course.
import error
import json { Json }
import server/http { Created, Reply, Request, Response, SignedIn }
import server/saved_state { Tx }
import server/verbs { Verbs }
import ./access
import ./pipe { Cut, LogEntry, MeasuredOn, Note, Pipe, Reroute, SplitOff, Work }
import ./pipe_routes { Paging, Summary, summary }
import ./property { Label }
import ./records
import ./state { database, State }
import ./survey { Distance, Length, Pieces, Survey }

pub fn add_routes(edit router: http.Router<Text>) {
  router.write("POST /pipes/:id/reroutes", reroute)
  router.write("POST /pipes/:id/cuts", cut)
  router.read("GET /pipes/:id/log", list_log)
}

data NewReroute is Json {
  revision: MeasuredOn,
  from_cm: Distance,
  to_cm: Distance,
  new_length_cm: Length,
  note: Note = "",
}

fn reroute(caller: SignedIn<Text>, request: Request, id: Str, new: NewReroute) -> Response {
  NewReroute { revision, from_cm, to_cm, new_length_cm, note } = new
  database.write(request, caller, (state, tx) => {
    access.permit(tx, :survey)
    var changed = state.pipe_as_measured(id, revision)
    length = changed.survey.length
    if not (from_cm < to_cm <= length) {
      fail error.bad_request("a reroute needs from_cm < to_cm <= {length}", code: "bad_place")
    }

    if Length.of(length - (to_cm - from_cm) + new_length_cm) is none {
      fail error.bad_request("a pipe is at most 10,000 km long", code: "too_long")
    }

    changed.survey = changed.survey.rerouted(from_cm, to_cm, new_length_cm)
    records.check_quotas(changed.survey)
    log_work(
      edit state,
      tx,
      id,
      edit changed,
      :reroute(Reroute { from_cm, to_cm, new_length_cm }),
      note,
    )
    state.save_pipe(id, changed, revision)
    Created(summary(id, changed)).respond()
  })
}

data NewCut is Json {
  revision: MeasuredOn,
  from_cm: Distance,
  to_cm: Distance,
  new_pipe_name: Label? = none,
  note: Note = "",
}

data AfterCut is Json { pipe: Summary, new_pipe: Summary? }

fn cut(caller: SignedIn<Text>, request: Request, id: Str, new: NewCut) -> Response {
  NewCut { revision, from_cm, to_cm, new_pipe_name, note } = new
  database.write(request, caller, (state, tx) => {
    access.permit(tx, :survey)
    var changed = state.pipe_as_measured(id, revision)
    (kept, rest) = cut_survey(changed.survey, from_cm, to_cm)

    // The name also shows that the surveyor expects two pipes, so a mistyped distance is caught.
    new_pipe = match (rest, new_pipe_name) {
      (none, none) => none
      (some(beyond), some(name)) => {
        new_id = tx.new_id()
        var added = Pipe { name, survey: beyond }
        log_work(
          edit state,
          tx,
          new_id,
          edit added,
          :split_off(SplitOff { pipe: id, from_cm: to_cm }),
          note,
        )
        state.add_pipe(new_id, added)
        some(summary(new_id, added))
      }
      else => fail error.bad_request(
        "give new_pipe_name if the cut leaves two pipes, and only then",
        code: "bad_pieces",
      )
    }

    changed.survey = kept
    log_work(
      edit state,
      tx,
      id,
      edit changed,
      :cut(Cut { from_cm, to_cm, new_pipe: new_pipe?.id }),
      note,
    )
    state.save_pipe(id, changed, revision)
    Created(AfterCut { pipe: summary(id, changed), new_pipe }).respond()
  })
}

// Returns the first piece that's left, which keeps the pipe's id, and the second if there is one.
fn cut_survey(whole: Survey, from: Distance, to: Distance) -> (Survey, Survey?) {
  length = whole.length
  if not (from <= to <= length and from < length and to > 0) {
    fail error.bad_request(
      "a cut needs from_cm <= to_cm <= {length}, and has to change the pipe",
      code: "bad_place",
    )
  }

  Pieces { upstream, downstream } = whole.cut(from, to)
  if upstream is some(first) { return (first, downstream) }
  (downstream else fail error.bad_request("a cut has to leave some pipe", code: "bad_place"), none)
}

// Moves a pipe on to its next revision, and saves the log entry that explains it.
fn log_work(edit state: State, tx: Tx, id: Str, edit changed: Pipe, take work: Work, note: Note) {
  changed.revision += 1
  state.log.insert((id, changed.revision), LogEntry { at: tx.now, by: tx.user_id, note, work })
}

data ShownEntry is Json { revision: Int, at: Moment, by: Text, note: Text, work: Work }

data ShownLog { log: List<ShownEntry>, next: Text? }
ShownLog is Json { writes_null = true }

// A deleted pipe's log can still be read.
fn list_log(_: SignedIn<Text>, request: Request, id: Str, paging: Paging) -> ShownLog {
  database.read(request, state => {
    if not state.pipes.has(id) and state.log.count_under(id) == 0 { fail error.not_found() }
    page = state.log.all().under(id).page(paging.from, paging.limit, ((_, revision), entry) => {
      LogEntry { at, by, note, work } = entry
      ShownEntry { revision, at, by, note, work }
    })

    ShownLog { log: page.items, next: page.next }
  })
}
