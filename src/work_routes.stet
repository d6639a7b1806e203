// The routes by which surveyors log works that change a pipe's course.
import error
import json { Json }
import server/http { Created, Reply, Request, Response, SignedIn }
import server/saved_state { Tx }
import server/verbs { Verbs }
import ./access
import ./pipe { LogEntry, Note, Pipe, Reroute, Work }
import ./pipe_routes { Paging, summary }
import ./records
import ./state { database, State }
import ./survey { Distance, Length }

pub fn add_routes(edit router: http.Router<Text>) {
  router.write("POST /pipes/:id/reroutes", reroute)
  router.read("GET /pipes/:id/log", list_log)
}

data NewReroute is Json {
  revision: Int,
  from_cm: Distance,
  to_cm: Distance,
  new_length_cm: Length,
  note: Note = "",
}

fn reroute(caller: SignedIn<Text>, request: Request, id: Str, new: NewReroute) -> Response {
  NewReroute { revision, from_cm, to_cm, new_length_cm, note } = new
  database.write(request, caller, (state, tx) => {
    access.permit(tx, :survey)
    var changed = error.found(state.pipes.get(id))
    changed.check_revision(revision)
    length = changed.survey.length
    if not (from_cm < to_cm <= length) {
      fail error.bad_request("a reroute needs from_cm < to_cm <= {length}", code: "bad_place")
    }

    if Length.of(length - (to_cm - from_cm) + new_length_cm) is none {
      fail error.bad_request("a pipe is at most 10,000 km long", code: "too_long")
    }

    changed.survey = changed.survey.rerouted(from_cm, to_cm, new_length_cm)
    records.check_quotas(changed.survey)
    save_work(
      edit state,
      tx,
      id,
      edit changed,
      :reroute(Reroute { from_cm, to_cm, new_length_cm }),
      note,
    )
    Created(summary(id, changed)).respond()
  })
}

// Saves a pipe as its next revision, along with the log entry that explains it.
fn save_work(edit state: State, tx: Tx, id: Str, edit changed: Pipe, take work: Work, note: Note) {
  changed.revision += 1
  state.save_pipe(id, changed)
  state.log.insert((id, changed.revision), LogEntry { at: tx.now, by: tx.user_id, note, work })
}

data ShownEntry is Json { revision: Int, at: Moment, by: Text, note: Text, work: Work }

data ShownLog { log: List<ShownEntry>, next: Text? }
ShownLog is Json { writes_null = true }

// A deleted pipe's log can still be read.
fn list_log(_: SignedIn<Text>, request: Request, id: Str, paging: Paging) -> ShownLog {
  database.read(request, state => {
    if not state.pipes.has(id) and state.log.count_under(id) == 0 { fail error.not_found() }
    page = state.log.all().under(id).page(paging.from, paging.limit, ((_, revision), entry) => {
      LogEntry { at, by, note, work } = entry
      ShownEntry { revision, at, by, note, work }
    })

    ShownLog { log: page.items, next: page.next }
  })
}
