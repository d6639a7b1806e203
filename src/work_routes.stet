// The routes by which surveyors log works that change a pipe's course.
import error
import json { Json }
import server/http { Body, Created, Reply, Request, Response, SignedIn }
import server/verbs { Verbs }
import ./access
import ./history
import ./pipe { LogEntry, Work }
import ./pipe_routes { Paging, Summary, summary }
import ./state { database }
import ./works { NewCut, NewReroute }

pub fn add_routes(edit router: http.Router<Text>) {
  router.read("GET /pipes/:id/log", list_log)

  // A work goes over the whole pipe, and so do its change and the rules that check them.
  router.with(http.Options { cpu: 1s }, group => {
    group.write("POST /pipes/:id/reroutes", reroute)
    group.write("POST /pipes/:id/cuts", cut)
  })
}

fn reroute(
  caller: SignedIn<Text>,
  request: Request,
  id: Str,
  body: Body,
  new: NewReroute,
) -> Response {
  database.write(request, caller, (state, tx) => {
    access.permit(tx, :survey)
    rerouted = history.keep(edit state, tx, :reroute, id, body.bytes, it => {
      works.reroute(edit it, tx, id, new)
    })

    Created(summary(id, rerouted)).respond()
  })
}

data AfterCut is Json { pipe: Summary, new_pipe: Summary? }

fn cut(caller: SignedIn<Text>, request: Request, id: Str, body: Body, new: NewCut) -> Response {
  database.write(request, caller, (state, tx) => {
    access.permit(tx, :survey)
    new_id = tx.new_id()
    (first, second) = history.keep(edit state, tx, :cut, id, body.bytes, it => {
      works.cut(edit it, tx, id, new, new_id)
    })

    new_pipe = second.map(added => summary(new_id, added))
    Created(AfterCut { pipe: summary(id, first), new_pipe }).respond()
  })
}

data ShownEntry is Json { revision: Int, at: Moment, by: Text, note: Text, work: Work }

data ShownLog { log: List<ShownEntry>, next: Text? }
ShownLog is Json { writes_null = true }

// A deleted pipe's log can still be read.
fn list_log(_: SignedIn<Text>, request: Request, id: Str, paging: Paging) -> ShownLog {
  database.read(request, state => {
    if not state.pipes.has(id) and state.log.count_under(id) == 0 { fail error.not_found() }
    page = state.log.all().under(id).page(paging.from, paging.limit, ((_, revision), entry) => {
      LogEntry { at, by, note, work } = entry
      ShownEntry { revision, at, by, note, work }
    })

    ShownLog { log: page.items, next: page.next }
  })
}
