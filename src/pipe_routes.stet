// The routes by which surveyors register pipes.
import error
import json { Json }
import server/http { Body, Created, Reply, Request, Response, SignedIn }
import server/verbs { Verbs }
import ./access
import ./history
import ./pipe { Pipe }
import ./property { Label }
import ./state { database }
import ./survey { Length, Survey }

pub fn add_routes(edit router: http.Router<Text>) {
  router.write("POST /pipes", register)
  router.read("GET /pipes", list)
  router.read("GET /pipes/:id", show)

  // The history goes over the whole pipe, to find what these lose.
  router.with(http.Options { cpu: 1s }, group => {
    group.write("PATCH /pipes/:id", rename)
    group.write("DELETE /pipes/:id", delete)
  })
}

pub data Summary { id: Text, name: Text, length_cm: Int, revision: Int }
pub Summary is Json

pub fn summary(id: Str, shown: Pipe) -> Summary {
  Summary { id, name: shown.name, length_cm: shown.survey.length, revision: shown.revision }
}

data NewPipe is Json { name: Label, length_cm: Length }

fn register(caller: SignedIn<Text>, request: Request, body: Body, new: NewPipe) -> Response {
  database.write(request, caller, (state, tx) => {
    access.permit(tx, :survey)
    id = tx.new_id()
    added = Pipe { name: new.name, survey: Survey(new.length_cm) }
    history.keep(edit state, tx, :add, id, body.bytes, it => it.add_pipe(id, added))
    Created(summary(id, added)).respond()
  })
}

pub type PageSize = Int where 1 <= it <= 1_000
pub data Paging { from: Text = "", limit: PageSize = 100 }
pub Paging is http.Query

data Pipes { pipes: List<Summary>, next: Text? }
Pipes is Json { writes_null = true }

fn list(_: SignedIn<Text>, request: Request, paging: Paging) -> Pipes {
  database.read(request, state => {
    by_name = state.pipes.all_by(it => it.name)
    page = by_name.page(paging.from, paging.limit, (id, each) => summary(id, each))
    Pipes { pipes: page.items, next: page.next }
  })
}

fn show(_: SignedIn<Text>, request: Request, id: Str) -> Summary {
  database.read(request, state => summary(id, error.found(state.pipes.get(id))))
}

data NewName is Json { name: Label }

fn rename(caller: SignedIn<Text>, request: Request, id: Str, body: Body, new: NewName) -> Response {
  database.write(request, caller, (state, tx) => {
    access.permit(tx, :survey)
    renamed =
      history.keep(edit state, tx, :rename, id, body.bytes, it => it.rename_pipe(id, new.name))
    http.json_of(200, summary(id, renamed))
  })
}

fn delete(caller: SignedIn<Text>, request: Request, id: Str) -> Response {
  database.write(request, caller, (state, tx) => {
    access.permit(tx, :delete_pipes)
    history.keep(edit state, tx, :delete, id, [], it => it.delete_pipe(id))
    http.empty(204)
  })
}
