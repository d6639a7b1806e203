// The routes by which everyone reads the pipes' history, and surveyors undo mistakes.
import error
import format
import json { Json }
import server/http { Body, Created, Later, Reply, Request, Response, SignedIn }
import server/verbs { Verbs }
import ./access
import ./change { Change, Kind }
import ./pipe { Note }
import ./pipe_routes { PageSize }
import ./records { Record }
import ./state { database, State }

pub fn add_routes(edit router: http.Router<Text>) {
  router.read("GET /changes", list)
  router.read("GET /changes/:number", show)

  // An undo may put back a whole pipe, and the rules work that out again.
  router.with(http.Options { cpu: 1s }, group => group.write("POST /changes/:number/undo", undo))
}

data Entry {
  number: Int,
  at: Moment,
  by: Text,
  kind: Kind,
  pipes: List<Text>,
  undone_by: Int?,
  undoes: Int??,  // left out unless it's an undo
}

Entry is Json {
  kind as "type"
  writes_null = true
}

fn entry(state: State, number: Int, made: Change) -> Entry {
  Change { at, by, kind, .. } = made
  undoes: Int?? = if made.undoes is none { none } else { some(made.undoes) }
  Entry { number, at, by, kind, pipes: made.pipes(), undone_by: state.undone_by(number), undoes }
}

data Search { pipe: Text? = none, from: Text = "", limit: PageSize = 100 }

// An empty `pipe` is nobody's id. Taking it for no filter would show other pipes' changes as its.
Search is http.Query { null_is_none = false }

data Entries { changes: List<Entry>, next: Text? }
Entries is Json { writes_null = true }

fn list(_: SignedIn<Text>, request: Request, search: Search) -> Entries {
  Search { pipe, from, limit } = search
  database.read(request, state => {
    page = match pipe {
      some(id) => state.changes
        .all_with_key(it => it.pipe, id)
        .reversed()
        .page(from, limit, (number, made) => entry(state, number, made))
      none => state.changes.all()
        .reversed()
        .page(from, limit, (number, made) => entry(state, number, made))
    }

    Entries { changes: page.items, next: page.next }
  })
}

data Details is Json { entry: format.Flat<Entry>, request: json.RawJson, lost: List<Record> }

fn details(state: State, number: Int) -> Details {
  made = error.found(state.changes.get(number))
  request = json.RawJson.read_json(made.request) else panic("a request is saved as JSON")
  lost = if made.earlier is some(earlier) { records.list(earlier.lost) } else { [] }
  Details { entry: format.Flat(entry(state, number, made)), request, lost }
}

fn show(_: SignedIn<Text>, request: Request, number: Int) -> Details {
  database.read(request, state => details(state, number))
}

data NewUndo is Json { note: Note = "" }

fn undo(
  caller: SignedIn<Text>,
  request: Request,
  number: Int,
  body: Body,
  new: Later<NewUndo>,
) -> Response {
  NewUndo { note } = if body.bytes.is_empty() { NewUndo {} } else { new.read() }
  database.write(request, caller, (state, tx) => {
    access.permit(tx, :survey)
    state.undo(tx, number, note, body.bytes)
    Created(details(state, state.last_change())).respond()
  })
}
