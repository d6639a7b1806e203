// The routes by which everyone reads the pipes' history.
import error
import format
import json { Json }
import server/http { Request, SignedIn }
import server/verbs { Verbs }
import ./change { Change, Kind }
import ./pipe_routes { PageSize }
import ./records { Record }
import ./state { database }

pub fn add_routes(edit router: http.Router<Text>) {
  router.read("GET /changes", list)
  router.read("GET /changes/:number", show)
}

data Entry { number: Int, at: Moment, by: Text, kind: Kind, pipes: List<Text> }
Entry is Json { kind as "type" }

fn entry(number: Int, made: Change) -> Entry {
  Entry { number, at: made.at, by: made.by, kind: made.kind, pipes: made.pipes() }
}

data Search { pipe: Text? = none, from: Text = "", limit: PageSize = 100 }

// An empty `pipe` is nobody's id. Taking it for no filter would show other pipes' changes as its.
Search is http.Query { null_is_none = false }

data Entries { changes: List<Entry>, next: Text? }
Entries is Json { writes_null = true }

fn list(_: SignedIn<Text>, request: Request, search: Search) -> Entries {
  Search { pipe, from, limit } = search
  database.read(request, state => {
    page = match pipe {
      some(id) => state.changes.all_with_key(it => it.pipe, id).reversed().page(from, limit, entry)
      none => state.changes.all().reversed().page(from, limit, entry)
    }

    Entries { changes: page.items, next: page.next }
  })
}

data Details is Json { entry: format.Flat<Entry>, request: json.RawJson, lost: List<Record> }

fn details(number: Int, made: Change) -> Details {
  request = json.RawJson.read_json(made.request) else panic("a request is saved as JSON")
  lost = if made.earlier is some(earlier) { records.list(earlier.lost) } else { [] }
  Details { entry: format.Flat(entry(number, made)), request, lost }
}

fn show(_: SignedIn<Text>, request: Request, number: Int) -> Details {
  database.read(request, state => details(number, error.found(state.changes.get(number))))
}
