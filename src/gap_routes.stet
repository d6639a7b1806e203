// The routes that show where a property that must cover the whole pipe is still unknown.
import error
import json { Json }
import server/http { Request, SignedIn }
import server/verbs { Verbs }
import ./network { Scan }
import ./pipe { Pipe }
import ./pipe_routes { Summary, summary }
import ./region { Span }
import ./state { database, State }

pub fn add_routes(edit router: http.Router<Text>) {
  router.read("GET /gaps", list)
  router.read("GET /pipes/:id/gaps", show)
}

data Gap { property: Text, stretches: List<Span> }
data Coverage is Json { pipe: Summary, complete: Bool, gaps: List<Gap> }

fn must_cover(state: State) -> List<Text> {
  state.properties.all()
    .to_list()
    .filter_map(((name, each)) => if each.must_cover { name } else { none })
}

fn coverage(id: Str, checked: Pipe, required: [Text]) -> Coverage {
  gaps = required
    .map(name => Gap { property: name, stretches: region.spans(checked.survey.unknown(name)) })
    .filter(gap => not gap.stretches.is_empty())
  Coverage { pipe: summary(id, checked), complete: gaps.is_empty(), gaps }
}

fn show(_: SignedIn<Text>, request: Request, id: Str) -> Coverage {
  database.read(request, state => coverage(id, error.found(state.pipes.get(id)), must_cover(state)))
}

data Incomplete { pipes: List<Coverage>, next: Text? }
Incomplete is Json { writes_null = true }

fn list(_: SignedIn<Text>, request: Request, scan: Scan) -> Incomplete {
  database.read(request, state => {
    required = must_cover(state)
    var pipes = List<Coverage>()
    next = network.visit(state, scan, required.size, (id, each) => {
      found = coverage(id, each, required)
      if not found.complete { pipes.push(found) }
    })

    Incomplete { pipes, next }
  })
}
