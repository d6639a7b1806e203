// The routes that show where a property that must cover the whole pipe is still unknown.
import error
import json { Json }
import server/http { Request, SignedIn }
import server/verbs { Verbs }
import ./network { Id, PipeCount }
import ./pipe { Pipe }
import ./pipe_routes { Summary, summary }
import ./region { Span }
import ./state { database, State }
import ./survey { Survey }

pub fn add_routes(edit router: http.Router<Text>) {
  router.read("GET /gaps", list)
  router.read("GET /pipes/:id/gaps", show)
}

data Gap { property: Text, stretches: List<Span> }
data Coverage is Json { pipe: Summary, complete: Bool, gaps: List<Gap> }

fn must_cover(state: State) -> List<Text> {
  claim every name: Text {
    result.has(name) == (state.properties.row(name)?.must_cover == true)
  }

  state.properties.all()
    .to_list()
    .filter_map(((name, each)) => if each.must_cover { name } else { none })
}

spec fn is_covered(known: Survey, name: Text) -> Bool {
  every spot in 0..known.length { not known.at(name, spot).is_empty() }
}

// The gap has each centimeter where its property is unknown, and no other.
spec fn Gap.is_exact(self, known: Survey) -> Bool {
  region.are_well_formed(@stretches, known.length) and every spot in 0..known.length {
    region.covers(@stretches, spot) == known.at(@property, spot).is_empty()
  }
}

fn gap_in(known: Survey, name: Text) -> Gap? {
  claim (result is none) == is_covered(known, name)
  claim if result is some(gap) { gap.property == name and gap.is_exact(known) }

  stretches = region.spans(known.unknown(name))
  prove if stretches.first() is some(first) { known.at(name, first.from_cm).is_empty() }
  if stretches.is_empty() { none } else { Gap { property: name, stretches } }
}

fn coverage(id: Str, checked: Pipe, required: [Text]) -> Coverage {
  spec known = checked.survey
  claim result.complete == every name in required { is_covered(known, name) }
  claim every gap in result.gaps { gap.is_exact(known) }
  claim result.gaps.map(gap => gap.property) == required.filter(name => not is_covered(known, name))

  var gaps = List<Gap>()
  for name in required {
    if gap_in(checked.survey, name) is some(gap) { gaps.push(gap) }
  }

  Coverage { pipe: summary(id, checked), complete: gaps.is_empty(), gaps }
}

fn show(_: SignedIn<Text>, request: Request, id: Str) -> Coverage {
  database.read(request, state => coverage(id, error.found(state.pipes.get(id)), must_cover(state)))
}

// The prefix keeps the id of something else from passing for a cursor.
const cursor_prefix = "after-"
type Cursor = Text where it.is_empty() or is_cursor(it), "must be the `next` of an earlier page"

fn is_cursor(text: Str) -> Bool {
  text.strip_prefix(cursor_prefix) is some(id) and Id.of(id) is not none
}

data Scan is http.Query { from: Cursor = "", limit: PipeCount = network.most_pipes }

data Incomplete { pipes: List<Coverage>, next: Text? }
Incomplete is Json { writes_null = true }

fn list(_: SignedIn<Text>, request: Request, scan: Scan) -> Incomplete {
  database.read(request, state => {
    required = must_cover(state)
    var pipes = List<Coverage>()
    after = scan.from.trim_prefix(cursor_prefix)
    last = network.visit(state, after, scan.limit, required.size, (id, each) => {
      found = coverage(id, each, required)
      if not found.complete { pipes.push(found) }
    })

    Incomplete { pipes, next: last.map(id => "{cursor_prefix}{id}") }
  })
}
