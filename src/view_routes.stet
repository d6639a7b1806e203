// The routes by which planners save views, and everyone gets the stretches that match them.
import error
import json { Json }
import server/http { Created, Reply, Request, Response, SignedIn }
import server/verbs { Verbs }
import ./access
import ./condition { Condition }
import ./network { Id, PipeCount }
import ./pipe { Pipe }
import ./pipe_routes { Paging, Summary, summary }
import ./property { Label }
import ./reading { Bookmark }
import ./region { Span }
import ./state { database, next_version }
import ./view { View }

pub fn add_routes(edit router: http.Router<Text>) {
  router.write("POST /views", create)
  router.read("GET /views", list)
  router.read("GET /views/:id", show)
  router.write("PUT /views/:id", change)
  router.write("DELETE /views/:id", delete)
  router.read("GET /views/:id/matches", find_matches)
}

data Draft is Json { name: Label, condition: Condition }
data ShownView is Json { id: Text, name: Text, author: Text, condition: json.RawJson }

// A reply can't hold a recursive type, so the condition is encoded first.
fn shown(id: Str, saved: View) -> ShownView {
  written = json.encode_deep(saved.condition) catch _ { panic("a saved condition has few levels") }
  raw = json.RawJson.read_json(written) else panic("the encoder writes JSON")
  ShownView { id, name: saved.name, author: saved.author, condition: raw }
}

fn create(caller: SignedIn<Text>, request: Request, draft: Draft) -> Response {
  database.write(request, caller, (state, tx) => {
    access.permit(tx, :save_views)
    view.check_condition(draft.condition, state.properties)
    id = tx.new_id()
    saved = View { name: draft.name, author: tx.user_id, condition: draft.condition }
    state.views.insert(id, saved)
    Created(shown(id, saved)).respond()
  })
}

data Views { views: List<ShownView>, next: Text? }
Views is Json { writes_null = true }

fn list(_: SignedIn<Text>, request: Request, paging: Paging) -> Views {
  database.read(request, state => {
    page = state.views.all().page(paging.from, paging.limit, (id, each) => shown(id, each))
    Views { views: page.items, next: page.next }
  })
}

fn show(_: SignedIn<Text>, request: Request, id: Str) -> ShownView {
  database.read(request, state => shown(id, error.found(state.views.get(id))))
}

fn change(caller: SignedIn<Text>, request: Request, id: Str, draft: Draft) -> Response {
  database.write(request, caller, (state, tx) => {
    View { author, version, .. } = error.found(state.views.get(id))
    access.permit_view_change(tx, author)
    view.check_condition(draft.condition, state.properties)
    saved = View {
      name: draft.name,
      author,
      condition: draft.condition,
      version: next_version(version, tx),
    }

    state.views.put(id, saved)
    http.json_of(200, shown(id, saved))
  })
}

fn delete(caller: SignedIn<Text>, request: Request, id: Str) -> Response {
  database.write(request, caller, (state, tx) => {
    access.permit_view_change(tx, error.found(state.views.get(id)).author)
    state.views.remove(id)
    http.empty(204)
  })
}

data PipeMatches { pipe: Summary, stretches: List<Span>, length_cm: Int }

// Returns none if no part of the pipe meets the condition.
fn matches_on(id: Str, searched: Pipe, wanted: Condition) -> PipeMatches? {
  spec known = searched.survey
  claim every spot in 0..known.length {
    wanted.holds_at(known, spot) == (result is some(found) and region.covers(found.stretches, spot))
  }

  claim if result is some(found) {
    found.pipe.id == id
      and not found.stretches.is_empty()
      and region.are_well_formed(found.stretches, known.length)
      and found.length_cm == range_list(0, known.length).count(spot => wanted.holds_at(known, spot))
  }

  matching = wanted.region(searched.survey)
  prove every end in 0..=known.length {
    matching.spots_with(true, end) == range_list(0, end).count(spot => wanted.holds_at(known, spot))
  }

  stretches = region.spans(matching)
  if stretches.is_empty() { return none }
  length_cm = stretches.sum(span => span.length_cm)
  PipeMatches { pipe: summary(id, searched), stretches, length_cm }
}

data Scan is http.Query { from: Bookmark? = none, limit: PipeCount = network.most_pipes }

data Matches { pipes: List<PipeMatches>, page_length_cm: Int, next: Bookmark? }
Matches is Json { writes_null = true }

fn find_matches(_: SignedIn<Text>, request: Request, id: Str, scan: Scan) -> Matches {
  database.read(request, state => {
    saved = error.found(state.views.get(id))
    if scan.from is some(given) { reading.check_bookmark(state, id, saved, given) }

    var pipes = List<PipeMatches>()
    after = scan.from?.last_pipe else ""
    last = network.visit(state, after, scan.limit, work_per_pipe: 1, (pipe_id, each) => {
      if matches_on(pipe_id, each, saved.condition) is some(found) { pipes.push(found) }
    })

    next = last.map(pipe_id => reading.bookmark_at(state, id, saved, pipe_id))
    Matches { pipes, page_length_cm: pipes.sum(each => each.length_cm), next }
  })
}
