// The routes by which surveyors record what's along a pipe, and everyone reads it.
import error
import json { Json }
import server/http { Body, Request, Response, SignedIn }
import server/verbs { Verbs }
import ./access
import ./batches
import ./history
import ./lengths { Lengths }
import ./pipe { MeasuredOn, Pipe }
import ./pipe_routes { Summary, summary }
import ./records { Batch, Record, Records }
import ./state { database }

pub fn add_routes(edit router: http.Router<Text>) {
  router.read("GET /pipes/:id/records", list)
  router.read("GET /pipes/:id/lengths/:name", measure)

  // Each record of a batch goes over the whole of its layer.
  router.with(http.Options { cpu: 1s }, group => {
    group.write("POST /pipes/:id/records", record)
    group.write("POST /pipes/:id/erasures", erase)
  })
}

data Listing is Json { pipe: Summary, records: List<Record> }

fn listing(id: Str, shown: Pipe) -> Listing {
  Listing { pipe: summary(id, shown), records: records.list(shown.survey) }
}

// An empty `as_of` is refused, so that today's records aren't taken for the past's.
data When { as_of: Int? = none }
When is http.Query { null_is_none = false }

fn list(_: SignedIn<Text>, request: Request, id: Str, when: When) -> Listing {
  database.read(request, state => {
    number = when.as_of else return listing(id, error.found(state.pipes.get(id)))
    last = state.last_change()
    if not (0 <= number <= last) {
      fail error.with_field(error.bad_request("must be from 0 to {last}, the last change"), "as_of")
    }

    listing(id, error.found(history.pipe_as_of(state, id, number)))
  })
}

fn measure(_: SignedIn<Text>, request: Request, id: Str, name: Str) -> Lengths {
  database.read(request, state => {
    known = error.found(state.pipes.get(id)).survey
    form = error.found(state.properties.get(name)).form
    if form.shape is :point {
      fail error.bad_request("points have no length", code: "no_length")
    }

    lengths.of(known.layer(name, form))
  })
}

// An erasure is refused for `carry_forward`, so that isn't in a Batch. This lists a Batch's fields,
// since `format.Flat` would change which field a body with two faults is refused for.
data NewRecords is Json { revision: MeasuredOn, records: Records, carry_forward: Bool = false }

fn record(
  caller: SignedIn<Text>,
  request: Request,
  id: Str,
  body: Body,
  new: NewRecords,
) -> Response {
  database.write(request, caller, (state, tx) => {
    access.permit(tx, :survey)
    saved = history.keep(edit state, tx, :record, id, body.bytes, it => {
      batches.record(
        edit it,
        id,
        Batch { revision: new.revision, records: new.records },
        new.carry_forward,
      )
    })

    http.json_of(200, summary(id, saved))
  })
}

fn erase(caller: SignedIn<Text>, request: Request, id: Str, body: Body, batch: Batch) -> Response {
  database.write(request, caller, (state, tx) => {
    access.permit(tx, :survey)
    saved = history.keep(edit state, tx, :erase, id, body.bytes, it => {
      batches.erase(edit it, id, batch)
    })

    http.json_of(200, summary(id, saved))
  })
}
