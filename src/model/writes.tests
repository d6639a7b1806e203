// The writes that the drivers share. Each is sent to the server and made on the model.
//
// A driver has its own list of steps, which only chooses among these and its own actions. The lists
// aren't merged, because a test draws from all of a list's cases, so those set its odds.
import server/scenarios { Reply, TestClient }
import ../scenes { cut, erase, expect_conflict, record, recorded, reroute }
import ./pipe { Pipe, Record, Reroute, Small }

pub const pressure =
  `{"name":"pressure","shape":"point","single_valued":false,"values":{"type":"number"}}`

// Adds what the model needs to the sample properties.
pub fn set_up_properties(administrator: TestClient) {
  expect administrator.post("/properties", pressure).status() == 201
  expect administrator.patch("/properties/laid", `{"must_cover":true}`).status() == 200
  expect administrator.patch("/properties/valve", `{"add_choices":["plug"]}`).status() == 200
}

// A write that names a revision. A Small is a distance or a length.
pub type Write =
  | record([Record; 6])
  | record_one(Record)
  | erase([Record; 2])
  | reroute(Small, Small, Small)
  | cut(Small, Small)

// Sends a write as if it was measured on `revision`. Returns the reply, and the pipes that the
// write should leave, of which there are none if it should be refused.
pub fn Write.send(self, pipe: Pipe, revision: Int, sam: TestClient) -> (Reply, List<Pipe>) {
  var next = copy pipe
  reply = match self {
    :record(records) => record(sam, pipe.path(), next.apply_and_remember(records, false), revision)
    :record_one(sent) => record(sam, pipe.path(), next.apply_and_remember([sent], false), revision)
    :erase(records) => {
      erased = if revision == pipe.revision {
        pipe.refuse_misses(records, sam)
      } else {
        copy records[..]
      }

      erase(sam, pipe.path(), next.apply_and_remember(erased, true), revision)
    }
    :reroute(a, b, c) => {
      (from, to) = pipe.section(a, b)
      next.reroute(Reroute { length: pipe.length, from, to, new_length: c + 1 })
      reroute(sam, pipe.path(), from, to, c + 1, revision)
    }
    :cut(a, b) => {
      from = a % pipe.length
      return pipe.send_cut(from, from + b % min(3, pipe.length - from + 1), revision, sam)
    }
  }

  (reply, [next])
}

// If a record of an erasure misses, this sees that it's refused. Returns the other records.
fn Pipe.refuse_misses(self, erased: [Record], sam: TestClient) -> List<Record> {
  if erased.find_where(each => @is_missed_by(each)) is some(i) {
    var unsaved = copy self
    expect_conflict(
      erase(sam, @path(), unsaved.apply(erased, true), @revision),
      "nothing_to_erase",
      i,
    )
    expect recorded(sam, @path()) == @records()
  }

  erased.filter(each => not @is_missed_by(each))
}

fn Pipe.send_cut(self, from: Int, to: Int, revision: Int, sam: TestClient) -> (Reply, List<Pipe>) {
  (has_first, has_second) = (from > 0, to < @length)
  name = "{@name}.{@revision}"
  reply = cut(sam, @path(), from, to, if has_first and has_second { name } else { none }, revision)
  if to == 0 or not (has_first or has_second) { return (reply, []) }

  first = Pipe {
    ..self,
    revision: @revision + 1,
    length: from,
    facts: @facts_on(0, from, 0),
    reroutes: [],
    batches: [],
  }

  var second = Pipe { ..first, length: @length - to, facts: @facts_on(to, @length, 0) }
  if from == to {
    second.facts.retain(fact => not (fact.property.is_point and fact.spot == 0))
  }

  if not has_second { return (reply, [first]) }
  if not has_first { return (reply, [second]) }
  id = if reply.status() == 201 { reply.text_at("new_pipe.id") } else { "" }
  (reply, [first, Pipe { ..second, id, name, revision: 1 }])
}

// Returns the reply, and the pipe that should be added unless its name is in use.
pub fn send_add(name: Str, length: Int, sam: TestClient) -> (Reply, Pipe) {
  reply = sam.post("/pipes", "\{\"name\":\"{name}\",\"length_cm\":{length}}")
  id = if reply.status() == 201 { reply.text_at("id") } else { "" }
  (reply, Pipe { id, name, revision: 0, length })
}

// Returns the reply, and the pipe as it should be unless the name is in use.
pub fn send_rename(pipe: Pipe, name: Str, sam: TestClient) -> (Reply, Pipe) {
  (sam.patch(pipe.path(), "\{\"name\":\"{name}\"}"), Pipe { ..pipe, name })
}
