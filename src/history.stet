// The history has a numbered change for every accepted write to a pipe.
import json
import server/saved_state { Tx }
import ./change { Change, Kind }
import ./pipe { Pipe, Work }
import ./state { State }

// Makes a write to a pipe, and adds its change to the history. `body` is the request's.
pub fn keep<R: Owned, E>(
  edit state: State,
  tx: Tx,
  kind: Kind,
  id: Text,
  body: [u8],
  write: fn(edit State) -> R fails E,
) -> R {
  was = state.pipes.get(id)
  reply = write(edit state)
  second_pipe = if work_since(state, id, was) is some(:cut(cut)) { cut.new_pipe } else { none }
  request = fields_sent(body)
  state.add_change(Change { at: tx.now, by: tx.user_id, kind, request, pipe: id, second_pipe })
  reply
}

// Returns the work that took a pipe to its next revision, if it has moved on from `was`.
fn work_since(state: State, id: Text, was: Pipe?) -> Work? {
  state.log.get((id, (try was).revision + 1))?.work
}

// Leaves out the whitespace, which could make a small change take a lot of room.
fn fields_sent(body: [u8]) -> Text {
  if body.is_empty() { return "\{}" }
  json.parse(body).tree().json() catch _ { panic("the route has read the body as JSON") }
}
