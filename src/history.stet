// The history has a numbered change for every accepted write to a pipe.
import json
import server/saved_state { Tx }
import ./change { Change, Course, Earlier, Kind }
import ./state { State }

// Makes a write to a pipe, and adds its change to the history. `body` is the request's.
pub fn keep<R: Owned, E>(
  edit state: State,
  tx: Tx,
  kind: Kind,
  id: Text,
  body: [u8],
  write: fn(edit State) -> R fails E,
) -> R {
  was = state.pipes.get(id)
  reply = write(edit state)
  var made = Change { at: tx.now, by: tx.user_id, kind, request: fields_sent(body), pipe: id }
  if was is some(before) {
    course = course_since(state, id, before.revision)
    if course is :cut(cut) { made.second_pipe = cut.new_pipe }
    made.earlier = Earlier(before, course, state.pipes_of(made))
  }

  state.add_change(made)
  reply
}

// The log says how a pipe has moved, if it has gone on from this revision.
fn course_since(state: State, id: Text, revision: Int) -> Course {
  match state.log.get((id, revision + 1))?.work {
    none => :unmoved
    some(:reroute(reroute)) => :rerouted(reroute)
    some(:cut(cut)) => :cut(cut)
    some(:split_off(_)) => panic("only a new pipe is split off")
  }
}

// Leaves out the whitespace, which could make a small change take a lot of room.
fn fields_sent(body: [u8]) -> Text {
  if body.is_empty() { return "\{}" }
  json.parse(body).tree().json() catch _ { panic("the route has read the body as JSON") }
}
