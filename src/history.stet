// The history has a numbered change for every accepted write to a pipe. An undo adds its own, in
// src/state/undo.stet.
import server/saved_state { Tx }
import ./change { Change, Course, Kind, Pair, fields_sent }
import ./pipe { Pipe }
import ./state { State }

// Makes a write to a pipe, and adds its change to the history. `body` is the request's.
pub fn keep<R: Owned, E>(
  edit state: State,
  tx: Tx,
  kind: Kind,
  id: Text,
  body: [u8],
  write: fn(edit State) -> R fails E,
) -> R {
  before = Pair { first: state.pipes.get(id) }
  reply = write(edit state)
  var made = Change { at: tx.now, by: tx.user_id, kind, request: fields_sent(body), pipe: id }
  course = course_since(state, id, before.first?.revision)
  if course is :cut(cut) { made.second_pipe = cut.new_pipe }
  made.earlier = change.difference(before, course, state.pipes_of(made))
  state.add_change(made)
  reply
}

// The log says how a pipe has moved, if it has gone on from this revision.
fn course_since(state: State, id: Text, revision: Int?) -> Course {
  next = (revision else return :unmoved) + 1
  match state.log.get((id, next))?.work {
    none => :unmoved
    some(:reroute(reroute)) => :rerouted(reroute)
    some(:cut(cut)) => :cut(cut)
    some(:split_off(_) | :undo(_)) =>
      panic("a new pipe has no revision, and an undo its own course")
  }
}

// Returns a pipe as it was just after change `number`, or none if it didn't exist then.
pub fn pipe_as_of(state: State, id: Text, number: Int) -> Pipe? {
  // A pipe that isn't in here hasn't been rewound yet.
  var past = Map<Text, Pipe?>()
  for later in changes_to_rewind(state, id, number) {
    made = state.changes.get(later) else panic("a change is never removed")
    var pair = Pair { first: take_pipe(edit past, state, made.pipe) }
    if made.second_pipe is some(other) { pair.second = take_pipe(edit past, state, other) }

    Pair { first, second } = made.rewound(pair)
    past[made.pipe] = first
    if made.second_pipe is some(other) { past[other] = second }
  }

  take_pipe(edit past, state, id)
}

fn take_pipe(edit past: Map<Text, Pipe?>, state: State, id: Text) -> Pipe? {
  if take past.swap_remove(id) is some(rewound) { rewound } else { state.pipes.get(id) }
}

// Lists a pipe's changes after `number`, in an order in which they can be rewound. A change to two
// pipes needs both as it left them, so the other pipe's later changes are here too.
fn changes_to_rewind(state: State, id: Text, number: Int) -> List<Int> {
  var found = Set<(Int, Int)>(), reached = Set.of([id])
  var waiting: List<(Text, Int)> = [(id, number)]
  while waiting.pop() is some((each, since)) {
    // Each change is sorted next to the last one that its pipe shared. So a pipe is rewound in one
    // go and merged at once, and all the pieces of a long main aren't in memory together.
    var shared = since
    for row in state.changes.all_with_key(it => it.pipe, each).after(since) {
      if row.value().second_pipe is not none {
        shared = row.key()
        for other in row.value().pipes() {
          if reached.add(other) { waiting.push((other, shared)) }
        }
      }

      found.add((shared, row.key()))
    }
  }

  found.keys().sorted().reversed().map(((_, later)) => later)
}
