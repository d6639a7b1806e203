// Undoes a change, from its refusals to its entry in the history, and says which changes still
// stand.
part of state

// Puts back the pipe that change `number` found, and removes a second pipe that it made. The undo
// is itself a change, and `body` is its request's.
pub fn State.undo(edit self, tx: Tx, number: Int, note: Note, body: [u8]) {
  // No later change is discarded, nothing is undone twice, and no other pipe is touched.
  claim if succeeds {
    (old @changes).row(number) is some(made)
      and not (old self).is_undone(number)
      and every id: Text {
        if made.pipe == id or made.second_pipe == id {
          (old self).nothing_stands_after(number, id)
        } else {
          @pipes.row(id) == (old @pipes).row(id)
        }
      }
  }

  mistake = @changes.get(number) else fail error.not_found()
  access.permit(tx, access.needed_to_undo(mistake.kind))
  @check_is_newest(number, mistake)

  before = @pipes_of(mistake)
  restored = pipe_after_undo(mistake, before) else panic("only an add or an undo finds no pipe")
  if mistake.second_pipe is some(second) { @pipes.remove(second) }
  @check_name(mistake.pipe, restored)
  if not @has_properties_lost_by(number, mistake) {
    fail error.conflict(
      "that would bring back a value of a property that has been deleted",
      code: "property_gone",
    )
  }

  if mistake.course() is not :unmoved {
    // The rules allow this entry only for a pipe that was there. It always is, since its deletion
    // would stand in the way, but their proof starts from any rows at all, and so needs this test.
    if before.first is none {
      panic("a pipe whose newest standing change is a work exists")
    }

    entry = LogEntry { at: tx.now, by: tx.user_id, note, work: :undo(Undo { undoes: number }) }
    @log.insert((mistake.pipe, restored.revision), entry)
  }

  @pipes.put(mistake.pipe, restored)
  @add_change(Change {
    at: tx.now,
    by: tx.user_id,
    kind: :undo,
    request: change.fields_sent(body),
    pipe: mistake.pipe,
    second_pipe: mistake.second_pipe,
    earlier: change.difference(before, mistake.course().reversed(), @pipes_of(mistake)),
    undoes: number,
  })
}

// Refuses an add, and any change but the newest that stands on its pipes.
fn State.check_is_newest(self, number: Int, mistake: Change) {
  if not @is_undoable(number, mistake) {
    fail error.conflict(
      "an add, an undo or a change that's already undone can't be undone",
      code: "cannot_undo",
    )
  }

  if @in_the_way(number, mistake) is some(later) {
    fail error.conflict("change {later} came later, so undo that first", code: "not_latest")
  }
}

// Returns the pipe that undoing a change leaves. Its revision never goes back, and goes up if
// distances move, so those that were measured before the undo aren't applied after it.
fn pipe_after_undo(mistake: Change, take now: Pair) -> Pipe? {
  revision = now.first?.revision
  var restored = try mistake.rewound(now).first
  if revision is some(current) {
    restored.revision = if mistake.course() is :unmoved { current } else { current + 1 }
  }

  restored
}

spec fn State.is_undone(self, number: Int) -> Bool {
  any later: Int { @changes.row(later)?.undoes == number }
}

// The change is to this pipe, and is neither an undo nor undone.
spec fn State.is_standing_on(self, number: Int, id: Text) -> Bool {
  @changes.row(number) is some(made)
    and (made.pipe == id or made.second_pipe == id)
    and made.undoes is none
    and not @is_undone(number)
}

spec fn State.nothing_stands_after(self, number: Int, id: Text) -> Bool {
  every later: Int { later <= number or not @is_standing_on(later, id) }
}

pub fn State.undone_by(self, number: Int) -> Int? {
  claim (result is not none) == @is_undone(number)
  claim if result is some(later) { @changes.row(later)?.undoes == number }

  @changes.all_with_key(it => it.undoes, number).keys().first()
}

pub fn State.stands(self, number: Int, made: Change) -> Bool {
  made.undoes is none and @undone_by(number) is none
}

fn State.is_undoable(self, number: Int, made: Change) -> Bool {
  made.kind is not :add and @stands(number, made)
}

// Returns the newest change to this pipe that stands, if that came after change `number`.
fn State.standing_after(self, number: Int, id: Text) -> Int? {
  claim if result is none { @nothing_stands_after(number, id) }
  claim if result is some(later) { later > number and @is_standing_on(later, id) }

  for row in @changes.all_with_key(it => it.pipe, id).reversed() {
    if row.key() > number and @stands(row.key(), row.value()) { return row.key() }
  }

  none
}

fn State.in_the_way(self, number: Int, made: Change) -> Int? {
  @standing_after(number, made.pipe) else @standing_after(number, try made.second_pipe)
}

// Whether each property that a change lost values of has been defined ever since.
fn State.has_properties_lost_by(self, number: Int, made: Change) -> Bool {
  earlier = made.earlier else return true
  earlier.lost.layers.all((name, _) => {
    @properties.get(name) is some(defined) and defined.defined_after < number
  })
}
