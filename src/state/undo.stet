// Takes a change back, and says which changes still stand.
part of state

// Puts back the pipe that a change found, and removes a second pipe that it made. Returns the pipe.
pub fn State.take_back(edit self, number: Int) -> Pipe {
  // No later work is discarded, nothing is undone twice, and no other pipe is touched.
  claim if succeeds {
    (old @changes).row(number) is some(made)
      and not (old self).is_undone(number)
      and every id: Text {
        if made.pipe == id or made.second_pipe == id {
          (old self).nothing_stands_after(number, id)
        } else {
          @pipes.row(id) == (old @pipes).row(id)
        }
      }
  }

  mistake = @changes.get(number) else fail error.not_found()
  if not @is_undoable(number, mistake) {
    fail error.conflict(
      "an add, an undo or a change that's already undone can't be undone",
      code: "cannot_undo",
    )
  }

  if @in_the_way(number, mistake) is some(later) {
    fail error.conflict("change {later} came later, so undo that first", code: "not_latest")
  }

  restored = mistake.undone(@pipes_of(mistake)) else panic("only an add or an undo finds no pipe")
  if mistake.second_pipe is some(second) { @pipes.remove(second) }
  @check_name(mistake.pipe, restored)
  if not @has_properties_lost_by(number, mistake) {
    fail error.conflict(
      "that would bring back a value of a property that has been deleted",
      code: "property_gone",
    )
  }

  @pipes.put(mistake.pipe, restored)
  restored
}

spec fn State.is_undone(self, number: Int) -> Bool {
  any later: Int { @changes.row(later)?.undoes == number }
}

// The change is to this pipe, and is neither an undo nor undone.
spec fn State.is_standing_on(self, number: Int, id: Text) -> Bool {
  @changes.row(number) is some(made)
    and (made.pipe == id or made.second_pipe == id)
    and made.undoes is none
    and not @is_undone(number)
}

spec fn State.nothing_stands_after(self, number: Int, id: Text) -> Bool {
  every later: Int { later <= number or not @is_standing_on(later, id) }
}

pub fn State.undone_by(self, number: Int) -> Int? {
  claim (result is not none) == @is_undone(number)
  claim if result is some(later) { @changes.row(later)?.undoes == number }

  @changes.all_with_key(it => it.undoes, number).keys().first()
}

pub fn State.stands(self, number: Int, made: Change) -> Bool {
  made.undoes is none and @undone_by(number) is none
}

fn State.is_undoable(self, number: Int, made: Change) -> Bool {
  made.kind is not :add and @stands(number, made)
}

// Returns the newest change to this pipe that stands, if that came after change `number`.
fn State.standing_after(self, number: Int, id: Text) -> Int? {
  claim if result is none { @nothing_stands_after(number, id) }
  claim if result is some(later) { later > number and @is_standing_on(later, id) }

  for row in @changes.all_with_key(it => it.pipe, id).reversed() {
    if row.key() > number and @stands(row.key(), row.value()) { return row.key() }
  }

  none
}

fn State.in_the_way(self, number: Int, made: Change) -> Int? {
  @standing_after(number, made.pipe) else @standing_after(number, try made.second_pipe)
}

// Whether each property that a change lost values of has been defined ever since.
fn State.has_properties_lost_by(self, number: Int, made: Change) -> Bool {
  earlier = made.earlier else return true
  earlier.lost.layers.all((name, _) => {
    @properties.get(name) is some(defined) and defined.defined_after < number
  })
}
