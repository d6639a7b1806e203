// The stored data. Only this module and its parts can write to the pipes and their history.
part state/pipe_edits, state/undo, state/rules

import error
import server/saved_state { Tx }
import server/store
import ./access
import ./change { Change, Pair }
import ./pipe { Cut, LogEntry, MeasuredOn, Note, Pipe, Reroute, SplitOff, Undo, Work }
import ./property { Label, Property }
import ./survey { Pieces }
import ./view { View }

pub data PipeIndexes { name: store.Index<Text>, property: store.Index<Text> }

pub PipeIndexes is store.Indexes<Text, Pipe> {
  fn add_keys(edit self, _id: Text, row: Pipe) {
    @name.add_unique(row.name)
    for name, _ in row.survey.layers { @property.add(name) }
  }
}

pub data ViewIndexes { author: store.Index<Text>, property: store.Index<Text> }

pub ViewIndexes is store.Indexes<Text, View> {
  fn add_keys(edit self, _id: Text, row: View) {
    @author.add(row.author)
    for name in Set.of(view.uses_in(row.condition).map(use => use.tested.property)) {
      @property.add(name)
    }
  }
}

pub data ChangeIndexes { pipe: store.Index<Text>, undoes: store.Index<Int> }

pub ChangeIndexes is store.Indexes<Int, Change> {
  fn add_keys(edit self, _number: Int, row: Change) {
    @pipe.add(row.pipe)
    if row.second_pipe is some(second) { @pipe.add(second) }
    if row.undoes is some(number) { @undoes.add_unique(number) }
  }
}

// The pipes are by id, and the changes by number.
pub type State {
  pub properties: store.Table<Text, Property> = store.Table(),  // by name
  pub readonly pipes: store.Table<Text, Pipe, store.InMemory, PipeIndexes> = store.Table(),
  pub log: store.Table<(Text, Int), LogEntry> = store.Table(),  // by pipe and revision
  pub views: store.Table<Text, View, store.InMemory, ViewIndexes> = store.Table(),  // by id
  pub readonly pipes_version: Int = 0,  // goes up with each change to any pipe
  pub readonly changes: store.Table<Int, Change, store.InMemory, ChangeIndexes> = store.Table(),

  // When a password was changed, by the person and the hash of the request's Idempotency-Key.
  pub password_keys: store.Table<(Text, [u8; 32]), Moment> = store.Table(),
}

pub State is store.Tables

pub const database = saved_state.Database<State>.new()

// Changes are numbered from 1, so this is 0 if there are none.
pub fn State.last_change(self) -> Int { @changes.size() }

pub fn State.add_change(edit self, take made: Change) { @changes.insert(@last_change() + 1, made) }

pub fn State.pipes_of(self, made: Change) -> Pair {
  second = if made.second_pipe is some(id) { @pipes.get(id) } else { none }
  Pair { first: @pipes.get(made.pipe), second }
}

pub fn State.uses_property(self, name: Text) -> Bool {
  @pipes.count_by(it => it.property, name) > 0 or @views.count_by(it => it.property, name) > 0
}

// A version keeps up with the clock, so that a restore from a backup doesn't give one out again.
pub fn next_version(version: Int, tx: Tx) -> Int { max(version + 1, tx.now.ms()) }
