// A change is the history's entry for one accepted write to a pipe.
import json { Json }

pub type Kind = add | rename | record | erase | reroute | cut | delete
pub Kind is Json

pub data Change {
  at: Moment,
  by: Text,
  kind: Kind,
  request: Text,  // the JSON that was sent
  pipe: Text,
  second_pipe: Text? = none,  // if a cut left two
}

pub fn Change.pipes(self) -> List<Text> {
  if @second_pipe is some(second) { [@pipe, second] } else { [@pipe] }
}
