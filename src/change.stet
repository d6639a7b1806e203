// A change is the history's entry for one accepted write to a pipe. It holds the way back from
// the pipes that the write left to those that it found.
import json { Json }
import ./pipe { Cut, Pipe, Reroute }
import ./property { Label }
import ./survey { Length, Survey }

pub type Kind = add | rename | record | erase | reroute | cut | delete
pub Kind is Json

pub data Change {
  at: Moment,
  by: Text,
  kind: Kind,
  request: Text,  // the JSON that was sent
  pipe: Text,
  second_pipe: Text? = none,  // if a cut left two
  earlier: Earlier? = none,   // none if the pipe didn't exist before
}

pub fn Change.pipes(self) -> List<Text> {
  if @second_pipe is some(second) { [@pipe, second] } else { [@pipe] }
}

// How a change moved the distances along its pipe.
pub type Course = unmoved | rerouted(Reroute) | cut(Cut)

// A change's pipe and its second pipe at one moment, where they exist.
pub data Pair { first: Pipe?, second: Pipe? = none }

// Moves what's on the later pipes back to where it was before, on a pipe of this length.
fn Course.moved_back(self, take later: Pair, length: Length) -> Survey {
  Pair { first, second } = take later
  Pipe { survey: known, .. } = take first else return Survey(length)
  match self {
    :unmoved => known
    :rerouted(Reroute { from_cm, to_cm, new_length_cm }) =>
      known.rerouted(from_cm, from_cm + new_length_cm, to_cm - from_cm)
    :cut(Cut { from_cm, to_cm, .. }) => {
      var whole = known.padded(if from_cm == 0 { to_cm } else { 0 }, length)
      if second is some(beyond) { whole.add(beyond.survey.padded(to_cm, length)) }
      whole
    }
  }
}

// How a pipe differed before a change. The distances are as they were then. What stayed or only
// moved isn't here, so this is as large as what changed, however much the pipe holds.
pub data Earlier { name: Label, revision: Int, course: Course, lost: Survey, gained: Survey }

pub fn Earlier.new(was: Pipe, course: Course, take later: Pair) -> Earlier {
  kept = course.moved_back(later, was.survey.length)
  (lost, gained) = (was.survey.without(kept), kept.without(was.survey))
  Earlier { name: was.name, revision: was.revision, course, lost, gained }
}

// Returns the change's pipes as they were just before it, given them as they were just after.
pub fn Change.rewound(self, take later: Pair) -> Pair {
  Earlier { name, revision, course, lost, gained } = @earlier else return Pair { first: none }
  var known = course.moved_back(later, lost.length)
  known.remove(gained)
  known.add(lost)
  Pair { first: Pipe { name, survey: known, revision } }
}
