// A change is the history's entry for one accepted write to a pipe. It holds the way back from
// the pipes that the write left to those that it found.
import json { Json }
import ./pipe { Cut, Pipe, Reroute }
import ./property { Label, Value }
import ./survey { Distance, Length, Pieces, Survey }

pub type Kind = add | rename | record | erase | reroute | cut | delete | undo
pub Kind is Json

pub data Change {
  at: Moment,
  by: Text,
  kind: Kind,
  request: Text,  // the JSON that was sent, where src/newer_batches.stet finds a batch's places
  pipe: Text,
  second_pipe: Text? = none,  // if a cut left two, or such a cut was undone
  earlier: Earlier? = none,   // none if the pipe didn't exist before
  undoes: Int? = none,
} where second_pipe != pipe

pub fn Change.pipes(self) -> List<Text> {
  if @second_pipe is some(second) { [@pipe, second] } else { [@pipe] }
}

// Returns a body as a change's `request`. Whitespace is left out, since it could make a small
// change take a lot of room.
pub fn fields_sent(body: [u8]) -> Text {
  if body.is_empty() { return "\{}" }
  json.parse(body).tree().json() catch _ { panic("the route has read the body as JSON") }
}

// How a change moved the distances along its pipe. `rejoined` is the undoing of a cut.
pub type Course = unmoved | rerouted(Reroute) | cut(Cut) | rejoined(Cut)

// Returns the course that puts every distance back.
pub fn Course.reversed(self) -> Course {
  match self {
    :unmoved => :unmoved
    :rerouted(reroute) => :rerouted(reroute.reversed())
    :cut(cut) => :rejoined(cut)
    :rejoined(cut) => :cut(cut)
  }
}

// A change's pipe and its second pipe at one moment, where they exist.
pub data Pair { first: Pipe?, second: Pipe? = none }

// Moves what's on the later pipes back to where it was before, when the first had this length.
fn Course.moved_back(self, take later: Pair, length: Length) -> (Survey, Survey?) {
  Pair { first, second } = take later
  Pipe { survey: known, .. } = take first else return (Survey(length), none)
  match self {
    :unmoved => (known, none)
    :rerouted(reroute) => {
      Reroute { from_cm, to_cm, new_length_cm } = reroute.reversed()
      (known.rerouted(from_cm, to_cm, new_length_cm), none)
    }
    :cut(Cut { from_cm, to_cm, .. }) => {
      var whole = known.padded(if from_cm == 0 { to_cm } else { 0 }, length)
      if second is some(beyond) { whole.add(beyond.survey.padded(to_cm, length)) }
      (whole, none)
    }
    :rejoined(Cut { from_cm, to_cm, .. }) => {
      Pieces { upstream, downstream } = known.cut(from_cm, to_cm)
      if upstream is some(piece) { return (piece, downstream) }
      (downstream else panic("a cut leaves some pipe"), none)
    }
  }
}

// All of a pipe but its survey.
pub data Heading { name: Label, revision: Int }

fn heading_of(whole: Pipe) -> Heading { Heading { name: whole.name, revision: whole.revision } }

fn Heading.pipe(self, take known: Survey) -> Pipe {
  Pipe { name: @name, survey: known, revision: @revision }
}

// How the pipes differed before a change. The values are the first pipe's, at their distances then.
// What stayed or only moved isn't here, so this is as large as what changed, whatever they hold.
pub data Earlier { first: Heading, second: Heading?, course: Course, lost: Survey, gained: Survey }

// Returns none if there was no pipe before the change.
pub fn difference(before: Pair, course: Course, take later: Pair) -> Earlier? {
  claim (result is none) == (before.first is none)

  // Where nothing moved, what's lost is just what the pipe had and no longer has.
  claim if course is :unmoved and result is some(earlier) and before.first is some(was) {
    every name: Text {
      every spot: Int {
        every value: Value {
          has_it = (old later).first is some(now) and now.survey.at(name, spot).has(value)
          earlier.lost.at(name, spot).has(value)
            == (was.survey.at(name, spot).has(value) and not has_it)
        }
      }
    }
  }

  was = try before.first
  (kept, _) = course.moved_back(later, was.survey.length)
  (lost, gained) = (was.survey.without(kept), kept.without(was.survey))
  Earlier { first: heading_of(was), second: before.second.map(heading_of), course, lost, gained }
}

// Every value within the section is lost, and none beyond its ends.
spec fn Earlier.loses_section(self, was: Survey, from: Int, to: Int) -> Bool {
  every name: Text {
    every spot: Int {
      every value: Value {
        is_lost = @lost.at(name, spot).has(value)
        (if from < spot < to { is_lost == was.at(name, spot).has(value) })
          and (if is_lost { from <= spot <= to })
      }
    }
  }
}

pub proof fn reroute_loses_its_section(
  was: Pipe,
  from: Distance,
  to: Distance,
  new_length: Length,
) {
  require from < to <= was.survey.length
  require was.survey.length - (to - from) + new_length <= 1_000_000_000

  spec course = Course.rerouted(Reroute { from_cm: from, to_cm: to, new_length_cm: new_length })
  spec later = Pair { first: Pipe { ..was, survey: was.survey.rerouted(from, to, new_length) } }
  claim if difference(Pair { first: was }, course, later) returns some(earlier) {
    earlier.loses_section(was.survey, from, to)
  }
}

// The first piece that's left is the pipe, and any other is the second pipe.
spec fn Pair.are_pieces(self, pieces: Pieces) -> Bool {
  if pieces.upstream is none {
    return identical(@first?.survey, pieces.downstream) and @second is none
  }

  identical(@first?.survey, pieces.upstream) and identical(@second?.survey, pieces.downstream)
}

pub proof fn cut_loses_its_section(
  was: Pipe,
  from: Distance,
  to: Distance,
  later: Pair,
  new_pipe: Text?,
) {
  require from <= to <= was.survey.length, from < was.survey.length, to > 0
  require later.are_pieces(was.survey.cut(from, to))

  spec course = Course.cut(Cut { from_cm: from, to_cm: to, new_pipe })
  claim if difference(Pair { first: was }, course, later) returns some(earlier) {
    earlier.loses_section(was.survey, from, to)
  }
}

// Returns the change's pipes as they were just before it, given them as they were just after.
pub fn Change.rewound(self, take later: Pair) -> Pair {
  Earlier { first, second, course, lost, gained } = @earlier else return Pair { first: none }
  var (known, beyond) = course.moved_back(later, lost.length)
  known.remove(gained)
  known.add(lost)
  var pair = Pair { first: first.pipe(known) }
  if second is some(heading) and take beyond is some(piece) { pair.second = heading.pipe(piece) }
  pair
}

pub fn Change.course(self) -> Course { @earlier?.course else :unmoved }
