// A pipe is one gas main, and its log has the works that have changed its course.
import json { Json }
import ./property { Label }
import ./survey { Survey }

// `revision` counts the entries in the log. Each of them changes what a distance means.
pub data Pipe { name: Label, survey: Survey, revision: Int = 0 }

// The revision that a surveyor says they measured on. It has a type of its own so that a route
// can't pass the pipe's current revision in its place by mistake.
pub type MeasuredOn = distinct Int

// Distances in the log are as they were just before the work.
pub data Reroute { from_cm: Int, to_cm: Int, new_length_cm: Int }
pub data Cut { from_cm: Int, to_cm: Int, new_pipe: Text? = none }

// Returns the reroute that replaces the new pipe with a section as long as the old one.
pub fn Reroute.reversed(self) -> Reroute {
  Reroute { from_cm: @from_cm, to_cm: @from_cm + @new_length_cm, new_length_cm: @to_cm - @from_cm }
}

// This begins the log of a pipe that used to be the part of `pipe` from `from_cm` on.
pub data SplitOff { pipe: Text, from_cm: Int }

// This takes back the reroute or the cut that has this number in the history.
pub data Undo { undoes: Int }

pub type Work = reroute(Reroute) | cut(Cut) | split_off(SplitOff) | undo(Undo)
pub Work is Json { tag = :member("type") }

pub type Note = Text where it.size <= 2_000, "must be at most 2,000 bytes"
pub data LogEntry { at: Moment, by: Text, note: Note, work: Work }
