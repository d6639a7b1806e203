// A pipe is one gas main, and its log has the works that have changed its course.
import error
import json { Json }
import ./property { Label }
import ./survey { Survey }

// `revision` counts the entries in the log. Each of them changes what a distance means.
pub data Pipe { name: Label, survey: Survey, revision: Int = 0 }

// Refuses distances that were measured on another revision, since they may now be somewhere else.
pub fn Pipe.check_revision(self, measured_on: Int) {
  if measured_on != @revision {
    fail error.conflict(
      "the pipe is at revision {@revision}, so check your distances against its log",
      code: "stale_revision",
    )
  }
}

// Distances in the log are as they were just before the work.
pub data Reroute { from_cm: Int, to_cm: Int, new_length_cm: Int }
pub data Cut { from_cm: Int, to_cm: Int, new_pipe: Text? = none }

// This begins the log of a pipe that used to be the part of `pipe` from `from_cm` on.
pub data SplitOff { pipe: Text, from_cm: Int }

pub type Work = reroute(Reroute) | cut(Cut) | split_off(SplitOff)
pub Work is Json { tag = :member("type") }

pub type Note = Text where it.size <= 2_000, "must be at most 2,000 bytes"
pub data LogEntry { at: Moment, by: Text, note: Note, work: Work }
