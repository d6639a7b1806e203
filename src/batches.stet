// Saves a batch of records or erasures on a pipe. The claims say what the tables hold afterwards,
// and what a valid batch may be refused for.
import error
import ./late
import ./layer { Splice }
import ./newer_batches
import ./pipe { MeasuredOn, Pipe, Reroute, Work }
import ./records { Batch }
import ./state { State, changes_only, pipe_at }
import ./survey { Survey }

// The pipe is saved as this, with the name and revision that it had, and nothing else has changed.
spec fn saves_only_survey(before: State, after: State, id: Text, saved: Pipe) -> Bool {
  before.pipes.row(id) is some(was)
    and saved.name == was.name
    and saved.revision == was.revision
    and after.pipes.row(id) == saved
    and changes_only(before, after, id)
    and identical(after.log, before.log)
}

// Erases a batch, and returns the pipe as it's saved.
pub fn erase(edit state: State, id: Text, batch: Batch) -> Pipe {
  claim if succeeds { saves_only_survey(old state, state, id, result) }

  // An accepted erasure found every point and value that it named.
  claim if succeeds {
    pipe_at(old state, id, batch.revision) is some(was)
      and records.can_be_erased(batch.records, was.survey, state.properties)
      and records.is_applied(batch.records, :erase, state.properties, was.survey, result.survey)
  }

  claim if pipe_at(old state, id, batch.revision) is some(was)
      and records.can_be_erased(batch.records, was.survey, state.properties) {
    succeeds or records.check_quotas failed _ or State.check_name failed _
  }

  var surveyed = state.pipe_as_measured(id, batch.revision)
  records.erase_all(edit surveyed.survey, batch.records, state.properties)
  state.save_pipe(id, surveyed, batch.revision)
  surveyed
}

// Records a batch that may be late, and returns the pipe as it's saved.
pub fn record(edit state: State, id: Text, batch: Batch, carry_forward: Bool) -> Pipe {
  claim if succeeds { saves_only_survey(old state, state, id, result) }

  // No distance is shifted unless the surveyor asked for that, and it's of an earlier revision.
  spec is_late = carry_forward and pipe_at(old state, id, batch.revision) is none
  claim if succeeds and not is_late { is_recorded_in_time(old state, id, batch, result.survey) }
  claim if succeeds and is_late { is_recorded_late(old state, id, batch, result.survey) }

  claim if fits_in_time(old state, id, batch) or (is_late and fits_late(old state, id, batch)) {
    succeeds or records.check_quotas failed _ or State.check_name failed _
  }

  if carry_forward and state.pipes.read(id, it => it.revision) != Int(batch.revision) {
    record_late(edit state, id, batch)
  } else {
    record_in_time(edit state, id, batch)
  }
}

// The batch names the pipe's revision, and each record is valid.
spec fn fits_in_time(state: State, id: Text, batch: Batch) -> Bool {
  pipe_at(state, id, batch.revision) is some(was)
    and records.are_valid(batch.records, :record, was.survey.length, state.properties)
}

spec fn is_recorded_in_time(before: State, id: Text, batch: Batch, saved: Survey) -> Bool {
  fits_in_time(before, id, batch)
    and before.pipes.row(id) is some(was)
    and records.is_applied(batch.records, :record, before.properties, was.survey, saved)
}

fn record_in_time(edit state: State, id: Text, batch: Batch) -> Pipe {
  var surveyed = state.pipe_as_measured(id, batch.revision)
  records.record_all(edit surveyed.survey, batch.records, state.properties)
  state.save_pipe(id, surveyed, batch.revision)
  surveyed
}

// The pipe has only had reroutes since, and each record has a place and contradicts no newer batch.
spec fn fits_late(state: State, id: Text, batch: Batch) -> Bool {
  was = state.pipes.row(id) else return false
  reroutes = reroutes_since(state, id, was, batch.revision) else return false
  newer = newer_batches.find(state, id, batch)
  late.can_be_carried(batch.records, reroutes, was.survey.length, state.properties)
    and every each in batch.records {
      not newer_batches.contradicts(each, newer, reroutes, state.properties, was.survey)
    }
}

// It lands on the pipe where it was measured, and leaves alone all that a newer batch named.
spec fn is_recorded_late(before: State, id: Text, batch: Batch, saved: Survey) -> Bool {
  was = before.pipes.row(id) else return false
  reroutes = reroutes_since(before, id, was, batch.revision) else return false
  newer = newer_batches.find(before, id, batch)
  late.can_be_carried(batch.records, reroutes, was.survey.length, before.properties)
    and late.is_applied(batch.records, reroutes, before.properties, was.survey, saved)
    and newer_batches.are_kept(newer, reroutes, before.properties, was.survey, saved)
}

fn record_late(edit state: State, id: Text, batch: Batch) -> Pipe {
  var surveyed = state.pipes.get(id) else fail error.not_found()
  reroutes = reroutes_since(state, id, surveyed, batch.revision) else fail error.conflict(
    "the pipe is at revision {surveyed.revision}, and didn't get there from yours by reroutes alone, so check your distances against its log",
    code: "stale_revision",
  )

  newer = newer_batches.find(state, id, batch)
  late.record_all(edit surveyed.survey, batch.records, reroutes, newer, state.properties)
  state.save_pipe(id, surveyed, MeasuredOn(Int(batch.revision) + reroutes.size))
  surveyed
}

// The splice is the reroute that led to this revision, and it leaves a pipe of this length.
spec fn is_logged(state: State, id: Text, revision: Int, splice: Splice, length: Int) -> Bool {
  Splice { pipe_length, from, to, added, .. } = splice
  pipe_length - (to - from) + added == length
    and state.log.row((id, revision))?.work
      == Work.reroute(Reroute { from_cm: from, to_cm: to, new_length_cm: added })
}

// Returns the reroutes that took a pipe from this revision to today's, oldest first. Returns none
// if anything else was logged, or it never had that revision.
fn reroutes_since(state: State, id: Text, today: Pipe, measured_on: MeasuredOn) -> List<Splice>? {
  claim (result is not none)
    == (Int(measured_on) <= today.revision and every revision in Int(measured_on)..today.revision {
      state.log.row((id, revision + 1))?.work is some(:reroute(_))
    })

  claim if result is some(reroutes) {
    reroutes.size == today.revision - Int(measured_on) and every i, each in reroutes {
      length_after = reroutes.get(i + 1)?.pipe_length else today.survey.length
      is_logged(state, id, Int(measured_on) + i + 1, each, length_after)
    }
  }

  if Int(measured_on) > today.revision { return none }

  var found = List<Splice>(), length: Int = today.survey.length
  for revision in reverse Int(measured_on)..today.revision {
    invariant found.size == today.revision - revision
    invariant length == (found.last()?.pipe_length else today.survey.length)
    invariant every i, each in found {
      length_after = if i == 0 { today.survey.length } else { found[i - 1].pipe_length }
      is_logged(state, id, today.revision - i, each, length_after)
    }

    some(:reroute(done)) = state.log.get((id, revision + 1))?.work else return none
    Reroute { from_cm, to_cm, new_length_cm } = done
    length -= new_length_cm - (to_cm - from_cm)
    found.push(Splice { pipe_length: length, from: from_cm, to: to_cm, added: new_length_cm })
  }

  found.reversed()
}
