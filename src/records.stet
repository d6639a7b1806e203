// Records are how a survey is written and read from outside: a property, a place and a value.
import error
import json { Json }
import ./layer { Edit }
import ./property { Property, PropertyName, Shape, Value }
import ./state { State }
import ./survey { Distance, Length, Survey }

// A stretch has `from_cm` and `to_cm`, and a point has `at_cm`. Only an erasure may have no value.
pub data Record {
  property: PropertyName,
  from_cm: Distance? = none,
  to_cm: Distance? = none,
  at_cm: Distance? = none,
  value: Value? = none,
}

// A null is refused, so that a client's missing value doesn't erase every value.
pub Record is Json { null_is_none = false }

pub type Batch = List<Record> where it.size <= 100, "must have at most 100 records"

// Returns the range of spots that a record is about, or none if it isn't a place on the pipe.
fn Record.spots(self, shape: Shape, length: Length) -> (Size, Size)? {
  match (shape, @from_cm, @to_cm, @at_cm) {
    (:stretch, some(from), some(to), none) if from < to <= length => (from, to)
    (:point, none, none, some(at)) if at <= length => (at, at + 1)
    else => none
  }
}

pub type Purpose = record | erase

// Applies the records in order. If one is refused, the survey may have the ones before it.
pub fn apply(edit known: Survey, batch: [Record], purpose: Purpose, state: State) {
  for i, record in batch {
    defined = state.properties.get(record.property)
      else fail refusal(i, error.bad_request("there's no such property", code: "no_such_property"))

    shape = defined.form.shape
    (from, to) =
      record.spots(shape, known.length) else fail refusal(i, bad_place(shape, known.length))
    change = edit_for(record.value, defined, purpose) else fail refusal(
      i,
      error.bad_request("give a value that the property allows", code: "bad_value"),
    )

    known.apply(record.property, defined.form, from, to, change)

    // One record can add its value to many runs, so this can't wait for the end of the batch.
    check_quotas(known)
  }
}

fn edit_for(value: Value?, defined: Property, purpose: Purpose) -> Edit? {
  match (purpose, value) {
    (:record, some(given)) if defined.values.has(given) => :record(given)
    (:erase, some(given)) if defined.values.has(given) => :erase(given)
    (:erase, none) => :erase_all
    else => none
  }
}

fn bad_place(shape: Shape, length: Length) -> error.Error {
  match shape {
    :stretch => error.bad_request(
      "a stretch needs from_cm < to_cm <= {length}, and no at_cm",
      code: "bad_place",
    )
    :point => error.bad_request(
      "a point needs at_cm <= {length}, and no from_cm or to_cm",
      code: "bad_place",
    )
  }
}

fn refusal(position: Int, take reason: error.Error) -> error.Error {
  error.with_field(reason, "records[{position}]")
}

// A pipe is saved as one row, and other writers wait while it's changed. These keep that short.
const max_values_on_a_pipe = 10_000
const max_values_at_a_spot = 100

pub fn check_quotas(known: Survey) {
  if known.value_count() > max_values_on_a_pipe {
    fail error.conflict("a pipe holds at most {max_values_on_a_pipe} values", code: "pipe_full")
  }

  for _, each in known.layers {
    if each.track.runs.any(run => run.value.size > max_values_at_a_spot) {
      fail error.conflict(
        "a property has at most {max_values_at_a_spot} values at a spot",
        code: "spot_full",
      )
    }
  }
}

// Lists all that's known, by property and then by distance.
pub fn list(known: Survey) -> List<Record> {
  var found = List<Record>()
  for name in known.layers.keys().sorted() {
    each = known.layers[name]
    match each.form.shape {
      :stretch => for stretch in each.stretches() {
        layer.Stretch { from, to, value } = stretch
        found.push(Record { property: name, from_cm: from, to_cm: to, value })
      }
      :point => for (at, value) in each.points() {
        found.push(Record { property: name, at_cm: at, value })
      }
    }
  }

  found
}
