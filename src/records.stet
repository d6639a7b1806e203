// Records are how a survey is written and read from outside: a property, a place and a value.
import error
import json { Json }
import server/store
import ./layer { Edit, Layer, Stretch }
import ./property { Form, Property, PropertyName, Shape, Value }
import ./survey { Distance, Length, Survey }

// A stretch has `from_cm` and `to_cm`, and a point has `at_cm`. Only an erasure may have no value.
pub data Record {
  property: PropertyName,
  from_cm: Distance? = none,
  to_cm: Distance? = none,
  at_cm: Distance? = none,
  value: Value? = none,
}

// A null is refused, so that a client's missing value doesn't erase every value.
pub Record is Json { null_is_none = false }

pub type Batch = List<Record> where it.size <= 100, "must have at most 100 records"

// Whether a record names this property and this spot.
pub spec fn Record.is_about(self, name: Text, spot: Int) -> Bool {
  @property == name and match (@from_cm, @to_cm, @at_cm) {
    (some(from), some(to), none) => from <= spot < to
    (none, none, some(at)) => spot == at
    else => false
  }
}

// Returns the range of spots that a record is about, or none if it isn't a place on the pipe.
fn Record.spots(self, shape: Shape, length: Length) -> (Size, Size)? {
  match (shape, @from_cm, @to_cm, @at_cm) {
    (:stretch, some(from), some(to), none) if from < to <= length => (from, to)
    (:point, none, none, some(at)) if at <= length => (at, at + 1)
    else => none
  }
}

pub type Purpose = record | erase

pub type Properties = store.Table<Text, Property>

// The record names a property, a place of that shape on the pipe, and a value that it allows.
pub spec fn Record.is_valid(self, purpose: Purpose, length: Int, properties: Properties) -> Bool {
  defined = properties.row(@property) else return false
  is_on_pipe = match (@from_cm, @to_cm, @at_cm) {
    (some(from), some(to), none) => defined.form.shape is :stretch and from < to <= length
    (none, none, some(at)) => defined.form.shape is :point and at <= length
    else => false
  }

  is_on_pipe and if @value is some(given) { defined.values.has(given) } else { purpose is :erase }
}

// The record names a point or a value, and no spot of its place has such a thing to erase.
pub spec fn Record.misses(self, known: Survey) -> Bool {
  (@at_cm is not none or @value is not none) and every spot: Int {
    there = known.at(@property, spot)
    not @is_about(@property, spot)
      or if @value is some(named) { not there.has(named) } else { there.is_empty() }
  }
}

// Whether a property has `value` at a spot after a batch, given whether it had it before.
pub spec fn has_after(
  batch: [Record],
  purpose: Purpose,
  properties: Properties,
  name: Text,
  spot: Int,
  value: Value,
  had_it: Bool,
) -> Bool {
  last = batch.last() else return had_it
  has_it = has_after(batch[..batch.size - 1], purpose, properties, name, spot, value, had_it)
  if not last.is_about(name, spot) { return has_it }
  match purpose {
    :record => last.value == value or (has_it and properties.row(name)?.form.single_valued == false)
    :erase => has_it and last.value is some(erased) and erased != value
  }
}

// `after` is `before` with the batch applied, and nothing else changed.
pub spec fn is_applied(
  batch: [Record],
  purpose: Purpose,
  properties: Properties,
  before: Survey,
  after: Survey,
) -> Bool {
  after.length == before.length and every name: Text {
    every spot: Int {
      every value: Value {
        had_it = before.at(name, spot).has(value)
        after.at(name, spot).has(value)
          == has_after(batch, purpose, properties, name, spot, value, had_it)
      }
    }
  }
}

// Applies the records in order. If one is refused, the survey may have the ones before it.
pub fn apply(edit known: Survey, batch: [Record], purpose: Purpose, properties: Properties) {
  spec is_valid = every record in batch { record.is_valid(purpose, old known.length, properties) }
  claim if succeeds {
    is_valid and is_applied(batch, purpose, properties, old known, known)
  }

  // A valid batch is only refused if it would overfill the pipe.
  claim if is_valid { succeeds or check_quotas failed _ }

  // A spot that no record names is left alone.
  claim every name: Text {
    every spot: Int {
      known.at(name, spot) == (old known).at(name, spot)
        or any record in batch { record.is_about(name, spot) }
    }
  }

  for i, record in batch {
    invariant every k in 0..i { batch[k].is_valid(purpose, old known.length, properties) }
    invariant is_applied(batch[..i], purpose, properties, old known, known)
    invariant every name: Text {
      every spot: Int {
        known.at(name, spot) == (old known).at(name, spot)
          or any earlier in batch { earlier.is_about(name, spot) }
      }
    }

    Checked { form, from, to, change } = record.check(i, purpose, known.length, properties)
    known.apply(record.property, form, from, to, change)

    // One record can add its value to many runs, so this can't wait for the end of the batch.
    check_quotas(known)
  }
}

// Checks every record of an erasure, and then that none of them misses.
pub fn check_erasure(known: Survey, batch: [Record], properties: Properties) {
  claim succeeds == every record in batch {
    record.is_valid(:erase, known.length, properties) and not record.misses(known)
  }

  for i, record in batch { _ = record.check(i, :erase, known.length, properties) }
  for i, record in batch {
    Checked { form, from, to, .. } = record.check(i, :erase, known.length, properties)
    only_clears = form.shape is :stretch and record.value is none
    if not (only_clears or known.has_within(record.property, from, to, record.value)) {
      reason = error.conflict("there's no such record at that place", code: "nothing_to_erase")
      fail refusal(i, reason)
    }
  }
}

// What a valid record does to the spots from `from` up to `to`.
pub data Checked { form: Form, from: Size, to: Size, change: Edit }

// This has the record's place and value, and the form of its property.
pub spec fn Checked.stands_for(self, record: Record, properties: Properties) -> Bool {
  is_same_place = match (record.from_cm, record.to_cm, record.at_cm) {
    (some(from), some(to), none) => @from == from and @to == to
    (none, none, some(at)) => @from == at and @to == at + 1
    else => false
  }

  is_same_place
    and properties.row(record.property)?.form == @form
    and @change is :record(value)
    and record.value == value
}

// Checks the record at this position of a batch, for a pipe of this length.
pub fn Record.check(
  self,
  position: Int,
  purpose: Purpose,
  length: Length,
  properties: Properties,
) -> Checked {
  defined = properties.get(@property) else fail refusal(
    position,
    error.bad_request("there's no such property", code: "no_such_property"),
  )

  shape = defined.form.shape
  (from, to) = @spots(shape, length) else fail refusal(position, bad_place(shape, length))
  change = edit_for(@value, defined, purpose) else fail refusal(
    position,
    error.bad_request("give a value that the property allows", code: "bad_value"),
  )

  Checked { form: defined.form, from, to, change }
}

fn edit_for(value: Value?, defined: Property, purpose: Purpose) -> Edit? {
  match (purpose, value) {
    (:record, some(given)) if defined.values.has(given) => :record(given)
    (:erase, some(given)) if defined.values.has(given) => :erase(given)
    (:erase, none) => :erase_all
    else => none
  }
}

fn bad_place(shape: Shape, length: Length) -> error.Error {
  match shape {
    :stretch => error.bad_request(
      "a stretch needs from_cm < to_cm <= {length}, and no at_cm",
      code: "bad_place",
    )
    :point => error.bad_request(
      "a point needs at_cm <= {length}, and no from_cm or to_cm",
      code: "bad_place",
    )
  }
}

pub fn refusal(position: Int, take reason: error.Error) -> error.Error {
  error.with_field(reason, "records[{position}]")
}

// A pipe is saved as one row, and other writers wait while it's changed. These keep that short.
const max_values_on_a_pipe = 10_000
const max_values_at_a_spot = 100

pub fn check_quotas(known: Survey) {
  if known.value_count() > max_values_on_a_pipe {
    fail error.conflict(
      "a pipe holds at most {max_values_on_a_pipe} values, and a stretch counts once for each piece that overlapping ones divide it into",
      code: "pipe_full",
    )
  }

  for _, each in known.layers {
    if each.track.runs.any(run => run.value.size > max_values_at_a_spot) {
      fail error.conflict(
        "a property has at most {max_values_at_a_spot} values at a spot",
        code: "spot_full",
      )
    }
  }
}

// The record has a value, and is a point that's there or a whole stretch, as its property's shape
// is.
pub spec fn Record.is_true_of(self, each: Layer) -> Bool {
  match (each.form.shape, @from_cm, @to_cm, @at_cm, @value) {
    (:stretch, some(from), some(to), none, some(value)) =>
      each.is_whole_stretch(Stretch { from, to, value })
    (:point, none, none, some(at), some(value)) => each.at(at).has(value)
    else => false
  }
}

// Records are listed by property, then by where they start, and then by value.
pub spec fn Record.comes_before(self, other: Record) -> Bool {
  if @property != other.property { return @property < other.property }
  (@from_cm else @at_cm) is some(start)
    and (other.from_cm else other.at_cm) is some(other_start)
    and @value is some(value)
    and other.value is some(other_value)
    and layer.comes_before(start, value, other_start, other_value)
}

pub spec fn are_in_order(records: [Record]) -> Bool {
  every j in 0..records.size {
    every i in 0..j { records[i].comes_before(records[j]) }
  }
}

pub spec fn is_listed(records: [Record], name: Text, spot: Int, value: Value) -> Bool {
  any record in records { record.is_about(name, spot) and record.value == value }
}

// Lists all that's known, and nothing else. The order means that nothing is listed twice.
pub fn list(known: Survey) -> List<Record> {
  claim every record in result {
    known.layers.get(record.property) is some(each) and record.is_true_of(each)
  }

  claim every name: Text {
    every spot: Int {
      every value in known.at(name, spot) { is_listed(result, name, spot, value) }
    }
  }

  claim are_in_order(result)

  names = known.layers.keys().sorted()
  var found = List<Record>()
  for i, name in names {
    invariant every record in found {
      known.layers.get(record.property) is some(each) and record.is_true_of(each)
    }

    invariant every k in 0..i {
      every spot: Int {
        every value in known.at(names[k], spot) { is_listed(found, names[k], spot, value) }
      }
    }

    invariant are_in_order(found)
    invariant every record in found { i > 0 and record.property <= names[i - 1] }

    found.append(list_layer(name, known.layers[name]))
  }

  found
}

fn list_layer(name: PropertyName, each: Layer) -> List<Record> {
  claim every record in result { record.property == name and record.is_true_of(each) }
  claim every spot: Int {
    every value in each.at(spot) { is_listed(result, name, spot, value) }
  }

  claim are_in_order(result)

  match each.form.shape {
    :stretch => each.stretches().map(stretch => {
      Record { property: name, from_cm: stretch.from, to_cm: stretch.to, value: stretch.value }
    })
    :point => each.points().map(((at, value)) => Record { property: name, at_cm: at, value })
  }
}
