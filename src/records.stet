// Records are how a survey is written and read from outside: a property, a place and a value.
import error
import json { Json }
import server/store
import ./layer { Edit, Layer, Stretch }
import ./pipe { MeasuredOn }
import ./property { Form, Property, PropertyName, Shape, Value }
import ./survey { Distance, Length, Survey }

// A stretch has `from_cm` and `to_cm`, and a point has `at_cm`. Only an erasure may have no value.
pub data Record {
  property: PropertyName,
  from_cm: Distance? = none,
  to_cm: Distance? = none,
  at_cm: Distance? = none,
  value: Value? = none,
}

// A null is refused, so that a client's missing value doesn't erase every value.
pub Record is Json { null_is_none = false }

pub type Records = List<Record> where it.size <= 100, "must have at most 100 records"

// What a surveyor sends to be recorded or erased.
pub data Batch { revision: MeasuredOn, records: Records }
pub Batch is Json

// Whether a record names this property and this spot.
pub spec fn Record.is_about(self, name: Text, spot: Int) -> Bool {
  @property == name and match (@from_cm, @to_cm, @at_cm) {
    (some(from), some(to), none) => from <= spot < to
    (none, none, some(at)) => spot == at
    else => false
  }
}

// Returns the range of spots that a record is about, or none if it isn't a place on the pipe.
fn Record.spots(self, shape: Shape, length: Length) -> (Size, Size)? {
  match (shape, @from_cm, @to_cm, @at_cm) {
    (:stretch, some(from), some(to), none) if from < to <= length => (from, to)
    (:point, none, none, some(at)) if at <= length => (at, at + 1)
    else => none
  }
}

// What a claim says is done with a batch. The code has a function for each.
pub spec type Purpose = record | erase

pub type Properties = store.Table<Text, Property>

// The record names a property, a place of that shape on the pipe, and a value that it allows.
pub spec fn Record.is_valid(self, purpose: Purpose, length: Int, properties: Properties) -> Bool {
  defined = properties.row(@property) else return false
  is_on_pipe = match (@from_cm, @to_cm, @at_cm) {
    (some(from), some(to), none) => defined.form.shape is :stretch and from < to <= length
    (none, none, some(at)) => defined.form.shape is :point and at <= length
    else => false
  }

  is_on_pipe and if @value is some(given) { defined.values.has(given) } else { purpose is :erase }
}

pub spec fn are_valid(
  batch: [Record],
  purpose: Purpose,
  length: Int,
  properties: Properties,
) -> Bool {
  every record in batch { record.is_valid(purpose, length, properties) }
}

// The record names a point or a value, and no spot of its place has such a thing to erase.
pub spec fn Record.misses(self, known: Survey) -> Bool {
  (@at_cm is not none or @value is not none) and every spot: Int {
    there = known.at(@property, spot)
    not @is_about(@property, spot)
      or if @value is some(named) { not there.has(named) } else { there.is_empty() }
  }
}

// Whether a property has `value` at a spot after a batch, given whether it had it before.
pub spec fn has_after(
  batch: [Record],
  purpose: Purpose,
  properties: Properties,
  name: Text,
  spot: Int,
  value: Value,
  had_it: Bool,
) -> Bool {
  last = batch.last() else return had_it
  has_it = has_after(batch[..batch.size - 1], purpose, properties, name, spot, value, had_it)
  if not last.is_about(name, spot) { return has_it }
  match purpose {
    :record => last.value == value or (has_it and properties.row(name)?.form.single_valued == false)
    :erase => has_it and last.value is some(erased) and erased != value
  }
}

// `after` is `before` with the batch applied, and nothing else changed.
pub spec fn is_applied(
  batch: [Record],
  purpose: Purpose,
  properties: Properties,
  before: Survey,
  after: Survey,
) -> Bool {
  after.length == before.length and every name: Text {
    every spot: Int {
      every value: Value {
        had_it = before.at(name, spot).has(value)
        after.at(name, spot).has(value)
          == has_after(batch, purpose, properties, name, spot, value, had_it)
      }
    }
  }
}

// No spot has changed but those that the batch names.
spec fn changes_only_named(batch: [Record], before: Survey, after: Survey) -> Bool {
  every name: Text {
    every spot: Int {
      after.at(name, spot) == before.at(name, spot)
        or any record in batch { record.is_about(name, spot) }
    }
  }
}

// Records a batch in order. If a record is refused, the survey may have the ones before it.
pub fn record_all(edit known: Survey, batch: [Record], properties: Properties) {
  spec is_valid = are_valid(batch, :record, old known.length, properties)
  claim if succeeds {
    is_valid and is_applied(batch, :record, properties, old known, known)
  }

  // A valid batch is only refused if it would overfill the pipe.
  claim if is_valid { succeeds or check_quotas failed _ }
  claim changes_only_named(batch, old known, known)

  for i, record in batch {
    invariant every k in 0..i { batch[k].is_valid(:record, old known.length, properties) }
    invariant is_applied(batch[..i], :record, properties, old known, known)
    invariant changes_only_named(batch, old known, known)

    Finding { place, value } = record.check_finding(i, known.length, properties)
    known.apply(record.property, place.form, place.from, place.to, :record(value))

    // One record can add its value to many runs, so this can't wait for the end of the batch.
    check_quotas(known)
  }
}

// Each record is valid, and finds the point or the value that it names, if any.
pub spec fn can_be_erased(batch: [Record], known: Survey, properties: Properties) -> Bool {
  every record in batch {
    record.is_valid(:erase, known.length, properties) and not record.misses(known)
  }
}

// Erases a batch in order. If the pipe gets too full, the survey may have lost some of it.
pub fn erase_all(edit known: Survey, batch: [Record], properties: Properties) {
  spec is_fair = can_be_erased(batch, old known, properties)
  claim if succeeds {
    is_fair and is_applied(batch, :erase, properties, old known, known)
  }

  claim if is_fair { succeeds or check_quotas failed _ }
  claim changes_only_named(batch, old known, known)

  places = check_erasure(known, batch, properties)
  for i, record in batch {
    invariant is_applied(batch[..i], :erase, properties, old known, known)
    invariant changes_only_named(batch, old known, known)

    Place { form, from, to } = places[i]
    change: Edit = if record.value is some(value) { :erase(value) } else { :erase_all }
    known.apply(record.property, form, from, to, change)
    check_quotas(known)  // An erasure can split a stretch in two.
  }
}

// Checks every record of an erasure, and then that none of them misses. Returns their places.
fn check_erasure(known: Survey, batch: [Record], properties: Properties) -> List<Place> {
  claim succeeds == can_be_erased(batch, known, properties)
  claim if succeeds {
    result.size == batch.size and every i, place in result { place.is_of(batch[i], properties) }
  }

  var places = List<Place>()
  for i, record in batch {
    invariant places.size == i
    invariant every k in 0..i {
      batch[k].is_valid(:erase, known.length, properties) and places[k].is_of(batch[k], properties)
    }

    places.push(record.check(i, known.length, properties))
  }

  for i, record in batch {
    Place { form, from, to } = places[i]
    only_clears = form.shape is :stretch and record.value is none
    if not (only_clears or known.has_within(record.property, from, to, record.value)) {
      reason = error.conflict("there's no such record at that place", code: "nothing_to_erase")
      fail refusal(i, reason)
    }
  }

  places
}

// The spots from `from` up to `to`, of a property that has this form.
pub data Place { form: Form, from: Size, to: Size }

// This has just the spots that the record names, and the form of its property.
pub spec fn Place.is_of(self, record: Record, properties: Properties) -> Bool {
  has_same_spots = match (record.from_cm, record.to_cm, record.at_cm) {
    (some(from), some(to), none) => @from == from and @to == to
    (none, none, some(at)) => @from == at and @to == at + 1
    else => false
  }

  has_same_spots and properties.row(record.property)?.form == @form
}

// A value that's to be recorded at a place. An erasure has only places.
pub data Finding { place: Place, value: Value }

pub spec fn Finding.is_of(self, record: Record, properties: Properties) -> Bool {
  @place.is_of(record, properties) and record.value == @value
}

pub spec fn are_findings_of(findings: [Finding], batch: [Record], properties: Properties) -> Bool {
  findings.size == batch.size and every i, each in findings { each.is_of(batch[i], properties) }
}

// Checks every record of a batch that's to be recorded, for a pipe of this length.
pub fn check_findings(batch: [Record], length: Length, properties: Properties) -> List<Finding> {
  claim succeeds == are_valid(batch, :record, length, properties)
  claim if succeeds { are_findings_of(result, batch, properties) }

  var findings = List<Finding>()
  for i, record in batch { findings.push(record.check_finding(i, length, properties)) }

  findings
}

// Checks the record at this position of a batch, for a pipe of this length. It may have no value.
fn Record.check(self, position: Int, length: Length, properties: Properties) -> Place {
  defined = properties.get(@property) else fail refusal(
    position,
    error.bad_request("there's no such property", code: "no_such_property"),
  )

  shape = defined.form.shape
  (from, to) = @spots(shape, length) else fail refusal(position, bad_place(shape, length))
  if @value is some(given) and not defined.values.has(given) { fail refusal(position, bad_value()) }
  Place { form: defined.form, from, to }
}

// The same for a record that's to be recorded, and so has to have a value.
fn Record.check_finding(self, position: Int, length: Length, properties: Properties) -> Finding {
  place = @check(position, length, properties)
  Finding { place, value: @value else fail refusal(position, bad_value()) }
}

fn bad_value() -> error.Error {
  error.bad_request("give a value that the property allows", code: "bad_value")
}

fn bad_place(shape: Shape, length: Length) -> error.Error {
  match shape {
    :stretch => error.bad_request(
      "a stretch needs from_cm < to_cm <= {length}, and no at_cm",
      code: "bad_place",
    )
    :point => error.bad_request(
      "a point needs at_cm <= {length}, and no from_cm or to_cm",
      code: "bad_place",
    )
  }
}

pub fn refusal(position: Int, take reason: error.Error) -> error.Error {
  error.with_field(reason, "records[{position}]")
}

// A pipe is saved as one row, and other writers wait while it's changed. These keep that short.
const max_values_on_a_pipe = 10_000
const max_values_at_a_spot = 100

pub fn check_quotas(known: Survey) {
  if known.value_count() > max_values_on_a_pipe {
    fail error.conflict(
      "a pipe holds at most {max_values_on_a_pipe} values, and a stretch counts once for each piece that overlapping ones divide it into",
      code: "pipe_full",
    )
  }

  for _, each in known.layers {
    if each.track.runs.any(run => run.value.size > max_values_at_a_spot) {
      fail error.conflict(
        "a property has at most {max_values_at_a_spot} values at a spot",
        code: "spot_full",
      )
    }
  }
}

// The record has a value, and is a point that's there or a whole stretch, as its property's shape
// is.
pub spec fn Record.is_true_of(self, each: Layer) -> Bool {
  match (each.form.shape, @from_cm, @to_cm, @at_cm, @value) {
    (:stretch, some(from), some(to), none, some(value)) =>
      each.is_whole_stretch(Stretch { from, to, value })
    (:point, none, none, some(at), some(value)) => each.at(at).has(value)
    else => false
  }
}

// Records are listed by property, then by where they start, and then by value.
pub spec fn Record.comes_before(self, other: Record) -> Bool {
  if @property != other.property { return @property < other.property }
  (@from_cm else @at_cm) is some(start)
    and (other.from_cm else other.at_cm) is some(other_start)
    and @value is some(value)
    and other.value is some(other_value)
    and layer.comes_before(start, value, other_start, other_value)
}

pub spec fn are_in_order(records: [Record]) -> Bool {
  every j in 0..records.size {
    every i in 0..j { records[i].comes_before(records[j]) }
  }
}

pub spec fn is_listed(records: [Record], name: Text, spot: Int, value: Value) -> Bool {
  any record in records { record.is_about(name, spot) and record.value == value }
}

// Lists all that's known, and nothing else. The order means that nothing is listed twice.
pub fn list(known: Survey) -> List<Record> {
  claim every record in result {
    known.layers.get(record.property) is some(each) and record.is_true_of(each)
  }

  claim every name: Text {
    every spot: Int {
      every value in known.at(name, spot) { is_listed(result, name, spot, value) }
    }
  }

  claim are_in_order(result)

  names = known.layers.keys().sorted()
  var found = List<Record>()
  for i, name in names {
    invariant every record in found {
      known.layers.get(record.property) is some(each) and record.is_true_of(each)
    }

    invariant every k in 0..i {
      every spot: Int {
        every value in known.at(names[k], spot) { is_listed(found, names[k], spot, value) }
      }
    }

    invariant are_in_order(found)
    invariant every record in found { i > 0 and record.property <= names[i - 1] }

    found.append(list_layer(name, known.layers[name]))
  }

  found
}

fn list_layer(name: PropertyName, each: Layer) -> List<Record> {
  claim every record in result { record.property == name and record.is_true_of(each) }
  claim every spot: Int {
    every value in each.at(spot) { is_listed(result, name, spot, value) }
  }

  claim are_in_order(result)

  match each.form.shape {
    :stretch => each.stretches().map(stretch => {
      Record { property: name, from_cm: stretch.from, to_cm: stretch.to, value: stretch.value }
    })
    :point => each.points().map(((at, value)) => Record { property: name, at_cm: at, value })
  }
}
