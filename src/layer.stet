// A layer is what's known of one property along one pipe.
//
// For a property of stretches, a spot is a centimeter of pipe. For one of points, it's a mark at a
// whole number of centimeters. Both ends of the pipe have a mark, so there's one spot more.
import server/store
import ./property { Form, Shape, Value }
import ./track { Track }

// The values at one spot, in ascending order. There are none where the property is unknown.
pub type Values = List<Value>

// Each value comes before the next, so none is repeated.
pub fn is_ascending(values: [Value]) -> Bool {
  every i in 1..values.size { values[i - 1].sort_key() < values[i].sort_key() }
}

pub type Layer { pub readonly form: Form, pub readonly track: Track<Values> }
  // A single-valued property never has two values at the same spot.
  claim if @form.single_valued {
    every run in @track.runs { run.value.size <= 1 }
  }

  // So a combination of values has only one spelling, and `==` on two lists compares them as sets.
  claim every run in @track.runs { is_ascending(run.value) }

pub Layer is store.Row

pub fn spot_count(shape: Shape, pipe_length: Size) -> Size {
  if shape is :point { pipe_length + 1 } else { pipe_length }
}

pub spec fn Layer.at(self, spot: Int) -> [Value] {
  if 0 <= spot < @track.length { @track.at(spot) } else { [] }
}

// The values at a spot are in order, and none is there twice.
pub proof fn values_are_in_order(known: Layer, spot: Int) {
  spec values = known.at(spot)
  claim every j in 0..values.size {
    every i in 0..j {
      values[i].sort_key() < values[j].sort_key() and values[i] != values[j]
    }
  }
}

// Two spots that have the same values have the same list, in whatever order they were recorded.
pub proof fn same_values_are_equal(known: Layer, a: Int, b: Int) {
  require every value: Value { known.at(a).has(value) == known.at(b).has(value) }
  claim known.at(a) == known.at(b)

  same_members_sorted(known.at(a), known.at(b), (x, y) => x.sort_key() < y.sort_key())
}

// Carries a fact about every spot over to every run.
proof fn runs_hold_what_spots_do(values: Track<Values>) {
  claim every run in values.runs { run.value == values.at(run.from) }

  track.runs_are_apart(values)
}

pub fn unknown(form: Form, pipe_length: Size) -> Layer {
  claim result.form == form and result.track.length == spot_count(form.shape, pipe_length)
  claim every spot: Int { result.at(spot).is_empty() }

  blank = track.filled(spot_count(form.shape, pipe_length), Values())
  Layer { form, track: blank }
}

pub fn Layer.is_blank(self) -> Bool {
  claim if result {
    every spot: Int { @at(spot).is_empty() }
  }

  @track.runs.all(run => run.value.is_empty())
}

// `record` replaces the value of a single-valued property, and adds to those of any other.
pub type Edit = record(Value) | erase(Value) | erase_all

// Whether a spot has `value` after an edit, given whether it had it before.
pub spec fn has_after(change: Edit, form: Form, value: Value, had_it: Bool) -> Bool {
  match change {
    :record(recorded) => value == recorded or (had_it and not form.single_valued)
    :erase(erased) => had_it and value != erased
    :erase_all => false
  }
}

fn edited(values: Values, change: Edit, form: Form) -> Values {
  claim every value: Value {
    result.has(value) == has_after(change, form, value, values.has(value))
  }

  claim if form.single_valued and values.size <= 1 { result.size <= 1 }
  claim if is_ascending(values) { is_ascending(result) }

  match change {
    :record(value) if form.single_valued => [value]
    :record(value) if values.has(value) => values
    :record(value) => (values + [value]).sorted_by(each => each.sort_key())
    :erase(value) => values.filter(each => each != value)
    :erase_all => []
  }
}

// Edits the spots from `from` up to `to`.
pub fn Layer.apply(edit self, from: Size, to: Size, change: Edit) {
  require from <= to <= @track.length
  claim @form == old @form and @track.length == old @track.length
  claim every spot: Int { from <= spot < to or @at(spot) == (old self).at(spot) }
  claim every spot in from..to {
    every value: Value {
      @at(spot).has(value) == has_after(change, @form, value, (old self).at(spot).has(value))
    }
  }

  form = @form
  @track.change(from, to, values => edited(values, change, form))
  proof runs_hold_what_spots_do(@track)
}

fn values_without(values: Values, others: Values) -> Values {
  claim every value: Value {
    result.has(value) == (values.has(value) and not others.has(value))
  }

  claim result.size <= values.size
  claim if is_ascending(values) { is_ascending(result) }

  values.filter(value => not others.has(value))
}

// Returns the values that `other` doesn't have at the same spot.
pub fn Layer.without(self, other: Layer) -> Layer {
  require other.track.length == @track.length
  claim result.form == @form and result.track.length == @track.length
  claim every spot: Int {
    every value: Value {
      result.at(spot).has(value) == (@at(spot).has(value) and not other.at(spot).has(value))
    }
  }

  rest = @track.combine(other.track, values_without)
  proof runs_hold_what_spots_do(rest)
  Layer { form: @form, track: rest }
}

fn values_with(values: Values, added: Values, form: Form) -> Values {
  claim every value: Value {
    result.has(value) == (added.has(value) or (values.has(value) and not form.single_valued))
  }

  claim if form.single_valued { result.size == added.size }
  claim if is_ascending(values) and is_ascending(added) { is_ascending(result) }

  if form.single_valued { return added }
  (values_without(values, added) + added).sorted_by(each => each.sort_key())
}

// Where only one of the two had values, those are the values now.
pub spec fn is_filled_in(own: [Value], added: [Value], now: [Value]) -> Bool {
  (if added.is_empty() { now == own }) and (if own.is_empty() { now == added })
}

// Adds each value of `other` at its spot. It replaces the value of a single-valued property.
pub fn Layer.add(edit self, other: Layer) {
  require other.form == @form, other.track.length == @track.length
  claim @form == old @form and @track.length == old @track.length
  claim every spot: Int { is_filled_in((old self).at(spot), other.at(spot), @at(spot)) }

  form = @form
  @track.merge(other.track, [], (values, added) => {
    if values.is_empty() { added } else { values_with(values, added, form) }
  })

  proof runs_hold_what_spots_do(@track)
}

// Removes each value of `other` from its spot.
pub fn Layer.remove(edit self, other: Layer) {
  require other.track.length == @track.length
  claim @form == old @form and @track.length == old @track.length
  claim every spot: Int {
    every value: Value {
      @at(spot).has(value) == ((old self).at(spot).has(value) and not other.at(spot).has(value))
    }
  }

  @track.merge(other.track, [], values_without)
  proof runs_hold_what_spots_do(@track)
}

// Lengthens the layer to `spots`, by adding `start` unknown ones before it and the rest after.
pub fn Layer.padded(self, start: Size, spots: Size) -> Layer {
  require start + @track.length <= spots
  claim result.form == @form and result.track.length == spots
  claim every spot: Int { result.at(spot) == @at(spot - start) }

  var longer = track.filled(start, Values())
  longer.append(@track, 0, @track.length)
  longer.extend_to(spots, [])
  Layer { form: @form, track: longer }
}

// Takes the section from `from` to `to` out of a pipe, and puts `added` centimeters in its place.
// With nothing added, the section is at one end, so that two marks never become one.
pub data Splice {
  pipe_length: Size,
  from: Size,
  to: Size,
  added: Size = 0,
  drops_mark_at_to: Bool = false,
} where from < to <= pipe_length and (added > 0 or (from == 0) != (to == pipe_length))

// The spots before this one stay where they are. That includes the mark at `from`, unless there's
// no old pipe left for it to be on.
pub fn Splice.head_end(self, shape: Shape) -> Size {
  if shape is :point and @from > 0 { @from + 1 } else { @from }
}

// The spots from this one on move along with the end of the pipe.
pub fn Splice.tail_start(self, shape: Shape) -> Size {
  if shape is :point and (@to == @pipe_length or @drops_mark_at_to) { @to + 1 } else { @to }
}

pub spec fn Layer.at_after(self, splice: Splice, spot: Int) -> [Value] {
  old_spot = spot - splice.added + (splice.to - splice.from)
  if spot < splice.head_end(@form.shape) { return @at(spot) }
  if old_spot >= splice.tail_start(@form.shape) { @at(old_spot) } else { [] }
}

pub fn Layer.spliced(self, splice: Splice) -> Layer {
  require @track.length == spot_count(@form.shape, splice.pipe_length)
  claim result.form == @form
  claim result.track.length == @track.length + splice.added - (splice.to - splice.from)
  claim every spot: Int { result.at(spot) == @at_after(splice, spot) }

  tail_start = splice.tail_start(@form.shape)
  var joined = track.empty<Values>()
  joined.append(@track, 0, splice.head_end(@form.shape))
  joined.extend_to(tail_start + splice.added - (splice.to - splice.from), [])
  joined.append(@track, tail_start, @track.length)
  Layer { form: @form, track: joined }
}

// Points and stretches are listed by where they start, and then by value.
pub spec fn comes_before(start: Int, value: Value, other_start: Int, other_value: Value) -> Bool {
  start < other_start or (start == other_start and value.sort_key() < other_value.sort_key())
}

// The points are real and in order, and include all of those before `end`.
spec fn Layer.are_points_before(self, points: [(Size, Value)], end: Int) -> Bool {
  (every (mark, value) in points { @at(mark).has(value) })
    and (every mark in 0..end {
      every value in @at(mark) { points.has((mark, value)) }
    })
    and every j in 0..points.size {
      every i in 0..j {
        comes_before(points[i].0, points[i].1, points[j].0, points[j].1)
      }
    }
}

// Lists each value at each mark, for a property of points. Points are never joined.
pub fn Layer.points(self) -> List<(Size, Value)> {
  claim every (mark, value) in result { @at(mark).has(value) }
  claim every mark in 0..@track.length {
    every value in @at(mark) { result.has((mark, value)) }
  }

  // They're in order, so none is listed twice.
  claim every j in 0..result.size {
    every i in 0..j {
      comes_before(result[i].0, result[i].1, result[j].0, result[j].1)
    }
  }

  proof track.runs_are_apart(@track)
  var found = List<(Size, Value)>()
  for i, run in @track.runs {
    spec done = if i == 0 { 0 } else { @track.runs[i - 1].to }

    invariant @are_points_before(found, done)
    invariant every point in found { point.0 < done }

    if run.value.is_empty() { continue }
    for mark in run.from..run.to {
      invariant @are_points_before(found, mark)
      invariant every point in found { point.0 < mark }

      proof values_are_in_order(self, mark)
      for j, value in run.value {
        invariant @are_points_before(found, mark)
        invariant every k in 0..j { found.has((mark, run.value[k])) }
        invariant every point in found {
          point.0 < mark
            or (point.0 == mark and j > 0 and point.1.sort_key() <= run.value[j - 1].sort_key())
        }

        found.push((mark, value))
      }
    }
  }

  found
}

// Counts each point, and each value of each run of a stretch.
pub fn Layer.value_count(self) -> Int {
  @track.runs.sum(run => run.value.size * if @form.shape is :point { run.to - run.from } else { 1 })
}

pub data Stretch { from: Size, to: Size, value: Value }

// The stretch has its value all the way, and can't be made longer at either end.
pub spec fn Layer.is_whole_stretch(self, stretch: Stretch) -> Bool {
  Stretch { from, to, value } = stretch
  from < to
    and (every spot in from..to { @at(spot).has(value) })
    and not @at(from - 1).has(value)
    and not @at(to).has(value)
}

pub spec fn are_in_order(stretches: [Stretch]) -> Bool {
  every j in 0..stretches.size {
    every i in 0..j {
      comes_before(stretches[i].from, stretches[i].value, stretches[j].from, stretches[j].value)
    }
  }
}

pub spec fn is_listed(stretches: [Stretch], value: Value, spot: Int) -> Bool {
  any stretch in stretches { stretch.value == value and stretch.from <= spot < stretch.to }
}

// Lists each value's stretches, in order of where they start. A stretch goes on for as long as its
// value does, whatever other values come and go beside it.
pub fn Layer.stretches(self) -> List<Stretch> {
  claim every stretch in result { @is_whole_stretch(stretch) }
  claim every spot in 0..@track.length {
    every value in @at(spot) { is_listed(result, value, spot) }
  }

  claim are_in_order(result)

  // No centimeter is listed twice with one value, and no two stretches of a value touch.
  claim every j in 0..result.size {
    every i in 0..j {
      result[i].value != result[j].value or result[i].to < result[j].from
    }
  }

  proof track.runs_are_apart(@track)
  runs = @track.runs
  var found = List<Stretch>()
  for i, run in runs {
    spec done = if i == 0 { 0 } else { runs[i - 1].to }

    invariant are_in_order(found)
    invariant every stretch in found { stretch.from < done }

    proof values_are_in_order(self, run.from)
    for j, value in run.value {
      invariant are_in_order(found)
      invariant every stretch in found {
        stretch.from < run.from
          or (stretch.from == run.from
            and j > 0
            and stretch.value.sort_key() <= run.value[j - 1].sort_key())
      }

      invariant every stretch in found { @is_whole_stretch(stretch) }
      invariant every k in 0..i {
        every earlier in runs[k].value { is_listed(found, earlier, runs[k].from) }
      }

      invariant every k in 0..j { is_listed(found, run.value[k], run.from) }

      if i > 0 and runs[i - 1].value.has(value) { continue }  // Its stretch began earlier.
      found.push(Stretch { from: run.from, to: @end_of(value, i), value })
    }
  }

  prove every spot in 0..@track.length {
    every value in @at(spot) { is_listed(found, value, spot) }
  } by {
    listed_to_its_end(self, found, value, @track.run_at(spot), spot)
  }

  found
}

// A whole stretch that has the start of a run goes on for as long as its value does.
proof fn listed_to_its_end(layer: Layer, found: [Stretch], value: Value, i: Int, spot: Int) {
  require 0 <= i < layer.track.runs.size and layer.track.runs[i].value.has(value)
  require every stretch in found { layer.is_whole_stretch(stretch) }
  require is_listed(found, value, layer.track.runs[i].from)
  require layer.track.runs[i].from <= spot <= layer.track.runs[i].to and layer.at(spot).has(value)
  claim is_listed(found, value, spot)

  track.runs_are_apart(layer.track)
}

// Returns where a value ends, starting from a run that has it.
fn Layer.end_of(self, value: Value, first: Size) -> Size {
  require first < @track.runs.size and @track.runs[first].value.has(value)
  claim @track.runs[first].from < result and not @at(result).has(value)
  claim every spot in @track.runs[first].from..result { @at(spot).has(value) }

  proof track.runs_are_apart(@track)
  runs = @track.runs
  var last = first
  while last + 1 < runs.size and runs[last + 1].value.has(value) { last += 1 }

  runs[last].to
}
