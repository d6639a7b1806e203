// A survey is all that's known along one pipe.
import server/store
import ./layer { Edit, Layer, Splice, spot_count }
import ./property { Form, Value }
import ./region { Region }
import ./track { Track }

const longest_pipe = 1_000_000_000  // 10,000 km

// Every distance is in centimeters.
pub type Distance = Int where 0 <= it <= longest_pipe
pub type Length = Int where 1 <= it <= longest_pipe

// The layers are by property name. A property that's unknown all the way has none.
pub type Survey { pub readonly length: Length, pub readonly layers: Map<Text, Layer> }
  // Every layer is as long as the pipe. If this called `spot_count`, which could overflow, no proof
  // could follow a survey into the store and out again.
  claim every _, each in @layers {
    each.track.length == @length + if each.form.shape is :point { 1 } else { 0 }
  }

pub Survey is store.Row

// A property's values at a spot.
pub spec fn Survey.at(self, name: Text, spot: Int) -> [Value] {
  if @layers.get(name) is some(found) { found.at(spot) } else { [] }
}

pub fn Survey.new(length: Length) -> Survey {
  claim result.length == length and result.layers.is_empty()

  Survey { length, layers: Map() }
}

pub fn Survey.value_count(self) -> Int { @layers.map((_, each) => each.value_count()).sum() }

// Whether the survey keeps this property in this form, if it has it at all.
pub fn Survey.agrees_on(self, name: Text, form: Form) -> Bool {
  if @layers.get(name) is some(found) { found.form == form } else { true }
}

pub fn Survey.layer(self, name: Text, form: Form) -> Layer {
  require @agrees_on(name, form)
  claim result.form == form and result.track.length == spot_count(form.shape, @length)
  claim every spot: Int { result.at(spot) == @at(name, spot) }

  @layers.get(name) else layer.unknown(form, @length)
}

// Edits a property at the spots from `from` up to `to`.
pub fn Survey.apply(edit self, name: Text, form: Form, from: Size, to: Size, change: Edit) {
  require from <= to <= spot_count(form.shape, @length), @agrees_on(name, form)
  claim @length == old @length and @agrees_on(name, form)
  claim every other: Text {
    other == name or @layers.get(other) == (old @layers).get(other)
  }

  claim every spot: Int {
    from <= spot < to or @at(name, spot) == (old self).at(name, spot)
  }

  claim every spot in from..to {
    every value: Value {
      @at(name, spot).has(value)
        == layer.has_after(change, form, value, (old self).at(name, spot).has(value))
    }
  }

  var edited = @layers.swap_remove(name) else layer.unknown(form, @length)
  edited.apply(from, to, change)
  @put(name, edited)
}

// Whether the surveys are as long as each other, and keep each property in the same form.
pub fn Survey.lines_up_with(self, other: Survey) -> Bool {
  @length == other.length and other.layers.all((name, each) => @agrees_on(name, each.form))
}

// Returns the values that `other` doesn't have at the same spot.
pub fn Survey.without(self, other: Survey) -> Survey {
  require @lines_up_with(other)
  claim result.length == @length
  claim every name: Text {
    every spot: Int {
      every value: Value {
        result.at(name, spot).has(value)
          == (@at(name, spot).has(value) and not other.at(name, spot).has(value))
      }
    }
  }

  var rest = Survey(@length)
  for name, each in @layers {
    rest.put(name, if other.layers.get(name) is some(found) { each.without(found) } else { each })
  }

  rest
}

// Returns a longer pipe that has this one from `start` on, and is unknown elsewhere.
pub fn Survey.padded(self, start: Distance, length: Length) -> Survey {
  require start + @length <= length
  claim result.length == length
  claim every name: Text {
    every spot: Int { result.at(name, spot) == @at(name, spot - start) }
  }

  var longer = Survey(length)
  for name, each in @layers {
    longer.put(name, each.padded(start, spot_count(each.form.shape, length)))
  }

  longer
}

pub spec fn Survey.has_added(self, before: Survey, added: Survey, name: Text) -> Bool {
  every spot: Int {
    layer.is_filled_in(before.at(name, spot), added.at(name, spot), @at(name, spot))
  }
}

// Adds each value of `other` at its spot. It replaces the value of a single-valued property.
pub fn Survey.add(edit self, other: Survey) {
  require @lines_up_with(other)
  claim @length == old @length
  claim every name: Text { @has_added(old self, other, name) }

  for name, each in other.layers {
    invariant every key: Text {
      if _rest.has(key) {
        @layers.get(key) == (old @layers).get(key)
      } else {
        @has_added(old self, other, key)
      }
    }

    var edited = @layers.swap_remove(name) else layer.unknown(each.form, @length)
    edited.add(each)
    @put(name, edited)
  }
}

// Removes each value of `other` from its spot.
pub fn Survey.remove(edit self, other: Survey) {
  require @lines_up_with(other)
  claim @length == old @length

  for name, each in other.layers {
    var edited = @layers.swap_remove(name) else continue
    edited.remove(each)
    @put(name, edited)
  }
}

pub fn Survey.has_points(self, name: Text) -> Bool {
  @layers.get(name) is some(found) and found.form.shape is :point
}

// Returns where a property of stretches has no value.
pub fn Survey.unknown(self, name: Text) -> Region {
  require not @has_points(name)
  claim result.length == @length
  claim every spot in 0..@length { result.at(spot) == @at(name, spot).is_empty() }

  found = @layers.get(name) else return track.filled(@length, true)
  found.track.map(values => values.is_empty())
}

// Whether a property has a value at any spot from `from` up to `to`, and this one if it's given.
pub fn Survey.has_within(self, name: Text, from: Size, to: Size, wanted: Value?) -> Bool {
  claim result == any spot in from..to {
    if wanted is some(value) { @at(name, spot).has(value) } else { not @at(name, spot).is_empty() }
  }

  found = @layers.get(name) else return false
  found.track.any_in(from, to, values => {
    if wanted is some(value) { values.has(value) } else { not values.is_empty() }
  })
}

// Marks the spots where a property has this value.
pub fn Survey.having(self, name: Text, form: Form, value: Value) -> Track<Bool> {
  require @agrees_on(name, form)
  claim result.length == spot_count(form.shape, @length)
  claim every spot in 0..result.length { result.at(spot) == @at(name, spot).has(value) }

  found = @layers.get(name) else return track.filled(spot_count(form.shape, @length), false)
  found.track.map(values => values.has(value))
}

// Replaces the section from `from` to `to` with `new_length` of new pipe.
pub fn Survey.rerouted(self, from: Distance, to: Distance, new_length: Length) -> Survey {
  require from < to <= @length, @length - (to - from) + new_length <= longest_pipe
  spec joint = from + new_length
  claim result.length == @length - (to - from) + new_length

  // New pipe inherits nothing. Only a point at a joint with old pipe remains.
  claim every name: Text {
    every spot in from..joint {
      result.at(name, spot).is_empty() or (@has_points(name) and 0 < from == spot)
    }
  }

  claim if to == @length {
    every name: Text { result.at(name, joint).is_empty() }
  }

  // The old pipe on each side keeps all that it had.
  claim every name: Text {
    (every spot in 0..from { result.at(name, spot) == @at(name, spot) })
      and (if from > 0 and @has_points(name) { result.at(name, from) == @at(name, from) })
  }

  claim if to < @length {
    every name: Text {
      every spot in joint..=result.length { result.at(name, spot) == @at(name, spot - joint + to) }
    }
  }

  @spliced(Splice { pipe_length: @length, from, to, added: new_length })
}

// What's left when the section from `from` to `to` is cut out. A side with no length has no piece.
pub data Pieces { upstream: Survey?, downstream: Survey? }

// The section may have no length. A point that's exactly at such a cut stays upstream.
pub fn Survey.cut(self, from: Distance, to: Distance) -> Pieces {
  require from <= to <= @length, from < @length, to > 0
  claim (result.upstream is none) == (from == 0) and (result.downstream is none) == (to == @length)
  claim if result.upstream is some(piece) {
    piece.length == from and every name: Text {
      (every spot in 0..from { piece.at(name, spot) == @at(name, spot) })
        and (if @has_points(name) { piece.at(name, from) == @at(name, from) })
    }
  }

  claim if result.downstream is some(piece) {
    piece.length == @length - to and every name: Text {
      (every spot in 1..=piece.length { piece.at(name, spot) == @at(name, to + spot) })
        and piece.at(name, 0) == if from == to and @has_points(name) { [] } else { @at(name, to) }
    }
  }

  var pieces = Pieces { upstream: none, downstream: none }
  if from > 0 {
    pieces.upstream = @spliced(Splice { pipe_length: @length, from, to: @length })
  }

  if to < @length {
    pieces.downstream =
      @spliced(Splice { pipe_length: @length, from: 0, to, drops_mark_at_to: from == to })
  }

  pieces
}

spec fn Survey.at_after(self, splice: Splice, name: Text, spot: Int) -> [Value] {
  if @layers.get(name) is some(found) { found.at_after(splice, spot) } else { [] }
}

fn Survey.spliced(self, splice: Splice) -> Survey {
  require splice.pipe_length == @length
  claim result.length == @length - (splice.to - splice.from) + splice.added
  claim every name: Text {
    every spot: Int { result.at(name, spot) == @at_after(splice, name, spot) }
  }

  var made = Survey(@length - (splice.to - splice.from) + splice.added)
  for name, each in @layers {
    invariant every other: Text {
      every spot: Int {
        made.at(other, spot) == if _rest.has(other) { [] } else { @at_after(splice, other, spot) }
      }
    }

    made.put(name, each.spliced(splice))
  }

  made
}

fn Survey.put(edit self, name: Text, take saved: Layer) {
  require saved.track.length == spot_count(saved.form.shape, @length)
  claim @length == old @length and @agrees_on(name, (old saved).form)
  claim every spot: Int { @at(name, spot) == (old saved).at(spot) }
  claim every other: Text {
    other == name or @layers.get(other) == (old @layers).get(other)
  }

  if saved.is_blank() { _ = @layers.swap_remove(name) } else { @layers[name] = saved }
}
