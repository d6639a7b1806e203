// A survey is all that's known along one pipe.
import server/store
import ./layer { Edit, Layer, spot_count }
import ./property { Form, Value }

const longest_pipe = 1_000_000_000  // 10,000 km

// Every distance is in centimeters.
pub type Distance = Int where 0 <= it <= longest_pipe
pub type Length = Int where 1 <= it <= longest_pipe

// The layers are by property name. A property that's unknown all the way has none.
pub type Survey { pub readonly length: Length, pub readonly layers: Map<Text, Layer> }
  // Every layer is as long as the pipe.
  claim every _, each in @layers { each.track.length == spot_count(each.form.shape, @length) }

pub Survey is store.Row

// A property's values at a spot.
pub spec fn Survey.at(self, name: Text, spot: Int) -> [Value] {
  if @layers.get(name) is some(found) { found.at(spot) } else { [] }
}

pub fn Survey.new(length: Length) -> Survey {
  claim result.length == length and result.layers.is_empty()

  Survey { length, layers: Map() }
}

pub fn Survey.value_count(self) -> Int { @layers.map((_, each) => each.value_count()).sum() }

// Whether the survey keeps this property in this form, if it has it at all.
pub fn Survey.agrees_on(self, name: Text, form: Form) -> Bool {
  if @layers.get(name) is some(found) { found.form == form } else { true }
}

pub fn Survey.layer(self, name: Text, form: Form) -> Layer {
  require @agrees_on(name, form)
  claim result.form == form and result.track.length == spot_count(form.shape, @length)
  claim every spot: Int { result.at(spot) == @at(name, spot) }

  @layers.get(name) else layer.unknown(form, @length)
}

// Edits a property at the spots from `from` up to `to`.
pub fn Survey.apply(edit self, name: Text, form: Form, from: Size, to: Size, change: Edit) {
  require from <= to <= spot_count(form.shape, @length), @agrees_on(name, form)
  claim @length == old @length and @agrees_on(name, form)
  claim every other: Text {
    other == name or @layers.get(other) == (old @layers).get(other)
  }

  claim every spot: Int {
    from <= spot < to or @at(name, spot) == (old self).at(name, spot)
  }

  claim every spot in from..to {
    every value: Value {
      @at(name, spot).has(value)
        == layer.has_after(change, form, value, (old self).at(name, spot).has(value))
    }
  }

  var edited = @layers.swap_remove(name) else layer.unknown(form, @length)
  edited.apply(from, to, change)
  if not edited.is_blank() { @layers[name] = edited }
}
