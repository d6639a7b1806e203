// A condition picks out the centimeters of a pipe that a view is about.
import json { Json }
import ./property { Domain, Number, PropertyName, Range, Value, smallest_number }
import ./region { Region }
import ./survey { Length, Survey }
import ./track

// A test of one property's values. With only `property`, any value passes.
pub data Test {
  property: PropertyName,
  one_of: Set<Value>? = none,
  min: Number? = none,
  max: Number? = none,
}

// A null is refused, so that a client's missing value doesn't drop a filter.
pub Test is Json { null_is_none = false }

// Distance is measured along the same pipe, in both directions.
pub data Near { within_cm: Length, of: Test }

pub type Condition =
  | has(Test)
  | near(Near)
  | unknown(PropertyName)
  | all(List<Condition>)
  | some_of(List<Condition>)
  | opposite(Condition)

pub Condition is Json {
  some_of as "any"
  opposite as "not"
}

fn Test.accepts(self, value: Value) -> Bool {
  if @one_of is some(values) and not values.has(value) { return false }
  if @min is none and @max is none { return true }
  value is :number(number) and Range { min: @min, max: @max }.has(number)
}

// Whether any value that a property allows would pass.
pub fn Test.can_pass(self, allowed: Domain) -> Bool {
  claim result == any value: Value { allowed.has(value) and @is_passed_by(value) }

  if @one_of is some(values) {
    return values.any(value => allowed.has(value) and @accepts(value))
  }

  // If any value passes, this one does.
  likeliest: Value = match allowed {
    :number(range) => :number(max(range.min else smallest_number, @min else smallest_number))
    :choice(one_of) => :text(one_of.choices[0])
    :text => :text("any text")
  }

  allowed.has(likeliest) and @accepts(likeliest)
}

// The functions marked `spec` say what a condition means, one centimeter at a time.
pub spec fn Test.is_passed_by(self, value: Value) -> Bool {
  (if @one_of is some(values) { values.has(value) })
    and (if @min is some(low) { value is :number(number) and number >= low })
    and (if @max is some(high) { value is :number(number) and number <= high })
}

pub spec fn Test.is_passed_at(self, known: Survey, spot: Int) -> Bool {
  any value in known.at(@property, spot) { @is_passed_by(value) }
}

// All of the centimeter is within reach of a point, or of a centimeter of a stretch, that passes.
pub spec fn Near.holds_at(self, known: Survey, spot: Int) -> Bool {
  width = if known.has_points(@of.property) { 0 } else { 1 }
  any start in 0..=known.length {
    @of.is_passed_at(known, start) and start - @within_cm <= spot < start + width + @within_cm
  }
}

pub spec fn Condition.holds_at(self, known: Survey, spot: Int) -> Bool {
  match self {
    :has(tested) => tested.is_passed_at(known, spot)
    :near(near) => near.holds_at(known, spot)
    :unknown(name) => known.at(name, spot).is_empty()
    :all(parts) => every part in parts { part.holds_at(known, spot) }
    :some_of(parts) => any part in parts { part.holds_at(known, spot) }
    :opposite(inner) => not inner.holds_at(known, spot)
  }
}

// Returns where on a pipe the condition holds. Only `near` may name a property of points.
pub fn Condition.region(self, known: Survey) -> Region {
  claim result.length == known.length
  claim every spot in 0..known.length { result.at(spot) == @holds_at(known, spot) }

  match self {
    :has(tested) => {
      if known.has_points(tested.property) { panic("`has` is only saved for stretches") }
      tested.spots(known)
    }
    :near(near) => near.region(known)
    :unknown(name) => known.unknown(name)
    :all(parts) => {
      var found = track.filled(known.length, true)
      for i, part in parts {
        invariant every spot in 0..known.length {
          found.at(spot) == every k in 0..i { parts[k].holds_at(known, spot) }
        }

        found = found.combine(part.region(known), (a, b) => a and b)
      }

      found
    }
    :some_of(parts) => {
      var found = track.filled(known.length, false)
      for i, part in parts {
        invariant every spot in 0..known.length {
          found.at(spot) == any k in 0..i { parts[k].holds_at(known, spot) }
        }

        found = found.combine(part.region(known), (a, b) => a or b)
      }

      found
    }
    :opposite(inner) => inner.region(known).map(is_in => not is_in)
  }
}

// Returns which of the property's spots pass.
fn Test.spots(self, known: Survey) -> track.Track<Bool> {
  claim result.length == known.length + if known.has_points(@property) { 1 } else { 0 }
  claim every spot: Int {
    @is_passed_at(known, spot) == (0 <= spot < result.length and result.at(spot))
  }

  found = known.layers.get(@property) else return track.filled(known.length, false)
  found.track.map(values => values.any(value => @accepts(value)))
}

fn Near.region(self, known: Survey) -> Region {
  claim result.length == known.length
  claim every spot in 0..known.length { result.at(spot) == @holds_at(known, spot) }

  width = if known.has_points(@of.property) { 0 } else { 1 }
  region.around(
    @of.spots(known),
    before: @within_cm,
    after: width + @within_cm,
    length: known.length,
  )
}
