// A view is a condition that a planner has saved.
import error
import server/store
import ./condition { Condition, Test }
import ./property { Label, Property, Range, Value }

// `version` goes up each time that the view is replaced.
pub data View { name: Label, author: Text, condition: Condition, version: Int = 0 }

// A use of a property in a condition. Only `near` can use one of points.
pub data Use { tested: Test, allows_points: Bool = false }

pub fn uses_in(whole: Condition) -> List<Use> {
  match whole {
    :has(tested) => [Use { tested }]
    :near(near) => [Use { tested: near.of, allows_points: true }]
    :unknown(name) => [Use { tested: Test { property: name } }]
    :all(parts) | :some_of(parts) => parts.flat_map(uses_in)
    :opposite(inner) => uses_in(inner)
  }
}

// The property exists and can be used here, the test lists only values that it allows, and some
// value that it allows would pass.
spec fn Use.makes_sense(self, found: Property?) -> Bool {
  defined = found else return false
  (@allows_points or defined.form.shape is :stretch)
    and (if @tested.one_of is some(listed) {
      every value in listed { defined.values.has(value) }
    })
    and any value: Value { defined.values.has(value) and @tested.is_passed_by(value) }
}

const max_parts = 100
const max_levels = 20

// Refuses a condition that's too large, or that could only be a mistake. A misspelled choice would
// otherwise look like a network with nothing to find.
pub fn check_condition(whole: Condition, properties: store.Table<Text, Property>) {
  spec makes_sense = every use in uses_in(whole) {
    use.makes_sense(properties.row(use.tested.property))
  }

  claim if succeeds { makes_sense }
  claim if makes_sense { succeeds or check_size failed _ }

  check_size(whole)
  for use in uses_in(whole) {
    if use.fault(properties.get(use.tested.property)) is some(fault) {
      reason = error.bad_request("{fault}", code: "bad_condition")
      fail error.with_field(reason, use.tested.property)
    }
  }
}

fn check_size(whole: Condition) {
  if count_parts(whole, level: 1) > max_parts {
    fail error.bad_request("a condition has at most {max_parts} parts", code: "bad_condition")
  }
}

fn count_parts(whole: Condition, level: Int) -> Int fails error.Error {
  if level > max_levels {
    fail error.bad_request("a condition has at most {max_levels} levels", code: "bad_condition")
  }

  match whole {
    :has(_) | :near(_) | :unknown(_) => 1
    :opposite(inner) => 1 + count_parts(inner, level + 1)
    :all(parts) | :some_of(parts) => {
      if parts.is_empty() {
        fail error.bad_request("`all` and `any` can't be empty", code: "bad_condition")
      }

      var count = 1
      for part in parts { count += count_parts(part, level + 1) }
      count
    }
  }
}

fn Use.fault(self, found: Property?) -> Literal? {
  claim (result is none) == @makes_sense(found)

  defined = found else return "there's no such property"
  if defined.form.shape is :point and not @allows_points {
    return "points have no length, so test them with `near`"
  }

  Test { one_of, min: low, max: high, .. } = @tested
  if one_of is some(values)
      and (values.is_empty() or values.any(value => not defined.values.has(value))) {
    return "one_of has to list values that the property allows"
  }

  if (low else high) is not none and defined.values is not :number(_) {
    return "min and max are only for numbers"
  }

  if (Range { min: low, max: high }).is_empty() { return "min is greater than max" }
  if @tested.can_pass(defined.values) {
    none
  } else {
    "no value that the property allows would pass"
  }
}
