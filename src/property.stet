// A property is something that varies along a pipe, such as its material or its valves.
import json { Json }

// This goes in paths, as in /properties/road_surface.
pub type PropertyName = Text
  where 1 <= it.size <= 64 and it.bytes.all(byte => byte is 'a'..='z' | '0'..='9' | '_'),
    "must be 1 to 64 lower-case letters, digits or underscores"

// Words that people read, such as a pipe's name or a choice.
pub type Label = Text
  where 1 <= it.size <= 200 and not it.is_blank(), "must be 1 to 200 bytes, and not blank"

// A whole number that any JSON reader keeps exactly.
pub type Number = Int where -999_999_999_999_999 <= it <= 999_999_999_999_999
pub const smallest_number: Number = -999_999_999_999_999

pub type Value = number(Number) | text(Label)
pub Value is Json { tag = :untagged }

pub fn Value.sort_key(self) -> (Int, Str) {
  match self {
    :number(number) => (number, "")
    :text(label) => (0, label)
  }
}

pub type Shape = stretch | point

// The part of a definition that decides how a property is kept on a pipe.
pub data Form { shape: Shape, single_valued: Bool }

pub type Choices = List<Label> where 1 <= it.size <= 1_000, "must have 1 to 1,000 choices"
pub data OneOf { choices: Choices }

// Both ends are included.
pub data Range { min: Number? = none, max: Number? = none }

pub fn Range.has(self, number: Number) -> Bool {
  (@min else number) <= number <= (@max else number)
}

pub fn Range.is_empty(self) -> Bool { @min is some(low) and @max is some(high) and low > high }

// The values that a property may have.
pub type Domain = choice(OneOf) | number(Range) | text
pub Domain is Json { tag = :member("type") }

pub fn Domain.has(self, value: Value) -> Bool {
  match self {
    :choice(one_of) => value is :text(label) and one_of.choices.has(label)
    :number(range) => value is :number(number) and range.has(number)
    :text => value is :text(_)
  }
}

pub data Property {
  form: Form,
  values: Domain,
  unit: Label?,
  must_cover: Bool,

  // The history's last change at the time. Any value that's older than that, under this name, was
  // of another property that has been deleted.
  defined_after: Int = 0,
}

// Says what's wrong with a definition, if anything.
pub fn Property.fault(self) -> Literal? {
  if @must_cover and @form.shape is :point { return "points can't cover a whole pipe" }

  match @values {
    :choice(one_of) if Set.of(one_of.choices).size < one_of.choices.size => "a choice is repeated"
    :number(range) if range.is_empty() => "min is greater than max"
    else => none
  }
}

const materials = Domain.choice(OneOf { choices: ["iron", "steel"] })
const years = Domain.number(Range { min: 1800 })

expect materials.has(:text("iron")) and not materials.has(:text("Iron"))
expect years.has(:number(1800)) and not years.has(:number(1799)) and not years.has(:text("1900"))
expect Domain.text.has(:text("1900")) and not Domain.text.has(:number(1900))
