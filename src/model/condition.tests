// The model's conditions, which are worked out for each centimeter by itself.
import ./pipe { Fact, Pick, Pipe, Property, Small, array }

// `min` and `max` are left out for a property that has no numbers.
pub data Test { property: Property, one_of: (Pick, Pick)?, min: Pick?, max: Pick? }

pub type Leaf = has(Test) | near(Small, Test) | unknown(Property)

// `all` or `any` of some parts, with `not` around it or without.
pub data Group<Part> { first: Part, second: Part?, needs_all: Bool, is_negated: Bool }
pub type Condition = Group<Group<Leaf>>

// Returns the least and the greatest pick that the test allows, if it has those limits.
fn Test.limits(self) -> (Pick?, Pick?) {
  if not @property.has_numbers() { return (none, none) }
  if @min is some(low) and @max is some(high) and low > high { (high, low) } else { (@min, @max) }
}

fn Test.accepts(self, fact: Fact) -> Bool {
  (low, high) = @limits()
  is_listed = if @one_of is some((a, b)) { fact.pick == a or fact.pick == b } else { true }
  fact.property == @property and is_listed and (low else 0) <= fact.pick <= (high else 2)
}

fn Test.json(self) -> Text {
  (low, high) = @limits()
  var fields = "\"property\":\"{@property.name}\""
  if @one_of is some((a, b)) {
    fields += ",\"one_of\":{array(Set.of([a, b]).map(pick => @property.json(pick)))}"
  }

  if low is some(pick) { fields += ",\"min\":{@property.json(pick)}" }
  if high is some(pick) { fields += ",\"max\":{@property.json(pick)}" }
  "\{{fields}}"
}

// Only `near` can name points, so it stands in for the others.
fn Leaf.allowed(self) -> Leaf {
  match self {
    :has(tested) if tested.property.is_point => :near(0, tested)
    :unknown(property) if property.is_point =>
      :near(1, Test { property, one_of: none, min: none, max: none })
    else => self
  }
}

fn Leaf.holds_at(self, pipe: Pipe, spot: Int) -> Bool {
  match @allowed() {
    :has(tested) => pipe.facts.any(fact => fact.spot == spot and tested.accepts(fact))
    :unknown(property) => pipe.picks(property, spot).is_empty()
    :near(reach, tested) => pipe.facts.any(fact => {
      // Both ends of the centimeter have to be within reach.
      end = if fact.property.is_point { fact.spot } else { fact.spot + 1 }
      tested.accepts(fact)
        and [spot, spot + 1].all(at => max(fact.spot - at, at - end) <= reach % 4 + 1)
    })
  }
}

// A view is refused if it has a test that no value passes.
pub fn Leaf.is_hopeless(self) -> Bool {
  match self {
    :has(tested) | :near(_, tested) => {
      picks: List<Pick> = [0, 1, 2]
      not picks.any(pick => tested.accepts(Fact { property: tested.property, spot: 0, pick }))
    }
    :unknown(_) => false
  }
}

fn Leaf.json(self) -> Text {
  match @allowed() {
    :has(tested) => "\{\"has\":{tested.json()}}"
    :unknown(property) => "\{\"unknown\":\"{property.name}\"}"
    :near(reach, tested) => "\{\"near\":\{\"within_cm\":{reach % 4 + 1},\"of\":{tested.json()}}}"
  }
}

pub fn only<Part>(take part: Part) -> Group<Part> {
  Group { first: part, second: none, needs_all: true, is_negated: false }
}

fn Group.holds(self, part_holds: fn(Part) -> Bool) -> Bool {
  first = part_holds(@first)
  second = if @second is some(part) { part_holds(part) } else { first }
  @is_negated != if @needs_all { first and second } else { first or second }
}

pub fn Group.has_part(self, f: fn(Part) -> Bool) -> Bool {
  f(@first) or (@second is some(part) and f(part))
}

fn Group.json(self, part_json: fn(Part) -> Text) -> Text {
  var parts = part_json(@first)
  if @second is some(part) { parts += ",{part_json(part)}" }
  joined = "\{\"{if @needs_all { "all" } else { "any" }}\":[{parts}]}"
  if @is_negated { "\{\"not\":{joined}}" } else { joined }
}

pub fn condition_json(whole: Condition) -> Text {
  whole.json(group => group.json(leaf => leaf.json()))
}

pub fn matching(pipe: Pipe, wanted: Condition) -> List<(Int, Int)> {
  pipe.stretches(spot => wanted.holds(group => group.holds(leaf => leaf.holds_at(pipe, spot))))
}
