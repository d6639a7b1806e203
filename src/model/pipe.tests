// A slow, plain model of a pipe, to compare the server's replies with. It keeps each value on each
// centimeter by itself, and uses none of the server's code.
import ../scenes { records_json }

// Distances are taken modulo the pipe's length, and are small so that steps often touch.
pub type Small = Int where 0 <= it <= 12

// These are in order of their names, as the server lists them.
pub table Property | is_point: Bool | is_single: Bool | must_cover: Bool {
  defect           | false          | false           | false
  laid             | false          | true            | true
  material         | false          | true            | true
  pressure         | true           | false           | false
  valve            | true           | true            | false
}

// One of a property's three values. They're in ascending order.
pub type Pick = Int where 0 <= it <= 2

fn Property.word(self, pick: Pick) -> Str {
  words: [Str; 3] = match self {
    :defect => ["crack", "dent", "rust"]
    :laid => ["1900", "1931", "1960"]
    :material => ["iron", "plastic", "steel"]
    :pressure => ["-5", "9", "10"]
    :valve => ["ball", "gate", "plug"]
  }

  words[pick]
}

pub fn Property.has_numbers(self) -> Bool { self is :laid | :pressure }

pub fn Property.json(self, pick: Pick) -> Text {
  if @has_numbers() { @word(pick) } else { "\"{@word(pick)}\"" }
}

// An erasure with `is_any_value` leaves out the value.
pub data Record { property: Property, a: Small, b: Small, pick: Pick, is_any_value: Bool }

// A property has a value on the centimeter that starts at `spot`, or at that distance for a point.
pub data Fact { property: Property, spot: Int, pick: Pick }

// A reroute of a pipe that was this long.
pub data Reroute { length: Int, from: Int, to: Int, new_length: Int }

// A record or an erasure that was sent with this revision. It has a fact at each spot that it
// named, and those move with the pipe.
pub data Batch { revision: Int, named: List<Fact> }

// `reroutes` has the reroutes since anything else was logged, and `batches` are since the last cut.
pub data Pipe {
  id: Text,
  name: Text,
  revision: Int,
  length: Int,
  facts: List<Fact> = [],
  reroutes: List<Reroute> = [],
  batches: List<Batch> = [],
}

pub fn Pipe.path(self) -> Text { "/pipes/{@id}" }

pub fn Pipe.picks(self, property: Property, spot: Int) -> List<Pick> {
  picks: List<Pick> = [0, 1, 2]
  picks.filter(pick => @facts.has(Fact { property, spot, pick }))
}

pub fn Pipe.section(self, a: Int, b: Int) -> (Int, Int) {
  from = a % @length
  (from, from + 1 + b % (@length - from))
}

// Applies a batch, and returns it as it's written for the server.
pub fn Pipe.apply(edit self, records: [Record], is_erasure: Bool) -> Text {
  var written = List<Text>()
  for Record { property, a, b, pick, is_any_value } in records {
    at = a % (@length + 1)
    (from, to) = if property.is_point { (at, at + 1) } else { @section(a, b) }
    clears = if is_erasure { is_any_value } else { property.is_single }
    @facts.retain(fact => {
      not (fact.property == property and from <= fact.spot < to and (clears or fact.pick == pick))
    })

    if not is_erasure {
      for spot in from..to { @facts.push(Fact { property, spot, pick }) }
    }

    place = if property.is_point { "{at}" } else { "{from}-{to}" }
    value = if is_erasure and is_any_value { "" } else { property.word(pick) }
    written.push("{property.name} {place} {value}")
  }

  written.join(",")
}

fn Pipe.facts_named(self, records: [Record]) -> List<Fact> {
  var blank = Pipe { ..self, facts: [] }
  _ = blank.apply(records, false)
  blank.facts
}

// Like `apply`, but also remembers the spots that the batch named.
pub fn Pipe.apply_and_remember(edit self, records: [Record], is_erasure: Bool) -> Text {
  @batches.push(Batch { revision: @revision, named: @facts_named(records) })
  @apply(records, is_erasure)
}

pub fn Pipe.is_missed_by(self, erased: Record) -> Bool {
  var after = copy self
  _ = after.apply([erased], true)
  after.facts == @facts and (erased.property.is_point or not erased.is_any_value)
}

pub fn Pipe.is_named_after(self, revision: Int, fact: Fact) -> Bool {
  @batches.any(batch => {
    batch.revision > revision
      and batch.named.any(it => it.property == fact.property and it.spot == fact.spot)
  })
}

// The facts on the old pipe from `from` to `to`, moved so that it starts at `start`.
pub fn Pipe.facts_on(self, from: Int, to: Int, start: Int) -> List<Fact> {
  if from == to { return [] }
  @facts
    .filter(fact => from <= fact.spot < to or (fact.property.is_point and fact.spot == to))
    .map(fact => Fact { ..fact, spot: fact.spot - from + start })
}

fn Pipe.facts_after(self, work: Reroute) -> List<Fact> {
  Reroute { from, to, new_length, .. } = work
  @facts_on(0, from, 0) + @facts_on(to, @length, from + new_length)
}

pub fn Pipe.reroute(edit self, work: Reroute) {
  @facts = @facts_after(work)
  @batches = @batches.map(batch => {
    Batch { ..batch, named: Pipe { ..self, facts: batch.named }.facts_after(work) }
  })

  @length += work.new_length - (work.to - work.from)
  @revision += 1
  @reroutes.push(work)
}

pub fn Pipe.facts_not_on(self, other: Pipe) -> List<Fact> {
  @facts.filter(fact => not other.facts.has(fact))
}

// A point at an end of a section stays if there's old pipe beside it.
pub fn Pipe.facts_dug_up(self, from: Int, to: Int) -> List<Fact> {
  kept = @facts_on(0, from, 0) + @facts_on(to, @length, to)
  @facts.filter(fact => not kept.has(fact))
}

fn is_replaced(measured: Int, reroutes: [Reroute]) -> Bool {
  [Reroute { from, to, new_length, .. }, ..] = reroutes else return false
  shift = if measured <= from { 0 } else { new_length - (to - from) }
  from < measured < to or is_replaced(measured + shift, reroutes[1..])
}

// Returns what would be left of a record today if it had been sent in time, or nothing if one of
// its distances has nowhere to go. The pipe is a blank one, as long as it was then.
pub fn Pipe.facts_carried(self, sent: Record, reroutes: [Reroute]) -> List<Fact> {
  var timely = copy self
  _ = timely.apply([sent], false)
  spots = timely.facts.map(fact => fact.spot)
  end = spots[spots.size - 1] + if sent.property.is_point { 0 } else { 1 }
  if is_replaced(spots[0], reroutes) or is_replaced(end, reroutes) { return [] }

  for each in reroutes { timely.reroute(each) }
  timely.facts
}

// Returns the longest stretches whose centimeters all pass.
pub fn Pipe.stretches(self, passes: fn(Int) -> Bool) -> List<(Int, Int)> {
  var found = List<(Int, Int)>()
  for spot in 0..@length {
    if not passes(spot) { continue }
    if edit found.last() is some(last) and last.1 == spot {
      last.1 += 1
    } else {
      found.push((spot, spot + 1))
    }
  }

  found
}

pub fn array(items: [Text]) -> Text { "[{items.join(",")}]" }

pub fn spans(stretches: [(Int, Int)]) -> Text {
  array(
    stretches.map(((from, to)) => "\{\"from_cm\":{from},\"to_cm\":{to},\"length_cm\":{to - from}}")
  )
}

pub fn Pipe.summary(self) -> Text {
  "\{\"id\":\"{@id}\",\"name\":\"{@name}\",\"length_cm\":{@length},\"revision\":{@revision}}"
}

pub fn Pipe.records(self) -> Text {
  var found = List<(Int, Int, Int, Text)>()
  for Fact { property, spot, pick } in @facts {
    var place = "{spot}"
    if not property.is_point {
      stretches = @stretches(each => @facts.has(Fact { property, spot: each, pick }))
      (_, to) = stretches.first_where(((from, _)) => from == spot) else continue
      place = "{spot}-{to}"
    }

    found.push((Int(property), spot, pick, "{property.name} {place} {property.word(pick)}"))
  }

  records_json(found.sorted().map(each => each.3).join(","))
}

pub fn Pipe.lengths(self, property: Property) -> Text {
  var counts = Map<Text, Int>(), unknown = 0
  for spot in 0..@length {
    values = @picks(property, spot).map(pick => property.json(pick))
    if values.is_empty() { unknown += 1 } else { counts.increment(array(values)) }
  }

  known = array(counts.map((values, count) => "\{\"values\":{values},\"length_cm\":{count}}"))
  "\{\"length_cm\":{@length},\"known\":{known},\"unknown_cm\":{unknown}}"
}

pub fn Pipe.gaps(self) -> List<Text> {
  Property.all.filter_map(property => {
    unknown = @stretches(spot => @picks(property, spot).is_empty())
    if unknown.is_empty() or not property.must_cover { return none }
    "\{\"property\":\"{property.name}\",\"stretches\":{spans(unknown)}}"
  })
}

pub fn Pipe.coverage(self) -> Text {
  "\{\"pipe\":{@summary()},\"complete\":{@gaps().is_empty()},\"gaps\":{array(@gaps())}}"
}
