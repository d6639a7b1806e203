// Carries a batch from the revision that it was measured on to the pipe as it is today. Each splice
// here is a reroute in between, and they're oldest first.
import error
import ./layer { Splice }
import ./property { Shape, Value }
import ./records { Finding, Place, Properties, Record }
import ./region { Region, Span }
import ./survey { Distance, Length, Survey }
import ./track { Track }

// Where a spot was before a reroute, or none if it isn't on the old pipe. A point at a joint with
// old pipe is on that.
spec fn spot_before(reroute: Splice, shape: Shape, spot: Int) -> Int? {
  Splice { pipe_length, from, to, added, .. } = reroute
  if spot < from or (shape is :point and spot == from > 0) { return spot }
  beyond = spot - (from + added)
  if to + beyond > pipe_length { return none }
  if beyond > 0 or (beyond == 0 and (shape is :stretch or to < pipe_length)) { return to + beyond }
  none
}

// That's just how a reroute moves what's already recorded.
pub proof fn reroute_moves_spots_so(
  was: Survey,
  from: Distance,
  to: Distance,
  added: Length,
  name: Text,
) {
  require from < to <= was.length, was.length - (to - from) + added <= 1_000_000_000

  spec reroute = Splice { pipe_length: was.length, from, to, added }
  spec shape = if was.has_points(name) { Shape.point } else { Shape.stretch }
  claim if was.rerouted(from, to, added) returns now {
    every spot in 0..=now.length {
      now.at(name, spot)
        == if spot_before(reroute, shape, spot) is some(earlier) {
          was.at(name, earlier)
        } else {
          []
        }
    }
  }
}

// Where a spot of today's pipe was before all the reroutes, or none if it has been laid since.
pub spec fn origin(reroutes: [Splice], shape: Shape, spot: Int) -> Int? {
  last = reroutes.last() else return spot
  earlier = spot_before(last, shape, spot) else return none
  origin(reroutes[..reroutes.size - 1], shape, earlier)
}

// Where a distance goes, or none if it's ever strictly inside a section that's replaced.
pub spec fn shifted(reroutes: [Splice], measured: Int) -> Int? {
  last = reroutes.last() else return measured
  distance = shifted(reroutes[..reroutes.size - 1], measured) else return none
  if distance <= last.from { return distance }
  if distance >= last.to { distance + last.added - (last.to - last.from) } else { none }
}

// Some of the record's pipe is left, and neither end of a stretch has been replaced.
pub spec fn has_place(record: Record, reroutes: [Splice]) -> Bool {
  match (record.from_cm, record.to_cm, record.at_cm) {
    (some(from), some(to), none) => is_left(reroutes, :stretch, from, to)
    (none, none, some(at)) => is_left(reroutes, :point, at, at + 1)
    else => false
  }
}

spec fn is_left(reroutes: [Splice], shape: Shape, from: Int, to: Int) -> Bool {
  (any spot: Int { came_from(reroutes, shape, spot, from, to) })
    and (shape is :point
      or (shifted(reroutes, from) is not none and shifted(reroutes, to) is not none))
}

spec fn came_from(reroutes: [Splice], shape: Shape, spot: Int, from: Int, to: Int) -> Bool {
  origin(reroutes, shape, spot) is some(measured) and from <= measured < to
}

// Newer work named the spots from `from` up to `to`, after the first `reroutes_seen` reroutes.
pub data Mention { from: Size, to: Size, reroutes_seen: Size }

pub type Mentions = Map<Text, List<Mention>>  // by property

// One of the mentions is of this spot of today's pipe.
spec fn is_named(mentions: [Mention], reroutes: [Splice], shape: Shape, spot: Int) -> Bool {
  any each in mentions {
    each.reroutes_seen <= reroutes.size
      and came_from(reroutes[each.reroutes_seen..], shape, spot, each.from, each.to)
  }
}

// The record would give a spot a value that it doesn't have, and newer work named that spot.
pub spec fn contradicts(
  record: Record,
  newer: Mentions,
  reroutes: [Splice],
  properties: Properties,
  known: Survey,
) -> Bool {
  mentions = newer.get(record.property) else return false
  shape = properties.row(record.property)?.form.shape else return false
  value = record.value else return false
  any spot: Int {
    origin(reroutes, shape, spot) is some(measured)
      and record.is_about(record.property, measured)
      and is_named(mentions, reroutes, shape, spot)
      and not known.at(record.property, spot).has(value)
  }
}

// Wherever newer work named a property, it has lost no value and gained none.
pub spec fn keeps_newer_work(
  newer: Mentions,
  reroutes: [Splice],
  properties: Properties,
  before: Survey,
  after: Survey,
) -> Bool {
  every name: Text {
    every spot: Int {
      if newer.get(name) is some(mentions)
          and properties.row(name) is some(defined)
          and is_named(mentions, reroutes, defined.form.shape, spot) {
        every value: Value {
          after.at(name, spot).has(value) == before.at(name, spot).has(value)
        }
      }
    }
  }
}

// Each record was valid on the pipe as it was measured, and still has a place.
pub spec fn can_be_carried(
  batch: [Record],
  reroutes: [Splice],
  length_today: Int,
  properties: Properties,
) -> Bool {
  every record in batch {
    record.is_valid(:record, reroutes.first()?.pipe_length else length_today, properties)
      and has_place(record, reroutes)
  }
}

// Each spot of old pipe has what the batch says of where it was, and new pipe is left alone.
pub spec fn is_applied(
  batch: [Record],
  reroutes: [Splice],
  properties: Properties,
  before: Survey,
  after: Survey,
) -> Bool {
  after.length == before.length and every name: Text {
    every spot: Int {
      every value: Value {
        had_it = before.at(name, spot).has(value)
        after.at(name, spot).has(value)
          == if properties.row(name) is some(defined)
              and origin(reroutes, defined.form.shape, spot) is some(measured) {
                records.has_after(batch, :record, properties, name, measured, value, had_it)
              } else {
                had_it
              }
      }
    }
  }
}

// Records a batch on what's left of the pipe that it was measured on. If it's refused, the survey
// may have some of its records.
pub fn apply(
  edit known: Survey,
  batch: [Record],
  reroutes: [Splice],
  newer: Mentions,
  properties: Properties,
) {
  spec is_fair = can_be_carried(batch, reroutes, old known.length, properties)
    and every record in batch {
      not contradicts(record, newer, reroutes, properties, old known)
    }

  claim if succeeds {
    is_fair and is_applied(batch, reroutes, properties, old known, known)
  }

  claim if succeeds {
    keeps_newer_work(newer, reroutes, properties, old known, known)
  }

  claim if is_fair { succeeds or records.check_quotas failed _ }

  measured_length = reroutes.first()?.pipe_length else known.length
  var checked = List<Finding>()
  for i, record in batch {
    invariant checked.size == i
    invariant every k in 0..i {
      batch[k].is_valid(:record, measured_length, properties)
        and checked[k].is_of(batch[k], properties)
    }

    checked.push(record.check_finding(i, measured_length, properties))
  }

  old_pipe = what_is_left(measured_length, reroutes)
  var places = List<List<Span>>()
  for i, each in checked {
    invariant places.size == i
    invariant every k in 0..i {
      has_place(batch[k], reroutes) and is_place_of(places[k], checked[k].place, reroutes)
    }

    place = place_today(each.place, reroutes, old_pipe)
    if place.is_empty() {
      reason = error.conflict("that place has been replaced by new pipe", code: "place_replaced")
      fail records.refusal(i, reason)
    }

    places.push(place)
  }

  var named = Map<Text, Track<Bool>>()
  for i, each in checked {
    invariant every k in 0..i {
      not contradicts(batch[k], newer, reroutes, properties, known)
    }

    invariant every name, marked in named {
      newer.get(name) is some(mentions)
        and properties.row(name) is some(defined)
        and marks_named(marked, mentions, reroutes, defined.form.shape)
    }

    name = batch[i].property
    mentions = newer.get(name) else continue
    if not named.has(name) {
      named[name] = named_today(mentions, each.place.form.shape, reroutes, known.length)
    }

    if changes_any(known, name, each, places[i], named[name]) {
      reason = error.conflict(
        "newer work says otherwise of that place, so trim the record and send the batch again",
        code: "newer_work",
      )

      fail records.refusal(i, reason)
    }
  }

  for i, each in checked {
    invariant is_applied(batch[..i], reroutes, properties, old known, known)
    invariant keeps_newer_work(newer, reroutes, properties, old known, known)

    apply_to_spans(edit known, batch[i].property, each, places[i])
    records.check_quotas(known)
  }
}

fn apply_to_spans(edit known: Survey, name: Text, finding: Finding, place: [Span]) {
  claim known.length == old known.length
  claim every other: Text {
    every spot: Int {
      every value: Value {
        had_it = (old known).at(other, spot).has(value)
        known.at(other, spot).has(value)
          == if other == name and region.covers(place, spot) {
            layer.has_after(:record(finding.value), finding.place.form, value, had_it)
          } else {
            had_it
          }
      }
    }
  }

  // A spot that already had the value is left as it was.
  claim every spot: Int {
    if (old known).at(name, spot).has(finding.value) {
      every value: Value {
        known.at(name, spot).has(value) == (old known).at(name, spot).has(value)
      }
    }
  }

  for span in place {
    known.apply(name, finding.place.form, span.from_cm, span.to_cm, :record(finding.value))
  }
}

spec fn is_old_pipe(left: Region, reroutes: [Splice]) -> Bool {
  every spot in 0..left.length {
    left.at(spot) == (origin(reroutes, :stretch, spot) is not none)
  }
}

// Returns the region of today's pipe that was there before the reroutes.
fn what_is_left(measured_length: Size, reroutes: [Splice]) -> Region {
  claim is_old_pipe(result, reroutes)

  var left = track.filled(measured_length, true)
  for i, reroute in reroutes {
    invariant is_old_pipe(left, reroutes[..i])

    var next = track.empty<Bool>()
    next.append(left, 0, reroute.from)
    next.extend_to(reroute.from + reroute.added, false)
    next.append(left, reroute.to, reroute.pipe_length)
    left = next
  }

  left
}

spec fn is_place_of(place: [Span], measured: Place, reroutes: [Splice]) -> Bool {
  every spot: Int {
    region.covers(place, spot)
      == came_from(reroutes, measured.form.shape, spot, measured.from, measured.to)
  }
}

// Returns the spots that a record is about today. There are none if it has nowhere to go.
fn place_today(measured: Place, reroutes: [Splice], old_pipe: Region) -> List<Span> {
  proved require is_old_pipe(old_pipe, reroutes)
  proved require measured.form.shape is :stretch or measured.to == measured.from + 1
  claim result.is_empty() != is_left(reroutes, measured.form.shape, measured.from, measured.to)
  claim result.is_empty() or is_place_of(result, measured, reroutes)

  shape = measured.form.shape
  from = distance_today(measured.from, shape, reroutes) else return []
  if shape is :point {
    prove came_from(reroutes, shape, from, measured.from, measured.to)
    return [Span { from_cm: from, to_cm: from + 1, length_cm: 1 }]
  }

  // A stretch may reach across new pipe, which the surveyor never saw.
  to = distance_today(measured.to, shape, reroutes) else return []
  var surveyed = track.filled(from, false)
  surveyed.append(old_pipe, from, to)
  place = region.spans(surveyed)
  prove is_place_of(place, measured, reroutes)
  prove if place.first() is some(span) {
    came_from(reroutes, shape, span.from_cm, measured.from, measured.to)
  }

  place
}

// A point stays on its mark, and an end of a stretch keeps each spot of old pipe on the same side.
spec fn keeps_its_place(measured: Int, today: Size?, shape: Shape, was: Int?, spot: Int) -> Bool {
  if shape is :point { return (was == measured) == (today == spot) }
  if today is some(end) and was is some(earlier) {
    (earlier < measured) == (spot < end)
  } else {
    true
  }
}

// Shifts a point, or an end of a stretch.
fn distance_today(measured: Size, shape: Shape, reroutes: [Splice]) -> Size? {
  claim shape is :point or result == shifted(reroutes, measured)
  claim every spot: Int {
    keeps_its_place(measured, result, shape, origin(reroutes, shape, spot), spot)
  }

  var today: Size? = measured
  for reroute in reroutes {
    if today is some(distance) { today = distance_after(distance, shape, reroute) }
  }

  today
}

fn distance_after(distance: Size, shape: Shape, reroute: Splice) -> Size? {
  require distance <= reroute.pipe_length

  Splice { pipe_length, from, to, added, .. } = reroute
  if from < distance < to { return none }

  // A point needs old pipe beside it, so it goes with an end of the pipe that's replaced.
  if shape is :point and (distance == from == 0 or distance == to == pipe_length) { return none }
  if distance >= to { distance + added - (to - from) } else { distance }
}

spec fn marks_named(
  marked: Track<Bool>,
  mentions: [Mention],
  reroutes: [Splice],
  shape: Shape,
) -> Bool {
  every spot in 0..marked.length {
    origin(reroutes, shape, spot) is none
      or marked.at(spot) == is_named(mentions, reroutes, shape, spot)
  }
}

// Pipe that was there before all the reroutes was there after any of them.
proof fn old_pipe_stays_old(reroutes: [Splice], shape: Shape) {
  claim every seen in 0..=reroutes.size {
    every spot: Int {
      origin(reroutes, shape, spot) is none or origin(reroutes[seen..], shape, spot) is not none
    }
  }

  if not reroutes.is_empty() { old_pipe_stays_old(reroutes[..reroutes.size - 1], shape) }
}

// Marks the spots of today's old pipe that newer work named. New pipe between them is marked too.
fn named_today(
  mentions: [Mention],
  shape: Shape,
  reroutes: [Splice],
  length: Length,
) -> Track<Bool> {
  claim marks_named(result, mentions, reroutes, shape)

  proof old_pipe_stays_old(reroutes, shape)
  var moved = List<(Size, Size)>()
  for i, each in mentions {
    invariant every spot: Int {
      origin(reroutes, shape, spot) is none
        or is_in_any(moved, spot) == is_named(mentions[..i], reroutes, shape, spot)
    }

    later = reroutes[each.reroutes_seen..]
    moved.push((edge_today(each.from, shape, later), edge_today(each.to, shape, later)))
  }

  mark(moved, layer.spot_count(shape, length))
}

spec fn is_in_any(ranges: [(Size, Size)], spot: Int) -> Bool {
  any (from, to) in ranges { from <= spot < to }
}

fn mark(ranges: [(Size, Size)], length: Size) -> Track<Bool> {
  claim every spot in 0..result.length { result.at(spot) == is_in_any(ranges, spot) }

  // In this order, no change has to shift many later runs.
  in_order = ranges.sorted()
  var marked = track.filled(length, false)
  for i, (from, to) in in_order {
    invariant every spot in 0..marked.length { marked.at(spot) == is_in_any(in_order[..i], spot) }

    marked.change(from, to, _ => true)
  }

  marked
}

// Shifts the edge between two spots, so that each spot of old pipe stays on its side. Unlike an end
// of a late record, it may be inside a section that's replaced.
fn edge_today(measured: Size, shape: Shape, reroutes: [Splice]) -> Size {
  claim every spot: Int {
    if origin(reroutes, shape, spot) is some(earlier) { (earlier < measured) == (spot < result) }
  }

  var edge: Size = measured
  for reroute in reroutes {
    unmoved = reroute.head_end(shape)
    if edge > unmoved {
      edge = max(edge + reroute.added - (reroute.to - reroute.from), unmoved)
    }
  }

  edge
}

// Whether a record would give a marked spot of its place a value that it doesn't have.
fn changes_any(
  known: Survey,
  name: Text,
  finding: Finding,
  place: [Span],
  marked: Track<Bool>,
) -> Bool {
  claim result == any spot in 0..marked.length {
    region.covers(place, spot) and marked.at(spot) and not known.at(name, spot).has(finding.value)
  }

  claim result or every spot: Int { not region.covers(place, spot) or 0 <= spot < marked.length }

  // Most records are clear of the marks, and needn't go over the whole layer.
  if not is_any_marked(place, marked) { return false }

  changed = known.having(name, finding.place.form, finding.value)
    .combine(marked, (has_it, is_marked) => is_marked and not has_it)
  is_any_marked(place, changed)
}

fn is_any_marked(place: [Span], marked: Track<Bool>) -> Bool {
  claim result == any spot in 0..marked.length { region.covers(place, spot) and marked.at(spot) }
  claim result or every spot: Int { not region.covers(place, spot) or 0 <= spot < marked.length }

  place.any(span => marked.any_in(span.from_cm, span.to_cm, is_marked => is_marked))
}
