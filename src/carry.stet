// Carries distances from the revision that they were measured on to the pipe as it is today. Each
// splice here is a reroute in between, and they're oldest first.
import error
import ./layer { Splice }
import ./property { Shape }
import ./records { Finding, Place, Record }
import ./region { Region, Span }
import ./survey { Distance, Length, Survey }
import ./track

// Where a spot was before a reroute, or none if it isn't on the old pipe. A point at a joint with
// old pipe is on that.
spec fn spot_before(reroute: Splice, shape: Shape, spot: Int) -> Int? {
  Splice { pipe_length, from, to, added, .. } = reroute
  if spot < from or (shape is :point and spot == from > 0) { return spot }
  beyond = spot - (from + added)
  if to + beyond > pipe_length { return none }
  if beyond > 0 or (beyond == 0 and (shape is :stretch or to < pipe_length)) { return to + beyond }
  none
}

// That's just how a reroute moves what's already recorded.
pub proof fn reroute_moves_spots_so(
  was: Survey,
  from: Distance,
  to: Distance,
  added: Length,
  name: Text,
) {
  require from < to <= was.length, was.length - (to - from) + added <= 1_000_000_000

  spec reroute = Splice { pipe_length: was.length, from, to, added }
  spec shape = if was.has_points(name) { Shape.point } else { Shape.stretch }
  claim if was.rerouted(from, to, added) returns now {
    every spot in 0..=now.length {
      now.at(name, spot)
        == if spot_before(reroute, shape, spot) is some(earlier) {
          was.at(name, earlier)
        } else {
          []
        }
    }
  }
}

// Where a spot of today's pipe was before all the reroutes, or none if it has been laid since.
pub spec fn origin(reroutes: [Splice], shape: Shape, spot: Int) -> Int? {
  last = reroutes.last() else return spot
  earlier = spot_before(last, shape, spot) else return none
  origin(reroutes[..reroutes.size - 1], shape, earlier)
}

// Where a distance goes, or none if it's ever strictly inside a section that's replaced.
pub spec fn shifted(reroutes: [Splice], measured: Int) -> Int? {
  last = reroutes.last() else return measured
  distance = shifted(reroutes[..reroutes.size - 1], measured) else return none
  if distance <= last.from { return distance }
  if distance >= last.to { distance + last.added - (last.to - last.from) } else { none }
}

// Some of the record's pipe is left, and neither end of a stretch has been replaced.
pub spec fn has_place(record: Record, reroutes: [Splice]) -> Bool {
  match (record.from_cm, record.to_cm, record.at_cm) {
    (some(from), some(to), none) => is_left(reroutes, :stretch, from, to)
    (none, none, some(at)) => is_left(reroutes, :point, at, at + 1)
    else => false
  }
}

pub spec fn is_left(reroutes: [Splice], shape: Shape, from: Int, to: Int) -> Bool {
  (any spot: Int { came_from(reroutes, shape, spot, from, to) })
    and (shape is :point
      or (shifted(reroutes, from) is not none and shifted(reroutes, to) is not none))
}

pub spec fn came_from(reroutes: [Splice], shape: Shape, spot: Int, from: Int, to: Int) -> Bool {
  origin(reroutes, shape, spot) is some(measured) and from <= measured < to
}

pub spec fn are_spans_of(spans: [List<Span>], findings: [Finding], reroutes: [Splice]) -> Bool {
  spans.size == findings.size
    and every i, each in findings { is_place_of(spans[i], each.place, reroutes) }
}

// Returns where each finding is today, or refuses the first that has nowhere to go.
pub fn spans_today(
  findings: [Finding],
  measured_length: Size,
  reroutes: [Splice],
) -> List<List<Span>> {
  proved require every each in findings {
    each.place.form.shape is :stretch or each.place.to == each.place.from + 1
  }

  claim succeeds == every each in findings {
    is_left(reroutes, each.place.form.shape, each.place.from, each.place.to)
  }

  claim if succeeds { are_spans_of(result, findings, reroutes) }

  old_pipe = what_is_left(measured_length, reroutes)
  var found = List<List<Span>>()
  for i, each in findings {
    invariant are_spans_of(found, findings[..i], reroutes)
    invariant every earlier in findings[..i] {
      is_left(reroutes, earlier.place.form.shape, earlier.place.from, earlier.place.to)
    }

    spans = place_today(each.place, reroutes, old_pipe)
    if spans.is_empty() {
      reason = error.conflict("that place has been replaced by new pipe", code: "place_replaced")
      fail records.refusal(i, reason)
    }

    found.push(spans)
  }

  found
}

spec fn is_old_pipe(left: Region, reroutes: [Splice]) -> Bool {
  every spot in 0..left.length {
    left.at(spot) == (origin(reroutes, :stretch, spot) is not none)
  }
}

// Returns the region of today's pipe that was there before the reroutes.
fn what_is_left(measured_length: Size, reroutes: [Splice]) -> Region {
  claim is_old_pipe(result, reroutes)

  var left = track.filled(measured_length, true)
  for i, reroute in reroutes {
    invariant is_old_pipe(left, reroutes[..i])

    var next = track.empty<Bool>()
    next.append(left, 0, reroute.from)
    next.extend_to(reroute.from + reroute.added, false)
    next.append(left, reroute.to, reroute.pipe_length)
    left = next
  }

  left
}

spec fn is_place_of(place: [Span], measured: Place, reroutes: [Splice]) -> Bool {
  every spot: Int {
    region.covers(place, spot)
      == came_from(reroutes, measured.form.shape, spot, measured.from, measured.to)
  }
}

// Returns the spots that a record is about today. There are none if it has nowhere to go.
fn place_today(measured: Place, reroutes: [Splice], old_pipe: Region) -> List<Span> {
  proved require is_old_pipe(old_pipe, reroutes)
  proved require measured.form.shape is :stretch or measured.to == measured.from + 1
  claim result.is_empty() != is_left(reroutes, measured.form.shape, measured.from, measured.to)
  claim result.is_empty() or is_place_of(result, measured, reroutes)

  shape = measured.form.shape
  from = distance_today(measured.from, shape, reroutes) else return []
  if shape is :point {
    prove came_from(reroutes, shape, from, measured.from, measured.to)
    return [Span { from_cm: from, to_cm: from + 1, length_cm: 1 }]
  }

  // A stretch may reach across new pipe, which the surveyor never saw.
  to = distance_today(measured.to, shape, reroutes) else return []
  var surveyed = track.filled(from, false)
  surveyed.append(old_pipe, from, to)
  place = region.spans(surveyed)
  prove is_place_of(place, measured, reroutes)
  prove if place.first() is some(span) {
    came_from(reroutes, shape, span.from_cm, measured.from, measured.to)
  }

  place
}

// A point stays on its mark, and an end of a stretch keeps each spot of old pipe on the same side.
spec fn keeps_its_place(measured: Int, today: Size?, shape: Shape, was: Int?, spot: Int) -> Bool {
  if shape is :point { return (was == measured) == (today == spot) }
  if today is some(end) and was is some(earlier) {
    (earlier < measured) == (spot < end)
  } else {
    true
  }
}

// Shifts a point, or an end of a stretch.
fn distance_today(measured: Size, shape: Shape, reroutes: [Splice]) -> Size? {
  claim shape is :point or result == shifted(reroutes, measured)
  claim every spot: Int {
    keeps_its_place(measured, result, shape, origin(reroutes, shape, spot), spot)
  }

  var today: Size? = measured
  for reroute in reroutes {
    if today is some(distance) { today = distance_after(distance, shape, reroute) }
  }

  today
}

fn distance_after(distance: Size, shape: Shape, reroute: Splice) -> Size? {
  require distance <= reroute.pipe_length

  Splice { pipe_length, from, to, added, .. } = reroute
  if from < distance < to { return none }

  // A point needs old pipe beside it, so it goes with an end of the pipe that's replaced.
  if shape is :point and (distance == from == 0 or distance == to == pipe_length) { return none }
  if distance >= to { distance + added - (to - from) } else { distance }
}
