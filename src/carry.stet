// Carries a batch from the revision that it was measured on to the pipe as it is today. Each splice
// here is a reroute in between, and they're oldest first.
import error
import ./layer { Splice }
import ./property { Shape }
import ./records { Checked, Properties, Record }
import ./region { Region, Span }
import ./survey { Survey }
import ./track

// Records a batch on what's left of the pipe that it was measured on. If it's refused, the survey
// may have some of its records.
pub fn apply(edit known: Survey, batch: [Record], reroutes: [Splice], properties: Properties) {
  measured_length = reroutes.first()?.pipe_length else known.length
  var checked = List<Checked>()
  for i, record in batch {
    checked.push(record.check(i, :record, measured_length, properties))
  }

  old_pipe = what_is_left(measured_length, reroutes)
  var places = List<List<Span>>()
  for i, each in checked {
    place = place_today(each, reroutes, old_pipe)
    if place.is_empty() {
      reason = error.conflict("that place has been replaced by new pipe", code: "place_replaced")
      fail records.refusal(i, reason)
    }

    places.push(place)
  }

  for i, Checked { form, change, .. } in checked {
    for span in places[i] {
      known.apply(batch[i].property, form, span.from_cm, span.to_cm, change)
    }

    records.check_quotas(known)
  }
}

// Returns the region of today's pipe that was there before the reroutes.
fn what_is_left(measured_length: Size, reroutes: [Splice]) -> Region {
  var left = track.filled(measured_length, true)
  for reroute in reroutes {
    var next = track.empty<Bool>()
    next.append(left, 0, reroute.from)
    next.extend_to(reroute.from + reroute.added, false)
    next.append(left, reroute.to, left.length)
    left = next
  }

  left
}

// Returns the spots that a record is about today. There are none if it has nowhere to go.
fn place_today(measured: Checked, reroutes: [Splice], old_pipe: Region) -> List<Span> {
  shape = measured.form.shape
  from = distance_today(measured.from, shape, reroutes) else return []
  if shape is :point {
    return [Span { from_cm: from, to_cm: from + 1, length_cm: 1 }]
  }

  // A stretch may reach across new pipe, which the surveyor never saw.
  to = distance_today(measured.to, shape, reroutes) else return []
  var surveyed = track.filled(from, false)
  surveyed.append(old_pipe, from, to)
  region.spans(surveyed)
}

// Shifts a point, or an end of a stretch.
fn distance_today(measured: Size, shape: Shape, reroutes: [Splice]) -> Size? {
  var distance = measured
  for reroute in reroutes {
    Splice { pipe_length, from, to, added, .. } = reroute
    if from < distance < to { return none }

    // A point needs old pipe beside it, so it goes with an end of the pipe that's replaced.
    if shape is :point and (distance == from == 0 or distance == to == pipe_length) { return none }
    if distance >= to { distance += added - (to - from) }
  }

  distance
}
