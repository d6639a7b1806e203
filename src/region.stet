// A region says of each centimeter of a pipe whether it's in or out.
import json { Json }
import ./track { Track }

pub type Region = Track<Bool>

pub data Span { from_cm: Int, to_cm: Int, length_cm: Int }
pub Span is Json

pub spec fn covers(listed: [Span], spot: Int) -> Bool {
  any span in listed { span.from_cm <= spot < span.to_cm }
}

// The spans are on the pipe, in order and of the right lengths, and no two touch.
pub spec fn are_well_formed(listed: [Span], length: Int) -> Bool {
  (every span in listed {
    0 <= span.from_cm < span.to_cm <= length and span.length_cm == span.to_cm - span.from_cm
  }) and every i in 1..listed.size { listed[i - 1].to_cm < listed[i].from_cm }
}

// Lists the parts of the pipe that are in a region.
pub fn spans(region: Region) -> List<Span> {
  claim are_well_formed(result, region.length)
  claim every spot in 0..region.length { region.at(spot) == covers(result, spot) }
  claim result.sum(span => span.length_cm) == region.spots_with(true, region.length)

  proof track.runs_are_apart(region)
  var found = List<Span>()
  for i, run in region.runs {
    spec done = if i == 0 { 0 } else { region.runs[i - 1].to }

    invariant every span in found {
      0 <= span.from_cm < span.to_cm <= done
        and span.length_cm == span.to_cm - span.from_cm
        and (span.to_cm < done or region.runs[i - 1].value)
    }

    invariant every spot in 0..done {
      region.at(spot) == any span in found { span.from_cm <= spot < span.to_cm }
    }

    invariant found.sum(span => span.length_cm) == region.spots_with(true, done)

    proof track.count_within_run(region, i, run.to)
    if run.value {
      found.push(Span { from_cm: run.from, to_cm: run.to, length_cm: run.to - run.from })
    }
  }

  found
}

pub spec fn is_reached(marked: Track<Bool>, before: Int, after: Int, spot: Int) -> Bool {
  any start in 0..marked.length { marked.at(start) and start - before <= spot < start + after }
}

// Returns the region of a pipe that reaches from `before` each marked spot's start to `after` it.
pub fn around(marked: Track<Bool>, before: Size, after: Size, length: Size) -> Region {
  require after > 0, marked.length <= length + 1
  claim result.length == length
  claim every spot in 0..length { result.at(spot) == is_reached(marked, before, after, spot) }

  proof track.runs_are_apart(marked)
  var found = track.empty<Bool>()
  for i, run in marked.runs {
    spec done = if i == 0 { 0 } else { marked.runs[i - 1].to }

    invariant every start in 0..done {
      if marked.at(start) { min(start + after, length) <= found.length }
    }

    invariant every spot in 0..found.length {
      found.at(spot) == is_reached(marked, before, after, spot)
    }

    if not run.value { continue }
    (from, to) = (max(run.from - before, found.length), min(run.to - 1 + after, length))
    prove every spot in from..to { is_reached(marked, before, after, spot) } by {
      prove marked.at(max(run.from, spot - after + 1))
    }

    found.extend_to(from, false)
    found.extend_to(to, true)
  }

  found.extend_to(length, false)
  found
}
