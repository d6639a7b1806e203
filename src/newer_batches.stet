// A late batch may not change what a newer one named. This finds those batches, and compares them
// with it. Clients know them as "newer work", but in the code a work is only a reroute or a cut.
import error
import json
import ./carry { came_from, origin }
import ./layer { Splice }
import ./property { Shape, Value }
import ./records { Batch, Finding, Properties, Record }
import ./region { Span }
import ./state { State }
import ./survey { Length, Survey }
import ./track { Track }

// A newer batch named the spots from `from` up to `to`, after the first `reroutes_seen` reroutes.
pub data Mention { from: Size, to: Size, reroutes_seen: Size }
pub type Mentions = Map<Text, List<Mention>>  // by property

// One of the mentions is of this spot of today's pipe.
spec fn is_named(mentions: [Mention], reroutes: [Splice], shape: Shape, spot: Int) -> Bool {
  any each in mentions {
    each.reroutes_seen <= reroutes.size
      and came_from(reroutes[each.reroutes_seen..], shape, spot, each.from, each.to)
  }
}

// The record would give a spot a value that it doesn't have, and a newer batch named that spot.
pub spec fn contradicts(
  record: Record,
  newer: Mentions,
  reroutes: [Splice],
  properties: Properties,
  known: Survey,
) -> Bool {
  mentions = newer.get(record.property) else return false
  shape = properties.row(record.property)?.form.shape else return false
  value = record.value else return false
  any spot: Int {
    origin(reroutes, shape, spot) is some(measured)
      and record.is_about(record.property, measured)
      and is_named(mentions, reroutes, shape, spot)
      and not known.at(record.property, spot).has(value)
  }
}

// Wherever a newer batch named a property, it has lost no value and gained none.
pub spec fn are_kept(
  newer: Mentions,
  reroutes: [Splice],
  properties: Properties,
  before: Survey,
  after: Survey,
) -> Bool {
  every name: Text {
    every spot: Int {
      if newer.get(name) is some(mentions)
          and properties.row(name) is some(defined)
          and is_named(mentions, reroutes, defined.form.shape, spot) {
        every value: Value {
          after.at(name, spot).has(value) == before.at(name, spot).has(value)
        }
      }
    }
  }
}

// Returns where the batch's properties were named by a standing record or erasure of a later
// revision. The pipe has only had reroutes since the batch's.
//
// That's read from the requests in the history, since what a change lost and gained leaves out the
// spots where it only confirmed what was known.
pub fn find(state: State, id: Text, late: Batch) -> Mentions {
  measured_on = Int(late.revision)
  defined_after = Map.of_pairs(late.records.filter_map(each => {
    (Text(each.property), try state.properties.read(each.property, it => it.defined_after))
  }))

  var found = Mentions()
  for row in state.changes.all_with_key(it => it.pipe, id).reversed() {
    (number, made) = (row.key(), row.value())
    if made.earlier is some(earlier) and earlier.first.revision <= measured_on { break }
    if made.kind is not :record | :erase or not state.stands(number, made) { continue }

    sent = json.try_decode<Batch>(made.request) else panic("the route has read this request")
    reroutes_seen = Int(sent.revision) - measured_on
    if reroutes_seen <= 0 { continue }
    for each in sent.records {
      // An older change named another property, which has been deleted.
      if defined_after.get(each.property) is some(defined) and defined < number {
        found.get_or_insert(each.property, []).push(mention_in(each, reroutes_seen))
      }
    }
  }

  found
}

fn mention_in(record: Record, reroutes_seen: Size) -> Mention {
  match (record.from_cm, record.to_cm, record.at_cm) {
    (some(from), some(to), none) => Mention { from, to, reroutes_seen }
    (none, none, some(at)) => Mention { from: at, to: at + 1, reroutes_seen }
    else => panic("a record that was accepted has a place")
  }
}

// Refuses the first record that contradicts a newer batch. `spans` has where each one is today.
pub fn check(
  known: Survey,
  batch: [Record],
  findings: [Finding],
  spans: [List<Span>],
  newer: Mentions,
  reroutes: [Splice],
  properties: Properties,
) {
  proved require records.are_findings_of(findings, batch, properties)
  proved require carry.are_spans_of(spans, findings, reroutes)
  claim succeeds
    == every record in batch { not contradicts(record, newer, reroutes, properties, known) }

  var named = Map<Text, Track<Bool>>()
  for i, each in findings {
    invariant every k in 0..i {
      not contradicts(batch[k], newer, reroutes, properties, known)
    }

    invariant every name, marked in named {
      newer.get(name) is some(mentions)
        and properties.row(name) is some(defined)
        and marks_named(marked, mentions, reroutes, defined.form.shape)
    }

    name = batch[i].property
    mentions = newer.get(name) else continue
    if not named.has(name) {
      named[name] = named_today(mentions, each.place.form.shape, reroutes, known.length)
    }

    if changes_any(known, name, each, spans[i], named[name]) {
      reason = error.conflict(
        "newer work says otherwise of that place, so trim the record and send the batch again",
        code: "newer_work",
      )

      fail records.refusal(i, reason)
    }
  }
}

spec fn marks_named(
  marked: Track<Bool>,
  mentions: [Mention],
  reroutes: [Splice],
  shape: Shape,
) -> Bool {
  every spot in 0..marked.length {
    origin(reroutes, shape, spot) is none
      or marked.at(spot) == is_named(mentions, reroutes, shape, spot)
  }
}

// Pipe that was there before all the reroutes was there after any of them.
proof fn old_pipe_stays_old(reroutes: [Splice], shape: Shape) {
  claim every seen in 0..=reroutes.size {
    every spot: Int {
      origin(reroutes, shape, spot) is none or origin(reroutes[seen..], shape, spot) is not none
    }
  }

  if not reroutes.is_empty() { old_pipe_stays_old(reroutes[..reroutes.size - 1], shape) }
}

// Marks the spots of today's old pipe that are mentioned. New pipe between them is marked too.
fn named_today(
  mentions: [Mention],
  shape: Shape,
  reroutes: [Splice],
  length: Length,
) -> Track<Bool> {
  claim marks_named(result, mentions, reroutes, shape)

  proof old_pipe_stays_old(reroutes, shape)
  var moved = List<(Size, Size)>()
  for i, each in mentions {
    invariant every spot: Int {
      origin(reroutes, shape, spot) is none
        or is_in_any(moved, spot) == is_named(mentions[..i], reroutes, shape, spot)
    }

    later = reroutes[each.reroutes_seen..]
    moved.push((edge_today(each.from, shape, later), edge_today(each.to, shape, later)))
  }

  mark(moved, layer.spot_count(shape, length))
}

spec fn is_in_any(ranges: [(Size, Size)], spot: Int) -> Bool {
  any (from, to) in ranges { from <= spot < to }
}

fn mark(ranges: [(Size, Size)], length: Size) -> Track<Bool> {
  claim every spot in 0..result.length { result.at(spot) == is_in_any(ranges, spot) }

  // In this order, no change has to shift many later runs.
  in_order = ranges.sorted()
  var marked = track.filled(length, false)
  for i, (from, to) in in_order {
    invariant every spot in 0..marked.length { marked.at(spot) == is_in_any(in_order[..i], spot) }

    marked.change(from, to, _ => true)
  }

  marked
}

// Shifts the edge between two spots, so that each spot of old pipe stays on its side. Unlike an end
// of a late record, it may be inside a section that's replaced.
fn edge_today(measured: Size, shape: Shape, reroutes: [Splice]) -> Size {
  claim every spot: Int {
    if origin(reroutes, shape, spot) is some(earlier) { (earlier < measured) == (spot < result) }
  }

  var edge: Size = measured
  for reroute in reroutes {
    unmoved = reroute.head_end(shape)
    if edge > unmoved {
      edge = max(edge + reroute.added - (reroute.to - reroute.from), unmoved)
    }
  }

  edge
}

// Whether a record would give a marked spot of its spans a value that it doesn't have.
fn changes_any(
  known: Survey,
  name: Text,
  finding: Finding,
  spans: [Span],
  marked: Track<Bool>,
) -> Bool {
  claim result == any spot in 0..marked.length {
    region.covers(spans, spot) and marked.at(spot) and not known.at(name, spot).has(finding.value)
  }

  claim result or every spot: Int { not region.covers(spans, spot) or 0 <= spot < marked.length }

  // Most records are clear of the marks, and needn't go over the whole layer.
  if not is_any_marked(spans, marked) { return false }

  changed = known.having(name, finding.place.form, finding.value)
    .combine(marked, (has_it, is_marked) => is_marked and not has_it)
  is_any_marked(spans, changed)
}

fn is_any_marked(spans: [Span], marked: Track<Bool>) -> Bool {
  claim result == any spot in 0..marked.length { region.covers(spans, spot) and marked.at(spot) }
  claim result or every spot: Int { not region.covers(spans, spot) or 0 <= spot < marked.length }

  spans.any(span => marked.any_in(span.from_cm, span.to_cm, is_marked => is_marked))
}
