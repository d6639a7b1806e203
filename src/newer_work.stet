// Finds the work that's newer than a late batch. That's read from the requests in the history,
// since what a change lost and gained leaves out the spots where it only confirmed what was known.
import json
import ./carry { Mention, Mentions }
import ./change { Change }
import ./records { Batch, Record }
import ./state { State }

// Returns where the batch's properties were named by a standing record or erasure of a later
// revision. The pipe has only had reroutes since the batch's revision.
pub fn find(state: State, id: Text, late: Batch) -> Mentions {
  measured_on = Int(late.revision)
  defined_after = Map.of_pairs(late.records.filter_map(each => {
    (Text(each.property), try state.properties.read(each.property, it => it.defined_after))
  }))

  var found = Mentions()
  for row in state.changes.all_with_key(it => it.pipe, id).reversed() {
    (number, made) = (row.key(), row.value())
    if made.earlier is some(earlier) and earlier.first.revision <= measured_on { break }
    if made.kind is not :record | :erase or not state.stands(number, made) { continue }

    sent = json.try_decode<Batch>(made.request) else panic("the route has read this request")
    reroutes_seen = Int(sent.revision) - measured_on
    if reroutes_seen <= 0 { continue }
    for each in sent.records {
      // An older change named another property, which has been deleted.
      if defined_after.get(each.property) is some(defined) and defined < number {
        found.get_or_insert(each.property, []).push(mention_in(each, reroutes_seen))
      }
    }
  }

  found
}

fn mention_in(record: Record, reroutes_seen: Size) -> Mention {
  match (record.from_cm, record.to_cm, record.at_cm) {
    (some(from), some(to), none) => Mention { from, to, reroutes_seen }
    (none, none, some(at)) => Mention { from: at, to: at + 1, reroutes_seen }
    else => panic("a record that was accepted has a place")
  }
}
