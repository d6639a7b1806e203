// Finds the work that's newer than a late batch. That's read from the requests in the history,
// since what a change lost and gained leaves out the spots where it only confirmed what was known.
import json { Json }
import ./carry { Mention, Mentions }
import ./change { Change }
import ./pipe { MeasuredOn }
import ./records { Record }
import ./state { State }

// What the requests for a record and an erasure have in common.
data Sent is Json { revision: Int, records: List<Record> }

// Returns where the batch's properties were named by a standing record or erasure of a later
// revision. The pipe has only had reroutes since `measured_on`.
pub fn find(state: State, id: Text, measured_on: MeasuredOn, batch: [Record]) -> Mentions {
  defined_after = Map.of_pairs(batch.filter_map(each => {
    (Text(each.property), try state.properties.read(each.property, it => it.defined_after))
  }))

  var found = Mentions()
  for row in state.changes.all_with_key(it => it.pipe, id).reversed() {
    (number, made) = (row.key(), row.value())
    if made.earlier is some(earlier) and earlier.first.revision <= Int(measured_on) { break }
    if made.kind is not :record | :erase or not state.stands(number, made) { continue }

    sent = json.try_decode<Sent>(made.request) else panic("the route has read this request")
    reroutes_seen = sent.revision - Int(measured_on)
    if reroutes_seen <= 0 { continue }
    for each in sent.records {
      // An older change named another property, which has been deleted.
      if defined_after.get(each.property) is some(defined) and defined < number {
        found.get_or_insert(each.property, []).push(mention_in(each, reroutes_seen))
      }
    }
  }

  found
}

fn mention_in(record: Record, reroutes_seen: Size) -> Mention {
  match (record.from_cm, record.to_cm, record.at_cm) {
    (some(from), some(to), none) => Mention { from, to, reroutes_seen }
    (none, none, some(at)) => Mention { from: at, to: at + 1, reroutes_seen }
    else => panic("a record that was accepted has a place")
  }
}
