// Records a batch that was measured before some reroutes, which are given oldest first.
import ./carry { has_place, origin }
import ./layer { Splice }
import ./newer_batches { Mentions, contradicts }
import ./property { Value }
import ./records { Finding, Properties, Record }
import ./region { Span }
import ./survey { Survey }

// Each record was valid on the pipe as it was measured, and still has a place.
pub spec fn can_be_carried(
  batch: [Record],
  reroutes: [Splice],
  length_today: Int,
  properties: Properties,
) -> Bool {
  every record in batch {
    record.is_valid(:record, reroutes.first()?.pipe_length else length_today, properties)
      and has_place(record, reroutes)
  }
}

// Each spot of old pipe has what the batch says of where it was, and new pipe is left alone.
pub spec fn is_applied(
  batch: [Record],
  reroutes: [Splice],
  properties: Properties,
  before: Survey,
  after: Survey,
) -> Bool {
  after.length == before.length and every name: Text {
    every spot: Int {
      every value: Value {
        had_it = before.at(name, spot).has(value)
        after.at(name, spot).has(value)
          == if properties.row(name) is some(defined)
              and origin(reroutes, defined.form.shape, spot) is some(measured) {
                records.has_after(batch, :record, properties, name, measured, value, had_it)
              } else {
                had_it
              }
      }
    }
  }
}

// Records a batch on what's left of the pipe that it was measured on. Each check goes over the
// whole batch before the next. If the pipe gets too full, the survey may have some of the records.
pub fn record_all(
  edit known: Survey,
  batch: [Record],
  reroutes: [Splice],
  newer: Mentions,
  properties: Properties,
) {
  spec is_fair = can_be_carried(batch, reroutes, old known.length, properties)
    and every record in batch {
      not contradicts(record, newer, reroutes, properties, old known)
    }

  claim if succeeds {
    is_fair and is_applied(batch, reroutes, properties, old known, known)
  }

  claim if succeeds {
    newer_batches.are_kept(newer, reroutes, properties, old known, known)
  }

  claim if is_fair { succeeds or records.check_quotas failed _ }

  measured_length = reroutes.first()?.pipe_length else known.length
  findings = records.check_findings(batch, measured_length, properties)
  spans = carry.spans_today(findings, measured_length, reroutes)
  newer_batches.check(known, batch, findings, spans, newer, reroutes, properties)
  for i, each in findings {
    invariant is_applied(batch[..i], reroutes, properties, old known, known)
    invariant newer_batches.are_kept(newer, reroutes, properties, old known, known)

    record_on_spans(edit known, batch[i].property, each, spans[i])
    records.check_quotas(known)
  }
}

fn record_on_spans(edit known: Survey, name: Text, finding: Finding, spans: [Span]) {
  claim known.length == old known.length
  claim every other: Text {
    every spot: Int {
      every value: Value {
        had_it = (old known).at(other, spot).has(value)
        known.at(other, spot).has(value)
          == if other == name and region.covers(spans, spot) {
            layer.has_after(:record(finding.value), finding.place.form, value, had_it)
          } else {
            had_it
          }
      }
    }
  }

  // A spot that already had the value is left as it was.
  claim every spot: Int {
    if (old known).at(name, spot).has(finding.value) {
      every value: Value {
        known.at(name, spot).has(value) == (old known).at(name, spot).has(value)
      }
    }
  }

  for span in spans {
    known.apply(name, finding.place.form, span.from_cm, span.to_cm, :record(finding.value))
  }
}
