// These tests of erasures run the real server on a simulated network, disk and clock.
import tasks
import server/scenarios
import ./scenes {
  add_pipe, define, erase, expect_conflict, hire, last_change, log_in, lost, material, record,
  recorded, records_json, refusal, set_up_network, valve_with_text, with_server,
}

with scenarios

test "an erasure has to find each point and value that it names" {
  with_server(() => {
    ada = log_in("ada")
    define(ada, [material, valve_with_text])
    sam = hire(ada, "sam", "surveyor")
    b = add_pipe(sam, "B", 5_000)
    _ = record(sam, b, "material 0-5000 iron, material 1000-2000 plastic, valve 2000 V1")
    before = recorded(sam, b)

    for miss in [
      "valve 1999 V1",
      "valve 2000 v1",
      "valve 1999",
      "material 0-5000 steel",
      "material 0-1000 plastic",
    ] {
      expect_conflict(erase(sam, b, miss), "nothing_to_erase", 0)
    }

    expect_conflict(erase(sam, b, "valve 2000 V1, valve 1999 V1"), "nothing_to_erase", 1)
    expect refusal(erase(sam, b, "valve 1999 V1, valve 5001 V1")) == "400 bad_place"
    expect recorded(sam, b) == before and last_change(sam) == 2

    // Each record looks at the pipe before the batch, and part of a stretch is enough.
    expect erase(sam, b, "valve 2000 V1, valve 2000 V1, material 0-1500 plastic").status() == 200
    expect recorded(sam, b)
      == records_json("material 0-1000 iron, material 1500-2000 plastic, material 2000-5000 iron")

    // A stretch with no value only asks for its place to be clear.
    expect erase(sam, b, "material 1000-1500").status() == 200
    expect last_change(sam) == 4 and lost(sam, 4) == "[]"
  })
}

test "an erasure is refused for any bad record, then for a miss, then for a full pipe" {
  with_server(() => {
    sam = set_up_network(log_in("ada"))
    a = add_pipe(sam, "A", 1_000)
    pits = List.filled_by(50, i => "defect {i * 10}-{i * 10 + 5} pit")
    long = List.filled_by(99, i => "defect 0-1000 rust{i}")
    for batch in [pits, long] { _ = record(sam, a, batch.join(",")) }

    expect refusal(erase(sam, a, "defect 900-905")) == "409 pipe_full"
    expect_conflict(erase(sam, a, "defect 900-905, valve 5, valve 6"), "nothing_to_erase", 1)
    expect refusal(erase(sam, a, "defect 900-905, valve 5, valve 6 wood")) == "400 bad_value"
  })
}

test "of surveyors who erase one valve at the same time, only one is told that it worked" {
  with_server(() => {
    sam = set_up_network(log_in("ada"))
    a = add_pipe(sam, "A", 100)
    _ = record(sam, a, "valve 5 gate")
    statuses = simulate(only: [], () => tasks.map_index(3, _ => erase(sam, a, "valve 5").status()))
    expect statuses.sorted() == [200, 409, 409] and recorded(sam, a) == "[]"
  })
}

test "an erasure whose value is null erases nothing" {
  with_server(() => {
    sam = set_up_network(log_in("ada"))
    pipe = add_pipe(sam, "High Street", 100)
    _ = record(sam, pipe, "valve 5 gate")
    erasure = `{"revision":0,"records":[{"property":"valve","at_cm":5,"value":null}]}`
    expect sam.post("{pipe}/erasures", erasure).status() == 400
    expect recorded(sam, pipe) == records_json("valve 5 gate")
  })
}
