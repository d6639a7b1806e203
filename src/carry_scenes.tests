// These tests of late surveys run the real server on a simulated network, disk and clock.
import tasks
import server/scenarios
import ./scenes {
  add_pipe, carried, cut, define, erase, expect_conflict, hire, last_change, late_findings, log_in,
  lost, material, record, recorded, records_json, refusal, reroute, set_up_network, undo,
  valve_with_text, with_server,
}

with scenarios

test "a late batch is carried through reroutes, if the surveyor asks, and through nothing else" {
  with_server(() => {
    ada = log_in("ada")
    define(ada, [material, valve_with_text])
    (sam, pat) = (hire(ada, "sam", "surveyor"), hire(ada, "pat", "planner"))

    // One reroute.
    a = add_pipe(sam, "A", 5_000)
    expect reroute(sam, a, 1_000, 1_200, 350).int_at("length_cm") == 5_150
    walked = "material 0-800 iron, material 3000-5000 steel, valve 4000 V1"
    expect refusal(record(sam, a, walked)) == "409 stale_revision"
    expect refusal(sam.post("{a}/records", late_findings(walked, 0, "false")))
      == "409 stale_revision"
    saved = carried(sam, a, walked, 0)
    expect saved.status() == 200 and saved.body == sam.get(a).body and last_change(sam) == 3
    expect saved.int_at("revision") == 1
    expect recorded(sam, a)
      == records_json("material 0-800 iron, material 3150-5150 steel, valve 4150 V1")

    // Two reroutes, and the history.
    expect reroute(sam, a, 2_000, 2_500, 100, revision: 1).int_at("length_cm") == 4_750
    more = "material 3500-3600 plastic, valve 1000 V2, valve 1200 V3"
    expect carried(sam, a, more, 0).status() == 200
    expect recorded(sam, a) == records_json(
      "material 0-800 iron, material 2750-3250 steel, material 3250-3350 plastic, material 3350-4750 steel, valve 1000 V2, valve 1350 V3, valve 3750 V1"
    )
    change = sam.get("/changes/5")
    expect change.text_at("type") == "record"
    expect change.json_at("request") == late_findings(more, 0)
    expect lost(sam, 5) == records_json("material 3250-3350 steel")
    expect undo(sam, 5).int_at("number") == 6 and sam.get(a).int_at("revision") == 2
    materials = "material 0-800 iron, material 2750-4750 steel"
    expect recorded(sam, a) == records_json("{materials}, valve 3750 V1")

    // Each revision has its own length.
    expect carried(sam, a, "valve 5150 V4", 1).status() == 200
    expect carried(sam, a, "valve 100 V5", 2).status() == 200
    surveyed = records_json("{materials}, valve 100 V5, valve 3750 V1, valve 4750 V4")
    expect recorded(sam, a) == surveyed
    expect refusal(carried(sam, a, "valve 5001 V", 0)) == "400 bad_place"
    for revision in [3, -1] {
      expect refusal(carried(sam, a, "valve 100 V", revision)) == "409 stale_revision"
    }

    // Places that were replaced.
    expect_conflict(carried(sam, a, "material 800-900 iron, valve 1100 V", 0), "place_replaced", 1)
    expect_conflict(carried(sam, a, "valve 2000 V", 0), "place_replaced", 0)
    expect recorded(sam, a) == surveyed and last_change(sam) == 8

    // Only a surveyor's records are carried.
    expect carried(pat, a, "valve 100 V", 0).status() == 403
    expect sam.post("{a}/erasures", late_findings("valve 100 V5", 2)).status() == 400

    // A cut stops what was measured before it.
    expect cut(sam, a, 4_700, 4_750, revision: 2).int_at("pipe.revision") == 3
    for revision in [0, 2] {
      expect refusal(carried(sam, a, "valve 100 V", revision)) == "409 stale_revision"
    }

    _ = reroute(sam, a, 200, 300, 50, revision: 3)
    expect carried(sam, a, "valve 1000 V6", 3).status() == 200 and last_change(sam) == 11
    expect recorded(sam, a) == records_json(
      "material 0-200 iron, material 250-750 iron, material 2700-4650 steel, valve 100 V5, valve 950 V6, valve 3700 V1"
    )

    // So does an undo.
    b = add_pipe(sam, "B", 1_000)
    _ = reroute(sam, b, 100, 200, 300)
    expect undo(sam, 13).int_at("number") == 14
    for revision in [0, 1] {
      expect refusal(carried(sam, b, "valve 50 V", revision)) == "409 stale_revision"
    }
  })
}

test "a late stretch that reaches across new pipe leaves that as it is" {
  with_server(() => {
    sam = set_up_network(log_in("ada"))
    a = add_pipe(sam, "A", 5_000)
    _ = reroute(sam, a, 1_000, 1_200, 350)
    _ = record(sam, a, "material 1000-1100 plastic", revision: 1)
    walked = "material 0-5000 iron, defect 900-1200 rust, defect 1000-1300 dent"
    expect carried(sam, a, walked, 0).status() == 200 and lost(sam, 4) == "[]"
    expect recorded(sam, a) == records_json(
      "defect 900-1000 rust, defect 1350-1450 dent, material 0-1000 iron, material 1000-1100 plastic, material 1350-5150 iron"
    )
  })
}

test "a late record is refused if none of its pipe is left, even if its distances could be shifted" {
  with_server(() => {
    sam = set_up_network(log_in("ada"))
    a = add_pipe(sam, "A", 100)
    for revision, (from, to) in [(0, 10), (40, 50), (50, 60), (90, 100)] {
      _ = reroute(sam, a, from, to, 10, revision)
    }

    for gone in ["material 40-50 iron", "material 40-60 iron", "valve 0 gate", "valve 100 gate"] {
      expect_conflict(carried(sam, a, "valve 20 gate, {gone}", 0), "place_replaced", 1)
    }

    // A valve stays when two reroutes meet at it.
    expect carried(sam, a, "material 0-100 iron, valve 50 gate, valve 90 ball", 0).status() == 200
    expect recorded(sam, a)
      == records_json("material 10-40 iron, material 60-90 iron, valve 50 gate, valve 90 ball")
  })
}

test "a late batch is refused where it would change what newer work named, and only there" {
  with_server(() => {
    ada = log_in("ada")
    define(ada, [material, valve_with_text])
    sam = hire(ada, "sam", "surveyor")

    // A record and an erasure after a reroute.
    a = add_pipe(sam, "A", 5_000)
    _ = record(sam, a, "valve 3000 V1")
    _ = reroute(sam, a, 1_000, 1_200, 350)
    _ = record(sam, a, "material 3150-4150 plastic", revision: 1)
    _ = erase(sam, a, "valve 3150 V1", revision: 1)
    expect_conflict(carried(sam, a, "material 0-5000 iron", 0), "newer_work", 0)
    expect_conflict(carried(sam, a, "material 0-800 iron, valve 3000 V1", 0), "newer_work", 1)
    expect_conflict(carried(sam, a, "valve 3000 V1, valve 1100 V9", 0), "place_replaced", 1)
    expect recorded(sam, a) == records_json("material 3150-4150 plastic") and last_change(sam) == 5

    // The plastic moves. A record may touch it, agree with it, or be of another property.
    expect reroute(sam, a, 200, 300, 50, revision: 1).int_at("length_cm") == 5_100
    expect_conflict(carried(sam, a, "material 3999-4500 iron", 0), "newer_work", 0)
    beside = "material 2000-3000 iron, material 3000-4500 plastic, valve 3500 V2"
    expect carried(sam, a, beside, 0).status() == 200 and last_change(sam) == 7
    expect recorded(sam, a)
      == records_json("material 2100-3100 iron, material 3100-4600 plastic, valve 3600 V2")

    // Work of the batch's own revision isn't newer, and nor is work that was undone.
    expect carried(sam, a, "material 2000-2500 steel", 0).status() == 200
    _ = record(sam, a, "material 4700-4800 plastic", revision: 2)
    expect_conflict(carried(sam, a, "material 4600-5000 iron", 0), "newer_work", 0)
    expect undo(sam, 9).int_at("number") == 10
    expect carried(sam, a, "material 4600-5000 iron", 0).status() == 200 and last_change(sam) == 11
    expect recorded(sam, a) == records_json(
      "material 2100-2600 steel, material 2600-3100 iron, material 3100-4600 plastic, material 4700-5100 iron, valve 3600 V2"
    )
  })
}

test "newer work counts wherever it named a property, even if it changed nothing there" {
  with_server(() => {
    sam = set_up_network(log_in("ada"))
    a = add_pipe(sam, "A", 100)
    _ = record(sam, a, "material 30-40 steel, defect 70-71 dent")
    _ = reroute(sam, a, 10, 20, 10)
    _ = record(sam, a, "material 30-40 steel", revision: 1)
    _ = erase(sam, a, "material 50-60, defect 70-80 dent", revision: 1)
    for late in ["material 39-41 iron", "material 59-61 iron", "defect 79-81 rust"] {
      expect_conflict(carried(sam, a, late, 0), "newer_work", 0)
    }

    // Each record is compared with the pipe as it was before the batch.
    expect_conflict(
      carried(sam, a, "material 20-50 iron, material 30-40 steel", 0),
      "newer_work",
      0,
    )
  })
}

test "newer work keeps what's left of its place, even if it was carried forward itself" {
  with_server(() => {
    sam = set_up_network(log_in("ada"))
    a = add_pipe(sam, "A", 100)
    _ = reroute(sam, a, 0, 10, 20)
    _ = reroute(sam, a, 0, 10, 20, revision: 1)
    _ = carried(sam, a, "material 50-70 plastic", 1)
    _ = reroute(sam, a, 55, 65, 1, revision: 2)
    expect recorded(sam, a) == records_json("material 56-71 plastic")
    for late in ["material 30-46 iron", "material 59-70 iron"] {
      expect_conflict(carried(sam, a, late, 0), "newer_work", 0)
    }

    expect carried(sam, a, "material 30-45 iron, material 60-70 iron", 0).status() == 200
    expect carried(sam, a, "material 60-70 steel", 1).status() == 200
  })
}

test "work on a deleted property isn't work on the one that has its name now" {
  with_server(() => {
    ada = log_in("ada")
    sam = set_up_network(ada)
    a = add_pipe(sam, "A", 100)
    _ = reroute(sam, a, 10, 20, 10)
    _ = record(sam, a, "valve 50 gate, valve 100 gate", revision: 1)
    _ = erase(sam, a, "valve 50, valve 100", revision: 1)
    expect ada.delete("/properties/valve").status() == 204
    _ = ada.post("/properties", `{"name":"valve","shape":"stretch","values":{"type":"text"}}`)
    _ = record(sam, a, "valve 30-40 pit", revision: 1)
    expect_conflict(carried(sam, a, "valve 39-100 chamber", 0), "newer_work", 0)
    expect carried(sam, a, "valve 40-100 chamber", 0).status() == 200
  })
}

test "a late batch is refused for its revision, then for any bad record, then for a replaced place" {
  with_server(() => {
    sam = set_up_network(log_in("ada"))
    a = add_pipe(sam, "A", 100)
    _ = reroute(sam, a, 10, 20, 1)
    _ = reroute(sam, a, 50, 60, 100, revision: 1)
    for (bad, code) in [
      ("color 0-5 red", "no_such_property"),
      ("material 0-101 iron", "bad_place"),
      ("material 20-10 iron", "bad_place"),
      ("valve 0-5 gate", "bad_place"),
      ("valve 15 wood", "bad_value"),
      ("material 0-5", "bad_value"),
    ] {
      refused = carried(sam, a, "valve 15 gate, {bad}", 0)
      expect refusal(refused) == "400 {code}" and refused.text_at("field") == "records[1]"
      for revision in [Int.min_value(), -1, 3, Int.max_value()] {
        expect refusal(carried(sam, a, bad, revision)) == "409 stale_revision"
      }
    }

    // The first record is named, though the second is on the earlier reroute.
    expect_conflict(carried(sam, a, "material 0-60 iron, valve 15 gate", 0), "place_replaced", 0)
    expect sam.post("{a}/records", late_findings("valve 5 gate", 2, "null")).status() == 400
    expect carried(sam, "/pipes/nobody", "valve 5 gate", 0).status() == 404
    expect recorded(sam, a) == "[]" and last_change(sam) == 3
  })
}

test "a late batch that would overfill a spot saves none of its records" {
  with_server(() => {
    sam = set_up_network(log_in("ada"))
    a = add_pipe(sam, "A", 100)
    _ = record(sam, a, List.filled_by(100, i => "defect 90-91 d{i}").join(","))
    _ = reroute(sam, a, 10, 20, 1)
    before = recorded(sam, a)
    overfull = "valve 5 gate, defect 0-100 rust"
    expect refusal(carried(sam, a, overfull, 0)) == "409 spot_full"
    expect_conflict(carried(sam, a, "{overfull}, valve 15 gate", 0), "place_replaced", 2)
    expect recorded(sam, a) == before and last_change(sam) == 3

    _ = record(sam, a, "valve 6 ball", revision: 1)
    expect_conflict(carried(sam, a, "{overfull}, valve 6 gate", 0), "newer_work", 2)
  })
}

test "only records take carry_forward" {
  with_server(() => {
    sam = set_up_network(log_in("ada"))
    a = add_pipe(sam, "A", 100)
    for revision, (route, fields) in [
      ("reroutes", `"from_cm":1,"to_cm":2,"new_length_cm":1`),
      ("cuts", `"from_cm":0,"to_cm":2`),
      ("erasures", `"records":[]`),
    ] {
      body = "\"revision\":{revision},{fields}"
      for flag in [true, false] {
        expect sam.post("{a}/{route}", "\{{body},\"carry_forward\":{flag}}").status() == 400
      }

      expect sam.post("{a}/{route}", "\{{body}}").status() is 200 | 201
    }
  })
}

test "a late batch goes past a rename and an undone deletion, but not to before its pipe was cut off" {
  with_server(() => {
    ada = log_in("ada")
    sam = set_up_network(ada)
    b = "/pipes/{cut(sam, add_pipe(sam, "A", 100), 40, 40, "B").text_at("new_pipe.id")}"
    _ = reroute(sam, b, 10, 20, 15, revision: 1)
    _ = sam.patch(b, `{"name":"C"}`)
    _ = ada.delete(b)
    expect carried(sam, b, "valve 60 gate", 1).status() == 404
    _ = undo(ada, 5)
    expect refusal(carried(sam, b, "valve 60 gate", 0)) == "409 stale_revision"
    expect carried(sam, b, "valve 60 gate", 1).status() == 200
    expect recorded(sam, b) == records_json("valve 65 gate")
  })
}

test "late batches and a reroute at the same time leave the same pipe in any order" {
  with_server(() => {
    sam = set_up_network(log_in("ada"))
    a = add_pipe(sam, "A", 100)
    _ = reroute(sam, a, 10, 20, 30)
    statuses = simulate(only: [], () => tasks.map_index(3, i => match i {
      0 => carried(sam, a, "material 0-100 iron", 0).status()
      1 => carried(sam, a, "valve 110 gate", 1).status()
      else => reroute(sam, a, 60, 70, 5, revision: 1).status()
    }))

    expect statuses == [200, 200, 201]
    expect recorded(sam, a) == records_json(
      "material 0-10 iron, material 40-60 iron, material 65-115 iron, valve 105 gate"
    )
  })
}

test "newer work stays, whether a late batch that's sent at the same time comes before it or after" {
  with_server(() => {
    sam = set_up_network(log_in("ada"))
    a = add_pipe(sam, "A", 100)
    _ = reroute(sam, a, 10, 20, 30)
    replies = simulate(only: [], () => tasks.map_index(2, i => match i {
      0 => carried(sam, a, "material 20-100 iron", 0)
      else => record(sam, a, "material 100-120 plastic", revision: 1)
    }))

    came_first = last_change(sam) == 4
    if came_first {
      expect replies[0].status() == 200
    } else {
      expect_conflict(replies[0], "newer_work", 0)
    }

    iron = if came_first { "material 40-100 iron," } else { "" }
    expect recorded(sam, a) == records_json("{iron} material 100-120 plastic")
  })
}

test "whatever fails, a late batch is saved whole or not at all, and one undo takes it back" {
  with_server(() => {
    sam = set_up_network(log_in("ada"))
    a = add_pipe(sam, "A", 100)
    _ = record(sam, a, "material 0-100 steel")
    _ = reroute(sam, a, 10, 20, 30)
    _ = record(sam, a, "material 10-40 steel", revision: 1)
    before = recorded(sam, a)
    walked = "material 0-100 iron, valve 50 gate"
    after =
      records_json("material 0-10 iron, material 10-40 steel, material 40-120 iron, valve 70 gate")
    retrying = sam.with_header("idempotency-key", "k")
    reply = simulate(() => carried(retrying, a, walked, 0))

    is_saved = last_change(sam) == 5
    if reply.end is :status(200) { expect is_saved }
    expect recorded(sam, a) == if is_saved { after } else { before }

    expect carried(retrying, a, walked, 0).status() == 200 and recorded(sam, a) == after
    expect undo(sam, 5).int_at("number") == 6 and recorded(sam, a) == before
  })
}
