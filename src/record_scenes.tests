// These tests of records, lengths and gaps run the real server on a simulated network, disk and
// clock.
import tasks
import server/scenarios
import ./scenes {
  add_pipe, cut, erase, log_in, material, record, recorded, records_json, refusal, reroute,
  set_up_network, with_server,
}

with scenarios

test "a later record replaces a single value, and equal stretches are joined" {
  with_server(() => {
    sam = set_up_network(log_in("ada"))
    pipe = add_pipe(sam, "High Street", 1_000)
    expect record(sam, pipe, "valve 1000 gate, material 0-400 iron, material 400-900 iron").status()
      == 200
    expect recorded(sam, pipe) == records_json("material 0-900 iron, valve 1000 gate")

    expect record(sam, pipe, "material 100-200 steel, valve 1000 ball, valve 999 ball").status()
      == 200
    expect recorded(sam, pipe) == records_json(
      "material 0-100 iron, material 100-200 steel, material 200-900 iron, valve 999 ball, valve 1000 ball"
    )

    expect erase(sam, pipe, "material 0-1000 iron, valve 999").status() == 200
    expect recorded(sam, pipe) == records_json("material 100-200 steel, valve 1000 ball")
  })
}

test "one bad record refuses its whole batch" {
  with_server(() => {
    sam = set_up_network(log_in("ada"))
    pipe = add_pipe(sam, "High Street", 1_000)
    for (bad, code) in [
      ("color 0-5 red", "no_such_property"),
      ("material 0-1001 iron", "bad_place"),
      ("material 5-5 iron", "bad_place"),
      ("material 6-5 iron", "bad_place"),
      ("material 5 iron", "bad_place"),
      ("valve 0-5 gate", "bad_place"),
      ("valve 1001 gate", "bad_place"),
      ("material 0-5 wood", "bad_value"),
      ("material 0-5", "bad_value"),
      ("laid 0-5 1799", "bad_value"),
      ("defect 0-5 7", "bad_value"),
    ] {
      refused = record(sam, pipe, "laid 0-1000 1931, {bad}")
      expect refusal(refused) == "400 {code}"
      expect refused.text_at("field") == "records[1]"
    }

    expect recorded(sam, pipe) == "[]"
  })
}

test "a pipe that's full of overlapping stretches says how they count, and a cut makes room" {
  with_server(() => {
    sam = set_up_network(log_in("ada"))
    pipe = add_pipe(sam, "High Street", 1_000)

    // The 50 pits divide each of the 99 long stretches into 100 pieces, which makes 9,950 values.
    pits = List.filled_by(50, i => "defect {i * 10}-{i * 10 + 5} pit")
    long = List.filled_by(99, i => "defect 0-1000 rust{i}")
    for batch in [pits, long] { expect record(sam, pipe, batch.join(",")).status() == 200 }

    for refused in [
      record(sam, pipe, "defect 900-905 pit"),
      reroute(sam, pipe, 900, 905, 5),
      erase(sam, pipe, "defect 900-905"),
    ] {
      expect refused.text_at("error") == "pipe_full"
      expect refused.text_at("message").contains("counts once for each piece")
    }

    east = "/pipes/{cut(sam, pipe, 500, 500, "East").text_at("new_pipe.id")}"
    expect reroute(sam, east, 400, 405, 5, revision: 1).status() == 201
  })
}

test "surveyors who record at the same time lose nothing" {
  with_server(() => {
    sam = set_up_network(log_in("ada"))
    pipe = add_pipe(sam, "High Street", 300)
    statuses = simulate(only: [], () => tasks.map_index(3, i => {
      record(sam, pipe, "material {i * 100}-{i * 100 + 100} iron").status()
    }))

    expect statuses == [200, 200, 200]
      and recorded(sam, pipe) == records_json("material 0-300 iron")
  })
}

test "lengths by value, with the unknown part, add up to the pipe's" {
  with_server(() => {
    sam = set_up_network(log_in("ada"))
    pipe = add_pipe(sam, "High Street", 1_000)
    _ = record(sam, pipe, "material 0-900 iron, material 101-200 steel")
    material_lengths = sam.get("{pipe}/lengths/material")
    expect material_lengths.json_at("known")
      == `[{"values":["iron"],"length_cm":801},{"values":["steel"],"length_cm":99}]`
    expect material_lengths.int_at("unknown_cm") == 100

    _ = record(sam, pipe, "defect 0-30 rust, defect 20-30 dent")
    defect_lengths = sam.get("{pipe}/lengths/defect")
    expect defect_lengths.json_at("known")
      == `[{"values":["rust"],"length_cm":20},{"values":["dent","rust"],"length_cm":10}]`
    expect defect_lengths.int_at("unknown_cm") == 970

    expect sam.get("{pipe}/lengths/laid").body == `{"length_cm":1000,"known":[],"unknown_cm":1000}`
    expect sam.get("{pipe}/lengths/valve").text_at("error") == "no_length"
    expect sam.get("{pipe}/lengths/color").status() == 404
  })
}

test "a pipe is incomplete wherever a property that must cover it is unknown" {
  with_server(() => {
    sam = set_up_network(log_in("ada"))
    (high, mill) = (add_pipe(sam, "High Street", 1_000), add_pipe(sam, "Mill Lane", 50))
    _ = record(sam, high, "material 0-1000 iron")
    expect sam.get("{high}/gaps").json_at("complete") == "true"
    expect sam.get("{mill}/gaps").json_at("complete") == "false"

    first = sam.get("/gaps?limit=1")
    second = sam.get("/gaps?limit=1&from={first.text_at("next")}")
    expect first.json_at("pipes") == "[]" and second.json_at("next") == "null"
    expect second.text_at("pipes.0.pipe.name") == "Mill Lane"

    _ = reroute(sam, high, 200, 300, 150)
    expect sam.get("/gaps").json_at("pipes.0.gaps")
      == `[{"property":"material","stretches":[{"from_cm":200,"to_cm":350,"length_cm":150}]}]`
  })
}
