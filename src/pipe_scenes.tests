// These tests of pipes, cuts and reroutes run the real server on a simulated network, disk and
// clock.
import tasks
import server/scenarios
import ./scenes {
  add_person, add_pipe, cut, erase, hire, log_in, material, record, recorded, records_json, reroute,
  set_up_network, with_server,
}

with scenarios

test "pipes are registered, renamed, listed by name and deleted" {
  with_server(() => {
    ada = log_in("ada")
    sam = hire(ada, "sam", "surveyor")
    mill = add_pipe(sam, "Mill Lane", 500)
    _ = add_pipe(sam, "High Street", 1_000)
    expect sam.post("/pipes", `{"name":"Mill Lane","length_cm":1}`).text_at("error") == "taken"
    expect sam.post("/pipes", `{"name":"Nothing","length_cm":0}`).status() == 400
    expect sam.patch(mill, `{"name":"High Street"}`).text_at("error") == "taken"
    expect sam.patch(mill, `{"name":"Mill Road"}`).int_at("length_cm") == 500

    first = sam.get("/pipes?limit=1")
    expect first.text_at("pipes.0.name") == "High Street"
    expect sam.get("/pipes?from={first.text_at("next")}").text_at("pipes.0.name") == "Mill Road"

    expect sam.delete(mill).status() == 403
    expect ada.delete(mill).status() == 204
    expect sam.get(mill).status() == 404
  })
}

test "new pipe inherits nothing, and what's beyond it moves along" {
  with_server(() => {
    sam = set_up_network(log_in("ada"))
    pipe = add_pipe(sam, "High Street", 1_000)
    _ = record(sam, pipe, "material 0-1000 iron, valve 200 gate, valve 250 gate, valve 300 ball")
    expect reroute(sam, pipe, 200, 300, 150).int_at("length_cm") == 1_050
    expect recorded(sam, pipe)
      == records_json("material 0-200 iron, material 350-1050 iron, valve 200 gate, valve 350 ball")

    log = sam.get("{pipe}/log")
    expect log.int_at("log.size") == 1 and log.int_at("log.0.revision") == 1
    expect log.json_at("log.0.work")
      == `{"type":"reroute","from_cm":200,"to_cm":300,"new_length_cm":150}`
  })
}

test "the log says who did each work and keeps their note, even after the pipe is deleted" {
  with_server(() => {
    ada = log_in("ada")
    id = add_person(ada, "sam", "surveyor")
    (sam, pipe) = (log_in("sam"), add_pipe(ada, "High Street", 1_000))
    diverted = `{"revision":0,"from_cm":1,"to_cm":2,"new_length_cm":1,"note":"Leak"}`
    severed = `{"revision":1,"from_cm":5,"to_cm":5,"new_pipe_name":"East","note":"Bridge"}`
    expect sam.post("{pipe}/reroutes", diverted).status() == 201
    east = "/pipes/{sam.post("{pipe}/cuts", severed).text_at("new_pipe.id")}"
    expect ada.delete(pipe).status() == 204

    for (path, position, note) in [(pipe, 0, "Leak"), (pipe, 1, "Bridge"), (east, 0, "Bridge")] {
      log = ada.get("{path}/log")
      expect log.text_at("log.{position}.by") == id and log.text_at("log.{position}.note") == note
    }
  })
}

test "a pipe that's replaced from end to end keeps nothing, even at its ends" {
  with_server(() => {
    sam = set_up_network(log_in("ada"))
    pipe = add_pipe(sam, "High Street", 1_000)
    _ = record(sam, pipe, "material 0-1000 iron, valve 0 gate, valve 1000 ball")
    expect reroute(sam, pipe, 0, 1_000, 1_000).status() == 201
    expect recorded(sam, pipe) == "[]"
  })
}

test "a valve stays when two reroutes meet at it, until it's erased" {
  with_server(() => {
    sam = set_up_network(log_in("ada"))
    pipe = add_pipe(sam, "High Street", 1_000)
    _ = record(sam, pipe, "valve 500 gate")
    expect reroute(sam, pipe, 400, 500, 100).status() == 201
    expect reroute(sam, pipe, 500, 600, 100, revision: 1).status() == 201
    expect recorded(sam, pipe) == records_json("valve 500 gate")
    expect erase(sam, pipe, "valve 500", revision: 2).status() == 200
    expect recorded(sam, pipe) == "[]"
  })
}

test "a reroute has to fit the pipe" {
  with_server(() => {
    sam = set_up_network(log_in("ada"))
    pipe = add_pipe(sam, "High Street", 1_000)
    expect reroute(sam, pipe, 5, 5, 1).text_at("error") == "bad_place"
    expect reroute(sam, pipe, 5, 1_001, 1).text_at("error") == "bad_place"
    expect reroute(sam, pipe, 5, 6, 0).status() == 400
    expect reroute(sam, pipe, 5, 6, 1_000_000_000).text_at("error") == "too_long"
    expect sam.get("{pipe}/log").int_at("log.size") == 0
  })
}

test "distances that were measured before a reroute aren't applied after it" {
  with_server(() => {
    sam = set_up_network(log_in("ada"))
    pipe = add_pipe(sam, "High Street", 1_000)
    statuses = simulate(only: [], () => tasks.map_index(3, i => {
      if i == 0 { return record(sam, pipe, "material 0-1000 iron").status() }
      reroute(sam, pipe, 0, 100, 300).status()
    }))

    expect statuses[1..].sorted() == [201, 409] and statuses[0] is 200 | 409
    expect recorded(sam, pipe)
      == records_json(if statuses[0] == 200 { "material 300-1200 iron" } else { "" })
    expect erase(sam, pipe, "material 0-1000").text_at("error") == "stale_revision"
    expect record(sam, pipe, "material 0-300 plastic", revision: 1).status() == 200
  })
}

test "a cut in the middle leaves two pipes, which share out the records" {
  with_server(() => {
    sam = set_up_network(log_in("ada"))
    pipe = add_pipe(sam, "High Street", 1_000)
    _ = record(sam, pipe, "material 0-600 iron, valve 400 gate, valve 401 ball, valve 1000 gate")
    new_id = cut(sam, pipe, 400, 400, "East").text_at("new_pipe.id")
    east = "/pipes/{new_id}"
    expect recorded(sam, pipe) == records_json("material 0-400 iron, valve 400 gate")
    expect recorded(sam, east) == records_json("material 0-200 iron, valve 1 ball, valve 600 gate")

    expect sam.get("{pipe}/log").text_at("log.0.work.new_pipe") == new_id
    expect "/pipes/{sam.get("{east}/log").text_at("log.0.work.pipe")}" == pipe
    expect record(sam, pipe, "material 0-10 steel").text_at("error") == "stale_revision"
  })
}

test "a cut at an end shortens the pipe" {
  with_server(() => {
    sam = set_up_network(log_in("ada"))
    pipe = add_pipe(sam, "High Street", 1_000)
    _ = record(sam, pipe, "material 0-600 iron, valve 0 gate, valve 100 ball, valve 1000 gate")
    expect cut(sam, pipe, 0, 100).int_at("pipe.length_cm") == 900
    expect cut(sam, pipe, 800, 900, revision: 1).int_at("pipe.length_cm") == 800
    expect recorded(sam, pipe) == records_json("material 0-500 iron, valve 0 ball")
  })
}

test "a cut that's refused changes nothing" {
  with_server(() => {
    sam = set_up_network(log_in("ada"))
    pipe = add_pipe(sam, "High Street", 1_000)
    for (from, to) in [(0, 0), (1_000, 1_000), (0, 1_000), (6, 5), (5, 1_001)] {
      expect cut(sam, pipe, from, to).text_at("error") == "bad_place"
    }

    expect cut(sam, pipe, 5, 6).text_at("error") == "bad_pieces"
    expect cut(sam, pipe, 0, 6, "East").text_at("error") == "bad_pieces"
    expect cut(sam, pipe, 5, 6, "High Street").text_at("error") == "taken"
    expect cut(sam, pipe, 5, 6, "East", revision: 1).text_at("error") == "stale_revision"
    pipes = sam.get("/pipes")
    expect pipes.int_at("pipes.size") == 1 and pipes.int_at("pipes.0.length_cm") == 1_000
  })
}

// This runs many times, each with a crash, a power loss, a full disk or a failed sync somewhere.
test "whatever fails, a cut is made whole or not at all, and a retry doesn't make it twice" {
  with_server(() => {
    sam = set_up_network(log_in("ada"))
    pipe = add_pipe(sam, "High Street", 1_000)
    _ = record(sam, pipe, "material 0-1000 iron")
    retrying = sam.with_header("idempotency-key", "k")
    reply = simulate(() => cut(retrying, pipe, 400, 400, "Low Street"))

    is_cut = sam.get("/pipes").int_at("pipes.size") == 2
    if reply.end is :status(201) { expect is_cut }
    expect recorded(sam, pipe) == records_json("material 0-{if is_cut { 400 } else { 1_000 }} iron")
    expect sam.get("{pipe}/log").int_at("log.size") == if is_cut { 1 } else { 0 }

    new_id = cut(retrying, pipe, 400, 400, "Low Street").text_at("new_pipe.id")
    expect sam.get("/pipes").int_at("pipes.size") == 2
    expect recorded(sam, "/pipes/{new_id}") == records_json("material 0-600 iron")
  })
}
