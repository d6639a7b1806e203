// These tests run the real server on a simulated network, disk and clock.
import tasks
import server/access_test { Customer }
import server/request_search
import server/scenarios { Reply, TestClient, anonymous, kill, start }
import ./model
import ./scenes {
  add_person, add_pipe, add_view, carried, cut, define, erase, expect_conflict, hire, last_change,
  log_in, material, old_iron_under_pavement_near_a_valve, pages, record, recorded, records_json,
  refusal, reroute, set_up_network, valve_with_text, view_json, with_server,
}

with scenarios

test "a property is defined once, and survives a crash" {
  with_server(() => {
    ada = log_in("ada")
    expect anonymous().post("/properties", material).status() == 401
    expect ada.post("/properties", material).status() == 201

    kill()
    start([])
    expect ada.post("/properties", material).text_at("error") == "taken"
  })
}

test "a definition that makes no sense is refused" {
  with_server(() => {
    ada = log_in("ada")
    for definition in [
      `{"name":"a","shape":"point","must_cover":true,"values":{"type":"text"}}`,
      `{"name":"a","shape":"stretch","values":{"type":"number","min":2,"max":1}}`,
      `{"name":"a","shape":"stretch","values":{"type":"choice","choices":["x","x"]}}`,
      `{"name":"a","shape":"stretch","values":{"type":"choice","choices":[]}}`,
      `{"name":"A/b","shape":"stretch","values":{"type":"text"}}`,
    ] {
      expect ada.post("/properties", definition).status() == 400
    }
  })
}

test "a person can do what their current role allows, until they're disabled" {
  with_server(() => {
    ada = log_in("ada")
    id = add_person(ada, "sam", "surveyor")
    sam = log_in("sam")
    expect sam.get("/people").text_at("people.1.role") == "surveyor"
    expect sam.post("/properties", material).status() == 403
    expect sam.patch("/people/{id}", `{"role":"administrator"}`).status() == 403

    expect ada.patch("/people/{id}", `{"role":"administrator"}`).status() == 200
    expect sam.post("/properties", material).status() == 201
    expect sam.patch("/people/{id}", `{"disabled":true}`).text_at("error") == "own_account"
    expect ada.patch("/people/nobody", `{"disabled":true}`).status() == 404

    expect ada.patch("/people/{id}", `{"disabled":true}`).status() == 200
    expect sam.get("/people").status() == 401
    expect ada.patch("/people/{id}", `{"disabled":false}`).status() == 200
    expect log_in("sam").get("/people").status() == 200
  })
}

test "two administrators can't lock each other out" {
  change = each(`{"disabled":true}`, `{"role":"planner"}`)
  with_server(() => {
    ada = log_in("ada")
    both = [ada, hire(ada, "bo", "administrator")]
    people = ada.get("/people")
    statuses = simulate(only: [], () => tasks.map_index(2, i => {
      both[i].patch("/people/{people.text_at("people.{1 - i}.id")}", change).status()
    }))

    expect statuses.count(status => status == 200) == 1
  })
}

test "a person replaces the password that they were given" {
  with_server(() => {
    sam = hire(log_in("ada"), "sam", "surveyor")
    passwords = `{"old_password":"sam password","new_password":"only Sam knows"}`
    expect sam.put("/me/password", passwords).status() == 200
    expect anonymous().post("/login", `{"name":"sam","password":"sam password"}`).status() == 401
    expect anonymous().post("/login", `{"name":"sam","password":"only Sam knows"}`).status() == 200
  })
}

test "pipes are registered, renamed, listed by name and deleted" {
  with_server(() => {
    ada = log_in("ada")
    sam = hire(ada, "sam", "surveyor")
    mill = add_pipe(sam, "Mill Lane", 500)
    _ = add_pipe(sam, "High Street", 1_000)
    expect sam.post("/pipes", `{"name":"Mill Lane","length_cm":1}`).text_at("error") == "taken"
    expect sam.post("/pipes", `{"name":"Nothing","length_cm":0}`).status() == 400
    expect sam.patch(mill, `{"name":"High Street"}`).text_at("error") == "taken"
    expect sam.patch(mill, `{"name":"Mill Road"}`).int_at("length_cm") == 500

    first = sam.get("/pipes?limit=1")
    expect first.text_at("pipes.0.name") == "High Street"
    expect sam.get("/pipes?from={first.text_at("next")}").text_at("pipes.0.name") == "Mill Road"

    expect sam.delete(mill).status() == 403
    expect ada.delete(mill).status() == 204
    expect sam.get(mill).status() == 404
  })
}

test "a later record replaces a single value, and equal stretches are joined" {
  with_server(() => {
    sam = set_up_network(log_in("ada"))
    pipe = add_pipe(sam, "High Street", 1_000)
    expect record(sam, pipe, "valve 1000 gate, material 0-400 iron, material 400-900 iron").status()
      == 200
    expect recorded(sam, pipe) == records_json("material 0-900 iron, valve 1000 gate")

    expect record(sam, pipe, "material 100-200 steel, valve 1000 ball, valve 999 ball").status()
      == 200
    expect recorded(sam, pipe) == records_json(
      "material 0-100 iron, material 100-200 steel, material 200-900 iron, valve 999 ball, valve 1000 ball"
    )

    expect erase(sam, pipe, "material 0-1000 iron, valve 999").status() == 200
    expect recorded(sam, pipe) == records_json("material 100-200 steel, valve 1000 ball")
  })
}

test "one bad record refuses its whole batch" {
  with_server(() => {
    sam = set_up_network(log_in("ada"))
    pipe = add_pipe(sam, "High Street", 1_000)
    for (bad, code) in [
      ("color 0-5 red", "no_such_property"),
      ("material 0-1001 iron", "bad_place"),
      ("material 5-5 iron", "bad_place"),
      ("material 6-5 iron", "bad_place"),
      ("material 5 iron", "bad_place"),
      ("valve 0-5 gate", "bad_place"),
      ("valve 1001 gate", "bad_place"),
      ("material 0-5 wood", "bad_value"),
      ("material 0-5", "bad_value"),
      ("laid 0-5 1799", "bad_value"),
      ("defect 0-5 7", "bad_value"),
    ] {
      refused = record(sam, pipe, "laid 0-1000 1931, {bad}")
      expect refusal(refused) == "400 {code}"
      expect refused.text_at("field") == "records[1]"
    }

    expect recorded(sam, pipe) == "[]"
  })
}

test "an erasure whose value is null erases nothing" {
  with_server(() => {
    sam = set_up_network(log_in("ada"))
    pipe = add_pipe(sam, "High Street", 100)
    _ = record(sam, pipe, "valve 5 gate")
    erasure = `{"revision":0,"records":[{"property":"valve","at_cm":5,"value":null}]}`
    expect sam.post("{pipe}/erasures", erasure).status() == 400
    expect recorded(sam, pipe) == records_json("valve 5 gate")
  })
}

test "a pipe that's full of overlapping stretches says how they count, and a cut makes room" {
  with_server(() => {
    sam = set_up_network(log_in("ada"))
    pipe = add_pipe(sam, "High Street", 1_000)

    // The 50 pits divide each of the 99 long stretches into 100 pieces, which makes 9,950 values.
    pits = List.filled_by(50, i => "defect {i * 10}-{i * 10 + 5} pit")
    long = List.filled_by(99, i => "defect 0-1000 rust{i}")
    for batch in [pits, long] { expect record(sam, pipe, batch.join(",")).status() == 200 }

    for refused in [
      record(sam, pipe, "defect 900-905 pit"),
      reroute(sam, pipe, 900, 905, 5),
      erase(sam, pipe, "defect 900-905"),
    ] {
      expect refused.text_at("error") == "pipe_full"
      expect refused.text_at("message").contains("counts once for each piece")
    }

    east = "/pipes/{cut(sam, pipe, 500, 500, "East").text_at("new_pipe.id")}"
    expect reroute(sam, east, 400, 405, 5, revision: 1).status() == 201
  })
}

test "surveyors who record at the same time lose nothing" {
  with_server(() => {
    sam = set_up_network(log_in("ada"))
    pipe = add_pipe(sam, "High Street", 300)
    statuses = simulate(only: [], () => tasks.map_index(3, i => {
      record(sam, pipe, "material {i * 100}-{i * 100 + 100} iron").status()
    }))

    expect statuses == [200, 200, 200]
      and recorded(sam, pipe) == records_json("material 0-300 iron")
  })
}

test "lengths by value, with the unknown part, add up to the pipe's" {
  with_server(() => {
    sam = set_up_network(log_in("ada"))
    pipe = add_pipe(sam, "High Street", 1_000)
    _ = record(sam, pipe, "material 0-900 iron, material 101-200 steel")
    material_lengths = sam.get("{pipe}/lengths/material")
    expect material_lengths.json_at("known")
      == `[{"values":["iron"],"length_cm":801},{"values":["steel"],"length_cm":99}]`
    expect material_lengths.int_at("unknown_cm") == 100

    _ = record(sam, pipe, "defect 0-30 rust, defect 20-30 dent")
    defect_lengths = sam.get("{pipe}/lengths/defect")
    expect defect_lengths.json_at("known")
      == `[{"values":["rust"],"length_cm":20},{"values":["dent","rust"],"length_cm":10}]`
    expect defect_lengths.int_at("unknown_cm") == 970

    expect sam.get("{pipe}/lengths/laid").body == `{"length_cm":1000,"known":[],"unknown_cm":1000}`
    expect sam.get("{pipe}/lengths/valve").text_at("error") == "no_length"
    expect sam.get("{pipe}/lengths/color").status() == 404
  })
}

test "new pipe inherits nothing, and what's beyond it moves along" {
  with_server(() => {
    sam = set_up_network(log_in("ada"))
    pipe = add_pipe(sam, "High Street", 1_000)
    _ = record(sam, pipe, "material 0-1000 iron, valve 200 gate, valve 250 gate, valve 300 ball")
    expect reroute(sam, pipe, 200, 300, 150).int_at("length_cm") == 1_050
    expect recorded(sam, pipe)
      == records_json("material 0-200 iron, material 350-1050 iron, valve 200 gate, valve 350 ball")

    log = sam.get("{pipe}/log")
    expect log.int_at("log.size") == 1 and log.int_at("log.0.revision") == 1
    expect log.json_at("log.0.work")
      == `{"type":"reroute","from_cm":200,"to_cm":300,"new_length_cm":150}`
  })
}

test "the log says who did each work and keeps their note, even after the pipe is deleted" {
  with_server(() => {
    ada = log_in("ada")
    id = add_person(ada, "sam", "surveyor")
    (sam, pipe) = (log_in("sam"), add_pipe(ada, "High Street", 1_000))
    diverted = `{"revision":0,"from_cm":1,"to_cm":2,"new_length_cm":1,"note":"Leak"}`
    severed = `{"revision":1,"from_cm":5,"to_cm":5,"new_pipe_name":"East","note":"Bridge"}`
    expect sam.post("{pipe}/reroutes", diverted).status() == 201
    east = "/pipes/{sam.post("{pipe}/cuts", severed).text_at("new_pipe.id")}"
    expect ada.delete(pipe).status() == 204

    for (path, position, note) in [(pipe, 0, "Leak"), (pipe, 1, "Bridge"), (east, 0, "Bridge")] {
      log = ada.get("{path}/log")
      expect log.text_at("log.{position}.by") == id and log.text_at("log.{position}.note") == note
    }
  })
}

test "a pipe that's replaced from end to end keeps nothing, even at its ends" {
  with_server(() => {
    sam = set_up_network(log_in("ada"))
    pipe = add_pipe(sam, "High Street", 1_000)
    _ = record(sam, pipe, "material 0-1000 iron, valve 0 gate, valve 1000 ball")
    expect reroute(sam, pipe, 0, 1_000, 1_000).status() == 201
    expect recorded(sam, pipe) == "[]"
  })
}

test "a valve stays when two reroutes meet at it, until it's erased" {
  with_server(() => {
    sam = set_up_network(log_in("ada"))
    pipe = add_pipe(sam, "High Street", 1_000)
    _ = record(sam, pipe, "valve 500 gate")
    expect reroute(sam, pipe, 400, 500, 100).status() == 201
    expect reroute(sam, pipe, 500, 600, 100, revision: 1).status() == 201
    expect recorded(sam, pipe) == records_json("valve 500 gate")
    expect erase(sam, pipe, "valve 500", revision: 2).status() == 200
    expect recorded(sam, pipe) == "[]"
  })
}

test "a reroute has to fit the pipe" {
  with_server(() => {
    sam = set_up_network(log_in("ada"))
    pipe = add_pipe(sam, "High Street", 1_000)
    expect reroute(sam, pipe, 5, 5, 1).text_at("error") == "bad_place"
    expect reroute(sam, pipe, 5, 1_001, 1).text_at("error") == "bad_place"
    expect reroute(sam, pipe, 5, 6, 0).status() == 400
    expect reroute(sam, pipe, 5, 6, 1_000_000_000).text_at("error") == "too_long"
    expect sam.get("{pipe}/log").int_at("log.size") == 0
  })
}

test "distances that were measured before a reroute aren't applied after it" {
  with_server(() => {
    sam = set_up_network(log_in("ada"))
    pipe = add_pipe(sam, "High Street", 1_000)
    statuses = simulate(only: [], () => tasks.map_index(3, i => {
      if i == 0 { return record(sam, pipe, "material 0-1000 iron").status() }
      reroute(sam, pipe, 0, 100, 300).status()
    }))

    expect statuses[1..].sorted() == [201, 409] and statuses[0] is 200 | 409
    expect recorded(sam, pipe)
      == records_json(if statuses[0] == 200 { "material 300-1200 iron" } else { "" })
    expect erase(sam, pipe, "material 0-1000").text_at("error") == "stale_revision"
    expect record(sam, pipe, "material 0-300 plastic", revision: 1).status() == 200
  })
}

test "a cut in the middle leaves two pipes, which share out the records" {
  with_server(() => {
    sam = set_up_network(log_in("ada"))
    pipe = add_pipe(sam, "High Street", 1_000)
    _ = record(sam, pipe, "material 0-600 iron, valve 400 gate, valve 401 ball, valve 1000 gate")
    new_id = cut(sam, pipe, 400, 400, "East").text_at("new_pipe.id")
    east = "/pipes/{new_id}"
    expect recorded(sam, pipe) == records_json("material 0-400 iron, valve 400 gate")
    expect recorded(sam, east) == records_json("material 0-200 iron, valve 1 ball, valve 600 gate")

    expect sam.get("{pipe}/log").text_at("log.0.work.new_pipe") == new_id
    expect "/pipes/{sam.get("{east}/log").text_at("log.0.work.pipe")}" == pipe
    expect record(sam, pipe, "material 0-10 steel").text_at("error") == "stale_revision"
  })
}

test "a cut at an end shortens the pipe" {
  with_server(() => {
    sam = set_up_network(log_in("ada"))
    pipe = add_pipe(sam, "High Street", 1_000)
    _ = record(sam, pipe, "material 0-600 iron, valve 0 gate, valve 100 ball, valve 1000 gate")
    expect cut(sam, pipe, 0, 100).int_at("pipe.length_cm") == 900
    expect cut(sam, pipe, 800, 900, revision: 1).int_at("pipe.length_cm") == 800
    expect recorded(sam, pipe) == records_json("material 0-500 iron, valve 0 ball")
  })
}

test "a cut that's refused changes nothing" {
  with_server(() => {
    sam = set_up_network(log_in("ada"))
    pipe = add_pipe(sam, "High Street", 1_000)
    for (from, to) in [(0, 0), (1_000, 1_000), (0, 1_000), (6, 5), (5, 1_001)] {
      expect cut(sam, pipe, from, to).text_at("error") == "bad_place"
    }

    expect cut(sam, pipe, 5, 6).text_at("error") == "bad_pieces"
    expect cut(sam, pipe, 0, 6, "East").text_at("error") == "bad_pieces"
    expect cut(sam, pipe, 5, 6, "High Street").text_at("error") == "taken"
    expect cut(sam, pipe, 5, 6, "East", revision: 1).text_at("error") == "stale_revision"
    pipes = sam.get("/pipes")
    expect pipes.int_at("pipes.size") == 1 and pipes.int_at("pipes.0.length_cm") == 1_000
  })
}

test "a pipe is incomplete wherever a property that must cover it is unknown" {
  with_server(() => {
    sam = set_up_network(log_in("ada"))
    (high, mill) = (add_pipe(sam, "High Street", 1_000), add_pipe(sam, "Mill Lane", 50))
    _ = record(sam, high, "material 0-1000 iron")
    expect sam.get("{high}/gaps").json_at("complete") == "true"
    expect sam.get("{mill}/gaps").json_at("complete") == "false"

    first = sam.get("/gaps?limit=1")
    second = sam.get("/gaps?limit=1&from={first.text_at("next")}")
    expect first.json_at("pipes") == "[]" and second.json_at("next") == "null"
    expect second.text_at("pipes.0.pipe.name") == "Mill Lane"

    _ = reroute(sam, high, 200, 300, 150)
    expect sam.get("/gaps").json_at("pipes.0.gaps")
      == `[{"property":"material","stretches":[{"from_cm":200,"to_cm":350,"length_cm":150}]}]`
  })
}

test "a view finds old iron under pavement near a valve, as the network is now" {
  with_server(() => {
    ada = log_in("ada")
    (sam, pat) = (set_up_network(ada), hire(ada, "pat", "planner"))
    saved = add_view(pat, old_iron_under_pavement_near_a_valve)
    (high, mill) = (add_pipe(sam, "High Street", 5_000), add_pipe(sam, "Mill Lane", 100))
    _ = add_pipe(sam, "Unsurveyed", 100)
    _ = record(sam, high, "material 0-5000 iron, laid 0-2200 1931, laid 2200-5000 1960")
    _ = record(sam, high, "surface 0-5000 pavement, surface 1700-1800 grass, valve 2000 gate")
    _ = record(
      sam,
      mill,
      "material 0-99 iron, laid 0-100 1900, surface 0-100 pavement, valve 0 ball",
    )

    found = pat.get("{saved}/matches")
    expect found.json_at("pipes.0.stretches")
      == `[{"from_cm":1500,"to_cm":1700,"length_cm":200},{"from_cm":1800,"to_cm":2200,"length_cm":400}]`
    expect found.int_at("pipes.size") == 2 and found.int_at("pipes.0.length_cm") == 600
    expect found.int_at("page_length_cm") == 699 and found.json_at("next") == "null"

    // The valve goes with the section that it was on.
    _ = reroute(sam, high, 1_990, 2_010, 20)
    expect pat.get("{saved}/matches").int_at("page_length_cm") == 99
  })
}

const iron = `{"has":{"property":"material","one_of":["iron"]}}`

// Adds pipes A and B, each with 1,000 cm of iron. Returns their paths, and that of a view of iron.
fn set_up_iron(ada: TestClient) -> (Text, Text, Text) {
  laid = `{"name":"laid","shape":"stretch","values":{"type":"number"}}`
  define(ada, [material.replace(`,"plastic"`, ""), laid, valve_with_text])
  (a, b) = (add_pipe(ada, "A", 1_000), add_pipe(ada, "B", 1_000))
  for pipe in [a, b] {
    expect record(ada, pipe, "material 0-1000 iron").status() == 200
  }

  (a, b, add_view(ada, iron))
}

fn first_page(reader: TestClient, saved: Str) -> Reply { reader.get("{saved}/matches?limit=1") }

fn page_after(reader: TestClient, saved: Str, page: Reply) -> Reply {
  reader.get("{saved}/matches?limit=1&from={page.text_at("next")}")
}

fn is_stale(page: Reply) -> Bool { page.status() != 200 and refusal(page) == "409 stale_page" }

// Gives a page's one pipe and its length, as in "A 400".
fn found_on(page: Reply) -> Text {
  "{page.text_at("pipes.0.pipe.name")} {page.int_at("page_length_cm")}"
}

fn new_reading(reader: TestClient, saved: Str) -> Text {
  pages(reader, "{saved}/matches", 1).map(found_on).join(", ")
}

test "a reading of a view is refused once a pipe or that view has changed, and only then" {
  with_server(() => {
    ada = log_in("ada")
    (a, b, saved) = set_up_iron(ada)

    var page = first_page(ada, saved)
    expect found_on(page) == "A 1000"
    c = "/pipes/{cut(ada, a, 400, 400, "C").text_at("new_pipe.id")}"
    refused = page_after(ada, saved, page)
    expect is_stale(refused)
    expect refused.text_at("message").contains("start again from the first page")
    expect new_reading(ada, saved) == "A 400, B 1000, C 600"

    page = page_after(ada, saved, first_page(ada, saved))
    expect record(ada, b, "material 0-300 steel").status() == 200
    expect is_stale(page_after(ada, saved, page))
    expect new_reading(ada, saved) == "A 400, B 700, C 600"

    page = first_page(ada, saved)
    for choice in ["steel", "iron"] {
      expect ada.put(saved, view_json(iron.replace("iron", choice))).status() == 200
      expect is_stale(page_after(ada, saved, page))
    }

    expect new_reading(ada, saved) == "A 400, B 700, C 600"

    page = first_page(ada, saved)
    expect record(ada, b, "material 0-300 iron", revision: 7).text_at("error") == "stale_revision"
    _ = add_view(ada, `{"unknown":"laid"}`)
    expect ada.patch("/properties/material", `{"add_choices":["plastic"]}`).status() == 200
    _ = add_person(ada, "pat", "planner")
    kill()
    start([])
    second = page_after(ada, saved, page)
    expect found_on(second) == "B 700" and page_after(ada, saved, page).body == second.body
    third = page_after(ada, saved, second)
    expect found_on(third) == "C 600" and third.json_at("next") == "null"

    page = first_page(ada, saved)
    expect ada.delete(c).status() == 204
    expect is_stale(page_after(ada, saved, page))
    expect new_reading(ada, saved) == "A 400, B 700"

    expect ada.delete(saved).status() == 204
    expect page_after(ada, saved, page).status() == 404
  })
}

test "planners who read while a surveyor cuts get the whole length, or are told to start again" {
  with_server(() => {
    ada = log_in("ada")
    (a, _, saved) = set_up_iron(ada)
    _ = simulate(only: [], () => tasks.map_index(3, i => {
      if i == 0 {
        expect cut(ada, a, 400, 400, "C").status() == 201
        return
      }

      var page = first_page(ada, saved), total = page.int_at("page_length_cm")
      while page.json_at("next") != "null" {
        page = page_after(ada, saved, page)
        if is_stale(page) { return }
        total += page.int_at("page_length_cm")
      }

      expect total == 2_000
    }))
  })
}

test "the list of gaps goes on while a surveyor fills them in" {
  with_server(() => {
    ada = log_in("ada")
    (a, b, _) = set_up_iron(ada)
    for pipe in [a, b] { expect erase(ada, pipe, "material 0-100").status() == 200 }
    first = ada.get("/gaps?limit=1")
    expect first.text_at("pipes.0.pipe.name") == "A"

    expect record(ada, a, "material 0-100 iron").status() == 200
    second = ada.get("/gaps?limit=1&from={first.text_at("next")}")
    expect second.status() == 200 and second.text_at("pipes.0.pipe.name") == "B"
    expect second.json_at("pipes.0.gaps.0.stretches")
      == `[{"from_cm":0,"to_cm":100,"length_cm":100}]`
  })
}

test "a cursor that was never given out doesn't make the network look free of gaps and matches" {
  with_server(() => {
    ada = log_in("ada")
    _ = add_pipe(set_up_network(ada), "High Street", 100)
    for path in ["/gaps", "{add_view(ada, `{"unknown":"material"}`)}/matches"] {
      expect ada.get("{path}?from=").int_at("pipes.size") == 1
      refused = ada.get("{path}?from=null")
      expect refused.status() == 400 and refused.text_at("field") == "from"
    }
  })
}

test "no list skips anything for a cursor that it didn't give" (made_up: Text, kept: u8) {
  with_server(() => {
    ada = log_in("ada")
    sam = set_up_network(ada)
    (pipe, _) = (add_pipe(sam, "High Street", 100), add_pipe(sam, "Mill Lane", 100))
    for revision in 0..2 { _ = reroute(sam, pipe, 0, 1, 1, revision) }
    (saved, other) = (add_view(ada, `{"unknown":"material"}`), add_view(ada, `{"unknown":"laid"}`))
    (lists, searches) =
      (["/pipes", "/properties", "/views", "{pipe}/log", "/changes"], ["/gaps", "{saved}/matches"])
    ids = [pipe.trim_prefix("/pipes/"), saved.trim_prefix("/views/")]
    junk: List<Text> = ["{made_up}x".percent_encode(), ids[0], ids[1]]

    // These start again.
    next_of_search = ada.get("/gaps?limit=1").text_at("next")
    for path in lists {
      for cursor in junk + [next_of_search] {
        expect ada.get("{path}?from={cursor}").body == ada.get(path).body
      }
    }

    // These refuse, since starting again would count some pipes twice in a total.
    nexts = (searches[..] + ["{other}/matches", "/pipes"]).map(
      path => ada.get("{path}?limit=1").text_at("next")
    )
    for i, path in searches {
      own = nexts[i]
      cut_short: Text = own.first_bytes(1 + kept % (own.size - 1))
      for cursor in junk + [cut_short] + nexts.filter(next => next != own) {
        expect ada.get("{path}?from={cursor}").status() == 400
      }
    }

    of_no_pipe = nexts[1].replace(ids[0], "f".repeat(32))
    expect ada.get("{saved}/matches?from={of_no_pipe}").text_at("field") == "from"
  })
}

test "a view is changed or deleted only by its planner or an administrator" {
  with_server(() => {
    ada = log_in("ada")
    (sam, pat, pia) =
      (set_up_network(ada), hire(ada, "pat", "planner"), hire(ada, "pia", "planner"))
    saved = add_view(pat, `{"unknown":"material"}`)
    draft = view_json(`{"unknown":"laid"}`)
    expect sam.post("/views", draft).status() == 403
    expect pia.put(saved, draft).status() == 403 and pia.delete(saved).status() == 403
    expect ada.put(saved, draft).status() == 200
    expect sam.get("/views").json_at("views.0.condition") == `{"unknown":"laid"}`
    expect pat.delete(saved).status() == 204 and pat.get(saved).status() == 404
  })
}

test "a condition that could only be a mistake is refused" {
  with_server(() => {
    ada = log_in("ada")
    _ = set_up_network(ada)
    for mistake in [
      `{"unknown":"color"}`,
      `{"unknown":"valve"}`,
      `{"not":{"has":{"property":"valve"}}}`,
      `{"has":{"property":"material","one_of":["Iron"]}}`,
      `{"has":{"property":"material","one_of":[]}}`,
      `{"has":{"property":"material","max":5}}`,
      `{"has":{"property":"laid","min":1950,"max":1940}}`,
      `{"any":[]}`,
    ] {
      expect ada.post("/views", view_json(mistake)).text_at("error") == "bad_condition"
    }
  })
}

test "a view is refused if its limits leave no value that the property allows" {
  with_server(() => {
    ada = log_in("ada")
    _ = set_up_network(ada)
    saved = add_view(ada, `{"has":{"property":"laid","min":0,"max":1800}}`)
    for mistake in [
      `{"has":{"property":"laid","max":59}}`,
      `{"not":{"near":{"within_cm":1,"of":{"property":"laid","min":0,"max":1799}}}}`,
      `{"has":{"property":"laid","one_of":[1931],"min":1950}}`,
    ] {
      for refused in [ada.post("/views", view_json(mistake)), ada.put(saved, view_json(mistake))] {
        expect refusal(refused) == "400 bad_condition"
      }
    }
  })
}

test "a null in a view's test is refused, though the field may be left out" {
  with_server(() => {
    ada = log_in("ada")
    (a, b, saved) = set_up_iron(ada)
    _ = cut(ada, a, 400, 1_000)
    _ = record(ada, b, "material 0-300 steel")
    for (mistake, field) in [
      (`{"has":{"property":"material","one_of":null}}`, "one_of"),
      (`{"has":{"property":"laid","min":null,"max":1959}}`, "min"),
      (`{"has":{"property":"laid","max":null}}`, "max"),
      (`{"not":{"near":{"within_cm":500,"of":{"property":"valve","one_of":null}}}}`, "one_of"),
    ] {
      for refused in [ada.post("/views", view_json(mistake)), ada.put(saved, view_json(mistake))] {
        expect refused.status() == 400 and refused.text_at("message").contains(field)
      }
    }

    expect ada.get("/views").int_at("views.size") == 1
    expect new_reading(ada, saved) == "A 400, B 700"
    expect new_reading(ada, add_view(ada, `{"has":{"property":"material"}}`)) == "A 400, B 1000"
  })
}

// How a planner's client writes one filter of a test.
type Filter = left_out | given | null | misspelled | repeated

fn Filter.json(self, name: Str, value: Str) -> Text {
  match self {
    :left_out => ""
    :given => ",\"{name}\":{value}"
    :null => ",\"{name}\":null"
    :misspelled => ",\"{name}_\":{value}"
    :repeated => Filter.given.json(name, value).repeat(2)
  }
}

type Wrapper = negated | within_all | within_any
type Wrappers = List<Wrapper> where it.size < 20

fn Wrapper.around(self, inner: Str) -> Text {
  match self {
    :negated => "\{\"not\":{inner}}"
    :within_all => "\{\"all\":[{inner}]}"
    :within_any => "\{\"any\":[\{\"unknown\":\"laid\"},{inner}]}"
  }
}

test "a view is saved with every filter that was sent, or is refused for the one that's wrong" (
  filters: [Filter; 3],
  is_near: Bool,
  wrappers: Wrappers,
) {
  with_server(() => {
    ada = log_in("ada")
    (_, _, saved) = set_up_iron(ada)
    (names, values) = (["one_of", "min", "max"], ["[1931]", "1900", "1959"])
    fields = List.filled_by(3, i => filters[i].json(names[i], values[i])).join("")
    tested = "\{\"property\":\"laid\"{fields}}"
    var sent = if is_near {
      "\{\"near\":\{\"within_cm\":5,\"of\":{tested}}}"
    } else {
      "\{\"has\":{tested}}"
    }

    for wrapper in wrappers { sent = wrapper.around(sent) }

    replies = [ada.post("/views", view_json(sent)), ada.put(saved, view_json(sent))]
    views = ada.get("/views")
    wrong = [0, 1, 2].filter(i => filters[i] is not :left_out | :given).map(i => names[i])
    if wrong.is_empty() {
      for i in 0..2 { expect views.json_at("views.{i}.condition") == sent }
    } else {
      for reply in replies {
        expect reply.status() == 400
        if reply.text_at("error") == "unknown_name" {
          expect filters.has(:misspelled)  // Its path is cut short if it's long.
        } else {
          expect wrong.any(name => reply.text_at("message").contains(name))
        }
      }

      expect views.int_at("views.size") == 1 and views.json_at("views.0.condition") == iron
    }
  })
}

fn nested(levels: Size, inner: Str) -> Text {
  `{"all":[`.repeat(levels) + inner + "]}".repeat(levels)
}

test "the largest condition can be read after a restart, and a larger one is refused" {
  with_server(() => {
    ada = log_in("ada")
    _ = set_up_network(ada)
    leaf = `{"near":{"within_cm":1,"of":{"property":"valve","one_of":["gate"]}}}`
    for too_large in [
      nested(20, leaf),
      nested(9_000, leaf),
      nested(1, List.filled(100, leaf).join(",")),
    ] {
      expect ada.post("/views", view_json(too_large)).status() == 400
    }

    largest = nested(19, List.filled(81, leaf).join(","))
    _ = add_view(ada, largest)
    kill()
    start([])
    expect ada.get("/views").json_at("views.0.condition") == largest
  })
}

test "a property can gain choices, and begin to cover the whole pipe" {
  with_server(() => {
    ada = log_in("ada")
    sam = set_up_network(ada)
    pipe = add_pipe(sam, "High Street", 100)
    expect ada.patch("/properties/surface", `{"add_choices":["gravel"],"must_cover":true}`).status()
      == 200
    expect record(sam, pipe, "material 0-100 iron, surface 0-99 gravel").status() == 200
    expect sam.get("{pipe}/gaps").text_at("gaps.0.property") == "surface"
    expect sam.get("/properties/surface").json_at("values.choices")
      == `["pavement","grass","gravel"]`
    expect sam.get("/properties").int_at("properties.size") == 5

    expect ada.patch("/properties/surface", `{"add_choices":["grass"]}`).status() == 400
    expect ada.patch("/properties/laid", `{"add_choices":["long ago"]}`).status() == 400
    expect ada.patch("/properties/valve", `{"must_cover":true}`).status() == 400
  })
}

test "a property is deleted only once no pipe or view uses it" {
  with_server(() => {
    ada = log_in("ada")
    sam = set_up_network(ada)
    pipe = add_pipe(sam, "High Street", 100)
    _ = record(sam, pipe, "laid 10-20 1931")
    expect ada.delete("/properties/laid").text_at("error") == "in_use"

    _ = reroute(sam, pipe, 10, 20, 10)
    saved = add_view(ada, `{"not":{"unknown":"laid"}}`)
    expect ada.delete("/properties/laid").text_at("error") == "in_use"

    _ = ada.delete(saved)
    expect ada.delete("/properties/laid").status() == 204
    expect ada.get("/properties/laid").status() == 404
  })
}

// This runs many times, each with a crash, a power loss, a full disk or a failed sync somewhere.
test "whatever fails, a cut is made whole or not at all, and a retry doesn't make it twice" {
  with_server(() => {
    sam = set_up_network(log_in("ada"))
    pipe = add_pipe(sam, "High Street", 1_000)
    _ = record(sam, pipe, "material 0-1000 iron")
    retrying = sam.with_header("idempotency-key", "k")
    reply = simulate(() => cut(retrying, pipe, 400, 400, "Low Street"))

    is_cut = sam.get("/pipes").int_at("pipes.size") == 2
    if reply.end is :status(201) { expect is_cut }
    expect recorded(sam, pipe) == records_json("material 0-{if is_cut { 400 } else { 1_000 }} iron")
    expect sam.get("{pipe}/log").int_at("log.size") == if is_cut { 1 } else { 0 }

    new_id = cut(retrying, pipe, 400, 400, "Low Street").text_at("new_pipe.id")
    expect sam.get("/pipes").int_at("pipes.size") == 2
    expect recorded(sam, "/pipes/{new_id}") == records_json("material 0-600 iron")
  })
}

fn with_network(scenario: fn()) {
  with_server(() => {
    _ = set_up_network(log_in("ada"))
    scenario()
  })
}

// Both of the test's customers work on the one network. This sends each write once, so that the
// next two tests have a working request to start from.
fn set_up_staff(name: Str) -> Customer {
  ada = log_in("ada")
  _ = ada.post("/properties", material.replace("material", "{name}_lining"))
  _ = ada.patch("/properties/{name}_lining", `{"add_choices":["resin"]}`)
  _ = ada.patch("/properties/{name}_lining", `{"must_cover":false}`)
  _ = ada.post("/properties", valve_with_text.replace("valve", "{name}_tap"))
  surveyor = hire(ada, "{name}_surveyor", "surveyor")
  planner = hire(ada, "{name}_planner", "planner")
  pipe = add_pipe(surveyor, "{name} Street", 10)
  _ = record(surveyor, pipe, "material 0-8 iron, laid 0-9 1931, surface 0-9 pavement, valve 2 gate")
  _ = erase(surveyor, pipe, "laid 8-9")
  _ = reroute(surveyor, pipe, 3, 4, 2)
  _ = carried(surveyor, pipe, "surface 0-9 pavement, valve 2 gate", 0)
  _ = cut(surveyor, pipe, 6, 7, "{name} Lane", revision: 1)
  _ = surveyor.patch(pipe, "\{\"name\":\"{name} Road\"}")
  _ = surveyor.post("/changes/{last_change(surveyor)}/undo", `{"note":"Typo"}`)
  _ = planner.put(
    add_view(planner, `{"unknown":"laid"}`),
    view_json(old_iron_under_pavement_near_a_valve),
  )
  _ = add_view(planner, old_iron_under_pavement_near_a_valve)
  Customer {
    people: [ada, surveyor, planner],
    refused: [
      (surveyor, "POST PUT PATCH DELETE /* except /pipes/* /changes/* /login /logout /me/*"),
      (surveyor, "DELETE /pipes/:id"),
      (planner, "POST PUT PATCH DELETE /* except /views/* /login /logout /me/*"),
    ],
  }
}

test "each route refuses strangers, and the roles that it isn't for" {
  set_time_limit(5m)
  access_test.run(with_network, set_up_staff, [:shared("/*")])
}

// This sends thousands of generated requests, and fails if one breaks a rule in state.stet, causes
// a panic or gets a 500.
test "no sequence of requests breaks a rule" (seed: request_search.Seed) {
  set_time_limit(5m)
  request_search.run(with_network, seed, set_up_staff)
}

test "records, lengths, gaps and views agree with a plain model" (turns: [model.Turn; 40]) {
  with_server(() => {
    ada = log_in("ada")
    model.follow_and_compare(turns, set_up_network(ada), ada)
  })
}

test "whatever happens between pages, each is of the first one's moment or is refused" (
  events: [model.Event; 24],
) {
  with_server(() => {
    ada = log_in("ada")
    model.interrupt_readings(events, set_up_network(ada), ada)
  })
}
