// These tests of the history run the real server on a simulated network, disk and clock.
import tasks
import server/scenarios {
  Reply, TestClient, anonymous, fill_in_path, kill, served_routes, start, wait,
}
import ./scenes {
  add_pipe, add_view, cut, define, erase, hire, log_in, lost, material, pages, record, records_json,
  refusal, reroute, set_up_network, undo, valve_with_text, with_server,
}

with scenarios

fn id_of(pipe: Str) -> Text { pipe.trim_prefix("/pipes/") }

// Gives each change on a page as its number and its type, as in "2 record, 1 add".
fn listed(page: Reply) -> Text {
  List
    .filled_by(page.int_at("changes.size"), i => {
      "{page.int_at("changes.{i}.number")} {page.text_at("changes.{i}.type")}"
    })
    .join(", ")
}

test "each accepted write to a pipe is a change, and a refused or repeated one isn't" {
  with_server(() => {
    ada = log_in("ada")
    sam = set_up_network(ada)
    a = add_pipe(sam, "A", 1_000)
    for _ in 0..2 {
      _ = record(sam.with_header("idempotency-key", "k"), a, "valve 5 gate")
    }

    expect record(sam, a, "valve 5 wood").status() == 400
    _ = erase(sam, a, "material 0-10")
    _ = reroute(sam, a, 10, 20, 30)
    expect cut(sam, a, 100, 200, "A", revision: 1).text_at("error") == "taken"
    b = "/pipes/{cut(sam, a, 100, 200, "B", revision: 1).text_at("new_pipe.id")}"
    _ = sam.patch(a, `{"name":"A"}`)
    expect sam.delete(b).status() == 403 and ada.delete(b).status() == 204

    pat = hire(ada, "pat", "planner")
    expect pages(pat, "/changes", 4).map(listed)
      == ["7 delete, 6 rename, 5 cut, 4 reroute", "3 erase, 2 record, 1 add"]
    expect pat.get("/changes/5").json_at("pipes") == "[\"{id_of(a)}\",\"{id_of(b)}\"]"
    expect anonymous().get("/changes").status() == 401

    of_b = "/changes?pipe={id_of(b)}&limit=1"
    first = pat.get(of_b)
    second = pat.get("{of_b}&from={first.text_at("next")}")
    expect listed(first) == "7 delete" and listed(second) == "5 cut"
    expect second.json_at("next") == "null"
    for other in ["", "nobody"] { expect listed(pat.get("/changes?pipe={other}")) == "" }
    for number in ["0", "8", "-1", "x"] { expect pat.get("/changes/{number}").status() == 404 }
  })
}

test "a change says who made it and when, and has just the fields that were sent" {
  with_server(() => {
    ada = log_in("ada")
    sam = set_up_network(ada)
    a = add_pipe(sam, "A", 1_000)
    wait(1h)
    sent = `{"to_cm":2,"from_cm":1,"revision":0,"new_length_cm":1}`
    _ = sam.post("{a}/reroutes", sent.replace(",", " ,\n "))
    _ = ada.delete(a)

    (shown, logged) = (ada.get("/changes/2"), ada.get("{a}/log"))
    expect shown.json_at("request") == sent and shown.body.contains(sent)
    expect shown.text_at("by") == logged.text_at("log.0.by")
    expect shown.text_at("at") == logged.text_at("log.0.at")
    expect ada.get("/changes/1").json_at("request") == `{"name":"A","length_cm":1000}`
    expect ada.get("/changes/3").json_at("request") == `{}`
    expect ada.get("/changes/3").text_at("by") != shown.text_at("by")
  })
}

test "a batch loses just the parts of the values that it replaces or erases" {
  with_server(() => {
    sam = set_up_network(log_in("ada"))
    a = add_pipe(sam, "A", 100)
    _ = record(sam, a, "material 0-100 iron, defect 0-50 rust, defect 20-30 dent, valve 5 gate")
    _ = record(sam, a, "material 0-30 steel, material 10-40 iron, defect 0-100 pit, valve 5 ball")
    expect refusal(erase(sam, a, "defect 10-60, valve 6")) == "409 nothing_to_erase"
    _ = erase(sam, a, "defect 10-60, laid 0-100")
    expect lost(sam, 1) == "[]" and lost(sam, 2) == "[]"
    expect lost(sam, 3) == records_json("material 0-10 iron, valve 5 gate")
    expect lost(sam, 4) == records_json("defect 10-60 pit, defect 10-50 rust, defect 20-30 dent")
  })
}

test "a work loses what was on its section, and not what moved or stayed at a joint" {
  with_server(() => {
    sam = set_up_network(log_in("ada"))
    surveyed = "material 0-100 iron, valve 0 gate, valve 40 ball, valve 60 gate, valve 100 ball"
    for i, (from, to, gone) in [
      (0, 40, "material 0-40 iron, valve 0 gate"),
      (40, 60, "material 40-60 iron"),
      (39, 61, "material 39-61 iron, valve 40 ball, valve 60 gate"),
      (60, 100, "material 60-100 iron, valve 100 ball"),
      (40, 40, ""),
    ] {
      (a, b) = (add_pipe(sam, "A{i}", 100), add_pipe(sam, "B{i}", 100))
      for pipe in [a, b] { _ = record(sam, pipe, surveyed) }
      name: Text? = if 0 < from and to < 100 { "C{i}" } else { none }
      expect cut(sam, a, from, to, name).status() == 201
      expect lost(sam, i * 6 + 5) == records_json(gone)
      if from == to { continue }
      expect reroute(sam, b, from, to, 7).status() == 201
      expect lost(sam, i * 6 + 6) == records_json(gone)
    }
  })
}

fn as_of(reader: TestClient, pipe: Str, number: Int) -> Reply {
  reader.get("{pipe}/records?as_of={number}")
}

test "a pipe's past outlasts changes to the pieces that were cut from it, and their deletion" {
  with_server(() => {
    ada = log_in("ada")
    sam = set_up_network(ada)
    a = add_pipe(sam, "A", 100)
    _ = record(sam, a, "material 0-100 iron, defect 0-90 rust, valve 40 gate, valve 80 ball")
    whole = sam.get("{a}/records").body
    b = "/pipes/{cut(sam, a, 40, 40, "B").text_at("new_pipe.id")}"
    piece = sam.get("{b}/records").body
    _ = record(sam, b, "material 0-50 steel, defect 5-55 dent, valve 0 ball", revision: 1)
    c = "/pipes/{cut(sam, b, 10, 20, "C", revision: 1).text_at("new_pipe.id")}"
    _ = reroute(sam, c, 15, 25, 1, revision: 1)
    _ = cut(sam, c, 0, 5, revision: 2)
    for pipe in [a, b, c] { expect ada.delete(pipe).status() == 204 }
    expect ada.delete("/properties/valve").status() == 204

    kill()
    start([])
    expect as_of(sam, a, 2).body == whole and as_of(sam, b, 3).body == piece
    expect as_of(sam, a, 1).json_at("records") == "[]" and as_of(sam, a, 7).status() == 200
    for (pipe, number) in [(a, 0), (a, 8), (b, 2), (c, 4), (c, 10)] {
      expect as_of(sam, pipe, number).status() == 404
    }

    for bad in ["-1", "11", "", "x", "1.5", "99999999999999999999"] {
      expect sam.get("{a}/records?as_of={bad}").status() == 400
    }
  })
}

test "only a pipe's records take as_of" {
  with_server(() => {
    ada = log_in("ada")
    (sam, pat) = (set_up_network(ada), hire(ada, "pat", "planner"))
    a = add_pipe(sam, "A", 5_000)
    _ = reroute(sam, a, 1_000, 1_200, 350)
    _ = record(sam, a, "material 0-5150 iron", revision: 1)
    iron = add_view(pat, `{"has":{"property":"material","one_of":["iron"]}}`)
    paths: List<Text> = [
      a,
      "{a}/lengths/material",
      "{a}/gaps",
      "{a}/log",
      "/pipes",
      "/gaps",
      "/properties",
      "/changes",
      "/people",
      "{iron}/matches",
    ]
    for path in paths {
      for number in ["1", ""] {
        refused = pat.get("{path}?as_of={number}")
        expect refused.status() == 400 and refused.text_at("field") == "as_of"
      }
    }

    expect anonymous().get("/pipes?as_of=1").status() == 401
    past = as_of(pat, a, 1)
    expect past.int_at("pipe.length_cm") == 5_000 and past.json_at("records") == "[]"
  })
}

test "any reading with as_of, however that's written, is of that moment or is refused" {
  with_server(() => {
    ada = log_in("ada")
    a = add_pipe(set_up_network(ada), "A", 100)
    saved = add_view(ada, `{"unknown":"material"}`).trim_prefix("/views/")
    params: List<Text> = [id_of(a), saved, "material", "1"]
    paths = served_routes()
      .filter(((method, pattern)) => method == "GET" and pattern != "/healthz")
      .flat_map(((_, pattern)) => fill_in_path(pattern, params))
    then = paths.map(path => ada.get(path))
    _ = reroute(ada, a, 10, 20, 30)

    for (query, is_readable) in [
      ("as_of=1", true),
      ("limit=0&as_of=1", true),
      ("as%5Fof=%31", true),
      ("as_of=", false),
      ("as_of", false),
      ("as_of=then", false),
      ("as_of=1&as_of=2", false),
    ] {
      for i, path in paths {
        reply = ada.get("{path}?{query}")
        if is_readable and path.ends_with("/records") {
          expect reply.body == then[i].body
        } else {
          expect reply.status() == 400 and reply.text_at("field") == "as_of"
        }

        expect ada.call("HEAD", "{path}?{query}", "").status() == reply.status()
        expect anonymous().get("{path}?{query}").status() == 401
      }
    }

    // Nothing else is refused for it.
    for path in ["/healthz?as_of=1", "/pipes?was_of=1&as_off=1&from=as_of"] {
      expect ada.get(path).status() == 200
    }

    expect ada.get("/nowhere?as_of=1").status() == 404
      and ada.get("/logout?as_of=1").status() == 405
    expect ada.patch("{a}?as_of=1", `{"name":"B"}`).status() == 200
  })
}

test "an undo may have a note, which goes in the log if it takes back a work" {
  with_server(() => {
    sam = set_up_network(log_in("ada"))
    a = add_pipe(sam, "A", 100)
    _ = record(sam, a, "material 0-100 iron")
    _ = reroute(sam, a, 10, 90, 5)
    for bad in [`{"notes":"Typo"}`, `{"note":7}`, "Typo", "\{\"note\":\"{"x".repeat(2_001)}\"}"] {
      expect sam.post("/changes/3/undo", bad).status() == 400
    }

    undone = sam.post("/changes/3/undo", `{"note":"Typo"}`)
    expect undone.status() == 201 and undone.body == sam.get("/changes/4").body
    expect undone.json_at("request") == `{"note":"Typo"}` and undone.json_at("lost") == "[]"
    expect sam.get("{a}/records").json_at("records") == records_json("material 0-100 iron")

    log = sam.get("{a}/log")
    expect log.json_at("log.1.work") == `{"type":"undo","undoes":3}`
    expect log.text_at("log.1.note") == "Typo" and log.int_at("log.1.revision") == 2

    expect undo(sam, 2).json_at("request") == `{}`
    expect sam.get("{a}/log").body == log.body and sam.get(a).int_at("revision") == 2
    expect listed(sam.get("/changes")) == "5 undo, 4 undo, 3 reroute, 2 record, 1 add"
    for number in [-1, 0, 6] { expect undo(sam, number).status() == 404 }
  })
}

test "an undo doesn't bring back a value of a deleted property, whatever has its name now" {
  again = each(
    "",
    `{"name":"defect","shape":"stretch","single_valued":false,"values":{"type":"text"}}`,
    `{"name":"defect","shape":"point","values":{"type":"number"}}`,
  )

  with_server(() => {
    ada = log_in("ada")
    sam = set_up_network(ada)
    pipes = ["A", "B", "C", "D"].map(name => add_pipe(sam, name, 100))
    for pipe in pipes {
      _ = record(sam, pipe, "defect 10-20 rust, material 0-100 iron")
    }

    _ = reroute(sam, pipes[0], 5, 25, 1)
    _ = cut(sam, pipes[1], 5, 25, "E")
    _ = ada.delete(pipes[2])
    _ = erase(sam, pipes[3], "defect 0-100")
    _ = erase(sam, pipes[3], "defect 0-100, material 0-50")
    expect ada.delete("/properties/defect").status() == 204
    if not again.is_empty() { expect ada.post("/properties", again).status() == 201 }

    // A change to a definition doesn't make it another property.
    expect ada.patch("/properties/material", `{"add_choices":["lead"]}`).status() == 200
    expect undo(sam, 13).status() == 201

    network = ada.get("/pipes").body
    for number in 9..=12 { expect undo(ada, number).text_at("error") == "property_gone" }
    expect ada.get("/pipes").body == network and listed(ada.get("/changes?limit=1")) == "14 undo"
    expect as_of(sam, pipes[2], 10).json_at("records")
      == records_json("defect 10-20 rust, material 0-100 iron")
  })
}

// Gives a listing of a pipe's records as its name, length and revision, and then the records.
fn described(listing: Reply) -> (Text, Text) {
  (length, revision) = (listing.int_at("pipe.length_cm"), listing.int_at("pipe.revision"))
  ("{listing.text_at("pipe.name")} {length} r{revision}", listing.json_at("records"))
}

fn today(reader: TestClient, pipe: Str) -> (Text, Text) { described(reader.get("{pipe}/records")) }

fn expect_undo(surveyor: TestClient, number: Int, own_number: Int) {
  reply = undo(surveyor, number)
  expect reply.status() == 201 and reply.text_at("type") == "undo"
  expect reply.int_at("number") == own_number and reply.int_at("undoes") == number
}

fn expect_in_the_way(reply: Reply, number: Int) {
  expect refusal(reply) == "409 not_latest"
  expect reply.text_at("message").contains("change {number} ")
}

const coating = `{"name":"coating","shape":"stretch","values":{"type":"text"}}`

test "mistakes are found and undone one after another, and the past stays as it was" {
  with_server(() => {
    ada = log_in("ada")
    define(ada, [material, valve_with_text, coating])
    (sam, sue) = (hire(ada, "sam", "surveyor"), hire(ada, "sue", "surveyor"))
    pat = hire(ada, "pat", "planner")
    iron = add_view(pat, `{"has":{"property":"material","one_of":["iron"]}}`)

    // Everyone sees who did what, and what it replaced.
    a = add_pipe(sam, "A", 5_000)
    _ = record(sam, a, "material 0-5000 iron, valve 3000 V17")
    _ = record(sue, a, "material 1000-2000 steel")
    (changes, people) = (pat.get("/changes"), pat.get("/people"))
    expect listed(changes) == "3 record, 2 record, 1 add"
    expect [0, 1, 2].map(i => changes.text_at("changes.{i}.by"))
      == [2, 1, 1].map(i => people.text_at("people.{i}.id"))
    expect changes.json_at("changes.0.undone_by") == "null" and not changes.contains("undoes")
    expect lost(pat, 2) == "[]" and lost(pat, 3) == records_json("material 1000-2000 iron")

    // A mistyped reroute.
    expect reroute(sam, a, 1_500, 4_000, 150).int_at("length_cm") == 2_650
    expect lost(pat, 4)
      == records_json("material 1500-2000 steel, material 2000-4000 iron, valve 3000 V17")
    surveyed = records_json(
      "material 0-1000 iron, material 1000-2000 steel, material 2000-5000 iron, valve 3000 V17"
    )
    expect described(as_of(pat, a, 3)) == ("A 5000 r0", surveyed)
    expect as_of(pat, a, 0).status() == 404 and as_of(pat, a, 5).status() == 400

    // Undos step back.
    _ = record(sam, a, "material 1500-1650 plastic", revision: 1)
    with_plastic = today(pat, a)
    expect_in_the_way(undo(sam, 4), 5)
    expect undo(pat, 5).status() == 403
    expect_undo(sue, 5, 6)
    expect lost(pat, 6) == records_json("material 1500-1650 plastic")
    expect pat.get(a).int_at("revision") == 1
    expect_undo(sue, 4, 7)
    expect today(pat, a) == ("A 5000 r2", surveyed)
    log = pat.get("{a}/log")
    expect List.filled_by(log.int_at("log.size"), i => log.text_at("log.{i}.work.type"))
      == ["reroute", "undo"]
    for revision in 0..2 {
      expect refusal(record(sam, a, "valve 1 V1", revision)) == "409 stale_revision"
    }

    for number in [1, 4, 7] { expect refusal(undo(sue, number)) == "409 cannot_undo" }
    expect pat.get("/changes/4").int_at("undone_by") == 7
    expect described(as_of(pat, a, 5)) == with_plastic and with_plastic.1.contains("plastic")

    // A cut is one change to two pipes.
    b = "/pipes/{cut(sam, a, 2_500, 2_600, "B", revision: 2).text_at("new_pipe.id")}"
    expect lost(pat, 8) == records_json("material 2500-2600 iron")
    _ = sam.patch(b, `{"name":"C"}`)
    expect_in_the_way(undo(sam, 8), 9)
    expect_undo(sam, 9, 10)
    next = pat.get("{iron}/matches?limit=1").text_at("next")
    expect_undo(sam, 8, 11)
    expect refusal(pat.get("{iron}/matches?limit=1&from={next}")) == "409 stale_page"
    expect today(pat, a) == ("A 5000 r4", surveyed) and pat.get(b).status() == 404
    expect listed(pat.get("/changes?pipe={id_of(b)}")) == "11 undo, 10 undo, 9 rename, 8 cut"
    renamed: (Text, Text) = ("C 2400 r1", records_json("material 0-2400 iron, valve 400 V17"))
    expect described(as_of(pat, b, 9)) == renamed

    // Only an administrator undoes a deletion, and only while the name is free.
    _ = ada.delete(a)
    expect lost(pat, 12) == surveyed and undo(sam, 12).status() == 403
    d = add_pipe(sam, "A", 100)
    expect refusal(undo(ada, 12)) == "409 taken"
    _ = sam.patch(d, `{"name":"D"}`)
    expect_undo(ada, 12, 15)
    expect today(pat, a) == ("A 5000 r4", surveyed)
    expect pat.get("{iron}/matches").int_at("page_length_cm") == 4_000

    // A deleted property's values stay in the past.
    _ = record(sam, d, "coating 0-100 tar")
    _ = erase(sam, d, "coating 0-100")
    expect ada.delete("/properties/coating").status() == 204
    expect ada.post("/properties", coating).status() == 201
    expect refusal(undo(sam, 17)) == "409 property_gone" and today(pat, d) == ("D 100 r0", "[]")
    tarred: (Text, Text) = ("D 100 r0", records_json("coating 0-100 tar"))
    expect described(as_of(pat, d, 16)) == tarred

    // A repeated undo is made once, and it all survives a crash.
    for _ in 0..2 {
      reply = undo(sue.with_header("idempotency-key", "k"), 3)
      expect reply.status() == 201 and reply.int_at("number") == 18
      expect reply.json_at("lost") == records_json("material 1000-2000 steel")
    }

    expect today(pat, a) == ("A 5000 r4", records_json("material 0-5000 iron, valve 3000 V17"))
    kill()
    start([])
    expect described(as_of(pat, a, 3)) == ("A 5000 r0", surveyed)
    expect described(as_of(pat, a, 5)) == with_plastic
    expect described(as_of(pat, b, 9)) == renamed and described(as_of(pat, d, 16)) == tarred
    expect record(sam, a, "material 0-100 iron", revision: 4).status() == 200
    expect listed(pat.get("/changes?limit=1")) == "19 record"
  })
}

test "of two undos and a record at the same time, none discards another" {
  with_server(() => {
    sam = set_up_network(log_in("ada"))
    a = add_pipe(sam, "A", 100)
    _ = record(sam, a, "material 0-100 iron")
    _ = record(sam, a, "material 0-100 steel")
    statuses = simulate(only: [], () => tasks.map_index(3, i => {
      if i == 0 { record(sam, a, "valve 5 gate").status() } else { undo(sam, 3).status() }
    }))

    is_undone = statuses.has(201)
    expect statuses.sorted() == [200, if is_undone { 201 } else { 409 }, 409]
    expect listed(sam.get("/changes"))
      == "{if is_undone { "5 record, 4 undo" } else { "4 record" }}, 3 record, 2 record, 1 add"
    expect today(sam, a).1
      == records_json("material 0-100 {if is_undone { "iron" } else { "steel" }}, valve 5 gate")
  })
}

test "whatever fails, an undo is made whole or not at all, and a retry doesn't make it twice" {
  with_server(() => {
    sam = set_up_network(log_in("ada"))
    a = add_pipe(sam, "A", 100)
    _ = record(sam, a, "material 0-100 iron")
    whole = sam.get("{a}/records").body
    _ = cut(sam, a, 40, 50, "B")
    retrying = sam.with_header("idempotency-key", "k")
    reply = simulate(() => undo(retrying, 3))

    is_undone = sam.get("/changes/4").status() == 200
    if reply.end is :status(201) { expect is_undone }
    expect sam.get("/pipes").int_at("pipes.size") == if is_undone { 1 } else { 2 }
    expect today(sam, a).0 == if is_undone { "A 100 r2" } else { "A 40 r1" }

    expect_undo(retrying, 3, 4)
    expect today(sam, a) == ("A 100 r2", records_json("material 0-100 iron"))
    expect as_of(sam, a, 2).body == whole
  })
}
