// This follows one server through a day's use, and each part goes on from the one before it.
import server/scenarios { Reply, TestClient, anonymous }
import ./scenes {
  add_person, add_pipe, add_view, carried, cut, define, expect_conflict, last_change, log_in,
  material, record, recorded, records_json, refusal, reroute, undo, valve_with_text, view_json,
  with_server,
}

with scenarios

const leak = `{"name":"leak","shape":"point","single_valued":false,"values":{"type":"number"}}`

const iron_near_a_valve = `
  {"all":[
    {"has":{"property":"material","one_of":["iron"]}},
    {"near":{"within_cm":500,"of":{"property":"valve"}}}]}
  `

// The write was accepted, and made the change with this number.
fn expect_change(ada: TestClient, reply: Reply, status: Int, number: Int) {
  expect reply.status() == status and last_change(ada) == number
}

// The view finds one stretch on A, and nothing else.
fn expect_match_on_a(ada: TestClient, view: Str, from: Int, to: Int) {
  found = ada.get("{view}/matches")
  expect found.int_at("pipes.size") == 1 and found.text_at("pipes.0.pipe.name") == "A"
  expect found.json_at("pipes.0.stretches")
    == "[\{\"from_cm\":{from},\"to_cm\":{to},\"length_cm\":{to - from}}]"
}

fn logged(ada: TestClient, pipe: Str) -> List<Text> {
  log = ada.get("{pipe}/log")
  List.filled_by(log.int_at("log.size"), i => log.text_at("log.{i}.work.type"))
}

fn expect_bad_field(reply: Reply, field: Str) {
  expect reply.status() == 400 and reply.text_at("field") == field
}

test "a cut and its undo, a late batch, the limits, a reused key and a logout, on one server" {
  with_server(() => {
    ada = log_in("ada")
    define(ada, [material, valve_with_text, leak])

    // `near` stops at a cut.
    a = add_pipe(ada, "A", 5_000)
    expect_change(ada, record(ada, a, "material 0-5000 iron, valve 2000 V1"), 200, 2)
    view = add_view(ada, iron_near_a_valve)
    expect_match_on_a(ada, view, 1_500, 2_500)
    halves = cut(ada, a, 2_000, 2_000, "B")
    expect_change(ada, halves, 201, 3)
    b = "/pipes/{halves.text_at("new_pipe.id")}"
    expect_match_on_a(ada, view, 1_500, 2_000)

    // A reading outlasts a write that changes nothing, and its undo, but not a replaced view.
    second_page = "{view}/matches?limit=1&from={ada.get("{view}/matches?limit=1").text_at("next")}"
    expect_change(ada, record(ada, a, "material 0-100 iron", revision: 1), 200, 4)
    expect ada.get(second_page).status() == 200
    expect_change(ada, undo(ada, 4), 201, 5)
    expect ada.get(second_page).status() == 200
    expect ada.put(view, view_json(iron_near_a_valve)).status() == 200
    expect refusal(ada.get(second_page)) == "409 stale_page"

    // Undoing the cut removes B, but not its log.
    expect_change(ada, undo(ada, 3), 201, 6)
    expect ada.get(b).status() == 404 and logged(ada, b) == ["split_off"]
    expect logged(ada, a) == ["cut", "undo"]
    expect_match_on_a(ada, view, 1_500, 2_500)

    // A late batch can't add a second value where a newer one named the property.
    expect_change(ada, reroute(ada, a, 1_000, 1_200, 350, revision: 2), 201, 7)
    expect_change(ada, record(ada, a, "leak 1350 7", revision: 3), 200, 8)
    expect_conflict(carried(ada, a, "leak 1200 9", 2), "newer_work", 0)
    expect_change(ada, carried(ada, a, "leak 1200 7, leak 1000 9, leak 1201 9", 2), 200, 9)
    expect recorded(ada, a) == records_json(
      "leak 1000 9, leak 1350 7, leak 1351 9, material 0-1000 iron, material 1350-5150 iron, valve 2150 V1"
    )

    // A number has 15 digits, a text 200 bytes, and a batch 100 records.
    expect_change(ada, record(ada, a, "leak 0 999999999999999", revision: 3), 200, 10)
    expect_change(ada, record(ada, a, "leak 0 -999999999999999", revision: 3), 200, 11)
    expect_bad_field(record(ada, a, "leak 0 1000000000000000", revision: 3), "records[0].value")
    longest = "valve 0 {"é".repeat(100)}"
    expect_change(ada, record(ada, a, longest, revision: 3), 200, 12)
    expect_bad_field(record(ada, a, "{longest}x", revision: 3), "records[0].value")
    expect_bad_field(record(ada, a, List.filled(101, "leak 0 1").join(","), revision: 3), "records")
    expect last_change(ada) == 12

    // A key is for one request, and is each person's own.
    (steel, plastic) = ("material 0-10 steel", "material 0-10 plastic")
    ada_with_key = ada.with_header("idempotency-key", "k")
    expect_change(ada, record(ada_with_key, a, steel, revision: 3), 200, 13)
    expect refusal(record(ada_with_key, a, plastic, revision: 3)) == "409 key_reused"
    expect last_change(ada) == 13
    _ = add_person(ada, "sam", "surveyor")
    sam = log_in("sam")
    sam_with_key = sam.with_header("idempotency-key", "k")
    expect_change(ada, record(sam_with_key, a, plastic, revision: 3), 200, 14)

    // Logging out ends one token, and a wrong password changes nothing.
    sam_again = log_in("sam")
    expect sam.post("/logout", "").status() == 204
    expect sam.get("/pipes").status() == 401 and sam_again.get("/pipes").status() == 200
    guess = `{"old_password":"not the password","new_password":"another password"}`
    expect refusal(sam_again.put("/me/password", guess)) == "403 bad_password"
    expect anonymous().post("/login", `{"name":"sam","password":"sam password"}`).status() == 200
  })
}
