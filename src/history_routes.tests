// These tests of the history run the real server on a simulated network, disk and clock.
import tasks
import server/scenarios { Reply, TestClient, anonymous, kill, start, wait }
import ./main
import ./scenes {
  add_pipe, cut, erase, first_administrator, hire, log_in, pages, record, reroute, set_up_network,
}

with scenarios

fn with_server(scenario: fn()) {
  scenarios.run(main.main, settings: first_administrator, scenario)
}

fn id_of(pipe: Str) -> Text { pipe.trim_prefix("/pipes/") }

// Gives each change on a page as its number and its type, as in "2 record, 1 add".
fn listed(page: Reply) -> Text {
  List
    .filled_by(page.int_at("changes.size"), i => {
      "{page.int_at("changes.{i}.number")} {page.text_at("changes.{i}.type")}"
    })
    .join(", ")
}

test "each accepted write to a pipe is a change, and a refused or repeated one isn't" {
  with_server(() => {
    ada = log_in("ada")
    sam = set_up_network(ada)
    a = add_pipe(sam, "A", 1_000)
    for _ in 0..2 {
      _ = record(sam.with_header("idempotency-key", "k"), a, "valve 5 gate")
    }

    expect record(sam, a, "valve 5 wood").status() == 400
    _ = erase(sam, a, "material 0-10")
    _ = reroute(sam, a, 10, 20, 30)
    expect cut(sam, a, 100, 200, "A", revision: 1).text_at("error") == "taken"
    b = "/pipes/{cut(sam, a, 100, 200, "B", revision: 1).text_at("new_pipe.id")}"
    _ = sam.patch(a, `{"name":"A"}`)
    expect sam.delete(b).status() == 403 and ada.delete(b).status() == 204

    pat = hire(ada, "pat", "planner")
    expect pages(pat, "/changes", 4).map(listed)
      == ["7 delete, 6 rename, 5 cut, 4 reroute", "3 erase, 2 record, 1 add"]
    expect pat.get("/changes/5").json_at("pipes") == "[\"{id_of(a)}\",\"{id_of(b)}\"]"
    expect anonymous().get("/changes").status() == 401

    of_b = "/changes?pipe={id_of(b)}&limit=1"
    first = pat.get(of_b)
    second = pat.get("{of_b}&from={first.text_at("next")}")
    expect listed(first) == "7 delete" and listed(second) == "5 cut"
    expect second.json_at("next") == "null"
    for other in ["", "nobody"] { expect listed(pat.get("/changes?pipe={other}")) == "" }
    for number in ["0", "8", "-1", "x"] { expect pat.get("/changes/{number}").status() == 404 }
  })
}

test "a change says who made it and when, and has just the fields that were sent" {
  with_server(() => {
    ada = log_in("ada")
    sam = set_up_network(ada)
    a = add_pipe(sam, "A", 1_000)
    wait(1h)
    sent = `{"to_cm":2,"from_cm":1,"revision":0,"new_length_cm":1}`
    _ = sam.post("{a}/reroutes", sent.replace(",", " ,\n "))
    _ = ada.delete(a)

    (shown, logged) = (ada.get("/changes/2"), ada.get("{a}/log"))
    expect shown.json_at("request") == sent and shown.body.contains(sent)
    expect shown.text_at("by") == logged.text_at("log.0.by")
    expect shown.text_at("at") == logged.text_at("log.0.at")
    expect ada.get("/changes/1").json_at("request") == `{"name":"A","length_cm":1000}`
    expect ada.get("/changes/3").json_at("request") == `{}`
    expect ada.get("/changes/3").text_at("by") != shown.text_at("by")
  })
}
