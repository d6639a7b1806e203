// These tests of repeated writes run the real server on a simulated network, disk and clock.
import server/scenarios { Reply, TestClient, day, kill, power_loss, served_routes, start, wait }
import ./scenes {
  add_pipe, hire, last_change, log_in, material, record, recorded, records_json, refusal,
  set_up_network, with_server,
}

with scenarios

test "a batch that's repeated weeks later gets its first reply, and leaves newer records alone" {
  with_server(() => {
    sam = set_up_network(log_in("ada"))
    b = add_pipe(sam, "B", 5_000)
    retrying = sam.with_header("idempotency-key", "k")
    first = record(retrying, b, "material 0-5000 iron")
    _ = record(sam, b, "material 1000-2000 plastic")
    for (time, restarts) in [(25h, false), (day * 29 - 25h, true)] {
      wait(time)
      if restarts {
        kill()
        start([])
      }

      again = record(retrying, b, "material 0-5000 iron")
      expect again.status() == 200 and again.body == first.body and last_change(sam) == 3
      expect recorded(sam, b)
        == records_json("material 0-1000 iron, material 1000-2000 plastic, material 2000-5000 iron")
    }
  })
}

// A write that was accepted. Its route is also its key.
data Write { route: Text, param: Text, body: Text, reply: Reply }

fn send(client: TestClient, route: Str, param: Str, body: Str) -> Reply {
  [method, pattern] = route.words().list() else panic("a route is a method and a path")
  path = scenarios.fill_in_path(pattern, [param])[0]
  client.with_header("idempotency-key", "{method}{pattern}").call(method, path, body)
}

// Sends one of each write, apart from those that sign in or out.
fn write_everything(ada: TestClient) -> List<Write> {
  var made = List<Write>(), id = ""
  for (route, given, body) in [
    ("POST /people", "", `{"name":"bo","password":"bo password","role":"planner"}`),
    ("PATCH /people/:id", "", `{"role":"surveyor"}`),
    ("POST /properties", "", material),
    ("PATCH /properties/:name", "material", `{"add_choices":["lead"]}`),
    ("POST /views", "", `{"name":"A","condition":{"unknown":"material"}}`),
    ("PUT /views/:id", "", `{"name":"B","condition":{"unknown":"material"}}`),
    ("DELETE /views/:id", "", ""),
    ("POST /pipes", "", `{"name":"A","length_cm":100}`),
    ("PATCH /pipes/:id", "", `{"name":"B"}`),
    ("POST /changes/:number/undo", "2", ""),
    ("POST /pipes/:id/records", "", `{"revision":0,"records":[]}`),
    ("POST /pipes/:id/erasures", "", `{"revision":0,"records":[]}`),
    ("POST /pipes/:id/reroutes", "", `{"revision":0,"from_cm":1,"to_cm":2,"new_length_cm":3}`),
    ("POST /pipes/:id/cuts", "", `{"revision":1,"from_cm":0,"to_cm":2}`),
    ("DELETE /pipes/:id", "", ""),
    ("DELETE /properties/:name", "material", ""),
  ] {
    param: Text = if given.is_empty() { id } else { given }
    reply = send(ada, route, param, body)
    expect reply.status() is 200..=204
    if reply.body.starts_with(`{"id":`) { id = reply.text_at("id") }
    made.push(Write { route, param, body, reply })
  }

  for (method, pattern) in served_routes() {
    expect method == "GET"
      or pattern is "/login" | "/logout" | "/me/password"
      or made.any(it => it.route == "{method} {pattern}")
  }

  made
}

fn whole_network(reader: TestClient) -> List<Text> {
  ["/people", "/properties", "/views", "/pipes", "/changes"].map(path => reader.get(path).body)
}

type Hours = Int where 0 <= it < 240
type Outage = no_outage | crash | power_cut

test "no write is made twice, whenever it's repeated within 30 days" (
  pauses: [(Hours, Outage); 3],
  last: Outage,
) {
  with_server(() => {
    made = write_everything(log_in("ada"))
    before = whole_network(log_in("ada"))
    var waits = pauses.map(((hours, outage)) => (1h * hours, outage))
    waits.push((day * 30 - 1m - 1h * pauses.sum(it => it.0), last))
    for (time, outage) in waits {
      wait(time, jumps: 10)
      match outage {
        :no_outage => {}
        :crash => kill()
        :power_cut => power_loss()
      }

      if outage is not :no_outage { start([]) }
      ada = log_in("ada")
      for Write { route, param, body, reply } in made {
        again = send(ada, route, param, body)
        if body.contains("password") {
          expect refusal(again) == "409 already_done"  // The reply to a password isn't kept.
        } else {
          expect again.status() == reply.status() and again.body == reply.body
        }
      }

      expect whole_network(ada) == before
    }
  })
}

test "a change of password that's repeated weeks later doesn't replace a later one" {
  with_server(() => {
    change = `{"old_password":"ada password","new_password":"another password"}`
    ada = log_in("ada")
    changed = send(ada, "PUT /me/password", "", change)
    back = `{"old_password":"another password","new_password":"ada password"}`
    expect scenarios.as_user("ada").with_login(changed).put("/me/password", back).status() == 200
    wait(each(1m, day * 30 - 1m))
    kill()
    start([])
    expect refusal(send(log_in("ada"), "PUT /me/password", "", change)) == "409 already_done"

    // The key is Ada's own, and hers again after 30 days.
    sam = hire(log_in("ada"), "sam", "surveyor")
    expect send(sam, "PUT /me/password", "", change.replace("ada", "sam")).status() == 200
    wait(day * 30)
    expect send(log_in("ada"), "PUT /me/password", "", change).status() == 200
  })
}
