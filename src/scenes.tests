// Helpers for the tests that run the real server on a simulated network, disk and clock.
import json
import server/scenarios { Reply, TestClient, anonymous, as_user }
import ./main

// Starts an empty server, whose administrator is Ada.
pub fn with_server(scenario: fn()) {
  scenarios.run(main.main, settings: ["ADMIN_NAME=ada", "ADMIN_PASSWORD=ada password"], scenario)
}

pub fn log_in(name: Str) -> TestClient {
  as_user(name)
    .with_login(anonymous().post("/login", "name={name}&password={name}+password", :form))
}

// Has an administrator add someone, and returns their id.
pub fn add_person(administrator: TestClient, name: Str, role: Str) -> Text {
  person = json.object().put("name", name).put("password", "{name} password").put("role", role)
  administrator.post("/people", person.finish()).text_at("id")
}

pub fn hire(administrator: TestClient, name: Str, role: Str) -> TestClient {
  _ = add_person(administrator, name, role)
  log_in(name)
}

pub const material = `
  {"name":"material","shape":"stretch","must_cover":true,
    "values":{"type":"choice","choices":["iron","steel","plastic"]}}
  `

pub const valve_with_text = `{"name":"valve","shape":"point","values":{"type":"text"}}`

pub fn define(administrator: TestClient, definitions: [Str]) {
  for definition in definitions {
    expect administrator.post("/properties", definition).status() == 201
  }
}

// Returns the new pipe's path.
pub fn add_pipe(surveyor: TestClient, name: Str, length: Int) -> Text {
  added = surveyor.post("/pipes", json.object().put("name", name).put("length_cm", length).finish())
  "/pipes/{added.text_at("id")}"
}

// Defines the sample properties, and returns a surveyor.
pub fn set_up_network(administrator: TestClient) -> TestClient {
  define(administrator, [
    material,
    `{"name":"surface","shape":"stretch","values":{"type":"choice","choices":["pavement","grass"]}}`,
    `{"name":"laid","shape":"stretch","unit":"year","values":{"type":"number","min":1800}}`,
    `{"name":"defect","shape":"stretch","single_valued":false,"values":{"type":"text"}}`,
    `{"name":"valve","shape":"point","values":{"type":"choice","choices":["gate","ball"]}}`,
  ])

  hire(administrator, "sam", "surveyor")
}

// Turns "material 0-50 iron, valve 20 gate" into records. One may have no value.
pub fn records_json(written: Str) -> Text {
  records = written.split(',').filter_map(each => {
    words = each.words().list()
    (first, second) = (try words.get(1)).cut('-')
    place = if second is some(to) {
      "\"from_cm\":{first},\"to_cm\":{to}"
    } else {
      "\"at_cm\":{first}"
    }

    value = match words.get(2) {
      some(word) => ",\"value\":{if word.to_int() is none { json.quote(word) } else { word }}"
      none => ""
    }

    "\{\"property\":\"{words[0]}\",{place}{value}}"
  })

  "[{records.join(",")}]"
}

fn findings(written: Str, revision: Int) -> Text {
  "\{\"revision\":{revision},\"records\":{records_json(written)}}"
}

pub fn late_findings(written: Str, revision: Int, carry_forward: Str = "true") -> Text {
  "\{\"revision\":{revision},\"carry_forward\":{carry_forward},\"records\":{records_json(written)}}"
}

pub fn record(surveyor: TestClient, pipe: Str, written: Str, revision: Int = 0) -> Reply {
  surveyor.post("{pipe}/records", findings(written, revision))
}

// Sends a batch that was measured on `revision`, and asks for it to be carried forward.
pub fn carried(surveyor: TestClient, pipe: Str, written: Str, revision: Int) -> Reply {
  surveyor.post("{pipe}/records", late_findings(written, revision))
}

pub fn erase(surveyor: TestClient, pipe: Str, written: Str, revision: Int = 0) -> Reply {
  surveyor.post("{pipe}/erasures", findings(written, revision))
}

pub fn reroute(
  surveyor: TestClient,
  pipe: Str,
  from: Int,
  to: Int,
  new_length: Int,
  revision: Int = 0,
) -> Reply {
  place = json.object().put("revision", revision).put("from_cm", from).put("to_cm", to)
  surveyor.post("{pipe}/reroutes", place.put("new_length_cm", new_length).finish())
}

pub fn cut(
  surveyor: TestClient,
  pipe: Str,
  from: Int,
  to: Int,
  new_name: Text? = none,
  revision: Int = 0,
) -> Reply {
  place = json.object().put("revision", revision).put("from_cm", from).put("to_cm", to)
  surveyor.post("{pipe}/cuts", place.put("new_pipe_name", new_name).finish())
}

pub fn undo(surveyor: TestClient, number: Int) -> Reply {
  surveyor.post("/changes/{number}/undo", "")
}

pub fn recorded(reader: TestClient, pipe: Str) -> Text {
  reader.get("{pipe}/records").json_at("records")
}

pub fn last_change(reader: TestClient) -> Int {
  reader.get("/changes?limit=1").int_at("changes.0.number")
}

pub fn lost(reader: TestClient, number: Int) -> Text {
  reader.get("/changes/{number}").json_at("lost")
}

pub fn refusal(reply: Reply) -> Text { "{reply.status()} {reply.text_at("error")}" }

// The batch was refused with 409 and this code, for the record at this position.
pub fn expect_conflict(reply: Reply, code: Str, position: Int) {
  expect refusal(reply) == "409 {code}" and reply.text_at("field") == "records[{position}]"
}

// Follows `next` until it's null.
pub fn pages(reader: TestClient, path: Str, size: Int) -> List<Reply> {
  var found: List<Reply> = [reader.get("{path}?limit={size}")]
  while found.last() is some(last) and last.json_at("next") != "null" {
    expect found.size < 100
    found.push(reader.get("{path}?limit={size}&from={last.text_at("next")}"))
  }

  found
}

pub fn view_json(condition: Str) -> Text { "\{\"name\":\"A view\",\"condition\":{condition}}" }

// Returns the new view's path.
pub fn add_view(planner: TestClient, condition: Str) -> Text {
  "/views/{planner.post("/views", view_json(condition)).text_at("id")}"
}

pub const old_iron_under_pavement_near_a_valve = `
  {"all":[
    {"has":{"property":"material","one_of":["iron"]}},
    {"has":{"property":"laid","max":1959}},
    {"has":{"property":"surface","one_of":["pavement"]}},
    {"near":{"within_cm":500,"of":{"property":"valve"}}}]}
  `

pub const has_iron = `{"has":{"property":"material","one_of":["iron"]}}`

// Adds pipes A and B, each with 1,000 cm of iron. Returns their paths, and that of a view of iron.
pub fn set_up_iron(ada: TestClient) -> (Text, Text, Text) {
  laid = `{"name":"laid","shape":"stretch","values":{"type":"number"}}`
  define(ada, [material.replace(`,"plastic"`, ""), laid, valve_with_text])
  (a, b) = (add_pipe(ada, "A", 1_000), add_pipe(ada, "B", 1_000))
  for pipe in [a, b] {
    expect record(ada, pipe, "material 0-1000 iron").status() == 200
  }

  (a, b, add_view(ada, has_iron))
}

// Gives a page's one pipe and its length, as in "A 400".
pub fn found_on(page: Reply) -> Text {
  "{page.text_at("pipes.0.pipe.name")} {page.int_at("page_length_cm")}"
}

// Reads a view one pipe at a time, and gives what it found, as in "A 400, B 700".
pub fn new_reading(reader: TestClient, saved: Str) -> Text {
  pages(reader, "{saved}/matches", 1).map(found_on).join(", ")
}
