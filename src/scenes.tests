// Helpers for the tests that run the real server on a simulated network, disk and clock.
import json
import server/scenarios { TestClient, anonymous, as_user }

pub const first_administrator: List<Text> = ["ADMIN_NAME=ada", "ADMIN_PASSWORD=ada password"]

pub fn log_in(name: Str) -> TestClient {
  as_user(name)
    .with_login(anonymous().post("/login", "name={name}&password={name}+password", :form))
}

// Has an administrator add someone, and returns their id.
pub fn add_person(administrator: TestClient, name: Str, role: Str) -> Text {
  person = json.object().put("name", name).put("password", "{name} password").put("role", role)
  administrator.post("/people", person.finish()).text_at("id")
}

pub fn hire(administrator: TestClient, name: Str, role: Str) -> TestClient {
  _ = add_person(administrator, name, role)
  log_in(name)
}

pub const material = `
  {"name":"material","shape":"stretch","must_cover":true,
    "values":{"type":"choice","choices":["iron","steel","plastic"]}}
  `

// Returns the new pipe's path.
pub fn add_pipe(surveyor: TestClient, name: Str, length: Int) -> Text {
  added = surveyor.post("/pipes", json.object().put("name", name).put("length_cm", length).finish())
  "/pipes/{added.text_at("id")}"
}
