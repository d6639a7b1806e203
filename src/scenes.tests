// Helpers for the tests that run the real server on a simulated network, disk and clock.
import server/scenarios { TestClient, anonymous, as_user }

pub const first_administrator: List<Text> = ["ADMIN_NAME=ada", "ADMIN_PASSWORD=ada password"]

pub fn log_in(name: Str) -> TestClient {
  as_user(name)
    .with_login(anonymous().post("/login", "name={name}&password={name}+password", :form))
}

pub const material = `
  {"name":"material","shape":"stretch","must_cover":true,
    "values":{"type":"choice","choices":["iron","steel","plastic"]}}
  `
