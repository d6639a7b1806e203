// These tests run the real server on a simulated network, disk and clock.
import server/scenarios { anonymous, kill, start }
import ./scenes { first_administrator, log_in, material }

with scenarios

fn with_server(scenario: fn()) { scenarios.run(main, settings: first_administrator, scenario) }

test "a property is defined once, and survives a crash" {
  with_server(() => {
    ada = log_in("ada")
    expect anonymous().post("/properties", material).status() == 401
    expect ada.post("/properties", material).status() == 201

    kill()
    start([])
    expect ada.post("/properties", material).text_at("error") == "taken"
  })
}

test "a definition that makes no sense is refused" {
  with_server(() => {
    ada = log_in("ada")
    for definition in [
      `{"name":"a","shape":"point","must_cover":true,"values":{"type":"text"}}`,
      `{"name":"a","shape":"stretch","values":{"type":"number","min":2,"max":1}}`,
      `{"name":"a","shape":"stretch","values":{"type":"choice","choices":["x","x"]}}`,
      `{"name":"a","shape":"stretch","values":{"type":"choice","choices":[]}}`,
      `{"name":"A/b","shape":"stretch","values":{"type":"text"}}`,
    ] {
      expect ada.post("/properties", definition).status() == 400
    }
  })
}
