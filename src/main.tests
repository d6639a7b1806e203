// These tests send requests to every route of the real server, on a simulated network, disk and
// clock. The tests of each subject are in its own file, such as src/view_scenes.tests.
import server/access_test { Customer }
import server/request_search
import server/scenarios
import ./scenes {
  add_pipe, add_view, carried, cut, erase, hire, last_change, log_in, material,
  old_iron_under_pavement_near_a_valve, record, reroute, set_up_network, valve_with_text, view_json,
  with_server,
}

with scenarios

fn with_network(scenario: fn()) {
  with_server(() => {
    _ = set_up_network(log_in("ada"))
    scenario()
  })
}

// Both of the test's customers work on the one network. This sends each write once, so that the
// next two tests have a working request to start from.
fn set_up_staff(name: Str) -> Customer {
  ada = log_in("ada")
  _ = ada.post("/properties", material.replace("material", "{name}_lining"))
  _ = ada.patch("/properties/{name}_lining", `{"add_choices":["resin"]}`)
  _ = ada.patch("/properties/{name}_lining", `{"must_cover":false}`)
  _ = ada.post("/properties", valve_with_text.replace("valve", "{name}_tap"))
  surveyor = hire(ada, "{name}_surveyor", "surveyor")
  planner = hire(ada, "{name}_planner", "planner")
  pipe = add_pipe(surveyor, "{name} Street", 10)
  _ = record(surveyor, pipe, "material 0-8 iron, laid 0-9 1931, surface 0-9 pavement, valve 2 gate")
  _ = erase(surveyor, pipe, "laid 8-9")
  _ = reroute(surveyor, pipe, 3, 4, 2)
  _ = carried(surveyor, pipe, "surface 0-9 pavement, valve 2 gate", 0)
  _ = cut(surveyor, pipe, 6, 7, "{name} Lane", revision: 1)
  _ = surveyor.patch(pipe, "\{\"name\":\"{name} Road\"}")
  _ = surveyor.post("/changes/{last_change(surveyor)}/undo", `{"note":"Typo"}`)
  _ = planner.put(
    add_view(planner, `{"unknown":"laid"}`),
    view_json(old_iron_under_pavement_near_a_valve),
  )
  _ = add_view(planner, old_iron_under_pavement_near_a_valve)
  Customer {
    people: [ada, surveyor, planner],
    refused: [
      (surveyor, "POST PUT PATCH DELETE /* except /pipes/* /changes/* /login /logout /me/*"),
      (surveyor, "DELETE /pipes/:id"),
      (planner, "POST PUT PATCH DELETE /* except /views/* /login /logout /me/*"),
    ],
  }
}

test "each route refuses strangers, and the roles that it isn't for" {
  set_time_limit(5m)
  access_test.run(with_network, set_up_staff, [:shared("/*")])
}

// This sends thousands of generated requests, and fails if one breaks a rule on the data, causes
// a panic or gets a 500.
test "no sequence of requests breaks a rule" (seed: request_search.Seed) {
  set_time_limit(5m)
  request_search.run(with_network, seed, set_up_staff)
}
