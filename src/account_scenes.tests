// These tests of accounts run the real server on a simulated network, disk and clock.
import tasks
import server/scenarios { anonymous }
import ./scenes { add_person, hire, log_in, material, with_server }

with scenarios

test "a person can do what their current role allows, until they're disabled" {
  with_server(() => {
    ada = log_in("ada")
    id = add_person(ada, "sam", "surveyor")
    sam = log_in("sam")
    expect sam.get("/people").text_at("people.1.role") == "surveyor"
    expect sam.post("/properties", material).status() == 403
    expect sam.patch("/people/{id}", `{"role":"administrator"}`).status() == 403

    expect ada.patch("/people/{id}", `{"role":"administrator"}`).status() == 200
    expect sam.post("/properties", material).status() == 201
    expect sam.patch("/people/{id}", `{"disabled":true}`).text_at("error") == "own_account"
    expect ada.patch("/people/nobody", `{"disabled":true}`).status() == 404

    expect ada.patch("/people/{id}", `{"disabled":true}`).status() == 200
    expect sam.get("/people").status() == 401
    expect ada.patch("/people/{id}", `{"disabled":false}`).status() == 200
    expect log_in("sam").get("/people").status() == 200
  })
}

test "two administrators can't lock each other out" {
  change = each(`{"disabled":true}`, `{"role":"planner"}`)
  with_server(() => {
    ada = log_in("ada")
    both = [ada, hire(ada, "bo", "administrator")]
    people = ada.get("/people")
    statuses = simulate(only: [], () => tasks.map_index(2, i => {
      both[i].patch("/people/{people.text_at("people.{1 - i}.id")}", change).status()
    }))

    expect statuses.count(status => status == 200) == 1
  })
}

test "a person replaces the password that they were given" {
  with_server(() => {
    sam = hire(log_in("ada"), "sam", "surveyor")
    passwords = `{"old_password":"sam password","new_password":"only Sam knows"}`
    expect sam.put("/me/password", passwords).status() == 200
    expect anonymous().post("/login", `{"name":"sam","password":"sam password"}`).status() == 401
    expect anonymous().post("/login", `{"name":"sam","password":"only Sam knows"}`).status() == 200
  })
}
