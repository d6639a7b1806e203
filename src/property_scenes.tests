// These tests of properties run the real server on a simulated network, disk and clock.
import server/scenarios { anonymous, kill, start }
import ./scenes {
  add_pipe, add_view, log_in, material, record, reroute, set_up_network, with_server,
}

with scenarios

test "a property is defined once, and survives a crash" {
  with_server(() => {
    ada = log_in("ada")
    expect anonymous().post("/properties", material).status() == 401
    expect ada.post("/properties", material).status() == 201

    kill()
    start([])
    expect ada.post("/properties", material).text_at("error") == "taken"
  })
}

test "a definition that makes no sense is refused" {
  with_server(() => {
    ada = log_in("ada")
    for definition in [
      `{"name":"a","shape":"point","must_cover":true,"values":{"type":"text"}}`,
      `{"name":"a","shape":"stretch","values":{"type":"number","min":2,"max":1}}`,
      `{"name":"a","shape":"stretch","values":{"type":"choice","choices":["x","x"]}}`,
      `{"name":"a","shape":"stretch","values":{"type":"choice","choices":[]}}`,
      `{"name":"A/b","shape":"stretch","values":{"type":"text"}}`,
    ] {
      expect ada.post("/properties", definition).status() == 400
    }
  })
}

test "a property can gain choices, and begin to cover the whole pipe" {
  with_server(() => {
    ada = log_in("ada")
    sam = set_up_network(ada)
    pipe = add_pipe(sam, "High Street", 100)
    expect ada.patch("/properties/surface", `{"add_choices":["gravel"],"must_cover":true}`).status()
      == 200
    expect record(sam, pipe, "material 0-100 iron, surface 0-99 gravel").status() == 200
    expect sam.get("{pipe}/gaps").text_at("gaps.0.property") == "surface"
    expect sam.get("/properties/surface").json_at("values.choices")
      == `["pavement","grass","gravel"]`
    expect sam.get("/properties").int_at("properties.size") == 5

    expect ada.patch("/properties/surface", `{"add_choices":["grass"]}`).status() == 400
    expect ada.patch("/properties/laid", `{"add_choices":["long ago"]}`).status() == 400
    expect ada.patch("/properties/valve", `{"must_cover":true}`).status() == 400
  })
}

test "a property is deleted only once no pipe or view uses it" {
  with_server(() => {
    ada = log_in("ada")
    sam = set_up_network(ada)
    pipe = add_pipe(sam, "High Street", 100)
    _ = record(sam, pipe, "laid 10-20 1931")
    expect ada.delete("/properties/laid").text_at("error") == "in_use"

    _ = reroute(sam, pipe, 10, 20, 10)
    saved = add_view(ada, `{"not":{"unknown":"laid"}}`)
    expect ada.delete("/properties/laid").text_at("error") == "in_use"

    _ = ada.delete(saved)
    expect ada.delete("/properties/laid").status() == 204
    expect ada.get("/properties/laid").status() == 404
  })
}
