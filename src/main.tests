// These tests run the real server on a simulated network, disk and clock.
import tasks
import server/access_test { Customer }
import server/request_search
import server/scenarios { Reply, TestClient, anonymous, kill, start }
import ./model
import ./scenes {
  add_person, add_pipe, add_view, carried, cut, define, erase, expect_conflict, hire, last_change,
  log_in, material, old_iron_under_pavement_near_a_valve, pages, record, recorded, records_json,
  refusal, reroute, set_up_network, valve_with_text, view_json, with_server,
}

with scenarios

test "a view finds old iron under pavement near a valve, as the network is now" {
  with_server(() => {
    ada = log_in("ada")
    (sam, pat) = (set_up_network(ada), hire(ada, "pat", "planner"))
    saved = add_view(pat, old_iron_under_pavement_near_a_valve)
    (high, mill) = (add_pipe(sam, "High Street", 5_000), add_pipe(sam, "Mill Lane", 100))
    _ = add_pipe(sam, "Unsurveyed", 100)
    _ = record(sam, high, "material 0-5000 iron, laid 0-2200 1931, laid 2200-5000 1960")
    _ = record(sam, high, "surface 0-5000 pavement, surface 1700-1800 grass, valve 2000 gate")
    _ = record(
      sam,
      mill,
      "material 0-99 iron, laid 0-100 1900, surface 0-100 pavement, valve 0 ball",
    )

    found = pat.get("{saved}/matches")
    expect found.json_at("pipes.0.stretches")
      == `[{"from_cm":1500,"to_cm":1700,"length_cm":200},{"from_cm":1800,"to_cm":2200,"length_cm":400}]`
    expect found.int_at("pipes.size") == 2 and found.int_at("pipes.0.length_cm") == 600
    expect found.int_at("page_length_cm") == 699 and found.json_at("next") == "null"

    // The valve goes with the section that it was on.
    _ = reroute(sam, high, 1_990, 2_010, 20)
    expect pat.get("{saved}/matches").int_at("page_length_cm") == 99
  })
}

const iron = `{"has":{"property":"material","one_of":["iron"]}}`

// Adds pipes A and B, each with 1,000 cm of iron. Returns their paths, and that of a view of iron.
fn set_up_iron(ada: TestClient) -> (Text, Text, Text) {
  laid = `{"name":"laid","shape":"stretch","values":{"type":"number"}}`
  define(ada, [material.replace(`,"plastic"`, ""), laid, valve_with_text])
  (a, b) = (add_pipe(ada, "A", 1_000), add_pipe(ada, "B", 1_000))
  for pipe in [a, b] {
    expect record(ada, pipe, "material 0-1000 iron").status() == 200
  }

  (a, b, add_view(ada, iron))
}

fn first_page(reader: TestClient, saved: Str) -> Reply { reader.get("{saved}/matches?limit=1") }

fn page_after(reader: TestClient, saved: Str, page: Reply) -> Reply {
  reader.get("{saved}/matches?limit=1&from={page.text_at("next")}")
}

fn is_stale(page: Reply) -> Bool { page.status() != 200 and refusal(page) == "409 stale_page" }

// Gives a page's one pipe and its length, as in "A 400".
fn found_on(page: Reply) -> Text {
  "{page.text_at("pipes.0.pipe.name")} {page.int_at("page_length_cm")}"
}

fn new_reading(reader: TestClient, saved: Str) -> Text {
  pages(reader, "{saved}/matches", 1).map(found_on).join(", ")
}

test "a reading of a view is refused once a pipe or that view has changed, and only then" {
  with_server(() => {
    ada = log_in("ada")
    (a, b, saved) = set_up_iron(ada)

    var page = first_page(ada, saved)
    expect found_on(page) == "A 1000"
    c = "/pipes/{cut(ada, a, 400, 400, "C").text_at("new_pipe.id")}"
    refused = page_after(ada, saved, page)
    expect is_stale(refused)
    expect refused.text_at("message").contains("start again from the first page")
    expect new_reading(ada, saved) == "A 400, B 1000, C 600"

    page = page_after(ada, saved, first_page(ada, saved))
    expect record(ada, b, "material 0-300 steel").status() == 200
    expect is_stale(page_after(ada, saved, page))
    expect new_reading(ada, saved) == "A 400, B 700, C 600"

    page = first_page(ada, saved)
    for choice in ["steel", "iron"] {
      expect ada.put(saved, view_json(iron.replace("iron", choice))).status() == 200
      expect is_stale(page_after(ada, saved, page))
    }

    expect new_reading(ada, saved) == "A 400, B 700, C 600"

    page = first_page(ada, saved)
    expect record(ada, b, "material 0-300 iron", revision: 7).text_at("error") == "stale_revision"
    _ = add_view(ada, `{"unknown":"laid"}`)
    expect ada.patch("/properties/material", `{"add_choices":["plastic"]}`).status() == 200
    _ = add_person(ada, "pat", "planner")
    kill()
    start([])
    second = page_after(ada, saved, page)
    expect found_on(second) == "B 700" and page_after(ada, saved, page).body == second.body
    third = page_after(ada, saved, second)
    expect found_on(third) == "C 600" and third.json_at("next") == "null"

    page = first_page(ada, saved)
    expect ada.delete(c).status() == 204
    expect is_stale(page_after(ada, saved, page))
    expect new_reading(ada, saved) == "A 400, B 700"

    expect ada.delete(saved).status() == 204
    expect page_after(ada, saved, page).status() == 404
  })
}

test "planners who read while a surveyor cuts get the whole length, or are told to start again" {
  with_server(() => {
    ada = log_in("ada")
    (a, _, saved) = set_up_iron(ada)
    _ = simulate(only: [], () => tasks.map_index(3, i => {
      if i == 0 {
        expect cut(ada, a, 400, 400, "C").status() == 201
        return
      }

      var page = first_page(ada, saved), total = page.int_at("page_length_cm")
      while page.json_at("next") != "null" {
        page = page_after(ada, saved, page)
        if is_stale(page) { return }
        total += page.int_at("page_length_cm")
      }

      expect total == 2_000
    }))
  })
}

test "the list of gaps goes on while a surveyor fills them in" {
  with_server(() => {
    ada = log_in("ada")
    (a, b, _) = set_up_iron(ada)
    for pipe in [a, b] { expect erase(ada, pipe, "material 0-100").status() == 200 }
    first = ada.get("/gaps?limit=1")
    expect first.text_at("pipes.0.pipe.name") == "A"

    expect record(ada, a, "material 0-100 iron").status() == 200
    second = ada.get("/gaps?limit=1&from={first.text_at("next")}")
    expect second.status() == 200 and second.text_at("pipes.0.pipe.name") == "B"
    expect second.json_at("pipes.0.gaps.0.stretches")
      == `[{"from_cm":0,"to_cm":100,"length_cm":100}]`
  })
}

test "a cursor that was never given out doesn't make the network look free of gaps and matches" {
  with_server(() => {
    ada = log_in("ada")
    _ = add_pipe(set_up_network(ada), "High Street", 100)
    for path in ["/gaps", "{add_view(ada, `{"unknown":"material"}`)}/matches"] {
      expect ada.get("{path}?from=").int_at("pipes.size") == 1
      refused = ada.get("{path}?from=null")
      expect refused.status() == 400 and refused.text_at("field") == "from"
    }
  })
}

test "no list skips anything for a cursor that it didn't give" (made_up: Text, kept: u8) {
  with_server(() => {
    ada = log_in("ada")
    sam = set_up_network(ada)
    (pipe, _) = (add_pipe(sam, "High Street", 100), add_pipe(sam, "Mill Lane", 100))
    for revision in 0..2 { _ = reroute(sam, pipe, 0, 1, 1, revision) }
    (saved, other) = (add_view(ada, `{"unknown":"material"}`), add_view(ada, `{"unknown":"laid"}`))
    (lists, searches) =
      (["/pipes", "/properties", "/views", "{pipe}/log", "/changes"], ["/gaps", "{saved}/matches"])
    ids = [pipe.trim_prefix("/pipes/"), saved.trim_prefix("/views/")]
    junk: List<Text> = ["{made_up}x".percent_encode(), ids[0], ids[1]]

    // These start again.
    next_of_search = ada.get("/gaps?limit=1").text_at("next")
    for path in lists {
      for cursor in junk + [next_of_search] {
        expect ada.get("{path}?from={cursor}").body == ada.get(path).body
      }
    }

    // These refuse, since starting again would count some pipes twice in a total.
    nexts = (searches[..] + ["{other}/matches", "/pipes"]).map(
      path => ada.get("{path}?limit=1").text_at("next")
    )
    for i, path in searches {
      own = nexts[i]
      cut_short: Text = own.first_bytes(1 + kept % (own.size - 1))
      for cursor in junk + [cut_short] + nexts.filter(next => next != own) {
        expect ada.get("{path}?from={cursor}").status() == 400
      }
    }

    of_no_pipe = nexts[1].replace(ids[0], "f".repeat(32))
    expect ada.get("{saved}/matches?from={of_no_pipe}").text_at("field") == "from"
  })
}

test "a view is changed or deleted only by its planner or an administrator" {
  with_server(() => {
    ada = log_in("ada")
    (sam, pat, pia) =
      (set_up_network(ada), hire(ada, "pat", "planner"), hire(ada, "pia", "planner"))
    saved = add_view(pat, `{"unknown":"material"}`)
    draft = view_json(`{"unknown":"laid"}`)
    expect sam.post("/views", draft).status() == 403
    expect pia.put(saved, draft).status() == 403 and pia.delete(saved).status() == 403
    expect ada.put(saved, draft).status() == 200
    expect sam.get("/views").json_at("views.0.condition") == `{"unknown":"laid"}`
    expect pat.delete(saved).status() == 204 and pat.get(saved).status() == 404
  })
}

test "a condition that could only be a mistake is refused" {
  with_server(() => {
    ada = log_in("ada")
    _ = set_up_network(ada)
    for mistake in [
      `{"unknown":"color"}`,
      `{"unknown":"valve"}`,
      `{"not":{"has":{"property":"valve"}}}`,
      `{"has":{"property":"material","one_of":["Iron"]}}`,
      `{"has":{"property":"material","one_of":[]}}`,
      `{"has":{"property":"material","max":5}}`,
      `{"has":{"property":"laid","min":1950,"max":1940}}`,
      `{"any":[]}`,
    ] {
      expect ada.post("/views", view_json(mistake)).text_at("error") == "bad_condition"
    }
  })
}

test "a view is refused if its limits leave no value that the property allows" {
  with_server(() => {
    ada = log_in("ada")
    _ = set_up_network(ada)
    saved = add_view(ada, `{"has":{"property":"laid","min":0,"max":1800}}`)
    for mistake in [
      `{"has":{"property":"laid","max":59}}`,
      `{"not":{"near":{"within_cm":1,"of":{"property":"laid","min":0,"max":1799}}}}`,
      `{"has":{"property":"laid","one_of":[1931],"min":1950}}`,
    ] {
      for refused in [ada.post("/views", view_json(mistake)), ada.put(saved, view_json(mistake))] {
        expect refusal(refused) == "400 bad_condition"
      }
    }
  })
}

test "a null in a view's test is refused, though the field may be left out" {
  with_server(() => {
    ada = log_in("ada")
    (a, b, saved) = set_up_iron(ada)
    _ = cut(ada, a, 400, 1_000)
    _ = record(ada, b, "material 0-300 steel")
    for (mistake, field) in [
      (`{"has":{"property":"material","one_of":null}}`, "one_of"),
      (`{"has":{"property":"laid","min":null,"max":1959}}`, "min"),
      (`{"has":{"property":"laid","max":null}}`, "max"),
      (`{"not":{"near":{"within_cm":500,"of":{"property":"valve","one_of":null}}}}`, "one_of"),
    ] {
      for refused in [ada.post("/views", view_json(mistake)), ada.put(saved, view_json(mistake))] {
        expect refused.status() == 400 and refused.text_at("message").contains(field)
      }
    }

    expect ada.get("/views").int_at("views.size") == 1
    expect new_reading(ada, saved) == "A 400, B 700"
    expect new_reading(ada, add_view(ada, `{"has":{"property":"material"}}`)) == "A 400, B 1000"
  })
}

// How a planner's client writes one filter of a test.
type Filter = left_out | given | null | misspelled | repeated

fn Filter.json(self, name: Str, value: Str) -> Text {
  match self {
    :left_out => ""
    :given => ",\"{name}\":{value}"
    :null => ",\"{name}\":null"
    :misspelled => ",\"{name}_\":{value}"
    :repeated => Filter.given.json(name, value).repeat(2)
  }
}

type Wrapper = negated | within_all | within_any
type Wrappers = List<Wrapper> where it.size < 20

fn Wrapper.around(self, inner: Str) -> Text {
  match self {
    :negated => "\{\"not\":{inner}}"
    :within_all => "\{\"all\":[{inner}]}"
    :within_any => "\{\"any\":[\{\"unknown\":\"laid\"},{inner}]}"
  }
}

test "a view is saved with every filter that was sent, or is refused for the one that's wrong" (
  filters: [Filter; 3],
  is_near: Bool,
  wrappers: Wrappers,
) {
  with_server(() => {
    ada = log_in("ada")
    (_, _, saved) = set_up_iron(ada)
    (names, values) = (["one_of", "min", "max"], ["[1931]", "1900", "1959"])
    fields = List.filled_by(3, i => filters[i].json(names[i], values[i])).join("")
    tested = "\{\"property\":\"laid\"{fields}}"
    var sent = if is_near {
      "\{\"near\":\{\"within_cm\":5,\"of\":{tested}}}"
    } else {
      "\{\"has\":{tested}}"
    }

    for wrapper in wrappers { sent = wrapper.around(sent) }

    replies = [ada.post("/views", view_json(sent)), ada.put(saved, view_json(sent))]
    views = ada.get("/views")
    wrong = [0, 1, 2].filter(i => filters[i] is not :left_out | :given).map(i => names[i])
    if wrong.is_empty() {
      for i in 0..2 { expect views.json_at("views.{i}.condition") == sent }
    } else {
      for reply in replies {
        expect reply.status() == 400
        if reply.text_at("error") == "unknown_name" {
          expect filters.has(:misspelled)  // Its path is cut short if it's long.
        } else {
          expect wrong.any(name => reply.text_at("message").contains(name))
        }
      }

      expect views.int_at("views.size") == 1 and views.json_at("views.0.condition") == iron
    }
  })
}

fn nested(levels: Size, inner: Str) -> Text {
  `{"all":[`.repeat(levels) + inner + "]}".repeat(levels)
}

test "the largest condition can be read after a restart, and a larger one is refused" {
  with_server(() => {
    ada = log_in("ada")
    _ = set_up_network(ada)
    leaf = `{"near":{"within_cm":1,"of":{"property":"valve","one_of":["gate"]}}}`
    for too_large in [
      nested(20, leaf),
      nested(9_000, leaf),
      nested(1, List.filled(100, leaf).join(",")),
    ] {
      expect ada.post("/views", view_json(too_large)).status() == 400
    }

    largest = nested(19, List.filled(81, leaf).join(","))
    _ = add_view(ada, largest)
    kill()
    start([])
    expect ada.get("/views").json_at("views.0.condition") == largest
  })
}

fn with_network(scenario: fn()) {
  with_server(() => {
    _ = set_up_network(log_in("ada"))
    scenario()
  })
}

// Both of the test's customers work on the one network. This sends each write once, so that the
// next two tests have a working request to start from.
fn set_up_staff(name: Str) -> Customer {
  ada = log_in("ada")
  _ = ada.post("/properties", material.replace("material", "{name}_lining"))
  _ = ada.patch("/properties/{name}_lining", `{"add_choices":["resin"]}`)
  _ = ada.patch("/properties/{name}_lining", `{"must_cover":false}`)
  _ = ada.post("/properties", valve_with_text.replace("valve", "{name}_tap"))
  surveyor = hire(ada, "{name}_surveyor", "surveyor")
  planner = hire(ada, "{name}_planner", "planner")
  pipe = add_pipe(surveyor, "{name} Street", 10)
  _ = record(surveyor, pipe, "material 0-8 iron, laid 0-9 1931, surface 0-9 pavement, valve 2 gate")
  _ = erase(surveyor, pipe, "laid 8-9")
  _ = reroute(surveyor, pipe, 3, 4, 2)
  _ = carried(surveyor, pipe, "surface 0-9 pavement, valve 2 gate", 0)
  _ = cut(surveyor, pipe, 6, 7, "{name} Lane", revision: 1)
  _ = surveyor.patch(pipe, "\{\"name\":\"{name} Road\"}")
  _ = surveyor.post("/changes/{last_change(surveyor)}/undo", `{"note":"Typo"}`)
  _ = planner.put(
    add_view(planner, `{"unknown":"laid"}`),
    view_json(old_iron_under_pavement_near_a_valve),
  )
  _ = add_view(planner, old_iron_under_pavement_near_a_valve)
  Customer {
    people: [ada, surveyor, planner],
    refused: [
      (surveyor, "POST PUT PATCH DELETE /* except /pipes/* /changes/* /login /logout /me/*"),
      (surveyor, "DELETE /pipes/:id"),
      (planner, "POST PUT PATCH DELETE /* except /views/* /login /logout /me/*"),
    ],
  }
}

test "each route refuses strangers, and the roles that it isn't for" {
  set_time_limit(5m)
  access_test.run(with_network, set_up_staff, [:shared("/*")])
}

// This sends thousands of generated requests, and fails if one breaks a rule in state.stet, causes
// a panic or gets a 500.
test "no sequence of requests breaks a rule" (seed: request_search.Seed) {
  set_time_limit(5m)
  request_search.run(with_network, seed, set_up_staff)
}

test "records, lengths, gaps and views agree with a plain model" (turns: [model.Turn; 40]) {
  with_server(() => {
    ada = log_in("ada")
    model.follow_and_compare(turns, set_up_network(ada), ada)
  })
}

test "whatever happens between pages, each is of the first one's moment or is refused" (
  events: [model.Event; 24],
) {
  with_server(() => {
    ada = log_in("ada")
    model.interrupt_readings(events, set_up_network(ada), ada)
  })
}
