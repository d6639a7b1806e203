// These tests of views run the real server on a simulated network, disk and clock.
import server/scenarios { kill, start }
import ./scenes {
  add_pipe, add_view, cut, has_iron, hire, log_in, new_reading,
  old_iron_under_pavement_near_a_valve, record, refusal, reroute, set_up_iron, set_up_network,
  view_json, with_server,
}

with scenarios

test "a view finds old iron under pavement near a valve, as the network is now" {
  with_server(() => {
    ada = log_in("ada")
    (sam, pat) = (set_up_network(ada), hire(ada, "pat", "planner"))
    saved = add_view(pat, old_iron_under_pavement_near_a_valve)
    (high, mill) = (add_pipe(sam, "High Street", 5_000), add_pipe(sam, "Mill Lane", 100))
    _ = add_pipe(sam, "Unsurveyed", 100)
    _ = record(sam, high, "material 0-5000 iron, laid 0-2200 1931, laid 2200-5000 1960")
    _ = record(sam, high, "surface 0-5000 pavement, surface 1700-1800 grass, valve 2000 gate")
    _ = record(
      sam,
      mill,
      "material 0-99 iron, laid 0-100 1900, surface 0-100 pavement, valve 0 ball",
    )

    found = pat.get("{saved}/matches")
    expect found.json_at("pipes.0.stretches")
      == `[{"from_cm":1500,"to_cm":1700,"length_cm":200},{"from_cm":1800,"to_cm":2200,"length_cm":400}]`
    expect found.int_at("pipes.size") == 2 and found.int_at("pipes.0.length_cm") == 600
    expect found.int_at("page_length_cm") == 699 and found.json_at("next") == "null"

    // The valve goes with the section that it was on.
    _ = reroute(sam, high, 1_990, 2_010, 20)
    expect pat.get("{saved}/matches").int_at("page_length_cm") == 99
  })
}

test "a view is changed or deleted only by its planner or an administrator" {
  with_server(() => {
    ada = log_in("ada")
    (sam, pat, pia) =
      (set_up_network(ada), hire(ada, "pat", "planner"), hire(ada, "pia", "planner"))
    saved = add_view(pat, `{"unknown":"material"}`)
    draft = view_json(`{"unknown":"laid"}`)
    expect sam.post("/views", draft).status() == 403
    expect pia.put(saved, draft).status() == 403 and pia.delete(saved).status() == 403
    expect ada.put(saved, draft).status() == 200
    expect sam.get("/views").json_at("views.0.condition") == `{"unknown":"laid"}`
    expect pat.delete(saved).status() == 204 and pat.get(saved).status() == 404
  })
}

test "a condition that could only be a mistake is refused" {
  with_server(() => {
    ada = log_in("ada")
    _ = set_up_network(ada)
    for mistake in [
      `{"unknown":"color"}`,
      `{"unknown":"valve"}`,
      `{"not":{"has":{"property":"valve"}}}`,
      `{"has":{"property":"material","one_of":["Iron"]}}`,
      `{"has":{"property":"material","one_of":[]}}`,
      `{"has":{"property":"material","max":5}}`,
      `{"has":{"property":"laid","min":1950,"max":1940}}`,
      `{"any":[]}`,
    ] {
      expect ada.post("/views", view_json(mistake)).text_at("error") == "bad_condition"
    }
  })
}

test "a view is refused if its limits leave no value that the property allows" {
  with_server(() => {
    ada = log_in("ada")
    _ = set_up_network(ada)
    saved = add_view(ada, `{"has":{"property":"laid","min":0,"max":1800}}`)
    for mistake in [
      `{"has":{"property":"laid","max":59}}`,
      `{"not":{"near":{"within_cm":1,"of":{"property":"laid","min":0,"max":1799}}}}`,
      `{"has":{"property":"laid","one_of":[1931],"min":1950}}`,
    ] {
      for refused in [ada.post("/views", view_json(mistake)), ada.put(saved, view_json(mistake))] {
        expect refusal(refused) == "400 bad_condition"
      }
    }
  })
}

test "a null in a view's test is refused, though the field may be left out" {
  with_server(() => {
    ada = log_in("ada")
    (a, b, saved) = set_up_iron(ada)
    _ = cut(ada, a, 400, 1_000)
    _ = record(ada, b, "material 0-300 steel")
    for (mistake, field) in [
      (`{"has":{"property":"material","one_of":null}}`, "one_of"),
      (`{"has":{"property":"laid","min":null,"max":1959}}`, "min"),
      (`{"has":{"property":"laid","max":null}}`, "max"),
      (`{"not":{"near":{"within_cm":500,"of":{"property":"valve","one_of":null}}}}`, "one_of"),
    ] {
      for refused in [ada.post("/views", view_json(mistake)), ada.put(saved, view_json(mistake))] {
        expect refused.status() == 400 and refused.text_at("message").contains(field)
      }
    }

    expect ada.get("/views").int_at("views.size") == 1
    expect new_reading(ada, saved) == "A 400, B 700"
    expect new_reading(ada, add_view(ada, `{"has":{"property":"material"}}`)) == "A 400, B 1000"
  })
}

// How a planner's client writes one filter of a test.
type Filter = left_out | given | null | misspelled | repeated

fn Filter.json(self, name: Str, value: Str) -> Text {
  match self {
    :left_out => ""
    :given => ",\"{name}\":{value}"
    :null => ",\"{name}\":null"
    :misspelled => ",\"{name}_\":{value}"
    :repeated => Filter.given.json(name, value).repeat(2)
  }
}

type Wrapper = negated | within_all | within_any
type Wrappers = List<Wrapper> where it.size < 20

fn Wrapper.around(self, inner: Str) -> Text {
  match self {
    :negated => "\{\"not\":{inner}}"
    :within_all => "\{\"all\":[{inner}]}"
    :within_any => "\{\"any\":[\{\"unknown\":\"laid\"},{inner}]}"
  }
}

test "a view is saved with every filter that was sent, or is refused for the one that's wrong" (
  filters: [Filter; 3],
  is_near: Bool,
  wrappers: Wrappers,
) {
  with_server(() => {
    ada = log_in("ada")
    (_, _, saved) = set_up_iron(ada)
    (names, values) = (["one_of", "min", "max"], ["[1931]", "1900", "1959"])
    fields = List.filled_by(3, i => filters[i].json(names[i], values[i])).join("")
    tested = "\{\"property\":\"laid\"{fields}}"
    var sent = if is_near {
      "\{\"near\":\{\"within_cm\":5,\"of\":{tested}}}"
    } else {
      "\{\"has\":{tested}}"
    }

    for wrapper in wrappers { sent = wrapper.around(sent) }

    replies = [ada.post("/views", view_json(sent)), ada.put(saved, view_json(sent))]
    views = ada.get("/views")
    wrong = [0, 1, 2].filter(i => filters[i] is not :left_out | :given).map(i => names[i])
    if wrong.is_empty() {
      for i in 0..2 { expect views.json_at("views.{i}.condition") == sent }
    } else {
      for reply in replies {
        expect reply.status() == 400
        if reply.text_at("error") == "unknown_name" {
          expect filters.has(:misspelled)  // Its path is cut short if it's long.
        } else {
          expect wrong.any(name => reply.text_at("message").contains(name))
        }
      }

      expect views.int_at("views.size") == 1 and views.json_at("views.0.condition") == has_iron
    }
  })
}

fn nested(levels: Size, inner: Str) -> Text {
  `{"all":[`.repeat(levels) + inner + "]}".repeat(levels)
}

test "the largest condition can be read after a restart, and a larger one is refused" {
  with_server(() => {
    ada = log_in("ada")
    _ = set_up_network(ada)
    leaf = `{"near":{"within_cm":1,"of":{"property":"valve","one_of":["gate"]}}}`
    for too_large in [
      nested(20, leaf),
      nested(9_000, leaf),
      nested(1, List.filled(100, leaf).join(",")),
    ] {
      expect ada.post("/views", view_json(too_large)).status() == 400
    }

    largest = nested(19, List.filled(81, leaf).join(","))
    _ = add_view(ada, largest)
    kill()
    start([])
    expect ada.get("/views").json_at("views.0.condition") == largest
  })
}
