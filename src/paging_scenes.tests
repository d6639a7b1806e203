// These tests of paging run the real server on a simulated network, disk and clock.
import tasks
import server/scenarios { Reply, TestClient, kill, start }
import ./scenes {
  add_person, add_pipe, add_view, cut, erase, found_on, has_iron, log_in, new_reading, record,
  refusal, reroute, set_up_iron, set_up_network, view_json, with_server,
}

with scenarios

fn first_page(reader: TestClient, saved: Str) -> Reply { reader.get("{saved}/matches?limit=1") }

fn page_after(reader: TestClient, saved: Str, page: Reply) -> Reply {
  reader.get("{saved}/matches?limit=1&from={page.text_at("next")}")
}

fn is_stale(page: Reply) -> Bool { page.status() != 200 and refusal(page) == "409 stale_page" }

test "a reading of a view is refused once a pipe or that view has changed, and only then" {
  with_server(() => {
    ada = log_in("ada")
    (a, b, saved) = set_up_iron(ada)

    var page = first_page(ada, saved)
    expect found_on(page) == "A 1000"
    c = "/pipes/{cut(ada, a, 400, 400, "C").text_at("new_pipe.id")}"
    refused = page_after(ada, saved, page)
    expect is_stale(refused)
    expect refused.text_at("message").contains("start again from the first page")
    expect new_reading(ada, saved) == "A 400, B 1000, C 600"

    page = page_after(ada, saved, first_page(ada, saved))
    expect record(ada, b, "material 0-300 steel").status() == 200
    expect is_stale(page_after(ada, saved, page))
    expect new_reading(ada, saved) == "A 400, B 700, C 600"

    page = first_page(ada, saved)
    for choice in ["steel", "iron"] {
      expect ada.put(saved, view_json(has_iron.replace("iron", choice))).status() == 200
      expect is_stale(page_after(ada, saved, page))
    }

    expect new_reading(ada, saved) == "A 400, B 700, C 600"

    page = first_page(ada, saved)
    expect record(ada, b, "material 0-300 iron", revision: 7).text_at("error") == "stale_revision"
    _ = add_view(ada, `{"unknown":"laid"}`)
    expect ada.patch("/properties/material", `{"add_choices":["plastic"]}`).status() == 200
    _ = add_person(ada, "pat", "planner")
    kill()
    start([])
    second = page_after(ada, saved, page)
    expect found_on(second) == "B 700" and page_after(ada, saved, page).body == second.body
    third = page_after(ada, saved, second)
    expect found_on(third) == "C 600" and third.json_at("next") == "null"

    page = first_page(ada, saved)
    expect ada.delete(c).status() == 204
    expect is_stale(page_after(ada, saved, page))
    expect new_reading(ada, saved) == "A 400, B 700"

    expect ada.delete(saved).status() == 204
    expect page_after(ada, saved, page).status() == 404
  })
}

test "planners who read while a surveyor cuts get the whole length, or are told to start again" {
  with_server(() => {
    ada = log_in("ada")
    (a, _, saved) = set_up_iron(ada)
    _ = simulate(only: [], () => tasks.map_index(3, i => {
      if i == 0 {
        expect cut(ada, a, 400, 400, "C").status() == 201
        return
      }

      var page = first_page(ada, saved), total = page.int_at("page_length_cm")
      while page.json_at("next") != "null" {
        page = page_after(ada, saved, page)
        if is_stale(page) { return }
        total += page.int_at("page_length_cm")
      }

      expect total == 2_000
    }))
  })
}

test "the list of gaps goes on while a surveyor fills them in" {
  with_server(() => {
    ada = log_in("ada")
    (a, b, _) = set_up_iron(ada)
    for pipe in [a, b] { expect erase(ada, pipe, "material 0-100").status() == 200 }
    first = ada.get("/gaps?limit=1")
    expect first.text_at("pipes.0.pipe.name") == "A"

    expect record(ada, a, "material 0-100 iron").status() == 200
    second = ada.get("/gaps?limit=1&from={first.text_at("next")}")
    expect second.status() == 200 and second.text_at("pipes.0.pipe.name") == "B"
    expect second.json_at("pipes.0.gaps.0.stretches")
      == `[{"from_cm":0,"to_cm":100,"length_cm":100}]`
  })
}

test "a cursor that was never given out doesn't make the network look free of gaps and matches" {
  with_server(() => {
    ada = log_in("ada")
    _ = add_pipe(set_up_network(ada), "High Street", 100)
    for path in ["/gaps", "{add_view(ada, `{"unknown":"material"}`)}/matches"] {
      expect ada.get("{path}?from=").int_at("pipes.size") == 1
      refused = ada.get("{path}?from=null")
      expect refused.status() == 400 and refused.text_at("field") == "from"
    }
  })
}

test "no list skips anything for a cursor that it didn't give" (made_up: Text, kept: u8) {
  with_server(() => {
    ada = log_in("ada")
    sam = set_up_network(ada)
    (pipe, _) = (add_pipe(sam, "High Street", 100), add_pipe(sam, "Mill Lane", 100))
    for revision in 0..2 { _ = reroute(sam, pipe, 0, 1, 1, revision) }
    (saved, other) = (add_view(ada, `{"unknown":"material"}`), add_view(ada, `{"unknown":"laid"}`))
    (lists, searches) =
      (["/pipes", "/properties", "/views", "{pipe}/log", "/changes"], ["/gaps", "{saved}/matches"])
    ids = [pipe.trim_prefix("/pipes/"), saved.trim_prefix("/views/")]
    junk: List<Text> = ["{made_up}x".percent_encode(), ids[0], ids[1]]

    // These start again.
    next_of_search = ada.get("/gaps?limit=1").text_at("next")
    for path in lists {
      for cursor in junk + [next_of_search] {
        expect ada.get("{path}?from={cursor}").body == ada.get(path).body
      }
    }

    // These refuse, since starting again would count some pipes twice in a total.
    nexts = (searches[..] + ["{other}/matches", "/pipes"]).map(
      path => ada.get("{path}?limit=1").text_at("next")
    )
    for i, path in searches {
      own = nexts[i]
      cut_short: Text = own.first_bytes(1 + kept % (own.size - 1))
      for cursor in junk + [cut_short] + nexts.filter(next => next != own) {
        expect ada.get("{path}?from={cursor}").status() == 400
      }
    }

    of_no_pipe = nexts[1].replace(ids[0], "f".repeat(32))
    expect ada.get("{saved}/matches?from={of_no_pipe}").text_at("field") == "from"
  })
}
