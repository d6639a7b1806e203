// This driver interrupts readings of a view, and checks which of their later pages are refused.
import server/scenarios { TestClient, kill, start }
import ../scenes {
  add_person, add_pipe, add_view, log_in, material, refusal, set_up_network, view_json, with_server,
}
import ./condition { Condition, condition_json }
import ./network_driver { Network, Step }
import ./pipe { Pipe, Small }
import ./writes { send_add, send_rename }

with scenarios

// Something that happens between two pages of the view. A number picks a pipe.
type Interruption =
  | step(Step)
  | add_with_new_name
  | add_and_delete
  | rename_to_new_name(Small)
  | rename_as_another
  | change_view(Condition)
  | change_view_and_back
  | repeat_requests
  | change_another_view
  | change_a_property
  | change_an_account
  | restart

// What has become of the pipes and the view. A write that leaves them as they were is a rewrite.
type Fate = left_alone | rewritten | changed

// A later page of a reading that was begun earlier, and what it held then.
data Bookmark { path: Text, body: Text, fate: Fate = :left_alone }

fn Network.contents(self) -> List<Text> {
  @pipes.map(pipe => pipe.summary() + pipe.records()) + [condition_json(@wanted)]
}

// Each of these has a key, so it's only made the first time.
fn Network.send_keyed_requests(self, ada: TestClient) -> Pipe {
  saved = ada.with_header("idempotency-key", "view").put(@view, view_json(`{"unknown":"material"}`))
  expect saved.status() == 200
  (reply, added) = send_add("Keyed", 5, ada.with_header("idempotency-key", "pipe"))
  expect reply.status() == 201
  added
}

// Makes the interruption happen. `word` is a name that hasn't been used.
fn Network.undergo(
  edit self,
  interruption: Interruption,
  word: Str,
  sam: TestClient,
  ada: TestClient,
) -> Fate {
  before = @contents()
  var is_written = false
  match interruption {
    :step(step) => is_written = @follow(step, sam, ada)
    :add_with_new_name => @add(word, 4, sam)
    :add_and_delete => {
      expect ada.delete(add_pipe(sam, word, 4)).status() == 204
      return :changed
    }
    :rename_to_new_name(which) => {
      i = which % @pipes.size
      (reply, renamed) = send_rename(@pipes[i], word, sam)
      expect reply.status() == 200
      @pipes[i] = renamed
    }
    :rename_as_another => expect send_rename(@pipes[0], @pipes[1].name, sam).0.status() == 409
    :change_view(condition) => is_written = @change_view(condition, ada)
    :change_view_and_back => {
      for written in [`{"unknown":"surface"}`, condition_json(@wanted)] {
        expect ada.put(@view, view_json(written)).status() == 200
      }

      return :changed
    }
    :repeat_requests => _ = @send_keyed_requests(ada)
    :change_another_view => {
      other = add_view(ada, `{"unknown":"laid"}`)
      expect ada.put(other, view_json(`{"unknown":"surface"}`)).status() == 200
      expect ada.delete(other).status() == 204
    }
    :change_a_property => {
      expect ada.post("/properties", material.replace("material", word)).status() == 201
      expect ada.patch("/properties/material", "\{\"add_choices\":[\"{word}\"]}").status() == 200
      expect ada.delete("/properties/{word}").status() == 204
    }
    :change_an_account => expect ada.patch(
      "/people/{add_person(ada, word, "planner")}",
      `{"disabled":true}`,
    ).status() == 200
    :restart => {
      kill()
      start([])
    }
  }

  if @contents() != before { :changed } else if is_written { :rewritten } else { :left_alone }
}

// A page is what it was when its reading began, or else it's refused.
fn Bookmark.compare(self, sam: TestClient) {
  reply = sam.get(@path)
  if reply.status() == 200 {
    expect reply.body == @body and @fate is not :changed
  } else {
    expect refusal(reply) == "409 stale_page"
    expect @fate is not :left_alone
  }
}

// Begins a reading before each interruption, and after it goes on with every reading so far.
fn interrupt_readings(interruptions: [Interruption], sam: TestClient, ada: TestClient) {
  var network = Network(sam, ada), bookmarks = List<Bookmark>()
  network.pipes.push(network.send_keyed_requests(ada))

  for turn, interruption in interruptions {
    replies = network.compare_matches(1, sam)
    i = turn % (replies.size - 1)
    path = "{network.view}/matches?limit=1&from={replies[i].text_at("next")}"
    bookmarks.push(Bookmark { path, body: replies[i + 1].body })

    fate = network.undergo(interruption, "word{turn}", sam, ada)
    for edit bookmark in bookmarks {
      if fate is not :left_alone and bookmark.fate is not :changed { bookmark.fate = fate }
      bookmark.compare(sam)
    }
  }
}

test "whatever happens between pages, each is of the first one's moment or is refused" (
  interruptions: [Interruption; 24],
) {
  with_server(() => {
    ada = log_in("ada")
    interrupt_readings(interruptions, set_up_network(ada), ada)
  })
}
