// This driver changes a network and a view, and compares all that can be read of them.
import server/scenarios { Reply, TestClient }
import ../scenes {
  add_view, log_in, pages, recorded, refusal, set_up_network, view_json, with_server,
}
import ./condition { Condition, Leaf, condition_json, matching, only }
import ./pipe { Pipe, Property, Small, array, spans }
import ./writes { Write, send_add, set_up_properties }

with scenarios

// The first number picks a pipe.
pub type Step = write(Small, Write) | write_stale(Small, Write) | delete(Small)

// After its step, each turn changes the view, and reads the network in pages of this many pipes.
data Turn { step: Step, condition: Condition, page_size: PageSize }
pub type PageSize = Int where 1 <= it <= 4

fn Pipe.compare(self, sam: TestClient) {
  expect recorded(sam, @path()) == @records()
  expect sam.get("{@path()}/gaps").body == @coverage()
  for property in Property.all.filter(each => not each.is_point) {
    expect sam.get("{@path()}/lengths/{property.name}").body == @lengths(property)
  }
}

// The pipes are oldest first. `view` is a view's path, and `wanted` is its condition.
pub data Network { pipes: List<Pipe>, view: Text, wanted: Condition }

pub fn Network.new(sam: TestClient, administrator: TestClient) -> Network {
  set_up_properties(administrator)
  view = add_view(administrator, `{"unknown":"material"}`)
  var network = Network { pipes: [], view, wanted: only(only(Leaf.unknown(:material))) }
  for (name, length) in [("Mill Lane", 12), ("High Street", 3)] { network.add(name, length, sam) }
  network
}

pub fn Network.add(edit self, name: Str, length: Int, sam: TestClient) {
  (reply, added) = send_add(name, length, sam)
  expect reply.status() == 201
  @pipes.push(added)
}

// Takes the step on both the model and the server, and returns whether a write was accepted.
pub fn Network.follow(edit self, step: Step, sam: TestClient, administrator: TestClient) -> Bool {
  match step {
    :write(which, write) => {
      i = which % @pipes.size
      (reply, left) = write.send(@pipes[i], @pipes[i].revision, sam)
      is_work = write is :reroute(_, _, _) | :cut(_, _)
      expect reply.status() == if left.is_empty() { 400 } else if is_work { 201 } else { 200 }
      for k, each in left {
        each.compare(sam)
        if k == 0 { @pipes[i] = each } else { @pipes.push(each) }
      }

      not left.is_empty()
    }
    :write_stale(which, write) => {
      pipe = @pipes[which % @pipes.size]
      (reply, _) = write.send(pipe, pipe.revision + if which < 10 { -1 } else { 1 }, sam)
      expect refusal(reply) == "409 stale_revision"
      expect recorded(sam, pipe.path()) == pipe.records()
      false
    }
    :delete(which) => {
      if @pipes.size <= 3 { return false }
      expect administrator.delete(@pipes.remove(which % @pipes.size).path()).status() == 204
      true
    }
  }
}

// Returns whether the view took the new condition.
pub fn Network.change_view(edit self, condition: Condition, administrator: TestClient) -> Bool {
  is_refused = condition.has_part(group => group.has_part(leaf => leaf.is_hopeless()))
  reply = administrator.put(@view, view_json(condition_json(condition)))
  expect reply.status() == if is_refused { 400 } else { 200 }
  if not is_refused { @wanted = condition }
  not is_refused
}

// Reads the view from its first page to its last, and returns them.
pub fn Network.compare_matches(self, size: PageSize, sam: TestClient) -> List<Reply> {
  replies = pages(sam, "{@view}/matches", size)
  expect replies.size == @pipes.size.ceil_div(size)
  for i, page in @pipes.chunks(size).list() {
    var listed = List<Text>(), total = 0
    for pipe in page {
      found = matching(pipe, @wanted)
      if found.is_empty() { continue }
      length = found.sum(((from, to)) => to - from)
      listed.push(
        "\{\"pipe\":{pipe.summary()},\"stretches\":{spans(found)},\"length_cm\":{length}}"
      )
      total += length
    }

    expect replies[i].json_at("pipes") == array(listed)
    expect replies[i].int_at("page_length_cm") == total
  }

  replies
}

fn Network.compare_lists(self, size: PageSize, sam: TestClient) {
  incomplete = @pipes.chunks(size).map(page => {
    array(page.filter(pipe => not pipe.gaps().is_empty()).map(pipe => pipe.coverage()))
  })

  expect pages(sam, "/gaps", size).map(reply => reply.json_at("pipes")) == incomplete

  by_name = @pipes.sorted_by(pipe => pipe.name).map(pipe => pipe.summary())
  expect pages(sam, "/pipes", size).map(reply => reply.json_at("pipes"))
    == by_name.chunks(size).map(page => array(page))
}

fn follow_and_compare(turns: [Turn], sam: TestClient, administrator: TestClient) {
  var network = Network(sam, administrator)
  for Turn { step, condition, page_size } in turns {
    _ = network.follow(step, sam, administrator)
    _ = network.change_view(condition, administrator)
    _ = network.compare_matches(page_size, sam)
    network.compare_lists(page_size, sam)
  }

  for pipe in network.pipes { pipe.compare(sam) }
}

test "records, lengths, gaps and views agree with a plain model" (turns: [Turn; 40]) {
  with_server(() => {
    ada = log_in("ada")
    follow_and_compare(turns, set_up_network(ada), ada)
  })
}
