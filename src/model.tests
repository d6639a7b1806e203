// These drivers compare the server with the model in src/model/.
import server/scenarios { Reply, TestClient, kill, start }
import ./model/condition { Condition, Leaf, condition_json, matching, only }
import ./model/pipe { Batch, Fact, Pick, Pipe, Property, Record, Reroute, Small, array, spans }
import ./scenes {
  add_person, add_pipe, add_view, carried, cut, erase, expect_conflict, last_change, material,
  pages, record, recorded, refusal, reroute, undo, view_json,
}

const pressure =
  `{"name":"pressure","shape":"point","single_valued":false,"values":{"type":"number"}}`

// Adds what the model needs to the sample properties.
fn set_up_properties(administrator: TestClient) {
  expect administrator.post("/properties", pressure).status() == 201
  expect administrator.patch("/properties/laid", `{"must_cover":true}`).status() == 200
  expect administrator.patch("/properties/valve", `{"add_choices":["plug"]}`).status() == 200
}

pub type Write =
  | record([Record; 6])
  | record_one(Record)
  | erase([Record; 2])
  | reroute(Small, Small, Small)
  | cut(Small, Small)

// The first number picks a pipe.
pub type Step = write(Small, Write) | write_stale(Small, Write) | delete(Small)

// After its step, each turn changes the view, and reads the network in pages of this many pipes.
pub data Turn { step: Step, condition: Condition, page_size: PageSize }
pub type PageSize = Int where 1 <= it <= 4

// If a record of an erasure misses, this sees that it's refused. Returns the other records.
fn Pipe.refuse_misses(self, erased: [Record], sam: TestClient) -> List<Record> {
  if erased.find_where(each => @is_missed_by(each)) is some(i) {
    var unsaved = copy self
    expect_conflict(
      erase(sam, @path(), unsaved.apply(erased, true), @revision),
      "nothing_to_erase",
      i,
    )
    expect recorded(sam, @path()) == @records()
  }

  erased.filter(each => not @is_missed_by(each))
}

// Sends a write as if it was measured on `revision`. Returns the reply, and the pipes that the
// write should leave, of which there are none if it should be refused.
fn Pipe.send(self, write: Write, revision: Int, sam: TestClient) -> (Reply, List<Pipe>) {
  var next = copy self
  reply = match write {
    :record(records) => record(sam, @path(), next.apply_and_remember(records, false), revision)
    :record_one(sent) => record(sam, @path(), next.apply_and_remember([sent], false), revision)
    :erase(records) => {
      erased = if revision == @revision { @refuse_misses(records, sam) } else { copy records[..] }
      erase(sam, @path(), next.apply_and_remember(erased, true), revision)
    }
    :reroute(a, b, c) => {
      (from, to) = @section(a, b)
      next.reroute(Reroute { length: @length, from, to, new_length: c + 1 })
      reroute(sam, @path(), from, to, c + 1, revision)
    }
    :cut(a, b) => {
      from = a % @length
      return @send_cut(from, from + b % min(3, @length - from + 1), revision, sam)
    }
  }

  (reply, [next])
}

fn Pipe.send_cut(self, from: Int, to: Int, revision: Int, sam: TestClient) -> (Reply, List<Pipe>) {
  (has_first, has_second) = (from > 0, to < @length)
  name = "{@name}.{@revision}"
  reply = cut(sam, @path(), from, to, if has_first and has_second { name } else { none }, revision)
  if to == 0 or not (has_first or has_second) { return (reply, []) }

  first = Pipe {
    ..self,
    revision: @revision + 1,
    length: from,
    facts: @facts_on(0, from, 0),
    reroutes: [],
    batches: [],
  }

  var second = Pipe { ..first, length: @length - to, facts: @facts_on(to, @length, 0) }
  if from == to {
    second.facts.retain(fact => not (fact.property.is_point and fact.spot == 0))
  }

  if not has_second { return (reply, [first]) }
  if not has_first { return (reply, [second]) }
  id = if reply.status() == 201 { reply.text_at("new_pipe.id") } else { "" }
  (reply, [first, Pipe { ..second, id, name, revision: 1 }])
}

fn Pipe.compare(self, sam: TestClient) {
  expect recorded(sam, @path()) == @records()
  expect sam.get("{@path()}/gaps").body == @coverage()
  for property in Property.all.filter(each => not each.is_point) {
    expect sam.get("{@path()}/lengths/{property.name}").body == @lengths(property)
  }
}

// The pipes are oldest first. `view` is a view's path, and `wanted` is its condition.
data Network { pipes: List<Pipe>, view: Text, wanted: Condition }

fn Network.new(sam: TestClient, administrator: TestClient) -> Network {
  set_up_properties(administrator)
  view = add_view(administrator, `{"unknown":"material"}`)
  var network = Network { pipes: [], view, wanted: only(only(Leaf.unknown(:material))) }
  for (name, length) in [("Mill Lane", 12), ("High Street", 3)] { network.add(name, length, sam) }
  network
}

fn Network.add(edit self, name: Str, length: Int, sam: TestClient) {
  id = add_pipe(sam, name, length).trim_prefix("/pipes/")
  @pipes.push(Pipe { id, name, revision: 0, length })
}

// Takes the step on both the model and the server, and returns whether a write was accepted.
fn Network.follow(edit self, step: Step, sam: TestClient, administrator: TestClient) -> Bool {
  match step {
    :write(which, write) => {
      i = which % @pipes.size
      (reply, left) = @pipes[i].send(write, @pipes[i].revision, sam)
      is_work = write is :reroute(_, _, _) | :cut(_, _)
      expect reply.status() == if left.is_empty() { 400 } else if is_work { 201 } else { 200 }
      for k, each in left {
        each.compare(sam)
        if k == 0 { @pipes[i] = each } else { @pipes.push(each) }
      }

      not left.is_empty()
    }
    :write_stale(which, write) => {
      pipe = @pipes[which % @pipes.size]
      (reply, _) = pipe.send(write, pipe.revision + if which < 10 { -1 } else { 1 }, sam)
      expect refusal(reply) == "409 stale_revision"
      expect recorded(sam, pipe.path()) == pipe.records()
      false
    }
    :delete(which) => {
      if @pipes.size <= 3 { return false }
      expect administrator.delete(@pipes.remove(which % @pipes.size).path()).status() == 204
      true
    }
  }
}

// Returns whether the view took the new condition.
fn Network.change_view(edit self, condition: Condition, administrator: TestClient) -> Bool {
  is_refused = condition.has_part(group => group.has_part(leaf => leaf.is_hopeless()))
  reply = administrator.put(@view, view_json(condition_json(condition)))
  expect reply.status() == if is_refused { 400 } else { 200 }
  if not is_refused { @wanted = condition }
  not is_refused
}

// Reads the view from its first page to its last, and returns them.
fn Network.compare_matches(self, size: PageSize, sam: TestClient) -> List<Reply> {
  replies = pages(sam, "{@view}/matches", size)
  expect replies.size == @pipes.size.ceil_div(size)
  for i, page in @pipes.chunks(size).list() {
    var listed = List<Text>(), total = 0
    for pipe in page {
      found = matching(pipe, @wanted)
      if found.is_empty() { continue }
      length = found.sum(((from, to)) => to - from)
      listed.push(
        "\{\"pipe\":{pipe.summary()},\"stretches\":{spans(found)},\"length_cm\":{length}}"
      )
      total += length
    }

    expect replies[i].json_at("pipes") == array(listed)
    expect replies[i].int_at("page_length_cm") == total
  }

  replies
}

fn Network.compare_lists(self, size: PageSize, sam: TestClient) {
  incomplete = @pipes.chunks(size).map(page => {
    array(page.filter(pipe => not pipe.gaps().is_empty()).map(pipe => pipe.coverage()))
  })

  expect pages(sam, "/gaps", size).map(reply => reply.json_at("pipes")) == incomplete

  by_name = @pipes.sorted_by(pipe => pipe.name).map(pipe => pipe.summary())
  expect pages(sam, "/pipes", size).map(reply => reply.json_at("pipes"))
    == by_name.chunks(size).map(page => array(page))
}

pub fn follow_and_compare(turns: [Turn], sam: TestClient, administrator: TestClient) {
  var network = Network(sam, administrator)
  for Turn { step, condition, page_size } in turns {
    _ = network.follow(step, sam, administrator)
    _ = network.change_view(condition, administrator)
    _ = network.compare_matches(page_size, sam)
    network.compare_lists(page_size, sam)
  }

  for pipe in network.pipes { pipe.compare(sam) }
}

// Something that happens between two pages of the view. A number picks a pipe.
pub type Event =
  | work(Step)
  | add
  | add_and_delete
  | rename(Small)
  | rename_as_another
  | change_view(Condition)
  | change_view_and_back
  | repeat_requests
  | change_another_view
  | change_a_property
  | change_an_account
  | restart

// What has become of the pipes and the view. A write that leaves them as they were is a rewrite.
type Fate = left_alone | rewritten | changed

// A later page of a reading that was begun earlier, and what it held then.
data Bookmark { path: Text, body: Text, fate: Fate = :left_alone }

fn Network.contents(self) -> List<Text> {
  @pipes.map(pipe => pipe.summary() + pipe.records()) + [condition_json(@wanted)]
}

// Each of these has a key, so it's only made the first time.
fn Network.send_keyed_requests(self, ada: TestClient) -> Text {
  saved = ada.with_header("idempotency-key", "view").put(@view, view_json(`{"unknown":"material"}`))
  expect saved.status() == 200
  add_pipe(ada.with_header("idempotency-key", "pipe"), "Keyed", 5).trim_prefix("/pipes/")
}

// Makes the event happen. `word` is a name that hasn't been used.
fn Network.undergo(edit self, event: Event, word: Str, sam: TestClient, ada: TestClient) -> Fate {
  before = @contents()
  var is_written = false
  match event {
    :work(step) => is_written = @follow(step, sam, ada)
    :add => @add(word, 4, sam)
    :add_and_delete => {
      expect ada.delete(add_pipe(sam, word, 4)).status() == 204
      return :changed
    }
    :rename(which) => {
      edit pipe = @pipes[which % @pipes.size]
      pipe.name = word
      expect sam.patch(pipe.path(), "\{\"name\":\"{word}\"}").status() == 200
    }
    :rename_as_another =>
      expect sam.patch(@pipes[0].path(), "\{\"name\":\"{@pipes[1].name}\"}").status() == 409
    :change_view(condition) => is_written = @change_view(condition, ada)
    :change_view_and_back => {
      for written in [`{"unknown":"surface"}`, condition_json(@wanted)] {
        expect ada.put(@view, view_json(written)).status() == 200
      }

      return :changed
    }
    :repeat_requests => _ = @send_keyed_requests(ada)
    :change_another_view => {
      other = add_view(ada, `{"unknown":"laid"}`)
      expect ada.put(other, view_json(`{"unknown":"surface"}`)).status() == 200
      expect ada.delete(other).status() == 204
    }
    :change_a_property => {
      expect ada.post("/properties", material.replace("material", word)).status() == 201
      expect ada.patch("/properties/material", "\{\"add_choices\":[\"{word}\"]}").status() == 200
      expect ada.delete("/properties/{word}").status() == 204
    }
    :change_an_account => expect ada.patch(
      "/people/{add_person(ada, word, "planner")}",
      `{"disabled":true}`,
    ).status() == 200
    :restart => {
      kill()
      start([])
    }
  }

  if @contents() != before { :changed } else if is_written { :rewritten } else { :left_alone }
}

// A page is what it was when its reading began, or else it's refused.
fn Bookmark.compare(self, sam: TestClient) {
  reply = sam.get(@path)
  if reply.status() == 200 {
    expect reply.body == @body and @fate is not :changed
  } else {
    expect refusal(reply) == "409 stale_page"
    expect @fate is not :left_alone
  }
}

// Begins a reading before each event, and after it goes on with every reading so far.
pub fn interrupt_readings(events: [Event], sam: TestClient, ada: TestClient) {
  var network = Network(sam, ada), bookmarks = List<Bookmark>()
  network.pipes.push(Pipe {
    id: network.send_keyed_requests(ada),
    name: "Keyed",
    revision: 0,
    length: 5,
  })

  for turn, event in events {
    replies = network.compare_matches(1, sam)
    i = turn % (replies.size - 1)
    path = "{network.view}/matches?limit=1&from={replies[i].text_at("next")}"
    bookmarks.push(Bookmark { path, body: replies[i + 1].body })

    fate = network.undergo(event, "word{turn}", sam, ada)
    for edit bookmark in bookmarks {
      if fate is not :left_alone and bookmark.fate is not :changed { bookmark.fate = fate }
      bookmark.compare(sam)
    }
  }
}

// Something that's done to a network with a history. A first number picks a pipe or a change, and a
// Pick is one of a few names, so that they're often in use.
pub type Deed =
  | write(Small, Write)
  | reroute(Small, Small, Small, Small)
  | cut(Small, Small, Small)
  | late(Small, Small, [Record; 2])
  | add(Pick)
  | rename(Small, Pick)
  | delete(Small)
  | undo_any(Small)
  | step_back(Small)
  | step_back_on(Small)
  | define_pressure_again

// A change, with a whole copy of the network that it left. `lost` has the values of its first pipe.
data Change {
  kind: Text,
  ids: List<Text>,
  lost: List<Fact>,
  left: List<Pipe>,
  undoes: Int? = none,
  undone_by: Int? = none,
}

// `changes` is by number, so the first is the empty network. Changes up to `pressure_since` had an
// older definition of pressure.
data History { changes: List<Change>, pressure_since: Int = 0 }

fn History.numbers(self) -> List<Int> { List.filled_by(@changes.size - 1, i => i + 1) }

fn History.pipes(self) -> List<Pipe> { @changes[@changes.size - 1].left }

fn History.pipe(self, number: Int, id: Str) -> Pipe? {
  @changes[number].left.first_where(pipe => pipe.id == id)
}

fn History.stands(self, number: Int) -> Bool {
  @changes[number].undoes is none and @changes[number].undone_by is none
}

// Whether pipes that replace those with these ids would have another pipe's name.
fn History.is_taken(self, ids: [Text], saved: [Pipe]) -> Bool {
  names = (@pipes().filter(pipe => not ids.has(pipe.id)) + saved).map(pipe => pipe.name)
  Set.of(names).size < names.size
}

// Checks the reply to a write that replaces the pipes with these ids, and adds it if it's a change.
fn History.expect_change(
  edit self,
  reply: Reply,
  kind: Str,
  ids: [Text],
  saved: [Pipe],
  lost: [Fact],
) {
  if @is_taken(ids, saved) {
    expect refusal(reply) == "409 taken"
    return
  }

  expect reply.status() is 200..=204
  left = @pipes().filter(pipe => not ids.has(pipe.id)) + saved
  @changes.push(Change { kind, ids, lost, left })
}

fn History.write(edit self, pipe: Pipe, write: Write, sam: TestClient) {
  (reply, left) = pipe.send(write, pipe.revision, sam)
  if left.is_empty() {
    expect reply.status() == 400
    return
  }

  (kind, lost) = match write {
    :record(_) | :record_one(_) => ("record", pipe.facts_not_on(left[0]))
    :erase(_) => ("erase", pipe.facts_not_on(left[0]))
    :reroute(a, b, _) => {
      (from, to) = pipe.section(a, b)
      ("reroute", pipe.facts_dug_up(from, to))
    }
    :cut(a, _) => {
      from = a % pipe.length
      ("cut", pipe.facts_dug_up(from, from + pipe.length - left.sum(piece => piece.length)))
    }
  }

  @expect_change(reply, kind, left.map(each => each.id), left, lost)
}

// Carries a batch from a few revisions back, which may be one too many.
fn History.send_late(edit self, pipe: Pipe, back: Int, records: [Record], sam: TestClient) {
  count = back % (pipe.reroutes.size + 2)
  reroutes = pipe.reroutes.last_items(count)
  blank = Pipe { ..pipe, length: reroutes.first()?.length else pipe.length, facts: [] }
  var measured = copy blank, next = copy pipe
  revision = pipe.revision - count
  reply = carried(sam, pipe.path(), measured.apply(records, false), revision)
  if count > reroutes.size {
    expect refusal(reply) == "409 stale_revision"
    return
  }

  places = records.map(sent => blank.facts_carried(sent, reroutes))
  if places.find_where(facts => facts.is_empty()) is some(i) {
    return expect_conflict(reply, "place_replaced", i)
  }

  if places.find_where(facts => {
    facts.any(fact => not pipe.facts.has(fact) and pipe.is_named_after(revision, fact))
  }) is some(i) {
    return expect_conflict(reply, "newer_work", i)
  }

  named = places.flat_map(facts => facts)
  for fact in named {
    next.facts.retain(other => {
      other != if fact.property.is_single { Fact { ..fact, pick: other.pick } } else { fact }
    })

    next.facts.push(fact)
  }

  next.batches.push(Batch { revision, named })
  @expect_change(reply, "record", [pipe.id], [next], pipe.facts_not_on(next))
}

fn History.undo(edit self, number: Int, sam: TestClient, ada: TestClient) {
  mistake = copy @changes[number]
  if mistake.kind == "delete" { expect undo(sam, number).status() == 403 }
  reply = undo(if mistake.kind == "delete" { ada } else { sam }, number)
  if mistake.kind == "add" or not @stands(number) {
    expect refusal(reply) == "409 cannot_undo"
    return
  }

  in_the_way = @numbers().filter(later => {
    later > number and @stands(later) and @changes[later].ids.any(id => mistake.ids.has(id))
  })

  if not in_the_way.is_empty() {
    expect refusal(reply) == "409 not_latest"
    expect in_the_way.any(later => reply.text_at("message").contains("change {later} "))
    return
  }

  var restored = @pipe(number - 1, mistake.ids[0]) else panic("it wasn't an add")
  var lost = List<Fact>()
  if @pipe(@changes.size - 1, restored.id) is some(now) {
    is_work = mistake.kind is "reroute" | "cut"
    restored.revision = now.revision + if is_work { 1 } else { 0 }
    restored.reroutes = if is_work { [] } else { now.reroutes }
    if not is_work { lost = now.facts_not_on(restored) }
  }

  is_gone = number <= @pressure_since and mistake.lost.any(fact => fact.property is :pressure)
  if is_gone and not @is_taken(mistake.ids, [restored]) {
    expect refusal(reply) == "409 property_gone"
    return
  }

  own = @changes.size
  @expect_change(reply, "undo", mistake.ids, [restored], lost)
  if reply.status() != 201 { return }
  @changes[own].undoes = number
  @changes[number].undone_by = own
}

// Tries to undo the last few changes that stand, of those that pass a test.
fn History.step_back(
  edit self,
  count: Int,
  sam: TestClient,
  ada: TestClient,
  f: fn(Change) -> Bool,
) {
  standing = @numbers().filter(number => @stands(number) and f(@changes[number]))
  for number in reverse standing.last_items(count) { @undo(number, sam, ada) }
}

fn History.add(edit self, name: Str, sam: TestClient) {
  reply = sam.post("/pipes", "\{\"name\":\"{name}\",\"length_cm\":12}")
  id = if reply.status() == 201 { reply.text_at("id") } else { "" }
  @expect_change(reply, "add", [id], [Pipe { id, name, revision: 0, length: 12 }], [])
}

fn History.define_pressure_again(edit self, ada: TestClient) {
  for pipe in @pipes() {
    (gone, facts) = (
      pipe.facts.filter(it => it.property is :pressure),
      pipe.facts.filter(it => it.property is not :pressure),
    )
    if gone.is_empty() { continue }
    written = gone.map(fact => "pressure {fact.spot}").join(",")
    reply = erase(ada, pipe.path(), written, pipe.revision)
    @expect_change(reply, "erase", [pipe.id], [Pipe { ..pipe, facts }], gone)
  }

  expect ada.delete("/properties/pressure").status() == 204
  expect ada.post("/properties", pressure).status() == 201
  @pressure_since = @changes.size - 1

  // What was named so far was another property, even if an undo goes back to then.
  for edit change in @changes {
    for edit pipe in change.left {
      for edit batch in pipe.batches { batch.named.retain(it => it.property is not :pressure) }
    }
  }
}

fn History.follow(edit self, deed: Deed, sam: TestClient, ada: TestClient) {
  pipes = @pipes()
  if pipes.is_empty() { return @add("Mill Lane", sam) }
  match deed {
    :write(which, write) => @write(pipes[which % pipes.size], write, sam)
    :reroute(which, a, b, c) => @write(pipes[which % pipes.size], :reroute(a, b, c), sam)
    :cut(which, a, b) => @write(pipes[which % pipes.size], :cut(a, b), sam)
    :late(which, back, records) => @send_late(pipes[which % pipes.size], back, records, sam)
    :add(pick) => @add("Lane {pick}", sam)
    :rename(which, pick) => {
      renamed = Pipe { ..pipes[which % pipes.size], name: "Lane {pick}" }
      reply = sam.patch(renamed.path(), "\{\"name\":\"{renamed.name}\"}")
      @expect_change(reply, "rename", [renamed.id], [renamed], [])
    }
    :delete(which) => {
      pipe = pipes[which % pipes.size]
      @expect_change(ada.delete(pipe.path()), "delete", [pipe.id], [], pipe.facts)
    }
    :undo_any(back) => @undo(max(@changes.size - 1 - back, 1), sam, ada)
    :step_back(count) => @step_back(count % 4 + 1, sam, ada, _ => true)
    :step_back_on(which) =>
      @step_back(3, sam, ada, change => change.ids.has(pipes[which % pipes.size].id))
    :define_pressure_again => @define_pressure_again(ada)
  }
}

fn expect_listing(reply: Reply, wanted: Pipe?) {
  if wanted is some(pipe) {
    expect reply.body == "\{\"pipe\":{pipe.summary()},\"records\":{pipe.records()}}"
  } else {
    expect reply.status() == 404
  }
}

fn or_null(number: Int?) -> Text {
  if number is some(given) { "{given}" } else { "null" }
}

fn History.compare_change(self, number: Int, sam: TestClient) {
  (change, shown) = (@changes[number], sam.get("/changes/{number}"))
  expect shown.text_at("type") == change.kind
  expect shown.json_at("pipes") == array(change.ids.map(id => "\"{id}\""))
  expect shown.json_at("undone_by") == or_null(change.undone_by)
  if change.undoes is some(undone) { expect shown.int_at("undoes") == undone }

  was = @pipe(number - 1, change.ids[0])
  expect shown.json_at("lost")
    == (was.map(pipe => Pipe { ..pipe, facts: change.lost }.records()) else "[]")
}

// Compares today's pipes after each deed, and at the end every change and each pipe's whole past.
pub fn follow_history(surveyed: [Record; 6], deeds: [Deed], sam: TestClient, ada: TestClient) {
  set_up_properties(ada)
  var history = History { changes: [Change { kind: "", ids: [], lost: [], left: [] }] }
  history.add("High Street", sam)
  history.follow(:write(0, :record(surveyed)), sam, ada)
  for deed in deeds {
    history.follow(deed, sam, ada)
    expect sam.get("/pipes").int_at("pipes.size") == history.pipes().size
    for pipe in history.pipes() { expect_listing(sam.get("{pipe.path()}/records"), pipe) }
  }

  kill()
  start([])
  numbers = history.numbers()
  for number in numbers { history.compare_change(number, sam) }
  expect last_change(sam) == numbers.size
  for id in Set.of(history.changes.flat_map(change => change.ids)) {
    listed = sam.get("/changes?pipe={id}&limit=1000")
    expect List.filled_by(listed.int_at("changes.size"), i => listed.int_at("changes.{i}.number"))
      == numbers.filter(number => history.changes[number].ids.has(id)).reversed()
    for number in 0..history.changes.size {
      expect_listing(sam.get("/pipes/{id}/records?as_of={number}"), history.pipe(number, id))
    }
  }
}
