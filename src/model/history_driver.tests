// This driver makes and undoes changes and sends late batches, and compares the whole history.
import server/scenarios { Reply, TestClient, kill, start }
import ../scenes {
  carried, erase, expect_conflict, last_change, log_in, refusal, set_up_network, undo, with_server,
}
import ./pipe { Batch, Fact, Pick, Pipe, Record, Small, array }
import ./writes { Write, pressure, send_add, send_rename, set_up_properties }

with scenarios

// A first number picks a pipe or a change. A Pick is one of a few names, so that they're often in
// use.
type Step =
  | write(Small, Write)

  // `write` can be either of these too. They're here again so that they're drawn more often, since
  // late batches need reroutes, and undos and the past are hardest where distances move.
  | extra_reroute(Small, Small, Small, Small)
  | extra_cut(Small, Small, Small)
  | late(Small, Small, [Record; 2])
  | add(Pick)
  | rename(Small, Pick)
  | delete(Small)
  | undo_any(Small)
  | step_back(Small)
  | step_back_on(Small)
  | define_pressure_again

// A change, with a whole copy of the network that it left. `lost` has the values of its first pipe.
data Change {
  kind: Text,
  ids: List<Text>,
  lost: List<Fact>,
  left: List<Pipe>,
  undoes: Int? = none,
  undone_by: Int? = none,
}

// `changes` is by number, so the first is the empty network. Changes up to `pressure_since` had an
// older definition of pressure.
data History { changes: List<Change>, pressure_since: Int = 0 }

fn History.numbers(self) -> List<Int> { List.filled_by(@changes.size - 1, i => i + 1) }

fn History.pipes(self) -> List<Pipe> { @changes[@changes.size - 1].left }

fn History.pipe(self, number: Int, id: Str) -> Pipe? {
  @changes[number].left.first_where(pipe => pipe.id == id)
}

fn History.stands(self, number: Int) -> Bool {
  @changes[number].undoes is none and @changes[number].undone_by is none
}

// Whether pipes that replace those with these ids would have another pipe's name.
fn History.is_taken(self, ids: [Text], saved: [Pipe]) -> Bool {
  names = (@pipes().filter(pipe => not ids.has(pipe.id)) + saved).map(pipe => pipe.name)
  Set.of(names).size < names.size
}

// Checks the reply to a write that replaces the pipes with these ids, and adds it if it's a change.
fn History.expect_change(
  edit self,
  reply: Reply,
  kind: Str,
  ids: [Text],
  saved: [Pipe],
  lost: [Fact],
) {
  if @is_taken(ids, saved) {
    expect refusal(reply) == "409 taken"
    return
  }

  expect reply.status() is 200..=204
  left = @pipes().filter(pipe => not ids.has(pipe.id)) + saved
  @changes.push(Change { kind, ids, lost, left })
}

fn History.write(edit self, pipe: Pipe, write: Write, sam: TestClient) {
  (reply, left) = write.send(pipe, pipe.revision, sam)
  if left.is_empty() {
    expect reply.status() == 400
    return
  }

  (kind, lost) = match write {
    :record(_) | :record_one(_) => ("record", pipe.facts_not_on(left[0]))
    :erase(_) => ("erase", pipe.facts_not_on(left[0]))
    :reroute(a, b, _) => {
      (from, to) = pipe.section(a, b)
      ("reroute", pipe.facts_dug_up(from, to))
    }
    :cut(a, _) => {
      from = a % pipe.length
      ("cut", pipe.facts_dug_up(from, from + pipe.length - left.sum(piece => piece.length)))
    }
  }

  @expect_change(reply, kind, left.map(each => each.id), left, lost)
}

// Carries a batch from a few revisions back, which may be one too many.
fn History.send_late(edit self, pipe: Pipe, back: Int, records: [Record], sam: TestClient) {
  count = back % (pipe.reroutes.size + 2)
  reroutes = pipe.reroutes.last_items(count)
  blank = Pipe { ..pipe, length: reroutes.first()?.length else pipe.length, facts: [] }
  var measured = copy blank, next = copy pipe
  revision = pipe.revision - count
  reply = carried(sam, pipe.path(), measured.apply(records, false), revision)
  if count > reroutes.size {
    expect refusal(reply) == "409 stale_revision"
    return
  }

  places = records.map(sent => blank.facts_carried(sent, reroutes))
  if places.find_where(facts => facts.is_empty()) is some(i) {
    return expect_conflict(reply, "place_replaced", i)
  }

  if places.find_where(facts => {
    facts.any(fact => not pipe.facts.has(fact) and pipe.is_named_after(revision, fact))
  }) is some(i) {
    return expect_conflict(reply, "newer_work", i)
  }

  named = places.flat_map(facts => facts)
  for fact in named {
    next.facts.retain(other => {
      other != if fact.property.is_single { Fact { ..fact, pick: other.pick } } else { fact }
    })

    next.facts.push(fact)
  }

  next.batches.push(Batch { revision, named })
  @expect_change(reply, "record", [pipe.id], [next], pipe.facts_not_on(next))
}

fn History.undo(edit self, number: Int, sam: TestClient, ada: TestClient) {
  mistake = copy @changes[number]
  if mistake.kind == "delete" { expect undo(sam, number).status() == 403 }
  reply = undo(if mistake.kind == "delete" { ada } else { sam }, number)
  if mistake.kind == "add" or not @stands(number) {
    expect refusal(reply) == "409 cannot_undo"
    return
  }

  in_the_way = @numbers().filter(later => {
    later > number and @stands(later) and @changes[later].ids.any(id => mistake.ids.has(id))
  })

  if not in_the_way.is_empty() {
    expect refusal(reply) == "409 not_latest"
    expect in_the_way.any(later => reply.text_at("message").contains("change {later} "))
    return
  }

  var restored = @pipe(number - 1, mistake.ids[0]) else panic("it wasn't an add")
  var lost = List<Fact>()
  if @pipe(@changes.size - 1, restored.id) is some(now) {
    is_work = mistake.kind is "reroute" | "cut"
    restored.revision = now.revision + if is_work { 1 } else { 0 }
    restored.reroutes = if is_work { [] } else { now.reroutes }
    if not is_work { lost = now.facts_not_on(restored) }
  }

  is_gone = number <= @pressure_since and mistake.lost.any(fact => fact.property is :pressure)
  if is_gone and not @is_taken(mistake.ids, [restored]) {
    expect refusal(reply) == "409 property_gone"
    return
  }

  own = @changes.size
  @expect_change(reply, "undo", mistake.ids, [restored], lost)
  if reply.status() != 201 { return }
  @changes[own].undoes = number
  @changes[number].undone_by = own
}

// Tries to undo the last few changes that stand, of those that pass a test.
fn History.step_back(
  edit self,
  count: Int,
  sam: TestClient,
  ada: TestClient,
  f: fn(Change) -> Bool,
) {
  standing = @numbers().filter(number => @stands(number) and f(@changes[number]))
  for number in reverse standing.last_items(count) { @undo(number, sam, ada) }
}

fn History.add(edit self, name: Str, sam: TestClient) {
  (reply, added) = send_add(name, 12, sam)
  @expect_change(reply, "add", [added.id], [added], [])
}

fn History.define_pressure_again(edit self, ada: TestClient) {
  for pipe in @pipes() {
    (gone, facts) = (
      pipe.facts.filter(it => it.property is :pressure),
      pipe.facts.filter(it => it.property is not :pressure),
    )
    if gone.is_empty() { continue }
    written = gone.map(fact => "pressure {fact.spot}").join(",")
    reply = erase(ada, pipe.path(), written, pipe.revision)
    @expect_change(reply, "erase", [pipe.id], [Pipe { ..pipe, facts }], gone)
  }

  expect ada.delete("/properties/pressure").status() == 204
  expect ada.post("/properties", pressure).status() == 201
  @pressure_since = @changes.size - 1

  // What was named so far was another property, even if an undo goes back to then.
  for edit change in @changes {
    for edit pipe in change.left {
      for edit batch in pipe.batches { batch.named.retain(it => it.property is not :pressure) }
    }
  }
}

fn History.follow(edit self, step: Step, sam: TestClient, ada: TestClient) {
  pipes = @pipes()
  if pipes.is_empty() { return @add("Mill Lane", sam) }
  match step {
    :write(which, write) => @write(pipes[which % pipes.size], write, sam)
    :extra_reroute(which, a, b, c) => @write(pipes[which % pipes.size], :reroute(a, b, c), sam)
    :extra_cut(which, a, b) => @write(pipes[which % pipes.size], :cut(a, b), sam)
    :late(which, back, records) => @send_late(pipes[which % pipes.size], back, records, sam)
    :add(pick) => @add("Lane {pick}", sam)
    :rename(which, pick) => {
      (reply, renamed) = send_rename(pipes[which % pipes.size], "Lane {pick}", sam)
      @expect_change(reply, "rename", [renamed.id], [renamed], [])
    }
    :delete(which) => {
      pipe = pipes[which % pipes.size]
      @expect_change(ada.delete(pipe.path()), "delete", [pipe.id], [], pipe.facts)
    }
    :undo_any(back) => @undo(max(@changes.size - 1 - back, 1), sam, ada)
    :step_back(count) => @step_back(count % 4 + 1, sam, ada, _ => true)
    :step_back_on(which) =>
      @step_back(3, sam, ada, change => change.ids.has(pipes[which % pipes.size].id))
    :define_pressure_again => @define_pressure_again(ada)
  }
}

fn expect_listing(reply: Reply, wanted: Pipe?) {
  if wanted is some(pipe) {
    expect reply.body == "\{\"pipe\":{pipe.summary()},\"records\":{pipe.records()}}"
  } else {
    expect reply.status() == 404
  }
}

fn or_null(number: Int?) -> Text {
  if number is some(given) { "{given}" } else { "null" }
}

fn History.compare_change(self, number: Int, sam: TestClient) {
  (change, shown) = (@changes[number], sam.get("/changes/{number}"))
  expect shown.text_at("type") == change.kind
  expect shown.json_at("pipes") == array(change.ids.map(id => "\"{id}\""))
  expect shown.json_at("undone_by") == or_null(change.undone_by)
  if change.undoes is some(undone) { expect shown.int_at("undoes") == undone }

  was = @pipe(number - 1, change.ids[0])
  expect shown.json_at("lost")
    == (was.map(pipe => Pipe { ..pipe, facts: change.lost }.records()) else "[]")
}

// Compares today's pipes after each step, and at the end every change and each pipe's whole past.
fn follow_history(surveyed: [Record; 6], steps: [Step], sam: TestClient, ada: TestClient) {
  set_up_properties(ada)
  var history = History { changes: [Change { kind: "", ids: [], lost: [], left: [] }] }
  history.add("High Street", sam)
  history.follow(:write(0, :record(surveyed)), sam, ada)
  for step in steps {
    history.follow(step, sam, ada)
    expect sam.get("/pipes").int_at("pipes.size") == history.pipes().size
    for pipe in history.pipes() { expect_listing(sam.get("{pipe.path()}/records"), pipe) }
  }

  kill()
  start([])
  numbers = history.numbers()
  for number in numbers { history.compare_change(number, sam) }
  expect last_change(sam) == numbers.size
  for id in Set.of(history.changes.flat_map(change => change.ids)) {
    listed = sam.get("/changes?pipe={id}&limit=1000")
    expect List.filled_by(listed.int_at("changes.size"), i => listed.int_at("changes.{i}.number"))
      == numbers.filter(number => history.changes[number].ids.has(id)).reversed()
    for number in 0..history.changes.size {
      expect_listing(sam.get("/pipes/{id}/records?as_of={number}"), history.pipe(number, id))
    }
  }
}

test "changes, undos and every pipe's past agree with a model that keeps whole copies" (
  surveyed: [Record; 6],
  steps: [Step; 40],
) {
  with_server(() => {
    ada = log_in("ada")
    follow_history(surveyed, steps, set_up_network(ada), ada)
  })
}

// The test above seldom has several reroutes in a row, so each round here adds one.
data Round {
  reroute: (Small, Small, Small),
  erased: [Record; 2],
  batches: [(Small, [Record; 2]); 4],
  undoes: Bool,
}

fn Round.steps(self) -> List<Step> {
  (a, b, c) = @reroute
  var steps: List<Step> = [:write(0, :reroute(a, b % 4, c % 4)), :write(0, :erase(@erased))]
  for (back, records) in @batches { steps.push(:late(0, back, records)) }
  if @undoes { steps.push(:step_back(0)) }
  steps
}

test "a late batch records what would be left of it if it had been sent in time" (
  surveyed: [Record; 6],
  rounds: [Round; 6],
) {
  with_server(() => {
    ada = log_in("ada")
    follow_history(surveyed, rounds.flat_map(it => it.steps()), set_up_network(ada), ada)
  })
}
