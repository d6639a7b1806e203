// A slow, plain model of one pipe, to compare the server's replies with. It keeps each centimeter
// by itself, and uses none of the server's code.
import server/scenarios { TestClient }
import ./scenes { add_pipe, add_view, cut, erase, record, recorded, records_json, reroute }

// Distances are taken modulo the pipe's length, and are small so that steps often touch.
pub type Small = Int where 0 <= it <= 12
pub type Material = iron | steel
pub type Defect = dent | rust

pub type Step =
  | lay(Small, Small, Material)
  | forget(Small, Small)
  | find(Small, Small, Defect)
  | mend(Small, Small, Defect)
  | fit_valve(Small)
  | remove_valve(Small)
  | divert(Small, Small, Small)
  | sever(Small, Small)

data Centimeter { material: Text = "", has_dent: Bool = false, has_rust: Bool = false }
data Model { path: Text, revision: Int, centimeters: List<Centimeter>, valves: List<Int> }

fn Model.place(self, a: Int, b: Int) -> (Int, Int) {
  from = a % @centimeters.size
  (from, from + 1 + b % (@centimeters.size - from))
}

fn Model.mark(edit self, from: Int, to: Int, defect: Defect, has_it: Bool) {
  for edit each in @centimeters[from..to] {
    if defect is :dent { each.has_dent = has_it } else { each.has_rust = has_it }
  }
}

// Takes the step on both the model and the server.
fn Model.follow(edit self, step: Step, sam: TestClient, saved_view: Str) {
  length = @centimeters.size
  match step {
    :lay(a, b, material) => {
      (from, to) = @place(a, b)
      for edit each in @centimeters[from..to] { each.material = material.name }
      expect record(sam, @path, "material {from}-{to} {material.name}", @revision).status() == 200
    }
    :forget(a, b) => {
      (from, to) = @place(a, b)
      for edit each in @centimeters[from..to] { each.material = "" }
      expect erase(sam, @path, "material {from}-{to}", @revision).status() == 200
    }
    :find(a, b, defect) => {
      (from, to) = @place(a, b)
      @mark(from, to, defect, true)
      expect record(sam, @path, "defect {from}-{to} {defect.name}", @revision).status() == 200
    }
    :mend(a, b, defect) => {
      (from, to) = @place(a, b)
      @mark(from, to, defect, false)
      expect erase(sam, @path, "defect {from}-{to} {defect.name}", @revision).status() == 200
    }
    :fit_valve(a) => {
      _ = @valves.push_unique(a % (length + 1))
      expect record(sam, @path, "valve {a % (length + 1)} gate", @revision).status() == 200
    }
    :remove_valve(a) => {
      @valves.retain(at => at != a % (length + 1))
      expect erase(sam, @path, "valve {a % (length + 1)}", @revision).status() == 200
    }
    :divert(a, b, c) => {
      (from, to) = @place(a, b)
      expect reroute(sam, @path, from, to, c + 1, @revision).status() == 201
      @revision += 1
      @centimeters = @centimeters[..from] + List.filled(c + 1, Centimeter {}) + @centimeters[to..]
      @valves = @valves.filter(at => at <= from and from > 0)
        + @valves.filter(at => at >= to and to < length).map(at => at - to + from + c + 1)
    }
    :sever(a, b) => {
      from = a % length
      @sever(from, from + b % min(3, length - from + 1), sam, saved_view)
    }
  }
}

// If that leaves two pipes, this checks the first and goes on with the second.
fn Model.sever(edit self, from: Int, to: Int, sam: TestClient, saved_view: Str) {
  (has_first, has_second) = (from > 0, to < @centimeters.size)
  name: Text? = if has_first and has_second { "Beyond" } else { none }
  reply = cut(sam, @path, from, to, name, @revision)
  if to == 0 or not (has_first or has_second) {
    expect reply.status() == 400
    return
  }

  expect reply.status() == 201
  @revision += 1
  first = Model {
    ..self,
    centimeters: @centimeters[..from],
    valves: @valves.filter(at => at <= from),
  }

  second = Model {
    ..self,
    centimeters: @centimeters[to..],
    valves: @valves.filter(at => at >= to and not (has_first and at == from)).map(at => at - to),
  }

  if name is none {
    self = if has_first { first } else { second }
    return
  }

  first.compare(sam, saved_view)
  self = Model { ..second, path: "/pipes/{reply.text_at("new_pipe.id")}", revision: 1 }
  expect sam.patch(@path, "\{\"name\":\"{@path}\"}").status() == 200
}

// Returns the longest stretches whose centimeters all pass.
fn Model.stretches(self, passes: fn(Int, Centimeter) -> Bool) -> List<(Int, Int)> {
  var found = List<(Int, Int)>()
  for x, each in @centimeters {
    if not passes(x, each) { continue }
    if edit found.last() is some(last) and last.1 == x {
      last.1 += 1
    } else {
      found.push((x, x + 1))
    }
  }

  found
}

const condition = `
  {"all":[
    {"not":{"has":{"property":"material","one_of":["steel"]}}},
    {"any":[
      {"near":{"within_cm":2,"of":{"property":"valve"}}},
      {"near":{"within_cm":1,"of":{"property":"defect","one_of":["rust"]}}}]}]}
  `

fn Model.meets_condition(self, x: Int) -> Bool {
  is_near_valve = @valves.any(at => (x - at).abs() <= 2 and (x + 1 - at).abs() <= 2)
  is_near_rust =
    @centimeters[max(x - 1, 0)..min(x + 2, @centimeters.size)].any(each => each.has_rust)
  @centimeters[x].material != "steel" and (is_near_valve or is_near_rust)
}

fn Model.records(self) -> Text {
  var found = List<(Text, Int, Text, Text)>()
  for (property, value) in [
    ("defect", "dent"),
    ("defect", "rust"),
    ("material", "iron"),
    ("material", "steel"),
  ] {
    for (from, to) in @stretches(
      (_, each) => each.material == value
        or (value == "dent" and each.has_dent)
        or (value == "rust" and each.has_rust)
    ) {
      found.push((property, from, value, "{from}-{to}"))
    }
  }

  for at in @valves { found.push(("valve", at, "gate", "{at}")) }
  records_json(
    found.sorted().map(((property, _, value, place)) => "{property} {place} {value}").join(",")
  )
}

fn Model.compare(self, sam: TestClient, saved_view: Str) {
  expect recorded(sam, @path) == @records()

  lengths = sam.get("{@path}/lengths/material")
  var total = lengths.int_at("unknown_cm")
  expect total == @centimeters.count(each => each.material.is_empty())
  for i in 0..lengths.int_at("known.size") {
    (value, length) = (lengths.text_at("known.{i}.values.0"), lengths.int_at("known.{i}.length_cm"))
    expect length == @centimeters.count(each => each.material == value)
    total += length
  }

  expect total == @centimeters.size and sam.get(@path).int_at("length_cm") == total

  matches = sam.get("{saved_view}/matches")
  var listed = List<(Int, Int)>()
  for i in 0..matches.int_at("pipes.size") {
    if "/pipes/{matches.text_at("pipes.{i}.pipe.id")}" != @path { continue }
    for k in 0..matches.int_at("pipes.{i}.stretches.size") {
      stretch = "pipes.{i}.stretches.{k}"
      listed.push((matches.int_at("{stretch}.from_cm"), matches.int_at("{stretch}.to_cm")))
    }
  }

  expect listed == @stretches((x, _) => @meets_condition(x))
}

pub fn follow_and_compare(steps: [Step], sam: TestClient, planner: TestClient) {
  saved_view = add_view(planner, condition)
  var pipe = Model {
    path: add_pipe(sam, "High Street", 12),
    revision: 0,
    centimeters: List.filled(12, Centimeter {}),
    valves: [],
  }

  for step in steps {
    pipe.follow(step, sam, saved_view)
    pipe.compare(sam, saved_view)
  }
}
