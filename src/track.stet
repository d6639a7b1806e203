// A track gives every spot along a line exactly one value. Spot x is the centimeter that starts x
// centimeters from the start.

import server/store

// The spots from `from` up to `to`, which isn't included.
pub data Run<V> { from: Size, to: Size, value: V }

pub type Track<V: Key + Copy + Owned> { pub readonly runs: List<Run<V>>, pub readonly length: Size }
  // The runs cover the line with no gaps and no overlaps.
  claim @length == if @runs.is_empty() { 0 } else { @runs[@runs.size - 1].to }
  claim @runs.is_empty() or @runs[0].from == 0
  claim every run in @runs { run.from < run.to <= @length }
  claim every i in 1..@runs.size { @runs[i - 1].to == @runs[i].from }

  // Touching runs with equal values are joined.
  claim every i in 1..@runs.size { @runs[i - 1].value != @runs[i].value }

pub Track<V: store.Row> is store.Row

// The position of the run that holds a spot.
pub spec fn Track.run_at(self, spot: Int) -> Int {
  opaque

  require 0 <= spot < @length
  claim 0 <= result < @runs.size and @runs[result].from <= spot < @runs[result].to

  @runs.find_where(run => spot < run.to) else 0
}

pub spec fn Track.at(self, spot: Int) -> V {
  require 0 <= spot < @length

  @runs[@run_at(spot)].value
}

// No spot is in two runs.
pub proof fn runs_are_apart<V: Key + Copy + Owned>(track: Track<V>) {
  claim every i, run in track.runs {
    every spot in run.from..run.to { track.run_at(spot) == i }
  }

  prove every j in 0..track.runs.size {
    every i in 0..j { track.runs[i].to <= track.runs[j].from }
  }
}

pub fn empty<V: Key + Copy + Owned>() -> Track<V> {
  claim result.length == 0

  Track { runs: [], length: 0 }
}

// Lengthens the track to `to`, and gives the new spots this value.
pub fn Track.extend_to(edit self, to: Size, take value: V) {
  require @length <= to
  claim @length == to
  claim every spot in 0..old @length { @at(spot) == (old self).at(spot) }
  claim every spot in old @length..to { @at(spot) == old value }

  if to == @length { return }
  count = @runs.size
  if count > 0 and @runs[count - 1].value == value {
    @runs[count - 1].to = to
  } else {
    @runs.push(Run { from: @length, to, value })
  }

  @length = to
  proof runs_are_apart(self)
}

// Adds the spots of `source` from `from` up to `to` at the end.
pub fn Track.append(edit self, source: Track<V>, from: Size, to: Size) {
  require from <= to <= source.length
  claim @length == old @length + to - from
  claim every spot in 0..old @length { @at(spot) == (old self).at(spot) }
  claim every spot in old @length..@length { @at(spot) == source.at(spot - old @length + from) }

  proof runs_are_apart(source)
  start = @length
  for i, run in source.runs {
    invariant @length
      == start + (if i == 0 { 0 } else { max(min(source.runs[i - 1].to, to) - from, 0) })

    if from < run.to and run.from < to { @extend_to(start + min(run.to, to) - from, run.value) }
  }
}

pub fn filled<V: Key + Copy + Owned>(length: Size, take value: V) -> Track<V> {
  claim result.length == length
  claim every spot in 0..length { result.at(spot) == old value }

  var track = empty<V>()
  track.extend_to(length, value)
  track
}

// Changes the value of each spot from `from` up to `to`.
pub fn Track.change(edit self, from: Size, to: Size, f: pure fn(V) -> V) {
  require from <= to <= @length
  claim @length == old @length
  claim every spot in from..to { @at(spot) == f((old self).at(spot)) }
  claim every spot in 0..@length { from <= spot < to or @at(spot) == (old self).at(spot) }

  if from == to { return }

  // Only these runs are rebuilt. They have the spot on each side too, which may be joined to.
  (first, last) = (@find_run(max(from - 1, 0)), @find_run(min(to, @length - 1)))
  proof runs_are_apart(self)
  var changed = empty<V>()
  for i in first..last + 1 {
    invariant changed.length == if i == first { 0 } else { @runs[i - 1].to }
    invariant every spot in from..min(to, changed.length) { changed.at(spot) == f(@at(spot)) }
    invariant every spot in 0..changed.length {
      from <= spot < to or changed.at(spot) == @at(max(spot, @runs[first].from))
    }

    invariant if i > first > 0 { changed.runs[0].value == @runs[first].value }

    run = @runs[i]
    (start, end) = (max(from, run.from), min(to, run.to))
    if start < end {
      if run.from < start { changed.extend_to(start, run.value) }
      changed.extend_to(end, f(run.value))
    }

    if changed.length < run.to { changed.extend_to(run.to, run.value) }
  }

  proof runs_are_apart(changed)
  @replace_runs(first, last, changed)
}

// Whether the value of any spot from `from` up to `to` passes a test.
pub fn Track.any_in(self, from: Size, to: Size, f: pure fn(V) -> Bool) -> Bool {
  require from < to <= @length
  claim result == any spot in from..to { f(@at(spot)) }

  proof runs_are_apart(self)
  prove every i in @run_at(from)..@run_at(to - 1) + 1 {
    from <= max(from, @runs[i].from) < to and @at(max(from, @runs[i].from)) == @runs[i].value
  }

  @runs[@find_run(from)..@find_run(to - 1) + 1].any(run => f(run.value))
}

fn Track.find_run(self, spot: Size) -> Size {
  require spot < @length
  claim result == @run_at(spot)

  @runs.partition_point(run => run.to <= spot)
}

// Replaces the runs from `first` through `last` with those of `source`, whose first run reaches
// back over all the spots before them. The values at both ends stay, so nothing has to be joined.
fn Track.replace_runs(edit self, first: Size, last: Size, take source: Track<V>) {
  require first <= last < @runs.size, source.length == @runs[last].to
  require @runs[first].from < source.runs[0].to
  proved require first == 0 or source.runs[0].value == @runs[first].value
  proved require last == @runs.size - 1
    or source.runs[source.runs.size - 1].value == @runs[last].value
  spec start = (old self).runs[first].from
  claim @length == old @length
  claim every spot in 0..@length {
    @at(spot)
      == if start <= spot < old source.length { (old source).at(spot) } else { (old self).at(spot) }
  }

  proof {
    runs_are_apart(self)
    runs_are_apart(source)
  }

  var runs = take source.runs
  runs[0].from = @runs[first].from
  @runs.replace_range(first, last + 1, runs)
  proof runs_are_apart(self)
}

pub fn Track.map<V, W: Key + Copy + Owned>(self, f: pure fn(V) -> W) -> Track<W> {
  claim result.length == @length
  claim every spot in 0..@length { result.at(spot) == f(@at(spot)) }

  proof runs_are_apart(self)
  var mapped = empty<W>()
  for i, run in @runs {
    invariant mapped.length == if i == 0 { 0 } else { @runs[i - 1].to }
    invariant every spot in 0..mapped.length { mapped.at(spot) == f(@at(spot)) }

    mapped.extend_to(run.to, f(run.value))
  }

  mapped
}

// Lays two tracks side by side, and works out each spot's value from theirs.
pub fn Track.combine<V, U: Key + Copy + Owned, W: Key + Copy + Owned>(
  self,
  other: Track<U>,
  f: pure fn(V, U) -> W,
) -> Track<W> {
  require other.length == @length
  claim result.length == @length
  claim every spot in 0..@length { result.at(spot) == f(@at(spot), other.at(spot)) }

  proof {
    runs_are_apart(self)
    runs_are_apart(other)
  }

  var combined = empty<W>(), i = 0, j = 0
  while combined.length < @length {
    invariant if combined.length < @length {
      0 <= i < @runs.size
        and @runs[i].from <= combined.length < @runs[i].to
        and 0 <= j < other.runs.size
        and other.runs[j].from <= combined.length < other.runs[j].to
    }

    to = min(@runs[i].to, other.runs[j].to)
    combined.extend_to(to, f(@runs[i].value, other.runs[j].value))
    if @runs[i].to == to { i += 1 }
    if other.runs[j].to == to { j += 1 }
  }

  combined
}

// A change may shift all the later runs, so more changes than this are quicker in one pass.
const most_single_changes = 100

// Works out each spot's value from its own and `other`'s, except where `other` is blank.
pub fn Track.merge(edit self, other: Track<V>, blank: V, f: pure fn(V, V) -> V) {
  require other.length == @length
  claim @length == old @length
  claim every spot in 0..@length { other.at(spot) != blank or @at(spot) == (old self).at(spot) }
  claim every spot in 0..@length {
    other.at(spot) == blank or @at(spot) == f((old self).at(spot), other.at(spot))
  }

  if other.runs.size > most_single_changes {
    self = @combine(other, (own, given) => if given == blank { own } else { f(own, given) })
    return
  }

  proof runs_are_apart(other)
  for i, run in other.runs {
    spec done = if i == 0 { 0 } else { other.runs[i - 1].to }

    invariant every spot in 0..@length {
      @at(spot)
        == if spot >= done or other.at(spot) == blank {
          (old self).at(spot)
        } else {
          f((old self).at(spot), other.at(spot))
        }
    }

    if run.value != blank { @change(run.from, run.to, own => f(own, run.value)) }
  }
}

// How many of the spots before `end` have this value, counted one at a time.
pub spec fn Track.spots_with(self, value: V, end: Int) -> Int {
  require 0 <= end <= @length

  if end == 0 { return 0 }
  @spots_with(value, end - 1) + if @at(end - 1) == value { 1 } else { 0 }
}

pub proof fn count_within_run<V: Key + Copy + Owned>(track: Track<V>, i: Int, end: Int) {
  require 0 <= i < track.runs.size and track.runs[i].from <= end <= track.runs[i].to
  decreases end

  spec run = track.runs[i]
  claim every value: V {
    track.spots_with(value, end)
      == track.spots_with(value, run.from) + if value == run.value { end - run.from } else { 0 }
  }

  runs_are_apart(track)
  if end > run.from { count_within_run(track, i, end - 1) }
}

// Returns the number of spots that have each value.
pub fn Track.totals(self) -> Map<V, Int> {
  claim result.values().sum() == @length
  claim every value: V { (result.get(value) else 0) == @spots_with(value, @length) }
  claim every spot in 0..@length { result.has(@at(spot)) }
  claim every _, count in result { count > 0 }

  proof runs_are_apart(self)
  var totals = Map<V, Int>()
  for i, run in @runs {
    spec done = if i == 0 { 0 } else { @runs[i - 1].to }

    invariant totals.values().sum() == done
    invariant every value: V { (totals.get(value) else 0) == @spots_with(value, done) }
    invariant every k in 0..i { totals.has(@runs[k].value) }
    invariant every _, count in totals { count > 0 }

    proof count_within_run(self, i, run.to)
    totals.get_or_insert(run.value, 0) += run.to - run.from
  }

  totals
}
