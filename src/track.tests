import sim

type Small = Int where 0 <= it <= 3

fn track_of(spots: [Small]) -> Track<Int> {
  var track = empty<Int>()
  for value in spots { track.extend_to(track.length + 1, value) }
  track
}

fn Track.spots(self) -> List<V> {
  @runs.flat_map(run => List.filled(run.to - run.from, run.value))
}

test "a change splits the runs that it cuts, and joins those that become equal" {
  var track = filled(100, 0)
  track.change(20, 60, _ => 1)
  expect track.runs.map(run => (run.from, run.to, run.value))
    == [(0, 20, 0), (20, 60, 1), (60, 100, 0)]

  track.change(60, 100, _ => 1)
  expect track.runs.map(run => (run.from, run.to, run.value)) == [(0, 20, 0), (20, 100, 1)]
}

test "a track acts as a list with an item for each spot" (pairs: List<(Small, Small)>) {
  (left, right) = (pairs.map(pair => pair.0), pairs.map(pair => pair.1))
  expect track_of(left).combine(track_of(right), (a, b) => a + b).spots()
    == pairs.map(((a, b)) => a + b)

  to = Sim.below(left.size + 1)
  from = Sim.below(to + 1)
  var part = empty<Int>()
  part.append(track_of(left), from, to)
  expect part == track_of(left[from..to])
}

// Repeating the spots makes enough runs to be merged in one pass.
test "a merge changes just the spots where the other track isn't blank" (
  pairs: List<(Small, Small)>,
) {
  spots = List.filled(each(1, 60), pairs).flat_map(all => all)
  var merged = track_of(spots.map(pair => pair.0))
  merged.merge(track_of(spots.map(pair => pair.1)), 0, (a, b) => (a + b) / 2)
  expect merged == track_of(spots.map(((a, b)) => if b == 0 { a } else { (a + b) / 2 }))
}
