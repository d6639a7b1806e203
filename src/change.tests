import ./property { Form }

const several = Form { shape: :stretch, single_valued: false }

// A pipe with 1,000 short defects.
fn dense() -> Pipe {
  var known = Survey(10_000)
  for i in 0..1_000 {
    known.apply("defect", several, i * 10, i * 10 + 5, :record(:number(i)))
  }

  Pipe { name: "High Street", survey: known }
}

fn holding(known: Survey?) -> Pipe? { Pipe { ..dense(), survey: try known } }

// Counts the values that the history keeps for a change, and then for its undo.
fn values_kept(course: Course, later: Pair) -> List<Int?> {
  before = Pair { first: dense() }
  [difference(before, course, later), difference(later, course.reversed(), before)].map(
    earlier => earlier.map(it => it.lost.value_count() + it.gained.value_count())
  )
}

test "a change keeps only the values that it changed, however many it moves or overlaps" {
  expect values_kept(:unmoved, Pair { first: dense() }) == [0, 0]

  var rusty = dense().survey
  rusty.apply("defect", several, 0, 10_000, :record(:text("rust")))
  expect values_kept(:unmoved, Pair { first: holding(rusty) }) == [1, 1]

  // Going back over the undo of a work just does the work again, which takes no values.
  reroute = Reroute { from_cm: 10, to_cm: 20, new_length_cm: 7 }
  rerouted = Pair { first: holding(dense().survey.rerouted(10, 20, 7)) }
  expect values_kept(:rerouted(reroute), rerouted) == [1, 0]

  Pieces { upstream, downstream } = dense().survey.cut(5_000, 5_010)
  pieces = Pair { first: holding(upstream), second: holding(downstream) }
  expect values_kept(:cut(Cut { from_cm: 5_000, to_cm: 5_010 }), pieces) == [1, 0]
}
