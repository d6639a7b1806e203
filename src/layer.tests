const single = Form { shape: :stretch, single_valued: true }
const multiple = Form { shape: :stretch, single_valued: false }

fn Layer.listed(self) -> List<(Int, Int, Value)> {
  @stretches().map(stretch => (stretch.from, stretch.to, stretch.value))
}

test "a single value replaces what was there, and joins its equals" {
  var material = unknown(single, 100)
  material.apply(0, 40, :record(:text("iron")))
  material.apply(30, 60, :record(:text("steel")))
  expect material.listed() == [(0, 30, :text("iron")), (30, 60, :text("steel"))]

  material.apply(60, 90, :record(:text("steel")))
  material.apply(0, 100, :erase(:text("iron")))
  expect material.listed() == [(30, 90, :text("steel"))]
}

test "several values overlap, and each is joined by itself" {
  var defects = unknown(multiple, 100)
  defects.apply(0, 40, :record(:text("rust")))
  defects.apply(30, 60, :record(:text("dent")))
  defects.apply(40, 50, :record(:text("rust")))
  expect defects.listed() == [(0, 50, :text("rust")), (30, 60, :text("dent"))]

  // The order in which two values were recorded doesn't keep their runs apart.
  expect defects.track.runs.map(run => run.to) == [30, 50, 60, 100]

  defects.apply(0, 100, :erase_all)
  expect defects.is_blank()
}

test "the values at a spot are in order, and one that's recorded again isn't repeated" {
  var depths = unknown(multiple, 1), defects = unknown(multiple, 1)
  for depth in [10, -3, 9, 10, 0] { depths.apply(0, 1, :record(:number(depth))) }
  expect depths.track.runs[0].value == [:number(-3), :number(0), :number(9), :number(10)]

  for defect in ["rust", "dent", "Rust", "dent"] { defects.apply(0, 1, :record(:text(defect))) }
  expect defects.track.runs[0].value == [:text("Rust"), :text("dent"), :text("rust")]
}
