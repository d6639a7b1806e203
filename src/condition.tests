import ./property { Form }

const single = Form { shape: :stretch, single_valued: true }
const points = Form { shape: :point, single_valued: true }

fn high_street() -> Survey {
  var known = Survey(1_000)
  known.apply("material", single, 0, 600, :record(:text("iron")))
  known.apply("material", single, 600, 900, :record(:text("steel")))
  known.apply("laid", single, 0, 300, :record(:number(1931)))
  known.apply("laid", single, 300, 900, :record(:number(1960)))
  for at in [0, 450, 550, 1_000] {
    known.apply("valve", points, at, at + 1, :record(:text("gate")))
  }

  known
}

fn found(written: Str) -> List<(Int, Int)> {
  matching = json.decode<Condition>(written).region(high_street())
  region.spans(matching).map(span => (span.from_cm, span.to_cm))
}

expect found(`{"has":{"property":"material"}}`) == [(0, 900)]
expect found(`{"has":{"property":"material","one_of":["steel"]}}`) == [(600, 900)]
expect found(`{"has":{"property":"laid","max":1959}}`) == [(0, 300)]
expect found(`{"has":{"property":"laid","min":1960,"max":1960}}`) == [(300, 900)]
expect found(`{"has":{"property":"surface"}}`) == []
expect found(`{"unknown":"material"}`) == [(900, 1_000)]

test "`not` includes what's unknown" {
  expect found(`{"not":{"has":{"property":"material","one_of":["iron"]}}}`) == [(600, 1_000)]
}

test "`near` reaches both ways, joins what touches and stops at the pipe's ends" {
  expect found(`{"near":{"within_cm":50,"of":{"property":"valve"}}}`)
    == [(0, 50), (400, 600), (950, 1_000)]
  expect found(`{"near":{"within_cm":49,"of":{"property":"valve"}}}`)[1..3]
    == [(401, 499), (501, 599)]
  expect found(`{"near":{"within_cm":10,"of":{"property":"material","one_of":["steel"]}}}`)
    == [(590, 910)]
}

test "conditions combine" {
  (early, valve) = (
    `{"has":{"property":"laid","max":1959}}`,
    `{"near":{"within_cm":200,"of":{"property":"valve"}}}`,
  )
  expect found("\{\"all\":[{early},{valve}]}") == [(0, 200), (250, 300)]
  expect found("\{\"any\":[{early},{valve}]}") == [(0, 750), (800, 1_000)]
}
