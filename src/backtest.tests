import ./helpers { at, triangle_of, with_next_diagonal }

fn tested() -> Study { Study.new(with_next_diagonal()) }

test "a forecast is compared over the ages that have been paid since" {
  lines = run(tested(), 2003, false)
  expect lines.map(line => line.span) == [
    none,
    some(Span { from_age: 1, to_age: 2, comparison: Comparison { forecast: 45, actual: 50 } }),
    some(Span { from_age: 0, to_age: 1, comparison: Comparison { forecast: 300, actual: 400 } }),
  ]
  expect total(lines) == some(Comparison { forecast: 345, actual: 450 })
}

test "all the years since the test year are compared together" {
  paid = triangle_of(["100 150 165 170 171", "200 450 500 510", "300 700 720", "400 800", "5"])
  expect run(Study.new(paid), 2003, false)[2].span
    == some(Span { from_age: 0, to_age: 2, comparison: Comparison { forecast: 360, actual: 420 } })
}

test "a net recovery since the test year is a negative amount paid" {
  paid = triangle_of(["100 90 90", "200 150", "300"])
  expect total(run(Study.new(paid), 2002, false)) == some(Comparison { forecast: -20, actual: -50 })
}

test "a payment that isn't entered yet isn't compared" {
  expect total(run(tested().after(:erase(at(2003, 1))), 2003, false))
    == some(Comparison { forecast: 45, actual: 50 })
}

test "ages that no year had reached aren't compared" {
  expect total(run(tested(), 2002, false)) == some(Comparison { forecast: 100, actual: 250 })
}

test "exclusions count only if they're asked for" {
  without = tested().after(:toggle_ratio(at(2002, 0)))
  expect total(run(without, 2003, false))?.forecast == some(345)
  expect total(run(without, 2003, true))?.forecast == some(195)
}

test "a column that had no usable ratios isn't filled by a later ratio or a judgment" {
  judged = Study.new(triangle_of(["0 150 165", "200 450", "300"])).after(:judge(0, 2))
  lines = run(judged, 2002, each(false, true))
  expect lines[1].obstacle == some(:needs_judgment(0)) and total(lines) is none
}
