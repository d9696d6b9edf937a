import ./example
import ./helpers { Sample, at, four_years, three_years, triangle_of }

test "factors are weighted by volume, and fill in the corner" {
  projection = project(three_years(), Choices {})
  expect projection.factors[0] == :learned(Growth { from: 300, to: 600 })
  expect projection.figures(2, :cumulative) == [:actual(300), :projected(600), :projected(660)]
  expect projection.figures(1, :yearly) == [:actual(200), :actual(250), :projected(45)]
  expect projection.outcome() == :needed(405)
}

test "Taylor and Ashe's triangle needs 18,680,856, as Mack (1993) found" {
  expect project(example.taylor_ashe(), Choices {}).outcome() is :needed(amount)
    and amount.to_int(:half_up) == 18_680_856
}

test "each projected total is rounded to the cent, and half a cent goes up" {
  expect project(triangle_of(["2 3", "0.03"]), Choices {}).futures[1].totals == [0.05]
}

test "an excluded ratio is left out of both sums" {
  projection = project(three_years(), Choices { excluded: Set.of([at(2002, 0)]) })
  expect projection.factors[0] == :learned(Growth { from: 100, to: 150 })
  expect projection.outcome() == :needed(240)
}

test "a ratio from zero isn't usable" {
  paid = triangle_of(["0 150 165", "200 300", "300"])
  expect factor(paid, Choices {}, 0) == :learned(Growth { from: 200, to: 300 })
  expect project(triangle_of(["0 5", "7"]), Choices {}).outcome() == :blocked(:needs_judgment(0))
}

test "an average takes the newest usable ratios, or all of them if there are fewer" {
  (count, growth) = each(
    (1, Growth { from: 100, to: 300 }),
    (2, Growth { from: 300, to: 650 }),
    (3, Growth { from: 400, to: 800 }),
    (99, Growth { from: 400, to: 800 }),
  )

  var choices = Choices {}
  choices.selections.averages[0] = count
  expect factor(four_years(), choices, 0) == :averaged(growth)
  expect factor(four_years(), choices, 1) == :learned(Growth { from: 500, to: 550 })
}

test "a ratio that's excluded, starts from zero or isn't entered takes up no place in an average" {
  var choices = Choices { excluded: Set.of([at(2003, 0)]) }
  choices.selections.averages[0] = 2
  paid = triangle_of(["1 2", "10 20", "100 200", "0 2000", "10000 30000", "7", "7"])
  expect factor(paid, choices, 0) == :averaged(Growth { from: 10_010, to: 30_020 })
}

test "a column with no usable ratios stops the projection until it's judged" {
  var choices = Choices { excluded: Set.of([at(2001, 1)]) }
  projection = project(three_years(), choices)
  expect projection.figures(2, :cumulative) == [:actual(300), :projected(600), :unknown]
  expect projection.outcome() == :blocked(:needs_judgment(1))
  choices.judgments[1] = 1.2
  expect project(three_years(), choices).outcome() == :needed(510)
}

test "a judgment gives way to usable ratios" {
  var choices = Choices {}
  choices.judgments[1] = 9
  expect project(three_years(), choices).outcome() == :needed(405)
}

test "a past payment that isn't entered is asked for, and not projected" {
  projection = project(triangle_of(["0 0 165", "200 450", ""]), Choices {})
  expect projection.figures(2, :yearly) == [:missing, :unknown, :unknown]
  expect projection.outcome() == :blocked(:missing(at(2003, 0)))
}

test "a projection that outgrows the largest total is reported" {
  paid = triangle_of(["0.01 99999999999999", each("0.02", "99999999999999")])
  expect project(paid, Choices {}).outcome() == :blocked(:too_large)
}

test "a judged total is rounded to the cent, however large it is" {
  var choices = Choices {}
  choices.judgments[0] = 1.000001
  expect project(triangle_of(["0 0", "5000"]), choices).futures[1].totals == [5000.01]
  expect project(triangle_of(["0 0", "99999000004999.99"]), choices).futures[1].totals
    == [99_999_100_003_999.99]
}

test "a total for later is rounded and limited like any other" {
  var choices = Choices {}
  choices.selections.tail = Tail { factor: 1.5, last_age: 1 }
  expect project(triangle_of(["0.03 0.03", "1"]), choices).futures[0].totals == [0.05]
  expect project(triangle_of(["1 66666666666666.66", "0"]), choices).outcome() is :needed(_)
  expect project(triangle_of(["1 66666666666666.67", "0"]), choices).outcome()
    == :blocked(:too_large)
}

test "a tail for another last age leaves no estimate, and waits for payments and judgments" {
  var choices = Choices {}
  given_for = each(1, 3)
  choices.selections.tail = Tail { factor: 1.05, last_age: given_for }
  expect project(three_years(), choices).outcome() == :blocked(:stale_tail(given_for))
  expect project(triangle_of(["1 2 3", "1", "1"]), choices).outcome()
    == :blocked(:missing(at(2002, 1)))
  expect project(triangle_of(["0 2 3", "0 2", "1"]), choices).outcome()
    == :blocked(:needs_judgment(0))
}

test "every total and the estimate are the model's" (sample: Sample) {
  (projection, model) = (sample.study().project(), sample.model())
  for index, row in model.filled() {
    expect projection.totals(index).map(total => i128(total.units)) == row
  }

  expected: Outcome = if model.estimate() is some(cents) {
    :needed(Money.units(Int(cents)))
  } else if model.awaited_judgment() is some(age) {
    :blocked(:needs_judgment(age))
  } else {
    :blocked(:too_large)
  }

  expect projection.outcome() == expected
}
