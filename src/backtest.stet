// Tests the method against the past: project from the end of an earlier year, and compare that with
// what has been paid since.
import ./ladder { Choices, Obstacle, Projection, Selections }
import ./money { Money }
import ./study { Study }
import ./triangle { Age, Cell, Triangle, Year }

// A test needs two years to learn from, and one to compare with.
pub fn can_test(paid: Triangle, year: Int) -> Bool { paid.first_year < year < paid.latest_year() }

// Today's judgments, overrides and tail are never used, since they're figures that were chosen with
// hindsight. Exclusions and averages only say which ratios count, and `filters_ratios` uses those.
fn forecast(current: Study, year: Year, filters_ratios: Bool) -> Projection {
  require can_test(current.paid, year)

  // It's what the program would have projected then.
  claim result.paid == current.paid.as_of(year)
  claim result.factors.size == result.paid.last_age()
  claim every age, factor in result.factors {
    excluded = if filters_ratios { current.choices.excluded } else { Set() }
    averages = if filters_ratios { current.choices.selections.averages } else { Map() }
    choices = Choices { excluded, selections: Selections { averages } }
    factor == ladder.factor(current.paid.as_of(year), choices, age)
  }

  var choices = Choices {}
  if filters_ratios {
    choices.excluded = current.choices.excluded
    choices.selections.averages = current.choices.selections.averages
  }

  ladder.project(current.paid.as_of(year), choices)
}

spec fn have_same_filters(a: Choices, b: Choices) -> Bool {
  identical(a.excluded, b.excluded) and identical(a.selections.averages, b.selections.averages)
}

// Two studies whose payments agree up to a year get the same forecast from that year, however their
// later payments, judgments, overrides and tails differ.
pub proof fn forecast_has_no_hindsight(a: Study, b: Study, year: Year, filters_ratios: Bool) {
  require can_test(a.paid, year), can_test(b.paid, year), a.paid.first_year == b.paid.first_year
  require every cell: Cell {
    cell.year + cell.age > year
      or a.paid.entry(cell, :cumulative) == b.paid.entry(cell, :cumulative)
  }

  require not filters_ratios or have_same_filters(a.choices, b.choices)

  claim forecast(a, year, filters_ratios) == forecast(b, year, filters_ratios)

  spec count = year - a.paid.first_year + 1
  prove every index in 0..count {
    a.paid.as_of(year).rows[index] == b.paid.as_of(year).rows[index]
  } by {
    same_entries_same_row(a.paid.as_of(year), b.paid.as_of(year), index)
  }

  // So both forecasts start from the same triangle.
  prove identical(a.paid.as_of(year), b.paid.as_of(year))
}

proof fn same_entries_same_row(a: Triangle, b: Triangle, index: Size) {
  require a.first_year == b.first_year, a.rows.size == b.rows.size, index < a.rows.size
  require every cell: Cell { a.entry(cell, :cumulative) == b.entry(cell, :cumulative) }

  claim a.rows[index] == b.rows[index]

  prove every age in 0..a.rows.size { a.rows[index].get(age) == b.rows[index].get(age) } by {
    same_entry(a, b, Cell { year: a.first_year + index, age })
  }

  spec shorter = min(a.rows[index].size, b.rows[index].size)
  if shorter < a.rows.size {
    same_entry(a, b, Cell { year: a.first_year + index, age: shorter })
  }
}

proof fn same_entry(a: Triangle, b: Triangle, cell: Cell) {
  require a.first_year == b.first_year, a.has_year(cell.year), b.has_year(cell.year)
  require a.entry(cell, :cumulative) == b.entry(cell, :cumulative)

  claim a.rows[cell.year - a.first_year].get(cell.age)
    == b.rows[cell.year - a.first_year].get(cell.age)
}

// What was forecast to be paid over some ages, and what was paid over those same ages.
pub data Comparison { forecast: Money, actual: Money }

pub fn Comparison.miss(self) -> Money { @forecast - @actual }

pub data Span { from_age: Age, to_age: Age, comparison: Comparison }

// One accident year. Its span runs as far as there's both a forecast and a payment to compare.
pub data Line { year: Year, span: Span?, obstacle: Obstacle? }

pub fn run(current: Study, year: Year, filters_ratios: Bool) -> List<Line> {
  require can_test(current.paid, year)

  claim result.size == year - current.paid.first_year + 1
  claim every index, line in result {
    past = forecast(current, year, filters_ratios)
    line.year == current.paid.first_year + index
      and line.obstacle == past.futures[index].obstacle
      and compares(past, current.paid, index, line.span)
  }

  past = forecast(current, year, filters_ratios)
  List.filled_by(past.futures.size, index => Line {
    year: past.paid.first_year + index,
    span: span_of(past, current.paid, index),
    obstacle: past.futures[index].obstacle,
  })
}

// Whether the span runs from the test year to the last age that's both projected and paid, and
// gives the growth in each total over those ages. That's below zero after a net recovery.
spec fn compares(past: Projection, paid: Triangle, index: Int, span: Span?) -> Bool {
  known = past.paid.rows.get(index) else return false
  actual = paid.rows.get(index) else return false
  projected = known + past.futures[index].totals
  from_age = past.paid.rows.size - 1 - index
  to_age = min(projected.size, actual.size) - 1
  compared = span else return to_age <= from_age

  compared.from_age == from_age < to_age
    and compared.to_age == to_age
    and compared.comparison.forecast.units == projected[to_age].units - actual[from_age].units
    and compared.comparison.actual.units == actual[to_age].units - actual[from_age].units
}

// So what's shown has no hindsight either. Later payments only decide how many ages are compared.
pub proof fn run_has_no_hindsight(a: Study, b: Study, year: Year, filters_ratios: Bool) {
  require can_test(a.paid, year), can_test(b.paid, year), a.paid.first_year == b.paid.first_year
  require every cell: Cell {
    cell.year + cell.age > year
      or a.paid.entry(cell, :cumulative) == b.paid.entry(cell, :cumulative)
  }

  require not filters_ratios or have_same_filters(a.choices, b.choices)

  claim every index, line in run(a, year, filters_ratios) {
    other = run(b, year, filters_ratios)[index]
    line.obstacle == other.obstacle
      and if line.span is some(x) and other.span is some(y) and x.to_age == y.to_age {
        x.comparison.forecast == y.comparison.forecast
      }
  }

  forecast_has_no_hindsight(a, b, year, filters_ratios)
}

fn span_of(past: Projection, paid: Triangle, index: Size) -> Span? {
  known = past.paid.rows[index]
  projected = past.futures[index].totals
  since = paid.rows[index][known.size..]
  steps = min(projected.size, since.size)
  if steps == 0 { return none }

  from_age = known.size - 1
  start = known[from_age]
  comparison = Comparison {
    forecast: projected[steps - 1] - start,
    actual: since[steps - 1] - start,
  }

  Span { from_age, to_age: from_age + steps, comparison }
}

// Returns none if no accident year could be compared.
pub fn total(lines: [Line]) -> Comparison? {
  claim (result is none) == every line in lines { line.span is none }
  claim if result is some(all) {
    all.forecast.units == lines.sum(line => (line.span?.comparison.forecast else 0).units)
      and all.actual.units == lines.sum(line => (line.span?.comparison.actual else 0).units)
  }

  compared = lines.filter_map(line => line.span?.comparison)
  if compared.is_empty() { return none }
  Comparison {
    forecast: compared.sum(one => one.forecast),
    actual: compared.sum(one => one.actual),
  }
}
