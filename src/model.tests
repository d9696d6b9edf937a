// The method as a textbook gives it, a column at a time, in cents, with her changes and what the
// screen should say. It shares no code with the program, so that one slip can't change both.

pub data Model {
  first_year: Int,
  // The running totals that are entered, for each accident year.
  rows: List<List<i128>>,
  // The year and the age that each excluded ratio grows from.
  excluded: Set<(Int, Int)> = Set(),
  // In millionths, by age.
  judgments: Map<Int, i128> = Map(),
  // How many of the latest ratios each column uses, by age.
  averages: Map<Int, Int> = Map(),
  // In millionths, by age.
  overrides: Map<Int, i128> = Map(),
  // In millionths, with the last age that it was given for.
  tail: (i128, Int)? = none,
}

const cents_limit: i128 = 10_000_000_000_000_000

// ## The method

// The rows whose ratio in that column is usable, oldest first.
pub fn Model.usable(self, age: Int) -> List<Int> {
  var found = List<Int>()
  for index, row in @rows {
    if row.size > age + 1 and row[age] != 0 and not @excluded.has((@first_year + index, age)) {
      found.push(index)
    }
  }

  found
}

pub fn Model.counted(self, age: Int) -> List<Int> {
  copy @usable(age).last_items(@averages.get(age) else @rows.size)
}

// What the column's ratios give, as a fraction.
pub fn Model.learned(self, age: Int) -> (i128, i128)? {
  counted = @counted(age)
  if counted.is_empty() { return none }
  (counted.sum(index => @rows[index][age + 1]), counted.sum(index => @rows[index][age]))
}

// How many totals a row has once it's carried to the end.
pub fn Model.width(self) -> Int {
  @rows.size + if @tail is none { 0 } else { 1 }
}

fn Model.factor(self, age: Int) -> (i128, i128)? {
  if age == @rows.size - 1 {
    (millionths, given_for) = try @tail
    return if given_for == age { (millionths, 1_000_000) } else { none }
  }

  if @overrides.get(age) is some(millionths) { return (millionths, 1_000_000) }
  @learned(age) else (try @judgments.get(age), 1_000_000)
}

// The rows, each carried forward as far as it can be.
pub fn Model.filled(self) -> List<List<i128>> {
  var square = copy @rows
  for age in 0..@width() - 1 {
    (to, from) = @factor(age) else continue
    for edit row in square[@rows.size - age - 1..] {
      if row.size != age + 1 { continue }
      next = (2 * row[age] * to + from) / (2 * from)
      if next < cents_limit { row.push(next) }
    }
  }

  square
}

pub fn Model.estimate(self) -> i128? {
  square = @filled()
  if square.any(row => row.size < @width()) { return none }
  square.sum(row => row[row.size - 1]) - @rows.sum(row => row[row.size - 1])
}

// The first column that the newest year can't pass, if that's for want of a judgment.
pub fn Model.awaited_judgment(self) -> Int? {
  age = @filled()[@rows.size - 1].size - 1
  if 0 <= age < @rows.size - 1 and @factor(age) is none { age } else { none }
}

// The age that the tail was given for, if that alone stops the newest year.
pub fn Model.stale_tail(self) -> Int? {
  (_, given_for) = try @tail
  if given_for != @rows.size - 1 and @filled()[@rows.size - 1].size == @rows.size {
    given_for
  } else {
    none
  }
}

// What was on the books at the end of an earlier year.
pub fn Model.as_of(self, year: Int, filters_ratios: Bool) -> Model {
  var past = Model { first_year: @first_year, rows: [] }
  for index, row in @rows[..year - @first_year + 1] {
    past.rows.push([])
    for age, total in row {
      if @first_year + index + age <= year { past.rows[index].push(total) }
    }
  }

  if filters_ratios { (past.excluded, past.averages) = (@excluded, @averages) }
  past
}

// Each total that's entered, with its accident year and age.
pub fn Model.payments(self) -> Set<(Int, Int, i128)> {
  var entered = Set<(Int, Int, i128)>()
  for index, row in @rows {
    for age, total in row { entered.add((@first_year + index, age, total)) }
  }

  entered
}

pub fn Model.is_future(self, year: Int, age: Int) -> Bool {
  index = year - @first_year
  0 <= index < @rows.size and index + age >= @rows.size
}

// ## Changes

// Each of these gives the model after a change, or none if that's refused.
pub fn Model.with_payment(self, index: Size, age: Size, is_yearly: Bool, cents: i128) -> Model? {
  if index + age >= @rows.size or age > @rows[index].size { return none }
  var next = copy self
  edit row = next.rows[index]
  total = if is_yearly and age > 0 { row[age - 1] + cents } else { cents }
  if age == row.size { row.push(total) }
  shift = total - row[age]
  for later in age..if is_yearly { row.size } else { age + 1 } { row[later] += shift }
  if row.all(moved => 0 <= moved < cents_limit) { next } else { none }
}

pub fn Model.with_years(self, first: Int, latest: Int) -> Model? {
  if latest <= first { return none }
  var next = Model { ..self, first_year: first, rows: List.filled(latest - first + 1, []) }
  for index, row in @rows {
    year = @first_year + index
    if row.is_empty() { continue }
    if year < first or year + row.size - 1 > latest { return none }
    next.rows[year - first] = row
  }

  next.judgments.retain((age, _) => age < latest - first)
  next.averages.retain((age, _) => age < latest - first)
  next.overrides.retain((age, _) => age < latest - first)
  next
}

pub fn Model.with_average(self, from_age: Int, to_age: Int, count: Int?) -> Model {
  var next = copy self
  for age in from_age..to_age {
    if count is some(latest) {
      next.averages[age] = latest
    } else {
      _ = next.averages.swap_remove(age)
    }
  }

  next
}

// Erases that row's last payment, if it has one.
pub fn Model.with_last_erased(self, index: Size) -> Model {
  var next = copy self
  _ = next.rows[index].pop()
  age = next.rows[index].size
  next.excluded.retain(ratio => ratio != (@first_year + index, age - 1))
  next
}

pub fn Model.with_ratio_toggled(self, index: Size, age: Size) -> Model? {
  if age + 1 >= @rows[index].size or @rows[index][age] == 0 { return none }
  var next = copy self
  ratio = (@first_year + index, Int(age))
  if next.excluded.has(ratio) {
    next.excluded.retain(other => other != ratio)
  } else {
    next.excluded.add(ratio)
  }

  next
}

// ## What the screen should say

// What the top of the screen should say after "Still needed".
pub fn Model.headline(self) -> Text {
  if @estimate() is some(cents) { return "~{amount(cents)} after" }
  for index, row in @rows {
    if index + row.size < @rows.size {
      return "{@first_year + index} at age {row.size} isn't entered yet."
    }
  }

  if @awaited_judgment() is some(age) { return "Age {age}→{age + 1} has no usable ratios. Press j" }
  if @stale_tail() is some(age) { return "The tail was for age {age}. Press l" }
  "A projected total reaches 100 trillion."
}

// What the top of the screen should say of the entry that sways the estimate most.
pub fn Model.greatest_sway(self, is_yearly: Bool) -> Text {
  estimate = @estimate() else return "There's no estimate yet"
  var text = "No entry moves it", greatest: i128 = 0
  for index, row in @rows {
    for age, total in row {
      entry = if is_yearly and age > 0 { total - row[age - 1] } else { total }
      larger = (11 * entry + if entry < 0 { -5 } else { 5 }) / 10
      change = (@with_payment(index, age, is_yearly, larger)?.estimate() else continue) - estimate
      if max(change, -change) > greatest {
        greatest = max(change, -change)
        text = "*{@first_year + index} at age {age}: {if change > 0 { "+" } else { "" }}{amount(change)} if"
      }
    }
  }

  text
}

pub fn Model.split(self) -> Text {
  estimate = @estimate() else return "There's no estimate yet."
  untailed = Model { ..self, tail: none }.estimate() else panic("a tail never brings an estimate")
  tail = "Tail {signed(estimate - untailed)}"
  plain = Model { first_year: @first_year, rows: @rows, excluded: @excluded, judgments: @judgments }
  base =
    plain.estimate() else return "There's no base. Base and Selections {amount(untailed)}, {tail}"
  "Base {amount(base)}, Selections {signed(untailed - base)}, {tail}"
}

// All that "May be too low" should name, in order.
pub fn Model.zeros(self) -> List<Text> {
  var latest = List<Text>(), grown = List<Text>()
  for index, row in @rows {
    year = @first_year + index
    if row.size < @width() and row.last() == some(0) { latest.push("{year} totals zero") }
    for age in 1..row.size {
      if row[age - 1] == 0 and row[age] > 0 {
        grown.push("{year} grew from zero at ages {age - 1}→{age}")
      }
    }
  }

  latest + grown
}

// How each line should begin, in the test of the past from that year.
pub fn Model.backtest_lines(self, year: Int, filters_ratios: Bool) -> List<Text> {
  var lines = List<Text>(), forecasts = List<i128>(), actuals = List<i128>()
  for index, projected in @as_of(year, filters_ratios).filled() {
    paid = @rows[index]
    (from, to) = (year - @first_year - index, min(projected.size, paid.size) - 1)
    if to <= from {
      lines.push("{@first_year + index} none\n")
      continue
    }

    (forecast, actual) = (projected[to] - paid[from], paid[to] - paid[from])
    lines.push("{@first_year + index} {from}→{to} {comparison(forecast, actual)}")
    forecasts.push(forecast)
    actuals.push(actual)
  }

  lines + [
    if actuals.is_empty() { "All\n" } else { "All {comparison(forecasts.sum(), actuals.sum())}" },
  ]
}

fn comparison(forecast: i128, actual: i128) -> Text {
  sign = if forecast > actual { "+" } else { "" }
  "~{amount(forecast)} {amount(actual)} {sign}{amount(forecast - actual)} "
}

// As the screen writes it, to the cent.
pub fn amount(cents: i128) -> Text {
  size = Int(cents).abs()
  "{if cents < 0 { "-" } else { "" }}{(size / 100).with_commas()}.{(size % 100).zero_pad(2)}"
}

fn signed(cents: i128) -> Text { "{if cents > 0 { "+" } else { "" }}{amount(cents)}" }
