// The method as a textbook gives it, a column at a time, in cents. It shares no code with the
// program, so that one slip can't change both.

pub data Model {
  first_year: Int,
  // The running totals that are entered, for each accident year.
  rows: List<List<i128>>,
  // The year and the age that each excluded ratio grows from.
  excluded: Set<(Int, Int)> = Set(),
  // In millionths, by age.
  judgments: Map<Int, i128> = Map(),
  // How many of the latest ratios each column uses, by age.
  averages: Map<Int, Int> = Map(),
  // In millionths, by age.
  overrides: Map<Int, i128> = Map(),
  // In millionths, with the last age that it was given for.
  tail: (i128, Int)? = none,
}

pub const cents_limit: i128 = 10_000_000_000_000_000

// The rows whose ratio in that column is usable, oldest first.
pub fn Model.usable(self, age: Int) -> List<Int> {
  var found = List<Int>()
  for index, row in @rows {
    if row.size > age + 1 and row[age] != 0 and not @excluded.has((@first_year + index, age)) {
      found.push(index)
    }
  }

  found
}

pub fn Model.counted(self, age: Int) -> List<Int> {
  copy @usable(age).last_items(@averages.get(age) else @rows.size)
}

// What the column's ratios give, as a fraction.
pub fn Model.learned(self, age: Int) -> (i128, i128)? {
  counted = @counted(age)
  if counted.is_empty() { return none }
  (counted.sum(index => @rows[index][age + 1]), counted.sum(index => @rows[index][age]))
}

// How many totals a row has once it's carried to the end.
pub fn Model.width(self) -> Int {
  @rows.size + if @tail is none { 0 } else { 1 }
}

fn Model.factor(self, age: Int) -> (i128, i128)? {
  if age == @rows.size - 1 {
    (millionths, given_for) = try @tail
    return if given_for == age { (millionths, 1_000_000) } else { none }
  }

  if @overrides.get(age) is some(millionths) { return (millionths, 1_000_000) }
  @learned(age) else (try @judgments.get(age), 1_000_000)
}

// The rows, each carried forward as far as it can be.
pub fn Model.filled(self) -> List<List<i128>> {
  var square = copy @rows
  for age in 0..@width() - 1 {
    (to, from) = @factor(age) else continue
    for edit row in square[@rows.size - age - 1..] {
      if row.size != age + 1 { continue }
      next = (2 * row[age] * to + from) / (2 * from)
      if next < cents_limit { row.push(next) }
    }
  }

  square
}

pub fn Model.estimate(self) -> i128? {
  square = @filled()
  if square.any(row => row.size < @width()) { return none }
  square.sum(row => row[row.size - 1]) - @rows.sum(row => row[row.size - 1])
}

// As the screen words it.
pub fn Model.split(self) -> Text {
  estimate = @estimate() else return "There's no estimate yet."
  untailed = Model { ..self, tail: none }.estimate() else panic("a tail never brings an estimate")
  tail = "Tail {signed(estimate - untailed)}"
  plain = Model { first_year: @first_year, rows: @rows, excluded: @excluded, judgments: @judgments }
  base =
    plain.estimate() else return "There's no base. Base and Selections {amount(untailed)}, {tail}"
  "Base {amount(base)}, Selections {signed(untailed - base)}, {tail}"
}

// The first column that the newest year can't pass, if that's for want of a judgment.
pub fn Model.awaited_judgment(self) -> Int? {
  age = @filled()[@rows.size - 1].size - 1
  if 0 <= age < @rows.size - 1 and @factor(age) is none { age } else { none }
}

// The age that the tail was given for, if that alone stops the newest year.
pub fn Model.stale_tail(self) -> Int? {
  (_, given_for) = try @tail
  if given_for != @rows.size - 1 and @filled()[@rows.size - 1].size == @rows.size {
    given_for
  } else {
    none
  }
}

// What was on the books at the end of an earlier year.
pub fn Model.as_of(self, year: Int, filters_ratios: Bool) -> Model {
  var past = Model { first_year: @first_year, rows: [] }
  for index, row in @rows[..year - @first_year + 1] {
    past.rows.push([])
    for age, total in row {
      if @first_year + index + age <= year { past.rows[index].push(total) }
    }
  }

  if filters_ratios { (past.excluded, past.averages) = (@excluded, @averages) }
  past
}

// As the screen writes it, to the cent.
pub fn amount(cents: i128) -> Text {
  size = Int(cents).abs()
  "{if cents < 0 { "-" } else { "" }}{(size / 100).with_commas()}.{(size % 100).zero_pad(2)}"
}

fn signed(cents: i128) -> Text { "{if cents > 0 { "+" } else { "" }}{amount(cents)}" }
