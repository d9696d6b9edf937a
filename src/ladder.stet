// The chain ladder method: learn how totals grow from each age to the next, and carry every
// accident year forward by those factors.
import ./money { Money, Total, max_total }
import ./triangle { Age, Basis, Cell, Triangle, max_years }

// A growth factor that the analyst chose, as a judgment, an override or a tail.
pub type ChosenFactor = Rate where it > 0
pub type Rate = Decimal(6)

pub fn parse_chosen_factor(typed: Str) -> ChosenFactor? {
  text = typed.trim()
  if not text.bytes.all(byte => byte is '0'..='9' | '.') { return none }
  ChosenFactor.of(try Rate.read(text))
}

pub fn chosen_factor_text(chosen: Rate) -> Text { chosen.text().without_trailing_zeros() }

// How many of a column's newest usable ratios an average uses.
pub type Count = Int where 1 <= it <= 99

pub fn parse_count(typed: Str) -> Count? { Count.of(try typed.trim().parse_digits(10)) }

// One factor for all growth past the last age that the triangle had when it was given.
pub data Tail { factor: ChosenFactor, last_age: Age } where 0 < last_age < max_years

// What the analyst puts in place of the all-years averages, and after them.
pub data Selections {
  // These are by the age that each column grows from.
  averages: Map<Age, Count> = Map(),
  overrides: Map<Age, ChosenFactor> = Map(),
  tail: Tail? = none,
}

pub fn Selections.is_empty(self) -> Bool {
  @averages.is_empty() and @overrides.is_empty() and @tail is none
}

pub data Choices {
  // A ratio is named by the cell that it grows from.
  excluded: Set<Cell> = Set(),
  // By the age that each grows from.
  judgments: Map<Age, ChosenFactor> = Map(),
  selections: Selections = Selections {},
}

pub fn Choices.without_selections(self) -> Choices { Choices { ..self, selections: Selections {} } }

pub fn Choices.toggle(edit self, cell: Cell) {
  if @excluded.has(cell) { @excluded.retain(other => other != cell) } else { @excluded.add(cell) }
}

// Totals at one age and the next, for one accident year or summed over several.
pub data Growth { from: Money, to: Money } where from > 0 and to >= 0

// `no_base` is a ratio whose earlier total is zero, and `unknown` one whose later total isn't in.
pub type Ratio = usable(Growth) | excluded(Growth) | no_base | unknown

pub fn ratio(paid: Triangle, choices: Choices, cell: Cell) -> Ratio {
  require paid.has_year(cell.year)

  totals = paid.rows[cell.year - paid.first_year]
  if cell.age + 1 >= totals.size { return :unknown }
  if totals[cell.age] == 0 { return :no_base }
  growth = Growth { from: totals[cell.age], to: totals[cell.age + 1] }
  if choices.excluded.has(cell) { :excluded(growth) } else { :usable(growth) }
}

pub type Factor =
  // From all of the column's usable ratios.
  | learned(Growth)
  // From only the latest of them.
  | averaged(Growth)
  | overridden(ChosenFactor)
  | judged(ChosenFactor)
  | needs_judgment
  // These two only come after the last age. A stale tail was given for this other one.
  | tail(ChosenFactor)
  | stale_tail(Age)

spec fn is_usable(paid: Triangle, choices: Choices, index: Int, age: Age) -> Bool {
  0 <= index < paid.rows.size
    and age + 1 < paid.rows[index].size
    and paid.rows[index][age] > 0
    and not choices.excluded.has(Cell { year: paid.first_year + index, age })
}

// How many of the column's usable ratios are in newer years than that row's.
spec fn newer_usable(paid: Triangle, choices: Choices, index: Int, age: Age) -> Int {
  decreases paid.rows.size - index
  claim result >= 0

  if index + 1 >= paid.rows.size { return 0 }
  Int(is_usable(paid, choices, index + 1, age)) + newer_usable(paid, choices, index + 1, age)
}

proof fn older_has_more(paid: Triangle, choices: Choices, older: Int, newer: Int, age: Age) {
  require older < newer, is_usable(paid, choices, newer, age)
  decreases newer - older

  claim newer_usable(paid, choices, older, age) > newer_usable(paid, choices, newer, age)

  if older + 1 < newer { older_has_more(paid, choices, older + 1, newer, age) }
}

// Whether the ratio is usable, and among the newest of those if its column has an average.
spec fn is_counted(paid: Triangle, choices: Choices, index: Int, age: Age) -> Bool {
  is_usable(paid, choices, index, age)
    and if choices.selections.averages.get(age) is some(count) {
      newer_usable(paid, choices, index, age) < count
    }
}

// The row from which a column's usable ratios count. An average leaves out those above it.
pub fn first_counted_row(paid: Triangle, choices: Choices, age: Age) -> Size {
  claim result < paid.rows.size
  claim every index in 0..paid.rows.size {
    is_counted(paid, choices, index, age)
      == (index >= result and is_usable(paid, choices, index, age))
  }

  // An average never leaves out all of a column's ratios.
  claim result == 0 or is_usable(paid, choices, result, age)

  count = choices.selections.averages.get(age) else return 0
  var found = 0
  for index in reverse 0..paid.rows.size {
    invariant found == newer_usable(paid, choices, index - 1, age) and found < count
    invariant every newer in index..paid.rows.size {
      newer_usable(paid, choices, newer, age) < count
    }

    if ratio(paid, choices, Cell { year: paid.first_year + index, age }) is :usable(_) {
      found += 1
      if found == count {
        prove every older in 0..index { newer_usable(paid, choices, older, age) >= count } by {
          older_has_more(paid, choices, older, index, age)
        }

        return index
      }
    }
  }

  0
}

// The cents at `age + step` in those of the first `count` rows whose ratio from `age` is counted.
spec fn counted_cents(paid: Triangle, choices: Choices, count: Int, age: Age, step: Int) -> Int {
  range_list(0, count).sum(index => {
    if 0 <= step <= 1 and is_counted(paid, choices, index, age) {
      paid.rows[index][age + step].units
    } else {
      0
    }
  })
}

// The growth from `age` to the next age. Unless it's overridden, it's from the ratios that count in
// the column, weighted by volume.
pub fn factor(paid: Triangle, choices: Choices, age: Age) -> Factor {
  claim if choices.selections.overrides.get(age) is some(override) {
    result == :overridden(override)
  } else {
    (result is :learned(_) | :averaged(_))
      == any index in 0..paid.rows.size { is_usable(paid, choices, index, age) }
  }

  claim match result {
    :learned(growth) | :averaged(growth) => growth.from.units
        == counted_cents(paid, choices, paid.rows.size, age, 0)
      and growth.to.units == counted_cents(paid, choices, paid.rows.size, age, 1)
      and (result is :averaged(_)) == choices.selections.averages.has(age)
    :overridden(_) => choices.selections.overrides.has(age)
    :judged(judgment) => choices.judgments.get(age) == some(judgment)
    :needs_judgment => not choices.judgments.has(age)
    :tail(_) | :stale_tail(_) => false
  }

  if choices.selections.overrides.get(age) is some(override) { return :overridden(override) }
  var from: Money = 0, to: Money = 0
  for index in first_counted_row(paid, choices, age)..paid.rows.size {
    invariant from.units == counted_cents(paid, choices, index, age, 0)
    invariant to.units == counted_cents(paid, choices, index, age, 1)
    invariant from >= 0
      and (from > 0) == any done in 0..index { is_counted(paid, choices, done, age) }

    if ratio(paid, choices, Cell { year: paid.first_year + index, age }) is :usable(growth) {
      from += growth.from
      to += growth.to
    }
  }

  if from > 0 {
    growth = Growth { from, to }
    return if choices.selections.averages.has(age) { :averaged(growth) } else { :learned(growth) }
  }

  if choices.judgments.get(age) is some(judgment) { :judged(judgment) } else { :needs_judgment }
}

// Why an accident year can't be carried to the end.
pub type Obstacle = missing(Cell) | needs_judgment(Age) | stale_tail(Age) | too_large

// The totals that follow an accident year's actual ones.
pub data Future { totals: List<Total> = [], obstacle: Obstacle? = none }

// A total times a factor, to the nearest cent. Half a cent goes up.
spec fn grown_cents(total: Money, factor: Factor) -> Int? {
  match factor {
    :learned(growth) | :averaged(growth) =>
      (2 * total.units * growth.to.units + growth.from.units) / (2 * growth.from.units)
    :overridden(chosen) | :judged(chosen) | :tail(chosen) =>
      (total.units * chosen.units + 500_000) / 1_000_000
    :needs_judgment | :stale_tail(_) => none
  }
}

// Each projected total is the one before it times that column's factor, and the row stops short
// only for the reason that it gives.
spec fn follows_factors(paid: Triangle, index: Int, factors: [Factor], future: Future) -> Bool {
  actual = paid.rows.get(index) else return false
  if future.obstacle is some(:missing(cell)) {
    return cell.year == paid.first_year + index
      and cell.age == actual.size
      and index + actual.size < paid.rows.size
  }

  totals = actual + future.totals
  if actual.is_empty() or totals.size > factors.size + 1 { return false }
  grows = every age in actual.size..totals.size {
    grown_cents(totals[age - 1], factors[age - 1]) == some(totals[age].units)
  }

  last = totals.size - 1
  grows and match future.obstacle {
    some(:needs_judgment(age)) => age == last and factors.get(last) == some(:needs_judgment)
    some(:stale_tail(age)) => factors.get(last) == some(:stale_tail(age))
    some(:too_large) => last < factors.size
      and grown_cents(totals[last], factors[last]) is some(next)
      and next > max_total.units
    else => last == factors.size
  }
}

fn future_of(paid: Triangle, index: Size, factors: [Factor]) -> Future {
  require index < paid.rows.size, paid.last_age() <= factors.size <= paid.rows.size

  claim fits_after(paid, index, factors.size, result)
  claim follows_factors(paid, index, factors, result)
  claim if result.obstacle is none {
    every age in paid.last_age() - index..factors.size {
      factors[age] is not :needs_judgment | :stale_tail(_)
    }
  }

  actual = paid.rows[index]

  // Projecting over a payment that's merely not typed in would count it as still to be paid.
  if index + actual.size < paid.rows.size {
    return Future { obstacle: :missing(Cell { year: paid.first_year + index, age: actual.size }) }
  }

  var totals = List<Total>(), total = actual[actual.size - 1]
  for age in actual.size - 1..factors.size {
    invariant totals.size == age + 1 - actual.size and total == (actual + totals)[age]

    // Each total so far has grown from the one before it.
    invariant every done in actual.size..=age {
      grown_cents((actual + totals)[done - 1], factors[done - 1])
        == some((actual + totals)[done].units)
    }

    grown = match factors[age] {
      :learned(growth) | :averaged(growth) =>
        Money(total).mul_div_decimal(growth.to, growth.from, :half_up)
      :overridden(chosen) | :judged(chosen) | :tail(chosen) =>
        Money(total).mul(Rate(chosen), :half_up)
      :needs_judgment => return Future { totals, obstacle: :needs_judgment(age) }
      :stale_tail(given_for) => return Future { totals, obstacle: :stale_tail(given_for) }
    }

    prove if grown is some(next) { grown_cents(total, factors[age]) == some(next.units) }

    // A product that overflows is past the largest total too.
    prove if grown is none and factors[age] is :learned(_) | :averaged(_) {
      grown_cents(total, factors[age]) is some(next) and next > max_total.units
    }

    total = Total.of(grown else return Future { totals, obstacle: :too_large })
      else return Future { totals, obstacle: :too_large }
    totals.push(total)
  }

  Future { totals }
}

// The actual payments, and apart from them, what's projected to follow each row.
pub type Projection {
  pub readonly paid: Triangle,
  // One for each column, and then the tail if there's one.
  pub readonly factors: List<Factor>,
  pub readonly futures: List<Future>,
}
  claim @paid.last_age() <= @factors.size <= @paid.rows.size and @futures.size == @paid.rows.size
  claim every index, future in @futures { fits_after(@paid, index, @factors.size, future) }

// Only cells after the latest year are projected, and all of them are unless there's an obstacle.
spec fn fits_after(paid: Triangle, index: Int, final_age: Int, future: Future) -> Bool {
  actual = paid.rows.get(index) else return false
  if index + actual.size < paid.rows.size {
    future.totals.is_empty() and future.obstacle is some(:missing(_))
  } else {
    reached = actual.size + future.totals.size - 1
    reached <= final_age and (future.obstacle is none) == (reached == final_age)
  }
}

pub fn project(paid: Triangle, choices: Choices) -> Projection {
  claim result.paid == paid
  claim every age in 0..paid.last_age() { result.factors[age] == factor(paid, choices, age) }
  claim result.factors.get(paid.last_age()) == match choices.selections.tail {
    none => none
    some(tail) if tail.last_age == paid.last_age() => some(:tail(tail.factor))
    some(tail) => some(:stale_tail(tail.last_age))
  }

  claim every index, future in result.futures {
    follows_factors(paid, index, result.factors, future)
  }

  claim if result.outcome() is :blocked(:needs_judgment(age)) {
    result.factors.get(age) == some(:needs_judgment)
  }

  claim if result.factors.has(:needs_judgment) { result.outcome() is :blocked(_) }

  // A tail is never used for a last age that it wasn't given for, and is asked about last of all.
  claim if choices.selections.tail is some(tail) and tail.last_age != paid.last_age() {
    result.outcome() is :blocked(_)
  }

  claim if result.outcome() is :blocked(:stale_tail(_)) {
    not result.factors.has(:needs_judgment)
      and every index, row in paid.rows { index + row.size == paid.rows.size }
  }

  var factors = List.filled_by(paid.last_age(), age => factor(paid, choices, age))
  if choices.selections.tail is some(tail) {
    is_stale = tail.last_age != paid.last_age()
    factors.push(if is_stale { :stale_tail(tail.last_age) } else { :tail(tail.factor) })
  }

  futures = List.filled_by(paid.rows.size, index => future_of(paid, index, factors))
  Projection { paid, factors, futures }
}

// `missing` is a past cell that hasn't been entered, and `unknown` a future one with no projection.
pub type Figure = actual(Money) | projected(Money) | missing | unknown

// An accident year's actual totals, and then its projected ones.
fn Projection.totals(self, index: Size) -> List<Total> {
  require index < @futures.size

  @paid.rows[index] + @futures[index].totals
}

// An accident year's figures, one for each age, and then one for later if there's a tail.
pub fn Projection.figures(self, index: Size, basis: Basis) -> List<Figure> {
  require index < @futures.size

  claim result.size == @factors.size + 1
  claim every age, figure in result {
    cell = Cell { year: @paid.first_year + index, age }
    if @paid.entry(cell, basis) is some(entered) {
      figure == :actual(entered)
    } else {
      figure is not :actual(_)
    }
  }

  claim every age, figure in result {
    if figure is :actual(amount) | :projected(amount) {
      amount == basis.figure(@totals(index), age)
    }
  }

  claim every age, figure in result {
    if figure is :projected(_) { @paid.first_year + index + age > @paid.latest_year() }
  }

  claim every age, figure in result {
    (figure is :missing | :unknown) == (age >= @totals(index).size)
  }

  totals = @totals(index)
  List.filled_by(@factors.size + 1, age => {
    if age < @paid.rows[index].size { return Figure.actual(basis.figure(totals, age)) }
    if age < totals.size { return :projected(basis.figure(totals, age)) }
    if index + age < @paid.rows.size { :missing } else { :unknown }
  })
}

// The money that an accident year still needs, or none if it can't be carried to the end.
pub fn Projection.needed_by(self, index: Size) -> Money? {
  require index < @futures.size

  claim never panics
  claim (result is none) == (@futures[index].obstacle is not none)
  claim if result is some(amount) { amount.units == cents_to_come(self, index) }

  future = @futures[index]
  if future.obstacle is not none { return none }
  to_date = @paid.rows[index].last() else panic("a row with no obstacle is fully entered")
  if future.totals.last() is some(final) { final - to_date } else { 0 }
}

pub type Outcome = needed(Money) | blocked(Obstacle)

// The estimate. Missing payments are asked for first, since they may make a judgment needless.
// After that the newest year speaks, since it meets the columns from left to right.
pub fn Projection.outcome(self) -> Outcome {
  claim never panics  // It's run on whatever a file holds, to check each saved estimate.
  claim (result is :needed(_)) == every future in @futures { future.obstacle is none }
  claim if result is :needed(amount) {
    amount.units == range_list(0, @futures.size).sum(index => cents_to_come(self, index))
  }

  claim if result is :blocked(obstacle) {
    any future in @futures { future.obstacle == some(obstacle) }
  }

  claim if result is :blocked(obstacle) and obstacle is not :missing(_) {
    newest = @futures[@futures.size - 1].obstacle
    (newest is none or newest == some(obstacle))
      and every future in @futures { future.obstacle is not some(:missing(_)) }
  }

  obstacles = @futures.filter_map(future => future.obstacle)
  first = obstacles.first_where(obstacle => obstacle is :missing(_)) else obstacles.last()
  if first is some(obstacle) { return :blocked(obstacle) }

  var needed: Money = 0
  for index in 0..@futures.size {
    invariant -index * max_total.units <= needed.units <= index * max_total.units

    needed += @needed_by(index) else panic("nothing is blocked")
  }

  :needed(needed)
}

// An accident year's last projected total, less its last actual one.
spec fn cents_to_come(projection: Projection, index: Int) -> Int {
  if not 0 <= index < projection.futures.size { return 0 }
  to_date = projection.paid.rows[index].last() else return 0
  final = projection.futures[index].totals.last() else return 0
  final.units - to_date.units
}

spec fn cents(figure: Figure) -> Int {
  if figure is :actual(amount) | :projected(amount) { amount.units } else { 0 }
}

spec fn projected_cents(figure: Figure) -> Int {
  if figure is :projected(amount) { amount.units } else { 0 }
}

// Every total in the cumulative view is the sum of the yearly view's figures up to that age.
pub proof fn views_agree(projection: Projection, index: Size, age: Size) {
  require index < projection.futures.size, age <= projection.factors.size

  claim if projection.figures(index, :cumulative)[age] is :actual(total) | :projected(total) {
    total.units == projection.figures(index, :yearly)[..age + 1].sum(figure => cents(figure))
  }

  if age > 0 { views_agree(projection, index, age - 1) }
}

// What an accident year needs is the sum of its projected figures in the yearly view.
pub proof fn need_is_the_projected_payments(projection: Projection, index: Size) {
  require index < projection.futures.size

  claim if projection.needed_by(index) is some(amount) {
    amount.units == projection.figures(index, :yearly).sum(figure => projected_cents(figure))
  }

  projected_so_far(projection, index, projection.factors.size + 1)
}

proof fn projected_so_far(projection: Projection, index: Size, count: Size) {
  require index < projection.futures.size, count <= projection.factors.size + 1

  claim {
    actual = projection.paid.rows[index]
    future = projection.futures[index].totals
    sum = projection.figures(index, :yearly)[..count].sum(figure => projected_cents(figure))
    if count <= actual.size {
      sum == 0
    } else if actual.size > 0 and count <= actual.size + future.size {
      sum == future[count - actual.size - 1].units - actual[actual.size - 1].units
    }
  }

  if count > 0 { projected_so_far(projection, index, count - 1) }
}

// In the cumulative view, a projected total is the one to its left times that column's factor.
pub proof fn view_follows_factors(paid: Triangle, choices: Choices, index: Size, age: Age) {
  require index < paid.rows.size, age < paid.rows.size

  claim {
    row = project(paid, choices).figures(index, :cumulative)
    if row[age] is :projected(total) {
      age > 0
        and row[age - 1] is :actual(before) | :projected(before)
        and grown_cents(before, factor(paid, choices, age - 1)) == some(total.units)
    }
  }
}

// The total for later is the last age's times the tail, to the nearest cent, in every year.
pub proof fn later_follows_tail(paid: Triangle, choices: Choices, index: Size) {
  require index < paid.rows.size

  claim {
    projection = project(paid, choices)
    row = projection.figures(index, :cumulative)
    if choices.selections.tail is some(tail) and projection.outcome() is :needed(_) {
      row.get(paid.rows.size) is some(:projected(later))
        and row[paid.last_age()] is :actual(last) | :projected(last)
        and later.units == (last.units * tail.factor.units + 500_000) / 1_000_000
    }
  }
}

// If nothing was ever recovered, and she doesn't say that it will be, no projected total falls.
pub proof fn no_recovery_from_nowhere(paid: Triangle, choices: Choices, index: Size, age: Age) {
  require every row in paid.rows {
    every later in 1..row.size { row[later - 1] <= row[later] }
  }

  require every _, judgment in choices.judgments { judgment >= 1 }
  require every _, override in choices.selections.overrides { override >= 1 }
  require if choices.selections.tail is some(tail) { tail.factor >= 1 }
  require index < paid.rows.size

  claim if project(paid, choices).figures(index, :yearly).get(age) is some(:projected(payment)) {
    payment >= 0
  }

  spec projection = project(paid, choices)
  if projection.figures(index, :yearly).get(age) is some(:projected(_)) {
    never_shrinks(projection.totals(index)[age - 1], projection.factors[age - 1])
  }
}

proof fn never_shrinks(total: Total, factor: Factor) {
  require if factor is :learned(growth) | :averaged(growth) { growth.from <= growth.to }
  require if factor is :overridden(chosen) | :judged(chosen) | :tail(chosen) { chosen >= 1 }

  claim if grown_cents(total, factor) is some(next) { next >= total.units }
}
