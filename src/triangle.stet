// The payments that were really made. Only running totals are stored, and a year's payment is the
// difference of two, so the two views can't drift apart.
import json { Json }
import ./money { Money, Total, max_total }

pub const max_years = 100

pub type Year = Int where 1 <= it <= 9999

// Whole years since the accident year, which is itself age 0. The age after a triangle's last
// stands for all the later ones, which a tail projects.
pub type Age = Int where 0 <= it <= max_years

pub data Cell { year: Year, age: Age }

// The calendar year in which this cell's payment falls.
pub fn Cell.paid_in(self) -> Int { @year + @age }

// Whether a figure is all that was paid up to its age, or what was paid in that one year.
pub table Basis | noun: Str {
  cumulative    | "total"
  yearly        | "payment"
}

pub fn Basis.figure(self, totals: [Total], age: Size) -> Money {
  require age < totals.size

  if self is :cumulative or age == 0 { totals[age] } else { totals[age] - totals[age - 1] }
}

// There's a row for each accident year, and the last of them is the latest year whose payments are
// known. A row is filled from the left, with no gaps.
pub type Triangle { pub readonly first_year: Year, pub readonly rows: List<List<Total>> }
  claim 2 <= @rows.size <= max_years and @first_year + @rows.size - 1 <= 9999
  // No payment lies in the future.
  claim every index, row in @rows { index + row.size <= @rows.size }

pub Triangle is Json

pub table Refusal | message: Str {
  bad_span        | "A triangle needs from 2 to 100 accident years, the earliest first."
  in_future       | "That year hasn't happened yet. Only actual payments can be entered."
  leaves_gap      | "Enter this accident year's earlier ages first."
  out_of_range    | "That would take a total paid below zero, or to 100 trillion or more."
  drops_payments  | "Payments are entered outside those years. Erase them first."
  not_erasable    | "Only an accident year's last actual payment can be erased."
}

pub Refusal is Shown {
  fn text(self) -> Text { @message }
}

pub fn Triangle.new(first_year: Year, latest_year: Year) -> Triangle {
  count = latest_year - first_year + 1
  if not 2 <= count <= max_years { fail Refusal.bad_span }
  Triangle { first_year, rows: List.filled(count, List<Total>()) }
}

pub fn Triangle.latest_year(self) -> Year { @first_year + @rows.size - 1 }

pub fn Triangle.last_age(self) -> Age { @rows.size - 1 }

pub fn Triangle.has_year(self, year: Int) -> Bool { @first_year <= year <= @latest_year() }

// Returns none unless the analyst has entered that cell.
pub fn Triangle.entry(self, cell: Cell, basis: Basis) -> Money? {
  totals = try @rows.get(cell.year - @first_year)
  if cell.age < totals.size { basis.figure(totals, cell.age) } else { none }
}

// Says why nothing can be entered in that cell, if that's so.
pub fn Triangle.refusal_at(self, cell: Cell) -> Refusal? {
  require @has_year(cell.year)

  if cell.paid_in() > @latest_year() { return :in_future }
  if cell.age > @rows[cell.year - @first_year].size { return :leaves_gap }
  none
}

// Whether the cell is past, leaves no gap, and would have its row's totals in range.
pub spec fn Triangle.accepts(self, cell: Cell, basis: Basis, amount: Money) -> Bool {
  index = cell.year - @first_year
  totals = @rows.get(index) else return false
  if index + cell.age >= @rows.size or cell.age > totals.size { return false }
  if basis is :cumulative { return 0 <= amount <= max_total }

  total = amount.units + if cell.age == 0 { 0 } else { totals[cell.age - 1].units }
  0 <= total <= max_total.units and every later in cell.age + 1..totals.size {
    0 <= total + totals[later].units - totals[cell.age].units <= max_total.units
  }
}

// Enters or corrects one figure. Every other figure on that basis stays as it is, so a yearly
// payment moves the later totals, and a total moves the next year's payment.
pub fn Triangle.enter(edit self, cell: Cell, basis: Basis, amount: Money) {
  require @has_year(cell.year)

  claim if succeeds { @entry(cell, basis) == some(amount) }
  claim every other: Cell {
    other == cell or @entry(other, basis) == (old self).entry(other, basis)
  }

  claim if fails { self == old self }
  claim if cell.paid_in() > @latest_year() { fails }
  claim succeeds == (old self).accepts(cell, basis, amount)

  if @refusal_at(cell) is some(refusal) { fail refusal }
  index = cell.year - @first_year
  @rows[index] = with_figure(@rows[index], cell.age, basis, amount) else fail Refusal.out_of_range
}

pub spec fn Triangle.is_last_entry(self, cell: Cell) -> Bool {
  @rows.get(cell.year - @first_year) is some(totals) and cell.age + 1 == totals.size
}

pub fn Triangle.erase(edit self, cell: Cell) {
  require @has_year(cell.year)

  claim succeeds == (old self).is_last_entry(cell)
  claim if succeeds { @entry(cell, :cumulative) is none } else { self == old self }
  claim every other: Cell {
    other == cell or @entry(other, :cumulative) == (old self).entry(other, :cumulative)
  }

  index = cell.year - @first_year
  if cell.age + 1 != @rows[index].size { fail Refusal.not_erasable }
  @rows[index].truncate(cell.age)
}

// Whether those years make a triangle that has a place for every payment.
pub spec fn Triangle.fits_in(self, first_year: Year, latest_year: Year) -> Bool {
  2 <= latest_year - first_year + 1 <= max_years and every index, row in @rows {
    year = @first_year + index
    row.is_empty() or (first_year <= year and year + row.size - 1 <= latest_year)
  }
}

// The same payments under other accident years, as when another year has passed.
pub fn Triangle.with_years(self, first_year: Year, latest_year: Year) -> Triangle {
  claim succeeds == @fits_in(first_year, latest_year)
  claim if succeeds {
    result.first_year == first_year and result.latest_year() == latest_year
  }

  claim if succeeds {
    every cell: Cell { result.entry(cell, :cumulative) == @entry(cell, :cumulative) }
  }

  count = Triangle.new(first_year, latest_year).rows.size
  for index, row in @rows {
    year = @first_year + index
    if not row.is_empty() and (year < first_year or year + row.size - 1 > latest_year) {
      fail Refusal.drops_payments
    }
  }

  rows = List.filled_by(count, index => {
    year = first_year + index
    if @has_year(year) { @rows[year - @first_year] } else { List<Total>() }
  })

  Triangle { first_year, rows }
}

// The triangle as it stood at the end of an earlier year.
pub fn Triangle.as_of(self, year: Year) -> Triangle {
  require @first_year < year <= @latest_year()

  claim result.first_year == @first_year and result.latest_year() == year
  claim every cell: Cell {
    result.entry(cell, :cumulative)
      == if cell.year + cell.age <= year { @entry(cell, :cumulative) } else { none }
  }

  count = year - @first_year + 1
  rows = List.filled_by(count, index => copy @rows[index].first_items(count - index))
  Triangle { first_year: @first_year, rows }
}

// Whether every payment of the other's is here too, with the same amount.
pub fn Triangle.has_all_of(self, other: Triangle) -> Bool {
  claim result == every cell: Cell {
    if other.entry(cell, :cumulative) is some(total) { @entry(cell, :cumulative) == some(total) }
  }

  for index, row in other.rows {
    if row.is_empty() { continue }
    year = other.first_year + index
    prove every age, total in row { other.entry(Cell { year, age }, :cumulative) == some(total) }

    own = @rows.get(year - @first_year) else return false
    if own.first_items(row.size) != row { return false }
  }

  true
}

spec fn Triangle.is_changed_in(self, other: Triangle, cell: Cell) -> Bool {
  @entry(cell, :cumulative) is some(total) and other.entry(cell, :cumulative) != some(total)
}

// The entered cells whose totals the other lacks or has differently, by year and then by age.
pub fn Triangle.cells_changed_in(self, other: Triangle) -> List<Cell> {
  claim every cell: Cell { result.has(cell) == @is_changed_in(other, cell) }
  claim every at in 1..result.size {
    (result[at - 1].year, result[at - 1].age) < (result[at].year, result[at].age)
  }

  var cells = List<Cell>()
  for index, row in @rows {
    for age, total in row {
      invariant every cell: Cell {
        is_done =
          cell.year < @first_year + index or (cell.year == @first_year + index and cell.age < age)
        cells.has(cell) == (is_done and @is_changed_in(other, cell))
      }

      cell = Cell { year: @first_year + index, age }
      if other.entry(cell, :cumulative) != some(total) { cells.push(cell) }
    }
  }

  cells
}

// Whether the other has a payment, for one of these accident years, that's in the future here.
pub fn Triangle.predates_any_of(self, other: Triangle) -> Bool {
  claim result == any cell: Cell {
    other.entry(cell, :cumulative) is not none
      and @has_year(cell.year)
      and cell.year + cell.age > @latest_year()
  }

  for index, row in other.rows {
    year = other.first_year + index
    if @has_year(year) and year + row.size - 1 > @latest_year() {
      prove other.entry(Cell { year, age: row.size - 1 }, :cumulative) is not none

      return true
    }
  }

  false
}

// The next cell to enter in each accident year that's behind.
pub fn Triangle.missing(self) -> List<Cell> {
  var cells = List<Cell>()
  for index, row in @rows {
    if index + row.size < @rows.size {
      cells.push(Cell { year: @first_year + index, age: row.size })
    }
  }

  cells
}

// Returns none if a total would be out of range.
fn with_figure(totals: [Total], age: Size, basis: Basis, amount: Money) -> List<Total>? {
  require age <= totals.size

  if not -max_total <= amount <= max_total { return none }
  before: Money = if basis is :yearly and age > 0 { totals[age - 1] } else { 0 }
  total = try Total.of(before + amount)
  var changed = copy totals[..age]
  changed.push(total)
  for later in age + 1..totals.size {
    shift: Money = if basis is :yearly { total - totals[age] } else { 0 }
    changed.push(try Total.of(totals[later] + shift))
  }

  changed
}
