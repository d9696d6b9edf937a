import ./ladder { ChosenFactor, Rate }
import ./model { Model }
import ./money { Money }
import ./study { Study }
import ./triangle { Age, Cell, Triangle, Year }
import ./workbook { Workbook }

pub fn at(year: Year, age: Age) -> Cell { Cell { year, age } }

// Builds a triangle from a line of running totals for each accident year.
pub fn triangle_of(lines: [Str], first_year: Year = 2001) -> Triangle {
  var built = Triangle.new(first_year, first_year + lines.size - 1)
  for index, line in lines {
    for age, word in line.words().list() {
      total = Money.read(word) else panic("not an amount")
      built.enter(at(first_year + index, age), :cumulative, total)
    }
  }

  built
}

// Its factors are 2 and 1.1, and it needs 405.
pub fn three_years(first_year: Year = 2001) -> Triangle {
  triangle_of(["100 150 165", "200 450", "300"], first_year)
}

// Those three years, once 2004's payments are in, for a test of the past.
pub fn with_next_diagonal() -> Triangle {
  triangle_of(["100 150 165 170", "200 450 500", "300 700", "400"])
}

// Its factors are 2, 1.1 and 1.05, and it needs 589.
pub fn four_years() -> Triangle {
  triangle_of(["100 150 180 189", "200 350 370", "100 300", "400"], 2022)
}

// Workbooks that differ only in their latest payment.
pub fn book_with(latest: Int) -> Workbook {
  Workbook { study: Study.new(triangle_of(["1 2", "{latest}"])) }
}

type SampleYears = Int where 2 <= it <= 5
pub data SampleCell { hundreds: u8, cents: u8, is_excluded: (Bool, Bool) }

// With the largest of these, 255 hundreds come to just under the largest total.
const scales: [Int; 4] = [1, 1_001, 12_345_678, 3_921_568_627]

type SampleFactor = absent | modest(hundredths: u8, millionths: u8) | wild(ChosenFactor)

// Up to more than any column has.
type SampleCount = Int where 1 <= it <= 5

// Generated values that make a fully entered triangle, with zeros, recoveries and choices.
pub data Sample {
  years: SampleYears,
  cells: [[SampleCell; 5]; 5],
  scale: u8,
  judgments: [SampleFactor; 4],
  averages: [SampleCount?; 4],
  // These are optional as well, so that most columns have no override.
  overrides: [SampleFactor?; 4],
  tail: SampleFactor,
}

fn Sample.cents(self, index: Size, age: Size) -> Int {
  cell = @cells[index][age]
  hundreds = Int(cell.hundreds) * scales[@scale % 4]
  if hundreds == 0 { 0 } else { hundreds * 10_000 + Int(cell.cents) }
}

// Two Bools make one ratio in four excluded.
fn Sample.is_excluded(self, index: Size, age: Size) -> Bool {
  index + age + 1 < @years and @cells[index][age].is_excluded == (true, true)
}

fn SampleFactor.factor(self) -> ChosenFactor? {
  match self {
    :absent => none
    :modest(hundredths, millionths) =>
      ChosenFactor.of(Rate.units(Int(hundredths) * 10_000 + Int(millionths)))
    :wild(factor) => factor
  }
}

pub fn Sample.triangle(self) -> Triangle {
  var built = Triangle.new(2001, 2000 + @years)
  for index in 0..@years {
    for age in 0..@years - index {
      built.enter(at(2001 + index, age), :cumulative, Money.units(@cents(index, age)))
    }
  }

  built
}

pub fn Sample.study(self) -> Study {
  var built = Study.new(@triangle()).after(:set_tail(@tail.factor()))
  for age in 0..@years - 1 {
    if @judgments[age].factor() is some(judgment) { built = built.after(:judge(age, judgment)) }
    if @averages[age] is some(count) { built = built.after(:average(age, count)) }
    if @overrides[age]?.factor() is some(factor) { built = built.after(:override(age, factor)) }
    for index in 0..@years {
      if @is_excluded(index, age) {
        // A ratio from zero can't be excluded, but an excluded one can be corrected to that.
        cell = at(2001 + index, age)
        total = built.paid.rows[index][age]
        built = built.after(:enter(cell, :cumulative, 1)).after(:toggle_ratio(cell))
        built = built.after(:enter(cell, :cumulative, total))
      }
    }
  }

  built
}

pub fn Sample.model(self) -> Model {
  rows =
    List.filled_by(@years, index => List.filled_by(@years - index, age => i128(@cents(index, age))))
  var built = Model { first_year: 2001, rows }
  if @tail.factor() is some(factor) { built.tail = (factor.units, @years - 1) }
  for age in 0..@years - 1 {
    if @judgments[age].factor() is some(judgment) { built.judgments[age] = judgment.units }
    if @averages[age] is some(count) { built.averages[age] = count }
    if @overrides[age]?.factor() is some(factor) { built.overrides[age] = factor.units }
    for index in 0..@years {
      if @is_excluded(index, age) { built.excluded.add((2001 + index, age)) }
    }
  }

  built
}
