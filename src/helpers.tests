import ./money { Money }
import ./study { Study }
import ./triangle { Age, Cell, Triangle, Year }

pub fn at(year: Year, age: Age) -> Cell { Cell { year, age } }

// Builds a triangle that starts in 2001 from a line of running totals for each accident year.
pub fn triangle_of(lines: [Str]) -> Triangle {
  var built = Triangle.new(2001, 2000 + lines.size)
  for index, line in lines {
    for age, word in line.words().list() {
      built.enter(at(2001 + index, age), :cumulative, Money.read(word) else panic("not an amount"))
    }
  }

  built
}

type SampleYears = Int where 2 <= it <= 5
pub data SampleCell { hundreds: u8, cents: u8, is_excluded: (Bool, Bool) }

// Generated values that make a fully entered triangle, with zeros, recoveries and exclusions.
pub data Sample { years: SampleYears, cells: [[SampleCell; 5]; 5], is_judged: [Bool; 4] }

pub fn Sample.triangle(self) -> Triangle {
  var built = Triangle.new(2001, 2000 + @years)
  for index in 0..@years {
    for age in 0..@years - index {
      cell = @cells[index][age]
      cents = if cell.hundreds == 0 { 0 } else { Int(cell.hundreds) * 10_000 + Int(cell.cents) }
      built.enter(at(2001 + index, age), :cumulative, Money.units(cents))
    }
  }

  built
}

pub fn Sample.study(self) -> Study {
  var built = Study.new(@triangle())
  for age in 0..@years - 1 {
    if @is_judged[age] { built = built.after(:judge(age, 1.25)) }
    for index in 0..@years - age - 1 {
      // Two Bools make one ratio in four excluded.
      if @cells[index][age].is_excluded == (true, true) {
        // A ratio from zero can't be excluded, but an excluded one can be corrected to that.
        cell = at(2001 + index, age)
        total = built.paid.rows[index][age]
        built = built.after(:enter(cell, :cumulative, 1)).after(:toggle_ratio(cell))
        built = built.after(:enter(cell, :cumulative, total))
      }
    }
  }

  built
}
