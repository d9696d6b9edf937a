import ./money { Money }
import ./triangle { Age, Cell, Triangle, Year }

pub fn at(year: Year, age: Age) -> Cell { Cell { year, age } }

// Builds a triangle that starts in 2001 from a line of running totals for each accident year.
pub fn triangle_of(lines: [Str]) -> Triangle {
  var built = Triangle.new(2001, 2000 + lines.size)
  for index, line in lines {
    for age, word in line.words().list() {
      built.enter(at(2001 + index, age), :cumulative, Money.read(word) else panic("not an amount"))
    }
  }

  built
}
