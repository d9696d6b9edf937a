// The zeros that can make an estimate too low, since the method only ever multiplies a total.
import ./ladder { Choices }
import ./triangle { Cell, Triangle, Year }

pub type Zero =
  // A year with ages still to project has a latest total of zero. With a tail, every year has some.
  | latest(Year)
  // This total is zero and the next isn't, which is growth that no factor includes.
  | grew_from(Cell)

// The latest totals come first, since each of those loses a year's whole future.
pub fn find(paid: Triangle, has_tail: Bool) -> List<Zero> {
  claim every zero: Zero { result.has(zero) == is_in(paid, has_tail, zero) }

  var latest = List<Zero>(), grown = List<Zero>()
  for index, row in paid.rows {
    // The latest totals of the rows above have been found.
    invariant every zero: Zero {
      latest.has(zero)
        == (zero is :latest(year)
          and year < paid.first_year + index
          and is_in(paid, has_tail, zero))
    }

    // So has their growth from zero.
    invariant has_growth_before(paid, grown, paid.first_year + index, 0)

    year = paid.first_year + index
    has_future = index > 0 or has_tail
    if has_future and row.get(paid.last_age() - index) == some(0) { latest.push(:latest(year)) }
    for age in 0..row.size {
      invariant has_growth_before(paid, grown, year, age)

      if row[age] == 0 and row.get(age + 1) is some(next) and next > 0 {
        grown.push(:grew_from(Cell { year, age }))
      }
    }
  }

  latest + grown
}

spec fn is_in(paid: Triangle, has_tail: Bool, zero: Zero) -> Bool {
  match zero {
    :latest(year) => paid.has_year(year)
      and (has_tail or year > paid.first_year)
      and paid.entry(Cell { year, age: paid.latest_year() - year }, :cumulative) == some(0)
    :grew_from(cell) => grows_from_zero(paid, cell)
  }
}

spec fn grows_from_zero(paid: Triangle, cell: Cell) -> Bool {
  paid.entry(cell, :cumulative) == some(0) and rises(paid, cell)
}

spec fn has_growth_before(paid: Triangle, found: [Zero], year: Int, age: Int) -> Bool {
  every zero: Zero {
    found.has(zero)
      == (zero is :grew_from(cell)
        and (cell.year < year or (cell.year == year and cell.age < age))
        and grows_from_zero(paid, cell))
  }
}

spec fn rises(paid: Triangle, cell: Cell) -> Bool {
  totals = paid.rows.get(cell.year - paid.first_year) else return false
  cell.age + 1 < totals.size and totals[cell.age] < totals[cell.age + 1]
}

// No rise in a total is left out of its all-years average silently, unless she has excluded it.
pub proof fn every_rise_counts_or_is_found(paid: Triangle, choices: Choices, cell: Cell) {
  require rises(paid, cell), not choices.excluded.has(cell)

  claim ladder.ratio(paid, choices, cell) is :usable(_)
    or find(paid, choices.selections.tail is not none).has(:grew_from(cell))
}
