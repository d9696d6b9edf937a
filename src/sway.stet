// How far each single entry sways the estimate. Each is made larger in turn, and the whole method
// is run again, so that its effect on the factors counts as well as that on its own year.
import ./money { Money }
import ./study { Study }
import ./triangle { Basis, Cell, Triangle }

pub const percent_larger = 10

// `change` is none if the larger entry would be refused, or would leave no estimate.
pub data Sway { cell: Cell, change: Money? }

// Lists every entry, row by row. It's empty if there's no estimate.
pub fn measure(current: Study, basis: Basis) -> List<Sway> {
  claim if current.project().outcome() is :needed(_) {
    lists_entries_before(current.paid, result, current.paid.rows.size, 0)
  } else {
    result.is_empty()
  }

  claim if current.project().outcome() is :needed(estimate) {
    every sway in result {
      moves_to(estimate, sway.change, estimate_if_larger(current, sway.cell, basis))
    }
  }

  :needed(estimate) = current.project().outcome() else return []
  var sways = List<Sway>()
  for index, row in current.paid.rows {
    // Every entry in the rows above is listed.
    invariant lists_entries_before(current.paid, sways, index, 0)

    for age in 0..row.size {
      invariant lists_entries_before(current.paid, sways, index, age)

      cell = Cell { year: current.paid.first_year + index, age }
      change = estimate_if_larger(current, cell, basis).map(other => other - estimate)
      sways.push(Sway { cell, change })
    }
  }

  sways
}

// Whether the sways are of exactly the entries that come before that row and age, in order.
spec fn lists_entries_before(paid: Triangle, sways: [Sway], index: Int, age: Int) -> Bool {
  year = paid.first_year + index
  are_listed = every cell: Cell {
    if comes_before(cell, year, age) and paid.entry(cell, :cumulative) is not none {
      any sway in sways { sway.cell == cell }
    }
  }

  are_entries = every sway in sways {
    comes_before(sway.cell, year, age) and paid.entry(sway.cell, :cumulative) is not none
  }

  are_in_order = every later in 1..sways.size {
    comes_before(sways[later - 1].cell, sways[later].cell.year, sways[later].cell.age)
  }

  are_listed and are_entries and are_in_order
}

spec fn moves_to(estimate: Money, change: Money?, other: Money?) -> Bool {
  if change is some(amount) {
    other is some(moved) and moved.units == estimate.units + amount.units
  } else {
    other is none
  }
}

spec fn comes_before(cell: Cell, year: Int, age: Int) -> Bool {
  cell.year < year or (cell.year == year and cell.age < age)
}

pub fn larger(entry: Money) -> Money {
  // It's 110% of the entry, to the nearest cent.
  claim (10 * result.units - 11 * entry.units).abs() <= 5

  entry.mul_div(100 + percent_larger, 100, :half_up) else panic("an entry is far from overflow")
}

fn estimate_if_larger(current: Study, cell: Cell, basis: Basis) -> Money? {
  claim if current.paid.entry(cell, basis) is some(entry) {
    if current.paid.accepts(cell, basis, larger(entry)) {
      match current.after(:enter(cell, basis, larger(entry))).project().outcome() {
        :needed(estimate) => result == some(estimate)
        :blocked(_) => result is none
      }
    } else {
      result is none
    }
  }

  entry = current.paid.entry(cell, basis) else panic("only entered cells are measured")
  changed = current.after(:enter(cell, basis, larger(entry))) catch _ { return none }
  if changed.project().outcome() is :needed(estimate) { estimate } else { none }
}

pub data Greatest { cell: Cell, change: Money }

// The entry that moves the estimate furthest, up or down. A tie goes to the first.
pub fn greatest(sways: [Sway]) -> Greatest? {
  claim if result is some(top) {
    top.change != 0 and any index, sway in sways {
      sway == Sway { cell: top.cell, change: top.change } and every earlier in sways[..index] {
        (earlier.change else 0).units.abs() < top.change.units.abs()
      }
    }
  }

  claim every sway in sways {
    if sway.change is some(change) { change.units.abs() <= (result?.change else 0).units.abs() }
  }

  var top: Greatest? = none
  for sway in sways {
    if sway.change is some(change) and change.abs() > (top?.change else 0).abs() {
      top = Greatest { cell: sway.cell, change }
    }
  }

  top
}

// Typing the named entry larger moves the estimate by the amount shown, and no other moves it
// further.
pub proof fn named_entry_sways_most(current: Study, basis: Basis, cell: Cell) {
  require current.paid.entry(cell, basis) is not none

  claim if current.project().outcome() is :needed(estimate) {
    top = greatest(measure(current, basis))
    if estimate_if_larger(current, cell, basis) is some(other) {
      (other.units - estimate.units).abs() <= (top?.change else 0).units.abs()
    }
  }

  claim if current.project().outcome() is :needed(estimate)
      and greatest(measure(current, basis)) is some(top) {
    estimate_if_larger(current, top.cell, basis) is some(other)
      and other.units - estimate.units == top.change.units
  }
}
