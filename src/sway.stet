// How far each single entry sways the estimate. Each is made larger in turn, and the whole method
// is run again, so that its effect on the factors counts as well as that on its own year.
import ./money { Money }
import ./study { Study }
import ./triangle { Basis, Cell }

pub const percent_larger = 10

// `change` is none if the larger entry would be refused, or would leave no estimate.
pub data Sway { cell: Cell, change: Money? }

// Lists every entry, row by row. It's empty if there's no estimate.
pub fn measure(current: Study, basis: Basis) -> List<Sway> {
  :needed(estimate) = current.project().outcome() else return []
  var sways = List<Sway>()
  for index, row in current.paid.rows {
    for age in 0..row.size {
      cell = Cell { year: current.paid.first_year + index, age }
      change = estimate_if_larger(current, cell, basis).map(other => other - estimate)
      sways.push(Sway { cell, change })
    }
  }

  sways
}

pub fn larger(entry: Money) -> Money {
  entry.mul_div(100 + percent_larger, 100, :half_up) else panic("an entry is far from overflow")
}

fn estimate_if_larger(current: Study, cell: Cell, basis: Basis) -> Money? {
  entry = current.paid.entry(cell, basis) else panic("only entered cells are measured")
  changed = current.after(:enter(cell, basis, larger(entry))) catch _ { return none }
  if changed.project().outcome() is :needed(estimate) { estimate } else { none }
}

pub data Greatest { cell: Cell, change: Money }

// The entry that moves the estimate furthest, up or down. A tie goes to the first.
pub fn greatest(sways: [Sway]) -> Greatest? {
  claim if result is some(top) {
    top.change != 0 and sways.has(Sway { cell: top.cell, change: top.change })
  }

  claim every sway in sways {
    if sway.change is some(change) { change.units.abs() <= (result?.change else 0).units.abs() }
  }

  var top: Greatest? = none
  for sway in sways {
    if sway.change is some(change) and change.abs() > (top?.change else 0).abs() {
      top = Greatest { cell: sway.cell, change }
    }
  }

  top
}
