// The state of the interface, and what the analyst can do to it. Nothing here draws.
import ./ladder { Choices, Projection }
import ./triangle { Basis, Cell, Triangle }

pub type App {
  pub readonly projection: Projection,
  pub readonly cursor: Cell,
  pub readonly basis: Basis = :cumulative,
  pub shows_cents: Bool = false,
}

pub fn App.new(paid: Triangle) -> App {
  App {
    projection: ladder.project(paid, Choices {}),
    cursor: Cell { year: paid.first_year, age: 0 },
  }
}

pub fn App.paid(self) -> read Triangle { @projection.paid }

pub fn App.cursor_row(self) -> Size { @cursor.year - @paid().first_year }

// The cursor stops at the edges.
pub fn App.move(edit self, down: Int, right: Int) {
  @cursor = Cell {
    year: (@cursor.year + down).clamp(@paid().first_year, @paid().latest_year()),
    age: (@cursor.age + right).clamp(0, @paid().last_age()),
  }
}

pub fn App.switch_basis(edit self) {
  @basis = if @basis is :cumulative { :yearly } else { :cumulative }
}
